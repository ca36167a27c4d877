// Nothing is saved, so a panic would lose the shift's summary.
must only panic explicitly

import cli
import io
import screen_io
import sockets
import system
import tasks
import terminal
import unix { SignalKind }
import ./console
import ./operator { Operator }
import ./plant { Plant }
import ./plant_file { Refusal }
import ./report
import ./screen
import ./shift { Shift }

// Every summary counts just what the operator chose.
claim before report.summary(shift) { console.is_as_chosen(shift) }

// Advises, for each body that arrives, whether to extend the open color block or start a new one.
// Type help at its prompt for more.
data Options {
  plant: cli.File?,  // use the colors, models and amounts in FILE, in place of the built-in ones
}

Options is cli.Cli { plant as "--plant FILE" }

// Returns none if the file is bad, after saying why.
fn load_plant(file: cli.File) -> Plant? {
  claim if result is some(loaded) { loaded.can_paint_every_body() }

  plant_file.parse(io.read(file.path(), plant_file.max_bytes)) catch e {
    reasons = match e {
      Refusal(refusal) => refusal.reasons
      io.Error { reason: :too_large, .. } => [
        "a plant file has at most {plant_file.max_bytes} bytes.",
      ]
      io.Error(error) => ["{error.reason}"]
    }

    for reason in reasons {
      Log.line(report.error_line(system.unquoted_line("{file.text()}: {reason}")))
    }

    none
  }
}

fn run_shift(edit operator: Operator, take plant: Plant) -> u8 {
  proved require plant.can_paint_every_body()

  // However the conversation ends, a summary is printed after it.
  claim succeeds
  claim last report.summary returned summary and Console.print(summary) called
  claim after console.run returned _ { report.summary called }
  claim after console.run failed _ { report.summary called }

  // A plain write to standard error waits for a stalled screen without noticing a signal. The
  // operator sends the prompt library's writes through the Screen.
  claim never uses Log except [screen.Backlog.write_error, terminal.prompt, screen_io.ScreenIo]

  // Every summary goes by this plant's figures.
  claim before report.summary(summarized) { identical(summarized.plant, old plant) }

  // A piped run only succeeds if every line was understood, every body was painted or canceled, and
  // every loss was taken.
  claim if result == 0 and (old operator).is_piped() { console.is_nothing_missed() }

  var shift = Shift.new(plant), exit_code: u8 = 0
  operator.begin()
  console.run(edit operator, edit shift) catch e {
    if not tasks.is_canceled() { operator.print_error("{e}") }
    exit_code = 1
  }

  operator.finish()

  // Nothing is saved, so the summary is printed however the shift ended.
  Console.print(report.summary(shift))
  if operator.has_piped_mistake() { 1 } else { exit_code }
}

fn main() -> u8 {
  options = cli.read<Options>("canister") catch e { return cli.report(e) }
  figures = if options.plant is some(file) {
    load_plant(file) else return 2
  } else {
    Plant.built_in()
  }

  var operator = Operator.new() catch e { return io.report(2, report.error_line("{e}")) }

  // The editor gives the keyboard back just before the summary, which a Ctrl-\ then mustn't stop.
  var signals: List<SignalKind> = [:int, :term, :hup]
  if operator.has_editor() { signals.push(:quit) }

  (exit_code, received) = sockets.until_signal(signals, 5s, () => run_shift(edit operator, figures))
  if received is some(signal) { Signals.exit_with_signal(signal) }
  exit_code
}

// These tests run the real main on a simulated machine, with piped lines or at a terminal.
import extra/tui
import server/scenarios { HostProcess, becomes_true, run_command, start_command }
import ./plain_shift { Habit, PlainShift }
import ./plant { Color, Model }

fn with_console(scene: fn()) { scenarios.run(main, autostart: false, scene) }

// Returns all that the console prints when it's given these lines.
fn transcript(lines: [Str]) -> Text {
  ran = run_command("", input: lines.map(line => "{line}\n").join(""))
  expect ran.exit_code == 0 and ran.stderr == ""
  ran.stdout
}

test "a short shift" with scenarios {
  with_console(() => {
    expect transcript(["red sedan", "", "red van", "extend", "blue suv", "new", "end"]) == """
      Type each body's color and model, or help, summary or end.
      body>
      Advice for the red sedan: start a NEW block, as no block is open.
      extend, new or cancel [new]>
      Painted the red sedan as body 1 of block 1.
      Canister: base coat 6700 mL, clear coat 5900 mL, hardener 2100 mL.
      body>
      Advice for the red van: EXTEND block 1, as there is enough paint.
      extend, new or cancel [extend]>
      Painted the red van as body 2 of block 1.
      Canister: base coat 4800 mL, clear coat 4600 mL, hardener 1650 mL.
      body>
      Advice for the blue suv: start a NEW block, as the open block is red.
      extend, new or cancel [new]>
      Painted the blue suv as body 1 of block 2.
      Canister: base coat 6300 mL, clear coat 5600 mL, hardener 2000 mL.
      body>
      Shift summary
      Block  Color  Bodies
          1  red         2
          2  blue        1
      Bodies: 3
      Blocks: 2
      Purges: 2
      Paint used: base coat 4900 mL, clear coat 3800 mL, hardener 1350 mL.

      """
  })
}

test "a body isn't painted if it's canceled, or the input ends first" with scenarios {
  with_console(() => {
    for output in [transcript(["red van", "cancel"]), transcript(["red van"])] {
      expect output.contains("The red van was not painted.\n") and output.contains("Bodies: 0\n")
    }
  })
}

test "a mistake is explained, and the question is asked again" with scenarios {
  with_console(() => {
    output = transcript(["pink van", "", "red van", "blue suv", ""])
    expect output.contains("silver, white.\nbody>\nbody>\nAdvice for the red van")
    expect output.contains("This body is still waiting.")
    expect output.contains("Painted the red van") and output.contains("Bodies: 1\n")
    expect run_command("", input: [0xff, ' ', 'v']).stdout.contains("Unknown color.")
  })
}

test "summary and help leave the block open, and nothing is read after end" with scenarios {
  with_console(() => {
    output = transcript(["red van", "", "summary", "help", "red van", "", "end", "blue van", ""])
    expect output.count("Shift summary") == 2 and output.contains("Full canister:")
    expect output.contains("body 2 of block 1") and not output.contains("blue van")
  })
}

test "it takes no arguments" with scenarios {
  with_console(() => {
    expect run_command("extra").exit_code == 2
    expect run_command("--help").stdout.contains("usage")
  })
}

test "an override is asked about, and costs a purge" with scenarios {
  with_console(() => {
    expect transcript(["red van", "", "red van", "new", "maybe", "Yes"]).contains("""
      extend, new or cancel [extend]>
      A new block purges base coat 300 mL, clear coat 200 mL, hardener 100 mL.
      Override the advice? [y/N]
      Type yes or no.
      A new block purges base coat 300 mL, clear coat 200 mL, hardener 100 mL.
      Override the advice? [y/N]
      Painted the red van as body 1 of block 2.
      Canister: base coat 5800 mL, clear coat 5500 mL, hardener 1950 mL.
      """)
  })
}

test "without a yes, the body goes on waiting" with scenarios {
  answer = each("no", "")
  with_console(() => {
    expect transcript(["red van", "", "red van", "new", answer, ""]).contains("body 2 of block 1")
    expect transcript(["red van", "", "red van", "new"]).contains("The red van was not painted.")
  })
}

test "an unsafe override is refused, and not even asked about" with scenarios {
  with_console(() => {
    output = transcript(["red van", "extend", "", "blue van", "extend", "yes", "cancel"])
    expect output.contains("Can't extend, as no block is open.")
    expect output.contains("Can't extend, as the open block is red.")
    expect output.contains("Bodies: 1\n") and not output.contains("Override")
  })
}

// Ends the shift, and expects the console to print just what the plain model did.
fn check_against(take plain: PlainShift) {
  plain.summarize("end")
  with_console(() => {
    expect transcript(plain.typed.map(line => line[..])) == plain.printed.join("\n") + "\n"
  })
}

// A few bodies in a row that are alike, so that canisters often run short.
data Batch { new_color: Color?, model: Model, count: BatchSize, habit: Habit, has_summary: Bool }
type BatchSize = Int where 1 <= it <= 6

test "a shift matches a plain model" (batches: List<Batch>) with scenarios {
  var plain = PlainShift.new(), color = Color.red
  for batch in batches {
    color = batch.new_color else color
    for _ in 0..batch.count { plain.arrive(color.name, batch.model, batch.habit) }
    if batch.has_summary { plain.summarize("summary") }
  }

  check_against(plain)
}

// This reaches each kind of shortage on every run, which generated shifts may not.
test "a long shift with every pair of models matches the plain model" with scenarios {
  habit = each(Habit.all)
  var plain = PlainShift.new()
  for index, first in Model.all {
    for offset, second in Model.all {
      color = Color.all[(index + offset) % Color.all.size].name
      for _ in 0..4 { plain.arrive(color, first, :agrees) }
      for _ in 0..5 { plain.arrive(color, second, habit) }
    }
  }

  if habit == :agrees {
    for label in ["base coat", "clear coat", "hardener"] {
      expect plain.printed.any(line => line.contains("short:\n  {label}"))
    }
  }

  check_against(plain)
}

fn screen(console: HostProcess) -> Text {
  var pane = tui.Pane.new(80, 24, 0)
  _ = pane.push(console.terminal_output().bytes)
  pane.frame(0).text()
}

// Types the keys, and waits for the screen to end with the text.
fn press(console: HostProcess, keys: Str, expected: Str) {
  console.type_text(keys)
  _ = becomes_true(1s, () => screen(console).trim_end().ends_with(expected))
  expect screen(console).trim_end().last_bytes(expected.size) == expected
}

const ctrl_c = "\u{3}"
const ctrl_d = "\u{4}"
const right_arrow = "\u{1b}[C"

// Starts the console at a terminal, and paints a red van.
fn start_with_red_van() -> HostProcess {
  started = start_command("", has_terminal: true)
  press(started, "", "body>")
  press(started, "red van\r", "[new]>")
  press(started, "\r", "hardener 1950 mL.\nbody>")
  started
}

test "colors and models complete as they're typed, and by Tab" with scenarios {
  with_console(() => {
    started = start_with_red_van()
    press(started, "w", "body> white coupe")
    press(started, "\tp", "body> white pickup")
    press(started, "{right_arrow}\r", "[new]>")
    press(started, "\r", "hardener 1900 mL.\nbody>")
    press(started, "wh\tv\t\r", "[extend]>")
    expect screen(started).contains("body> white van\nAdvice for the white van")
    press(started, "\r", "hardener 1450 mL.\nbody>")
    started.type_text(ctrl_d)
    expect started.wait_for_exit(1s) == 0
    expect screen(started).contains("Bodies: 3\n")
  })
}

test "at a terminal, only a yes overrides" with scenarios {
  refusal = each("n\r", "\r", ctrl_c)
  with_console(() => {
    started = start_with_red_van()
    press(started, "red van\r", "[extend]>")
    press(started, "new\r", "Override the advice? [y/N]")
    press(started, refusal, "[extend]>")
    press(started, "new\r", "Override the advice? [y/N]")
    press(started, "y\r", "body>")
    expect screen(started).contains("Painted the red van as body 1 of block 2.")
  })
}

test "Ctrl-C drops a line or a waiting body, and the shift goes on" with scenarios {
  with_console(() => {
    started = start_with_red_van()
    press(started, "blu", "body> blue coupe")
    press(started, ctrl_c, "\nbody>")
    press(started, "red suv\r", "[extend]>")
    press(started, ctrl_c, "The red suv was not painted.\nbody>")
  })
}

test "an Enter that's pressed twice doesn't accept the advice unseen" with scenarios {
  with_console(() => {
    started = start_with_red_van()
    press(started, "blue suv\r\r", "[new]>")
    press(started, "cancel\r", "The blue suv was not painted.\nbody>")
  })
}

test "a terminal that can't edit lines gets plain ones" with scenarios {
  with_console(() => {
    started = start_command("TERM=dumb", has_terminal: true)
    started.type_text("red van\r\rend\r")
    expect started.wait_for_exit(1s) == 0
    expect started.terminal_output().contains("Bodies: 1")
  })
}

test "a shift that's stopped by a signal still gets its summary" with scenarios {
  has_terminal = each(true, false)
  with_console(() => {
    started = start_command("", has_terminal: has_terminal)
    started.type_text(if has_terminal { "red van\rnew\r" } else { "red van\nnew\n" })
    expect becomes_true(1s, () => started.stdout().contains("Painted"))
    started.signal(:term)
    expect started.wait_for_exit(1s) == 143
    expect started.stdout().contains("Bodies: 1") and not started.stdout().contains("canister:")
    expect not started.stderr().contains("canister:")
  })
}

// An Enter that comes before the advice can have been read.
import sim
import server/scenarios { HostProcess, start_command, wait }
import ../main { with_console }
import ./helpers { enter_lines, press, right_arrow, screen }

fn wait_for_question(console: HostProcess) {
  while not console.terminal_output().contains("[new]>") { wait(1ms) }
}

test "an Enter that's sent along with its body leaves the question open, even after another key"
    with scenarios {
  (setting, key) = each(
    ("", ""),
    ("", " "),
    ("", "\t"),
    ("", right_arrow),
    ("TERM=dumb", " "),
    ("TERM=dumb", "\r"),
  )
  earlier_vans = each(0, 1)
  (answer, outcome) =
    each(("", "Painted the blue suv"), ("cancel", "The blue suv was not painted."))
  with_console(() => {
    started = start_command(setting, has_terminal: true)
    for _ in 0..earlier_vans { enter_lines(started, ["red van", ""]) }
    started.type_text("blue suv\r{key}\r")
    wait(1s)
    expect started.stdout().contains("Advice for the blue suv")
    expect started.stdout().count("Painted") == earlier_vans
    expect screen(started).trim_end().ends_with("[new]>")

    press(started, "{answer}\r", "\nbody>")
    expect screen(started).contains(outcome)
  })
}

// Keys that don't name a choice. Tab isn't here, since a few of them pick one from its list.
table IdleKey | keys: Str {
  enter       | "\r"
  space       | " "
  rubbed_out  | "x\u{7f}"
  line_erased | "x\u{15}"
  up          | "\u{1b}[A"
  left        | "\u{1b}[D"
  alt_enter   | "\u{1b}\r"
  ctrl_r      | "\u{12}"
  blank_paste | "\u{1b}[200~ \t\u{1b}[201~"
}

type UnseenMs = Int where 0 <= it <= 90

test "no keys accept the advice within a tenth of a second of its body, or of its question" (
  idle_keys: [IdleKey; 3],
  pause: UnseenMs,
) with scenarios {
  // An Enter is timed when it's read, and a fake's reads would otherwise take 2 ms each.
  sim.set_max_delay(0ms)
  setting = each("", "TERM=dumb")
  is_after_question = each(false, true)
  with_console(() => {
    started = start_command(setting, has_terminal: true)
    started.type_text("blue suv\r")
    if is_after_question { wait_for_question(started) }
    wait(Duration.from_ms(pause))
    for key in idle_keys { started.type_text(key.keys) }
    enter_lines(started, [""])
    expect started.stdout().count("Painted") == 0

    enter_lines(started, [""])
    expect started.stdout().count("Painted the blue suv") == 1
  })
}

type SeenMs = Int where 110 <= it <= 200

test "Enter accepts the advice from a tenth of a second after its question" (pause: SeenMs)
    with scenarios {
  sim.set_max_delay(0ms)
  setting = each("", "TERM=dumb")
  with_console(() => {
    started = start_command(setting, has_terminal: true)
    started.type_text("blue suv\r")
    wait_for_question(started)
    wait(Duration.from_ms(pause))
    enter_lines(started, [""])
    expect started.stdout().count("Painted") == 1
  })
}

// An Enter that comes before the advice can have been read.
import sim
import server/scenarios { becomes_true, start_command, wait }
import ../main { with_console }
import ./helpers { ctrl_r, press, right_arrow, start_with_red_van }

test "an Enter that's pressed twice doesn't accept the advice unseen" with scenarios {
  with_console(() => {
    started = start_with_red_van()
    press(started, "blue suv\r\r", "[new]>")
    press(started, "cancel\r", "The blue suv was not painted.\nbody>")
  })
}

test "an early Enter doesn't accept the advice, even after another key" with scenarios {
  (setting, key) = each(("", " "), ("", "\t"), ("", right_arrow), ("TERM=dumb", " "))
  with_console(() => {
    started = start_command(setting, has_terminal: true)
    started.type_text("blue suv\r{key}\r")
    wait(1s)
    expect started.stdout().contains("Advice for the blue suv")
    expect started.stdout().count("Painted") == 0
  })
}

test "a terminal that can't edit lines ignores an early Enter too" with scenarios {
  with_console(() => {
    started = start_command("TERM=dumb", has_terminal: true)
    started.type_text("blue suv\r\r\r")
    wait(1s)
    expect started.stdout().trim_end().ends_with("[new]>")
    started.type_text("\r")
    expect becomes_true(1s, () => started.stdout().contains("Painted the blue suv"))
  })
}

// Keys that don't name a choice. Tab isn't here, since a few of them pick one from its list.
table IdleKey | keys: Str {
  enter       | "\r"
  space       | " "
  rubbed_out  | "x\u{7f}"
  line_erased | "x\u{15}"
  up          | "\u{1b}[A"
  left        | "\u{1b}[D"
  alt_enter   | "\u{1b}\r"
  ctrl_r      | "\u{12}"
  blank_paste | "\u{1b}[200~ \t\u{1b}[201~"
}

type UnseenMs = Int where 0 <= it <= 90

test "no keys accept advice that can't have been read, and a later Enter does" (
  idle_keys: [IdleKey; 3],
  pause: UnseenMs,
) with scenarios {
  // An Enter is timed when it's read, and a fake's reads would otherwise take 2 ms each.
  sim.set_max_delay(0ms)
  setting = each("", "TERM=dumb")
  with_console(() => {
    started = start_command(setting, has_terminal: true)
    started.type_text("blue suv\r")
    wait(Duration.from_ms(pause))
    for key in idle_keys { started.type_text(key.keys) }
    started.type_text("\r")
    wait(1s)
    expect started.stdout().count("Painted") == 0

    started.type_text("\r")
    wait(1s)
    expect started.stdout().count("Painted the blue suv") == 1
  })
}

test "Enter counts only from a tenth of a second after the question is on the screen" (
  idle_keys: [IdleKey; 2],
  pause: UnseenMs,
) with scenarios {
  sim.set_max_delay(0ms)
  setting = each("", "TERM=dumb")
  is_early = each(true, false)
  with_console(() => {
    started = start_command(setting, has_terminal: true)
    started.type_text("blue suv\r")
    while not started.terminal_output().contains("[new]>") { wait(1ms) }
    wait(Duration.from_ms(if is_early { pause } else { 110 + pause }))
    if is_early {
      for key in idle_keys { started.type_text(key.keys) }
    }

    started.type_text("\r")
    wait(1s)
    expect started.stdout().count("Painted") == if is_early { 0 } else { 1 }
  })
}

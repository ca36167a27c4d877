// These tests run the real main on a simulated machine, with piped lines or at a terminal.
import exec { Exec }
import sim
import system { FakeStdout }
import unix { FakeStderr, FakeTerminal, Stderr }
import server/scenarios { becomes_true, run_command, start_command, wait, write_file }
import ./fixtures { built_in, line_2_file }
import ./operator { Operator }
import ./scenes/helpers {
  Remark, Stage, accept, ctrl_c, ctrl_d, ctrl_r, ctrl_s, end_question, enter_lines, expect_one_van,
  one_van_summary, press, right_arrow, screen, start_with_red_van,
}

pub fn with_console(scene: fn()) { scenarios.run(main, autostart: false, scene) }

test "it takes no operands" with scenarios {
  with_console(() => {
    expect run_command("extra").exit_code == 2
    expect run_command("--help").stdout.contains("usage")
  })
}

test "colors and models complete as they're typed, and by Tab" with scenarios {
  with_console(() => {
    started = start_with_red_van()
    press(started, "w", "body> white coupe")
    press(started, "\tp", "body> white pickup")
    press(started, "{right_arrow}\r", "[new]>")
    accept(started, "hardener 1900 mL.\nbody>")
    press(started, "wh\tv\t\r", "[extend]>")
    expect screen(started).contains("body> white van\nAdvice for the white van")
    accept(started, "hardener 1450 mL.\nbody>")
    press(started, ctrl_d, end_question)
    started.type_text("y\r")
    expect started.wait_for_exit(1s) == 0
    expect screen(started).contains("Bodies: 3\n")
  })
}

test "they also complete in capitals, and after a color that's cut short" with scenarios {
  (keys, shown) = each(("R", "Red coupe"), ("RED V", "RED VAN"), ("wh p", "wh pickup"))
  with_console(() => {
    started = start_with_red_van()
    press(started, keys, "body> {shown}")
    press(started, "{right_arrow}\r", "]>")
  })
}

test "Ctrl-C drops a line or a waiting body, and the shift goes on" with scenarios {
  with_console(() => {
    started = start_with_red_van()
    press(started, "blu", "body> blue coupe")
    press(started, ctrl_c, "\nbody>")
    press(started, "red suv\r", "[extend]>")
    press(started, ctrl_c, "The red suv was not painted.\nbody>")
  })
}

test "an Enter that's pressed twice doesn't accept the advice unseen" with scenarios {
  with_console(() => {
    started = start_with_red_van()
    press(started, "blue suv\r\r", "[new]>")
    press(started, "cancel\r", "The blue suv was not painted.\nbody>")
  })
}

test "an early Enter doesn't accept the advice, even after another key" with scenarios {
  (setting, key) = each(("", " "), ("", "\t"), ("", right_arrow), ("TERM=dumb", " "))
  with_console(() => {
    started = start_command(setting, has_terminal: true)
    started.type_text("blue suv\r{key}\r")
    wait(1s)
    expect started.stdout().contains("Advice for the blue suv")
    expect started.stdout().count("Painted") == 0
  })
}

// Keys that don't name a choice. Tab isn't here, since a few of them pick one from its list.
table IdleKey    | keys: Str {
  enter          | "\r"
  space          | " "
  rubbed_out     | "x\u{7f}"
  line_erased    | "x\u{15}"
  up             | "\u{1b}[A"
  left           | "\u{1b}[D"
  alt_enter      | "\u{1b}\r"
  history_search | "\u{12}"
  blank_paste    | "\u{1b}[200~ \t\u{1b}[201~"
}

type UnseenMs = Int where 0 <= it <= 90

test "no keys accept advice that can't have been read, and a later Enter does" (
  idle_keys: [IdleKey; 3],
  pause: UnseenMs,
) with scenarios {
  // An Enter is timed when it's read, and a fake's reads would otherwise take 2 ms each.
  sim.set_max_delay(0ms)
  setting = each("", "TERM=dumb")
  with_console(() => {
    started = start_command(setting, has_terminal: true)
    started.type_text("blue suv\r")
    wait(Duration.from_ms(pause))
    for key in idle_keys { started.type_text(key.keys) }
    started.type_text("\r")
    wait(1s)
    expect started.stdout().count("Painted") == 0

    started.type_text("\r")
    wait(1s)
    expect started.stdout().count("Painted the blue suv") == 1
  })
}

test "Enter counts only from a tenth of a second after the question is on the screen" (
  idle_keys: [IdleKey; 2],
  pause: UnseenMs,
) with scenarios {
  sim.set_max_delay(0ms)
  setting = each("", "TERM=dumb")
  is_early = each(true, false)
  with_console(() => {
    started = start_command(setting, has_terminal: true)
    started.type_text("blue suv\r")
    while not started.terminal_output().contains("[new]>") { wait(1ms) }
    wait(Duration.from_ms(if is_early { pause } else { 110 + pause }))
    if is_early {
      for key in idle_keys { started.type_text(key.keys) }
    }

    started.type_text("\r")
    wait(1s)
    expect started.stdout().count("Painted") == if is_early { 0 } else { 1 }
  })
}

test "a terminal that can't edit lines ignores an early Enter too" with scenarios {
  with_console(() => {
    started = start_command("TERM=dumb", has_terminal: true)
    started.type_text("blue suv\r\r\r")
    wait(1s)
    expect started.stdout().trim_end().ends_with("[new]>")
    started.type_text("\r")
    expect becomes_true(1s, () => started.stdout().contains("Painted the blue suv"))
  })
}

// Standard input that fails where it would have ended.
shared type BrokenInput { unread: List<u8> }

BrokenInput is Stdin {
  fn read(edit self, _max_bytes: Int) -> Stdin.read {
    if @unread.is_empty() { :failed(:other) } else { :ok([@unread.remove(0)]) }
  }

  fn read_into(edit self, edit into: [u8]) -> Stdin.read_into {
    if @unread.is_empty() { return :failed(:other) }
    into[0] = @unread.remove(0)
    :ok(1)
  }

  fn open_file(self) -> Stdin.open_file { :stream }
  fn stat_file(self) -> Stdin.stat_file { :stream }
}

test "if the input can't be read, the summary is printed and a waiting body isn't painted"
    with Stdin = BrokenInput { unread: [] },
      Terminal = FakeTerminal { attached: false },
      Console, Stdout = FakeStdout.new(),
      Stderr = FakeStderr.new() {
  Exec.standard_stream.answer_next(:failed(:other))
  stage = each(Stage.all)
  Stdin.unread = copy "red van\n\n{stage.keys}".bytes
  var broken = Operator.new()
  expect run_shift(edit broken, built_in) == 1
  output = Stdout.out.utf8_lossy()
  expect output.ends_with("{stage.prompt}\n{one_van_summary}")
  expect_one_van(output)
  expect Stderr.bytes.utf8_lossy().lines()
    == [`canister: "standard input": the system reported an error`]
}

test "at a terminal, a whole name wins over a longer one that begins with it" with scenarios {
  (keys, shown, body) = each(
    ("red", "red sedan", "red sedan"),
    ("red\tvan\t", "red van", "red van"),
    ("Red Van", "Red Van", "red van"),
    ("red-pearl van-", "red-pearl van-long", "red-pearl van-long"),
  )
  with_console(() => {
    write_file("line2.txt", line_2_file + "model van-long 1 1 1")
    started = start_command("--plant line2.txt", has_terminal: true)
    press(started, keys, "body> {shown}")
    press(started, "{right_arrow}\r", "[new]>")
    expect screen(started).contains("Advice for the {body}:")
  })
}

test "at a terminal, Tab lists the plant's names in the file's order" with scenarios {
  with_console(() => {
    write_file("line2.txt", line_2_file)
    started = start_command("--plant line2.txt", has_terminal: true)
    started.type_text("\t")
    wait(1s)
    expect screen(started).words().list().last_items(8).join(" ")
      == "white red-pearl red black summary help end lost"
  })
}

test "Ctrl-S and Ctrl-R don't throw away what's typed next" with scenarios {
  with_console(() => {
    started = start_command("", has_piped_output: true, has_terminal: true)
    enter_lines(started, ["red sedan", "", "red van"])
    press(started, "{ctrl_s}cancel\r", "The red van was not painted.\nbody>")
    press(started, "red van\r", "[extend]>")
    press(started, "{ctrl_r}new\r", "Override the advice? [y/N]")
    press(
      started,
      "y\r",
      """
        Painted the red van as body 1 of block 2.
        Canister: base coat 5800 mL, clear coat 5500 mL, hardener 1950 mL.
        body>
        """,
    )
    press(
      started,
      "{ctrl_s}lost 200 0 50\r",
      "base coat 5600 mL, clear coat 5500 mL, hardener 1900 mL.\nbody>",
    )
  })
}

test "no control key makes the editor paint a body that's then canceled" with scenarios {
  key = Char(u8(each(0..32)))
  if key is '\r' | '\n' { return }  // These are Enter.
  with_console(() => {
    started = start_with_red_van()
    enter_lines(started, ["red van"])
    started.type_text("{key}")
    wait(2s)
    enter_lines(started, ["cancel", ""])
    expect started.stdout().count("Painted") == 1
  })
}

type KeyPosition = Int where 0 <= it <= 20
data Slip { before: KeyPosition, is_ctrl_r: Bool }

test "wherever Ctrl-R and Ctrl-S are pressed, the screen is as it would be without them" (
  entries: [(Remark, List<Slip>); 5],
) with scenarios {
  with_console(() => {
    steady = start_command("", has_terminal: true)
    slipping = start_command("", has_terminal: true)
    for (remark, slips) in entries {
      steady.type_text(remark.keys)
      for position, key in remark.keys.char_list() {
        for slip in slips
            .filter(slip => slip.before % remark.keys.size == position)
            .first_items(2) {
          slipping.type_text(if slip.is_ctrl_r { ctrl_r } else { ctrl_s })
        }

        slipping.type_text("{key}")
      }

      wait(1s)
    }

    expect screen(slipping, rows: 200) == screen(steady, rows: 200)
  })
}

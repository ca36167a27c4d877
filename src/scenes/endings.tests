// How a shift ends: by a signal, at the end of input, or by Ctrl-D and a yes.
import unix { SignalKind }
import server/scenarios { run_command, start_command, wait }
import ../main { with_console }
import ./helpers {
  Stage, ctrl_c, ctrl_d, end_question, enter_lines, expect_one_van, expect_one_van_logged,
  one_van_summary, press, screen, start_with_red_van,
}

type InputKind = line_editor | dumb_terminal | pipe

test "at a signal, the summary is printed and a waiting body isn't painted" with scenarios {
  (signal, exit_code) = each((SignalKind.hup, 129), (SignalKind.int, 130), (SignalKind.term, 143))
  stage = each(Stage.all)
  input = each(InputKind.all)
  with_console(() => {
    started = start_command(
      if input == :dumb_terminal { "TERM=dumb" } else { "" },
      has_piped_output: input != :pipe,
      has_terminal: input != :pipe,
    )
    keys = "red van\nnew\n{stage.keys}"
    started.type_text(if input == :pipe { keys } else { keys.replace("\n", "\r") })
    wait(1s)
    shown = if input == :pipe { started.stdout() } else { screen(started) }
    expect (shown.trim_end().lines().last() else "").contains(stage.prompt)

    started.signal(signal)
    expect started.wait_for_exit(1s) == exit_code
    if input == :pipe { expect_one_van(started.stdout()) } else { expect_one_van_logged(started) }

    expect not started.stderr().contains("canister:")
    expect not started.terminal_output().contains("canister:")
  })
}

test "at the end of input, only a body whose last line accepts it is painted" with scenarios {
  stage = each(Stage.all)
  with_console(() => {
    ran = run_command("", input: "red van\n\n{stage.keys}")
    expect (ran.exit_code, ran.stderr)
      == if stage is :at_the_choice | :at_the_override {
        (1, "canister: the input ended while the red van was waiting.\n")
      } else {
        (0, "")
      }

    match stage {
      :between_bodies | :at_the_choice | :at_the_override => expect_one_van(ran.stdout)
      // A last line counts without its line break.
      :choice_half_typed => expect ran.stdout.contains("Bodies: 2\nBlocks: 1\n")
      :override_half_typed => expect ran.stdout.contains("Bodies: 2\nBlocks: 2\n")
    }
  })
}

test "at a terminal, ending the input doesn't enter a half-typed choice" with scenarios {
  with_console(() => {
    started = start_command("TERM=dumb", has_terminal: true)
    started.type_text("red van\rne")
    wait(1s)
    started.close_input()
    expect started.wait_for_exit(1s) == 0
    expect started.stdout().contains("The red van was not painted.")
  })
}

test "at a terminal, nothing that's typed counts until Enter is pressed" with scenarios {
  setting = each("", "TERM=dumb")
  stage = each(Stage.between_bodies, Stage.at_the_choice, Stage.at_the_override)
  unentered = each("", " ", "e", "extend", "n", "new", "y", "yes", "blue van", "summary")
  with_console(() => {
    started = start_command(setting, has_piped_output: true, has_terminal: true)
    started.type_text("red van\nnew\n{stage.keys}{unentered}".replace("\n", "\r"))
    wait(1s)
    started.close_input()
    expect started.wait_for_exit(1s) == 0
    expect_one_van_logged(started)
    expect not started.terminal_output().contains("the blue van")
  })
}

test "Ctrl-D drops a waiting body, and a second one and a yes end the shift" with scenarios {
  with_console(() => {
    started = start_with_red_van()
    press(started, "red suv\r", "[extend]>")
    press(started, ctrl_d, "The red suv was not painted.\nbody>")
    press(started, ctrl_d, end_question)
    started.type_text("y\r")
    expect started.wait_for_exit(1s) == 0
    expect screen(started).contains(one_van_summary.trim_end())
  })
}

test "one Ctrl-D too many doesn't end the shift" with scenarios {
  with_console(() => {
    started = start_command("", has_terminal: true)
    enter_lines(started, ["red sedan", "", "red van"])
    press(started, ctrl_d, "The red van was not painted.\nbody>")
    for _ in 0..2 {
      press(started, ctrl_d, end_question)
      press(started, ctrl_d, "\nbody>")
    }

    press(started, "red van\r", "[extend]>")
    expect screen(started).count("Advice for the red van: EXTEND block 1") == 2
    wait(1s)
    press(started, "\r", "base coat 4800 mL, clear coat 4600 mL, hardener 1650 mL.\nbody>")
    press(started, ctrl_d, end_question)
    press(
      started,
      "y\r",
      """
        Bodies: 2
        Blocks: 1
        Purges: 1
        Paint used: base coat 3200 mL, clear coat 2400 mL, hardener 850 mL.
        Of that, purged: base coat 300 mL, clear coat 200 mL, hardener 100 mL.
        """,
    )
    expect started.wait_for_exit(1s) == 0
  })
}

type Presses = Int where 1 <= it <= 12
type GapMs = Int where 0 <= it <= 200

test "wherever Ctrl-D is pressed, and however often, the shift goes on as it was" (
  presses: Presses,
  gap: GapMs,
) with scenarios {
  stage = each(Stage.all)
  with_console(() => {
    started = start_with_red_van()
    started.type_text(stage.keys.replace("\n", "\r"))
    wait(1s)
    for _ in 0..presses {
      started.type_text(ctrl_d)
      wait(Duration.from_ms(gap))
    }

    expect started.wait_for_exit(1s) is none

    // Ctrl-C backs out of any question that's open.
    press(started, "{ctrl_c}{ctrl_c}end\r", one_van_summary.trim_end())
    expect started.wait_for_exit(1s) == 0
  })
}

test "only a yes to `End the shift?` ends the shift" with scenarios {
  refusal = each("\r", "n\r", "No\r", ctrl_c, ctrl_d, "y{ctrl_c}")
  yes = each("y\r", "YES\r")
  with_console(() => {
    started = start_with_red_van()
    press(started, ctrl_d, end_question)
    press(started, refusal, "\nbody>")
    press(started, ctrl_d, end_question)
    press(started, yes, one_van_summary.trim_end())
    expect started.wait_for_exit(1s) == 0
  })
}

test "a signal or a closed terminal ends the shift at `End the shift?`" with scenarios {
  (signal, exit_code) = each((some(SignalKind.hup), 129), (some(SignalKind.int), 130), (none, 0))
  with_console(() => {
    started = start_command("", has_piped_output: true, has_terminal: true)
    enter_lines(started, ["red van", ""])
    press(started, ctrl_d, end_question)
    press(started, "y", "{end_question} y")
    if signal is some(kind) { started.signal(kind) } else { started.close_input() }
    expect started.wait_for_exit(1s) == exit_code
    expect_one_van_logged(started)
  })
}

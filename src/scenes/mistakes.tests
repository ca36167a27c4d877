// What fails a piped run, and what doesn't.
import server/scenarios { run_command, start_command }
import ../main { with_console }
import ./helpers { enter_lines, one_sedan_summary, run_piped }

test "a piped body that isn't understood fails the run, which goes on" with scenarios {
  with_console(() => {
    ran = run_piped(["red sedan", "", "red vna", "", "red suv", ""])
    expect ran.stdout.ends_with("""
      Bodies: 2
      Blocks: 1
      Purges: 1
      Paint used: base coat 2700 mL, clear coat 2300 mL, hardener 800 mL.
      Of that, purged: base coat 300 mL, clear coat 200 mL, hardener 100 mL.

      """)
    expect ran.stderr
      == "canister: line 3: Unknown model. The models are coupe, hatchback, pickup, sedan, suv, van.\n"
    expect ran.exit_code == 1
  })
}

test "a piped choice or confirmation that isn't understood fails the run" with scenarios {
  with_console(() => {
    ran = run_piped(["red sedan", "blue van", "", "red van", "new", "maybe", "y", "end"])
    expect ran.stdout.ends_with("""
      Bodies: 2
      Blocks: 2
      Purges: 2
      Paint used: base coat 3500 mL, clear coat 2600 mL, hardener 950 mL.
      Of that, purged: base coat 600 mL, clear coat 400 mL, hardener 200 mL.

      """)
    expect ran.stderr == """
      canister: line 2: This body is still waiting. Type extend, new or cancel.
      canister: line 6: Type yes or no.

      """
    expect ran.exit_code == 1
  })
}

test "piped input that ends while a body is waiting fails the run" with scenarios {
  last_line = each("", "new\n")
  with_console(() => {
    ran = run_command("", input: "red sedan\n\nred van\n{last_line}")
    expect ran.stdout.ends_with("The red van was not painted.\nbody>\n{one_sedan_summary}")
    expect ran.stderr == "canister: the input ended while the red van was waiting.\n"
    expect ran.exit_code == 1
  })
}

test "a refusal, a no, a cancel and whatever follows end aren't mistakes" with scenarios {
  with_console(() => {
    ran = run_piped([
      "red sedan", "extend", "", "red van", "new", "no", "cancel", "end", "pink bus",
    ])
    expect ran.stdout.ends_with(one_sedan_summary) and ran.stderr == "" and ran.exit_code == 0
  })
}

test "at a terminal, slips and a body that's left waiting don't fail the run" with scenarios {
  setting = each("", "TERM=dumb")
  with_console(() => {
    started = start_command(setting, has_terminal: true)
    enter_lines(started, ["red vna", "red van", "yes", "", "red van", "new", "maybe"])
    started.close_input()
    expect started.wait_for_exit(1s) == 0
    expect not started.terminal_output().contains("canister:")
  })
}

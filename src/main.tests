// These tests run the real main on a simulated machine, with lines on its standard input.
import server/scenarios { CommandResult, run_command }

fn with_console(scene: fn()) { scenarios.run(main, autostart: false, scene) }

// Returns all that the console prints when it's given these lines.
fn transcript(lines: [Str]) -> Text {
  ran = run_command("", input: lines.map(line => "{line}\n").join(""))
  expect ran.exit_code == 0 and ran.stderr == ""
  ran.stdout
}

test "a short shift" with scenarios {
  with_console(() => {
    expect transcript(["red sedan", "", "red van", "extend", "blue suv", "new", "end"]) == """
      Type each body's color and model, or help, summary or end.
      body>
      Advice for the red sedan: start a NEW block, as no block is open.
      extend, new or cancel [new]>
      Painted the red sedan as body 1 of block 1.
      Canister: base coat 6700 mL, clear coat 5900 mL, hardener 2100 mL.
      body>
      Advice for the red van: EXTEND block 1, as the canister has enough of everything.
      extend, new or cancel [extend]>
      Painted the red van as body 2 of block 1.
      Canister: base coat 4800 mL, clear coat 4600 mL, hardener 1650 mL.
      body>
      Advice for the blue suv: start a NEW block, as the open block is red.
      extend, new or cancel [new]>
      Painted the blue suv as body 1 of block 2.
      Canister: base coat 6300 mL, clear coat 5600 mL, hardener 2000 mL.
      body>
      Shift summary
      Block  Color  Bodies
          1  red         2
          2  blue        1
      Bodies: 3
      Blocks: 2
      Purges: 2
      Paint used: base coat 4900 mL, clear coat 3800 mL, hardener 1350 mL.

      """
  })
}

test "a body isn't painted if it's canceled, or the input ends first" with scenarios {
  with_console(() => {
    for output in [transcript(["red van", "cancel"]), transcript(["red van"])] {
      expect output.contains("The red van was not painted.\n") and output.contains("Bodies: 0\n")
    }
  })
}

test "a mistake is explained, and the question is asked again" with scenarios {
  with_console(() => {
    output = transcript(["pink van", "", "red van", "blue suv", ""])
    expect output.contains("silver, white.\nbody>\nbody>\nAdvice for the red van")
    expect output.contains("This body is still waiting.")
    expect output.contains("Painted the red van") and output.contains("Bodies: 1\n")
    expect run_command("", input: [0xff, ' ', 'v']).stdout.contains("Unknown color.")
  })
}

test "summary and help leave the block open, and nothing is read after end" with scenarios {
  with_console(() => {
    output = transcript(["red van", "", "summary", "help", "red van", "", "end", "blue van", ""])
    expect output.count("Shift summary") == 2 and output.contains("Full canister:")
    expect output.contains("body 2 of block 1") and not output.contains("blue van")
  })
}

test "it takes no arguments" with scenarios {
  with_console(() => {
    expect run_command("extra").exit_code == 2
    expect run_command("--help").stdout.contains("usage")
  })
}

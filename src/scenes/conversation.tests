// The advice, the choices, overrides and the summary.
import server/scenarios { run_command, start_command, wait }
import ../main { with_console }
import ./helpers {
  amounts_after, ctrl_c, ctrl_d, expect_totals, press, screen, start_with_red_van, transcript,
}

test "a short shift" with scenarios {
  with_console(() => {
    expect transcript(["red sedan", "", "red van", "extend", "blue suv", "new", "end"]) == """
      Type each body's color and model, or help, summary or end.
      body>
      Advice for the red sedan: start a NEW block, as no block is open.
      extend, new or cancel [new]>
      Painted the red sedan as body 1 of block 1.
      Canister: base coat 6700 mL, clear coat 5900 mL, hardener 2100 mL.
      body>
      Advice for the red van: EXTEND block 1, as there is enough paint.
      extend, new or cancel [extend]>
      Painted the red van as body 2 of block 1.
      Canister: base coat 4800 mL, clear coat 4600 mL, hardener 1650 mL.
      body>
      Advice for the blue suv: start a NEW block, as the open block is red.
      extend, new or cancel [new]>
      Painted the blue suv as body 1 of block 2.
      Canister: base coat 6300 mL, clear coat 5600 mL, hardener 2000 mL.
      body>
      Shift summary
      Block  Color  Bodies
          1  red         2
          2  blue        1
      Bodies: 3
      Blocks: 2
      Purges: 2
      Paint used: base coat 4900 mL, clear coat 3800 mL, hardener 1350 mL.
      Of that, purged: base coat 600 mL, clear coat 400 mL, hardener 200 mL.

      """
  })
}

test "the summary ends with what was purged" with scenarios {
  with_console(() => {
    expect transcript(["red sedan", "", "blue van", ""]).ends_with("""
      Paint used: base coat 3500 mL, clear coat 2600 mL, hardener 950 mL.
      Of that, purged: base coat 600 mL, clear coat 400 mL, hardener 200 mL.

      """)
    expect transcript([])
      .ends_with("Of that, purged: base coat 0 mL, clear coat 0 mL, hardener 0 mL.\n")
  })
}

test "summary and help leave the block open, and nothing is read after end" with scenarios {
  with_console(() => {
    output = transcript(["red van", "", "summary", "help", "red van", "", "end", "blue van", ""])
    expect output.count("Shift summary") == 2 and output.contains("Full canister:")
    expect output.contains("body 2 of block 1") and not output.contains("blue van")
  })
}

test "a body isn't painted if it's canceled, or the input ends first" with scenarios {
  with_console(() => {
    for output in [transcript(["red van", "cancel"]), transcript(["red van"], mistakes: 1)] {
      expect output.contains("The red van was not painted.\n") and output.contains("Bodies: 0\n")
    }
  })
}

test "a mistake is explained, and the question is asked again" with scenarios {
  with_console(() => {
    output = transcript(["pink van", "", "red van", "blue suv", ""], mistakes: 2)
    expect output.contains("silver, white.\nbody>\nbody>\nAdvice for the red van")
    expect output.contains("This body is still waiting.")
    expect output.contains("Painted the red van") and output.contains("Bodies: 1\n")
    expect run_command("", input: [0xff, ' ', 'v']).stdout.contains("Unknown color.")
  })
}

test "piped lines may end with CR LF" with scenarios {
  with_console(() => {
    output = transcript(
      ["red sedan", "", "lost 200 0 50", "red van", "new", "y", "end"].map(line => "{line}\r")
    )
    expect_totals(output, bodies: 2, blocks: 2, used: [3500, 2600, 950], purged: [600, 400, 200])
    expect amounts_after("Lost besides:", output) == [[200, 0, 50]]
  })
}

test "an override is asked about, and costs a purge" with scenarios {
  with_console(() => {
    output = transcript(["red van", "", "red van", "new", "maybe", "Yes"], mistakes: 1)
    expect output.contains("""
      extend, new or cancel [extend]>
      A new block purges base coat 300 mL, clear coat 200 mL, hardener 100 mL.
      Override the advice? [y/N]
      Type yes or no.
      A new block purges base coat 300 mL, clear coat 200 mL, hardener 100 mL.
      Override the advice? [y/N]
      Painted the red van as body 1 of block 2.
      Canister: base coat 5800 mL, clear coat 5500 mL, hardener 1950 mL.
      """)
  })
}

test "without a yes, the body goes on waiting" with scenarios {
  answer = each("no", "")
  with_console(() => {
    expect transcript(["red van", "", "red van", "new", answer, ""]).contains("body 2 of block 1")
    expect transcript(["red van", "", "red van", "new"], mistakes: 1)
      .contains("The red van was not painted.")
  })
}

test "an unsafe override is refused, and not even asked about" with scenarios {
  with_console(() => {
    output =
      transcript(["red van", "extend", "", "blue van", "extend", "yes", "cancel"], mistakes: 1)
    expect output.contains("Can't extend, as no block is open.")
    expect output.contains("Can't extend, as the open block is red.")
    expect output.contains("Bodies: 1\n") and not output.contains("Override")
  })
}

test "at a terminal, only a yes overrides" with scenarios {
  refusal = each("n\r", "\r", ctrl_c, ctrl_d)
  with_console(() => {
    started = start_with_red_van()
    press(started, "red van\r", "[extend]>")
    press(started, "new\r", "Override the advice? [y/N]")
    press(started, refusal, "[extend]>")
    press(started, "new\r", "Override the advice? [y/N]")
    press(started, "y\r", "body>")
    expect screen(started).contains("Painted the red van as body 1 of block 2.")
  })
}

test "a terminal that can't edit lines gets plain ones" with scenarios {
  with_console(() => {
    started = start_command("TERM=dumb", has_terminal: true)
    started.type_text("red van\r")
    wait(1s)
    started.type_text("\rend\r")
    expect started.wait_for_exit(1s) == 0
    expect started.terminal_output().contains("Bodies: 1")
  })
}

// The lost entry.
import server/scenarios { start_command }
import ../main { with_console }
import ./helpers {
  amounts_after, as_lines, enter_lines, expect_totals, one_sedan_summary, press, run_piped,
  transcript,
}

const loss_lines = """
  Lost: base coat 200 mL, clear coat 0 mL, hardener 50 mL.
  Canister: base coat 6500 mL, clear coat 5900 mL, hardener 2050 mL.
  """

const lost_besides = "Lost besides: base coat 200 mL, clear coat 0 mL, hardener 50 mL.\n"

test "a loss comes off the levels, and the block stays open" with scenarios {
  with_console(() => {
    output = transcript(["red sedan", "", "lost 200 0 50", "red van", ""])
    expect output.contains("body>\n{loss_lines}\nbody>\n")
    expect output.contains("Painted the red van as body 2 of block 1.")
    expect amounts_after("Canister:", output)[2] == [4600, 4600, 1600]
    expect_totals(output, bodies: 2, blocks: 1, used: [3200, 2400, 850], purged: [300, 200, 100])
    expect output.ends_with("hardener 100 mL.\n{lost_besides}")
  })
}

test "the advice goes by the levels that a loss leaves" with scenarios {
  with_console(() => {
    output =
      transcript(["red van", "", "LOST 0 4300 0", "red van", "extend", "cancel", "red sedan", ""])
    reason = "as the canister is short:\n  clear coat: 1200 mL left, 1300 mL needed\nextend"
    expect output.contains("start a NEW block, {reason}")
      and output.contains("Can't extend, {reason}")
    expect output.contains("Advice for the red sedan: EXTEND block 1")
    expect amounts_after("Canister:", output)[1..] == [[5800, 1200, 1950], [4800, 300, 1650]]
  })
}

test "every summary totals the losses so far, and a new block starts as usual" with scenarios {
  with_console(() => {
    output = transcript([
      "red sedan", "", "lost 100 10 1", "lost 100 10 1", "summary", "blue van", "", "lost 50 0 0",
    ])
    expect amounts_after("Canister:", output)[2..]
      == [[6500, 5880, 2098], [5800, 5500, 1950], [5750, 5500, 1950]]
    expect amounts_after("Paint used:", output) == [[1300, 1100, 400], [3500, 2600, 950]]
    expect amounts_after("Of that, purged:", output) == [[300, 200, 100], [600, 400, 200]]
    expect amounts_after("Lost besides:", output) == [[200, 20, 2], [250, 20, 2]]
  })
}

test "a loss that's badly formed, or comes before any block, is a mistake" with scenarios {
  with_console(() => {
    ran = run_piped([
      "lost 1 1 1", "red sedan", "", "lost", "lost 200", "lost 1 2 3 4", "lost -5 0 0",
      "lost 1.5 0 0", "los 1 1 1",
    ])
    expect ran.stderr == """
      canister: line 1: No block is open.
      canister: line 4: Type lost and three amounts in mL, such as lost 200 0 50.
      canister: line 5: Type lost and three amounts in mL, such as lost 200 0 50.
      canister: line 6: Type lost and three amounts in mL, such as lost 200 0 50.
      canister: line 7: Type lost and three amounts in mL, such as lost 200 0 50.
      canister: line 8: Type lost and three amounts in mL, such as lost 200 0 50.
      canister: line 9: Type a color and a model, such as red sedan, or type help.

      """
    expect ran.stdout.ends_with(one_sedan_summary) and ran.exit_code == 1
  })
}

test "a loss of more than is left is refused whole, and one of all that's left is taken"
    with scenarios {
  with_console(() => {
    ran = run_piped([
      "red sedan",
      "",
      "lost 1 5901 1",
      "lost 1000000 0 2101",
      "lost 6700 5900 2100",
    ])
    expect ran.stderr == """
      canister: line 3: Can't take off more than is left: clear coat 5900 mL.
      canister: line 4: Can't take off more than is left: base coat 6700 mL, hardener 2100 mL.

      """
    expect amounts_after("Canister:", ran.stdout) == [[6700, 5900, 2100], [0, 0, 0]]
    expect amounts_after("Lost besides:", ran.stdout) == [[6700, 5900, 2100]] and ran.exit_code == 1
  })
}

test "a loss of nothing isn't in the summary, nor is one that's typed while a body waits"
    with scenarios {
  with_console(() => {
    output = transcript(["red sedan", "", "lost 0 0 0", "red van", "lost 1 1 1", ""], mistakes: 1)
    expect amounts_after("Lost:", output) == [[0, 0, 0]]
    expect output.contains("This body is still waiting. Type extend, new or cancel.")
    expect amounts_after("Canister:", output)[1..] == [[6700, 5900, 2100], [4800, 4600, 1650]]
    expect not output.contains("Lost besides")
  })
}

test "a refused loss isn't in the summary that a SIGINT leaves" with scenarios {
  with_console(() => {
    started = start_command("", has_piped_output: true, has_terminal: true)
    enter_lines(started, ["red sedan", ""])
    press(started, "lost 6701 0 0\r", "Can't take off more than is left: base coat 6700 mL.\nbody>")
    started.signal(:int)
    expect started.wait_for_exit(1s) == 130
    expect started.stdout() == one_sedan_summary
  })
}

test "a plant may have a color named lost" with scenarios {
  file = as_lines([
    "canister 6000 5000 2000",
    "purge 300 200 100",
    "color lost",
    "model van 1900 1300 450",
  ])
  with_console(() => {
    output = transcript(["lost van", "", "lost 100 0 0", "lost v", ""], file)
    expect output.contains("Painted the lost van as body 2 of block 1.")
    expect amounts_after("Canister:", output)
      == [[3800, 3500, 1450], [3700, 3500, 1450], [1800, 2200, 1000]]
  })
}

test "Tab completes lost, and its lines stay on the screen with the output redirected"
    with scenarios {
  with_console(() => {
    started = start_command("", has_piped_output: true, has_terminal: true)
    enter_lines(started, ["red sedan", ""])
    press(started, "lo\t", "body> lost")
    press(started, "200 0 50\r", "body> lost 200 0 50\n{loss_lines}\nbody>")
    started.type_text("end\r")
    expect started.wait_for_exit(1s) == 0
    expect started.stdout() == one_sedan_summary + lost_besides
  })
}

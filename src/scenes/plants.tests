// Shifts on a plant file, and plant files that are refused.
import server/scenarios { CommandResult, run_command, start_command, write_file }
import ../fixtures { line_2_file }
import ../main { with_console }
import ./helpers { amounts_after, as_lines, expect_totals, press, run_piped, screen, transcript }

test "a solid color takes its own needs, and its own purge when it runs short" with scenarios {
  with_console(() => {
    output = transcript(["white van", "", "white van", "", "white van", ""], line_2_file)
    expect amounts_after("Canister:", output)
      == [[3300, 4800, 1400], [900, 4800, 900], [3550, 5000, 1500]]
    expect output.contains(
      "start a NEW block, as the canister is short:\n  base coat: 900 mL left, 2400 mL needed\nextend"
    )
    expect_totals(output, bodies: 3, blocks: 2, used: [7550, 200, 1600], purged: [350, 200, 100])
  })
}

test "a purge depends on the color that was painted last, and not on a canceled one"
    with scenarios {
  with_console(() => {
    output = transcript(
      [
        "black sedan", "", "white sedan", "", "red sedan", "", "black van", "cancel", "white sedan",
        "",
      ],
      line_2_file,
    )
    expect amounts_after("Canister:", output)
      == [[4700, 3900, 1600], [4100, 3800, 1600], [4700, 3900, 1600], [4400, 3900, 1600]]
    expect_totals(output, bodies: 4, blocks: 4, used: [6100, 4500, 1600], purged: [2100, 900, 400])
  })
}

test "an override takes the purge that its question quotes" with scenarios {
  lines: List<Text> = ["white sedan", "", "white sedan", "new", "y"]
  with_console(() => {
    own = transcript(lines, line_2_file)
    expect own.contains("\nA new block purges base coat 50 mL, clear coat 0 mL, hardener 0 mL.\n")
    expect amounts_after("Canister:", own)[1] == [4950, 4100, 1700]

    ordinary = transcript(lines, line_2_file.replace("change white white 50 0 0\n", ""))
    expect amounts_after("A new block purges", ordinary) == [[300, 200, 100]]
    expect amounts_after("Canister:", ordinary)[1] == [4700, 3900, 1600]
  })
}

test "bodies are understood by the plant's names" with scenarios {
  (typed, meant) = each(("RED v", "red van"), ("red- s", "red-pearl sedan"), ("04 v", "040 van"))
  with_console(() => {
    expect transcript([typed, ""], line_2_file + "color 040").contains("Painted the {meant} ")
  })
}

test "a color may be named like a choice, and a model like a command" with scenarios {
  file = as_lines([
    "canister 8000 7000 2500",
    "purge 300 200 100",
    "color new",
    "color cancel",
    "model end 1000 900 300",
    "model help 1 0 0",
  ])
  with_console(() => {
    output = transcript(["new end", "new", "new end", "", "cancel help", "cancel", "end"], file)
    expect output.contains("Painted the new end as body 2 of block 1.")
    expect amounts_after("Canister:", output)[1] == [5700, 5000, 1800]
    expect output.contains("The cancel help was not painted.")
    expect_totals(output, bodies: 2, blocks: 1, used: [2300, 2000, 700], purged: [300, 200, 100])
  })
}

test "complaints use the plant's names" with scenarios {
  with_console(() => {
    ran = run_piped(["re van", "blue van", "red suv"], line_2_file)
    expect ran.exit_code == 1
    expect ran.stderr == """
      canister: line 1: Which color: red-pearl or red?
      canister: line 2: Unknown color. The colors are white, red-pearl, red, black.
      canister: line 3: Unknown model. The models are sedan, van.

      """
    expect run_piped(["white"], line_2_file.replace("color Red\n", "")).stdout
      .contains("\nType a color and a model, such as white sedan, or type help.\n")
  })
}

test "the plant file is read once, at the start" with scenarios {
  with_console(() => {
    write_file("line2.txt", line_2_file)
    started = start_command("--plant line2.txt", has_terminal: true)
    press(started, "", "body>")
    write_file("line2.txt", "")
    press(started, "red-\tv\t\r", "[new]>")
    expect screen(started).contains("body> red-pearl van\nAdvice for the red-pearl van")
  })
}

fn refused(reason: Str) -> CommandResult {
  CommandResult { exit_code: 2, stderr: "canister: {reason}\n" }
}

test "each bad line of a plant file is reported, and no shift is run" with scenarios {
  with_console(() => {
    added = as_lines([
      "color RED",
      "model bus 0 900 300",
      "needs blue van 1 1 1",
      "change white * 1 1 1",
      "change black white 900 300 100",
      "model ute 1.5 1 1",
    ])
    ran = run_piped(["red van", ""], line_2_file + added)
    expect ran.stdout == "" and ran.exit_code == 2 and ran.stderr.lines().size == 6
    for index, line in ran.stderr.lines() {
      expect line.starts_with("canister: line2.txt: line {14 + index}: ")
    }
  })
}

test "a plant file that's missing, or lacks a line, gets one reason" with scenarios {
  with_console(() => {
    expect run_command("--plant 'my line.txt'") == refused("my line.txt: no such file or folder")
    expect run_piped([], line_2_file.replace("purge 300 200 100\n", ""))
      == refused("line2.txt: there is no purge line.")
  })
}

test "a plant file may have a million bytes, and no more" with scenarios {
  largest = (line_2_file + "#").pad_end(1_000_000)
  with_console(() => {
    expect run_piped([], largest).exit_code == 0
    expect run_piped([], largest + "\n")
      == refused("line2.txt: a plant file has at most 1000000 bytes.")
  })
}

test "a body may take all that the longest purge leaves, and no more" with scenarios {
  lines: List<Text> = ["black sedan", "", "white van", ""]
  with_console(() => {
    output = transcript(lines, line_2_file.replace("white 900", "white 3600"))
    expect amounts_after("Canister:", output)[1] == [0, 4700, 1400]
    expect run_piped(lines, line_2_file.replace("white 900", "white 3601")) == refused(
      "line2.txt: the white van needs 2400 mL of base coat after a purge of 3601 mL, "
        + "but a full canister holds 6000 mL."
    )
  })
}

test "of the bodies that can't fit, only the first is reported, with one component" with scenarios {
  file = as_lines([
    "canister 8000 7000 2500",
    "purge 300 200 100",
    "color red",
    "color blue",
    "model van 1900 1300 450",
    "model bus 1000 6900 2500",
    "needs blue van 7800 1 1",
  ])
  with_console(() => {
    write_file("p.txt", file)
    expect run_command("--plant p.txt") == refused(
      "p.txt: the red bus needs 6900 mL of clear coat after a purge of 200 mL, "
        + "but a full canister holds 7000 mL."
    )
  })
}

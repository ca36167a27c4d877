// The line editor's keys: completion, Ctrl-C, and those that do nothing. Ctrl-D is in
// endings.tests.
import server/scenarios { start_command, wait, write_file }
import ../fixtures { line_2_file }
import ../main { with_console }
import ./helpers {
  Remark, accept, ctrl_c, ctrl_d, ctrl_r, ctrl_s, end_question, enter_lines, press, right_arrow,
  screen, start_with_red_van,
}

test "colors and models complete as they're typed, and by Tab" with scenarios {
  with_console(() => {
    started = start_with_red_van()
    press(started, "w", "body> white coupe")
    press(started, "\tp", "body> white pickup")
    press(started, "{right_arrow}\r", "[new]>")
    accept(started, "hardener 1900 mL.\nbody>")
    press(started, "wh\tv\t\r", "[extend]>")
    expect screen(started).contains("body> white van\nAdvice for the white van")
    accept(started, "hardener 1450 mL.\nbody>")
    press(started, ctrl_d, end_question)
    started.type_text("y\r")
    expect started.wait_for_exit(1s) == 0
    expect screen(started).contains("Bodies: 3\n")
  })
}

test "colors and models complete in capitals, and after a color that's cut short" with scenarios {
  (keys, shown) = each(("R", "Red coupe"), ("RED V", "RED VAN"), ("wh p", "wh pickup"))
  with_console(() => {
    started = start_with_red_van()
    press(started, keys, "body> {shown}")
    press(started, "{right_arrow}\r", "]>")
  })
}

test "Tab completes a choice, in either case" with scenarios {
  with_console(() => {
    started = start_with_red_van()
    press(started, "red suv\r", "[extend]>")
    press(started, "c\t\r", "[extend]> cancel\nThe red suv was not painted.\nbody>")
    press(started, "red suv\r", "[extend]>")
    press(started, "N\t\r", "Override the advice? [y/N]")
    expect screen(started).contains("[extend]> new\n")
    press(
      started,
      "y\r",
      """
        Painted the red suv as body 1 of block 2.
        Canister: base coat 6300 mL, clear coat 5600 mL, hardener 2000 mL.
        body>
        """,
    )
  })
}

test "at a terminal, a whole name wins over a longer one that begins with it" with scenarios {
  (keys, shown, body) = each(
    ("red", "red sedan", "red sedan"),
    ("red\tvan\t", "red van", "red van"),
    ("Red Van", "Red Van", "red van"),
    ("red-pearl van-", "red-pearl van-long", "red-pearl van-long"),
  )
  with_console(() => {
    write_file("line2.txt", line_2_file + "model van-long 1 1 1")
    started = start_command("--plant line2.txt", has_terminal: true)
    press(started, keys, "body> {shown}")
    press(started, "{right_arrow}\r", "[new]>")
    expect screen(started).contains("Advice for the {body}:")
  })
}

test "at a terminal, Tab lists the plant's names in the file's order" with scenarios {
  with_console(() => {
    write_file("line2.txt", line_2_file)
    started = start_command("--plant line2.txt", has_terminal: true)
    started.type_text("\t")
    wait(1s)
    expect screen(started).words().list().last_items(8).join(" ")
      == "white red-pearl red black summary help end lost"
  })
}

test "Ctrl-C drops a line or a waiting body, and the shift goes on" with scenarios {
  with_console(() => {
    started = start_with_red_van()
    press(started, "blu", "body> blue coupe")
    press(started, ctrl_c, "\nbody>")
    press(started, "red suv\r", "[extend]>")
    press(started, ctrl_c, "The red suv was not painted.\nbody>")
  })
}

test "Ctrl-S and Ctrl-R don't throw away what's typed next" with scenarios {
  with_console(() => {
    started = start_command("", has_piped_output: true, has_terminal: true)
    enter_lines(started, ["red sedan", "", "red van"])
    press(started, "{ctrl_s}cancel\r", "The red van was not painted.\nbody>")
    press(started, "red van\r", "[extend]>")
    press(started, "{ctrl_r}new\r", "Override the advice? [y/N]")
    press(
      started,
      "y\r",
      """
        Painted the red van as body 1 of block 2.
        Canister: base coat 5800 mL, clear coat 5500 mL, hardener 1950 mL.
        body>
        """,
    )
    press(
      started,
      "{ctrl_s}lost 200 0 50\r",
      "base coat 5600 mL, clear coat 5500 mL, hardener 1900 mL.\nbody>",
    )
  })
}

test "no control key makes the editor paint a body that's then canceled" with scenarios {
  key = Char(u8(each(0..32)))
  if key is '\r' | '\n' { return }  // These are Enter.
  with_console(() => {
    started = start_with_red_van()
    enter_lines(started, ["red van"])
    started.type_text("{key}")
    wait(2s)
    enter_lines(started, ["cancel", ""])
    expect started.stdout().count("Painted") == 1
  })
}

type KeyPosition = Int where 0 <= it <= 20
data Slip { before: KeyPosition, is_ctrl_r: Bool }

test "wherever Ctrl-R and Ctrl-S are pressed, the screen is as it would be without them" (
  entries: [(Remark, List<Slip>); 5],
) with scenarios {
  with_console(() => {
    steady = start_command("", has_terminal: true)
    slipping = start_command("", has_terminal: true)
    for (remark, slips) in entries {
      steady.type_text(remark.keys)
      for position, key in remark.keys.char_list() {
        for slip in slips
            .filter(slip => slip.before % remark.keys.size == position)
            .first_items(2) {
          slipping.type_text(if slip.is_ctrl_r { ctrl_r } else { ctrl_s })
        }

        slipping.type_text("{key}")
      }

      wait(1s)
    }

    expect screen(slipping, rows: 200) == screen(steady, rows: 200)
  })
}

// A shift at a terminal, with the output sent elsewhere.
import server/scenarios { HostProcess, start_command, wait }
import ../main { with_console }
import ./helpers { Remark, enter_lines, one_sedan_summary, screen }

test "with the output redirected, the advice stays on the screen" with scenarios {
  setting = each("", "TERM=dumb")
  with_console(() => {
    started = start_command(setting, has_piped_output: true, has_terminal: true)
    enter_lines(started, ["red sedan", "", "red vna", "summary", "end"])
    expect started.wait_for_exit(1s) == 0
    shown = screen(started)
    expect shown.contains("Advice for the red sedan: start a NEW block, as no block is open.")
    expect shown.contains("Canister: base coat 6700 mL, clear coat 5900 mL, hardener 2100 mL.")
    expect shown.contains("Unknown model.") and shown.count("Shift summary") == 1
    expect started.stdout() == one_sedan_summary
  })
}

type Ending = types_end | input_closes | terminated

// Returns the console after it has stopped.
fn converse(setting: Str, remarks: [Remark], ending: Ending, is_redirected: Bool) -> HostProcess {
  started = start_command(setting, has_piped_output: is_redirected, has_terminal: true)
  for remark in remarks {
    started.type_text(remark.keys)
    wait(1s)
  }

  match ending {
    // This backs out of any question. Ctrl-U erases an answer that the editor refused. It has a
    // line to itself, since the fake dumb terminal passes it on as text.
    :types_end => enter_lines(started, ["\u{15}", "no", "cancel", "end"])
    :input_closes => started.close_input()
    :terminated => started.signal(:term)
  }

  expect started.wait_for_exit(1s) is not none
  started
}

test "redirecting the output takes the closing summary off the screen, and nothing else" (
  remarks: [Remark; 6],
  ending: Ending,
) with scenarios {
  setting = each("", "TERM=dumb")
  with_console(() => {
    usual = converse(setting, remarks, ending, is_redirected: false)
    redirected = converse(setting, remarks, ending, is_redirected: true)
    log = redirected.stdout()
    expect log.starts_with("Shift summary\n") and log.count("Shift summary") == 1
    expect "{screen(redirected, rows: 200).trim_end()}\n{log.trim_end()}"
      == screen(usual, rows: 200).trim_end()
    expect redirected.exit_code() == usual.exit_code()
  })
}

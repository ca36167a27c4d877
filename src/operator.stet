// Asks the operator questions: with a line editor at a terminal, and otherwise by plain lines.
import io
import screen_io
import terminal
import extra/prompt { LineResult }
import extra/term_ui { Completions }

pub type Operator { input: io.Reader, has_editor: Bool }

pub fn Operator.new() -> Operator {
  Operator { input: io.stdin(), has_editor: Terminal.is_terminal(:input) }
}

// Prints the question as a line, and reads a line. Returns none at the end of input.
fn Operator.ask_plainly(edit self, question: Str) -> Text? {
  Console.print(question)
  line = try @input.read_line()
  line.utf8_lossy()
}

// The editor shows the rest of the last of `suggestions` that starts with what has been typed.
pub fn Operator.ask(
  edit self,
  question: Str,
  complete: fn(Str) -> Completions,
  suggestions: [Text] = [],
) -> LineResult {
  if @has_editor {
    var editor = prompt.Input.new("{question} ", suggestions)
    editor.show_suggestions = true

    // An Enter that was pressed twice mustn't accept advice that hasn't been shown yet.
    editor.drops_stray_enter = true
    {
      return terminal.prompt(screen => with screen_io.ScreenIo = screen { editor.read(complete) })
    } catch terminal.NoTerminal(_) {
      @has_editor = false
    }
  }

  :text(@ask_plainly(question) else return :eof)
}

// Returns true only if the operator says yes.
pub fn Operator.confirm(edit self, question: Str) -> Bool {
  claim if succeeds and result {
    prompt.confirm returned true
      or (last Operator.ask_plainly returned some(answer)
        and answer.trim().lower_ascii() is "y" | "yes")
  }

  // At a terminal, Enter alone is a no.
  claim before prompt.confirm(_, default) { default == false }

  if @has_editor {
    return terminal.prompt(screen => with screen_io.ScreenIo = screen {
      prompt.confirm(question, false) catch screen_io.Interrupted(_) { false }
    })
  }

  loop {
    answer = @ask_plainly("{question} [y/N]") else return false
    match answer.trim().lower_ascii() {
      "y" | "yes" => return true
      "" | "n" | "no" => return false
      else => Console.print("Type yes or no.")
    }
  }
}

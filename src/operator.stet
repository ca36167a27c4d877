// Talks with the operator: with a line editor at a terminal, and otherwise by plain lines.
import io
import terminal
import extra/prompt { LineResult }
import extra/term_ui { Completions }
import ./editor { Editor }
import ./pipe { Pipe }
import ./plain_terminal
import ./report
import ./screen { Backlog, Outlet, Screen }

// The only change of mode is from the line editor to a plain terminal, in `ask`.
type Mode = pipe(Pipe) | plain_terminal(shown_on: Outlet) | line_editor(Editor)

pub type Operator { mode: Mode, input: io.Reader, backlog: Backlog }
  claim every method { @is_piped() == (old self).is_piped() }

pub type NoScreen {}

pub NoScreen is Shown {
  fn text(self) -> LogLine {
    "the advice can't be shown, as neither standard output nor standard error is a terminal."
  }
}

// At a terminal, the conversation stays on the screen even if standard output goes elsewhere.
fn find_screen() -> Outlet {
  if Terminal.is_terminal(:output) { return :output }
  if Terminal.is_terminal(:error) { return :error }
  fail NoScreen {}
}

fn find_mode() -> Mode {
  if not Terminal.is_terminal(:input) { return :pipe(Pipe.new()) }

  shown_on = find_screen()
  if Env.get("TERM") == "dumb" {
    :plain_terminal(shown_on)
  } else {
    :line_editor(Editor.new(shown_on))
  }
}

pub fn Operator.new() -> Operator {
  Operator { mode: find_mode(), input: io.stdin(), backlog: Backlog.new() }
}

pub fn Operator.has_editor(self) -> Bool { @mode is :line_editor(_) }

pub fn Operator.has_piped_mistake(self) -> Bool { @mode is :pipe(pipe) and pipe.has_mistake }

pub spec fn Operator.is_piped(self) -> Bool { @mode is :pipe(_) }

// True if the input is piped, and no mistake has been noted in it.
pub spec fn Operator.is_clean_pipe(self) -> Bool { @mode is :pipe(pipe) and not pipe.has_mistake }

pub fn Operator.begin(edit self) {
  if edit @mode is :line_editor(editor) { editor.hold_keyboard() }
}

// Prints a line of the conversation, where the operator will see it.
pub fn Operator.tell(edit self, text: Str) {
  claim @is_clean_pipe() == (old self).is_clean_pipe()

  match edit @mode {
    :pipe(_) => Console.print(text)
    :plain_terminal(shown_on) => with Screen = edit @backlog { plain_terminal.tell(shown_on, text) }
    :line_editor(editor) => with Screen = edit @backlog { editor.tell(text) }
  }
}

// Prints a line to standard error.
pub fn Operator.print_error(edit self, problem: LogLine) {
  is_raw = @mode is :line_editor(editor) and editor.is_holding_keyboard()
  with Screen = edit @backlog { screen.print_error(report.error_line(problem), is_raw) }
}

// Ends the conversation, so that the summary can be printed.
pub fn Operator.finish(edit self) {
  is_whole = with Screen = edit @backlog {
    if @mode is :line_editor(_) { screen.stop_marking_pastes() }
    screen.catch_up()
  }

  if edit @mode is :line_editor(editor) { editor.release_keyboard() }

  // A signal has cut the screen's text short, perhaps in the middle of a line.
  if not is_whole and Terminal.is_terminal(:output) { Console.print("") }
}

// Only a pipe's mistakes count.
pub fn Operator.note_mistake(edit self, description: Str) {
  claim not @is_clean_pipe()

  if edit @mode is :pipe(pipe) {
    with Screen = edit @backlog { pipe.note_mistake(description) }
  }
}

// Says why the latest line wasn't understood.
pub fn Operator.reject_line(edit self, explanation: Str) {
  claim not @is_clean_pipe()

  @tell(explanation)
  if edit @mode is :pipe(pipe) {
    with Screen = edit @backlog { pipe.reject_line(explanation) }
  }
}

// Prints the question as a line, and reads a line. Returns none at the end of input.
fn Operator.ask_plainly(edit self, question: Str) -> Text? {
  @tell(question)
  line = try if edit @mode is :pipe(pipe) {
    pipe.read_line(edit @input)
  } else {
    plain_terminal.read_line(edit @input)
  }

  line.utf8_lossy()
}

// The editor shows the rest of the last of `suggestions` that starts with what has been typed.
pub fn Operator.ask(
  edit self,
  question: Str,
  complete: fn(Str) -> Completions,
  suggestions: [Text] = [],
) -> LineResult {
  claim @is_clean_pipe() == (old self).is_clean_pipe()

  if edit @mode is :line_editor(editor) {
    {
      with Screen = edit @backlog { return editor.ask(question, complete, suggestions) }
    } catch terminal.NoTerminal(_) {
      // The library won't start without a terminal to read and draw on, as after a hangup. Plain
      // lines need none, so the shift goes on until its input ends or can't be read.
      editor.release_keyboard()
      @mode = :plain_terminal(editor.shown_on)
    }
  }

  :text(@ask_plainly(question) else return :eof)
}

// After an answer of :eof, returns true if that was only a key, so that more can be asked.
pub fn Operator.is_still_there(self) -> Bool {
  @mode is :line_editor(editor) and not editor.connection.is_gone
}

// True if the operator has said yes, in the line editor or as the latest plain line.
spec fn said_yes() -> Bool {
  prompt.confirm returned true
    or (last Operator.ask_plainly returned some(answer)
      and answer.trim().lower_ascii() is "y" | "yes")
}

// Returns true only if the operator says yes.
pub fn Operator.confirm(edit self, question: Str) -> Bool {
  claim if succeeds { result == said_yes() }

  // It doesn't answer for the operator without asking.
  claim if succeeds { prompt.confirm called or Operator.ask_plainly called }

  // In a pipe, any other answer than these is a mistake, and an earlier mistake isn't forgotten.
  claim if @is_clean_pipe() {
    every Operator.ask_plainly returned line {
      if line is some(answer) { answer.trim().lower_ascii() is "y" | "yes" | "" | "n" | "no" }
    }
  }

  claim if @is_clean_pipe() { (old self).is_clean_pipe() }

  // At a terminal, Enter alone is a no.
  claim before prompt.confirm(_, default) { default == false }

  if edit @mode is :line_editor(editor) {
    with Screen = edit @backlog { return editor.confirm(question) }
  }

  loop {
    answer = @ask_plainly("{question} [y/N]") else return false
    match answer.trim().lower_ascii() {
      "y" | "yes" => return true
      "" | "n" | "no" => return false
      else => @reject_line("Type yes or no.")
    }
  }
}

// Talks with the operator: with a line editor at a terminal, and otherwise by plain lines.
import io
import system
import terminal
import unix { InputMode, Stream }
import extra/prompt { LineResult }
import extra/term_ui { Completions }
import ./early_enter
import ./editor
import ./keyboard { Connection, Hangup }
import ./report
import ./screen { Backlog, Screen }
import ./type_ahead { SavedKeys, TypeAhead }

pub type Operator {
  input: io.Reader,
  pub readonly is_at_terminal: Bool,
  pub readonly has_editor: Bool,
  usual_mode: InputMode? = none,  // It's set while the console holds the keyboard.
  backlog: Backlog,
  saved_keys: SavedKeys = SavedKeys.new(),
  connection: Connection = Connection.new(),
  is_redirected: Bool,  // The operator is at a terminal, but standard output goes elsewhere.
  plain_lines_read: Int = 0,
  pub readonly has_piped_mistake: Bool = false,
}

pub type NoScreen {}

pub NoScreen is Shown {
  fn text(self) -> LogLine {
    "the advice can't be shown, as neither standard output nor standard error is a terminal."
  }
}

pub fn Operator.new() -> Operator {
  is_at_terminal = Terminal.is_terminal(:input)
  is_redirected = is_at_terminal and not Terminal.is_terminal(:output)
  if is_redirected and not Terminal.is_terminal(:error) { fail NoScreen {} }

  Operator {
    input: io.stdin(),
    is_at_terminal,
    has_editor: is_at_terminal and Env.get("TERM") != "dumb",
    backlog: Backlog.new(),
    is_redirected,
  }
}

// Between its prompts, the line editor would leave the terminal in its usual mode. There Ctrl-C is
// a signal, and Backspace only sees what was typed since the last prompt. So the keys are kept raw
// for the whole conversation, and each waits its turn for the editor.
pub fn Operator.begin(edit self) {
  if @has_editor and Terminal.set_input_mode(:raw) is :done(found) { @usual_mode = found }
}

fn Operator.release_keyboard(edit self) {
  if @usual_mode.take() is some(mode) { _ = Terminal.set_input_mode(mode) }
}

// Adds a line break. A raw terminal doesn't return to the margin by itself.
fn Operator.as_line(self, text: Str, stream: Stream) -> Text {
  is_raw = @usual_mode is not none and Terminal.is_terminal(stream)
  if is_raw { "{text}\n".replace("\n", "\r\n") } else { "{text}\n" }
}

// Prints a line of the conversation, where the operator will see it.
pub fn Operator.tell(edit self, text: Str) {
  if not @is_at_terminal { return Console.print(text) }

  line = @as_line(text, if @is_redirected { :error } else { :output })
  with Screen = edit @backlog, TypeAhead = edit @saved_keys {
    if @is_redirected { Screen.write_error(line) } else { Screen.write_output(line) }
    if @has_editor { type_ahead.catch_up_saving_keys() } else { _ = screen.catch_up() }
  }
}

// Prints a line to standard error.
pub fn Operator.print_error(edit self, problem: LogLine) {
  line = @as_line("{report.error_line(problem)}", :error)
  with Screen = edit @backlog {
    Screen.write_error(line)
    _ = screen.catch_up()
  }
}

// Ends the conversation, so that the summary can be printed.
pub fn Operator.finish(edit self) {
  is_whole = with Screen = edit @backlog {
    if @has_editor { screen.stop_marking_pastes() }
    screen.catch_up()
  }

  @release_keyboard()

  // A signal has cut the screen's text short, perhaps in the middle of a line.
  if not is_whole and Terminal.is_terminal(:output) { Console.print("") }
}

// True if the input is piped, and no mistake has been noted in it.
pub spec fn Operator.is_clean_pipe(self) -> Bool { not @is_at_terminal and not @has_piped_mistake }

// A person can put a mistake right, but a pipe can't, so there it's reported and fails the run.
pub fn Operator.note_mistake(edit self, description: Str) {
  claim not @is_clean_pipe()

  if @is_at_terminal { return }
  @print_error(system.unquoted_line(description))
  @has_piped_mistake = true
}

// Says why the latest line wasn't understood.
pub fn Operator.reject_line(edit self, explanation: Str) {
  claim not @is_clean_pipe()

  @tell(explanation)
  @note_mistake("line {@plain_lines_read}: {explanation}")
}

// Reads a line that the operator ended with Enter. Returns none at the end of input, and drops
// anything that was half typed by then.
fn Operator.read_entered_line(edit self) -> List<u8>? {
  start = @input.position()
  line = try @input.read_line()
  has_line_break = @input.position() - start > line.size
  if has_line_break { line } else { none }
}

// Prints the question as a line, and reads a line. Returns none at the end of input.
fn Operator.ask_plainly(edit self, question: Str) -> Text? {
  @tell(question)
  line = try if @is_at_terminal {
    early_enter.skip_on_plain_lines(() => @read_entered_line())
  } else {
    @input.read_line()
  }

  @plain_lines_read += 1
  line.utf8_lossy()
}

// The editor shows the rest of the last of `suggestions` that starts with what has been typed.
pub fn Operator.ask(
  edit self,
  question: Str,
  complete: fn(Str) -> Completions,
  suggestions: [Text] = [],
) -> LineResult {
  claim @is_clean_pipe() == (old self).is_clean_pipe()

  if @has_editor {
    {
      with Screen = edit @backlog, TypeAhead = edit @saved_keys, Hangup = edit @connection {
        return editor.ask(question, complete, suggestions)
      }
    } catch terminal.NoTerminal(_) {
      @has_editor = false
      @release_keyboard()
    }
  }

  :text(@ask_plainly(question) else return :eof)
}

// After an answer of :eof, returns true if that was only a key, so that more can be asked.
pub fn Operator.is_still_there(self) -> Bool { @has_editor and not @connection.is_gone }

// True if the operator has said yes, in the line editor or as the latest plain line.
spec fn said_yes() -> Bool {
  prompt.confirm returned true
    or (last Operator.ask_plainly returned some(answer)
      and answer.trim().lower_ascii() is "y" | "yes")
}

// Returns true only if the operator says yes.
pub fn Operator.confirm(edit self, question: Str) -> Bool {
  claim if succeeds { result == said_yes() }

  // It doesn't answer for the operator without asking.
  claim if succeeds { prompt.confirm called or Operator.ask_plainly called }

  // In a pipe, any other answer than these is a mistake, and an earlier mistake isn't forgotten.
  claim if @is_clean_pipe() {
    every Operator.ask_plainly returned line {
      if line is some(answer) { answer.trim().lower_ascii() is "y" | "yes" | "" | "n" | "no" }
    }
  }

  claim if @is_clean_pipe() { (old self).is_clean_pipe() }

  // At a terminal, Enter alone is a no.
  claim before prompt.confirm(_, default) { default == false }

  if @has_editor {
    with Screen = edit @backlog, TypeAhead = edit @saved_keys, Hangup = edit @connection {
      return editor.confirm(question)
    }
  }

  loop {
    answer = @ask_plainly("{question} [y/N]") else return false
    match answer.trim().lower_ascii() {
      "y" | "yes" => return true
      "" | "n" | "no" => return false
      else => @reject_line("Type yes or no.")
    }
  }
}

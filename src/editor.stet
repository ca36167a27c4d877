// The line editor, which asks questions with the prompt library.
import screen_io { ScreenIo }
import terminal
import unix { InputMode, Stderr }
import extra/prompt { LineResult }
import extra/term_ui { Completions }
import ./early_enter { AnswerTimes, Stopwatch }
import ./keyboard { Connection, Hangup }
import ./screen { DrawnErrors, DrawnOutput, Outlet }
import ./type_ahead { SavedKeys, TypeAhead }

// The terminal as the prompt library is given it. A provider that waits can't keep any state, so
// this one's is behind the ports Hangup, Stopwatch and TypeAhead.
data EditorTerminal {}

EditorTerminal is ScreenIo {
  fn read(self, max_bytes: Size) -> ScreenIo.read { keyboard.read_keys(max_bytes) }

  fn draw(self, text: Str) -> ScreenIo.draw {
    drawn = ScreenIo.draw(text)
    type_ahead.catch_up_saving_keys()
    Stopwatch.note_drawn()
    drawn
  }

  fn suspend(self) -> ScreenIo.suspend { keyboard.suspend() }

  forward size, palette, is_full_screen, hold, release, write, wait_for_resize
}

pub type Editor {
  pub readonly shown_on: Outlet,
  pub readonly connection: Connection = Connection.new(),
  saved_keys: SavedKeys = SavedKeys.new(),
  usual_mode: InputMode? = none,  // It's set while the editor holds the keyboard.
}

pub fn Editor.new(shown_on: Outlet) -> Editor { Editor { shown_on } }

// Between its prompts, the library would leave the terminal in its usual mode. There Ctrl-C is a
// signal, and Backspace only sees what was typed since the last prompt. So the keys are kept raw
// for the whole conversation, and each waits its turn.
pub fn Editor.hold_keyboard(edit self) {
  if Terminal.set_input_mode(:raw) is :done(found) { @usual_mode = found }
}

pub fn Editor.release_keyboard(edit self) {
  if @usual_mode.take() is some(mode) { _ = Terminal.set_input_mode(mode) }
}

pub fn Editor.is_holding_keyboard(self) -> Bool { @usual_mode is not none }

pub fn Editor.tell(edit self, text: Str) {
  screen.queue_line(@shown_on, text, is_raw: @is_holding_keyboard())
  with TypeAhead = edit @saved_keys { type_ahead.catch_up_saving_keys() }
}

// A closure wouldn't get the providers that `put` sets up, so a question is passed to it as data.
type Question = line(prompt.Input) | yes_or_no(Text)
type Answer = line(LineResult) | yes | no

fn Question.ask(edit self, complete: fn(Str) -> Completions) -> Answer {
  match edit self {
    :line(input) => :line(early_enter.skip_in_editor(edit input, complete))
    :yes_or_no(text) => {
      is_yes = prompt.confirm(text, false) catch screen_io.Interrupted(_) { false }
      if is_yes { :yes } else { :no }
    }
  }
}

// Runs the prompt library, whose keys come from EditorTerminal, and whose drawing goes to the
// Screen.
fn Editor.put(
  edit self,
  take question: Question,
  complete: fn(Str) -> Completions = term_ui.no_completions,
) -> Answer {
  claim if succeeds { (result is :line(_)) == (old question is :line(_)) }

  with Stdout = DrawnOutput {},
      Stderr = DrawnErrors {},
      Stopwatch = AnswerTimes.new(),
      TypeAhead = edit @saved_keys,
      Hangup = edit @connection {
    terminal.prompt(io => with ScreenIo = io, ScreenIo = EditorTerminal {} {
      question.ask(complete)
    })
  }
}

pub fn Editor.ask(
  edit self,
  question: Str,
  complete: fn(Str) -> Completions,
  suggestions: [Text],
) -> LineResult {
  var input = prompt.Input.new("{question} ", suggestions)
  input.show_suggestions = true
  :line(answer) = @put(:line(input), complete) else never
  answer
}

pub fn Editor.confirm(edit self, question: Str) -> Bool { @put(:yes_or_no(question)) is :yes }

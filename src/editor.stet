// The line editor, which asks questions with the prompt library.
import screen_io { ScreenIo }
import terminal
import unix { Stderr }
import extra/prompt { LineResult }
import extra/term_ui { Completions }
import ./early_enter { AnswerTimes, Stopwatch }
import ./keyboard
import ./screen { DrawnErrors, DrawnOutput }
import ./type_ahead

// The terminal as the prompt library is given it. A provider that waits can't keep any state, so
// this one's is behind the ports Hangup, Stopwatch and TypeAhead.
data EditorTerminal {}

EditorTerminal is ScreenIo {
  fn read(self, max_bytes: Size) -> ScreenIo.read { keyboard.read_keys(max_bytes) }

  fn draw(self, text: Str) -> ScreenIo.draw {
    drawn = ScreenIo.draw(text)
    type_ahead.catch_up_saving_keys()
    Stopwatch.note_drawn()
    drawn
  }

  fn suspend(self) -> ScreenIo.suspend { keyboard.suspend() }

  forward size, palette, is_full_screen, hold, release, write, wait_for_resize
}

pub fn ask(question: Str, complete: fn(Str) -> Completions, suggestions: [Text]) -> LineResult {
  var input = prompt.Input.new("{question} ", suggestions)
  input.show_suggestions = true
  with Stdout = DrawnOutput {}, Stderr = DrawnErrors {}, Stopwatch = AnswerTimes.new() {
    terminal.prompt(io => with ScreenIo = io, ScreenIo = EditorTerminal {} {
      early_enter.skip_in_editor(edit input, complete)
    })
  }
}

pub fn confirm(question: Str) -> Bool {
  with Stdout = DrawnOutput {}, Stderr = DrawnErrors {}, Stopwatch = AnswerTimes.new() {
    terminal.prompt(io => with ScreenIo = io, ScreenIo = EditorTerminal {} {
      prompt.confirm(question, false) catch screen_io.Interrupted(_) { false }
    })
  }
}

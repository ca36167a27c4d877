// Asks questions with the prompt library, whose keys pass through Watch, and whose drawing goes to
// the Screen.
import screen_io { ScreenIo }
import terminal
import unix { Stderr }
import extra/prompt { LineResult }
import extra/term_ui { Completions }
import ./early_enter { AnswerTimes, Stopwatch }
import ./keyboard { Watch }
import ./screen { DrawnErrors, DrawnOutput }

pub fn ask(question: Str, complete: fn(Str) -> Completions, suggestions: [Text]) -> LineResult {
  var input = prompt.Input.new("{question} ", suggestions)
  input.show_suggestions = true
  with Stdout = DrawnOutput {}, Stderr = DrawnErrors {}, Stopwatch = AnswerTimes.new() {
    terminal.prompt(io => with ScreenIo = io, ScreenIo = Watch {} {
      early_enter.skip_in_editor(edit input, complete)
    })
  }
}

pub fn confirm(question: Str) -> Bool {
  with Stdout = DrawnOutput {}, Stderr = DrawnErrors {}, Stopwatch = AnswerTimes.new() {
    terminal.prompt(io => with ScreenIo = io, ScreenIo = Watch {} {
      prompt.confirm(question, false) catch screen_io.Interrupted(_) { false }
    })
  }
}

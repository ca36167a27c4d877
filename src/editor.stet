// Asks questions with the prompt library, whose keys pass through Watch, and whose drawing goes to
// the Screen.
import screen_io { ScreenIo }
import terminal
import unix { Stderr }
import extra/prompt { LineResult }
import extra/term_ui { Completions }
import ./keyboard { Keys, Watch }
import ./screen { DrawnErrors, DrawnOutput }

// Nobody reads a question and answers it this quickly.
const reaction_time = 100ms

// A blank line takes a question's default, so it doesn't count until the question could be read.
pub fn is_stray_enter(line: [u8], time_to_answer: Duration) -> Bool {
  line.trim().is_empty() and time_to_answer < reaction_time
}

pub fn ask(question: Str, complete: fn(Str) -> Completions, suggestions: [Text]) -> LineResult {
  var input = prompt.Input.new("{question} ", suggestions)
  input.show_suggestions = true

  // This drops an early Enter without asking again, but only if no other key came before it.
  input.drops_stray_enter = true
  Keys.begin_question()
  with Stdout = DrawnOutput {}, Stderr = DrawnErrors {} {
    terminal.prompt(io => with ScreenIo = io, ScreenIo = Watch {} {
      loop {
        answer = input.read(complete)
        if not (answer is :text(line) and is_stray_enter(line, Keys.time_to_answer())) {
          return answer
        }
      }
    })
  }
}

pub fn confirm(question: Str) -> Bool {
  with Stdout = DrawnOutput {}, Stderr = DrawnErrors {} {
    terminal.prompt(io => with ScreenIo = io, ScreenIo = Watch {} {
      prompt.confirm(question, false) catch screen_io.Interrupted(_) { false }
    })
  }
}

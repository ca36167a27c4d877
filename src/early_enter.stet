// A blank line takes a question's default, so at a terminal it doesn't count until the question
// could have been read. The whole rule is here:
// - On plain lines, skip_on_plain_lines times each line as it's read.
// - In the line editor, the prompt library drops an Enter that was already waiting when it drew the
//   question. It misses one that follows another key, or comes just after the drawing.
// - So skip_in_editor times each line that gets past the library, and asks again if it was early.
//   Keys may reach the editor long after they were typed, so this goes by the Stopwatch.
// The editor's yes-or-no questions are left to the library, since an Enter there is only a no.
import extra/prompt { LineResult }
import extra/term_ui { Completions }

// Nobody reads a question and answers it this quickly.
const reaction_time = 100ms

fn is_early(line: [u8], time_to_answer: Duration) -> Bool {
  line.trim().is_empty() and time_to_answer < reaction_time
}

// Returns the first line that counts. Call it as soon as the terminal has taken the question.
pub fn skip_on_plain_lines<E>(read_line: fn() -> List<u8>? fails E) -> List<u8>? {
  asked_at = Clock.monotonic()
  loop {
    line = try read_line()
    if not is_early(line, Clock.monotonic() - asked_at) { return line }
  }
}

// Asks the input's question, and returns the first answer that counts.
pub fn skip_in_editor(edit input: prompt.Input, complete: fn(Str) -> Completions) -> LineResult {
  input.drops_stray_enter = true
  loop {
    answer = input.read(complete)
    if not (answer is :text(line) and is_early(line, Stopwatch.time_to_answer())) { return answer }
  }
}

// Times an answer in the editor, from when the terminal took the question's first drawing to when
// the last key was typed.
pub port Stopwatch {
  note_drawn()
  note_key(typed_at: MonotonicTime)
  time_to_answer() -> Duration
}

// Each question needs a new one.
pub shared type AnswerTimes { asked_at: MonotonicTime? = none, last_key_at: MonotonicTime? = none }

pub fn AnswerTimes.new() -> AnswerTimes { AnswerTimes {} }

pub AnswerTimes is Stopwatch {
  fn note_drawn(edit self) { @asked_at = @asked_at else Clock.monotonic() }

  fn note_key(edit self, typed_at: MonotonicTime) { @last_key_at = typed_at }

  // An answer that came before its question took no time.
  fn time_to_answer(self) -> Duration {
    (some(asked_at), some(answered_at)) = (@asked_at, @last_key_at) else return 0s
    max(answered_at - asked_at, 0s)
  }
}

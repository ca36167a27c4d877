// Asks the operator questions. Each question is printed as a line, and answered by a line.
import io

pub type Operator { input: io.Reader }

pub fn Operator.new() -> Operator { Operator { input: io.stdin() } }

// Returns none at the end of input.
pub fn Operator.ask(edit self, question: Str) -> Text? {
  Console.print(question)
  line = try @input.read_line()
  line.utf8_lossy()
}

// Returns true only if the operator says yes.
pub fn Operator.confirm(edit self, question: Str) -> Bool {
  loop {
    answer = @ask("{question} [y/N]") else return false
    match answer.trim().lower_ascii() {
      "y" | "yes" => return true
      "" | "n" | "no" => return false
      else => Console.print("Type yes or no.")
    }
  }
}

// Asks the operator questions. Each question is printed as a line, and answered by a line.
import io

pub type Operator { input: io.Reader }

pub fn Operator.new() -> Operator { Operator { input: io.stdin() } }

// Returns none at the end of input.
pub fn Operator.ask(edit self, question: Str) -> Text? {
  Console.print(question)
  line = try @input.read_line()
  line.utf8_lossy()
}

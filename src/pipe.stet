// Piped input. A person can put a mistake right, but a pipe can't, so here each is reported, and
// fails the run.
import io
import system
import ./report
import ./screen

pub type Pipe { lines_read: Int = 0, pub readonly has_mistake: Bool = false }

pub fn Pipe.new() -> Pipe { Pipe {} }

// Returns none at the end of input. A last line counts even if it has no line break.
pub fn Pipe.read_line(edit self, edit input: io.Reader) -> List<u8>? {
  line = try input.read_line()
  @lines_read += 1
  line
}

pub fn Pipe.note_mistake(edit self, description: Str) {
  claim @has_mistake

  screen.print_error(report.error_line(system.unquoted_line(description)))
  @has_mistake = true
}

// Notes a mistake in the latest line.
pub fn Pipe.reject_line(edit self, explanation: Str) {
  claim @has_mistake

  @note_mistake("line {@lines_read}: {explanation}")
}

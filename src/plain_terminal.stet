// Prints and reads whole lines, at a terminal that can't edit them.
import io
import ./early_enter
import ./screen { Outlet }

// It waits for the screen, since an early Enter is timed from when the question was taken.
pub fn tell(shown_on: Outlet, text: Str) {
  screen.queue_line(shown_on, text)
  _ = screen.catch_up()
}

// Returns none at the end of input, and drops anything that was half typed by then.
fn read_entered_line(edit input: io.Reader) -> List<u8>? {
  start = input.position()
  line = try input.read_line()
  has_line_break = input.position() - start > line.size
  if has_line_break { line } else { none }
}

// Returns the first line that the operator ended with Enter, and that wasn't an early Enter.
pub fn read_line(edit input: io.Reader) -> List<u8>? {
  early_enter.skip_on_plain_lines(() => read_entered_line(edit input))
}

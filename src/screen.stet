// Writes to the terminal and to standard error. A plain write to a stalled screen would stop the
// whole program, which then couldn't print its summary at a signal. So here text is queued, and
// catch_up waits for it in a way that a signal can end.
import exec { Exec }
import net { ConnId, Net }
import unix { Stderr, Stream }

pub port Screen {
  write_output(bytes: [u8])
  write_error(bytes: [u8])

  // Sends what there's room for. Returns the stream that's holding up the rest, if any.
  send() -> ConnId?
}

data Piece { to: ConnId, bytes: List<u8> }

// A stream is none if it isn't the screen's, or can't be opened, as on a test's simulated machine.
pub shared type Backlog { output: ConnId?, errors: ConnId?, unsent: Deque<Piece> = Deque() }

fn open(stream: exec.Stream) -> ConnId? {
  :ok(conn) = Exec.standard_stream(stream) else return none
  conn
}

pub fn Backlog.new() -> Backlog {
  Backlog {
    output: if Terminal.is_terminal(:output) { open(:output) } else { none },
    errors: open(:error),
  }
}

// If a terminal can't be opened afresh, as after su, a write blocks unless it fits at once. Any
// room at all holds a short piece, so long as no line break has to be translated in the middle of
// it.
fn short_pieces(bytes: [u8]) -> List<[u8]> {
  bytes.chunks_by(byte => byte == '\n').flat_map(run => run.chunks(256).list())
}

fn Backlog.add(edit self, to: ConnId, pieces: [[u8]]) {
  for bytes in pieces { @unsent.push_back(Piece { to, bytes }) }
  _ = @send()
}

pub Backlog is Screen {
  fn write_output(edit self, bytes: [u8]) {
    if @output is some(to) { @add(to, short_pieces(bytes)) } else { Stdout.write(bytes) }
  }

  fn write_error(edit self, bytes: [u8]) {
    if @errors is some(to) {
      @add(to, if Terminal.is_terminal(:error) { short_pieces(bytes) } else { [bytes] })
    } else {
      _ = Stderr.write(bytes)
    }
  }

  fn send(edit self) -> ConnId? {
    while @unsent.pop_front() is some(piece) {
      // If the stream has closed, there's nobody left to tell.
      if Net.write_some(piece.to, piece.bytes) is :sent(count) and count < piece.bytes.size {
        @unsent.push_front(Piece { to: piece.to, bytes: piece.bytes[count..] })
        return piece.to
      }
    }

    none
  }
}

// Waits until all that was written has been taken. Returns false if a signal comes first.
pub fn catch_up() -> Bool {
  while Screen.send() is some(behind) {
    if Net.wait_for_any([], [behind]) is not :ready(_) { return false }
  }

  true
}

// A raw terminal doesn't return to the margin by itself.
fn as_line(text: Str, stream: Stream, is_raw: Bool) -> Text {
  needs_returns = is_raw and Terminal.is_terminal(stream)
  if needs_returns { "{text}\n".replace("\n", "\r\n") } else { "{text}\n" }
}

// A stream that the conversation can be shown on.
pub type Outlet = Stream where it != :input

pub fn queue_line(outlet: Outlet, text: Str, is_raw: Bool = false) {
  line = as_line(text, outlet, is_raw)
  if outlet == :error { Screen.write_error(line) } else { Screen.write_output(line) }
}

// Writes a line to standard error, and waits until it has been taken or a signal comes.
pub fn print_error(line: LogLine, is_raw: Bool = false) {
  Screen.write_error(as_line(line, :error, is_raw))
  _ = catch_up()
}

// The prompt library sends this after each question. A paste that came before the next one would
// then pass for keys, and its line breaks for Enter. So it's held back until the terminal is left.
const unmark_pastes = "\u{1b}[?2004l"

pub fn stop_marking_pastes() {
  // The library draws on standard error if it can. After a hangup, neither may be a terminal.
  if Terminal.is_terminal(:error) {
    Screen.write_error(unmark_pastes)
  } else if Terminal.is_terminal(:output) {
    Screen.write_output(unmark_pastes)
  }
}

// These two bring what the prompt library draws to the Screen.
pub data DrawnErrors {}
pub data DrawnOutput {}

pub DrawnErrors is Stderr {
  fn write(self, bytes: [u8]) -> Stderr.write {
    Screen.write_error(bytes.replace(unmark_pastes, ""))
    :done
  }
}

pub DrawnOutput is Stdout {
  fn write(self, bytes: [u8]) { Screen.write_output(bytes.replace(unmark_pastes, "")) }

  fn write_unbuffered(self, bytes: [u8], _more_ms: Int) -> Stdout.write_unbuffered {
    @write(bytes)
    :done
  }

  forward flush
}

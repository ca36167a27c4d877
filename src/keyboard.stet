// The keyboard while the line editor has it: which keys get through, a hangup, and Ctrl-Z.
import screen_io { ScreenIo }
import tasks
import ./screen
import ./type_ahead

// Ctrl-R and Ctrl-S would start a search of the suggestions, which swallows what's typed next.
const search_keys = ascii_set("\u{12}\u{13}")

// The prompt library reports a terminal that has gone away just like a Ctrl-D.
pub port Hangup {
  note()
}

pub shared type Connection { pub readonly is_gone: Bool = false }

pub fn Connection.new() -> Connection { Connection {} }

pub Connection is Hangup {
  fn note(edit self) { @is_gone = true }
}

// Returns the next keys that the editor is to see.
pub fn read_keys(max_bytes: Size) -> ScreenIo.read {
  loop {
    input = type_ahead.read_in_order(max_bytes)
    if input is :closed { Hangup.note() }
    :bytes(typed) = input else return input
    keys = typed.filter(key => not search_keys.has(key))
    if not keys.is_empty() { return :bytes(keys) }
  }
}

// With no shell to go back to, Ctrl-Z doesn't stop the console. The library then waits a second in
// the terminal's usual mode, where a Ctrl-C would end the shift.
fn take_keys_back() {
  // A real stop uses up the first sleep, and the library returns during the second.
  if tasks.sleep(10ms) is :woke and tasks.sleep(10ms) is :woke {
    _ = Terminal.set_input_mode(:raw)
    _ = tasks.sleep(forever)
  }
}

// Gives the terminal to the shell at a Ctrl-Z, and returns when the console is resumed.
pub fn suspend() -> ScreenIo.suspend {
  screen.stop_marking_pastes()
  if not screen.catch_up() { return :canceled }
  tasks.cancel_when(() => ScreenIo.suspend(), take_keys_back)
}

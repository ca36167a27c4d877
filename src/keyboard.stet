// The keys on their way to the line editor.
import screen_io { ScreenIo }
import tasks
import ./screen

// Ctrl-R and Ctrl-S would start a search of the suggestions, which swallows what's typed next.
const search_keys = ascii_set("\u{12}\u{13}")

// The prompt library reports a terminal that has gone away just like a Ctrl-D.
// A provider that waits can't keep any state, so Watch passes what it sees to this port.
pub port Hangup {
  note()
}

pub shared type HangupFlag { pub readonly is_set: Bool = false }

pub fn HangupFlag.new() -> HangupFlag { HangupFlag {} }

pub HangupFlag is Hangup {
  fn note(edit self) { @is_set = true }
}

// With no shell to go back to, Ctrl-Z doesn't stop the console. The library then waits a second in
// the terminal's usual mode, where a Ctrl-C would end the shift.
fn take_keys_back() {
  // A real stop uses up the first sleep, and the library returns during the second.
  if tasks.sleep(10ms) is :woke and tasks.sleep(10ms) is :woke {
    _ = Terminal.set_input_mode(:raw)
    _ = tasks.sleep(forever)
  }
}

// Goes between the prompt library and the terminal.
pub data Watch {}

pub Watch is ScreenIo {
  fn read(self, max_bytes: Size) -> ScreenIo.read {
    loop {
      input = ScreenIo.read(max_bytes)
      if input is :closed { Hangup.note() }
      :bytes(typed) = input else return input
      keys = typed.filter(key => not search_keys.has(key))
      if not keys.is_empty() { return :bytes(keys) }
    }
  }

  fn draw(self, text: Str) -> ScreenIo.draw {
    drawn = ScreenIo.draw(text)
    _ = screen.catch_up()
    drawn
  }

  fn suspend(self) -> ScreenIo.suspend {
    screen.stop_marking_pastes()
    if not screen.catch_up() { return :canceled }
    tasks.cancel_when(() => ScreenIo.suspend(), take_keys_back)
  }

  forward size, palette, is_full_screen, hold, release, write, wait_for_resize
}

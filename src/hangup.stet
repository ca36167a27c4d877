// Notices that the terminal has gone away, which the prompt library reports just like a Ctrl-D.
import screen_io { ScreenIo }

// A provider that waits can't keep any state, so Watch passes what it sees to this port.
pub port Hangup {
  note()
}

pub shared type HangupFlag { pub readonly is_set: Bool = false }

pub fn HangupFlag.new() -> HangupFlag { HangupFlag {} }

pub HangupFlag is Hangup {
  fn note(edit self) { @is_set = true }
}

// Goes between the prompt library and the terminal.
pub data Watch {}

pub Watch is ScreenIo {
  fn read(self, max_bytes: Size) -> ScreenIo.read {
    keys = ScreenIo.read(max_bytes)
    if keys is :closed { Hangup.note() }
    keys
  }

  forward size, palette, is_full_screen, hold, release, draw, write, wait_for_resize, suspend
}

// The keys on their way to the line editor.
import screen_io { ScreenIo }
import tasks
import ./early_enter { Stopwatch }
import ./screen { Screen }

// Ctrl-R and Ctrl-S would start a search of the suggestions, which swallows what's typed next.
const search_keys = ascii_set("\u{12}\u{13}")

// The editor tells Esc from the start of a longer key by the pause after it. This one is plenty.
const escape_pause = 100ms
const escape: u8 = 0x1b

type Stroke = key(u8, typed_at: MonotonicTime) | pause(Duration)

// A provider that waits can't keep any state, so Watch keeps its own behind this port.
pub port Keys {
  // The prompt library reports a terminal that has gone away just like a Ctrl-D.
  note_hangup()

  // These keep what's typed while the screen is behind, until the editor is ready for it.
  save(typed: [u8])
  next_saved() -> Stroke?
  drop_saved()
}

// A none is the end of some bytes that had an Esc among them.
data Saved { byte: u8?, typed_at: MonotonicTime }

pub shared type Keyboard { pub readonly is_gone: Bool = false, saved: Deque<Saved> = Deque() }

pub fn Keyboard.new() -> Keyboard { Keyboard {} }

pub Keyboard is Keys {
  fn note_hangup(edit self) { @is_gone = true }

  fn save(edit self, typed: [u8]) {
    typed_at = Clock.monotonic()
    for byte in typed { @saved.push_back(Saved { byte, typed_at }) }
    if typed.has(escape) { @saved.push_back(Saved { byte: none, typed_at }) }
  }

  fn next_saved(edit self) -> Stroke? {
    Saved { byte, typed_at } = try @saved.pop_front()
    if byte is some(key) { return :key(key, typed_at) }

    next_at = @saved.first()?.typed_at else Clock.monotonic()
    :pause(min(next_at - typed_at, escape_pause))
  }

  fn drop_saved(edit self) { @saved = Deque() }
}

fn save_keys() {
  loop {
    match Stdin.read(4096) {
      :ok(typed) => Keys.save(typed)
      :timed_out | :canceled => return

      // The editor's own read will find that out. To return would cancel the wait for the screen.
      :closed | :failed(_) | :malformed => {
        _ = tasks.sleep(forever)
        return
      }
    }
  }
}

// Waits for the screen, and meanwhile notes when each key is typed.
pub fn wait_for_screen() {
  if Screen.send() is none { return }

  // After a signal, nothing more is to be answered.
  if not tasks.cancel_when(screen.catch_up, save_keys) { Keys.drop_saved() }
}

// Reads what was saved, and after that, the terminal.
fn read_in_order(max_bytes: Size) -> ScreenIo.read {
  while Keys.next_saved() is some(stroke) {
    match stroke {
      :key(byte, typed_at) => {
        Stopwatch.note_key(typed_at)
        return :bytes([byte])
      }
      :pause(length) => if tasks.sleep(length) is not :woke { return :canceled }
    }
  }

  input = ScreenIo.read(max_bytes)
  Stopwatch.note_key(Clock.monotonic())
  input
}

// With no shell to go back to, Ctrl-Z doesn't stop the console. The library then waits a second in
// the terminal's usual mode, where a Ctrl-C would end the shift.
fn take_keys_back() {
  // A real stop uses up the first sleep, and the library returns during the second.
  if tasks.sleep(10ms) is :woke and tasks.sleep(10ms) is :woke {
    _ = Terminal.set_input_mode(:raw)
    _ = tasks.sleep(forever)
  }
}

// Goes between the prompt library and the terminal.
pub data Watch {}

pub Watch is ScreenIo {
  fn read(self, max_bytes: Size) -> ScreenIo.read {
    loop {
      input = read_in_order(max_bytes)
      if input is :closed { Keys.note_hangup() }
      :bytes(typed) = input else return input
      keys = typed.filter(key => not search_keys.has(key))
      if not keys.is_empty() { return :bytes(keys) }
    }
  }

  fn draw(self, text: Str) -> ScreenIo.draw {
    drawn = ScreenIo.draw(text)
    wait_for_screen()
    Stopwatch.note_drawn()
    drawn
  }

  fn suspend(self) -> ScreenIo.suspend {
    screen.stop_marking_pastes()
    if not screen.catch_up() { return :canceled }
    tasks.cancel_when(() => ScreenIo.suspend(), take_keys_back)
  }

  forward size, palette, is_full_screen, hold, release, write, wait_for_resize
}

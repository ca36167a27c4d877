// Keys that are typed while the screen is behind. They're saved with their times, and replayed
// once the line editor is ready, so that they mean what they would have on a fast screen.
import screen_io { ScreenIo }
import tasks
import ./early_enter { Stopwatch }
import ./screen { Screen }

// The editor tells Esc from the start of a longer key by the pause after it. This one is plenty.
const escape_pause = 100ms
const escape: u8 = 0x1b

// A pause follows any bytes that had an Esc among them, and lasts until the next key was typed.
type Stroke = key(u8) | pause

data Saved { stroke: Stroke, at: MonotonicTime }

pub port TypeAhead {
  save(typed: [u8])
  take_next() -> Saved?
  next_typed_at() -> MonotonicTime?
  clear()
}

pub shared type SavedKeys { queue: Deque<Saved> = Deque() }

pub fn SavedKeys.new() -> SavedKeys { SavedKeys {} }

pub SavedKeys is TypeAhead {
  fn save(edit self, typed: [u8]) {
    at = Clock.monotonic()
    for byte in typed { @queue.push_back(Saved { stroke: :key(byte), at }) }
    if typed.has(escape) { @queue.push_back(Saved { stroke: :pause, at }) }
  }

  fn take_next(edit self) -> Saved? { @queue.pop_front() }

  fn next_typed_at(self) -> MonotonicTime? { @queue.first()?.at }

  fn clear(edit self) { @queue = Deque() }
}

fn save_keys() {
  loop {
    match Stdin.read(4096) {
      :ok(typed) => TypeAhead.save(typed)
      :timed_out | :canceled => return

      // The editor's own read will find that out. To return would cancel the wait for the screen.
      :closed | :failed(_) | :malformed => {
        _ = tasks.sleep(forever)
        return
      }
    }
  }
}

// Waits as screen.catch_up does, and saves the keys that are typed meanwhile.
pub fn catch_up_saving_keys() {
  if Screen.send() is none { return }

  // After a signal, nothing more is to be answered.
  if not tasks.cancel_when(screen.catch_up, save_keys) { TypeAhead.clear() }
}

// Reads what was saved, and after that, the terminal.
pub fn read_in_order(max_bytes: Size) -> ScreenIo.read {
  while TypeAhead.take_next() is some(saved) {
    match saved.stroke {
      :key(byte) => {
        Stopwatch.note_key(saved.at)
        return :bytes([byte])
      }
      :pause => {
        ended_at = TypeAhead.next_typed_at() else Clock.monotonic()
        if tasks.sleep(min(ended_at - saved.at, escape_pause)) is not :woke { return :canceled }
      }
    }
  }

  input = ScreenIo.read(max_bytes)
  Stopwatch.note_key(Clock.monotonic())
  input
}

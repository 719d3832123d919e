// Reads the keys as they come, whatever the screen is busy with. Closing a window discards the keys
// that haven't been read, and a signal would end the screen before it had come to them.
import screen_io { ScreenIo }
import tasks

// After a signal, the keys that came before it have all been read once there's none for this long.
const last_look = 10ms

const read_size = 4096

const arrived = tasks.Notify.new()

pub shared port Unread = Buffer { add, close, is_empty, is_closed, next }

pub type Buffer { bytes: List<u8> = [], has_ended: Bool = false }

pub fn Buffer.new() -> Buffer { Buffer {} }

fn Buffer.add(edit self, bytes: [u8]) {
  @bytes.extend(bytes)
  arrived.wake_all()
}

fn Buffer.close(edit self) {
  @has_ended = true
  arrived.wake_all()
}

fn Buffer.is_empty(self) -> Bool { @bytes.is_empty() }

fn Buffer.is_closed(self) -> Bool { @has_ended }

fn Buffer.next(edit self, max_bytes: Int) -> List<u8> {
  rest = @bytes.split_off(min(max_bytes, @bytes.size))
  replace(edit @bytes, rest)
}

// Returns false if the task is canceled first.
pub fn wait_for_input() -> Bool {
  arrived.wait_until(() => not Unread.is_empty() or Unread.is_closed())
}

// The terminal, with the input that `read_ahead` has read.
pub data Buffered {}

pub Buffered is ScreenIo {
  forward size, palette, is_full_screen, hold, release, draw, write, wait_for_resize, suspend

  fn read(self, max_bytes: Size) -> ScreenIo.read {
    if not wait_for_input() { return :canceled }
    if Unread.is_empty() { :closed } else { :bytes(Unread.next(max_bytes)) }
  }
}

// Runs `f`, which reads from `Buffered`. A signal doesn't cancel it, but ends its input after the
// last key that was typed.
pub fn read_ahead<R: Owned>(f: fn() -> R) -> R {
  (result, _) = tasks.race(
    () => {
      result = tasks.uncanceled(forever, f)
      Unread.close()
      result
    },
    () => {
      while ScreenIo.read(read_size) is :bytes(bytes) { Unread.add(bytes) }
      while not Unread.is_closed() {
        read = tasks.uncanceled(last_look, () => ScreenIo.read(read_size))
        if read is :bytes(bytes) { Unread.add(bytes) } else { Unread.close() }
      }
    },
  )

  result
}

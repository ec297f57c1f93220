// Reads a student's lines.
//
// A line that arrives in pieces usually waits in the listener's buffer. The listener then knows
// that the student is in the middle of one, and can give a very slow sender's place to a newcomer.
// But it also ends such connections to free memory, however little they've sent. So when memory is
// short, an unfinished line is taken out of its buffer, and only a short one is kept.
import tasks
import server/listener
import ./memory { max_line_size, max_short_line_size }

// How long a student may be silent in the middle of a line.
const max_pause = 1m

// A line that's `dropped` was long, and arrived while memory was short.
pub type Line = whole(List<u8>) | too_long | dropped

// What has arrived of a line. `first_bytes` has room for a short line and its CR.
type Unfinished {
  size: Size = 0,
  first_bytes: List<u8> = [],
  is_blank: Bool = true,
  ends_in_cr: Bool = false,
  heard_at: MonotonicTime,
}

fn Unfinished.add(edit self, piece: [u8]) {
  @size += piece.size
  @first_bytes.extend(piece.first_items(max_short_line_size + 1 - @first_bytes.size))
  @is_blank = @is_blank and piece.trim().is_empty()
  if piece.last() is some(last) { @ends_in_cr = last == '\r' }
}

fn Unfinished.finish(self) -> Line {
  // The size is written out, so that lowering the limit can't shut out `abort` and `queue`
  // unnoticed.
  claim result is :whole(_) or @size > 1024

  size = @size - (if @ends_in_cr { 1 } else { 0 })
  if size > max_line_size { return :too_long }
  if @is_blank { return :whole([]) }
  if size > max_short_line_size { :dropped } else { :whole(@first_bytes[..size]) }
}

pub type LineReader { unfinished: Unfinished? = none }

// Takes over the reading of a connection, and sets its time limits.
pub fn LineReader.start(edit connection: listener.Connection) -> LineReader {
  connection.read_timeout = max_pause

  // Between lines, a student may only listen, for as long as the queue takes. TCP keepalive drops a
  // dead connection.
  connection.idle_timeout = forever
  LineReader {}
}

// Waits for a line. Returns none if `should_stop` is true first, which is tested when `key` is
// woken. It may also return none after part of a line.
pub fn LineReader.next(
  edit self,
  edit connection: listener.Connection,
  key: tasks.Notify,
  should_stop: concurrent nonblocking fn() -> Bool,
) -> Line? fails listener.EndReason {
  // Otherwise the listener would take this wait to be part of the last command, and would hold up a
  // shutdown for it.
  connection.mark_idle()
  if connection.wait_for_input_or(key, @time_left(), should_stop) is not :input {
    if @time_left() <= 0s { fail :idle }
    return none
  }

  if @unfinished is not none or (not connection.buffered().has('\n') and memory.is_short()) {
    return @take_buffered(edit connection)
  }

  // The line is whole, or there's memory for it to wait in the listener's buffer. That stays safe
  // even if memory becomes short meanwhile. The listener only ends such waits once half of the
  // memory limit is in use and their lines hold an eighth of it. At 64 KiB in each 512 KiB, that
  // takes nearly every place, and the room that's left for so many students keeps the use under
  // half.
  line = connection.read_line_or(max_line_size, key, should_stop) catch :too_long {
    return @take_buffered(edit connection)
  }

  :whole(try line)
}

// How much longer the student may stay silent. The listener times only the lines that it holds.
fn LineReader.time_left(self) -> Duration {
  unfinished = @unfinished else return forever
  max_pause - (Clock.monotonic() - unfinished.heard_at)
}

// Takes what has arrived of the current line, and returns the line if that was all of it.
fn LineReader.take_buffered(edit self, edit connection: listener.Connection) -> Line? {
  heard_at = Clock.monotonic()
  var line = @unfinished.take() else Unfinished { heard_at }
  end = connection.buffered().find_or_end('\n')
  is_finished = end < connection.buffered_size()
  line.add(connection.buffered()[..end])
  connection.skip(if is_finished { end + 1 } else { end })
  if is_finished { return line.finish() }

  @unfinished = Unfinished { ..line, heard_at }
  none
}

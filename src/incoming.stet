// Reads a student's lines. When memory is short, the listener ends connections that wait in the
// middle of a request, however little of it they've sent. So an unfinished line is then taken out
// of its hands, and only a short one is kept.
import tasks
import server/listener
import ./memory { max_line_size, max_short_line_size }

// A line that's `dropped` was long, and arrived while memory was short.
pub type Line = whole(List<u8>) | too_long | dropped

// What has arrived of a line. `first_bytes` has room for a short line and its CR.
type Unfinished {
  size: Size = 0,
  first_bytes: List<u8> = [],
  is_blank: Bool = true,
  ends_in_cr: Bool = false,
  heard_at: MonotonicTime,
}

fn Unfinished.add(edit self, piece: [u8]) {
  @size += piece.size
  @first_bytes.extend(piece.first_items(max_short_line_size + 1 - @first_bytes.size))
  @is_blank = @is_blank and piece.trim().is_empty()
  if piece.last() is some(last) { @ends_in_cr = last == '\r' }
}

fn Unfinished.finish(self) -> Line {
  // The size is written out, so that lowering the limit can't shut out `abort` and `queue`
  // unnoticed.
  claim result is :whole(_) or @size > 1024

  size = @size - (if @ends_in_cr { 1 } else { 0 })
  if size > max_line_size { return :too_long }
  if @is_blank { return :whole([]) }
  if size > max_short_line_size { :dropped } else { :whole(@first_bytes[..size]) }
}

pub type LineReader { unfinished: Unfinished? = none }

pub fn LineReader.new() -> LineReader { LineReader {} }

// Waits for a line. Returns none if `should_stop` is true first, which is tested when `key` is
// woken. It may also return none after part of a line.
pub fn LineReader.next(
  edit self,
  edit connection: listener.Connection,
  key: tasks.Notify,
  should_stop: concurrent nonblocking fn() -> Bool,
) -> Line? fails listener.EndReason {
  connection.mark_idle()
  if connection.wait_for_input_or(key, @time_left(connection), should_stop) is not :input {
    if @time_left(connection) <= 0s { fail :idle }
    return none
  }

  if @unfinished is not none or (not connection.buffered().has('\n') and memory.is_short()) {
    return @take_buffered(edit connection)
  }

  // While the listener has the line, it can give a very slow sender's place to a newcomer. It ends
  // such waits for memory if that's half full and nearly every place is in one, but the room that's
  // left for so many students keeps it under half.
  line = connection.read_line_or(max_line_size, key, should_stop) catch :too_long {
    return @take_buffered(edit connection)
  }

  :whole(try line)
}

// How much longer the student may stay silent.
fn LineReader.time_left(self, connection: listener.Connection) -> Duration {
  unfinished = @unfinished else return forever
  (connection.read_timeout else connection.idle_timeout) - (Clock.monotonic() - unfinished.heard_at)
}

// Takes what has arrived of the current line, and returns the line if that was all of it.
fn LineReader.take_buffered(edit self, edit connection: listener.Connection) -> Line? {
  heard_at = Clock.monotonic()
  var line = @unfinished.take() else Unfinished { heard_at }
  end = connection.buffered().find_or_end('\n')
  is_finished = end < connection.buffered_size()
  line.add(connection.buffered()[..end])
  connection.skip(if is_finished { end + 1 } else { end })
  if is_finished { return line.finish() }

  @unfinished = Unfinished { ..line, heard_at }
  none
}

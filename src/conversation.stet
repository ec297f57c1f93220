// Sends a student their messages, and reads their commands meanwhile, in the same task.
import net
import tasks
import server/listener
import ./admission
import ./dispatch
import ./grid { Grid }
import ./incoming { LineReader }
import ./memory
import ./messages { Message }
import ./store { Store }
import ./students { Student }

// How long a full connection may show no sign of being read. A slow reader's system only reports
// progress every few hundred kilobytes. A goodbye has the listener's own limit, which is a minute.
const max_time_unread = 10m

// How long a full connection may take to notice what its socket doesn't show: that it has been
// replaced, that its time is up or that memory is no longer short.
const full_connection_pause = 100ms

// The lines that a connection is being sent. They're Frozen so that the checks for memory count
// them, since one refusal can repeat 64 KiB of what was sent.
pub type Batch { text: Frozen<Text>, sent: Size = 0 }

pub fn Batch.of(lines: [Message]) -> Batch {
  Batch { text: Frozen.of(lines.map(messages.text).join("")) }
}

pub fn Batch.unsent(self) -> [u8] { @text.value.bytes[@sent..] }

// How long to wait for a student's next line.
type Patience = no_wait | until_news

// Runs until another connection replaces this one. However it ends, `batch` is left with the lines
// that were being sent.
pub fn run(edit connection: listener.Connection, edit batch: Batch, student: Student, grid: Grid)
    fails listener.EndReason {
  var reader = LineReader.start(edit connection)
  loop {
    batch = Batch.of(Store.take_batch(student, memory.batch_weight))
    send_while_obeying(edit connection, edit batch, edit reader, student, grid)

    // The listener can't see what's written straight to the socket, so it has to be told that the
    // last command is done with. The reader does that too, but isn't called while commands wait.
    connection.mark_idle()
    if not Store.is_current(student) { return }

    obey_until_time_to_send(edit connection, edit reader, student, grid)
  }
}

// Sends all of the batch, unless the connection is replaced first. `send` would hold up the
// student's commands whenever they aren't reading.
fn send_while_obeying(
  edit connection: listener.Connection,
  edit batch: Batch,
  edit reader: LineReader,
  student: Student,
  grid: Grid,
) fails listener.EndReason {
  // A fetch to a fast reader never has to wait, so it gives the cell and the others a turn here.
  _ = tasks.sleep(0s)

  var progressed_at = Clock.monotonic()
  while not batch.unsent().is_empty() and Store.is_current(student) {
    :sent(count) = Net.write_some(connection.socket, batch.unsent()) else fail :aborted
    if count > 0 {
      batch.sent += count
      progressed_at = Clock.monotonic()
      continue
    }

    if Clock.monotonic() - progressed_at >= max_time_unread { fail :aborted }

    // The reader's own wait wouldn't end when the socket has room again.
    if not obey_next(edit connection, edit reader, student, grid, :no_wait) {
      wait_for_socket(connection.socket, is_reading: not has_too_many_replies(student))
    }
  }
}

// Waits until the socket may have room or, if `is_reading`, input.
fn wait_for_socket(socket: net.ConnId, is_reading: Bool) fails listener.EndReason {
  to_read: List<net.ConnId> = if is_reading { [socket] } else { [] }
  _ = tasks.limit_waits(full_connection_pause, () => Net.wait_for_any(to_read, [socket]))
  if tasks.is_canceled() { fail :aborted }
}

// Waits for a command or for news. Commands that arrived together are all obeyed, until their
// replies fill a batch, which saves a write for each.
fn obey_until_time_to_send(
  edit connection: listener.Connection,
  edit reader: LineReader,
  student: Student,
  grid: Grid,
) fails listener.EndReason {
  loop {
    if not obey_next(edit connection, edit reader, student, grid, :until_news) { return }
    if not connection.buffered().has('\n') { return }
    if Store.unsent_messages(student) >= memory.batch_weight { return }
  }
}

// Obeys the student's next line. Returns false if none came, or if their commands have to wait.
fn obey_next(
  edit connection: listener.Connection,
  edit reader: LineReader,
  student: Student,
  grid: Grid,
  patience: Patience,
) -> Bool fails listener.EndReason {
  if has_too_many_replies(student) { return false }

  changed = store.notifier(student.connection)
  line = reader.next(edit connection, changed, () => patience is :no_wait or has_news(student))
    else return false
  if not Store.is_current(student) { return true }

  match line {
    :whole(text) => if not text.trim().is_empty() { dispatch.obey(text, student, grid) }
    :too_long => Store.post(student, :error(:line_too_long))
    :dropped => admission.turn_away(student, :queue_full)
  }

  true
}

// Whether there's something to send, or the connection has been replaced.
fn has_news(student: Student) -> Bool {
  Store.unsent_messages(student) > 0 or not Store.is_current(student)
}

fn has_too_many_replies(student: Student) -> Bool {
  memory.unsent_replies.is_used_up_by(Store.reply_weight(student))
}

// Serves one student's connection.
import net
import tasks
import server/listener
import server/mailbox
import ./admission
import ./commands
import ./controller { Request, Requests }
import ./dispatch
import ./grid { Grid }
import ./incoming { LineReader }
import ./memory
import ./messages { Message }
import ./program
import ./store { Store }
import ./students { Name, Student, StudentKey }

const max_hello_size = 256

// How long a full connection may show no sign of being read. A slow reader's system only reports
// progress every few hundred kilobytes. A goodbye has the listener's own limit, which is a minute.
const max_time_unread = 10m

// How long a full connection may take to notice what its socket doesn't show: that it has been
// replaced, that its time is up or that memory is no longer short.
const full_connection_pause = 100ms

pub const options: listener.Options = listener.Options {
  ..memory.listener_options,
  shutdown_timeout: 4s,
}

// The lines that a connection is being sent. They're Frozen so that the checks for memory count
// them, since one refusal can repeat 64 KiB of what was sent.
type Batch { text: Frozen<Text>, sent: Size = 0 }

fn Batch.of(lines: [Message]) -> Batch {
  Batch { text: Frozen.of(lines.map(messages.text).join("")) }
}

fn Batch.unsent(self) -> [u8] { @text.value.bytes[@sent..] }

// However a connection ends, even in a panic, this is dropped, and that runs the cleanup.
unique type Presence { student: Student } cleanup leave(student)

fn leave(student: Student) {
  claim before mailbox.call<Request, ()>(_, sent, _) { sent == :leave(student) }

  Store.close(student)

  // This only fails if the server is stopping, and then no program goes on running.
  mailbox.call(Requests, :leave(student)) catch _ {}
}

pub fn serve(edit connection: listener.Connection, grid: Grid) fails listener.EndReason {
  // A connection reads no outbox but the one that it opened, and posts no results.
  claim Store.open.calls.size <= 1
  claim before Store.take_batch(student, _) { Store.open returned student }
  claim before Store.post(student, message) {
    Store.open returned student and message is not :step(_) | :finished(_)
  }

  // It can only change what's kept by asking the controller.
  claim Store.keep never called and Store.report never called
  claim Store.fetch never called and Store.forget never called

  // It's the student whose name and key it gave.
  claim before Store.open(name, key) { commands.parse_hello returned some((name, key)) }

  // Its commands are obeyed on nobody's behalf but its own.
  claim before dispatch.obey(_, student, _) { Store.open returned student }
  claim never uses Requests except [dispatch.obey, leave]

  // Its programs are compiled for the grid that it was given.
  claim before program.compile(used, _, _) { used == grid }

  connection.mark_idle()

  // Any other first line closes the connection, since the client may speak some other protocol.
  (name, key) = commands.parse_hello(connection.read_line(max_hello_size))
    else return connection.send("bye reason=expected_hello\n")

  // The student has left before the goodbye, so waiting for them to read it can't hold the cell.
  var batch = Batch.of([])
  converse(edit connection, edit batch, name, key, grid) catch reason {
    // The goodbye mustn't begin in the middle of a line.
    if reason is not :aborted {
      connection.send(batch.unsent())
      connection.flush()
      connection.mark_idle()
    }

    fail reason
  }

  connection.send(batch.unsent())
  connection.send("bye reason=replaced\n")
}

// Sends the student's lines and obeys their commands, until another connection replaces this one.
// However that ends, `batch` is left with the lines that were being sent.
fn converse(
  edit connection: listener.Connection,
  edit batch: Batch,
  name: Name,
  key: StudentKey?,
  grid: Grid,
) fails listener.EndReason {
  presence = Presence { student: Store.open(name, key) }
  student = presence.student
  Store.post(student, :welcome(name, grid))

  // A student may only listen, for as long as the queue takes. TCP keepalive drops a dead one.
  connection.read_timeout = connection.idle_timeout
  connection.idle_timeout = forever
  var reader = LineReader.new()
  loop {
    batch = Batch.of(Store.take_batch(student, memory.batch_weight))
    send_while_obeying(edit connection, edit batch, edit reader, student, grid)
    connection.mark_idle()
    if not Store.is_current(student) { return }

    // Commands that arrived together are answered in one batch, which saves a write for each.
    while obey_next(edit connection, edit reader, student, grid, () => has_news(student))
      and connection.buffered().has('\n')
      and Store.unsent_messages(student) < memory.batch_weight {}
  }
}

fn has_news(student: Student) -> Bool {
  Store.unsent_messages(student) > 0 or not Store.is_current(student)
}

// Sends all of the batch, unless the connection is replaced first. `send` would hold up the
// student's commands whenever they aren't reading.
fn send_while_obeying(
  edit connection: listener.Connection,
  edit batch: Batch,
  edit reader: LineReader,
  student: Student,
  grid: Grid,
) fails listener.EndReason {
  // A fetch to a fast reader never has to wait, so it gives the cell and the others a turn here.
  _ = tasks.sleep(0s)

  var progressed_at = Clock.monotonic()
  while not batch.unsent().is_empty() and Store.is_current(student) {
    :sent(count) = Net.write_some(connection.socket, batch.unsent()) else fail :aborted
    if count > 0 {
      batch.sent += count
      progressed_at = Clock.monotonic()
      continue
    }

    if Clock.monotonic() - progressed_at >= max_time_unread { fail :aborted }
    if not obey_next(edit connection, edit reader, student, grid, () => true) {
      wait_for_socket(connection.socket, is_reading: not has_too_many_replies(student))
    }
  }
}

// Waits until the socket may have room or, if `is_reading`, input.
fn wait_for_socket(socket: net.ConnId, is_reading: Bool) fails listener.EndReason {
  to_read: List<net.ConnId> = if is_reading { [socket] } else { [] }
  _ = tasks.limit_waits(full_connection_pause, () => Net.wait_for_any(to_read, [socket]))
  if tasks.is_canceled() { fail :aborted }
}

// Waits for a line and obeys it. Returns false if none came, as when `should_stop` is true first.
fn obey_next(
  edit connection: listener.Connection,
  edit reader: LineReader,
  student: Student,
  grid: Grid,
  should_stop: concurrent nonblocking fn() -> Bool,
) -> Bool fails listener.EndReason {
  if has_too_many_replies(student) { return false }

  line =
    reader.next(edit connection, store.notifier(student.connection), should_stop) else return false
  if not Store.is_current(student) { return true }

  match line {
    :whole(text) => if not text.trim().is_empty() { dispatch.obey(text, student, grid) }
    :too_long => Store.post(student, :error(:line_too_long))
    :dropped => admission.turn_away(student, :queue_full)
  }

  true
}

fn has_too_many_replies(student: Student) -> Bool {
  memory.unsent_replies.is_used_up_by(Store.reply_weight(student))
}

// The listener calls this whenever a connection ends, unless `serve` returned normally.
pub fn send_goodbye(socket: net.Conn, reason: listener.EndReason) {
  explanation = match reason {
    :full => "server_full"
    :draining => "shutting_down"
    :idle => "timed_out"
    :too_long => "expected_hello"
    :stopped(_) | :closed | :aborted => return
  }

  _ = Net.write(socket, "bye reason={explanation}\n")
}

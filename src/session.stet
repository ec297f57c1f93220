// The life of a student's connection, from `hello` to its goodbye.
import net
import server/listener
import server/mailbox
import ./commands
import ./controller { Request, Requests }
import ./conversation { Batch }
import ./dispatch
import ./grid { Grid }
import ./memory
import ./messages { Goodbye }
import ./program
import ./store { Store }
import ./students { Name, Student, StudentKey }

const max_hello_size = 256

pub const options: listener.Options = listener.Options {
  ..memory.listener_options,
  shutdown_timeout: 4s,
}

// However a connection ends, even in a panic, this is dropped, and that runs the cleanup.
unique type Presence { student: Student } cleanup leave(student)

fn leave(student: Student) {
  claim before mailbox.call<Request, ()>(_, sent, _) { sent == :leave(student) }

  Store.close(student)

  // This only fails if the server is stopping, and then no program goes on running.
  mailbox.call(Requests, :leave(student)) catch _ {}
}

pub fn serve(edit connection: listener.Connection, grid: Grid) fails listener.EndReason {
  // A connection reads no outbox but the one that it opened, and posts no results.
  claim Store.open.calls.size <= 1
  claim before Store.take_batch(student, _) { Store.open returned student }
  claim before Store.post(student, message) {
    Store.open returned student and message is not :step(_) | :finished(_)
  }

  // It can only change what's kept by asking the controller.
  claim Store.keep never called and Store.report never called
  claim Store.fetch never called and Store.forget never called

  // It's the student whose name and key it gave.
  claim before Store.open(name, key) { commands.parse_hello returned some((name, key)) }

  // Its commands are obeyed on nobody's behalf but its own.
  claim before dispatch.obey(_, student, _) { Store.open returned student }
  claim never uses Requests except [dispatch.obey, leave]

  // Its programs are compiled for the grid that it was given.
  claim before program.compile(used, _, _) { used == grid }

  // No reply is owed yet, so a shutdown needn't wait for a connection that hasn't said hello.
  connection.mark_idle()

  // Any other first line closes the connection, since the client may speak some other protocol.
  (name, key) = commands.parse_hello(connection.read_line(max_hello_size))
    else return connection.send(Goodbye.expected_hello.line())

  // The student has left before the goodbye, so waiting for them to read it can't hold the cell.
  var batch = Batch.of([])
  attend(edit connection, edit batch, name, key, grid) catch reason {
    if reason is not :aborted { finish_batch(edit connection, batch) }
    fail reason
  }

  connection.send(batch.unsent())
  connection.send(Goodbye.replaced.line())
}

// Sends the rest of the batch, so that the listener's goodbye doesn't begin in the middle of a
// line.
fn finish_batch(edit connection: listener.Connection, batch: Batch) fails listener.EndReason {
  connection.send(batch.unsent())
  connection.flush()

  // After a `send`, the listener takes any failure for a reply that broke off, and resets the
  // connection with no goodbye, unless it's told that the reply is complete.
  connection.mark_idle()
}

// Welcomes the student, who is present until this returns or fails.
fn attend(
  edit connection: listener.Connection,
  edit batch: Batch,
  name: Name,
  key: StudentKey?,
  grid: Grid,
) fails listener.EndReason {
  presence = Presence { student: Store.open(name, key) }
  student = presence.student
  Store.post(student, :welcome(name, grid))
  conversation.run(edit connection, edit batch, student, grid)
}

// The listener calls this whenever a connection ends, unless `serve` returned normally.
pub fn send_goodbye(socket: net.Conn, reason: listener.EndReason) {
  goodbye: Goodbye = match reason {
    :full => :server_full
    :draining => :shutting_down
    :idle => :timed_out
    :too_long => :expected_hello
    :stopped(_) | :closed | :aborted => return
  }

  _ = Net.write(socket, goodbye.line())
}

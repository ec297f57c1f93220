// Serves one student's connection.
import net
import tasks
import server/listener
import ./commands
import ./grid { Grid }
import ./units

const max_hello_size = 256

pub const options: listener.Options = listener.Options {
  shutdown_timeout: 4s,
  files_per_connection: 0,
  limits: tasks.Limits { cpu: :per_slice(10s), memory: 1 << 20 },
}

pub fn serve(edit connection: listener.Connection, grid: Grid) {
  connection.mark_idle()

  // Any other first line closes the connection, since the client may speak some other protocol.
  name = commands.parse_hello(connection.read_line(max_hello_size))
    else return connection.send("bye reason=expected_hello\n")
  connection.send(
    "welcome name={name} compliance={units.text(grid.compliance)} step={units.text(grid.step)} bits={grid.bits}\n"
  )
}

// The listener calls this whenever a connection ends, unless `serve` returned normally.
pub fn send_goodbye(socket: net.Conn, reason: listener.EndReason) {
  explanation = match reason {
    :full => "server_full"
    :draining => "shutting_down"
    :idle => "timed_out"
    :too_long => "expected_hello"
    :stopped(_) | :closed | :aborted => return
  }

  _ = Net.write(socket, "bye reason={explanation}\n")
}

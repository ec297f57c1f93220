// What the scenes share. A scene runs the real main on a simulated network and clock, where each
// connection goes by a name and stays open until it's closed.
import net
import tasks
import server/scenarios { close, write_bytes, write_bytes_until }

pub const ann_key = "tulip-42x"

// A pause in reading that's within the limit of ten minutes.
pub type Seconds = Int where 0 <= it <= 590

pub fn hello(name: Str, key: Str? = none) -> Text {
  if key is some(given) { "hello {name} {given}\n" } else { "hello {name}\n" }
}

// Connects a student, who has to be told nothing but `welcome`. The connection goes by the
// student's name, unless `on` gives it another.
pub fn join(name: Str, key: Str? = none, on: Str? = none) {
  expect_welcome(send(on else name, hello(name, key)), name)
}

pub fn reconnect(name: Str, key: Str? = none) {
  close(name)
  join(name, key)
}

fn expect_welcome(told: Str, name: Str) {
  expect told.starts_with("welcome name={name} ") and told.lines().size == 1
}

// Sends text, and returns what arrives until the server pauses or the time is up.
pub fn send(connection: Str, text: Str, time: Duration = 1s) -> Text {
  write_bytes(connection, text, time).bytes().utf8_lossy()
}

// Like `send`, but goes on reading through pauses until `ending` has arrived.
pub fn send_until(connection: Str, text: Str, ending: Str, time: Duration = 1m) -> Text {
  write_bytes_until(connection, text, time, reply => reply.bytes().contains(ending))
    .bytes()
    .utf8_lossy()
}

// Sends text, and reads only the first of what comes back.
pub fn send_without_reading(connection: Str, text: Str) -> Text { send(connection, text, 0s) }

// A connection for the few tests that depend on just how much is read. The functions above all read
// for at least 100 ms, however often the server refills the connection in that time.
pub type Socket { conn: net.Conn, pub readonly told: Text = "" }

// The same as `join`.
pub fn Socket.join(name: Str, key: Str? = none) -> Socket {
  var socket = Socket { conn: net.connect("127.0.0.1", 8090) catch e { panic("{e}") } }
  socket.write(hello(name, key))
  socket.read_until("welcome ")
  expect_welcome(socket.told, name)
  socket
}

pub fn Socket.write(self, text: Str) { expect Net.write(@conn, text) is :sent }

// Reads no more than the connection holds.
pub fn Socket.read_some(edit self) {
  var received = List<u8>()
  expect tasks.limit_waits(1m, () => Net.read(@conn, edit received, 64 << 10)) is :ok(_)
  @told.add(received.utf8_lossy())
}

// Reads until the last line is whole, and contains `ending`.
pub fn Socket.read_until(edit self, ending: Str) {
  while not (@told.ends_with("\n") and @told.last_bytes(300).contains(ending)) { @read_some() }
}

// Sends text, reads up to `ending` as `read_until` does, and returns just what's new.
pub fn Socket.ask(edit self, text: Str, ending: Str) -> Text {
  @told.clear()
  @write(text)
  @read_until(ending)
  @told
}

pub fn Socket.close_sending_side(self) { Net.shutdown(@conn) }

// Expects that the server closes the connection without another byte.
pub fn Socket.expect_closed(self) { expect tasks.limit_waits(1s, () => @conn.next()) is none }

// The `step` lines, leaving out a last one that's cut off.
pub fn whole_steps(told: Str) -> List<Text> {
  lines = told.split('\n').list()
  lines[..lines.size - 1].filter(line => line.starts_with("step ")).map(line => Text(line))
}

pub fn without_steps(told: Str) -> Text {
  told.lines().filter(line => not line.starts_with("step ")).map(line => "{line}\n").join("")
}

// Expects that these are the first steps of a sweep that goes back and forth from -2000 to 2000 mV.
pub fn expect_full_range_steps(steps: [Text]) {
  for i, line in steps {
    expect line.contains(" code={36_768 - (i % 16_000 - 8000).abs()} ")
  }
}

// Has Ann join with her key and run a sweep whose 8,001 steps are far more than a connection holds.
// Returns them with its last line.
pub fn run_large_sweep() -> Text {
  join("ann", ann_key)
  (_, lines) =
    send_until("ann", "sweep 1000 -1000 1000\n", "finished").cut_text("started program=1\n")
  lines else panic("it didn't start")
}

// The lines of `sweep 100:5 0 10`, after `started`.
pub const small_staircase = """
  step program=1 segment=1 time=50 code=32768 potential=0 current=0
  step program=1 segment=1 time=100 code=32778 potential=5 current=3.037202
  step program=1 segment=1 time=150 code=32788 potential=10 current=4.889904
  step program=1 segment=2 time=200 code=32778 potential=5 current=-0.046614
  step program=1 segment=2 time=250 code=32768 potential=0 current=-3.045506
  finished program=1

  """

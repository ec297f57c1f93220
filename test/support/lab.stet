// Starts the built server, and talks to it as a student. Each script gets the program's path in
// PROGRAM and a free port in PORT.
import exec
import net
import settings
import tasks

pub const ann_with_key = "ann tulip-42x"
pub const bob_with_key = "bob tulip-42x"

// Sends text, and returns the lines that arrive, up to the one that contains `ending`.
pub fn ask(student: net.Conn, text: Str, ending: Str) -> List<Text> {
  student.add(text.bytes)
  var received = List<u8>()
  loop {
    received.extend(student.next() else panic("the connection closed before `{ending}`"))
    if received.ends_with("\n") and received.last_items(300).contains(ending) {
      return lines_in(received)
    }
  }
}

pub fn lines_in(bytes: [u8]) -> List<Text> { bytes.utf8_lossy().lines().map(line => Text(line)) }

// Sends a command, and returns the next line that arrives.
pub fn reply_to(student: net.Conn, command: Str) -> Text { ask(student, command, "=")[0] }

// `who` is a name, and may be followed by a key.
pub fn join(port: net.Port, who: Str) -> net.Conn {
  student = net.connect("127.0.0.1", port)
  _ = ask(student, "hello {who}\n", "welcome")
  student
}

// The longest names make the longest listings.
pub fn join_with_longest_name(port: net.Port, n: Int, key: Str = "") -> net.Conn {
  join(port, "{n.zero_pad(32)} {key}")
}

// Returns once the server has closed its side.
pub fn hang_up(student: net.Conn) {
  Net.shutdown(student)
  while student.next() is not none {}
}

// Ann starts a pulse of an hour, so that later programs wait. She has to stay connected.
pub fn take_cell(port: net.Port, who: Str = "ann") -> net.Conn {
  ann = join(port, who)
  _ = ask(ann, "pulses 0:3600000\n", "started")
  ann
}

// Sends a program, which has to be queued or get `queue_full`.
pub fn is_queued(student: net.Conn, program: Str) -> Bool {
  reply = reply_to(student, program)
  if reply == "error reason=queue_full" { return false }
  if not reply.starts_with("queued ") { panic("a program got {reply}") }
  true
}

// Connects students without keys, who each queue this program.
pub fn join_crowd(port: net.Port, size: Size, program: Str) -> List<net.Conn> {
  List.filled_by(size, i => {
    student = join(port, "s{i}")
    if not is_queued(student, program) { panic("student {i} was turned away") }
    student
  })
}

// Servers that run at the same time each need a `number` of their own.
pub fn with_server<E>(
  memory: Setting,
  number: Size = 0,
  time_limit: Duration = 1m,
  check: fn(net.Port) fails E,
) {
  program = Env.get("PROGRAM") else panic("PROGRAM isn't set")
  first_port = settings.port("PORT") else panic("PORT isn't set")
  port = net.Port.of(first_port.number() + number) else panic("PORT is too high")
  command = exec.any_program(program, ["--listen", "127.0.0.1:{port}"])
  start = exec.Start {
    output: :pipe,
    error: :inherit,
    settings: [exec.EnvVar { name: "STET_MEMORY", value: memory }],
  }

  :started(server) = exec.start(command, start) else panic("the server didn't start")
  if Exec.stream(server, :output)?.next() is none { panic("the server didn't start") }

  tasks.limit_waits(time_limit, () => check(port))
  if exec.stop(server, :term, 10s) is not :exited(0) { panic("the server didn't stop cleanly") }
}

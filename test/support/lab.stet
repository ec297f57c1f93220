// What the scripts share. Each gets the program's path in PROGRAM and a free port in PORT.
import exec
import net
import settings
import tasks

// These are the longest lines that the server takes.
pub const longest_sweep = "sweep 1" + " 0 1".repeat(16_382) + "\n"
pub const longest_train = "pulses" + " 0:1".repeat(16_382) + "\n"

// It has 200,001 steps, and takes 20 seconds.
pub const long_sweep = "sweep 5000" + " -1000 1000".repeat(25) + "\n"

pub const last_of_long_sweep =
  "step program=1 segment=50 time=20000.1 code=30768 potential=-1000 current=-482.868803"

pub const ann_with_key = "ann tulip-42x"

// Sends text, and returns the lines that arrive, up to the one that contains `ending`.
pub fn ask(student: net.Conn, text: Str, ending: Str) -> List<Text> {
  student.add(text.bytes)
  var received = List<u8>()
  loop {
    received.extend(student.next() else panic("the connection closed before `{ending}`"))
    if received.ends_with("\n") and received.last_items(300).contains(ending) {
      return received.utf8_lossy().lines().map(line => Text(line))
    }
  }
}

pub fn join(port: net.Port, name: Str) -> net.Conn {
  student = net.connect("127.0.0.1", port)
  _ = ask(student, "hello {name}\n", "welcome")
  student
}

// Scans the whole range four times, at the shortest dwell time.
pub fn check_fastest_sweep(port: net.Port) {
  student = join(port, "fast")
  began = Clock.monotonic()
  lines = ask(student, "sweep 5000 -2000 2000 -2000 2000\n", "finished")
  elapsed = Clock.monotonic() - began
  if elapsed < 3.2s or elapsed > 10s { panic("a sweep of 3.2 s took {elapsed}") }

  steps = lines.filter(line => line.starts_with("step "))
  if steps.size != 32_001 { panic("got {steps.size} steps") }
  for i, line in steps {
    code = 36_768 - (i % 16_000 - 8000).abs()
    if not line.contains(" code={code} ") { panic("step {i} is {line}") }
  }
}

// Queues this program until one is turned away. Returns the connections, and how many were queued.
pub fn fill_queue(port: net.Port, program: Str) -> (List<net.Conn>, Int) {
  var senders = List<net.Conn>(), queued = 0
  loop {
    if queued % 16 == 0 { senders.push(join(port, "sender-{senders.size}")) }
    reply = ask(senders[senders.size - 1], program, "=")[0]
    if reply == "error reason=queue_full" { return (senders, queued) }
    if not reply.starts_with("queued ") { panic("a large program got {reply}") }
    queued += 1
  }
}

// It has 8,000 steps for each cycle, and one more.
pub fn kept_sweep(cycles: Int) -> Text { "sweep 5000{" -1000 1000".repeat(cycles)}\n" }

pub fn is_queued(student: net.Conn, program: Str) -> Bool {
  reply = ask(student, program, "=")[0]
  if reply == "error reason=queue_full" { return false }
  if not reply.starts_with("queued ") { panic("a program got {reply}") }
  true
}

pub fn steps_in(lines: [Text]) -> List<Text> { lines.filter(line => line.starts_with("step ")) }

// Servers that run at the same time each need a `number` of their own.
pub fn with_server<E>(
  memory: Setting,
  number: Size = 0,
  time_limit: Duration = 1m,
  check: fn(net.Port) fails E,
) {
  program = Env.get("PROGRAM") else panic("PROGRAM isn't set")
  first_port = settings.port("PORT") else panic("PORT isn't set")
  port = net.Port.of(first_port.number() + number) else panic("PORT is too high")
  command = exec.any_program(program, ["--listen", "127.0.0.1:{port}"])
  start = exec.Start {
    output: :pipe,
    error: :inherit,
    settings: [exec.EnvVar { name: "STET_MEMORY", value: memory }],
  }

  :started(server) = exec.start(command, start) else panic("the server didn't start")
  if Exec.stream(server, :output)?.next() is none { panic("the server didn't start") }

  tasks.limit_waits(time_limit, () => check(port))
  if exec.stop(server, :term, 10s) is not :exited(0) { panic("the server didn't stop cleanly") }
}

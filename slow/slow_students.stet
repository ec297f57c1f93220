// Checks the built server's limits on slow students, whose reading a real system only reports in
// large steps. It takes eleven minutes, and needs seven ports:
//
//     stet build && PROGRAM=tmp/main PORT=9000 stet run slow/slow_students.stet
import net
import tasks
import /test/support/filling { make_memory_short }
import /test/support/lab { ann_with_key, ask, join, lines_in, with_server }
import /test/support/programs { check_full_range_steps, full_range_sweep, steps_in }

fn start_sweep(port: net.Port, who: Str) -> net.Conn {
  ann = join(port, who)
  ann.add(full_range_sweep(5).bytes)
  ann
}

// Reads the rest at full speed, and checks that with `received` it makes up the whole sweep.
fn check_rest(ann: net.Conn, take received: List<u8>) {
  while not received.ends_with("finished program=1\n") {
    received.extend(ann.next() else panic("Ann was disconnected"))
  }

  check_full_range_steps(steps_in(lines_in(received)), cycles: 5)
}

// A line has over 80 bytes, so this is under 20 lines a second.
fn check_steady_reader(port: net.Port, who: Str) {
  ann = start_sweep(port, who)
  var received = List<u8>()
  for _ in 0..650 {
    if Net.read(ann, edit received, 1600) is not :ok(_) { panic("Ann was disconnected") }
    _ = tasks.sleep(1s)
  }

  check_rest(ann, received)
}

fn check_late_reader(port: net.Port) {
  ann = start_sweep(port, "ann")
  _ = tasks.sleep(9m)
  check_rest(ann, [])
}

fn check_absent_reader(port: net.Port, who: Str) {
  ann = start_sweep(port, who)
  _ = tasks.sleep(11m)
  if Net.peek(ann) is not :broken { panic("Ann is still connected") }
}

// Adds a byte to an unfinished line every 5 seconds, for 70 seconds.
fn send_slowly(student: net.Conn) {
  for _ in 0..14 {
    student.add("x")
    _ = tasks.sleep(5s)
  }
}

// On a full server, a student who has spent over a minute on one line gives way to a newcomer.
fn check_slow_sender(port: net.Port) {
  students = List.filled_by(64, i => join(port, "student-{i}"))
  send_slowly(students[0])

  _ = join(port, "newcomer")
  goodbye = ask(students[0], "", "=")
  if goodbye != ["bye reason=server_full"] { panic("the slow sender got {goodbye}") }
}

// While memory is short, they keep their place.
fn check_slow_sender_without_memory(port: net.Port) {
  lab = make_memory_short(port)
  _rest = List.filled_by(64 - 3 - lab.others.size, i => join(port, "latecomer-{i}"))
  send_slowly(lab.cy)

  goodbye = ask(net.connect("127.0.0.1", port), "hello newcomer\n", "=")
  if goodbye != ["bye reason=server_full"] { panic("the newcomer got {goodbye}") }

  told = ask(lab.cy, "\n", "=")
  if told != ["error reason=unknown_command"] { panic("the slow sender got {told}") }
}

fn main() {
  _ = tasks.map_index(
    7,
    i => with_server(if i < 5 { "1G" } else { "32M" }, i, 12m, port => match i {
      0 => check_steady_reader(port, "ann")
      1 => check_steady_reader(port, ann_with_key)
      2 => check_late_reader(port)
      3 => check_absent_reader(port, "ann")
      4 => check_absent_reader(port, ann_with_key)
      5 => check_slow_sender(port)
      else => check_slow_sender_without_memory(port)
    }),
  )
}

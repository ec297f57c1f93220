// Checks the built server's limits on slow students, whose reading a real system only reports in
// large steps. It takes eleven minutes, and needs six ports:
//
//     stet build && PROGRAM=tmp/main PORT=9000 stet run slow/slow_students.stet
import net
import tasks
import /test/support/lab { ann_with_key, ask, join, lines_in, with_server }
import /test/support/programs { check_full_range_steps, full_range_sweep, steps_in }

fn start_sweep(port: net.Port, hello: Str) -> net.Conn {
  ann = join(port, hello)
  ann.add(full_range_sweep(5).bytes)
  ann
}

// Reads the rest at full speed, and checks that with `received` it makes up the whole sweep.
fn check_rest(ann: net.Conn, take received: List<u8>) {
  while not received.ends_with("finished program=1\n") {
    received.extend(ann.next() else panic("Ann was disconnected"))
  }

  check_full_range_steps(steps_in(lines_in(received)), cycles: 5)
}

// A line has over 80 bytes, so this is under 20 lines a second.
fn check_steady_reader(port: net.Port, hello: Str) {
  ann = start_sweep(port, hello)
  var received = List<u8>()
  for _ in 0..650 {
    if Net.read(ann, edit received, 1600) is not :ok(_) { panic("Ann was disconnected") }
    _ = tasks.sleep(1s)
  }

  check_rest(ann, received)
}

fn check_late_reader(port: net.Port) {
  ann = start_sweep(port, "ann")
  _ = tasks.sleep(9m)
  check_rest(ann, [])
}

fn check_absent_reader(port: net.Port, hello: Str) {
  ann = start_sweep(port, hello)
  _ = tasks.sleep(11m)
  if Net.peek(ann) is not :broken { panic("Ann is still connected") }
}

// On a full server, a student who has spent over a minute on one line gives way to a newcomer.
fn check_slow_sender(port: net.Port) {
  students = List.filled_by(64, i => join(port, "student-{i}"))
  for _ in 0..14 {
    students[0].add("x")
    _ = tasks.sleep(5s)
  }

  _ = join(port, "newcomer")
  goodbye = ask(students[0], "", "=")
  if goodbye != ["bye reason=server_full"] { panic("the slow sender got {goodbye}") }
}

fn main() {
  _ = tasks.map_index(
    6,
    i => with_server(if i == 5 { "32M" } else { "1G" }, i, 12m, port => match i {
      0 => check_steady_reader(port, "ann")
      1 => check_steady_reader(port, ann_with_key)
      2 => check_late_reader(port)
      3 => check_absent_reader(port, "ann")
      4 => check_absent_reader(port, ann_with_key)
      else => check_slow_sender(port)
    }),
  )
}

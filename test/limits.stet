// Checks the built server at its limits on programs, replies and connections.
import net
import tasks
import ./support/lab { ann_with_key, ask, join, take_cell, with_server }
import ./support/programs { full_line_sweep, full_line_train, full_range_sweep }

// Fills the queue with the largest programs, and then has their owners disconnect.
fn check_full_queue(port: net.Port) {
  var students: List<net.Conn> = [take_cell(port)]
  for i in 1..16 { students.push(join(port, "student-{i}")) }
  for i, student in students {
    if i > 0 { _ = ask(student, full_line_train, "queued") }
    for _ in 1..16 { _ = ask(student, full_line_sweep, "queued") }
  }

  late = join(port, "late")
  if ask(late, "pulses 0:1\n", "reason=") != ["error reason=queue_full"] {
    panic("the queue isn't full")
  }

  if ask(late, "queue\n", "place=255").size != 257 { panic("the listing is incomplete") }

  _ = ask(students[15], "abort 256\n", "aborted")
  _ = ask(late, "pulses 0:1\n", "place=255")
  students.clear()
  _ = ask(late, "", "finished")
}

// Ann reads nothing, and her abort comes behind almost as many replies as may be unsent.
fn check_abort_behind_replies(port: net.Port, who: Str) {
  ann = join(port, who)
  _ = ask(ann, full_range_sweep(20), "=")
  bob = join(port, "bob")
  _ = ask(bob, "pulses 0:1\n", "queued")
  _ = tasks.sleep(2s)
  ann.add(("abort 7\n".repeat(99_990) + "abort 1\n").bytes)
  _ = ask(bob, "", "finished")

  told = ask(ann, "", "aborted")
  replies = told.count(line => line == "error reason=no_such_program")
  if replies != 99_990 or told.last() != "aborted program=1 reason=requested" {
    panic("Ann got {replies} replies, and then {told.last_items(1)}")
  }
}

// With 32 MB, there's room for 64 connections. The next is turned away, and nobody is pushed out.
fn check_full_server(port: net.Port) {
  var students: List<net.Conn> = [take_cell(port)]
  for i in 1..64 { students.push(join(port, "student-{i}")) }

  late = net.connect("127.0.0.1", port)
  reply = ask(late, "hello late\n", "=")
  if reply != ["bye reason=server_full"] { panic("a full server said {reply}") }
  if late.next() is not none { panic("the connection stayed open after `bye`") }

  for student in students {
    if ask(student, "queue\n", "entry")[0] != "queue size=1" { panic("the queue has changed") }
  }

  // A student who leaves makes room. The next program's end shows that the server has noticed.
  _ = ask(students[1], "pulses 0:1\n", "queued")
  _ = students.remove(0)
  _ = ask(students[0], "", "finished")
  _ = ask(join(port, "late"), "pulses 0:1\n", "finished")
}

// A student's second connection needs a place like any other, and doesn't disturb their first.
fn check_second_connection_when_full(port: net.Port) {
  ann = take_cell(port, ann_with_key)
  _others = List.filled_by(63, i => join(port, "student-{i}"))

  goodbye = ask(net.connect("127.0.0.1", port), "hello {ann_with_key}\n", "=")
  if goodbye != ["bye reason=server_full"] { panic("Ann's second connection got {goodbye}") }

  told = ask(ann, "abort 1\n", "=")
  if told != ["aborted program=1 reason=requested"] { panic("her first got {told}") }
}

// A connection that has sent nothing for 5 s gives way to a newcomer. Students who have said hello
// don't, though they've been silent for as long.
fn check_silent_connection(port: net.Port) {
  students = List.filled_by(63, i => join(port, "student-{i}"))
  silent = net.connect("127.0.0.1", port)
  _ = tasks.sleep(6s)

  newcomer = net.connect("127.0.0.1", port)
  greeting = ask(newcomer, "hello newcomer\n", "=")
  if not greeting[0].starts_with("welcome ") { panic("the newcomer got {greeting}") }

  goodbye = ask(silent, "", "=")
  if goodbye != ["bye reason=server_full"] { panic("the silent connection got {goodbye}") }

  reply = ask(net.connect("127.0.0.1", port), "hello late\n", "=")
  if reply != ["bye reason=server_full"] { panic("a server full of students said {reply}") }

  for student in students {
    listing = ask(student, "queue\n", "=")
    if listing != ["queue size=0"] { panic("a student got {listing}") }
  }
}

fn main() {
  with_server("1G", check_full_queue)
  for who in ["ann", ann_with_key] {
    with_server("1G", port => check_abort_behind_replies(port, who))
  }

  with_server("32M", check_full_server)
  with_server("32M", check_second_connection_when_full)
  with_server("32M", check_silent_connection)
}

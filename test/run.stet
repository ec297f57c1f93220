// Checks the built server, for what a simulation can't show: real sockets, speed and memory.
import net
import tasks
import ./support/filling { fill_with_programs }
import ./support/lab {
  ann_with_key, ask, check_fastest_sweep, is_queued, join, take_cell, with_server,
}
import ./support/programs { full_line_sweep, full_line_train, full_range_sweep, steps_in }

// The longest line of a sweep with a height runs at the shortest dwell time, and keeps its pace.
fn check_longest_staircase(port: net.Port) {
  student = join(port, "fast")
  began = Clock.monotonic()
  steps = steps_in(ask(student, "sweep 50000:5{" 0 5".repeat(16_380)}\n", "finished"))
  elapsed = Clock.monotonic() - began
  if elapsed < 3.276s or elapsed > 10s { panic("a sweep of 3.276 s took {elapsed}") }

  if steps.size != 32_761 { panic("got {steps.size} steps") }
  for i, line in steps {
    if not line.contains(" code={32_768 + 10 * (i % 2)} ") { panic("step {i} is {line}") }
  }
}

// Fills the queue with the largest programs, and then has their owners disconnect.
fn check_full_queue(port: net.Port) {
  var students: List<net.Conn> = [take_cell(port)]
  for i in 1..16 { students.push(join(port, "student-{i}")) }
  for i, student in students {
    if i > 0 { _ = ask(student, full_line_train, "queued") }
    for _ in 1..16 { _ = ask(student, full_line_sweep, "queued") }
  }

  late = join(port, "late")
  if ask(late, "pulses 0:1\n", "reason=") != ["error reason=queue_full"] {
    panic("the queue isn't full")
  }

  if ask(late, "queue\n", "place=255").size != 257 { panic("the listing is incomplete") }

  _ = ask(students[15], "abort 256\n", "aborted")
  _ = ask(late, "pulses 0:1\n", "place=255")
  students.clear()
  _ = ask(late, "", "finished")
}

// With little memory, the queue is full before it has 256 of the largest programs.
fn check_short_memory(port: net.Port) {
  var students: List<net.Conn> = [take_cell(port)], is_last_queued = true
  for i in 0..8 {
    if i > 0 { students.push(join(port, "student-{i}")) }
    for _ in 1..16 { is_last_queued = is_queued(students[i], full_line_sweep) }
  }

  if is_last_queued { panic("the last program was queued") }
}

// Ann can see the queue and stop her program, though programs and connections have used up the
// memory.
fn check_abort_without_memory(port: net.Port) {
  ann = take_cell(port)

  (senders, queued) = fill_with_programs(port, full_line_sweep)
  var others = senders
  for i in 0..50 { others.push(join(port, "student-{i}")) }

  // The reply to the abort comes last, and is the only one with a reason.
  told = ask(ann, "queue\nabort 1\n", "reason=")
  if told.size != queued + 3
      or told[0] != "queue size={queued + 1}"
      or told[1] != "entry place=0 program=1 owner=ann yours=true duration=3600000"
      or told.last() != "aborted program=1 reason=requested" {
    panic("with no memory to spare, Ann was told {told}")
  }
}

// However little memory is left, each of the largest lines gets its reply, even if many come at
// once. Nobody loses their connection, or a program that they had queued.
fn check_rush(port: net.Port) {
  first = take_cell(port, "first")
  _ = ask(first, full_line_sweep, "queued")
  students = List.filled_by(30, i => join(port, "student-{i}"))
  replies = tasks
    .map(students, student => {
      lines = [full_line_sweep, full_line_train].repeat(4)
      lines.flat_map(line => ask(student, line, "="))
    })
    .flat_map(told => told)

  queued = replies.count(reply => reply.starts_with("queued "))
  turned_away = replies.count(reply => reply == "error reason=queue_full")
  if turned_away == 0 or queued + turned_away != 240 {
    panic("of 240 programs, {queued} were queued and {turned_away} were turned away")
  }

  if ask(first, "queue\n", "place={queued + 1} ")[0] != "queue size={queued + 2}" {
    panic("the queue has changed")
  }
}

// Students who stop reading lose their programs, and not their connections or anyone else's, even
// if there's no memory for 100,000 lines each.
fn check_slow_readers(port: net.Port) {
  readers = List.filled_by(3, i => join(port, "reader-{i}"))
  for reader in readers { _ = ask(reader, full_range_sweep(25), "queued") }

  next = join(port, "next")
  _ = ask(next, "pulses 0:1\n", "finished")
  for i, reader in readers {
    ending = ask(reader, "", "aborted").last() else ""
    if ending != "aborted program={i + 1} reason=not_reading" { panic("a reader got {ending}") }
  }
}

// Ann reads nothing, and her abort comes behind almost as many replies as may be unsent.
fn check_abort_behind_replies(port: net.Port, hello: Str) {
  ann = join(port, hello)
  _ = ask(ann, full_range_sweep(20), "=")
  bob = join(port, "bob")
  _ = ask(bob, "pulses 0:1\n", "queued")
  _ = tasks.sleep(2s)
  ann.add(("abort 7\n".repeat(99_990) + "abort 1\n").bytes)
  _ = ask(bob, "", "finished")

  told = ask(ann, "", "aborted")
  replies = told.count(line => line == "error reason=no_such_program")
  if replies != 99_990 or told.last() != "aborted program=1 reason=requested" {
    panic("Ann got {replies} replies, and then {told.last_items(1)}")
  }
}

// With 32 MB, there's room for 64 connections. The next is turned away, and nobody is pushed out.
fn check_full_server(port: net.Port) {
  var students: List<net.Conn> = [take_cell(port)]
  for i in 1..64 { students.push(join(port, "student-{i}")) }

  late = net.connect("127.0.0.1", port)
  reply = ask(late, "hello late\n", "=")
  if reply != ["bye reason=server_full"] { panic("a full server said {reply}") }
  if late.next() is not none { panic("the connection stayed open after `bye`") }

  for student in students {
    if ask(student, "queue\n", "entry")[0] != "queue size=1" { panic("the queue has changed") }
  }

  // A student who leaves makes room. The next program's end shows that the server has noticed.
  _ = ask(students[1], "pulses 0:1\n", "queued")
  _ = students.remove(0)
  _ = ask(students[0], "", "finished")
  _ = ask(join(port, "late"), "pulses 0:1\n", "finished")
}

// A connection that has sent nothing for 5 s gives way to a newcomer. Students who have said hello
// don't, though they've been silent for as long.
fn check_silent_connection(port: net.Port) {
  students = List.filled_by(63, i => join(port, "student-{i}"))
  silent = net.connect("127.0.0.1", port)
  _ = tasks.sleep(6s)

  newcomer = net.connect("127.0.0.1", port)
  greeting = ask(newcomer, "hello newcomer\n", "=")
  if not greeting[0].starts_with("welcome ") { panic("the newcomer got {greeting}") }

  goodbye = ask(silent, "", "=")
  if goodbye != ["bye reason=server_full"] { panic("the silent connection got {goodbye}") }

  reply = ask(net.connect("127.0.0.1", port), "hello late\n", "=")
  if reply != ["bye reason=server_full"] { panic("a server full of students said {reply}") }

  for student in students {
    listing = ask(student, "queue\n", "=")
    if listing != ["queue size=0"] { panic("a student got {listing}") }
  }
}

fn main() {
  with_server("1G", check_fastest_sweep)
  with_server("1G", check_longest_staircase)
  with_server("1G", check_full_queue)
  for hello in ["ann", ann_with_key] {
    with_server("1G", port => check_abort_behind_replies(port, hello))
  }

  with_server("128M", check_short_memory)

  with_server("32M", check_short_memory)
  with_server("32M", check_abort_without_memory)
  with_server("32M", check_full_server)
  with_server("32M", check_silent_connection)
  with_server("16M", check_rush)
  with_server("48M", check_rush)
  with_server("128M", check_rush)
  with_server("16M", check_slow_readers)
}

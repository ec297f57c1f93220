// Checks which programs the built server takes when it's short of memory.
import net
import tasks
import ./support/filling { fill_with_programs, make_memory_short }
import ./support/lab {
  ann_with_key, ask, bob_with_key, is_queued, join, reply_to, take_cell, with_server,
}
import ./support/programs {
  full_line_sweep, full_line_train, half_range_sweep, twenty_second_sweep,
}

// The room that's left for a crowd doesn't shut out one student's long sweep.
fn check_lone_sweep(port: net.Port) {
  reply = reply_to(join(port, bob_with_key), half_range_sweep(20))
  if reply != "queued program=1 place=0 steps=160001 duration=16000.1" { panic("Bob got {reply}") }
}

// With little memory, the queue is full before it has 256 of the largest programs.
fn check_queue_fills_early(port: net.Port) {
  var students: List<net.Conn> = [take_cell(port)], is_last_queued = true
  for i in 0..8 {
    if i > 0 { students.push(join(port, "student-{i}")) }
    for _ in 1..16 { is_last_queued = is_queued(students[i], full_line_sweep) }
  }

  if is_last_queued { panic("the last program was queued") }
}

// Only a program without a key, of at most 8 steps and 8 segments, is queued.
fn check_small_programs(port: net.Port) {
  lab = make_memory_short(port)
  if not is_queued(lab.cy, "pulses{" 0:1".repeat(8)}\n") { panic("8 pulses were turned away") }
  if is_queued(lab.cy, "pulses{" 0:1".repeat(9)}\n") { panic("9 pulses were queued") }
  if is_queued(lab.cy, "sweep 100{" 0".repeat(9)}\n") { panic("9 segments were queued") }
  if is_queued(lab.bob, "pulses 0:1\n") { panic("a kept program was queued") }
}

// The memory for a program's results is taken when it's accepted, and freed when it's aborted.
fn check_memory_for_results(port: net.Port) {
  bob = take_cell(port, "bob")
  ann = join(port, ann_with_key)
  replies = List.filled_by(4, _ => reply_to(ann, twenty_second_sweep))
  if not replies[0].starts_with("queued ") or replies[3] != "error reason=queue_full" {
    panic("four long sweeps got {replies}")
  }

  _ = ask(ann, "abort 2\n", "aborted")
  if not is_queued(ann, twenty_second_sweep) { panic("an abort freed no memory") }
  _ = ask(bob, "queue\n", "owner=ann")
}

// Ann can see the queue and stop her program, though programs and connections have used up the
// memory.
fn check_abort_without_memory(port: net.Port) {
  ann = take_cell(port)

  (senders, queued) = fill_with_programs(port, full_line_sweep)
  var others = senders
  for i in 0..50 { others.push(join(port, "student-{i}")) }

  // The reply to the abort comes last, and is the only one with a reason.
  told = ask(ann, "queue\nabort 1\n", "reason=")
  if told.size != queued + 3
      or told[0] != "queue size={queued + 1}"
      or told[1] != "entry place=0 program=1 owner=ann yours=true duration=3600000"
      or told.last() != "aborted program=1 reason=requested" {
    panic("with no memory to spare, Ann was told {told}")
  }
}

// However little memory is left, each of the largest lines gets its reply, even if many come at
// once. Nobody loses their connection, or a program that they had queued.
fn check_rush(port: net.Port) {
  first = take_cell(port, "first")
  _ = ask(first, full_line_sweep, "queued")
  students = List.filled_by(30, i => join(port, "student-{i}"))
  replies = tasks
    .map(students, student => {
      lines = [full_line_sweep, full_line_train].repeat(4)
      lines.flat_map(line => ask(student, line, "="))
    })
    .flat_map(told => told)

  queued = replies.count(reply => reply.starts_with("queued "))
  turned_away = replies.count(reply => reply == "error reason=queue_full")
  if turned_away == 0 or queued + turned_away != 240 {
    panic("of 240 programs, {queued} were queued and {turned_away} were turned away")
  }

  if ask(first, "queue\n", "place={queued + 1} ")[0] != "queue size={queued + 2}" {
    panic("the queue has changed")
  }
}

fn main() {
  with_server("32M", check_lone_sweep)
  with_server("32M", check_queue_fills_early)
  with_server("128M", check_queue_fills_early)
  with_server("32M", check_small_programs)
  with_server("32M", check_memory_for_results)
  with_server("32M", check_abort_without_memory)
  with_server("16M", check_rush)
  with_server("48M", check_rush)
  with_server("128M", check_rush)
}

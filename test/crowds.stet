// Checks that crowds cost nobody their connection, when the built server is short of memory.
import net
import tasks
import ./support/filling { fill_with_results }
import ./support/lab { ask, bob_with_key, is_queued, join, reply_to, take_cell, with_server }
import ./support/programs {
  check_twenty_second_steps, full_line_sweep, half_range_sweep, steps_in, twenty_second_sweep,
}

// Connects students without keys, who each queue this program.
fn join_crowd(port: net.Port, size: Size, program: Str) -> List<net.Conn> {
  List.filled_by(size, i => {
    student = join(port, "s{i}")
    if not is_queued(student, program) { panic("student {i} was turned away") }
    student
  })
}

// Sixty students ask for the queue 100 times each, while Ann reads her sweep.
fn check_listings(port: net.Port) {
  ann = join(port, "ann")
  ann.add(twenty_second_sweep.bytes)
  (steps, _) = tasks.all(() => steps_in(ask(ann, "", "finished")), () => ask_for_listings(port))
  check_twenty_second_steps(steps)
}

fn ask_for_listings(port: net.Port) {
  bob = join(port, bob_with_key)
  var queued = 1 + fill_with_results(bob)
  for i in 0..9 {
    keeper = join(port, "k{i} daisy-42x")
    for _ in 0..16 {
      if is_queued(keeper, "pulses 0:1\n") { queued += 1 }
    }
  }

  crowd = join_crowd(port, 60, "pulses 1000:3600000\n")
  for student in crowd { student.add(("queue\n".repeat(100) + "results\n").bytes) }
  _ = tasks.sleep(4s)

  size = queued + 60
  for student in crowd {
    told = ask(student, "", "results ")
    if told.count(line => line == "queue size={size}") != 100 or told.size != 100 * (size + 1) + 1 {
      panic("100 listings of {size} programs took {told.size} lines")
    }
  }

  _ = ask(bob, "results\n", "state=waiting")
}

// Each student sends the longest line, whose newline comes late, and then asks for the queue.
fn check_late_newlines(students: [net.Conn], pause: Duration, queue_size: Int) {
  for student in students { student.add(full_line_sweep.trim_end().bytes) }
  _ = tasks.sleep(pause)
  for student in students {
    told = ask(student, "\nqueue\n", "entry place={queue_size - 1} ")
    if told.first_items(2) != ["error reason=queue_full", "queue size={queue_size}"] {
      panic("a long line and `queue` got {told.first_items(2)}")
    }
  }
}

// Bob leaves a little memory, and the twenty students who come after him make it short.
fn check_long_lines_of_a_crowd(port: net.Port) {
  _ann = take_cell(port)
  bob = join(port, bob_with_key)
  kept = fill_with_results(bob, cycle_counts: [20, 4])
  crowd = join_crowd(port, 20, "pulses 0:1\n")
  check_late_newlines(crowd, 200ms, queue_size: 1 + kept + 20)
}

fn check_long_lines_from_every_place(port: net.Port) {
  ann = take_cell(port)
  bob = join(port, bob_with_key)
  kept = fill_with_results(bob)
  var everyone = join_crowd(port, 62, "pulses 0:1\n")
  everyone.append([ann, bob])
  check_late_newlines(everyone, 3s, queue_size: 1 + kept + 62)
}

// The room that's left for a crowd doesn't shut out one student's long sweep.
fn check_lone_sweep(port: net.Port) {
  reply = reply_to(join(port, bob_with_key), half_range_sweep(20))
  if reply != "queued program=1 place=0 steps=160001 duration=16000.1" { panic("Bob got {reply}") }
}

fn main() {
  with_server("32M", check_listings)
  with_server("32M", check_long_lines_of_a_crowd)
  with_server("32M", check_long_lines_from_every_place)
  with_server("32M", check_lone_sweep)
}

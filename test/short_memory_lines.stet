// Checks that an unfinished line costs nobody their connection, when the built server is short of
// memory.
import net
import tasks
import ./support/filling { fill_queue_and_memory, fill_with_results, make_memory_short }
import ./support/lab {
  ask, bob_with_key, join, join_crowd, join_with_longest_name, take_cell, with_server,
}
import ./support/programs { full_line_sweep }

// A line that's sent without its newline, and the reply that it has to get.
table Unfinished | text: Str                  | reply: Str {
  short          | "abort 0"                  | "error reason=no_such_program"
  after_burst    | after_blank_lines          | "error reason=no_such_program"
  long           | full_line_sweep.trim_end() | "error reason=queue_full"
  too_long       | too_long_line              | "error reason=line_too_long"
}

const after_blank_lines = (" ".repeat(999) + "\n").repeat(200) + "abort 0"
const too_long_line = "x".repeat(200_000)

// Each student sends the longest line, whose newline comes late, and then asks for the queue.
fn check_late_newlines(students: [net.Conn], pause: Duration, queue_size: Int) {
  for student in students { student.add(full_line_sweep.trim_end().bytes) }
  _ = tasks.sleep(pause)
  for student in students {
    told = ask(student, "\nqueue\n", "entry place={queue_size - 1} ")
    if told.first_items(2) != ["error reason=queue_full", "queue size={queue_size}"] {
      panic("a long line and `queue` got {told.first_items(2)}")
    }
  }
}

// Bob leaves a little memory, and the twenty students who come after him make it short.
fn check_long_lines_of_a_crowd(port: net.Port) {
  _ann = take_cell(port)
  bob = join(port, bob_with_key)
  kept = fill_with_results(bob, cycle_counts: [20, 4])
  crowd = join_crowd(port, 20, "pulses 0:1\n")
  check_late_newlines(crowd, 200ms, queue_size: 1 + kept + 20)
}

fn check_long_lines_from_every_place(port: net.Port) {
  ann = take_cell(port)
  bob = join(port, bob_with_key)
  kept = fill_with_results(bob)
  var everyone = join_crowd(port, 62, "pulses 0:1\n")
  everyone.append([ann, bob])
  check_late_newlines(everyone, 3s, queue_size: 1 + kept + 62)
}

// Every student pauses in a line. The first `early_count` of them do so before the memory is
// filled.
fn check_paused_lines(port: net.Port, places: Size, line: Unfinished, early_count: Size) {
  var crowd = List<net.Conn>()
  for n in 0..places {
    student = if n == 0 { take_cell(port) } else { join_with_longest_name(port, n) }
    student.add(line.text.bytes)
    crowd.push(student)
    if n + 1 == early_count { fill_queue_and_memory(port) }
  }

  _ = tasks.sleep(2s)
  for student in crowd {
    told = ask(student, "\nresults\n", "results ")
    if told != [line.reply, "results size=0"] { panic("a line that's {line} got {told}") }
  }
}

// A long line is turned away if memory was short while part of it arrived, even if it no longer is.
fn check_line_that_outlasts_a_shortage(port: net.Port) {
  lab = make_memory_short(port)
  line = "queue" + " ".repeat(2000)
  lab.cy.add(line.bytes)
  _ = tasks.sleep(300ms)
  for id in 2..2 + lab.bobs_program_count { _ = ask(lab.bob, "abort {id}\n", "aborted") }

  told = ask(lab.cy, "\n", "=")
  if told != ["error reason=queue_full"] { panic("the line got {told}") }

  again = ask(lab.cy, "{line}\n", "entry")
  if again != ["queue size=1", "entry place=0 program=1 owner=ann yours=false duration=3600000"] {
    panic("the same line then got {again}")
  }
}

fn main() {
  with_server("32M", check_line_that_outlasts_a_shortage)
  with_server("32M", check_long_lines_of_a_crowd)
  with_server("32M", check_long_lines_from_every_place)
  for line in Unfinished.all {
    _ = tasks.map_index(2, i => {
      with_server("32M", i, port => check_paused_lines(port, 64, line, early_count: [1, 20][i]))
    })
  }
}

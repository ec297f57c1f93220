// Checks that no student loses their connection, when every place on the built server is taken and
// each holds all that it can.
import net
import tasks
import ./support/filling { fill_with_results }
import ./support/lab { ask, is_queued, join, take_cell, with_server }
import ./support/programs { full_line_sweep }

// What each student sends while they aren't reading, and how to recognize each line's reply.
table Burden | lines: Size | reply: Str {
  listings   | 300         | "queue size="
  errors     | 20_000      | "error reason=no_such_program"
}

fn Burden.text(self) -> Text {
  match self {
    :listings => "queue\n".repeat(@lines)
    :errors => "abort 0\n".repeat(@lines)
  }
}

// The longest names make the longest listings.
fn join_as(port: net.Port, n: Int, key: Str = "") -> net.Conn {
  join(port, "{n.zero_pad(32)} {key}")
}

// Queues up to 176 short programs, for long listings, and then gives the rest of the memory to
// results. The owners have keys, and leave so that their places are free.
fn fill_memory(port: net.Port) {
  for n in 0..11 {
    keeper = join_as(port, n, "daisy-42x")
    for _ in 0..16 { _ = is_queued(keeper, "pulses 0:1\n") }
    hang_up(keeper)
  }

  keeper = join_as(port, 0, "tulip-42x")
  _ = fill_with_results(keeper)
  hang_up(keeper)
}

// Returns once the server has closed its side.
fn hang_up(student: net.Conn) {
  Net.shutdown(student)
  while student.next() is not none {}
}

// The crowd comes before the memory is filled, or after. Each of them tries to queue a sweep that
// they won't read, and the largest programs that fit on short lines.
fn check_crowd(port: net.Port, places: Size, burden: Burden, is_early: Bool) {
  ann = take_cell(port)
  if not is_early { fill_memory(port) }
  crowd = List.filled_by(places - 2, n => join_as(port, n))
  for student in crowd { _ = is_queued(student, "sweep 5000 -300 300\n") }
  if is_early { fill_memory(port) }
  for student in crowd { _ = is_queued(student, "sweep 5000{" 0".repeat(500)}\n") }

  _ = tasks.map(crowd, student => student.add(burden.text().bytes))
  _ = tasks.sleep(1s)
  _ = ask(ann, "abort 1\n", "aborted")
  while ask(ann, "queue\nresults\n", "results ")[0] != "queue size=0" { _ = tasks.sleep(200ms) }

  for n, student in crowd {
    replies = ask(student, "results\n", "results ").count(line => line.starts_with(burden.reply))
    if replies != burden.lines { panic("student {n} got {replies} replies to their {burden}") }
  }
}

// A line that's sent without its newline, and the reply that it has to get.
table Unfinished | text: Str                  | reply: Str {
  short          | "abort 0"                  | "error reason=no_such_program"
  after_burst    | after_blank_lines          | "error reason=no_such_program"
  long           | full_line_sweep.trim_end() | "error reason=queue_full"
  too_long       | too_long_line              | "error reason=line_too_long"
}

const after_blank_lines = (" ".repeat(999) + "\n").repeat(200) + "abort 0"
const too_long_line = "x".repeat(200_000)

// Every student pauses in a line. The first `early_count` of them do so before the memory is
// filled.
fn check_paused_lines(port: net.Port, places: Size, line: Unfinished, early_count: Size) {
  var crowd = List<net.Conn>()
  for n in 0..places {
    student = if n == 0 { take_cell(port) } else { join_as(port, n) }
    student.add(line.text.bytes)
    crowd.push(student)
    if n + 1 == early_count { fill_memory(port) }
  }

  _ = tasks.sleep(2s)
  for student in crowd {
    told = ask(student, "\nresults\n", "results ")
    if told != [line.reply, "results size=0"] { panic("a line that's {line} got {told}") }
  }
}

fn main() {
  for line in Unfinished.all {
    _ = tasks.map_index(2, i => {
      with_server("32M", i, port => check_paused_lines(port, 64, line, early_count: [1, 20][i]))
    })
  }

  _ = tasks.map_index(2 * Burden.all.size, i => {
    with_server("16M", i, port => check_crowd(port, 32, Burden.all[i / 2], is_early: i % 2 == 1))
  })
}

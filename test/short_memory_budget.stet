// Checks that no student loses their connection, when every place on the built server is taken and
// each holds all that src/memory.stet lets it.
import net
import tasks
import ./support/filling { fill_queue_and_memory }
import ./support/lab { ask, is_queued, join_with_longest_name, take_cell, with_server }

// What each student sends while they aren't reading, and how to recognize each line's reply.
table Burden | lines: Size | reply: Str {
  listings   | 300         | "queue size="
  errors     | 20_000      | "error reason=no_such_program"
}

fn Burden.text(self) -> Text {
  match self {
    :listings => "queue\n".repeat(@lines)
    :errors => "abort 0\n".repeat(@lines)
  }
}

// The crowd comes before the memory is filled, or after. Each of them tries to queue a sweep that
// they won't read, and the largest programs that fit on short lines.
fn check_crowd(port: net.Port, places: Size, burden: Burden, is_early: Bool) {
  ann = take_cell(port)
  if not is_early { fill_queue_and_memory(port) }
  crowd = List.filled_by(places - 2, n => join_with_longest_name(port, n))
  for student in crowd { _ = is_queued(student, "sweep 5000 -300 300\n") }
  if is_early { fill_queue_and_memory(port) }
  for student in crowd { _ = is_queued(student, "sweep 5000{" 0".repeat(500)}\n") }

  _ = tasks.map(crowd, student => student.add(burden.text().bytes))
  _ = tasks.sleep(1s)
  _ = ask(ann, "abort 1\n", "aborted")
  while ask(ann, "queue\nresults\n", "results ")[0] != "queue size=0" { _ = tasks.sleep(200ms) }

  for n, student in crowd {
    replies = ask(student, "results\n", "results ").count(line => line.starts_with(burden.reply))
    if replies != burden.lines { panic("student {n} got {replies} replies to their {burden}") }
  }
}

fn main() {
  _ = tasks.map_index(2 * Burden.all.size, i => {
    with_server("16M", i, port => check_crowd(port, 32, Burden.all[i / 2], is_early: i % 2 == 1))
  })
}

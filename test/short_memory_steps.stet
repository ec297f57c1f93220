// Checks what becomes of unread steps, when the built server is short of memory.
import net
import tasks
import ./support/filling { fill_with_programs }
import ./support/lab { ann_with_key, ask, join, with_server }
import ./support/programs {
  check_twenty_second_steps, full_line_sweep, full_range_sweep, steps_in, twenty_second_sweep,
}

// Students who stop reading lose their programs, and not their connections or anyone else's, even
// if there's no memory for 100,000 lines each.
fn check_slow_readers(port: net.Port) {
  readers = List.filled_by(3, i => join(port, "reader-{i}"))
  for reader in readers { _ = ask(reader, full_range_sweep(25), "queued") }

  next = join(port, "next")
  _ = ask(next, "pulses 0:1\n", "finished")
  for i, reader in readers {
    ending = ask(reader, "", "aborted").last() else ""
    if ending != "aborted program={i + 1} reason=not_reading" { panic("a reader got {ending}") }
  }
}

// Ann reads nothing while her sweep runs and others use up the memory, and she loses nothing.
fn check_kept_without_memory(port: net.Port) {
  ann = join(port, ann_with_key)
  ann.add(twenty_second_sweep.bytes)
  _ = tasks.sleep(1s)
  (senders, _) = fill_with_programs(port, full_line_sweep)
  _ = tasks.sleep(24s)

  told = ask(ann, "", "finished")
  check_twenty_second_steps(steps_in(told))
  if told.size != 200_004 { panic("Ann got {told.size} lines") }

  again = ask(ann, "fetch 1\nforget 1\n", "forgotten")
  if again != [Text("fetching program=1 after=0")] + told[2..] + [Text("forgotten program=1")] {
    panic("Ann's fetch had {again.size} lines")
  }

  for sender in senders { _ = ask(sender, "forget 1\n", "=") }
}

fn main() {
  with_server("16M", check_slow_readers)
  with_server("32M", check_kept_without_memory)
}

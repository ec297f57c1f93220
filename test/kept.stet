// Checks kept programs on the built server, when it's busy or short of memory.
import net
import tasks
import ./support/filling { fill_with_programs }
import ./support/lab {
  ann_with_key, ask, check_fastest_sweep, is_queued, join, reply_to, take_cell, with_server,
}
import ./support/programs {
  check_twenty_second_steps, full_line_sweep, half_range_sweep, steps_in, twenty_second_sweep,
}

// Ann reads nothing while her sweep runs and others use up the memory, and she loses nothing.
fn check_kept_without_memory(port: net.Port) {
  ann = join(port, ann_with_key)
  ann.add(twenty_second_sweep.bytes)
  _ = tasks.sleep(1s)
  (senders, _) = fill_with_programs(port, full_line_sweep)
  _ = tasks.sleep(24s)

  told = ask(ann, "", "finished")
  check_twenty_second_steps(steps_in(told))
  if told.size != 200_004 { panic("Ann got {told.size} lines") }

  again = ask(ann, "fetch 1\nforget 1\n", "forgotten")
  if again != [Text("fetching program=1 after=0")] + told[2..] + [Text("forgotten program=1")] {
    panic("Ann's fetch had {again.size} lines")
  }

  for sender in senders { _ = ask(sender, "forget 1\n", "=") }
}

// The memory for a program's results is taken when it's accepted, and freed when it's aborted.
fn check_memory_for_results(port: net.Port) {
  bob = take_cell(port, "bob")
  ann = join(port, ann_with_key)
  replies = List.filled_by(4, _ => reply_to(ann, twenty_second_sweep))
  if not replies[0].starts_with("queued ") or replies[3] != "error reason=queue_full" {
    panic("four long sweeps got {replies}")
  }

  _ = ask(ann, "abort 2\n", "aborted")
  if not is_queued(ann, twenty_second_sweep) { panic("an abort freed no memory") }
  _ = ask(bob, "queue\n", "owner=ann")
}

// Students who are stuck in a fetch, with replies piled up behind it, leave Ann enough memory to
// connect and collect. None of them loses their own connection.
fn check_stuck_fetches(port: net.Port) {
  for i in 0..40 {
    _ = ask(join(port, "student-{i} daisy-42x"), "sweep 5000 0 250\n", "finished")
  }

  live = ask(join(port, ann_with_key), half_range_sweep(1), "finished")

  bob = take_cell(port, "bob")
  (senders, _) = fill_with_programs(port, full_line_sweep)
  (more_senders, _) = fill_with_programs(port, "sweep 1{" 0 1".repeat(2000)}\n")
  stuck = List.filled_by(40, i => join(port, "student-{i} daisy-42x"))
  for i, student in stuck {
    student.add(("fetch {i + 1}\n".repeat(80) + "queue\n".repeat(100) + "results\n").bytes)
  }

  _ = tasks.sleep(2s)
  fetched = ask(join(port, ann_with_key), "fetch 41\n", "finished")
  if steps_in(fetched) != steps_in(live) { panic("Ann's fetch had {fetched.size} lines") }

  for student in stuck { _ = ask(student, "", "state=finished") }
  for sender in senders { _ = ask(sender, "results\n", "=") }
  for sender in more_senders { _ = ask(sender, "results\n", "=") }
  _ = ask(bob, "abort 42\n", "aborted")
}

// The fastest sweep keeps its pace while other students fetch as fast as they can.
fn check_sweep_during_fetches(port: net.Port) {
  fetchers = List.filled_by(4, i => join(port, "student-{i} daisy-42x"))
  for fetcher in fetchers { _ = ask(fetcher, half_range_sweep(1), "finished") }

  tasks.cancel_when(
    () => check_fastest_sweep(port),
    () => {
      _ = tasks.map_index(fetchers.size, i => {
        fetchers[i].add("fetch {i + 1}\n".repeat(5000).bytes) catch _ {
          panic("a fetcher was dropped")
        }

        var received = List<u8>()
        while Net.read(fetchers[i], edit received, 1 << 20) is :ok(_) { received.clear() }
      })
    },
  )
}

fn main() {
  with_server("1G", check_sweep_during_fetches)
  with_server("32M", check_memory_for_results)
  with_server("32M", check_stuck_fetches)
  with_server("32M", check_kept_without_memory)
}

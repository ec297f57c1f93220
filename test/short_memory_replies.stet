// Checks that unread replies cost nobody their connection, when the built server is short of
// memory.
import net
import tasks
import ./support/filling { fill_with_programs, fill_with_results }
import ./support/lab {
  ann_with_key, ask, bob_with_key, is_queued, join, join_crowd, take_cell, with_server,
}
import ./support/programs {
  check_twenty_second_steps, full_line_sweep, half_range_sweep, steps_in, twenty_second_sweep,
}

// Sixty students ask for the queue 100 times each, while Ann reads her sweep.
fn check_listings(port: net.Port) {
  ann = join(port, "ann")
  ann.add(twenty_second_sweep.bytes)
  (steps, _) = tasks.all(() => steps_in(ask(ann, "", "finished")), () => ask_for_listings(port))
  check_twenty_second_steps(steps)
}

fn ask_for_listings(port: net.Port) {
  bob = join(port, bob_with_key)
  var queued = 1 + fill_with_results(bob)
  for i in 0..9 {
    keeper = join(port, "k{i} daisy-42x")
    for _ in 0..16 {
      if is_queued(keeper, "pulses 0:1\n") { queued += 1 }
    }
  }

  crowd = join_crowd(port, 60, "pulses 1000:3600000\n")
  for student in crowd { student.add(("queue\n".repeat(100) + "results\n").bytes) }
  _ = tasks.sleep(4s)

  size = queued + 60
  for student in crowd {
    told = ask(student, "", "results ")
    if told.count(line => line == "queue size={size}") != 100 or told.size != 100 * (size + 1) + 1 {
      panic("100 listings of {size} programs took {told.size} lines")
    }
  }

  _ = ask(bob, "results\n", "state=waiting")
}

// Students who are stuck in a fetch, with replies piled up behind it, leave Ann enough memory to
// connect and collect. None of them loses their own connection.
fn check_stuck_fetches(port: net.Port) {
  for i in 0..40 {
    _ = ask(join(port, "student-{i} daisy-42x"), "sweep 5000 0 250\n", "finished")
  }

  live = ask(join(port, ann_with_key), half_range_sweep(1), "finished")

  bob = take_cell(port, "bob")
  (senders, _) = fill_with_programs(port, full_line_sweep)
  (more_senders, _) = fill_with_programs(port, "sweep 1{" 0 1".repeat(2000)}\n")
  stuck = List.filled_by(40, i => join(port, "student-{i} daisy-42x"))
  for i, student in stuck {
    student.add(("fetch {i + 1}\n".repeat(80) + "queue\n".repeat(100) + "results\n").bytes)
  }

  _ = tasks.sleep(2s)
  fetched = ask(join(port, ann_with_key), "fetch 41\n", "finished")
  if steps_in(fetched) != steps_in(live) { panic("Ann's fetch had {fetched.size} lines") }

  for student in stuck { _ = ask(student, "", "state=finished") }
  for sender in senders { _ = ask(sender, "results\n", "=") }
  for sender in more_senders { _ = ask(sender, "results\n", "=") }
  _ = ask(bob, "abort 42\n", "aborted")
}

fn main() {
  with_server("32M", check_listings)
  with_server("32M", check_stuck_fetches)
}

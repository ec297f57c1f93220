// Checks that crowds cost nobody their connection, when the built server is short of memory.
import net
import tasks
import ./support/lab {
  ask, is_queued, join, kept_sweep, last_of_long_sweep, long_sweep, steps_in, with_server,
}

// Connects students without keys, who each queue this program.
fn join_crowd(port: net.Port, size: Size, program: Str) -> List<net.Conn> {
  List.filled_by(size, i => {
    student = join(port, "s{i}")
    if not is_queued(student, program) { panic("student {i} was turned away") }
    student
  })
}

// Sixty students ask for the queue 100 times each, while Ann reads her sweep.
fn check_listings(port: net.Port) {
  ann = join(port, "ann")
  ann.add(long_sweep.bytes)
  (steps, _) = tasks.all(() => steps_in(ask(ann, "", "finished")), () => ask_for_listings(port))
  if steps.size != 200_001 or steps.last() != last_of_long_sweep {
    panic("Ann got {steps.size} steps")
  }
}

fn ask_for_listings(port: net.Port) {
  bob = join(port, "bob tulip-42x")
  var cycles = 84, queued = 2
  while not is_queued(bob, kept_sweep(cycles)) { cycles -= 1 }
  for i in 0..9 {
    keeper = join(port, "k{i} daisy-42x")
    for _ in 0..16 {
      if is_queued(keeper, "pulses 0:1\n") { queued += 1 }
    }
  }

  crowd = join_crowd(port, 60, "pulses 1000:3600000\n")
  for student in crowd { student.add(("queue\n".repeat(100) + "results\n").bytes) }
  _ = tasks.sleep(4s)

  size = queued + 60
  for student in crowd {
    told = ask(student, "", "results ")
    if told.count(line => line == "queue size={size}") != 100 or told.size != 100 * (size + 1) + 1 {
      panic("100 listings of {size} programs took {told.size} lines")
    }
  }

  _ = ask(bob, "results\n", "state=waiting")
}

fn main() { with_server("32M", check_listings) }

// Checks that crowds cost nobody their connection, when the built server is short of memory.
import net
import tasks
import ./support/lab {
  ask, is_queued, join, kept_sweep, last_of_long_sweep, long_sweep, longest_sweep, steps_in,
  with_server,
}

// Connects students without keys, who each queue this program.
fn join_crowd(port: net.Port, size: Size, program: Str) -> List<net.Conn> {
  List.filled_by(size, i => {
    student = join(port, "s{i}")
    if not is_queued(student, program) { panic("student {i} was turned away") }
    student
  })
}

// Sixty students ask for the queue 100 times each, while Ann reads her sweep.
fn check_listings(port: net.Port) {
  ann = join(port, "ann")
  ann.add(long_sweep.bytes)
  (steps, _) = tasks.all(() => steps_in(ask(ann, "", "finished")), () => ask_for_listings(port))
  if steps.size != 200_001 or steps.last() != last_of_long_sweep {
    panic("Ann got {steps.size} steps")
  }
}

fn ask_for_listings(port: net.Port) {
  bob = join(port, "bob tulip-42x")
  var cycles = 84, queued = 2
  while not is_queued(bob, kept_sweep(cycles)) { cycles -= 1 }
  for i in 0..9 {
    keeper = join(port, "k{i} daisy-42x")
    for _ in 0..16 {
      if is_queued(keeper, "pulses 0:1\n") { queued += 1 }
    }
  }

  crowd = join_crowd(port, 60, "pulses 1000:3600000\n")
  for student in crowd { student.add(("queue\n".repeat(100) + "results\n").bytes) }
  _ = tasks.sleep(4s)

  size = queued + 60
  for student in crowd {
    told = ask(student, "", "results ")
    if told.count(line => line == "queue size={size}") != 100 or told.size != 100 * (size + 1) + 1 {
      panic("100 listings of {size} programs took {told.size} lines")
    }
  }

  _ = ask(bob, "results\n", "state=waiting")
}

// The newline of each student's long line comes late. If the crowd takes every other place, Bob
// fills the memory more tightly, and he and Ann send such a line too.
fn check_long_lines(port: net.Port, crowd_size: Size, pause: Duration) {
  ann = join(port, "ann")
  _ = ask(ann, "pulses 0:3600000\n", "started")
  bob = join(port, "bob tulip-42x")
  var queued = 1 + crowd_size
  is_full = crowd_size == 62
  for cycles in [20, 4, 1].first_items(if is_full { 3 } else { 2 }) {
    while is_queued(bob, kept_sweep(cycles)) { queued += 1 }
  }

  var crowd = join_crowd(port, crowd_size, "pulses 0:1\n")
  if is_full { crowd.append([ann, bob]) }
  for student in crowd { student.add(longest_sweep.trim_end().bytes) }
  _ = tasks.sleep(pause)
  for student in crowd {
    told = ask(student, "\nqueue\n", "entry place={queued - 1} ")
    if told.first_items(2) != ["error reason=queue_full", "queue size={queued}"] {
      panic("a long line and `queue` got {told.first_items(2)}")
    }
  }
}

// The room that's left for a crowd doesn't shut out one student's long sweep.
fn check_lone_sweep(port: net.Port) {
  reply = ask(join(port, "bob tulip-42x"), kept_sweep(20), "=")[0]
  if reply != "queued program=1 place=0 steps=160001 duration=16000.1" { panic("Bob got {reply}") }
}

fn main() {
  with_server("32M", check_listings)
  with_server("32M", port => check_long_lines(port, 20, 200ms))
  with_server("32M", port => check_long_lines(port, 62, 3s))
  with_server("32M", check_lone_sweep)
}

// Checks that the fastest programs keep their pace on the built server.
import net
import tasks
import ./support/lab { ask, join, with_server }
import ./support/programs { check_full_range_steps, full_range_sweep, half_range_sweep, steps_in }

// Scans the whole range four times, at the shortest dwell time.
fn check_fastest_sweep(port: net.Port) {
  student = join(port, "fast")
  began = Clock.monotonic()
  lines = ask(student, full_range_sweep(2), "finished")
  elapsed = Clock.monotonic() - began
  if elapsed < 3.2s or elapsed > 10s { panic("a sweep of 3.2 s took {elapsed}") }
  check_full_range_steps(steps_in(lines), cycles: 2)
}

// The longest line of a sweep with a height runs at the shortest dwell time, and keeps its pace.
fn check_longest_staircase(port: net.Port) {
  student = join(port, "fast")
  began = Clock.monotonic()
  steps = steps_in(ask(student, "sweep 50000:5{" 0 5".repeat(16_380)}\n", "finished"))
  elapsed = Clock.monotonic() - began
  if elapsed < 3.276s or elapsed > 10s { panic("a sweep of 3.276 s took {elapsed}") }

  if steps.size != 32_761 { panic("got {steps.size} steps") }
  for i, line in steps {
    if not line.contains(" code={32_768 + 10 * (i % 2)} ") { panic("step {i} is {line}") }
  }
}

// The fastest sweep keeps its pace while other students fetch as fast as they can.
fn check_sweep_during_fetches(port: net.Port) {
  fetchers = List.filled_by(4, i => join(port, "student-{i} daisy-42x"))
  for fetcher in fetchers { _ = ask(fetcher, half_range_sweep(1), "finished") }

  tasks.cancel_when(
    () => check_fastest_sweep(port),
    () => {
      _ = tasks.map_index(fetchers.size, i => {
        fetchers[i].add("fetch {i + 1}\n".repeat(5000).bytes) catch _ {
          panic("a fetcher was dropped")
        }

        var received = List<u8>()
        while Net.read(fetchers[i], edit received, 1 << 20) is :ok(_) { received.clear() }
      })
    },
  )
}

fn main() {
  with_server("1G", check_fastest_sweep)
  with_server("1G", check_longest_staircase)
  with_server("1G", check_sweep_during_fetches)
}

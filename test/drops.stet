// Checks that the built server loses no step of a long sweep to real dropped connections.
import net
import tasks
import ./support/lab { ann_with_key, ask, join, lines_in, with_server }
import ./support/programs { check_twenty_second_steps, steps_in, twenty_second_sweep }

// Returns the whole lines that arrive within this time, or up to `finished`.
fn read_for(student: net.Conn, time: Duration) -> List<Text> {
  var received = List<u8>()
  tasks.limit_waits(time, () => {
    while not received.ends_with("finished program=1\n")
      and Net.read(student, edit received, 64 << 10) is :ok(_) {}
  })

  end = received.find_last('\n') else return []
  lines_in(received[..end])
}

// Ann stays for two seconds at a time, and is away for one. Returns the steps that she collects.
fn collect_between_drops(port: net.Port) -> List<Text> {
  var steps = List<Text>(), request: Text = twenty_second_sweep
  for _ in 0..15 {
    ann = join(port, ann_with_key)
    ann.add(request.bytes)
    lines = read_for(ann, 2s)
    steps += steps_in(lines)
    if lines.last() == "finished program=1" { return steps }

    Net.close(ann)
    _ = tasks.sleep(1s)
    request = "fetch 1 {steps.size}\n"
  }

  panic("the sweep didn't finish")
}

// She ends up with just what Bob gets without a key, and without leaving.
fn check_dropped_connections(port: net.Port) {
  steps = collect_between_drops(port)
  check_twenty_second_steps(steps)

  live = steps_in(ask(join(port, "bob"), twenty_second_sweep, "finished"))
  if live.map(line => line.replace("program=2", "program=1")) != steps {
    panic("Bob's steps differ")
  }
}

fn main() { with_server("1G", check_dropped_connections) }

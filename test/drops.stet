// Checks that the built server loses no step of a long sweep to real dropped connections.
import net
import tasks
import ./support/lab {
  ann_with_key, ask, join, last_of_long_sweep, long_sweep, steps_in, with_server,
}

// Returns the whole lines that arrive within this time, or up to `finished`.
fn read_for(student: net.Conn, time: Duration) -> List<Text> {
  var received = List<u8>()
  tasks.limit_waits(time, () => {
    while not received.ends_with("finished program=1\n")
      and Net.read(student, edit received, 64 << 10) is :ok(_) {}
  })

  end = received.find_last('\n') else return []
  received[..end].utf8_lossy().lines().map(line => Text(line))
}

// Ann stays for two seconds at a time, and is away for one. Returns the steps that she collects.
fn collect_between_drops(port: net.Port) -> List<Text> {
  var steps = List<Text>(), request: Text = long_sweep
  for _ in 0..15 {
    ann = join(port, ann_with_key)
    ann.add(request.bytes)
    lines = read_for(ann, 2s)
    steps += steps_in(lines)
    if lines.last() == "finished program=1" { return steps }

    Net.close(ann)
    _ = tasks.sleep(1s)
    request = "fetch 1 {steps.size}\n"
  }

  panic("the sweep didn't finish")
}

// She ends up with just what Bob gets without a key, and without leaving.
fn check_dropped_connections(port: net.Port) {
  steps = collect_between_drops(port)
  if steps.size != 200_001 or steps.last() != last_of_long_sweep {
    panic("Ann collected {steps.size} steps")
  }

  live = steps_in(ask(join(port, "bob"), long_sweep, "finished"))
  if live.map(line => line.replace("program=2", "program=1")) != steps {
    panic("Bob's steps differ")
  }
}

fn main() { with_server("1G", check_dropped_connections) }

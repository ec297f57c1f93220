// A student who reads slowly misses nothing, and one who stops doesn't hold the cell for long.
import runtime
import server/scenarios { checkpoint, wait }
import /src/main { with_server }
import ./helpers {
  Seconds, Socket, ann_key, expect_full_range_steps, join, reconnect, run_large_sweep, send,
  send_until, send_without_reading, whole_steps, without_steps,
}

with scenarios

// It has 80,001 steps, and takes 8 seconds.
const fast_sweep = "sweep 5000" + " -2000 2000".repeat(5) + "\n"

type Gaps = List<Seconds> where it.size <= 4

// A slow reader looks like this too, since their system only reports progress in large steps.
test "a student who reads nothing for nine minutes gets every step" {
  set_time_limit(120s)
  key: Str? = each(none, ann_key)
  with_server(() => {
    join("ann", key)
    var told = send_without_reading("ann", fast_sweep)
    wait(9m)
    told.add(send_until("ann", "", "finished"))
    expect told.ends_with("finished program=1\n")
    steps = whole_steps(told)
    expect steps.size == 80_001
    expect_full_range_steps(steps)
  })
}

// Ann takes one connection's worth after each gap. Her commands may be held up all the while, and
// the last of them arrives in two parts.
test "a student misses nothing, if each sign of reading is within ten minutes of the last" (
  has_key: Bool,
  is_memory_short: Bool,
  gaps: Gaps,
) {
  set_time_limit(120s)
  with_server(() => {
    var ann = Socket.join("ann", if has_key { ann_key } else { none })
    ann.write("sweep 1000 -1000 1000\n")
    wait(4100ms)
    runtime.simulate_memory_shortage(is_memory_short)
    ann.write("abort 9\n".repeat(600) + "resu")
    wait(100ms)
    ann.write("lts\n")
    for gap in gaps {
      wait(1s * gap)
      ann.read_some()
    }

    expect not ann.told.contains("finished")
    ann.read_until("results size=")
    steps = whole_steps(ann.told)
    expect steps.size == 8001
    for i, line in steps { expect line.contains(" code={34_768 - (i - 4000).abs()} ") }
    expect ann.told.count("no_such_program") == 600
  })
}

test "a kept program runs on, and its lines wait, while memory is short and its owner isn't reading" {
  with_server(() => {
    join("ann", ann_key)
    join("bo")
    var told = send("ann", "sweep 1000 -2000 2000\n", 100ms)
    runtime.simulate_memory_shortage(true)
    wait(10s)
    told.add(send_until("ann", "", "finished"))
    runtime.simulate_memory_shortage(false)

    expect told.count("\nstep ") == 16_001
    expect told == send_until("bo", "sweep 1000 -2000 2000\n", "finished").replace("m=2", "m=1")
  })
}

test "unread replies don't get a program aborted, even when memory is short" {
  with_server(() => {
    join("ann")
    _ = send("ann", "pulses 0:20000 0:20000\n")
    var told = send_without_reading("ann", "abort 9\n".repeat(8000))
    wait(1s)
    runtime.simulate_memory_shortage(true)
    wait(45s)
    told.add(send_until("ann", "", "finished"))
    expect without_steps(told)
      == "error reason=no_such_program\n".repeat(8000) + "finished program=1\n"
  })
}

test "a program without a key is aborted 100,000 steps ahead of its owner, who gets them all" {
  set_time_limit(120s)
  with_server(() => {
    var ann = Socket.join("ann")
    join("bob")
    var told = ann.ask("sweep 5000{" -2000 2000".repeat(12)}\n", "queued")
    expect send_until("bob", "pulses 0:1\n", "finished").ends_with("finished program=2\n")

    told.add(ann.ask("", "aborted"))
    ending = "aborted program=1 reason=not_reading\n"
    expect told.ends_with(ending)
    expect without_steps(told)
      == "queued program=1 place=0 steps=192001 duration=19200.1\nstarted program=1\n" + ending
    steps = whole_steps(told)
    expect steps.size >= 100_000
    expect_full_range_steps(steps)
    expect ann.ask("queue\n", "queue ") == "queue size=0\n"
  })
}

test "a student who reads nothing for ten minutes is disconnected, and gives up the cell" {
  with_server(() => {
    join("ann")
    join("bo")
    _ = send("ann", "sweep 100{" -2000 2000".repeat(2)}\npulses 0:3600000\n", 1ms)
    since = checkpoint()
    expect send("bo", "pulses 0:1\n") == "queued program=3 place=2 steps=1 duration=1\n"

    // It takes a few seconds to fill Ann's connection, and her pulse would last for an hour.
    _ = send_until("bo", "", "finished program=3", 11m)
    expect 600_000 <= checkpoint().at - since.at < 615_000
    expect since.was_logged(`aborted student="ann" program=2 reason="disconnected"`)
  })
}

test "a student with a key who reads nothing for ten minutes is disconnected, and loses nothing" {
  with_server(() => {
    lines = run_large_sweep()
    var told = send_without_reading("ann", "fetch 1\n")
    wait(595s)
    told.add(send_until("ann", "", "finished"))
    expect told == "fetching program=1 after=0\n{lines}"

    _ = send_without_reading("ann", "fetch 1\n")
    wait(605s)
    expect not send("ann", "").contains("finished")
    reconnect("ann", ann_key)
    expect send_until("ann", "fetch 1\n", "finished") == told
  })
}

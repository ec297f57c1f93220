// An abort frees the cell, however short memory is and whether or not its owner is reading.
import runtime
import server/scenarios { checkpoint, wait }
import /src/main { with_server }
import ./helpers {
  Seconds, Socket, ann_key, expect_full_range_steps, join, run_large_sweep, send, send_until,
  send_without_reading, whole_steps, without_steps,
}

with scenarios

// A command, and its reply while Ann's program 2 and Bo's program 3 are in the queue.
table Aside | line: Str      | reply: Str {
  listing   | "queue"        | "queue size=2"
  stranger  | "abort 3"      | "error reason=not_yours"
  unknown   | "fetch 9"      | "error reason=no_such_program"
  refusal   | "pulses 0.2:1" | "refused segment=1 reason=off_grid potential=0.2 nearest=0"
  typo      | "swoop"        | "error reason=unknown_command"
}

// Their replies come to fewer than 300 lines.
type Asides = List<Aside> where it.size <= 90

test "an abort frees the cell at once, even in the middle of a long step" {
  with_server(() => {
    join("ann")
    join("bo")
    _ = send("ann", "pulses 100:3600000\n")
    _ = send("bo", "pulses 0:3600000\n")
    since = checkpoint()
    expect send("ann", "abort 1\n") == "aborted program=1 reason=requested\n"
    expect send("bo", "") == "started program=2\n"
    expect since.was_logged(`aborted student="ann" program=1 reason="requested"`)
    expect send("ann", "abort 1\n") == "error reason=no_such_program\n"
  })
}

test "aborting a waiting program leaves the running one alone" {
  with_server(() => {
    join("ann")
    _ = send("ann", "pulses 0:5000\npulses 0:1\n")
    expect send("ann", "abort 2\n") == "aborted program=2 reason=requested\n"
    expect send_until("ann", "", "finished").ends_with("current=0\nfinished program=1\n")
    expect send("ann", "") == ""
  })
}

test "a student can see the queue and abort, however short memory is" {
  size = each(0, 1024)
  with_server(() => {
    join("ann")
    _ = send("ann", "pulses 0:3600000\n")
    runtime.simulate_memory_shortage(true)
    expect send("ann", "pulses 0:1\n") == "error reason=queue_full\n"
    expect send("ann", "queue".pad_end(size) + "\n")
      == "queue size=1\nentry place=0 program=1 owner=ann yours=true duration=3600000\n"
    expect send("ann", "abort 1".pad_end(size) + "\n") == "aborted program=1 reason=requested\n"
  })
}

test "a student who has fallen behind can abort, and misses no step before that" {
  with_server(() => {
    join("ann")
    var told = send("ann", "sweep 1000 -2000 2000\n", 100ms)
    wait(2s)
    told.add(send_until("ann", "abort 1\n", "aborted"))
    expect told.ends_with("aborted program=1 reason=requested\n")

    steps = told.lines().filter(line => line.starts_with("step "))
    expect steps.size > 4000
    for i, line in steps { expect line.contains(" code={28768 + i} ") }
  })
}

test "an abort frees the cell though its owner has no key and has stopped reading" {
  (commands, replies) = each(
    ("", ""),
    (
      "queue\nabort 7\n",
      """
        queue size=2
        entry place=0 program=1 owner=ann yours=true duration=320001
        entry place=1 program=2 owner=bob yours=false duration=1
        error reason=no_such_program

        """,
    ),
  )
  with_server(() => {
    var ann = Socket.join("ann")
    join("bob")
    ann.write("sweep 500{" -2000 2000".repeat(20)}\n")
    ann.read_some()
    expect send("bob", "pulses 0:1\n") == "queued program=2 place=1 steps=1 duration=1\n"
    wait(12s)
    ann.write("{commands}abort 1\n")
    expect send("bob", "") == """
      started program=2
      step program=2 segment=1 time=1 code=32768 potential=0 current=0
      finished program=2

      """

    ending = "aborted program=1 reason=requested\n"
    ann.read_until(ending)
    expect ann.told.ends_with(ending)
    expect without_steps(ann.told)
      == "welcome name=ann compliance=2000 step=0.5 bits=16\n"
        + "queued program=1 place=0 steps=320001 duration=320001\nstarted program=1\n"
        + replies
        + ending
    steps = whole_steps(ann.told)
    expect steps.size > 12_000
    expect_full_range_steps(steps)
    ann.write("queue\n")
    ann.read_until("queue size=0")
  })
}

test "commands take effect while a fetch has filled the connection" {
  with_server(() => {
    lines = run_large_sweep()
    join("bo")
    _ = send("ann", "pulses 0:3600000\n")
    _ = send("bo", "pulses 0:3600000\n")
    runtime.simulate_memory_shortage(each(false, true))

    var told = send_without_reading("ann", "fetch 1\n")
    wait(10s)
    told.add(send_without_reading("ann", "abort 2\n"))
    expect send("bo", "") == "started program=3\n"
    expect not told.contains("finished")

    told.add(send_until("ann", "", "aborted"))
    expect told == "fetching program=1 after=0\n{lines}aborted program=2 reason=requested\n"
  })
}

test "commands take effect and are answered in order, however many steps are unread" (
  has_key: Bool,
  is_memory_short: Bool,
  pause_seconds: Seconds,
  asides: Asides,
) {
  set_time_limit(120s)
  with_server(() => {
    var ann = Socket.join("ann", if has_key { ann_key } else { none })
    join("bo")
    ann.write("sweep 1000 -500 500\npulses 0:3600000\n")
    wait(3s)
    _ = send("bo", "pulses 0:3600000\n")
    wait(1s * pause_seconds)
    runtime.simulate_memory_shortage(is_memory_short)

    ann.write(asides.map(aside => "{aside.line}\n").join("") + "abort 2\n")
    expect send("bo", "") == "started program=3\n"

    ann.read_until("aborted")
    (steps, replies) = ann.told.cut_text("finished program=1\nstarted program=2\n")
    expect whole_steps(steps).size == 4001
    expect (replies else "").lines().filter(line => not line.starts_with("entry "))
      == asides.map(aside => aside.reply) + ["aborted program=2 reason=requested"]
  })
}

test "commands wait once too many replies have piled up behind a fetch, and none is lost" {
  with_server(() => {
    lines = run_large_sweep()
    join("bo")
    _ = send("ann", "pulses 0:3600000\n")
    _ = send("bo", "pulses 0:3600000\n")
    runtime.simulate_memory_shortage(true)

    var told = send_without_reading("ann", "fetch 1\n" + "results\n".repeat(200) + "abort 2\n")
    expect send("bo", "") == ""
    told.add(send_until("ann", "", "aborted"))
    expect told.starts_with("fetching program=1 after=0\n{lines}results size=2\n")
    expect told.count("results size=2\n") == 200
    expect send("bo", "") == "started program=3\n"
  })
}

// Each listing has 18 lines, so the abort comes behind 216,000.
test "commands wait behind 100,000 lines of replies, and go on when those are read" {
  set_time_limit(120s)
  with_server(() => {
    var ann = Socket.join("ann")
    join("bob")
    join("eve")
    _ = ann.ask("pulses 0:3600000\n", "started")
    _ = send("bob", "pulses 0:1\n")
    _ = ann.ask("pulses 0:3600000\n".repeat(15), "queued program=17 ")
    listing = ann.ask("queue\n", "entry place=16 ")
    expect listing.starts_with("queue size=17\n") and listing.count("\nentry ") == 17

    ann.write("queue\n".repeat(12_000) + "abort 1\n")
    wait(5s)
    expect send("eve", "queue\n").starts_with("queue size=17\n")

    ending = "aborted program=1 reason=requested\n"
    expect ann.ask("", ending).starts_with(listing.repeat(12_000) + ending)
    expect send_until("bob", "", "finished").ends_with("finished program=2\n")
  })
}

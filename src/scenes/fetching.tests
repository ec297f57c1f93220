// A student with a key can leave, and collect each step of their programs later.
import runtime
import server/scenarios { checkpoint, close, wait }
import /src/main { with_server }
import ./helpers {
  Socket, ann_key, hello, join, reconnect, run_large_sweep, send, send_until, whole_steps,
}

with scenarios

// A connection that stays for a time, and is then dropped or left to be replaced.
type StayMs = Int where 0 <= it <= 900
data Visit { stay_ms: StayMs, away_ms: StayMs, is_closed: Bool }
type Visits = List<Visit> where it.size <= 6

// A script's way to collect: it counts its whole `step` lines, and asks for the rest. It doesn't
// wait for `welcome` first.
fn resume_after(steps: [Text]) -> Text { hello("ann", ann_key) + "fetch 1 {steps.size}\n" }

test "a student's results list their kept programs, and nobody else's" {
  with_server(() => {
    join("ann", ann_key)
    join("bo")
    expect send("ann", "results\n") == "results size=0\n"
    _ = send("ann", "sweep 100 0 1\npulses 0:1 0:3600000\npulses 0:1\npulses 0:1\n")
    _ = send("bo", "pulses 0:1\n")
    reconnect("ann", ann_key)
    expect send("ann", "abort 3\nresults\n") == """
      aborted program=3 reason=requested
      results size=4
      result program=1 state=finished measured=5 steps=5
      result program=2 state=running measured=1 steps=2
      result program=3 state=aborted measured=0 steps=1
      result program=4 state=waiting measured=0 steps=1

      """
    expect send("bo", "results\n") == "results size=0\n"
  })
}

test "a student can leave, and fetch the steps that they haven't got" {
  with_server(() => {
    join("ann", ann_key)
    expect send_until("ann", "sweep 100 0 1\n", "queued", 1s)
      .starts_with("queued program=1 place=0 steps=5 duration=25\n")
    close("ann")
    wait(1s)
    join("ann", ann_key)
    expect send("ann", "results\nfetch 1 3\nfetch 1 5\nfetch 1 6\nabort 1\n") == """
      results size=1
      result program=1 state=finished measured=5 steps=5
      fetching program=1 after=3
      step program=1 segment=2 time=20 code=32769 potential=0.5 current=0.407227
      step program=1 segment=2 time=25 code=32768 potential=0 current=-0.088204
      finished program=1
      fetching program=1 after=5
      finished program=1
      error reason=bad_argument word=3
      error reason=no_such_program

      """
  })
}

test "a kept program can be fetched before it starts" {
  with_server(() => {
    join("bob")
    join("cy")
    join("ann", ann_key)
    _ = send("bob", "pulses 0:3600000\n")
    expect send("ann", "pulses 250:100 0:100\n").starts_with("queued program=2 ")
    close("ann")
    expect send("cy", "pulses 1:1\nabort 2\n")
      == "queued program=3 place=2 steps=1 duration=1\nerror reason=not_yours\n"

    join("ann", ann_key)
    expect send("ann", "queue\n")
      .contains("entry place=1 program=2 owner=ann yours=true duration=200\n")
    expect send("ann", "forget 2\n") == "error reason=not_ended\n"
    expect send("ann", "fetch 2\n") == "fetching program=2 after=0\n"
    close("bob")
    expect send_until("ann", "", "finished") == """
      started program=2
      step program=2 segment=1 time=100 code=33268 potential=250 current=92.635092
      step program=2 segment=2 time=200 code=32768 potential=0 current=-57.309497
      finished program=2

      """
    expect send_until("cy", "", "finished").starts_with("started program=3\n")
  })
}

test "a program that's aborted while it's being fetched ends once, after its last step" {
  with_server(() => {
    join("ann", ann_key, on: "first")
    _ = send_until("first", "pulses 500:10 0:3600000\n", "step ")
    join("ann", ann_key)
    expect send("first", "") == "bye reason=replaced\n"
    expect send("ann", "results\nfetch 1\nabort 1\nresults\nfetch 1 1\n") == """
      results size=1
      result program=1 state=running measured=1 steps=2
      fetching program=1 after=0
      step program=1 segment=1 time=10 code=33768 potential=500 current=452.442332
      aborted program=1 reason=requested
      results size=1
      result program=1 state=aborted measured=1 steps=2
      fetching program=1 after=1
      aborted program=1 reason=requested

      """
  })
}

test "fetching a program that's being sent starts over, and its later steps come once" {
  with_server(() => {
    join("ann", ann_key)
    _ = send_until("ann", "pulses 0:10 0:5000\n", "step ")
    expect send_until("ann", "fetch 1\n", "finished") == """
      fetching program=1 after=0
      step program=1 segment=1 time=10 code=32768 potential=0 current=0
      step program=1 segment=2 time=5010 code=32768 potential=0 current=0
      finished program=1

      """
  })
}

test "forgetting a program doesn't cut its fetch short" {
  with_server(() => {
    lines = run_large_sweep()
    expect send_until("ann", "fetch 1\nforget 1\nresults\n", "results")
      == "fetching program=1 after=0\n{lines}forgotten program=1\nresults size=0\n"
  })
}

test "the end of a program's week doesn't cut its fetch short" {
  with_server(() => {
    var ann = Socket.join("ann", ann_key)
    (_, live) = ann.ask("sweep 1000 -1000 1000\n", "finished").cut_text("started program=1\n")
    wait(7 * 24h - 4m)

    since = checkpoint()
    ann.write("fetch 1\n")
    wait(8m)
    expect since.was_logged(`dropped student="ann" program=1 reason="expired"`)

    fetched = ann.ask("", "finished")
    expect fetched == "fetching program=1 after=0\n{live else ""}"
    expect whole_steps(fetched).size == 8001 and fetched.ends_with("finished program=1\n")
    expect ann.ask("results\n", "results ") == "results size=0\n"
  })
}

test "a student gets each step once and in order, however often their connection drops" (
  visits: Visits,
  is_memory_short: Bool,
) {
  set_time_limit(120s)
  sweep = "sweep 250 -200 200\n"
  with_server(() => {
    join("ann", ann_key, on: "ann-0")
    var steps = whole_steps(send("ann-0", sweep, 10ms))
    runtime.simulate_memory_shortage(is_memory_short)
    for i, visit in visits {
      if visit.is_closed { close("ann-{i}") }
      wait(1ms * visit.away_ms)
      steps += whole_steps(send("ann-{i + 1}", resume_after(steps), 1ms * visit.stay_ms))
    }

    rest = send_until("last", resume_after(steps), "finished")
    expect rest.ends_with("finished program=1\n")
    steps += whole_steps(rest)

    runtime.simulate_memory_shortage(false)
    join("bob")
    live = send_until("bob", sweep, "finished").replace("program=2", "program=1")
    expect steps.size == 1601 and steps == whole_steps(live)
  })
}

// How much is kept, and for how long.
import runtime
import server/scenarios { checkpoint, close, wait }
import /src/main { with_server }
import ./helpers { ann_key, join, reconnect, send, send_until, small_staircase }

with scenarios

// What `results` says when just these programs are kept, and each has finished its one step.
fn finished_results(first: Int, last: Int) -> Text {
  var lines = "results size={last - first + 1}\n"
  for id in first..=last {
    lines.add("result program={id} state=finished measured=1 steps=1\n")
  }

  lines
}

test "a kept program counts in full until it's dropped, or by its measured steps once aborted" {
  with_server(["--keep-steps", "10"], () => {
    join("ann", ann_key)
    join("bob")
    since = checkpoint()
    _ = send_until("ann", "sweep 100 0 1\n", "finished")
    expect send("ann", "pulses 0:3600000 0:1 0:1 0:1 0:1\n").starts_with("queued program=2 ")
    expect send("ann", "pulses 0:1\npulses 0.3:1\n") == """
      error reason=store_full
      refused segment=1 reason=off_grid potential=0.3 nearest=0.5

      """
    expect since.was_logged(`refused student="ann" reason="store_full"`)
    expect send("bob", "pulses 0:1\n").starts_with("queued program=3 ")

    expect send("ann", "abort 2\n") == "aborted program=2 reason=requested\n"
    expect send_until("ann", "sweep 100 0 1\n", "finished").starts_with("queued program=4 ")
    expect send("ann", "pulses 0:1\n") == "error reason=store_full\n"
    expect send("ann", "forget 1\npulses 0:1\n")
      .starts_with("forgotten program=1\nqueued program=5 ")
  })
}

test "a kept sweep with a height takes room for its own steps, and only its key fetches it" {
  key = "k".repeat(64)
  with_server(["--keep-steps", "10"], () => {
    join("ann", key)
    expect send("ann", "sweep 100 0 10\n") == "error reason=store_full\n"
    expect send_until("ann", "sweep 100:5 0 10\n", "queued", 1s)
      .starts_with("queued program=1 place=0 steps=5 duration=250\n")
    close("ann")
    wait(1s)
    join("ann", "{key[..63]}K", on: "other")
    expect send("other", "fetch 1\n") == "error reason=no_such_program\n"
    join("ann", key)
    expect send("ann", "fetch 1 3\n").lines()
      == ["fetching program=1 after=3"] + small_staircase.lines()[3..]
  })
}

test "there's room for 5,000,000 steps, unless the operator says otherwise" {
  with_server(() => {
    join("ann", ann_key)
    join("bob")
    _ = send("bob", "pulses 0:3600000\n")
    expect send("ann", "sweep 100{" -1000 1000".repeat(625)}\n") == "error reason=store_full\n"
    expect send("ann", "sweep 100{" -1000 1000".repeat(624)} -1000 999.5\n")
      .starts_with("queued program=2 place=1 steps=4999999 ")
    expect send("ann", "pulses 0:1\n").starts_with("queued program=3 ")
    expect send("ann", "pulses 0:1\n") == "error reason=store_full\n"
  })
}

test "with room for no steps, only programs without a key run" {
  with_server(["--keep-steps", "0"], () => {
    join("ann", ann_key)
    join("bob")
    expect send("ann", "pulses 0:1\n") == "error reason=store_full\n"
    expect send("bob", "pulses 0:1\n").starts_with("queued program=1 place=0 steps=1 duration=1\n")
  })
}

test "1,000 programs are kept, whoever's they are, and none is dropped to make room" {
  with_server(() => {
    join("ann", ann_key)
    join("bo", "daisy-7-7")
    _ = send("bo", "pulses 0:3600000\n")
    for id in 2..=1000 {
      expect send("ann", "pulses 0:1\nabort {id}\n").starts_with("queued program={id} ")
    }

    expect send("ann", "pulses 0:1\n") == "error reason=store_full\n"
    expect send("ann", "results\n").starts_with("results size=999\nresult program=2 ")
    expect send("ann", "forget 2\npulses 0:1\n").contains("queued program=1001 ")
    expect send("ann", "results\n").starts_with("results size=999\nresult program=3 ")
  })
}

test "a quota on the queue, or a lack of memory, comes ahead of store_full" {
  with_server(["--keep-steps", "16"], () => {
    join("ann", ann_key)
    expect send("ann", "pulses 0:3600000\n".repeat(17)).ends_with("=too_many_programs\n")
    join("bo", "daisy-7-7")
    expect send("bo", "pulses 0:1\n") == "error reason=store_full\n"

    runtime.simulate_memory_shortage(true)
    expect send("bo", "pulses 0:1\n") == "error reason=queue_full\n"
    runtime.simulate_memory_shortage(false)

    for i in 0..15 {
      join("guest-{i}")
      _ = send("guest-{i}", "pulses 0:1\n".repeat(16))
    }

    expect send("bo", "pulses 0:1\n") == "error reason=queue_full\n"
  })
}

test "results are dropped a week after their program ends" {
  with_server(() => {
    join("ann", ann_key)
    since = checkpoint()
    _ = send("ann", "pulses 0:3600000\n".repeat(16))
    reconnect("ann", ann_key)
    expect send("ann", "pulses 0:3600000\n") == "error reason=too_many_programs\n"
    close("ann")

    // The clock moves in jumps, which have to be short for the first program to end on time.
    wait(2h, jumps: 1000)
    wait(7 * 24h - 90m)
    join("ann", ann_key)
    expect send("ann", "results\n") == finished_results(1, 16)
    close("ann")

    wait(1h)
    expect since.was_logged(`dropped student="ann" program=1 reason="expired"`)
    join("ann", ann_key)
    expect send("ann", "results\n") == finished_results(2, 16)
  })
}

test "an aborted program's week starts at its abort, and ends even during a long step" {
  with_server(() => {
    join("ann", ann_key)
    _ = send("ann", "pulses 0:3600000\npulses 0:604800000\npulses 0:1\nabort 3\n")
    wait(7 * 24h - 1m)
    expect send("ann", "results\n").contains("result program=3 state=aborted ")
    wait(2m)
    expect send("ann", "results\n").starts_with("results size=2\n")
  })
}

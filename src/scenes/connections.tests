// How a connection begins and ends, and how a student's second replaces their first.
import tasks
import server/scenarios { checkpoint, close, wait, write_bytes }
import /src/main { with_server }
import ./helpers {
  Socket, ann_key, hello, join, run_large_sweep, send, send_until, send_without_reading,
}

with scenarios

test "a student is welcomed with the cell's limits" {
  line = each("hello ann\r\n", hello("ann", ann_key))
  with_server(() => {
    expect send("ann", line) == "welcome name=ann compliance=2000 step=0.5 bits=16\n"
  })
}

test "a connection that doesn't begin with hello is closed" {
  with_server(() => {
    reply = write_bytes("ann", each("queue\nhello ann\n", "x".repeat(300)), 1s)
    expect reply.bytes() == "bye reason=expected_hello\n"
    expect reply.is_closed()
  })
}

test "a student who disconnects gives up the cell and their places" {
  with_server(() => {
    join("ann")
    join("bo")
    _ = send("ann", "pulses 100:3600000\npulses 200:3600000\n")
    _ = send("bo", "pulses 0:3600000\n")
    since = checkpoint()
    close("ann")
    expect send("bo", "") == "started program=3\n"
    expect since.was_logged(`aborted student="ann" program=1 reason="disconnected"`)
    expect since.was_logged(`aborted student="ann" program=2 reason="disconnected"`)
  })
}

test "closing only the sending side counts as disconnecting" {
  key: Str? = each(none, ann_key)
  with_server(() => {
    var ann = Socket.join("ann", key)
    join("bob")
    expect ann.ask("pulses 0:3600000\n", "started")
      == "queued program=1 place=0 steps=1 duration=3600000\nstarted program=1\n"
    since = checkpoint()
    ann.close_sending_side()
    ann.expect_closed()

    is_kept = key is not none
    expect since.was_logged(`aborted student="ann" program=1 reason="disconnected"`) == not is_kept
    expect send("bob", "queue\n").starts_with("queue size={if is_kept { 1 } else { 0 }}\n")
  })
}

test "a student's second connection replaces the first, and gets none of its lines" {
  with_server(() => {
    join("ann", ann_key, on: "first")
    _ = send("first", "pulses 0:5000\n")
    join("ann", ann_key, on: "second")
    goodbye = write_bytes("first", "", 1s)
    expect goodbye.bytes() == "bye reason=replaced\n" and goodbye.is_closed()
    expect send("second", "queue\n").starts_with("queue size=1\n")
    wait(1m)
    expect send("second", "queue\n") == "queue size=0\n"
  })
}

test "of a student's connections that come at once, one stays, and none's program is lost" {
  with_server(() => {
    join("bob")
    _ = send("bob", "pulses 0:3600000\n")
    request = hello("ann", ann_key) + "pulses 0:1\n"
    first = simulate(only: [], () => tasks.map_index(3, i => send("ann-{i}", request)))
    told = List.filled_by(3, i => first[i] + send("ann-{i}", ""))
    expect told.count(text => text.ends_with("bye reason=replaced\n")) == 2

    stayed = told.find_where(text => not text.contains("bye ")) else panic("one stayed")
    results = send("ann-{stayed}", "results\n")
    expect results.count("state=waiting") == send("bob", "queue\n").count("owner=ann")
    for line in told.join("").lines().filter(line => line.starts_with("queued ")) {
      expect results.contains("result {line.words().list()[1]} ")
    }
  })
}

test "a connection that's replaced in the middle of a fetch is told so on a line of its own" {
  with_server(() => {
    lines = run_large_sweep()
    var told = send_without_reading("ann", "fetch 1\n")
    wait(1s)
    join("ann", ann_key, on: "second")
    told.add(send_without_reading("ann", "forget 1\n"))
    wait(1s)
    expect send_until("second", "fetch 1\n", "finished") == "fetching program=1 after=0\n{lines}"

    told.add(send_until("ann", "", "bye "))
    expect told.ends_with("\nbye reason=replaced\n") and not told.contains("finished")
  })
}

test "a connection that's replaced while it's full has a minute to read its goodbye" {
  time_before = each(1s, 5m)
  (time_after, is_told) = each((55s, true), (65s, false))
  with_server(() => {
    _ = run_large_sweep()
    _ = send_without_reading("ann", "fetch 1\n")
    wait(time_before)
    join("ann", ann_key, on: "second")
    wait(time_after)
    expect send("ann", "").ends_with("\nbye reason=replaced\n") == is_told
  })
}

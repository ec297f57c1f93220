// Nobody else can get a program's measurements, abort it or forget it.
import server/scenarios { checkpoint, close, wait }
import /src/main { with_server }
import ./helpers { ann_key, hello, join, reconnect, send, send_until }

with scenarios

// Students who have all but one part of Ann's name and key.
const near_anns: List<(Text, Text?)> = [("ann", "tulip-42y"), ("bob", ann_key), ("ann", none)]

// Bo is told exactly the same in every case, down to the current that he measures after Ann.
test "nothing that another student is told depends on a program's potentials" {
  levels = each("0:5000 0:5000", "2000:5000 -2000:5000", "-0.5:5000 1234.5:5000")
  with_server(() => {
    join("ann")
    _ = send("ann", "pulses {levels}\n")
    probes = "queue\nabort 1\npulses 0.2:1\npulses 100:99\n"
    expect send_until("bo", hello("ann") + probes, "finished") == """
      welcome name=ann compliance=2000 step=0.5 bits=16
      queue size=1
      entry place=0 program=1 owner=ann yours=false duration=10000
      error reason=not_yours
      refused segment=1 reason=off_grid potential=0.2 nearest=0
      queued program=2 place=1 steps=1 duration=99
      started program=2
      step program=2 segment=1 time=99 code=32968 potential=100 current=37.420065
      finished program=2

      """
  })
}

test "nobody else can abort a program, even under its owner's name" {
  with_server(() => {
    join("ann")
    _ = send("ann", "pulses 0:5000\n")
    join("ann", on: "impostor")
    expect send("impostor", "abort 1\n") == "error reason=not_yours\n"
    close("impostor")
    expect send_until("ann", "", "finished").ends_with("finished program=1\n")
  })
}

test "a student who reconnects gets nothing from the connection before" {
  with_server(() => {
    join("ann")
    _ = send("ann", "sweep 100 0 2000\npulses 5:1\n", 100ms)
    wait(1s)
    reconnect("ann")
    wait(1m)
    expect send("ann", "queue\n") == "queue size=0\n"
  })
}

test "a program that's sent with a key holds its place, and stays its owner's" {
  with_server(() => {
    join("ann", ann_key)
    _ = send("ann", "pulses 0:3600000\n".repeat(16))
    reconnect("ann", ann_key)
    expect send("ann", "pulses 0:3600000\n") == "error reason=too_many_programs\n"
    expect send("ann", "queue\n").count(" yours=true ") == 16

    (name, key) = each(near_anns)
    join(name, key, on: "other")
    expect send("other", "queue\n").count(" yours=false ") == 16
    expect send("other", "abort 1\n") == "error reason=not_yours\n"
    expect send("ann", "abort 1\n") == "aborted program=1 reason=requested\n"
  })
}

test "only someone with the same name and key can see or forget results, and no key is logged" {
  with_server(() => {
    since = checkpoint()
    join("ann", ann_key)
    _ = send_until("ann", "sweep 100 0 1\n", "finished")
    for i, (name, key) in near_anns {
      join(name, key, on: "other-{i}")
      expect send("other-{i}", "results\nfetch 1\nfetch 1 6\nforget 1\n")
        == "results size=0\n" + "error reason=no_such_program\n".repeat(3)
    }

    expect send("short", hello("ann", "tulip-4")) == "bye reason=expected_hello\n"
    expect send("ann", "forget 1\nfetch 1\nforget 1\n")
      == "forgotten program=1\n" + "error reason=no_such_program\n".repeat(2)
    expect since.was_logged(`dropped student="ann" program=1 reason="forgotten"`)
    expect not since.was_logged("tulip")
  })
}

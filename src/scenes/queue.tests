// Programs run in the order that they were accepted, and everyone can see that order.
import tasks
import server/scenarios { checkpoint }
import /src/main { with_server }
import ./helpers { join, send, send_until }

with scenarios

test "a program waits its turn, and each step lasts for its dwell time" {
  with_server(() => {
    join("ann")
    join("bo")
    began = checkpoint().at
    expect send("ann", "pulses 100:4000 0:6000\n").ends_with("started program=1\n")
    expect send("bo", "pulses 100:99\n") == "queued program=2 place=1 steps=1 duration=99\n"

    expect send_until("ann", "", "step").lines().size == 1
    expect 4000 <= checkpoint().at - began < 4300

    // The current is that of a cell at rest.
    expect send_until("bo", "", "finished") == """
      started program=2
      step program=2 segment=1 time=99 code=32968 potential=100 current=37.420065
      finished program=2

      """
    expect 10_099 <= checkpoint().at - began < 10_400
  })
}

test "everyone can see the queue, and their own place in it" {
  with_server(() => {
    join("ann")
    join("bo")
    expect send("bo", "queue\n") == "queue size=0\n"
    _ = send("ann", "pulses 0:60000\npulses 0:2\n")
    _ = send("bo", "sweep 100 0 500 -500\n")
    expect send("bo", "queue\n") == """
      queue size=3
      entry place=0 program=1 owner=ann yours=false duration=60000
      entry place=1 program=2 owner=ann yours=false duration=2
      entry place=2 program=3 owner=bo yours=true duration=20005

      """

    _ = send("ann", "abort 2\n")
    expect send("bo", "queue\n")
      .ends_with("entry place=1 program=3 owner=bo yours=true duration=20005\n")
  })
}

test "students who submit at once each get a place of their own" {
  with_server(() => {
    for i in 0..3 { join("student-{i}") }
    replies =
      simulate(only: [], () => tasks.map_index(3, i => send("student-{i}", "pulses 0:60000\n")))
    expect replies.sorted() == [
      "queued program=1 place=0 steps=1 duration=60000\nstarted program=1\n",
      "queued program=2 place=1 steps=1 duration=60000\n",
      "queued program=3 place=2 steps=1 duration=60000\n",
    ]
  })
}

test "one student can't fill the queue" {
  with_server(() => {
    join("ann")
    replies = send("ann", "pulses 0:60000\n".repeat(17))
    expect replies.ends_with(
      "queued program=16 place=15 steps=1 duration=60000\nerror reason=too_many_programs\n"
    )
  })
}

// A program that compiles is run step by step, and its owner is sent each measurement.
import server/scenarios { checkpoint }
import /src/main { with_server }
import ./helpers { join, send, send_until, small_staircase }

with scenarios

test "a program's owner gets the current at each step, and nobody else does" {
  rate = each("100", "100:0.5")
  with_server(() => {
    join("ann")
    join("bo")
    since = checkpoint()
    expect send_until("ann", "sweep {rate} 0 1\n", "finished") == """
      queued program=1 place=0 steps=5 duration=25
      started program=1
      step program=1 segment=1 time=5 code=32768 potential=0 current=0
      step program=1 segment=1 time=10 code=32769 potential=0.5 current=0.475621
      step program=1 segment=1 time=15 code=32770 potential=1 current=0.928063
      step program=1 segment=2 time=20 code=32769 potential=0.5 current=0.407227
      step program=1 segment=2 time=25 code=32768 potential=0 current=-0.088204
      finished program=1

      """
    expect send("bo", "") == ""
    expect since.was_logged(`compiled student="ann" steps=5`)
    expect since.was_logged(`finished student="ann" program=1`)
  })
}

test "a sweep moves by the height that it's given" {
  with_server(() => {
    join("ann")
    expect send_until("ann", "sweep 100:5 0 10\n", "finished")
      == "queued program=1 place=0 steps=5 duration=250\nstarted program=1\n" + small_staircase
  })
}

test "a sweep's steps count from its first vertex, and a repeated vertex adds none" {
  with_server(() => {
    join("ann")
    expect send_until("ann", "sweep 300:2 -1.5 2.5 2.5 -3.5\n", "finished") == """
      queued program=1 place=0 steps=7 duration=46.666669
      started program=1
      step program=1 segment=1 time=6.666667 code=32765 potential=-1.5 current=-1.403293
      step program=1 segment=1 time=13.333334 code=32769 potential=0.5 current=0.558174
      step program=1 segment=1 time=20.000001 code=32773 potential=2.5 current=2.393206
      step program=1 segment=3 time=26.666668 code=32769 potential=0.5 current=0.367925
      step program=1 segment=3 time=33.333335 code=32765 potential=-1.5 current=-1.526766
      step program=1 segment=3 time=40.000002 code=32761 potential=-3.5 current=-3.299373
      step program=1 segment=4 time=46.666669 code=32765 potential=-1.5 current=-1.215731
      finished program=1

      """
  })
}

test "a height goes by the operator's step size" {
  with_server(["--step", "0.152588"], () => {
    join("ann")
    told = send_until("ann", "sweep 100:1.52588 0 3.05176\n", "finished")
    expect told.starts_with("queued program=1 place=0 steps=5 duration=76.294\n")
    expect told.words().filter_map(word => word.strip_prefix("code=")?.to_int())
      == [32768, 32778, 32788, 32778, 32768]
    expect send("ann", "sweep 100:5 0 0\n") == "error reason=bad_argument word=2\n"
  })
}

test "a sweep with 5 mV steps can reach 50 V/s" {
  with_server(() => {
    join("ann")
    told = send_until("ann", "sweep 50000:5 -1000 1000\n", "finished")
    expect told.starts_with("queued program=1 place=0 steps=801 duration=80.1\n")
    expect told.count("\nstep ") == 801
    expect told.ends_with(
      "step program=1 segment=2 time=80.1 code=30768 potential=-1000 current=-991.935862\n"
        + "finished program=1\n"
    )
  })
}

test "a sweep with a height keeps to its rate on the clock" {
  height = each(5, 50, 500)
  with_server(() => {
    join("ann")
    began = checkpoint().at
    _ = send_until("ann", "sweep 100:{height} 0 500\n", "finished")

    // There and back takes 10 s, after one step at the first vertex.
    expect 10_000 <= checkpoint().at - began - 10 * height < 10_300
  })
}

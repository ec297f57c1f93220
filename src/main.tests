// The server's options, its start and its shutdown. What students see is tested in scenes/, which
// has a file for each subject.
import server/scenarios { checkpoint, close, run_command, send_sigterm }
import ./scenes/helpers { ann_key, join, send, send_until }

with scenarios

// Runs the real main on a simulated network and clock. It's here because `main` is private.
pub fn with_server(options: [Str] = [], scenario: fn()) {
  scenarios.run(main, settings: ["--listen", "127.0.0.1:8090"] + options, scenario)
}

test "the operator chooses the limits" {
  with_server(["--compliance", "1500.5", "--step", "0.0625", "--bits", "18"], () => {
    expect send("ann", "hello ann\n") == "welcome name=ann compliance=1500.5 step=0.0625 bits=18\n"
  })
}

test "the server doesn't start with limits that make no sense" {
  option = each(
    "--compliance 0",
    "--compliance -5",
    "--step 0",
    "--step 0.0000001",
    "--bits 0",
    "--bits 33",
    "--keep-steps -1",
  )
  scenarios.run(main, autostart: false, () => {
    expect run_command("--listen 127.0.0.1:8090 {option}").exit_code == 2
  })
}

test "a second server can't take the first one's address" {
  with_server(() => {
    expect run_command("--listen 127.0.0.1:8090").exit_code == 1
    join("ann")
  })
}

test "the compiler and the cell both go by the operator's limits" {
  with_server(["--compliance", "100", "--step", "4", "--bits", "8"], () => {
    join("ann")
    expect send("ann", "pulses 104:99\nsweep 100 0 -2\n") == """
      refused segment=1 reason=beyond_compliance potential=104 nearest=100
      refused segment=1 reason=off_grid potential=-2 nearest=0

      """

    // This is the current for 100 mV, which the cell only sees if it reads the code in the same
    // way.
    expect send_until("ann", "pulses 100:99\n", "finished")
      .contains(" code=153 potential=100 current=37.420065\n")
  })
}

test "a shutdown aborts every program at once, and tells the students" {
  with_server(() => {
    join("ann")
    join("bo")
    _ = send("ann", each("pulses 0:3600000\n", "sweep 500 -2000 2000\n"))
    _ = send("bo", "pulses 0:1\n")
    since = checkpoint()
    simulate(only: [], () => send_sigterm())

    expect since.exit_codes() == [0]
    expect checkpoint().at - since.at < 1000
    expect send("ann", "").ends_with("bye reason=shutting_down\n")
    expect send("bo", "") == "bye reason=shutting_down\n"
    expect since.was_logged(`aborted student="ann" program=1`)
    expect since.was_logged(`aborted student="bo" program=2`)
  })
}

test "a shutdown aborts kept programs too, whether or not their owner is connected" {
  with_server(() => {
    join("ann", ann_key)
    _ = send("ann", "pulses 0:3600000\npulses 0:1\n")
    is_connected = each(true, false)
    if not is_connected { close("ann") }
    since = checkpoint()
    simulate(only: [], () => send_sigterm())

    expect since.exit_codes() == [0]
    expect checkpoint().at - since.at < 1000
    if is_connected { expect send("ann", "") == "bye reason=shutting_down\n" }
    for id in 1..=2 {
      expect since.was_logged("aborted student=\"ann\" program={id} reason=\"shutting_down\"")
    }
  })
}

// A line may arrive in pieces and be too long, but its sender may only pause for a minute.
import runtime
import server/scenarios { wait }
import /src/main { with_server }
import ./helpers { join, send, send_until, without_steps }

with scenarios

// A size that's close to a multiple of 64 KiB.
type Multiple = Int where 0 <= it <= 3
type Offset = Int where -9 <= it <= 9
data LineSize { multiple: Multiple, offset: Offset }

fn LineSize.bytes(self) -> Int { @multiple * 65_536 + @offset }

// A size that's close to a limit on a line, or to nothing.
table Landmark | bytes: Int {
  nothing      | 0
  short        | 1024
  long         | 65_536
}

data NearLimit { landmark: Landmark, offset: Offset }

fn NearLimit.bytes(self) -> Int { max(@landmark.bytes + @offset, 0) }

test "measurements keep coming while a command is half typed" {
  with_server(() => {
    join("ann")
    expect send_until("ann", "pulses 0:2000 0:60000\nabo", "step ").ends_with("current=0\n")
    expect send("ann", "rt 1\n") == "aborted program=1 reason=requested\n"
  })
}

test "measurements keep coming while a line that's too long is still arriving" {
  with_server(() => {
    join("ann")
    _ = send("ann", "pulses 0:5000\n")
    expect send("ann", "pulses{" 0:1".repeat(17_000)}") == ""
    expect send_until("ann", "", "finished") == """
      step program=1 segment=1 time=5000 code=32768 potential=0 current=0
      finished program=1

      """
    expect send("ann", "\n") == "error reason=line_too_long\n"
  })
}

// The line ends in a command, which mustn't be obeyed if the line is too long.
test "a line that pauses anywhere holds up no measurement, and gets one reply" (
  size: LineSize,
  pause_at: LineSize,
  has_crlf: Bool,
) {
  command = "abort 9".pad_start(max(size.bytes(), 0))
  line = command + (if has_crlf { "\r\n" } else { "\n" })
  cut = pause_at.bytes().clamp(0, line.size - 1)
  reason = if command.size > 65_536 { "line_too_long" } else { "no_such_program" }
  with_server(() => {
    join("ann")
    _ = send("ann", "pulses 0:5000\n")
    expect send_until("ann", line[..cut], "finished").ends_with("finished program=1\n")
    expect send("ann", line[cut..] + "queue\n") == "error reason={reason}\nqueue size=0\n"
  })
}

test "a line that pauses while memory is short is obeyed just if it's short" (
  size: NearLimit,
  pause_at: NearLimit,
  has_crlf: Bool,
  is_blank: Bool,
) {
  command = (if is_blank { "" } else { "abort 9" }).pad_start(size.bytes())
  line = command + (if has_crlf { "\r\n" } else { "\n" })
  cut = min(pause_at.bytes(), line.size - 1)
  reply = if command.size > 65_536 {
    "error reason=line_too_long\n"
  } else if is_blank {
    ""
  } else if command.size > 1024 {
    "error reason=queue_full\n"
  } else {
    "error reason=no_such_program\n"
  }

  with_server(() => {
    join("ann")
    _ = send("ann", "pulses 0:5000\n")
    runtime.simulate_memory_shortage(true)
    expect send_until("ann", line[..cut], "finished").ends_with("finished program=1\n")
    expect send("ann", line[cut..] + "queue\n") == "{reply}queue size=0\n"
  })
}

test "a student may stay silent, but not before hello or in the middle of a line" {
  with_server(() => {
    runtime.simulate_memory_shortage(each(false, true))
    join("ann")
    join("bo")
    expect send("bo", "sweep 100") == ""
    expect send("stranger", "hel") == ""
    wait(5m)
    expect send("ann", "swoop\n") == "error reason=unknown_command\n"
    expect send("bo", "") == "bye reason=timed_out\n"
    expect send("stranger", "") == "bye reason=timed_out\n"
  })
}

test "each byte of a line gives another minute, and steps that are sent meanwhile don't" {
  with_server(() => {
    join("ann")
    _ = send("ann", "pulses{" 0:10000".repeat(100)}\n")
    runtime.simulate_memory_shortage(each(false, true))
    for piece in ["ab", "or", "t 9\nab"] {
      expect not send("ann", piece).contains("bye ")
      wait(55s)
    }

    expect without_steps(send("ann", "")) == ""
    wait(10s)
    expect without_steps(send("ann", "")) == "bye reason=timed_out\n"
  })
}

test "a student who is timed out while not reading gives up the cell before their goodbye" {
  with_server(() => {
    join("ann")
    join("bo")
    _ = send("ann", "pulses 0:50000\nsweep 500 -2000 2000\nabo")
    _ = send("bo", "pulses 0:3600000\n")
    wait(61s)
    expect send("bo", "") == "started program=3\n"

    told = send_until("ann", "", "bye ")
    expect told.ends_with("\nbye reason=timed_out\n")
  })
}

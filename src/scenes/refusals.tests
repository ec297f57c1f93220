// A program that the cell can't run is refused, and a command that can't be read gets an error.
import server/scenarios { checkpoint }
import /src/main { with_server }
import ./helpers { join, send }

with scenarios

test "a refusal has the first offending segment and the nearest potential, and is logged" {
  with_server(() => {
    join("ann")
    since = checkpoint()
    expect send("ann", "sweep 100 0 500 -500.3 9000\n")
      == "refused segment=2 reason=off_grid potential=-500.3 nearest=-500.5\n"
    expect since.was_logged(`refused student="ann" segment=2 reason="off_grid"`)
    expect send("ann", "pulses 0:1 0:1 2000.5:1\n")
      == "refused segment=3 reason=beyond_compliance potential=2000.5 nearest=2000\n"
    expect send("ann", "pulses 5:0\n")
      == "refused segment=1 reason=too_fast potential=5 nearest=5\n"
    expect send("ann", "pulses 5:1e9\n")
      == "refused segment=1 reason=too_long potential=5 nearest=5\n"
  })
}

test "a converter that ends before the compliance limit is the limit" {
  with_server(["--bits", "8"], () => {
    join("ann")
    expect send("ann", "pulses -64:1 64:1\n")
      == "refused segment=2 reason=beyond_converter potential=64 nearest=63.5\n"
  })
}

test "a sweep with a height is refused for its timing or its vertices" {
  (sweep, refusal) = each(
    ("50001:5 -1000 1000", "segment=1 reason=too_fast potential=1000 nearest=1000"),
    ("0.001:5 0 300", "segment=2 reason=too_long potential=0 nearest=0"),
    ("0.000001:9000000000000 0 0", "segment=1 reason=too_long potential=0 nearest=0"),
    ("100:5 0 2005", "segment=1 reason=beyond_compliance potential=2005 nearest=2000"),
    ("100:5 0.2 500.2", "segment=1 reason=off_grid potential=0.2 nearest=0"),
    ("100:5 0 10 -12", "segment=2 reason=off_height potential=-12 nearest=-10"),
  )
  with_server(() => {
    join("ann")
    expect send("ann", "sweep {sweep}\nqueue\n") == "refused {refusal}\nqueue size=0\n"
  })
}

test "a script's long decimal is refused with the nearest potential, and is logged" {
  with_server(() => {
    join("ann")
    since = checkpoint()
    expect send("ann", "pulses -185:10 -180.00000000000003:10\nqueue\n") == """
      refused segment=2 reason=off_grid potential=-180.00000000000003 nearest=-180
      queue size=0

      """
    expect since.was_logged(`refused student="ann" segment=2 reason="off_grid"`)
    expect send("ann", "pulses -185:10 -180.00000000000000:10\n")
      .starts_with("queued program=1 place=0 steps=2 duration=20\n")
  })
}

test "a long decimal is judged by the same rules as any other potential" {
  with_server(() => {
    join("ann")
    expect send("ann", "sweep 100 0 500 1014.9999999999999\n")
      == "refused segment=2 reason=off_grid potential=1014.9999999999999 nearest=1015\n"
    expect send("ann", "pulses 100.3:1 0.30000000000000004:1\n")
      == "refused segment=1 reason=off_grid potential=100.3 nearest=100.5\n"
    expect send("ann", "sweep 6000 0 100 0.30000000000000004\n")
      == "refused segment=1 reason=too_fast potential=100 nearest=100\n"
    expect send("ann", "pulses 2000.0000001:1\n")
      == "refused segment=1 reason=beyond_compliance potential=2000.0000001 nearest=2000\n"
    expect send("ann", "pulses 5.551115123125783e-14:1\n")
      == "refused segment=1 reason=off_grid potential=5.551115123125783e-14 nearest=0\n"
  })
}

test "a potential's last decimal breaks a tie" {
  (step, level, nearest) = each(
    ("0.5", "0.25", "0"),
    ("0.5", "0.2500000001", "0.5"),
    ("0.000001", "0.0000005", "0"),
    ("0.000001", "0.00000051", "0.000001"),
  )
  with_server(["--step", step], () => {
    join("ann")
    expect send("ann", "pulses {level}:1\n")
      == "refused segment=1 reason=off_grid potential={level} nearest={nearest}\n"
  })
}

test "a mistyped line gets an error, and the connection stays open" {
  with_server(() => {
    join("ann")
    expect send("ann", "swoop\n\nsweep 100\nsweep 100 0 x\n") == """
      error reason=unknown_command
      error reason=missing_argument
      error reason=bad_argument word=4

      """
    expect send("ann", "pulses{" 0:1".repeat(17_000)}\nswoop\n")
      == "error reason=line_too_long\nerror reason=unknown_command\n"
  })
}

test "the first bad word is named, even in a command with a word too many" {
  (line, reason) = each(
    ("abort program 1", "bad_argument word=2"),
    ("forget program 1", "bad_argument word=2"),
    ("fetch program 1 3", "bad_argument word=2"),
    ("fetch 1 x y", "bad_argument word=3"),
    ("fetch 1 -1 2", "bad_argument word=3"),
    ("abort 1 2", "bad_argument word=3"),
    ("fetch 1 2 3", "bad_argument word=4"),
    ("sweep x 0", "missing_argument"),
  )
  with_server(() => {
    join("ann")
    expect send("ann", "{line}\n") == "error reason={reason}\n"
  })
}

test "a long rate or width, or a number that's too large, is an error ahead of any refusal" {
  with_server(() => {
    join("ann")
    expect send("ann", "pulses 0.30000000000000004:1 1:16.666666666666668\n")
      == "error reason=bad_argument word=3\n"
    expect send("ann", "sweep 33.333333333333336 0 1\n") == "error reason=bad_argument word=2\n"
    expect send("ann", "pulses 1e30:1\n") == "error reason=bad_argument word=2\n"
  })
}

test "a bad height is an error ahead of any refusal" {
  with_server(() => {
    join("ann")
    for scan in ["100:0", "100:-5", "100:", ":5", "100:5:5", "100:5.0000001", "100:1.25"] {
      expect send("ann", "sweep {scan} 0 10\n") == "error reason=bad_argument word=2\n"
    }

    expect send("ann", "sweep 100:1.25 0 3000\n") == "error reason=bad_argument word=2\n"
    expect send("ann", "sweep 100:5 0\n") == "error reason=missing_argument\n"
  })
}

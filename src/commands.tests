const usual = Grid { compliance: 2000, step: 0.5, bits: 16 }

fn command(line: [u8]) -> Command { parse(line, usual) }

test "a hello has one plain name" {
  expect parse_hello("hello ann") == ("ann", none)
  expect parse_hello(" hello  Bo_2.b-c ") == ("Bo_2.b-c", none)
  expect parse_hello("hello {"a".repeat(32)}") == ("a".repeat(32), none)

  expect parse_hello("hello {"a".repeat(33)}") is none
  expect parse_hello(each("", "hello", "hello ann lee", "hello a=b", "hello \x1b", "hi ann"))
    is none
}

test "a key is 8 to 64 of the characters that a name allows" {
  key = each("tulip-42", "A_.-".repeat(16))
  expect parse_hello("hello ann {key}") is some((name, some(given)))
    and name == "ann"
    and given == StudentKey.read(key)

  wrong = each("tulip-4", "k".repeat(65), "tulip=42x", "tulipé-42", "tulip-42x more")
  expect parse_hello("hello ann {wrong}") is none
  expect parse_hello("hello a=b {key}") is none
}

test "a sweep has a rate and at least two vertices" {
  expect command("sweep 100 0 500.5 -1e3")
    == :sweep(100, 0.5, [:whole(0), :whole(500.5), :whole(-1000)])
  expect command(each("sweep", "sweep 100", "sweep 100 0")) fails :missing_argument
  expect command("sweep {each("0", "-5", "fast")} 0 1") fails :bad_argument(2)
}

test "a height is written like a rate, and is a whole number of converter steps" {
  expect command("sweep 100:{each("5", "+5", "5.0000000", "0.5e1", "5000E-3")} 0 10")
    == :sweep(100, 5, [:whole(0), :whole(10)])
  expect command("sweep 100:0.5 0 1") == command("sweep 100 0 1")
  expect parse("sweep 100:1.25 0 10", Grid { ..usual, step: 0.25 }) is :sweep(_, 1.25, _)
}

test "a bad height is named ahead of a bad vertex, but not of a missing one" {
  scan = each("100:0.25", "100:1.25", "100:1e13", "100:5e0000", "100:5mV", "100::5", "0:5", ":")
  expect command("sweep {scan} 0 {each("10", "x")}") fails :bad_argument(2)
  expect command("sweep {scan} 0") fails :missing_argument
}

test "a number is never rounded" {
  expect command("sweep 1 0 0.5000000") == :sweep(1, 0.5, [:whole(0), :whole(0.5)])
  expect command("sweep 1 0 0.5000001") is :sweep(_, _, [_, vertex])
    and vertex.text() == "0.5000001"
  expect command("sweep 1 0 {each("1e99", "nan", "1,5", "5mV")}") fails :bad_argument(4)
}

test "a pulse has a level and a width" {
  expect command("pulses 100:50 -0.5:0.25") == :pulses([
    Pulse { level: :whole(100), width: 50 },
    Pulse { level: :whole(-0.5), width: 0.25 },
  ])
  expect command("pulses") fails :missing_argument
  expect command("pulses 1:1 {each("5", "5:", ":5", "5:5:5")}") fails :bad_argument(3)
}

// The numbers are written as the server writes them, so a student can send back a `nearest`.
test "any sweep reads back as it was written" (
  rate: ScanRate,
  first: Millivolts,
  second: Millivolts,
  rest: List<Millivolts>,
) {
  vertices = ([first, second] + rest).map(vertex => Potential.whole(vertex))
  line = "sweep {units.text(MillivoltsPerSecond(rate))} "
    + vertices.map(vertex => vertex.text()).join(" ")
  expect command(line) == :sweep(rate, 0.5, vertices)
}

test "any train reads back as it was written" (
  first: (Millivolts, Milliseconds),
  rest: List<(Millivolts, Milliseconds)>,
) {
  pulses = ([first] + rest).map(((level, width)) => Pulse { level: :whole(level), width })
  words = pulses.map(pulse => "{pulse.level.text()}:{units.text(pulse.width)}")
  expect command("pulses " + words.join(" ")) == :pulses(pulses)
}

test "an abort names one program" {
  expect command("abort 7") == :abort(7)
  expect command("abort") fails :missing_argument
  expect command("abort all") fails :bad_argument(2)
  expect command("abort 7 8") fails :bad_argument(3)
}

test "queue has no arguments" {
  expect command("queue") == :queue
  expect command("queue 1") fails :bad_argument(2)
}

test "results has no arguments" {
  expect command("results") == :results
  expect command("results 1") fails :bad_argument(2)
}

test "a fetch names one program, and may say how many steps to leave out" {
  expect command("fetch 7") == :fetch(7, 0)
  expect command("fetch 7 3") == :fetch(7, 3)
  expect command("fetch") fails :missing_argument
  expect command(each("fetch all", "fetch all x")) fails :bad_argument(2)
  expect command("fetch 7 {each("-1", "1.5", "x", "9".repeat(20))}") fails :bad_argument(3)
  expect command("fetch 7 3 4") fails :bad_argument(4)
}

test "a forget names one program" {
  expect command("forget 7") == :forget(7)
  expect command("forget") fails :missing_argument
  expect command("forget all") fails :bad_argument(2)
  expect command("forget 7 8") fails :bad_argument(3)
}

test "anything else is unknown" {
  expect command(each("hello ann", "SWEEP 1 0 1", "swoop")) fails :unknown_command
  expect command([255, 254]) fails :unknown_command
}

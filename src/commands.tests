import ./units { Millivolts }

test "a hello has one plain name" {
  expect parse_hello("hello ann") == ("ann", none)
  expect parse_hello(" hello  Bo_2.b-c ") == ("Bo_2.b-c", none)
  expect parse_hello("hello {"a".repeat(32)}") == ("a".repeat(32), none)

  expect parse_hello("hello {"a".repeat(33)}") is none
  expect parse_hello(each("", "hello", "hello ann lee", "hello a=b", "hello \x1b", "hi ann"))
    is none
}

test "a key is 8 to 64 of the characters that a name allows" {
  key = each("tulip-42", "A_.-".repeat(16))
  expect parse_hello("hello ann {key}") is some((name, some(given)))
    and name == "ann"
    and given == StudentKey.read(key)

  wrong = each("tulip-4", "k".repeat(65), "tulip=42x", "tulipé-42", "tulip-42x more")
  expect parse_hello("hello ann {wrong}") is none
  expect parse_hello("hello a=b {key}") is none
}

test "a sweep has a rate and at least two vertices" {
  expect parse("sweep 100 0 500.5 -1e3") == :sweep(100, [:whole(0), :whole(500.5), :whole(-1000)])
  expect parse(each("sweep", "sweep 100", "sweep 100 0")) fails :missing_argument
  expect parse("sweep {each("0", "-5", "fast")} 0 1") fails :bad_argument(2)
}

test "a number is never rounded" {
  expect parse("sweep 1 0 0.5000000") == :sweep(1, [:whole(0), :whole(0.5)])
  expect parse("sweep 1 0 0.5000001") is :sweep(_, [_, vertex]) and vertex.text() == "0.5000001"
  expect parse("sweep 1 0 {each("1e99", "nan", "1,5", "5mV")}") fails :bad_argument(4)
}

test "a pulse has a level and a width" {
  expect parse("pulses 100:50 -0.5:0.25") == :pulses([
    Pulse { level: :whole(100), width: 50 },
    Pulse { level: :whole(-0.5), width: 0.25 },
  ])
  expect parse("pulses") fails :missing_argument
  expect parse("pulses 1:1 {each("5", "5:", ":5", "5:5:5")}") fails :bad_argument(3)
}

// The numbers are written as the server writes them, so a student can send back a `nearest`.
test "any sweep reads back as it was written" (
  rate: ScanRate,
  first: Millivolts,
  second: Millivolts,
  rest: List<Millivolts>,
) {
  vertices = ([first, second] + rest).map(vertex => Potential.whole(vertex))
  line = "sweep {units.text(MillivoltsPerSecond(rate))} "
    + vertices.map(vertex => vertex.text()).join(" ")
  expect parse(line) == :sweep(rate, vertices)
}

test "any train reads back as it was written" (
  first: (Millivolts, Milliseconds),
  rest: List<(Millivolts, Milliseconds)>,
) {
  pulses = ([first] + rest).map(((level, width)) => Pulse { level: :whole(level), width })
  words = pulses.map(pulse => "{pulse.level.text()}:{units.text(pulse.width)}")
  expect parse("pulses " + words.join(" ")) == :pulses(pulses)
}

test "an abort names one program" {
  expect parse("abort 7") == :abort(7)
  expect parse("abort") fails :missing_argument
  expect parse("abort all") fails :bad_argument(2)
  expect parse("abort 7 8") fails :bad_argument(3)
}

test "queue has no arguments" {
  expect parse("queue") == :queue
  expect parse("queue 1") fails :bad_argument(2)
}

test "results has no arguments" {
  expect parse("results") == :results
  expect parse("results 1") fails :bad_argument(2)
}

test "a fetch names one program, and may say how many steps to leave out" {
  expect parse("fetch 7") == :fetch(7, 0)
  expect parse("fetch 7 3") == :fetch(7, 3)
  expect parse("fetch") fails :missing_argument
  expect parse(each("fetch all", "fetch all x")) fails :bad_argument(2)
  expect parse("fetch 7 {each("-1", "1.5", "x", "9".repeat(20))}") fails :bad_argument(3)
  expect parse("fetch 7 3 4") fails :bad_argument(4)
}

test "a forget names one program" {
  expect parse("forget 7") == :forget(7)
  expect parse("forget") fails :missing_argument
  expect parse("forget all") fails :bad_argument(2)
  expect parse("forget 7 8") fails :bad_argument(3)
}

test "anything else is unknown" {
  expect parse(each("hello ann", "SWEEP 1 0 1", "swoop")) fails :unknown_command
  expect parse([255, 254]) fails :unknown_command
}

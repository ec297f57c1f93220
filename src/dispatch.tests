// These tests follow a line to its reply, and compare that with exact arithmetic on big integers.
import big { Integer }
import tasks
import ./messages
import ./units { Millivolts }

// The refusal or error that a line gets, or "compiled".
fn verdict(line: Str, grid: Grid) -> Text {
  command = commands.parse(line, grid) catch problem {
    return messages.text(:error(:syntax(problem)))
  }

  _ = request_for(
    command,
    Student { id: :guest(1), name: "ann", connection: 1 },
    grid,
  ) catch refusal {
    return messages.text(:refused(refusal))
  }

  "compiled"
}

// A grid whose allowed potentials are few enough to list. Its step is 1 to 5 nV or 0.25 to 1.25 mV,
// and its compliance limit is a nanovolt past a step, or on one.
type Few = Int where 1 <= it <= 5
data SmallGrid { bits: Few, step: Few, is_coarse: Bool, compliant_steps: Few, is_uneven: Bool }

fn SmallGrid.grid(self) -> Grid {
  step = @step * (if @is_coarse { 250_000 } else { 1 })
  compliance = step * @compliant_steps + (if @is_uneven { 1 } else { 0 })
  Grid { compliance: Millivolts.units(compliance), step: Millivolts.units(step), bits: @bits }
}

// A potential that's on or close to a step, or the midpoint of two, where a verdict can change.
// It's `nudge` away from there in its last decimal. Past 999, an exponent has four digits.
type HalfSteps = Int where -12 <= it <= 12
type Nudge = Int where -60 <= it <= 60

table Precision | places: Size {
  seven         | 7
  eight         | 8
  float         | 17
  wide          | 45
  huge          | 1100
}

type Spelling = written_out | exponent | scientific
data Number { half_steps: HalfSteps, nudge: Nudge?, precision: Precision, spelling: Spelling }

// This many nanovolts, in units of the number's last decimal.
fn Number.scaled(self, nanovolts: Int) -> Integer {
  Integer.from_int(10).pow(@precision.places - 6).mul_int(nanovolts)
}

fn Number.value(self, grid: Grid) -> Integer {
  tenths = Integer.from_int(5 * @half_steps * grid.step.units)
  tenths.mul(Integer.from_int(10).pow(@precision.places - 7)).add_int(@nudge else 0)
}

fn Number.word(self, grid: Grid) -> Text {
  value = @value(grid)
  places = @precision.places
  sign = if value.negative { "-" } else { "" }
  digits = value.abs().decimal()
  match @spelling {
    :written_out => {
      padded = digits.pad_start(places + 1, '0')
      "{sign}{padded[..padded.size - places]}.{padded[padded.size - places..]}"
    }
    :exponent => "{sign}{digits}E-{places}"
    :scientific => "{sign}{digits[..1]}.{digits[1..]}e{digits.size - 1 - places}"
  }
}

// What a refusal has to say after its segment, or none if the potential is allowed.
fn Number.objection(self, grid: Grid) -> Text? {
  value = @value(grid)
  half = 2.pow(grid.bits - 1)
  outputs = List.filled_by(2 * half, code => (code - half) * grid.step.units)
  allowed = outputs.filter(it => it.abs() <= grid.compliance.units)
  if allowed.any(it => @scaled(it) == value) { return none }

  // The first of two that are equally near is the one closer to zero.
  var nearest = 0
  for candidate in allowed.sorted_by(it => it.abs()) {
    distance = @scaled(candidate).sub(value).abs()
    if distance.compare(@scaled(nearest).sub(value).abs()) < 0 { nearest = candidate }
  }

  reason = if value.abs().compare(@scaled(grid.compliance.units)) > 0 {
    "beyond_compliance"
  } else if outputs.all(it => @scaled(it).compare(value) < 0)
      or outputs.all(it => @scaled(it).compare(value) > 0) {
    "beyond_converter"
  } else {
    "off_grid"
  }

  division = value.div_rem_truncated(@scaled(1)) else panic("a nanovolt isn't zero")
  potential = if division.remainder.is_zero() {
    units.text(Millivolts.units(division.quotient.to_int() else panic("it's under 10 mV")))
  } else {
    @word(grid)
  }

  "reason={reason} potential={potential} nearest={units.text(Millivolts.units(nearest))}\n"
}

test "a potential is judged by its exact value, however it's written" (
  small: SmallGrid,
  numbers: [Number; 3],
) {
  grid = small.grid()

  // Each number has a turn at every position, behind ones that are allowed or not.
  for first in 0..numbers.size {
    for zeros in 0..3 {
      words = List.filled(zeros, Text("0")) + numbers[first..].map(number => number.word(grid))
      objections =
        List<Text?>.filled(zeros, none) + numbers[first..].map(number => number.objection(grid))
      train = verdict("pulses " + words.map(word => "{word}:1").join(" "), grid)
      sweep = verdict("sweep 0.001 {words.join(" ")} 0", grid)
      if objections.find_where(it => it is not none) is some(at) {
        objection = objections[at] else panic("it was just found")
        expect train == "refused segment={at + 1} {objection}"
        expect sweep == "refused segment={max(at, 1)} {objection}"
      } else {
        expect train == "compiled" and sweep == "compiled"
      }
    }
  }
}

// A list takes the most room just after it has doubled.
test "a line is compiled within the memory that's set aside for it" {
  (command, word) =
    each(("sweep 1", " 0"), ("sweep 1:5", " 0 5"), ("pulses", " 0:1"), ("sweep 1", " 1e-7"))
  size = each(2060, 33_000, memory.max_line_size)
  line = command + word.repeat((size - command.size) / word.size)
  grid = Grid { compliance: 2000, step: 0.5, bits: 16 }
  limits = tasks.Limits { memory: memory.room_per_byte * line.size }
  expect tasks
    .isolated(limits, () => verdict(line, grid))
    .starts_with(if word == " 1e-7" { "refused " } else { "compiled" })
}

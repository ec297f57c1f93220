const usual = Grid { compliance: 2000, step: 0.5, bits: 16 }

// Every step of a program, as its potential and its dwell time.
fn steps(program: Program) -> List<(Millivolts, Milliseconds)> {
  program.segments.flat_map(
    segment => List.filled_by(
      segment.step_count,
      i => (program.grid.potential(segment.code_at(i)), segment.dwell),
    )
  )
}

fn train(pulses: [(Millivolts, Milliseconds)]) -> Program {
  compile_pulses(usual, pulses.map(((level, width)) => Pulse { level: :whole(level), width }))
}

fn sweep(grid: Grid, rate: ScanRate, vertices: [Millivolts]) -> Program {
  compile_sweep(grid, rate, vertices.map(vertex => Potential.whole(vertex)))
}

test "each pulse is one step, even if it repeats a level" {
  program = train([(100, 50), (100, 0.1), (-2000, 10)])
  expect steps(program) == [(100, 50), (100, 0.1), (-2000, 10)]
  expect program.step_count() == 3
  expect program.duration == 60.1
}

test "a refusal names the first pulse at fault, whatever is wrong with the later ones" {
  expect train([(0, 1), (100.3, 1), (5000, 1)]) fails Refusal {
    segment: 2,
    reason: :potential(:off_grid),
    potential: :whole(100.3),
    nearest: 100.5,
  }

  expect train([(-2000.5, 1), (0.1, 1)]) fails Refusal {
    segment: 1,
    reason: :potential(:beyond_compliance),
    nearest: -2000,
    ..,
  }

  expect train([(5, each(0.099999, 0, -1)), (5000, 1)]) fails Refusal {
    segment: 1,
    reason: :too_fast,
    potential: :whole(5),
    nearest: 5,
  }
}

test "a program may take a week and no longer" {
  expect train([(0, 604_799_999), (0, 1)]).duration == 604_800_000
  expect train([(0, 604_799_999), (0, 1.000001)]) fails Refusal {
    segment: 2,
    reason: :too_long,
    ..,
  }

  expect train([(0, 9_000_000_000_000)]) fails Refusal { segment: 1, reason: :too_long, .. }
}

test "a sweep visits every code on the way, and returns to its start" {
  potentials: List<Millivolts> = [0, 0.5, 1, 0.5, 0, -0.5, 0]
  expect steps(sweep(usual, 100, [0, 1, -0.5])) == potentials.map(it => (it, Milliseconds(5)))
}

test "a vertex that's repeated, or that closes the cycle, adds no step" {
  plain = steps(sweep(usual, 100, [0, 1]))
  expect steps(sweep(usual, 100, [0, 1, 0])) == plain
  expect steps(sweep(usual, 100, [0, 0, 1, 1])) == plain
}

test "a dwell time is rounded to the nanosecond" {
  expect sweep(usual, 30, [0, 1]).segments[0].dwell == 16.666667
}

test "a refusal names the segment that first meets a bad vertex" {
  expect sweep(usual, 100, [0.2, 3000]) fails Refusal {
    segment: 1,
    potential: :whole(0.2),
    nearest: 0,
    ..,
  }

  expect sweep(usual, 100, [0, 3000, 0.2]) fails Refusal { segment: 1, nearest: 2000, .. }
  expect sweep(usual, 100, [0, 500, -0.7]) fails Refusal { segment: 2, nearest: -0.5, .. }
}

test "a sweep can be too fast or too slow" {
  expect sweep(usual, 5000, [0, 1]).duration == 0.5
  expect sweep(usual, each(5001, 9_000_000_000_000), [0, 1]) fails Refusal {
    segment: 1,
    reason: :too_fast,
    ..,
  }

  expect sweep(usual, 0.005, [0, 2000]) fails Refusal { segment: 2, reason: :too_long, .. }
  expect sweep(usual, 0.000001, [-2000, 2000]) fails Refusal { segment: 1, reason: :too_long, .. }
}

type SmallNumber = Int where 1 <= it <= 5
type NearZero = Int where -14 <= it <= 14

// The model lists the allowed potentials, and walks along that list.
test "a sweep agrees with a plain model" (
  bits: SmallNumber,
  step: SmallNumber,
  first: NearZero,
  rest: List<NearZero>,
) {
  half = 2.pow(bits - 1)
  var allowed = List<Int>()
  for n in -half..half {
    if (n * step).abs() <= 12 { allowed.push(n * step) }
  }

  vertices: List<Int> = [first] + rest.map(vertex => Int(vertex))
  grid = Grid { compliance: 12, step: Millivolts(step), bits }
  if vertices.find_where(vertex => not allowed.has(vertex)) is some(at) {
    nearest = allowed.min_by(it => ((it - vertices[at]).abs(), it.abs())) else panic("0 is allowed")
    expect sweep(grid, 1000, vertices.map(it => Millivolts(it))) fails refusal
      and refusal.segment == max(at, 1)
      and refusal.nearest == Millivolts(nearest)
    return
  }

  var now: Int = first, expected: List<Int> = [first]
  for vertex in vertices + [first] {
    while now != vertex {
      now += if now < vertex { step } else { -step }
      expected.push(now)
    }
  }

  program = sweep(grid, 1000, vertices.map(it => Millivolts(it)))
  expect steps(program) == expected.map(it => (Millivolts(it), Milliseconds(step)))
  expect program.step_count() == expected.size
  expect program.duration == Milliseconds(step * expected.size)
}

const usual = Grid { compliance: 2000, step: 0.5, bits: 16 }

// Every step of a program, as its potential and its dwell time.
fn steps(program: Program) -> List<(Millivolts, Milliseconds)> {
  program.segments.flat_map(
    segment => List.filled_by(
      segment.step_count,
      i => (program.grid.potential(segment.code_at(i)), segment.dwell),
    )
  )
}

fn train(pulses: [(Millivolts, Milliseconds)]) -> Program {
  compile_pulses(usual, pulses.map(((level, width)) => Pulse { level: :whole(level), width }))
}

fn sweep(grid: Grid, rate: ScanRate, vertices: [Millivolts]) -> Program {
  staircase(grid, rate, grid.step, vertices)
}

fn staircase(grid: Grid, rate: ScanRate, height: Height, vertices: [Millivolts]) -> Program {
  compile_sweep(grid, rate, height, vertices.map(vertex => Potential.whole(vertex)))
}

test "each pulse is one step, even if it repeats a level" {
  program = train([(100, 50), (100, 0.1), (-2000, 10)])
  expect steps(program) == [(100, 50), (100, 0.1), (-2000, 10)]
  expect program.step_count() == 3
  expect program.duration == 60.1
}

test "a refusal names the first pulse at fault, whatever is wrong with the later ones" {
  expect train([(0, 1), (100.3, 1), (5000, 1)]) fails Refusal {
    segment: 2,
    reason: :potential(:off_grid),
    potential: :whole(100.3),
    nearest: 100.5,
  }

  expect train([(-2000.5, 1), (0.1, 1)]) fails Refusal {
    segment: 1,
    reason: :potential(:beyond_compliance),
    nearest: -2000,
    ..,
  }

  expect train([(5, each(0.099999, 0, -1)), (5000, 1)]) fails Refusal {
    segment: 1,
    reason: :too_fast,
    potential: :whole(5),
    nearest: 5,
  }
}

test "a program may take a week and no longer" {
  expect train([(0, 604_799_999), (0, 1)]).duration == 604_800_000
  expect train([(0, 604_799_999), (0, 1.000001)]) fails Refusal {
    segment: 2,
    reason: :too_long,
    ..,
  }

  expect train([(0, 9_000_000_000_000)]) fails Refusal { segment: 1, reason: :too_long, .. }
}

test "a sweep visits every code on the way, and returns to its start" {
  potentials: List<Millivolts> = [0, 0.5, 1, 0.5, 0, -0.5, 0]
  expect steps(sweep(usual, 100, [0, 1, -0.5])) == potentials.map(it => (it, Milliseconds(5)))
}

test "a vertex that's repeated, or that closes the cycle, adds no step" {
  plain = steps(sweep(usual, 100, [0, 1]))
  expect steps(sweep(usual, 100, [0, 1, 0])) == plain
  expect steps(sweep(usual, 100, [0, 0, 1, 1])) == plain
}

test "a dwell time is rounded to the nanosecond" {
  expect sweep(usual, 30, [0, 1]).segments[0].dwell == 16.666667
}

test "a refusal names the segment that first meets a bad vertex" {
  expect sweep(usual, 100, [0.2, 3000]) fails Refusal {
    segment: 1,
    potential: :whole(0.2),
    nearest: 0,
    ..,
  }

  expect sweep(usual, 100, [0, 3000, 0.2]) fails Refusal { segment: 1, nearest: 2000, .. }
  expect sweep(usual, 100, [0, 500, -0.7]) fails Refusal { segment: 2, nearest: -0.5, .. }
}

test "a sweep can be too fast or too slow" {
  expect sweep(usual, 5000, [0, 1]).duration == 0.5
  expect sweep(usual, each(5001, 9_000_000_000_000), [0, 1]) fails Refusal {
    segment: 1,
    reason: :too_fast,
    ..,
  }

  expect sweep(usual, 0.005, [0, 2000]) fails Refusal { segment: 2, reason: :too_long, .. }
  expect sweep(usual, 0.000001, [-2000, 2000]) fails Refusal { segment: 1, reason: :too_long, .. }
}

test "a sweep with a height counts its steps from the first vertex" {
  potentials: List<Millivolts> = [-1.5, 0.5, 2.5, 0.5, -1.5, -3.5, -1.5]
  expect steps(staircase(usual, 300, 2, [-1.5, 2.5, 2.5, -3.5]))
    == potentials.map(it => (it, Milliseconds(6.666667)))
}

test "a vertex that the steps would pass over is refused, with the nearest that they land on" {
  cases: List<(Height, Millivolts, Millivolts, Millivolts)> = [
    (5, 0, 12, 10),
    (5, 0, -13, -15),
    (5, 0, 2, 0),
    (5, 0, 12.5, 10),  // A tie goes toward 0 mV,
    (5, 20, 12.5, 10),
    (2, -3, 0, -1),  // and then toward the start.
    (2, 3, 0, 1),
    (5, 1, 2000, 1996),  // 2001 is beyond the compliance limit.
    (9_000_000_000_000, -2000, 2000, -2000),
  ]
  for (height, start, vertex, nearest) in cases {
    expect staircase(usual, 100, height, [start, vertex]) fails Refusal {
      segment: 1,
      reason: :off_height,
      potential,
      nearest: suggested,
    }
      and potential == :whole(vertex)
      and suggested == nearest
  }

  expect staircase(Grid { ..usual, bits: 8 }, 100, 4, [0, 63.5]) fails Refusal { nearest: 60, .. }
}

test "a vertex that's off the height comes after its own other faults, and before later ones" {
  expect staircase(usual, 100, 5, [0, 12.2]) fails Refusal {
    segment: 1,
    reason: :potential(:off_grid),
    nearest: 12,
    ..,
  }

  expect staircase(usual, 100, 5, [1, 2005]) fails Refusal {
    segment: 1,
    reason: :potential(:beyond_compliance),
    nearest: 2000,
    ..,
  }

  expect staircase(usual, 100, 5, [0, 10, 12, 3000]) fails Refusal {
    segment: 2,
    reason: :off_height,
    ..,
  }

  expect staircase(usual, each(0.000001, 50_001), 5, [0, 12]) fails Refusal {
    segment: 1,
    reason: :off_height,
    ..,
  }

  expect staircase(usual, 50_001, 5, [0, 10, 12]) fails Refusal {
    segment: 1,
    reason: :too_fast,
    ..,
  }
}

test "a height and a rate may be as large or as small as can be written" {
  finest = Grid { compliance: 2000, step: 0.000001, bits: 32 }
  largest: Millivolts = 9_223_372_036_854.775807
  expect steps(staircase(finest, 9_223_372_036_854.775807, largest, [1, 1])) == [(1, 1000)]
  expect staircase(finest, 0.000001, largest, [1, 1]) fails Refusal {
    segment: 1,
    reason: :too_long,
    ..,
  }

  expect staircase(finest, 0.000001, largest, [-2000, 2000]) fails Refusal {
    segment: 1,
    reason: :off_height,
    nearest: -2000,
    ..,
  }
}

type SmallNumber = Int where 1 <= it <= 5
type NearZero = Int where -14 <= it <= 14

// The model lists the allowed potentials, and walks along that list.
test "a sweep agrees with a plain model" (
  bits: SmallNumber,
  step: SmallNumber,
  first: NearZero,
  rest: List<NearZero>,
) {
  half = 2.pow(bits - 1)
  var allowed = List<Int>()
  for n in -half..half {
    if (n * step).abs() <= 12 { allowed.push(n * step) }
  }

  vertices: List<Int> = [first] + rest.map(vertex => Int(vertex))
  grid = Grid { compliance: 12, step: Millivolts(step), bits }
  if vertices.find_where(vertex => not allowed.has(vertex)) is some(at) {
    nearest = allowed.min_by(it => ((it - vertices[at]).abs(), it.abs())) else panic("0 is allowed")
    expect sweep(grid, 1000, vertices.map(it => Millivolts(it))) fails refusal
      and refusal.segment == max(at, 1)
      and refusal.nearest == Millivolts(nearest)
    return
  }

  var now: Int = first, expected: List<Int> = [first]
  for vertex in vertices + [first] {
    while now != vertex {
      now += if now < vertex { step } else { -step }
      expected.push(now)
    }
  }

  program = sweep(grid, 1000, vertices.map(it => Millivolts(it)))
  expect steps(program) == expected.map(it => (Millivolts(it), Milliseconds(step)))
  expect program.step_count() == expected.size
  expect program.duration == Milliseconds(step * expected.size)
}

// Each vertex is some heights from the first, and may be nudged off them by some converter steps.
type Heights = Int where -3 <= it <= 3
data Turn { heights: Heights, nudge: SmallNumber? }
type Turns = List<Turn> where it.size <= 5

// The model walks from each vertex toward the next, and sees whether it gets there.
test "a sweep with a height agrees with a plain model" (
  step: SmallNumber,
  stride: SmallNumber,
  first_code: Heights,
  turns: Turns,
) {
  grid = Grid { compliance: 60, step: Millivolts(step), bits: 5 }
  allowed = List.filled_by(32, code => (code - 16) * step).filter(it => it.abs() <= 60)
  height = stride * step
  first = first_code * step
  rest = turns.map(turn => first + turn.heights * height + (turn.nudge else 0) * step)
  vertices = ([first] + rest).map(it => Millivolts(it))

  var now = first, expected: List<Int> = [first]
  for i, vertex in rest + [first] {
    while (vertex - now).abs() >= height {
      now += if now < vertex { height } else { -height }
      expected.push(now)
    }

    if now == vertex and allowed.has(vertex) { continue }
    is_off_height = allowed.has(vertex)
    nearest = allowed
        .filter(it => not is_off_height or (it - first) % height == 0)
        .min_by(it => ((it - vertex).abs(), it.abs(), (it - now).abs()))
      else panic("the first vertex is allowed")
    expect staircase(grid, 1000, Millivolts(height), vertices) fails refusal
      and refusal.segment == i + 1
      and (refusal.reason is :off_height) == is_off_height
      and refusal.potential == :whole(Millivolts(vertex))
      and refusal.nearest == Millivolts(nearest)
    return
  }

  program = staircase(grid, 1000, Millivolts(height), vertices)
  expect steps(program) == expected.map(it => (Millivolts(it), Milliseconds(height)))
  expect program.step_count() == expected.size
  expect program.duration == Milliseconds(height * expected.size)
}

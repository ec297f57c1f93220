const usual = Grid { compliance: 2000, step: 0.5, bits: 16 }

// Every step of a program, as its potential and its dwell time.
fn steps(program: Program) -> List<(Millivolts, Milliseconds)> {
  program.segments.flat_map(
    segment => List.filled_by(
      segment.step_count,
      i => (program.grid.potential(segment.code_at(i)), segment.dwell),
    )
  )
}

fn train(pulses: [(Millivolts, Milliseconds)]) -> Program {
  compile_pulses(usual, pulses.map(((level, width)) => Pulse { level, width }))
}

test "each pulse is one step, even if it repeats a level" {
  program = train([(100, 50), (100, 0.1), (-2000, 10)])
  expect steps(program) == [(100, 50), (100, 0.1), (-2000, 10)]
  expect program.step_count() == 3
  expect program.duration == 60.1
}

test "a refusal names the first pulse at fault, whatever is wrong with the later ones" {
  expect train([(0, 1), (100.3, 1), (5000, 1)]) fails Refusal {
    segment: 2,
    reason: :potential(:off_grid),
    potential: 100.3,
    nearest: 100.5,
  }

  expect train([(-2000.5, 1), (0.1, 1)]) fails Refusal {
    segment: 1,
    reason: :potential(:beyond_compliance),
    nearest: -2000,
    ..,
  }

  expect train([(5, each(0.099999, 0, -1)), (5000, 1)]) fails Refusal {
    segment: 1,
    reason: :too_fast,
    potential: 5,
    nearest: 5,
  }
}

test "a program may take a week and no longer" {
  expect train([(0, 604_799_999), (0, 1)]).duration == 604_800_000
  expect train([(0, 604_799_999), (0, 1.000001)]) fails Refusal {
    segment: 2,
    reason: :too_long,
    ..,
  }

  expect train([(0, 9_000_000_000_000)]) fails Refusal { segment: 1, reason: :too_long, .. }
}

// Compiles what a student asks for into DAC codes with dwell times. Only this module can make a
// Program, so its claims hold for everything that reaches the cell.
import ./grid { Code, Fault, Grid }
import ./units { Milliseconds, Millivolts, MillivoltsPerSecond }

// Every step is reported, so this keeps a program to 10,000 lines a second.
const min_dwell: Milliseconds = 0.1

// A week. This is how long one program may keep the cell from everyone else.
const max_duration: Milliseconds = 7 * 24 * 60 * 60 * 1000

// A run of codes that ends at `end`, each one DAC step on from the last, and each held for `dwell`.
// It includes `start` unless the segment before has already applied that. A pulse is a run of one.
pub data Segment { start: Code, end: Code, step_count: Size, dwell: Milliseconds }
  where step_count <= (end - start).abs() + 1

// Returns the code for one of the segment's steps, counting from 0.
pub fn Segment.code_at(self, index: Size) -> Code {
  require index < @step_count
  claim min(@start, @end) <= result <= max(@start, @end)
  claim (@end - result).abs() == @step_count - 1 - index

  steps_left = @step_count - 1 - index
  if @start < @end { @end - steps_left } else { @end + steps_left }
}

pub type Program {
  pub readonly grid: Grid,
  pub readonly segments: List<Segment>,
  pub readonly duration: Milliseconds,
}
  claim every segment in @segments { @grid.allows(segment.start) and @grid.allows(segment.end) }
  // The duration that the queue shows is the time that the steps take, which is at most a week.
  claim @duration.units == @segments.sum(segment => segment.step_count * segment.dwell.units)
  claim 0 <= @duration <= max_duration
  claim every segment in @segments { segment.dwell >= min_dwell }

pub fn Program.step_count(self) -> Int { @segments.sum(segment => segment.step_count) }

pub type Reason = potential(Fault) | too_fast | too_long

pub fn Reason.name(self) -> Text {
  match self {
    :potential(fault) => fault.name
    :too_fast => "too_fast"
    :too_long => "too_long"
  }
}

// `segment` counts from 1. If it's the timing that's at fault, `potential` is where the segment
// ends, and is its own nearest.
pub data Refusal { segment: Int, reason: Reason, potential: Millivolts, nearest: Millivolts }

pub data Pulse { level: Millivolts, width: Milliseconds }

pub fn compile_pulses(grid: Grid, pulses: [Pulse]) -> Program fails Refusal {
  // Each pulse is one step, at exactly its level and for exactly its width.
  claim if succeeds {
    result.grid == grid and result.segments.size == pulses.size and every i, pulse in pulses {
      segment = result.segments[i]
      grid.nanovolts(segment.end) == pulse.level.units
        and segment.step_count == 1
        and segment.dwell == pulse.width
    }
  }

  claim if succeeds {
    result.duration.units == pulses.sum(pulse => pulse.width.units)
  }

  // Nothing that's accepted asks for a potential beyond the compliance limit.
  claim if succeeds {
    every pulse in pulses { -grid.compliance <= pulse.level <= grid.compliance }
  }

  // A refusal is about the pulse that it names, and no level before that one is at fault.
  claim if fails refusal {
    refusal.potential == pulses[refusal.segment - 1].level
      and refusal.nearest == grid.nearest(refusal.potential)
      and every i in 0..refusal.segment - 1 { grid.has(pulses[i].level) }
  }

  compile(grid, pulses.map(pulse => Leg {
    start: pulse.level,
    end: pulse.level,
    includes_start: true,
    dwell: pulse.width,
  }))
}

pub type ScanRate = MillivoltsPerSecond where it > 0

// Segment n runs from the nth vertex to the next, and the last returns to the first vertex. One
// that's already at its vertex has no steps.
pub fn compile_sweep(grid: Grid, rate: ScanRate, vertices: [Millivolts]) -> Program fails Refusal {
  // Each segment covers exactly the distance between its vertices, in a whole number of steps. The
  // first has one more, which applies the starting potential.
  claim if succeeds {
    result.grid == grid and result.segments.size == vertices.size and every i, vertex in vertices {
      segment = result.segments[i]
      next = vertices[(i + 1) % vertices.size]
      moves = segment.step_count - (if i == 0 { 1 } else { 0 })
      grid.nanovolts(segment.start) == vertex.units
        and grid.nanovolts(segment.end) == next.units
        and moves * grid.step.units == (next.units - vertex.units).abs()
        and segment.dwell == dwell_at(grid, rate)
    }
  }

  claim if succeeds {
    step_count = result.segments.sum(segment => segment.step_count)
    result.duration.units == step_count * dwell_at(grid, rate).units
  }

  // Nothing that's accepted asks for a potential beyond the compliance limit.
  claim if succeeds {
    every vertex in vertices { -grid.compliance <= vertex <= grid.compliance }
  }

  // A refusal is about a vertex of the segment that it names, and none before it is at fault.
  claim if fails refusal {
    start = vertices[refusal.segment - 1]
    end = vertices[refusal.segment % vertices.size]
    refusal.potential == (if grid.has(start) { end } else { start })
      and refusal.nearest == grid.nearest(refusal.potential)
      and every i in 0..refusal.segment - 1 { grid.has(vertices[i]) and grid.has(vertices[i + 1]) }
  }

  dwell = dwell_at(grid, rate)
  legs = List.filled_by(vertices.size, i => Leg {
    start: vertices[i],
    end: vertices[(i + 1) % vertices.size],
    includes_start: i == 0,
    dwell,
  })

  compile(grid, legs)
}

// How long one DAC step takes at this rate, to the nearest nanosecond.
fn dwell_at(grid: Grid, rate: ScanRate) -> Milliseconds {
  claim 2 * (result.units * rate.units - grid.step.units * 1_000_000_000).abs() <= rate.units

  Milliseconds.units((grid.step.units * 1_000_000_000 + rate.units / 2) / rate.units)
}

// A segment as it was asked for, before anything has been checked.
data Leg { start: Millivolts, end: Millivolts, includes_start: Bool, dwell: Milliseconds }

spec fn steps_in(grid: Grid, leg: Leg) -> Int {
  (leg.end.units - leg.start.units).abs() / grid.step.units
    + (if leg.includes_start { 1 } else { 0 })
}

spec fn nanoseconds(grid: Grid, legs: [Leg]) -> Int {
  legs.sum(leg => steps_in(grid, leg) * leg.dwell.units)
}

spec fn fits(grid: Grid, leg: Leg, nanoseconds_left: Int) -> Bool {
  grid.has(leg.start)
    and grid.has(leg.end)
    and leg.dwell >= min_dwell
    and steps_in(grid, leg) * leg.dwell.units <= nanoseconds_left
}

spec fn is_acceptable(grid: Grid, legs: [Leg], i: Int) -> Bool {
  0 <= i < legs.size and fits(grid, legs[i], max_duration.units - nanoseconds(grid, legs[..i]))
}

spec fn is_compiled_from(grid: Grid, segment: Segment, leg: Leg) -> Bool {
  grid.nanovolts(segment.start) == leg.start.units
    and grid.nanovolts(segment.end) == leg.end.units
    and segment.step_count
      == (segment.end - segment.start).abs() + (if leg.includes_start { 1 } else { 0 })
    and segment.dwell == leg.dwell
}

fn compile(grid: Grid, legs: [Leg]) -> Program fails Refusal {
  claim if succeeds {
    every i in 0..legs.size { is_acceptable(grid, legs, i) }
  }

  claim if succeeds {
    result.grid == grid
      and result.segments.size == legs.size
      and every i, leg in legs { is_compiled_from(grid, result.segments[i], leg) }
  }

  // A refusal names the first segment that isn't acceptable.
  claim if fails refusal {
    at = refusal.segment - 1
    0 <= at < legs.size
      and not is_acceptable(grid, legs, at)
      and every i in 0..at { is_acceptable(grid, legs, i) }
  }

  // It gives the first of that segment's potentials that's at fault, and the nearest to it.
  claim if fails refusal {
    leg = legs[refusal.segment - 1]
    refusal.potential == (if grid.has(leg.start) { leg.end } else { leg.start })
      and refusal.nearest == grid.nearest(refusal.potential)
  }

  var segments = List<Segment>(), duration: Milliseconds = 0
  for i, leg in legs {
    invariant 0 <= duration <= max_duration and duration.units == nanoseconds(grid, legs[..i])
    invariant duration.units == segments.sum(segment => segment.step_count * segment.dwell.units)
    invariant segments.size == i
    invariant every j in 0..i { is_acceptable(grid, legs, j) }
    invariant every j in 0..i { is_compiled_from(grid, segments[j], legs[j]) }

    segment = compile_leg(grid, leg, i + 1, max_duration - duration)
    duration += segment.dwell * segment.step_count
    segments.push(segment)
  }

  Program { grid, segments, duration }
}

fn compile_leg(grid: Grid, leg: Leg, number: Int, time_left: Milliseconds) -> Segment
    fails Refusal {
  claim succeeds == fits(grid, leg, time_left.units)
  claim if succeeds {
    is_compiled_from(grid, result, leg) and result.step_count == steps_in(grid, leg)
  }

  start = grid.code_for(leg.start) catch fault {
    fail refusal_of(grid, number, :potential(fault), leg.start)
  }

  end = grid.code_for(leg.end) catch fault {
    fail refusal_of(grid, number, :potential(fault), leg.end)
  }

  if leg.dwell < min_dwell { fail refusal_of(grid, number, :too_fast, leg.end) }
  step_count = (end - start).abs() + (if leg.includes_start { 1 } else { 0 })
  if i128(leg.dwell.units) * step_count > time_left.units {
    fail refusal_of(grid, number, :too_long, leg.end)
  }

  Segment { start, end, step_count, dwell: leg.dwell }
}

fn refusal_of(grid: Grid, segment: Int, reason: Reason, potential: Millivolts) -> Refusal {
  Refusal { segment, reason, potential, nearest: grid.nearest(potential) }
}

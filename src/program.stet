// Compiles what a student asks for into DAC codes with dwell times. Only this module can make a
// Program, so its claims hold for everything that reaches the cell.
part proofs/program

import ./grid { Code, Fault, Grid, Height }
import ./potential { Potential }
import ./units { Milliseconds, Millivolts, MillivoltsPerSecond }

// Every step is reported, so this keeps a program to 10,000 lines a second.
const min_dwell: Milliseconds = 0.1

// A week. This is how long one program may keep the cell from everyone else.
const max_duration: Milliseconds = 7 * 24 * 60 * 60 * 1000

// A run of codes that ends at `end`, each `stride` on from the last, and each held for `dwell`. The
// stride is negative on the way down. A pulse is a run of one.
pub data Segment { end: Code, stride: Int, step_count: Size, dwell: Milliseconds }
  where 0 <= end - max(step_count - 1, 0) * stride < 1 << 32

// The code that's this many steps back from the end.
pub spec fn Segment.code_before(self, steps: Int) -> Int { @end - steps * @stride }

// Its first code, or its end if it has no steps.
pub spec fn Segment.first(self) -> Int { @code_before(max(@step_count - 1, 0)) }

// The segment's codes, in order.
pub spec fn Segment.codes(self) -> List<Int> {
  range_list(1 - @step_count, 1).map(offset => @end + offset * @stride)
}

// How long each of them is held, in nanoseconds.
pub spec fn Segment.dwells(self) -> List<Int> { range_list(0, @step_count).map(_ => @dwell.units) }

// Returns the code for one of the segment's steps, counting from 0.
pub fn Segment.code_at(self, index: Size) -> Code {
  require index < @step_count
  claim min(@first(), @end) <= result <= max(@first(), @end)
  claim result == @code_before(@step_count - 1 - index)
  claim result == @codes()[index]

  steps_left = @step_count - 1 - index
  @end - steps_left * @stride
}

pub type Program {
  pub readonly grid: Grid,
  pub readonly segments: List<Segment>,
  pub readonly duration: Milliseconds,
}
  claim every segment in @segments { @grid.allows(segment.first()) and @grid.allows(segment.end) }
  // The duration that the queue shows is the time that the steps take, which is at most a week.
  claim @duration.units == @segments.sum(segment => segment.step_count * segment.dwell.units)
  claim 0 <= @duration <= max_duration
  claim every segment in @segments { segment.dwell >= min_dwell }

// Every code that these segments give the cell, in order.
pub spec fn codes_in(segments: [Segment]) -> List<Int> {
  segments.flat_map(segment => segment.codes())
}

pub spec fn dwells_in(segments: [Segment]) -> List<Int> {
  segments.flat_map(segment => segment.dwells())
}

// The potential of each step, in nanovolts.
spec fn Program.potentials(self) -> List<Int> {
  codes_in(@segments).map(code => @grid.nanovolts(code))
}

pub fn Program.step_count(self) -> Int { @segments.sum(segment => segment.step_count) }

// A vertex is `off_height` if the cell could be given it, but the sweep's steps would pass over it.
pub type Reason = potential(Fault) | off_height | too_fast | too_long

pub fn Reason.name(self) -> Text {
  match self {
    :potential(fault) => fault.name
    :off_height => "off_height"
    :too_fast => "too_fast"
    :too_long => "too_long"
  }
}

// `segment` counts from 1. If it's the timing that's at fault, `potential` is where the segment
// ends, and is its own nearest.
pub data Refusal { segment: Int, reason: Reason, potential: Potential, nearest: Millivolts }

// Whether one potential is a whole number of steps of this height from the other.
spec fn lands_on(start: Potential, height: Height, end: Potential) -> Bool {
  (end.nanovolts() - start.nanovolts()).abs() % height.units == 0
}

// Whether the refusal's reason is true of a segment whose steps do or don't land on its end, that
// has this dwell time, and that would end this far into its program. Times are in nanoseconds. A
// fault in a potential comes before one in the timing.
spec fn is_true_reason(
  grid: Grid,
  refusal: Refusal,
  lands: Bool,
  dwell: Int,
  ends_at: Int,
) -> Bool {
  is_on_grid = grid.has(refusal.potential)
  match refusal.reason {
    :potential(fault) => grid.has_fault(refusal.potential, fault)
    :off_height => is_on_grid and not lands
    :too_fast => is_on_grid and lands and dwell < min_dwell.units
    :too_long => is_on_grid and lands and dwell >= min_dwell.units and ends_at > max_duration.units
  }
}

// Whether the refusal suggests the right potential, for a segment that begins at `start`.
spec fn is_true_nearest(grid: Grid, refusal: Refusal, start: Potential, height: Height) -> Bool {
  if refusal.reason is :off_height {
    grid.is_nearest_landing(
      start.nanovolts(),
      height,
      refusal.potential.nanovolts(),
      refusal.nearest,
    )
  } else {
    refusal.nearest == grid.nearest(refusal.potential)
  }
}

pub data Pulse { level: Potential, width: Milliseconds }

// When pulse i ends, in nanoseconds from the start.
spec fn pulse_ends_at(pulses: [Pulse], i: Int) -> Int {
  require 0 <= i < pulses.size

  pulses[..i + 1].sum(pulse => pulse.width.units)
}

spec fn is_valid_pulse(grid: Grid, pulses: [Pulse], i: Int) -> Bool {
  0 <= i < pulses.size
    and grid.has(pulses[i].level)
    and pulses[i].width >= min_dwell
    and pulse_ends_at(pulses, i) <= max_duration.units
}

pub fn compile_pulses(grid: Grid, pulses: [Pulse]) -> Program fails Refusal {
  // Each pulse is one step, at exactly its level and for exactly its width.
  claim if succeeds {
    result.grid == grid and result.segments.size == pulses.size and every i, pulse in pulses {
      segment = result.segments[i]
      pulse.level.is_exactly(grid.nanovolts(segment.end))
        and segment.step_count == 1
        and segment.dwell == pulse.width
    }
  }

  claim if succeeds {
    result.duration.units == pulses.sum(pulse => pulse.width.units)
  }

  // Nothing that's accepted asks for a potential beyond the compliance limit.
  claim if succeeds {
    every pulse in pulses { pulse.level.is_within(grid.compliance) }
  }

  // A refusal is about the pulse that it names, and suggests the nearest level.
  claim if fails refusal {
    refusal.potential == pulses[refusal.segment - 1].level
      and refusal.nearest == grid.nearest(refusal.potential)
  }

  // A train is accepted if every pulse is valid. If not, the first invalid one is named, and why.
  claim succeeds == every i in 0..pulses.size { is_valid_pulse(grid, pulses, i) }
  claim if fails refusal {
    at = refusal.segment - 1
    not is_valid_pulse(grid, pulses, at)
      and is_true_reason(grid, refusal, true, pulses[at].width.units, pulse_ends_at(pulses, at))
      and every i in 0..at { is_valid_pulse(grid, pulses, i) }
  }

  legs = pulses.map(pulse => Leg {
    start: pulse.level,
    end: pulse.level,
    includes_start: true,
    dwell: pulse.width.units,
  })

  // A pulse is valid just when its leg is acceptable.
  prove every i in 0..pulses.size {
    nanoseconds(grid.step, legs[..i + 1]) == pulse_ends_at(pulses, i)
      and is_acceptable(grid, grid.step, legs, i) == is_valid_pulse(grid, pulses, i)
  }

  compile(grid, grid.step, legs)
}

pub type ScanRate = MillivoltsPerSecond where it > 0

// When a sweep's segment i ends, in nanoseconds from the start. It has taken one step to apply the
// first vertex, and one for each height that it has covered since.
spec fn sweep_ends_at(height: Height, dwell: Int, vertices: [Potential], i: Int) -> Int {
  require 0 <= i < vertices.size

  moves = range_list(0, i + 1).sum(j => moves_from(height, vertices, j))
  (1 + moves) * dwell
}

// How many steps there are from vertex i to the next.
spec fn moves_from(height: Height, vertices: [Potential], i: Int) -> Int {
  if not 0 <= i < vertices.size { return 0 }
  (vertices[(i + 1) % vertices.size].nanovolts() - vertices[i].nanovolts()).abs() / height.units
}

// The potentials on the way from vertex i to the next, in nanovolts, leaving out the one it's at.
spec fn ramp_from(height: Height, vertices: [Potential], i: Int) -> List<Int> {
  if not 0 <= i < vertices.size { return [] }
  from = vertices[i].nanovolts()
  direction = (vertices[(i + 1) % vertices.size].nanovolts() - from).sign()
  range_list(1, moves_from(height, vertices, i) + 1).map(n => from + n * direction * height.units)
}

spec fn is_valid_scan(
  grid: Grid,
  height: Height,
  dwell: Int,
  vertices: [Potential],
  i: Int,
) -> Bool {
  0 <= i < vertices.size
    and grid.has(vertices[i])
    and grid.has(vertices[(i + 1) % vertices.size])
    and lands_on(vertices[i], height, vertices[(i + 1) % vertices.size])
    and dwell >= min_dwell.units
    and sweep_ends_at(height, dwell, vertices, i) <= max_duration.units
}

// Segment n runs from the nth vertex to the next, and the last returns to the first vertex. One
// that's already at its vertex has no steps.
pub fn compile_sweep(grid: Grid, rate: ScanRate, height: Height, vertices: [Potential]) -> Program
    fails Refusal {
  require grid.can_step_by(height)

  // Each segment covers exactly the distance between its vertices, in a whole number of steps. The
  // first has one more, which applies the starting potential.
  claim if succeeds {
    result.grid == grid and result.segments.size == vertices.size and every i, vertex in vertices {
      segment = result.segments[i]
      next = vertices[(i + 1) % vertices.size]
      moves = segment.step_count - (if i == 0 { 1 } else { 0 })
      vertex.is_exactly(grid.nanovolts(segment.code_before(moves)))
        and next.is_exactly(grid.nanovolts(segment.end))
        and moves * height.units == (next.nanovolts() - vertex.nanovolts()).abs()
        and segment.dwell.units == dwell_at(height, rate)
    }
  }

  // Step by step, that's the first vertex, and then one height at a time round the cycle.
  claim if succeeds and vertices.size > 0 {
    ramps = range_list(0, vertices.size).flat_map(i => ramp_from(height, vertices, i))
    result.potentials() == [vertices[0].nanovolts()] + ramps
  } by {
    sweep_follows_ramps(grid, height, vertices, result.segments, vertices.size)
  }

  claim if succeeds {
    step_count = result.segments.sum(segment => segment.step_count)
    result.duration.units == step_count * Int(dwell_at(height, rate))
  }

  // It scans at the rate that was asked for. In the time that any step takes, that rate would move
  // the potential just as far as the step does, to within five parts in a million.
  claim if succeeds {
    every segment in result.segments {
      moved = (segment.stride * grid.step.units).abs() * 1_000_000_000
      asked = segment.dwell.units * rate.units
      segment.stride == 0 or 200_000 * (moved - asked).abs() <= asked
    }
  } by {
    rounding_is_slight(height, rate, Int(dwell_at(height, rate)))
  }

  // Steps of one DAC step land on every vertex that's on the grid.
  claim if fails refusal { height != grid.step or refusal.reason is not :off_height } by {
    prove every i in 0..vertices.size {
      next = vertices[(i + 1) % vertices.size]
      if height == grid.step and grid.has(vertices[i]) and grid.has(next) {
        lands_on(vertices[i], height, next)
      }
    } by {
      single_steps_land(grid, vertices[i], vertices[(i + 1) % vertices.size])
    }
  }

  // Nothing that's accepted asks for a potential beyond the compliance limit.
  claim if succeeds {
    every vertex in vertices { vertex.is_within(grid.compliance) }
  }

  // A refusal is about a vertex of the segment that it names, and suggests the nearest.
  claim if fails refusal {
    start = vertices[refusal.segment - 1]
    end = vertices[refusal.segment % vertices.size]
    refusal.potential == (if grid.has(start) { end } else { start })
      and is_true_nearest(grid, refusal, start, height)
  }

  // A sweep is accepted if every segment is valid. If not, the first invalid one is named, and why.
  spec step_time = Int(dwell_at(height, rate))
  claim succeeds
    == every i in 0..vertices.size { is_valid_scan(grid, height, step_time, vertices, i) }
  claim if fails refusal {
    at = refusal.segment - 1
    lands = lands_on(vertices[at], height, vertices[(at + 1) % vertices.size])
    not is_valid_scan(grid, height, step_time, vertices, at)
      and is_true_reason(
        grid,
        refusal,
        lands,
        step_time,
        sweep_ends_at(height, step_time, vertices, at),
      )
      and every i in 0..at { is_valid_scan(grid, height, step_time, vertices, i) }
  }

  dwell = dwell_at(height, rate)
  legs = List.filled_by(vertices.size, i => Leg {
    start: vertices[i],
    end: vertices[(i + 1) % vertices.size],
    includes_start: i == 0,
    dwell,
  })

  // A segment is valid just when its leg is acceptable.
  prove every i in 0..vertices.size {
    nanoseconds(height, legs[..i + 1]) == sweep_ends_at(height, step_time, vertices, i)
      and is_acceptable(grid, height, legs, i)
        == is_valid_scan(grid, height, step_time, vertices, i)
  }

  compile(grid, height, legs)
}

// How many nanoseconds one step takes at this rate, to the nearest. A tall, slow step can take far
// longer than a Milliseconds holds.
fn dwell_at(height: Height, rate: ScanRate) -> i128 {
  claim 2 * (result * rate.units - height.units * 1_000_000_000).abs() <= rate.units

  (i128(height.units) * 1_000_000_000 + rate.units / 2) / rate.units
}

// A segment as it was asked for, before anything has been checked. `dwell` is in nanoseconds.
data Leg { start: Potential, end: Potential, includes_start: Bool, dwell: i128 }

spec fn steps_in(height: Height, leg: Leg) -> Int {
  (leg.end.nanovolts() - leg.start.nanovolts()).abs() / height.units
    + (if leg.includes_start { 1 } else { 0 })
}

spec fn nanoseconds(height: Height, legs: [Leg]) -> Int {
  legs.sum(leg => steps_in(height, leg) * Int(leg.dwell))
}

spec fn fits(grid: Grid, height: Height, leg: Leg, nanoseconds_left: Int) -> Bool {
  grid.has(leg.start)
    and grid.has(leg.end)
    and lands_on(leg.start, height, leg.end)
    and leg.dwell >= min_dwell.units
    and steps_in(height, leg) * Int(leg.dwell) <= nanoseconds_left
}

spec fn is_acceptable(grid: Grid, height: Height, legs: [Leg], i: Int) -> Bool {
  0 <= i < legs.size
    and fits(grid, height, legs[i], max_duration.units - nanoseconds(height, legs[..i]))
}

spec fn is_compiled_from(grid: Grid, height: Height, segment: Segment, leg: Leg) -> Bool {
  moves = segment.step_count - (if leg.includes_start { 1 } else { 0 })
  leg.start.is_exactly(grid.nanovolts(segment.code_before(moves)))
    and leg.end.is_exactly(grid.nanovolts(segment.end))
    and segment.step_count == steps_in(height, leg)
    and segment.stride * grid.step.units
      == (leg.end.nanovolts() - leg.start.nanovolts()).sign() * height.units
    and segment.dwell.units == leg.dwell
}

fn compile(grid: Grid, height: Height, legs: [Leg]) -> Program fails Refusal {
  proved require grid.can_step_by(height)

  claim if succeeds {
    every i in 0..legs.size { is_acceptable(grid, height, legs, i) }
  }

  claim if succeeds {
    result.grid == grid
      and result.segments.size == legs.size
      and every i, leg in legs { is_compiled_from(grid, height, result.segments[i], leg) }
  }

  // A refusal names the first segment that isn't acceptable.
  claim if fails refusal {
    at = refusal.segment - 1
    0 <= at < legs.size
      and not is_acceptable(grid, height, legs, at)
      and every i in 0..at { is_acceptable(grid, height, legs, i) }
  }

  // It gives the first of that segment's potentials that's at fault, and the nearest to it.
  claim if fails refusal {
    leg = legs[refusal.segment - 1]
    refusal.potential == (if grid.has(leg.start) { leg.end } else { leg.start })
      and is_true_nearest(grid, refusal, leg.start, height)
  }

  claim if fails refusal {
    at = refusal.segment - 1
    lands = lands_on(legs[at].start, height, legs[at].end)
    is_true_reason(grid, refusal, lands, Int(legs[at].dwell), nanoseconds(height, legs[..at + 1]))
  }

  var segments = List<Segment>(), duration: Milliseconds = 0
  for i, leg in legs {
    invariant 0 <= duration <= max_duration and duration.units == nanoseconds(height, legs[..i])

    // There's a segment for each leg so far.
    invariant segments.size == i

    // None of those legs was at fault, so a refusal names the first that is.
    invariant every j in 0..i { is_acceptable(grid, height, legs, j) }

    // Each segment so far comes from the leg at the same position.
    invariant every j in 0..i { is_compiled_from(grid, height, segments[j], legs[j]) }

    segment = compile_leg(grid, height, leg, i + 1, max_duration - duration)
    duration += segment.dwell * segment.step_count
    segments.push(segment)
  }

  Program { grid, segments, duration }
}

fn compile_leg(
  grid: Grid,
  height: Height,
  leg: Leg,
  number: Int,
  time_left: Milliseconds,
) -> Segment fails Refusal {
  proved require grid.can_step_by(height)
  claim succeeds == fits(grid, height, leg, time_left.units)
  claim if succeeds { is_compiled_from(grid, height, result, leg) }

  start = grid.code_for(leg.start) catch fault {
    fail refusal_of(grid, number, :potential(fault), leg.start)
  }

  end = grid.code_for(leg.end) catch fault {
    fail refusal_of(grid, number, :potential(fault), leg.end)
  }

  distance = (grid.potential(end) - grid.potential(start)).units
  if distance.abs() % height.units != 0 {
    nearest = grid.nearest_landing(start, height, end)
    fail Refusal { segment: number, reason: :off_height, potential: leg.end, nearest }
  }

  if leg.dwell < min_dwell.units { fail refusal_of(grid, number, :too_fast, leg.end) }
  step_count = distance.abs() / height.units + (if leg.includes_start { 1 } else { 0 })
  if leg.dwell * step_count > time_left.units { fail refusal_of(grid, number, :too_long, leg.end) }

  stride = distance.sign() * (height.units / grid.step.units)
  Segment { end, stride, step_count, dwell: Milliseconds.units(Int(leg.dwell)) }
}

fn refusal_of(grid: Grid, segment: Int, reason: Reason, potential: Potential) -> Refusal {
  Refusal { segment, reason, potential, nearest: grid.nearest(potential) }
}

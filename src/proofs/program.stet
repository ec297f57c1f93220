// Lemmas for the claims about a sweep.
part of program

spec fn is_scan_of(
  grid: Grid,
  height: Height,
  vertices: [Potential],
  i: Int,
  segment: Segment,
) -> Bool {
  if not 0 <= i < vertices.size { return false }
  from = vertices[i].nanovolts()
  to = vertices[(i + 1) % vertices.size].nanovolts()
  moves = moves_from(height, vertices, i)
  grid.nanovolts(segment.code_before(moves)) == from
    and segment.stride * grid.step.units == (to - from).sign() * height.units
    and segment.step_count == moves + (if i == 0 { 1 } else { 0 })
}

proof fn segment_follows_ramp(
  grid: Grid,
  height: Height,
  vertices: [Potential],
  i: Int,
  segment: Segment,
) {
  require is_scan_of(grid, height, vertices, i, segment)
  claim segment.codes().map(code => grid.nanovolts(code))
    == (if i == 0 { [vertices[0].nanovolts()] } else { [] }) + ramp_from(height, vertices, i)
}

// The first `count` segments give the first vertex, and then the first `count` ramps.
proof fn sweep_follows_ramps(
  grid: Grid,
  height: Height,
  vertices: [Potential],
  segments: [Segment],
  count: Int,
) {
  require 1 <= count <= vertices.size == segments.size
  require every i, segment in segments { is_scan_of(grid, height, vertices, i, segment) }
  claim codes_in(segments[..count]).map(code => grid.nanovolts(code))
    == [vertices[0].nanovolts()]
      + range_list(0, count).flat_map(i => ramp_from(height, vertices, i))

  if count > 1 {
    sweep_follows_ramps(grid, height, vertices, segments, count - 1)
  }

  segment_follows_ramp(grid, height, vertices, count - 1, segments[count - 1])
}

// A dwell time is rounded by half a nanosecond at most, and none is under 100,000 nanoseconds.
proof fn rounding_is_slight(height: Height, rate: ScanRate, dwell: Int) {
  spec error = (height.units * 1_000_000_000 - dwell * rate.units).abs()

  require 2 * error <= rate.units

  claim if dwell >= min_dwell.units { 200_000 * error <= dwell * rate.units }
}

proof fn single_steps_land(grid: Grid, start: Potential, end: Potential) {
  claim if grid.has(start) and grid.has(end) { lands_on(start, grid.step, end) }
}

// The grid's claims count in quarter nanovolts. These carry them over to a potential's exact value,
// which is n / d nanovolts.
part of grid

// No allowed potential is nearer than the one that's suggested, and a tie goes toward 0 mV.
pub proof fn nearest_is_exact(grid: Grid, potential: Potential, n: Int, d: Int, code: Int) {
  require potential.stands_for(n, d), grid.allows(code)

  spec suggested = grid.nearest(potential).units
  spec other = grid.nanovolts(code)

  claim (suggested * d - n).abs() <= (other * d - n).abs()
  claim if (suggested * d - n).abs() == (other * d - n).abs() { suggested.abs() <= other.abs() }

  same_order(potential, n, d, suggested, other)
}

// The reason for a refusal is true.
pub proof fn fault_is_exact(
  grid: Grid,
  potential: Potential,
  n: Int,
  d: Int,
  fault: Fault,
  code: Int,
) {
  require potential.stands_for(n, d), grid.has_fault(potential, fault)

  spec is_compliant = n.abs() <= grid.compliance.units * d
  spec is_in_range = grid.nanovolts(0) * d <= n <= grid.nanovolts((1 << grid.bits) - 1) * d

  claim match fault {
    :beyond_compliance => not is_compliant
    :beyond_converter => is_compliant and not is_in_range
    :off_grid => is_compliant and is_in_range and grid.nanovolts(code) * d != n
  }

  same_side(potential, n, d, 2 * grid.compliance.units)
  same_side(potential, n, d, -2 * grid.compliance.units)
  same_side(potential, n, d, 2 * grid.nanovolts(0))
  same_side(potential, n, d, 2 * grid.nanovolts((1 << grid.bits) - 1))
  same_side(potential, n, d, 2 * grid.nanovolts(code))
}

// The quarters and the exact value are on the same side of any whole number of half nanovolts.
proof fn same_side(potential: Potential, n: Int, d: Int, halves: Int) {
  require potential.stands_for(n, d)
  claim (Int(potential.quarters()) - 2 * halves).sign() == (2 * n - halves * d).sign()
}

// So they agree on which of two potentials is nearer, since that turns on the midpoint.
proof fn same_order(potential: Potential, n: Int, d: Int, a: Int, b: Int) {
  require potential.stands_for(n, d)
  claim (potential.distance(a) - potential.distance(b)).sign()
    == ((a * d - n).abs() - (b * d - n).abs()).sign()

  same_side(potential, n, d, a + b)
}

// The potentials that the converter can produce, and which of them the cell may be given.
part proofs/grid

import ./potential { Potential }
import ./units { Millivolts }

// These ranges are far wider than any instrument's, and keep the arithmetic within an Int.
pub type Compliance = Millivolts where 0 < it <= 1_000_000
pub type StepSize = Millivolts where 0 < it <= 1_000
pub type Bits = Int where 1 <= it <= 32

// Codes are in offset binary: they run from 0 to 2^bits - 1, and the middle one is 0 mV.
pub type Code = Int where 0 <= it < 1 << 32

pub data Grid { compliance: Compliance, step: StepSize, bits: Bits }

// How far each step of a sweep moves the potential.
pub type Height = Millivolts where it > 0

// Whether the height is a whole number of the converter's steps.
pub fn Grid.can_step_by(self, height: Height) -> Bool { height.units % @step.units == 0 }

// Why a potential can't be given to the cell.
pub type Fault = beyond_compliance | beyond_converter | off_grid

// The potential that a code produces, in nanovolts, which are the units of a Millivolts.
pub spec fn Grid.nanovolts(self, code: Int) -> Int { (code - (1 << (@bits - 1))) * @step.units }

// Whether the converter has this code, and its potential is within the compliance limit.
pub spec fn Grid.allows(self, code: Int) -> Bool {
  0 <= code < 1 << @bits and -@compliance.units <= @nanovolts(code) <= @compliance.units
}

// Whether this potential is a whole number of steps from 0 mV, and the code there is allowed.
pub spec fn Grid.has(self, potential: Potential) -> Bool {
  potential is :whole(value)
    and value.units % @step.units == 0
    and @allows((1 << (@bits - 1)) + value.units / @step.units)
}

// Whether this is a true reason for refusing the potential. The compliance limit comes first.
pub spec fn Grid.has_fault(self, potential: Potential, fault: Fault) -> Bool {
  quarters = potential.quarters()
  is_compliant = quarters.abs() <= 4 * @compliance.units
  is_in_range = 4 * @nanovolts(0) <= quarters <= 4 * @nanovolts((1 << @bits) - 1)
  match fault {
    :beyond_compliance => not is_compliant
    :beyond_converter => is_compliant and not is_in_range
    :off_grid => is_compliant and is_in_range and quarters % (4 * @step.units) != 0
  }
}

fn Grid.zero_code(self) -> Int {
  claim result == 1 << (@bits - 1) and 2 * result == 1 << @bits
  claim 1 <= result <= 1 << 31

  1 << (@bits - 1)
}

pub fn Grid.potential(self, code: Code) -> Millivolts {
  claim result.units == @nanovolts(code)

  @step * (code - @zero_code())
}

// Returns the code that produces exactly this potential.
pub fn Grid.code_for(self, potential: Potential) -> Code fails Fault {
  claim succeeds == @has(potential)
  claim if succeeds { @allows(result) and potential.is_exactly(@nanovolts(result)) }
  claim if succeeds { potential.is_within(@compliance) }
  claim if fails fault { @has_fault(potential, fault) }

  quarters = potential.quarters()
  step = 4 * @step.units
  if quarters.abs() > 4 * @compliance.units { fail :beyond_compliance }
  if quarters < step * -@zero_code() or quarters > step * (@zero_code() - 1) {
    fail :beyond_converter
  }

  :whole(value) = potential else fail :off_grid
  if value.units % @step.units != 0 { fail :off_grid }
  @zero_code() + value.units / @step.units
}

// Returns the allowed potential that's closest to this one. A tie goes toward 0 mV, which is the
// gentler one for the cell.
pub fn Grid.nearest(self, potential: Potential) -> Millivolts {
  claim @has(:whole(result))
  claim every code: Int {
    if @allows(code) {
      potential.distance(result.units) <= potential.distance(@nanovolts(code))
    }
  }

  claim every code: Int {
    is_tie = potential.distance(result.units) == potential.distance(@nanovolts(code))
    if @allows(code) and is_tie { result.units.abs() <= @nanovolts(code).abs() }
  }

  compliant_steps = @compliance.units / @step.units
  lowest = @step * -min(compliant_steps, @zero_code())
  highest = @step * min(compliant_steps, @zero_code() - 1)
  if potential.quarters() <= 4 * lowest.units { return lowest }
  if potential.quarters() >= 4 * highest.units { return highest }

  quarters = Int(potential.quarters())
  step = 4 * @step.units
  excess = quarters % step
  rounding = if 2 * excess.abs() > step { excess.sign() } else { 0 }
  @step * (quarters / step + rounding)
}

// Whether `found` is allowed, steps of this height land on it from `start`, and no other such
// potential is closer to `vertex`, or as close and closer to 0 mV. Those two are in nanovolts.
pub spec fn Grid.is_nearest_landing(
  self,
  start: Int,
  height: Height,
  vertex: Int,
  found: Millivolts,
) -> Bool {
  miss = (found.units - vertex).abs()
  @has(:whole(found)) and (found.units - start) % height.units == 0 and every code: Int {
    other = @nanovolts(code)
    if @allows(code) and (other - start) % height.units == 0 {
      miss < (other - vertex).abs()
        or (miss == (other - vertex).abs() and found.units.abs() <= other.abs())
    }
  }
}

// Of the allowed potentials that steps of this height can land on from `start`, returns the one
// that's closest to `vertex`. A tie goes toward 0 mV, and then toward `start`.
pub fn Grid.nearest_landing(self, start: Code, height: Height, vertex: Code) -> Millivolts {
  proved require @allows(start) and @allows(vertex) and @can_step_by(height)
  claim @is_nearest_landing(@nanovolts(start), height, @nanovolts(vertex), result)

  // The steps pass the vertex between `short` and `past`. Only `past` can be beyond a limit.
  distance = (@potential(vertex) - @potential(start)).units
  shortfall = distance.abs() % height.units
  short = @potential(vertex) - Millivolts.units(shortfall * distance.sign())
  overshoot = height.units - shortfall

  // The steps land on `short`, so they land nowhere else within a height of it.
  prove (short.units - @nanovolts(start)) % height.units == 0
  prove every code: Int {
    gap = (@nanovolts(code) - short.units).abs()
    if (@nanovolts(code) - @nanovolts(start)) % height.units == 0 {
      gap == 0 or gap >= height.units
    }
  }

  if overshoot > shortfall { return short }

  past = short + height * distance.sign()
  is_allowed = @nearest(:whole(past)) == past

  // `past` is on the grid, so if it isn't allowed it's beyond a limit, as is anything further on.
  spec past_code = vertex + distance.sign() * (overshoot / @step.units)
  prove overshoot % @step.units == 0
  prove @nanovolts(past_code) == past.units
  prove every code: Int {
    if @allows(code) and not is_allowed {
      if distance > 0 { @nanovolts(code) < past.units } else { @nanovolts(code) > past.units }
    }
  }

  if is_allowed and (overshoot < shortfall or past.abs() < short.abs()) { past } else { short }
}

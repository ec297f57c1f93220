// The potentials that the converter can produce, and which of them the cell may be given.
import ./units { Millivolts }

// These ranges are far wider than any instrument's, and keep the arithmetic within an Int.
pub type Compliance = Millivolts where 0 < it <= 1_000_000
pub type StepSize = Millivolts where 0 < it <= 1_000
pub type Bits = Int where 1 <= it <= 32

// Codes are in offset binary: they run from 0 to 2^bits - 1, and the middle one is 0 mV.
pub type Code = Int where 0 <= it < 1 << 32

pub data Grid { compliance: Compliance, step: StepSize, bits: Bits }

// Why a potential can't be given to the cell.
pub type Fault = beyond_compliance | beyond_converter | off_grid

// The potential that a code produces, in nanovolts, which are the units of a Millivolts.
pub spec fn Grid.nanovolts(self, code: Int) -> Int { (code - (1 << (@bits - 1))) * @step.units }

// Whether the converter has this code, and its potential is within the compliance limit.
pub spec fn Grid.allows(self, code: Int) -> Bool {
  0 <= code < 1 << @bits and -@compliance.units <= @nanovolts(code) <= @compliance.units
}

// Whether this potential is a whole number of steps from 0 mV, and the code there is allowed.
pub spec fn Grid.has(self, potential: Millivolts) -> Bool {
  potential.units % @step.units == 0 and @allows((1 << (@bits - 1)) + potential.units / @step.units)
}

// Whether this is a true reason for refusing the potential. The compliance limit comes first.
pub spec fn Grid.has_fault(self, potential: Millivolts, fault: Fault) -> Bool {
  is_compliant = potential.units.abs() <= @compliance.units
  is_in_range = @nanovolts(0) <= potential.units <= @nanovolts((1 << @bits) - 1)
  match fault {
    :beyond_compliance => not is_compliant
    :beyond_converter => is_compliant and not is_in_range
    :off_grid => is_compliant and is_in_range and potential.units % @step.units != 0
  }
}

fn Grid.zero_code(self) -> Int {
  claim result == 1 << (@bits - 1) and 2 * result == 1 << @bits
  claim 1 <= result <= 1 << 31

  1 << (@bits - 1)
}

pub fn Grid.potential(self, code: Code) -> Millivolts {
  claim result.units == @nanovolts(code)

  @step * (code - @zero_code())
}

// Returns the code that produces exactly this potential.
pub fn Grid.code_for(self, potential: Millivolts) -> Code fails Fault {
  claim succeeds == @has(potential)
  claim if succeeds { @allows(result) and @nanovolts(result) == potential.units }
  claim if succeeds { -@compliance <= potential <= @compliance }
  claim if fails fault { @has_fault(potential, fault) }

  if potential < -@compliance or potential > @compliance { fail :beyond_compliance }
  if potential < @step * -@zero_code() or potential > @step * (@zero_code() - 1) {
    fail :beyond_converter
  }

  if potential.units % @step.units != 0 { fail :off_grid }
  @zero_code() + potential.units / @step.units
}

// Returns the allowed potential that's closest to this one. A tie goes toward 0 mV, which is the
// gentler one for the cell.
pub fn Grid.nearest(self, potential: Millivolts) -> Millivolts {
  claim @has(result)
  claim every code: Int {
    if @allows(code) {
      (result.units - potential.units).abs() <= (@nanovolts(code) - potential.units).abs()
    }
  }

  claim every code: Int {
    is_tie = (result.units - potential.units).abs() == (@nanovolts(code) - potential.units).abs()
    if @allows(code) and is_tie { result.units.abs() <= @nanovolts(code).abs() }
  }

  compliant_steps = @compliance.units / @step.units
  lowest = @step * -min(compliant_steps, @zero_code())
  highest = @step * min(compliant_steps, @zero_code() - 1)
  if potential <= lowest { return lowest }
  if potential >= highest { return highest }

  excess = potential.units % @step.units
  rounding = if 2 * excess.abs() > @step.units { excess.sign() } else { 0 }
  @step * (potential.units / @step.units + rounding)
}

// The cell, and the simulation that stands in for it.
import ./grid { Code, Grid }
import ./units { Microamps, Milliseconds }

pub port Cell {
  // Closes the circuit, for one program's use.
  connect()

  // Sets the converter's output.
  apply(code: Code)

  // Returns the current once the applied code has been held for `dwell`. The caller does the
  // waiting.
  measure(dwell: Milliseconds) -> Microamps

  // Opens the circuit.
  release()
}

const solution_kilohms = 1.0
const transfer_kilohms = 99.0
const double_layer_microfarads = 100.0

// A Randles circuit, like a lab's dummy cell: the solution's resistance, in series with the double
// layer's capacitance and the charge-transfer resistance in parallel. It goes by the dwell times
// and not by the clock, so a busy server measures the same currents as an idle one.
pub shared type SimulatedCell { grid: Grid, applied_millivolts: F64 = 0, layer_millivolts: F64 = 0 }

pub fn SimulatedCell.new(grid: Grid) -> SimulatedCell { SimulatedCell { grid } }

pub SimulatedCell is Cell {
  // The cell starts at rest, so nobody's results depend on the program before theirs.
  fn connect(edit self) { @layer_millivolts = 0 }

  fn apply(edit self, code: Code) { @applied_millivolts = F64(@grid.potential(code)) }

  fn measure(edit self, dwell: Milliseconds) -> Microamps {
    share = transfer_kilohms / (solution_kilohms + transfer_kilohms)
    time_constant_ms = solution_kilohms * share * double_layer_microfarads
    settled = @applied_millivolts * share
    @layer_millivolts =
      settled + (@layer_millivolts - settled) * (-F64(dwell) / time_constant_ms).exp()

    Microamps.from_float((@applied_millivolts - @layer_millivolts) / solution_kilohms, :half_even)
      else panic("the current is bounded by the grid's potentials")
  }

  fn release(edit self) { @applied_millivolts = 0 }
}

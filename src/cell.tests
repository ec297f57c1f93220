with Cell = SimulatedCell.new(Grid { compliance: 2000, step: 0.5, bits: 16 })

const zero_code = 32768

// Connects the cell, steps to 100 mV, and measures once.
fn step_response(dwell: Milliseconds) -> Microamps {
  Cell.connect()
  Cell.apply(zero_code + 200)
  current = Cell.measure(dwell)
  Cell.release()
  current
}

// By hand, the current is 1 + 99 exp(-t / 99 ms) µA.
test "after a step, the charging current decays to the resistive one" {
  expect step_response(0.1) == 99.90005
  expect step_response(99) == 37.420065
  expect step_response(604_800_000) == 1
}

test "a program doesn't feel the one before it" {
  first = step_response(50)
  expect step_response(50) == first
}

test "stepping back discharges the double layer" {
  Cell.connect()
  Cell.apply(zero_code + 200)
  _ = Cell.measure(10_000)
  Cell.apply(zero_code)
  expect Cell.measure(99) == -36.420065
}

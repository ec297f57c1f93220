const usual = Grid { compliance: 2000, step: 0.5, bits: 16 }

// The limit is between two steps.
const uneven = Grid { compliance: 10, step: 3, bits: 8 }

// The converter runs from -4 mV to 3 mV, so it ends before the compliance limit does.
const narrow = Grid { compliance: 10, step: 1, bits: 3 }

test "a potential on the grid has a code, right up to the limits" {
  expect usual.code_for(:whole(0)) == 32768
  expect usual.code_for(:whole(-0.5)) == 32767
  expect usual.code_for(:whole(2000)) == 36768
  expect usual.code_for(:whole(-2000)) == 28768
  expect narrow.code_for(:whole(-4)) == 0
  expect narrow.code_for(:whole(3)) == 7
}

test "any other potential has a fault" {
  expect usual.code_for(:whole(each(0.25, -0.000001, 1999.999999))) fails :off_grid
  expect usual.code_for(
    :whole(each(2000.000001, -2000.5, 9_000_000_000_000))
  ) fails :beyond_compliance
  expect narrow.code_for(:whole(each(-5, 3.5, 4))) fails :beyond_converter
}

test "the nearest potential is within both limits, and a tie goes toward zero" {
  expect usual.nearest(:whole(500.3)) == 500.5
  expect usual.nearest(:whole(-500.2)) == -500
  expect usual.nearest(:whole(500.25)) == 500
  expect usual.nearest(:whole(-500.75)) == -500.5
  expect usual.nearest(:whole(Millivolts.units(Int.min_value()))) == -2000
  expect uneven.nearest(:whole(11)) == 9
  expect narrow.nearest(:whole(9)) == 3
  expect narrow.nearest(:whole(-9)) == -4
}

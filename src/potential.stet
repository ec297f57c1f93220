// A vertex or a level as a student sent it, which may have any number of decimals.
//
// Every step and limit is a whole number of nanovolts, and every midpoint between two steps is a
// whole number of half nanovolts. So all that matters of the digits past the sixth decimal is
// whether they come to nothing, under half a nanovolt, just half or more.
import decimal { Unbounded }
import ./units { Millivolts }

// A line can have 32,000 potentials, so the rare case is kept behind a pointer.
pub type Potential = whole(Millivolts) | fine(Frozen<Fine>)

// A potential that isn't a whole number of nanovolts, and the word that it was sent as.
pub data Fine { quarters: i128, word: Text } where quarters % 4 != 0

// The value in quarter nanovolts. An even result is exact, and an odd one stands for any value
// between its two neighbors.
pub fn Potential.quarters(self) -> i128 {
  match self {
    :whole(value) => 4 * i128(value.units)
    :fine(fine) => fine.quarters
  }
}

// The value in nanovolts, leaving out any fraction of one.
pub spec fn Potential.nanovolts(self) -> Int { @quarters() / 4 }

// Whether it's just this many nanovolts, with nothing left over.
pub spec fn Potential.is_exactly(self, nanovolts: Int) -> Bool {
  self is :whole(value) and value.units == nanovolts
}

// Whether it's whole, and no further from 0 mV than this.
pub spec fn Potential.is_within(self, limit: Millivolts) -> Bool {
  self is :whole(value) and -limit <= value <= limit
}

// How far it is from this many nanovolts, in quarter nanovolts.
pub spec fn Potential.distance(self, nanovolts: Int) -> Int {
  (4 * nanovolts - Int(@quarters())).abs()
}

// Whether it could have been read from a number that's exactly n / d nanovolts.
pub spec fn Potential.stands_for(self, n: Int, d: Int) -> Bool {
  d > 0 and match self {
    :whole(value) => n == value.units * d
    :fine(fine) if fine.quarters % 2 == 0 => 4 * n == Int(fine.quarters) * d
    :fine(fine) => (Int(fine.quarters) - 1) * d < 4 * n < (Int(fine.quarters) + 1) * d
  }
}

pub fn Potential.text(self) -> Text {
  match self {
    :whole(value) => units.text(value)
    :fine(fine) => fine.word
  }
}

// Returns none if the word isn't a number, or is too large for a Millivolts even when it's cut off
// at its sixth decimal.
pub fn read(word: Str) -> Potential? {
  claim if Millivolts.read(word) is some(value) { result == :whole(value) }

  // Nothing is rounded. It's only whole if the library reads the word as exactly that value.
  claim if result is some(:whole(value)) {
    Millivolts.read(word) == value or Unbounded.read(word)?.to<Millivolts>() == value
  }

  claim if result is some(:fine(fine)) { fine.word == word }

  if Millivolts.read(word) is some(value) { return :whole(value) }

  written = try decimal.split(word)
  (digits, scale) = written.significant()
  extra_places = -scale - Millivolts.places

  // It may still be whole, since `Millivolts.read` takes no exponent of over three digits.
  if extra_places <= 0 { return :whole(try Unbounded.read(word)?.to<Millivolts>()) }

  cut = max(digits.size - extra_places, 0)
  sign = if written.is_negative { "-" } else { "" }
  nanovolts = try "{sign}0{digits[..cut]}".to_int()

  // The rest doesn't end in a zero, so it compares as text, unless zeros were left off its front.
  rest = digits[cut..]
  excess = if rest.size < extra_places or rest < "5" { 1 } else if rest == "5" { 2 } else { 3 }
  quarters = 4 * i128(nanovolts) + (if written.is_negative { -excess } else { excess })
  :fine(Frozen.of(Fine { quarters, word }))
}

// The quantities of the protocol. Each is an exact decimal, so nothing is rounded on the way in.

pub type Millivolts = Decimal(6)
pub type Milliseconds = Decimal(6)
pub type MillivoltsPerSecond = Decimal(6)
pub type Microamps = Decimal(6)

// Writes a quantity as the protocol does.
pub fn text<D: Decimal>(quantity: D) -> Text { quantity.text().without_trailing_zeros() }

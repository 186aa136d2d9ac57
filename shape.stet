// The ways in which need can grow with input size.

import ./amount { Amount }

must only panic explicitly

pub type Shape = straight | square | square_root

// Returns how much the input, its square or its square root grows from `from` to `to`. The inputs
// are subtracted first, so that large, close inputs keep their precision.
pub fn Shape.growth(self, from: Amount, to: Amount) -> F64 {
  distance = F64(to - from)
  match self {
    :straight => distance
    :square => distance * (F64(to) + F64(from))
    :square_root => if to == from { 0.0 } else { distance / (F64(to).sqrt() + F64(from).sqrt()) }
  }
}

// The same, if the growth gets no steeper after `from`.
pub fn Shape.steady_growth(self, from: Amount, to: Amount) -> F64 {
  if self is :square { F64(to - from) * 2.0 * F64(from) } else { @growth(from, to) }
}

// Whole numbers of 256 bits, which is enough for a sum of four products of four counts. Unlike a
// `big.Nat`, one of these is made without allocating.

import u128 { U128 }

const base: i128 = 1 << 64

// The digits are in base 2^64. The highest comes first, so `<` compares the numbers.
pub data Wide { highest: u64, high: u64, low: u64, lowest: u64 }
Wide is Ordered

pub spec fn Wide.value(self) -> Int { ((@highest * base + @high) * base + @low) * base + @lowest }

pub fn Wide.of(number: u64) -> Wide {
  claim result.value() == number

  Wide { highest: 0, high: 0, low: 0, lowest: number }
}

// Returns `self + other * factor`.
pub inline fn Wide.plus_product(self, other: Wide, factor: u64) -> Wide {
  proved require @value() + other.value() * factor < 1 << 256
  claim result.value() == @value() + other.value() * factor

  lowest = column_sum(@lowest, other.lowest, factor, 0)
  low = column_sum(@low, other.low, factor, lowest.high)
  high = column_sum(@high, other.high, factor, low.high)
  highest = column_sum(@highest, other.highest, factor, high.high)
  Wide { highest: highest.low, high: high.low, low: low.low, lowest: lowest.low }
}

// One column of the long multiplication. The high half of its sum is carried to the next.
fn column_sum(digit: u64, other: u64, factor: u64, carry: u64) -> U128 {
  claim result.high * base + result.low == digit + other * factor + carry

  u128.mul_wide(other, factor).wrapping_add(U128 { low: digit }).wrapping_add(U128 { low: carry })
}

// Whole numbers of 256 bits, which is enough for a sum of four products of four counts. Unlike a
// `big.Nat`, one of these is made without allocating.

const base: i128 = 1 << 64

// The digits are in base 2^64. The highest comes first, so `<` compares the numbers.
pub data Wide { highest: u64, high: u64, low: u64, lowest: u64 }
Wide is Ordered

pub spec fn Wide.value(self) -> Int { ((@highest * base + @high) * base + @low) * base + @lowest }

pub fn Wide.of(number: u64) -> Wide {
  claim result.value() == number

  Wide { highest: 0, high: 0, low: 0, lowest: number }
}

// Returns `self + other * factor`.
pub fn Wide.plus_product(self, other: Wide, factor: Int) -> Wide {
  require factor >= 0
  proved require @value() + other.value() * factor < 1 << 256
  claim result.value() == @value() + other.value() * factor

  lowest = i128(other.lowest) * factor + @lowest
  low = i128(other.low) * factor + @low + lowest / base
  high = i128(other.high) * factor + @high + low / base
  highest = i128(other.highest) * factor + @highest + high / base
  Wide {
    highest: u64(highest),
    high: u64(high % base),
    low: u64(low % base),
    lowest: u64(lowest % base),
  }
}

pub proof fn order_is_by_value(a: Wide, b: Wide) { claim (a < b) == (a.value() < b.value()) }

// The two types of number that a distance can be kept in. An Int is quick, and a Wide always has
// room.

import ./wide { Wide }

pub trait Length: Plain {
  spec most() -> Int
  spec value(self) -> Int

  from_int(number: Int) -> Self
    proved require number >= 0
    claim result.value() == number

  plus_product(self, other: Self, factor: Int) -> Self
    proved require @value() >= 0, other.value() >= 0, factor >= 0
    proved require @value() + other.value() * factor <= Self.most()
    claim result.value() == @value() + other.value() * factor

  is_less(self, other: Self) -> Bool
    claim result == (@value() < other.value())
}

pub fn Length.lesser(self, other: Self) -> Self {
  claim result.value() == min(@value(), other.value())

  if other.is_less(self) { other } else { self }
}

// This runs in the innermost loop. The claims show that nothing wraps, so it does without guards.
Int is Length {
  spec fn most() -> Int { Int.max_value() }
  spec fn value(self) -> Int { self }
  fn from_int(number: Int) -> Int { number }
  fn plus_product(self, other: Int, factor: Int) -> Int { self +% other *% factor }
  fn is_less(self, other: Int) -> Bool { self < other }
}

Wide is Length {
  spec fn most() -> Int { (1 << 256) - 1 }
  spec fn value(self) -> Int { @value() }
  fn from_int(number: Int) -> Wide { Wide.of(u64(number)) }

  inline fn plus_product(self, other: Wide, factor: Int) -> Wide {
    @plus_product(other, u64(factor))
  }

  fn is_less(self, other: Wide) -> Bool { self < other }
}

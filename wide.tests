import big { Nat }

type Factor = u64 where it <= Int.max_value()

fn Wide.to_nat(self) -> Nat { Nat.from_limbs([@lowest, @low, @high, @highest]) }

// Adds up four copies of the product of the factors, which is the most that a distance can take.
fn expect_exact(factors: [Factor; 4]) {
  var product = Wide.of(1), expected = Nat.from_u64(4)
  for factor in factors {
    product = Wide.of(0).plus_product(product, factor)
    expected = expected.mul(Nat.from_u64(factor))
  }

  expect product.plus_product(product, 3).to_nat() == expected
}

test "sums of products agree with big numbers" (factors: [Factor; 4]) { expect_exact(factors) }

test "the largest factors carry through every digit" { expect_exact([u64(Int.max_value()); 4]) }

test "the order agrees with big numbers" (a: Wide, b: Wide) {
  expect (a < b) == (a.to_nat().compare(b.to_nat()) < 0)
}

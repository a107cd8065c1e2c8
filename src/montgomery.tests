import random

type Bits = Int where 2 <= it <= 700

const one = Nat.from_u64(1)

fn random_nat(edit rng: random.Rng, bits: Size) -> Nat {
  Nat.from_bytes(List.filled_by(bits.ceil_div(8), _ => u8(rng.below(256)))).low_bits(bits)
}

fn Modulus.is_multiple(self, x: Integer) -> Bool {
  x.magnitude.div_rem(@value)?.remainder.is_zero() == true
}

// The product has to be carried, and be a b / R modulo n by the library's arithmetic.
fn Modulus.checked_product(self, a: Residues, b: Residues) -> Residues {
  var out = @zeros()
  @multiply(edit out, a, b)
  expect out.all(row => row.all(digit => digit.abs() <= @radix / 2.0))
  for lane in 0..8 {
    product = @whole(out, lane)
    expect product.magnitude.compare(@value) <= 0
    expect @is_multiple(
      product.shl(out.size * @digit_bits).sub(@whole(a, lane).mul(@whole(b, lane)))
    )
  }

  out
}

test "products of sums and differences are those of long multiplication" (bits: Bits, seed: u64) {
  var rng = random.new(seed)
  modulus = Modulus(one.shl(bits - 1).add(random_nat(edit rng, bits - 2).shl(1)).add(one))
  var a = modulus.residues(List.filled_by(8, _ => random_nat(edit rng, bits + 9)))
  var b = modulus.residues(List.filled_by(8, _ => random_nat(edit rng, bits)))
  var sum = modulus.zeros(), difference = modulus.zeros()
  for _ in 0..3 {
    add(edit sum, a, b)
    subtract(edit difference, a, b)
    (a, b) = (modulus.checked_product(sum, difference), modulus.checked_product(sum, sum))
  }
}

test "so they are with the largest digits, at the longest that each radix is used" {
  count = each(3, 6, 12, 24, 48, 96, 384)
  digit_bits = 49 - (count / 3).trailing_zeros()
  expect layout(count * digit_bits - 4) == (count, digit_bits)
  expect layout(count * digit_bits - 3).1 < digit_bits

  // Every digit of n is as large as it can be, and so is every digit of a and b.
  var n = Nat.from_u64((u64(1) << (digit_bits - 4)) - 1)
  for _ in 1..count {
    n = n.shl(digit_bits).add(Nat.from_u64((u64(1) << (digit_bits - 1)) - 1))
  }

  modulus = Modulus(n)
  r = modulus.radix
  var a = List.filled(count, [r, -r, r, r - 1.0, 1.0 - r, r - 1.0, r - 3.0, r / 2.0 + 1.0])
  var b = List.filled(count, [r, -r, -r, r - 1.0, r - 1.0, r / 2.0 + 1.0, 5.0 - r, r - 1.0])
  a[count - 1] = [r / 8.0 - 3.0; 8]
  b[count - 1] = [each(1.0, -1.0) * (r / 8.0 - 3.0); 8]
  _ = modulus.checked_product(a, b)
}

test "each lane stands for its own number" {
  modulus = Modulus(Nat.from_u64(3 * 5 * 7))
  a = modulus.residues([u64(0), 1, 2, 3, 4, 5, 104, 105].map(n => Nat.from_u64(n)))
  var less = modulus.zeros()
  subtract(edit less, modulus.checked_product(a, a), modulus.ones())
  expect modulus.common_divisors(less).map(divisor => divisor.decimal())
    == ["1", "105", "3", "1", "15", "3", "105", "1"]
}

// The number that the user asked about.
import big { Nat }

pub type Base = u64 where it >= 2, "must be at least 2"
pub type Exponent = Int where 1 <= it < 1 << 32

// With base b and exponent n, these are b^n - 1, b^n + 1 and (b^n - 1)/(b - 1).
pub type Form = minus_one | plus_one | repunit

pub data Number { base: Base, exponent: Exponent, form: Form }

// What the number is, for claims.
pub spec fn Number.exact(self) -> Int {
  match @form {
    :minus_one => big.power(@base, @exponent) - 1
    :plus_one => big.power(@base, @exponent) + 1
    :repunit => (big.power(@base, @exponent) - 1) / (@base - 1)
  }
}

pub fn Number.value(self) -> Nat {
  claim result.value() == @exact()

  match @form {
    :minus_one => power_minus_one(@base, @exponent)
    :plus_one => Nat.from_u64(@base).pow(@exponent).add(Nat.from_u64(1))
    :repunit => exact_quotient(power_minus_one(@base, @exponent), Nat.from_u64(@base - 1))
  }
}

pub fn Number.formula(self) -> Text {
  match @form {
    :minus_one => "{@base}^{@exponent} - 1"
    :plus_one => "{@base}^{@exponent} + 1"
    :repunit => "({@base}^{@exponent} - 1)/{@base - 1}"
  }
}

pub fn power_minus_one(base: Base, exponent: Size) -> Nat {
  claim result.value() == big.power(base, exponent) - 1

  Nat.from_u64(base).pow(exponent).checked_sub(Nat.from_u64(1)) else panic("a power is at least 1")
}

// Long division, for a divisor that algebra guarantees.
pub fn exact_quotient(dividend: Nat, divisor: Nat) -> Nat {
  claim divisor.value() > 0 and result.value() == dividend.value() / divisor.value()

  division = dividend.div_rem(divisor) else panic("the divisor isn't zero")
  if not division.remainder.is_zero() { panic("algebra guarantees that the division is exact") }
  division.quotient
}

// Whether n has more than this many digits. The power of ten may be far longer than n, so it's only
// worked out if n's bits don't settle it.
pub fn is_longer_than(digits: Size, n: Nat) -> Bool {
  claim result == (n.value() >= big.power(10, digits))

  proof three_bits_fit_a_digit(digits)
  proof big.power_of_two_is_monotonic(min(n.bit_length(), 3 * digits), 3 * digits)
  n.bit_length() > 3 * digits and n.compare(Nat.from_u64(10).pow(digits)) >= 0
}

proof fn three_bits_fit_a_digit(digits: Size) {
  claim big.power(2, 3 * digits) <= big.power(10, digits)

  if digits > 0 { three_bits_fit_a_digit(digits - 1) }
}

expect Number { base: 10, exponent: 5, form: :minus_one }.value() == Nat.from_u64(99_999)
expect Number { base: 10, exponent: 5, form: :plus_one }.value() == Nat.from_u64(100_001)
expect Number { base: 10, exponent: 1000, form: :repunit }.value().decimal() == "1".repeat(1000)

test "a number gets longer at each power of ten" {
  for digits in 1..=100 {
    expect not is_longer_than(digits, power_minus_one(10, digits))
    expect is_longer_than(digits, Nat.from_u64(10).pow(digits))
  }
}

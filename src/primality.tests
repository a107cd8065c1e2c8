fn label_of(digits: Str) -> Label { label(Nat.parse_decimal(digits) else panic("not a number")) }

fn has_no_divisor(n: Int) -> Bool {
  for divisor in 2..=n.isqrt() {
    if n % divisor == 0 { return false }
  }

  true
}

test "small numbers get the label that trial division gives" {
  for n in 2..2000 {
    expect label_of("{n}") == if has_no_divisor(n) { :proved_prime } else { :composite }
  }
}

test "the composites that fool the most bases are caught" {
  digits = each(
    "3215031751",
    "341550071728321",
    "3825123056546413051",
    "318665857834031151167461",
    "3317044064679887385961981",  // This one fools all thirteen, so only the Lucas test catches it.
  )

  expect label_of(digits) == :composite
}

test "primes are called proved only below the bound" {
  expect label_of("18446744073709551557") == :proved_prime
  expect label_of("3317044064679887385961813") == :proved_prime
  expect label_of("3317044064679887385962123") == :probably_prime
  expect label_of("1".repeat(317)) == :probably_prime
}

test "2^128 + 1 is composite, though it passes the strong test to base 2" {
  n = one.shl(128).add(one)
  expect passes_strong_test(n, 2)
  expect label(n) == :composite
}

// Both lists are published, as A001262 and A217719 in the OEIS.
test "each test passes the primes and its known pseudoprimes, and nothing else" {
  for n in 5..6000 by 2 {
    number = Nat.from_u64(u64(n))
    is_prime = has_no_divisor(n)
    expect passes_strong_test(number, 2) == (is_prime or [2047, 3277, 4033, 4681].has(n))
    expect passes_lucas_test(number) == (is_prime or [989, 3239, 5777].has(n))
  }
}

test "the Mersenne primes are proved, and the other Mersenne numbers are composite" {
  exponents = [2, 3, 5, 7, 13, 17, 19, 31, 61, 89, 107, 127, 521, 607]
  for bits in 2..=620 {
    n = minus(one.shl(bits), one)
    expect label(n) == if exponents.has(bits) { :proved_prime } else { :composite }
  }
}

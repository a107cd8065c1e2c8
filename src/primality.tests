import big
import ./cyclotomic { Piece }

fn label_of(digits: Str) -> Label { label(Nat.parse_decimal(digits) else panic("not a number")) }

fn has_no_divisor(n: Int) -> Bool {
  for divisor in 2..=n.isqrt() {
    if n % divisor == 0 { return false }
  }

  true
}

test "small numbers get the label that trial division gives" {
  for n in 2..2000 {
    expect label_of("{n}") == if has_no_divisor(n) { :proved_prime } else { :composite }
  }
}

test "the composites that fool the most bases are caught" {
  digits = each(
    "3215031751",
    "341550071728321",
    "3825123056546413051",
    "318665857834031151167461",
    "3317044064679887385961981",  // This one fools all thirteen, so only the Lucas test catches it.
  )

  expect label_of(digits) == :composite
}

test "primes are called proved only below the bound" {
  expect label_of("18446744073709551557") == :proved_prime
  expect label_of("3317044064679887385961813") == :proved_prime
  expect label_of("3317044064679887385962123") == :probably_prime
  expect label_of("1".repeat(317)) == :probably_prime
}

test "2^128 + 1 is composite, though it passes the strong test to base 2" {
  n = one.shl(128).add(one)
  expect passes_strong_test(n, 2, LongDivision { modulus: n })
  expect label(n) == :composite
}

// Both lists are published, as A001262 and A217719 in the OEIS.
test "each test passes the primes and its known pseudoprimes, and nothing else" {
  for n in 5..6000 by 2 {
    number = Nat.from_u64(u64(n))
    is_a_prime = has_no_divisor(n)
    plain = LongDivision { modulus: number }
    expect passes_strong_test(number, 2, plain) == (is_a_prime or [2047, 3277, 4033, 4681].has(n))
    expect passes_lucas_test(number, plain) == (is_a_prime or [989, 3239, 5777].has(n))
  }
}

test "the Mersenne primes are proved, and the other Mersenne numbers are composite" {
  exponents = [2, 3, 5, 7, 13, 17, 19, 31, 61, 89, 107, 127, 521, 607]
  for bits in 2..=620 {
    n = minus(one.shl(bits), one)
    expect label(n) == if exponents.has(bits) { :proved_prime } else { :composite }
  }
}

// The plain strong test looks at every square.
fn plain_strong_test(n: Nat, base: u64) -> Bool {
  (odd, twos) = split_off_twos(minus(n, one))
  var x = big.pow_mod(Nat.from_u64(base), odd, n) else panic("n is positive")
  if x == one { return true }
  for _ in 0..twos {
    if x.add(one) == n { return true }
    x = reduce(x.mul(x), n)
  }

  false
}

type Twos = Int where 1 <= it <= 70

test "skipping ahead changes no answer, however many twos n - 1 has" (odd: u8, twos: Twos) {
  n = Nat.from_u64(2 * u64(odd) + 43).shl(twos).add(one)
  for base in screening_bases {
    expect passes_strong_test(n, base, LongDivision { modulus: n }) == plain_strong_test(n, base)
  }
}

test "a word is called prime just if it passes every strong test" (start: u64) {
  for offset in u64(0)..60 by 2 {
    n = (max(start, 200) - offset) | 1
    expect is_prime_word(n) == proving_bases.all(base => plain_strong_test(Nat.from_u64(n), base))
  }
}

// The first three are prime, and the last passes the strong test to base 2.
table Long  | base: u64 | order: Int | exponent: Int | is_plus: Bool | label: Label {
  ones_317  | 10        | 317        | 317           | false         | :probably_prime
  wagstaff  | 2         | 3418       | 1709          | true          | :probably_prime
  many_twos | 278       | 512        | 256           | true          | :probably_prime
  ones_311  | 10        | 311        | 311           | false         | :composite
  fermat_10 | 2         | 2048       | 1024          | true          | :composite
}

test "a long piece gets the same label modulo its multiple as by long division" {
  set_time_limit(120s)
  long = each(Long.all)
  n = Piece { base: long.base, order: long.order }.value()
  multiple = Multiple { base: long.base, exponent: long.exponent, is_plus: long.is_plus }
  ring = quicker_ring(n, multiple) else panic("it's long enough")
  expect label(n, multiple) == long.label and label(n) == long.label
  expect passes_strong_test(n, 2, ring) == plain_strong_test(n, 2)
}

test "a prime isn't called composite if it doesn't divide the multiple that it came with" {
  n = Piece { base: 10, order: 317 }.value()
  expect label(n, Multiple { base: 10, exponent: 317, is_plus: true }) == :probably_prime
}

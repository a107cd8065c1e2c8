// Number theory on numbers that fit in a machine word.
import big

// Returns the primes that divide n, each once and in rising order.
pub fn prime_factors(n: Int) -> List<Int> {
  require n >= 1

  var primes = List<Int>(), rest = n, trial = 2
  while trial <= rest / trial {
    if rest % trial == 0 { primes.push(trial) }
    while rest % trial == 0 { rest /= trial }
    trial += 1
  }

  if rest > 1 { primes.push(rest) }
  primes
}

// Returns all the divisors of n, in rising order.
pub fn divisors(n: Int) -> List<Int> {
  require n >= 1

  var found = List<Int>()
  for small in 1..=n.isqrt() {
    if n % small != 0 { continue }
    found.push(small)
    if n / small != small { found.push(n / small) }
  }

  found.sorted()
}

// Writes n as root^power, with the smallest root that there is.
pub fn smallest_root(n: u64) -> (u64, Int) {
  require n >= 2

  for power in reverse 2..n.bit_width() {
    // A root is at most 2^32, so the float's error is far too small to change how it rounds.
    root = u64(F64(n).pow(1.0 / F64(power)).round().to_int() else panic("a root is small"))
    if root.checked_pow(power) == n { return (root, power) }
  }

  (n, 1)
}

// Returns the Jacobi symbol (a/n). For a prime n, that's 1 if a is a nonzero square modulo n, 0 if
// it's a multiple of n, and -1 otherwise.
pub fn jacobi(a: u64, n: u64) -> Int {
  require n % 2 == 1

  var top = a % n, bottom = n, sign = 1
  while top != 0 {
    while top % 2 == 0 {
      top /= 2
      if bottom % 8 is 3 | 5 { sign = -sign }
    }

    if top % 4 == 3 and bottom % 4 == 3 { sign = -sign }
    (top, bottom) = (bottom % top, top)
  }

  if bottom == 1 { sign } else { 0 }
}

// Returns 1 / a modulo a small number, or none if they share a factor.
pub fn inverse_mod(a: u64, modulus: u64) -> u64? {
  require 0 < modulus < 1 << 32

  // Each remainder of Euclid's algorithm is its multiplier times a.
  var remainder = Int(modulus), next = Int(a % modulus), multiplier = 0, next_multiplier = 1
  while next != 0 {
    quotient = remainder / next
    (remainder, next) = (next, remainder - quotient * next)
    (multiplier, next_multiplier) = (next_multiplier, multiplier - quotient * next_multiplier)
  }

  if remainder == 1 { u64(multiplier.floor_mod(Int(modulus))) } else { none }
}

pub fn mul_mod(a: u64, b: u64, modulus: u64) -> u64 {
  require a < modulus
  claim result == a * b % modulus

  a.mul_high(b).div_wide(a *% b, modulus).1
}

pub fn pow_mod(base: u64, exponent: u64, modulus: u64) -> u64 {
  require modulus > 0
  claim result == big.power(base, exponent) % modulus

  if exponent == 0 { return 1 % modulus }
  proof big.square_and_multiply_mod(base, exponent, 0, modulus)
  half = pow_mod(base, exponent / 2, modulus)
  square = mul_mod(half, half, modulus)
  if exponent % 2 == 1 { mul_mod(square, base, modulus) } else { square }
}

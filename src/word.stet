// Number theory on numbers that fit in a machine word.
import big
import ./primes { divides, gcd, is_prime, least_prime }

pub fn smallest_factor(n: Int) -> Int {
  require n > 1
  claim result == least_prime(n) and is_prime(result)

  var trial = 2
  while trial <= n / trial {
    // No factor has been passed over.
    invariant 2 <= trial <= least_prime(n)

    if n % trial == 0 { return trial }
    trial += 1
  }

  proof primes.least_prime_is_small(n)
  prove trial * trial > n
  n
}

// Returns the primes that divide n, each once and in rising order.
pub fn prime_factors(n: Int) -> List<Int> {
  require n >= 1
  claim every prime in result { is_prime(prime) and divides(prime, n) }
  claim every prime in 2..=n {
    if is_prime(prime) and divides(prime, n) { result.has(prime) }
  }

  var found = List<Int>(), rest = n
  while rest > 1 {
    invariant every prime in 2..=n {
      if is_prime(prime) and divides(prime, n) { found.has(prime) or divides(prime, rest) }
    }

    factor = smallest_factor(rest)
    proof primes.divides_in_turn(factor, rest, n)
    if found.last() != factor { found.push(factor) }
    proof primes.without_factor(rest, factor)
    rest /= factor
  }

  found
}

pub spec fn is_rising(numbers: [Int]) -> Bool {
  every j in 0..numbers.size {
    every i in 0..j { numbers[i] < numbers[j] }
  }
}

// Returns all the divisors of n, in rising order.
pub fn divisors(n: Int) -> List<Int> {
  require n >= 1
  claim is_rising(result)
  claim every divisor in result { divides(divisor, n) }
  claim every divisor in 1..=n {
    if divides(divisor, n) { result.has(divisor) }
  }

  root = n.isqrt()
  var low = List<Int>(), high = List<Int>()
  for small in 1..root + 1 {
    invariant every divisor in low { divides(divisor, n) and divisor < small }
    invariant every divisor in high {
      divides(divisor, n) and divisor > root and n / divisor < small
    }

    // Neither list has missed a divisor so far.
    invariant every divisor in 1..small {
      if divides(divisor, n) { low.has(divisor) }
    }

    invariant every divisor in root + 1..=n {
      if divides(divisor, n) and n / divisor < small { high.has(divisor) }
    }

    if n % small != 0 { continue }
    low.push(small)

    if n / small > root { high.insert(0, n / small) }
  }

  low + high
}

// Writes n as root^power, with the smallest root that there is.
pub fn smallest_root(n: u64) -> (u64, Int) {
  require n >= 2
  claim result.0 >= 2 and 1 <= result.1 < 64 and big.power(result.0, result.1) == n

  for power in reverse 2..n.bit_width() {
    // A root is at most 2^32, so the float's error is far too small to change how it rounds.
    root = u64(F64(n).pow(1.0 / F64(power)).round().to_int() else panic("a root is small"))
    if root >= 2 and is_power(n, root, power) { return (root, power) }
  }

  (n, 1)
}

fn is_power(n: u64, root: u64, power: Size) -> Bool {
  claim if result { big.power(root, power) == n }

  var total: u64 = 1
  for done in 0..power {
    invariant total == big.power(root, done)

    total = total.checked_mul(root) else return false
  }

  total == n
}

// Returns the least one.
pub fn common_multiple(a: u64, b: u64) -> u64 {
  require a > 0, b > 0
  claim result > 0 and divides(a, result) and divides(b, result)

  var common = a, next = b
  while next > 0 { (common, next) = (next, common % next) }

  proof primes.gcd_divides(a, b)
  a / common * b
}

// Returns the Jacobi symbol (a/n). For a prime n, that's 1 if a is a nonzero square modulo n, 0 if
// it's a multiple of n, and -1 otherwise.
pub fn jacobi(a: u64, n: u64) -> Int {
  require n % 2 == 1

  var top = a % n, bottom = n, sign = 1
  while top != 0 {
    while top % 2 == 0 {
      top /= 2
      if bottom % 8 is 3 | 5 { sign = -sign }
    }

    if top % 4 == 3 and bottom % 4 == 3 { sign = -sign }
    (top, bottom) = (bottom % top, top)
  }

  if bottom == 1 { sign } else { 0 }
}

// Returns 1 / a modulo a small number, or none if they share a factor.
pub fn inverse_mod(a: u64, modulus: u64) -> u64? {
  require 0 < modulus < 1 << 32

  // Each remainder of Euclid's algorithm is its multiplier times a.
  var remainder = Int(modulus), next = Int(a % modulus), multiplier = 0, next_multiplier = 1
  while next != 0 {
    quotient = remainder / next
    (remainder, next) = (next, remainder - quotient * next)
    (multiplier, next_multiplier) = (next_multiplier, multiplier - quotient * next_multiplier)
  }

  if remainder == 1 { u64(multiplier.floor_mod(Int(modulus))) } else { none }
}

pub fn mul_mod(a: u64, b: u64, modulus: u64) -> u64 {
  require a < modulus
  claim result == a * b % modulus

  a.mul_high(b).div_wide(a *% b, modulus).1
}

pub fn pow_mod(base: u64, exponent: u64, modulus: u64) -> u64 {
  require modulus > 0
  claim result == big.power(base, exponent) % modulus

  if exponent == 0 { return 1 % modulus }
  proof big.square_and_multiply_mod(base, exponent, 0, modulus)
  half = pow_mod(base, exponent / 2, modulus)
  square = mul_mod(half, half, modulus)
  if exponent % 2 == 1 { mul_mod(square, base, modulus) } else { square }
}

// Facts about powers modulo a prime, for the proofs in other modules. Nothing here is compiled.
import big { power }
import ./primes { divides, is_prime, multiplicity }

// Whether base^exponent is 1 modulo `modulus`.
pub spec fn is_one(base: Int, exponent: Int, modulus: Int) -> Bool {
  divides(modulus, power(base, exponent) - 1)
}

pub proof fn exponents_multiply(base: Int, m: Int, n: Int) {
  require m >= 0, n >= 0
  decreases n
  claim power(power(base, m), n) == power(base, m * n)

  if n > 0 {
    exponents_multiply(base, m, n - 1)
    big.exponents_add(base, m, m * (n - 1))
  }
}

// 1 + x + ... + x^(count - 1).
pub spec fn sum_of_powers(x: Int, count: Int) -> Int {
  if count <= 0 { 0 } else { 1 + x * sum_of_powers(x, count - 1) }
}

pub proof fn geometric_series(x: Int, count: Int) {
  require count >= 0
  claim power(x, count) - 1 == (x - 1) * sum_of_powers(x, count)

  if count > 0 { geometric_series(x, count - 1) }
}

pub proof fn one_stays_one(base: Int, exponent: Int, times: Int, modulus: Int) {
  require is_one(base, exponent, modulus), exponent >= 0, times >= 0
  claim is_one(base, exponent * times, modulus)

  x = power(base, exponent)
  exponents_multiply(base, exponent, times)
  geometric_series(x, times)
}

// Multiplying by a power that's 1 changes nothing.
pub proof fn one_cancels(base: Int, m: Int, n: Int, target: Int, modulus: Int) {
  require is_one(base, m, modulus), m >= 0, n >= 0
  claim divides(modulus, power(base, m + n) - target) == divides(modulus, power(base, n) - target)

  big.exponents_add(base, m, n)
}

// -1 to an odd power is -1, and to an even one is 1.
pub proof fn powers_of_minus_one(base: Int, exponent: Int, times: Int, modulus: Int) {
  require divides(modulus, power(base, exponent) + 1), exponent >= 0, times >= 0
  claim divides(modulus, power(base, exponent * times) + if times % 2 == 1 { 1 } else { -1 })

  big.exponents_add(base, exponent, exponent)
  one_stays_one(base, 2 * exponent, times / 2, modulus)
  one_cancels(base, 2 * exponent * (times / 2), exponent, -1, modulus)
}

// The Legendre symbol, by Euler's criterion, for an odd prime that doesn't divide the base. It's 1
// if the base is a square modulo the prime, and otherwise -1.
pub spec fn symbol(base: Int, prime: Int) -> Int {
  if is_one(base, (prime - 1) / 2, prime) { 1 } else { -1 }
}

// The first power of the base that's 1, or 0 if there's none.
pub spec fn order_of(base: Int, prime: Int) -> Int {
  opaque

  claim result >= 0
  claim if result > 0 { is_one(base, result, prime) }
  claim every earlier in 1..(if result > 0 { result } else { prime }) {
    not is_one(base, earlier, prime)
  }

  first_one(base, prime, 1)
}

spec fn first_one(base: Int, prime: Int, from: Int) -> Int {
  require from >= 1
  decreases prime - from
  claim result == 0 or (result >= from and is_one(base, result, prime))
  claim every earlier in from..(if result > 0 { result } else { prime }) {
    not is_one(base, earlier, prime)
  }

  if from >= prime {
    0
  } else if is_one(base, from, prime) {
    from
  } else {
    first_one(base, prime, from + 1)
  }
}

// The powers that are 1 are the multiples of the order.
pub proof fn ones_repeat(base: Int, exponent: Int, prime: Int) {
  require is_prime(prime), base >= 0, exponent >= 1
  claim is_one(base, exponent, prime) == divides(order_of(base, prime), exponent)

  order = order_of(base, prime)
  if order > 0 {
    one_stays_one(base, order, exponent / order, prime)
    one_cancels(base, order * (exponent / order), exponent % order, 1, prime)
  } else if divides(prime, base) {
    never_one(base, exponent, prime)
  } else {
    fermats_little_theorem(base, prime)
  }
}

pub proof fn never_one(base: Int, exponent: Int, prime: Int) {
  require divides(prime, base), prime > 1, exponent >= 1
  claim not is_one(base, exponent, prime)
}

pub proof fn order_divides_prime_less_one(base: Int, prime: Int) {
  require is_prime(prime), base >= 0, order_of(base, prime) > 0
  claim divides(order_of(base, prime), prime - 1)

  if divides(prime, base) { never_one(base, order_of(base, prime), prime) }
  fermats_little_theorem(base, prime)
  ones_repeat(base, prime - 1, prime)
}

// Raising the base to a prime power takes that prime out of its order, if it's there.
pub proof fn order_of_power(base: Int, factor: Int, prime: Int) {
  require is_prime(prime), is_prime(factor), base >= 0

  spec order = order_of(base, prime)
  claim order_of(power(base, factor), prime)
    == if divides(factor, order) { order / factor } else { order }

  found = order_of(power(base, factor), prime)
  expected = if divides(factor, order) { order / factor } else { order }
  if found > 0 {
    exponents_multiply(base, factor, found)
    primes.cancel_prime(order, factor, found)
  }

  if order > 0 {
    exponents_multiply(base, factor, expected)
    one_stays_one(base, order, factor, prime)
    ones_repeat(power(base, factor), expected, prime)
  }
}

// A multiple of an exponent has no more of a prime than it does, unless the prime divides `times`.
pub proof fn multiplicity_stays(base: Int, exponent: Int, times: Int, prime: Int) {
  require is_prime(prime), is_one(base, exponent, prime), power(base, exponent) > 1
  require exponent >= 0, times >= 1

  spec (low, high) = (power(base, exponent) - 1, power(base, exponent * times) - 1)
  claim multiplicity(prime, high) >= multiplicity(prime, low)
  claim divides(prime, times) or multiplicity(prime, high) == multiplicity(prime, low)

  x = power(base, exponent)
  exponents_multiply(base, exponent, times)
  geometric_series(x, times)
  sum_of_ones(x, times, prime)
  primes.multiplicities_add(prime, x - 1, sum_of_powers(x, times))
}

proof fn sum_of_ones(x: Int, count: Int, modulus: Int) {
  require divides(modulus, x - 1), count >= 0, x >= 1
  claim divides(modulus, sum_of_powers(x, count) - count) and sum_of_powers(x, count) >= count

  if count > 0 { sum_of_ones(x, count - 1, modulus) }
}

// The only square roots of 1 are 1 and -1.
pub proof fn root_of_one(x: Int, prime: Int) {
  require is_prime(prime), x >= 0
  claim divides(prime, x * x - 1) == (divides(prime, x - 1) or divides(prime, x + 1))

  primes.prime_divides_product(prime, x + 1, x - 1)
}

pub proof fn fermats_little_theorem(base: Int, prime: Int) {
  require is_prime(prime), base >= 0, not divides(prime, base)
  claim is_one(base, prime - 1, prime)

  prime_power_is_base(base, prime)
  primes.prime_divides_product(prime, base, power(base, prime - 1) - 1)
}

// By the binomial theorem, (x + 1)^p is x^p + 1 modulo p.
proof fn prime_power_is_base(base: Int, prime: Int) {
  require is_prime(prime), base >= 0
  decreases base
  claim divides(prime, power(base, prime) - base)

  if base > 0 {
    x = base - 1
    prime_power_is_base(x, prime)
    binomial_theorem(x, prime)
    inner_terms_vanish(x, prime, prime - 1)
    choose_all(prime)

    // Only the first term and the last aren't multiples of the prime.
    prove power(base, prime) == binomial_terms(x, prime, prime - 1) + power(x, prime)
  }
}

spec fn choose(n: Int, k: Int) -> Int {
  decreases n
  claim result >= 0

  if k == 0 { 1 } else if n <= 0 or k < 0 { 0 } else { choose(n - 1, k - 1) + choose(n - 1, k) }
}

// The terms of (x + 1)^n up to that of x^last.
spec fn binomial_terms(x: Int, n: Int, last: Int) -> Int {
  decreases last + 1

  if last < 0 {
    0
  } else {
    binomial_terms(x, n, last - 1) + choose(n, last) * power(x, last)
  }
}

proof fn choose_too_many(n: Int, k: Int) {
  require 0 <= n < k
  claim choose(n, k) == 0

  if n > 0 {
    choose_too_many(n - 1, k - 1)
    choose_too_many(n - 1, k)
  }
}

proof fn choose_all(n: Int) {
  require n >= 0
  claim choose(n, n) == 1

  if n > 0 {
    choose_all(n - 1)
    choose_too_many(n - 1, n)
  }
}

proof fn choose_one_first(n: Int, k: Int) {
  require n >= 1, k >= 0
  decreases n
  claim k * choose(n, k) == n * choose(n - 1, k - 1)

  if n > 1 and k > 0 {
    choose_one_first(n - 1, k - 1)
    choose_one_first(n - 1, k)
  }
}

proof fn pascals_rule(x: Int, n: Int, last: Int) {
  require n >= 1, last >= 0
  decreases last
  claim binomial_terms(x, n, last)
    == binomial_terms(x, n - 1, last) + x * binomial_terms(x, n - 1, last - 1)

  if last > 0 { pascals_rule(x, n, last - 1) }
}

proof fn binomial_theorem(x: Int, n: Int) {
  require n >= 0
  claim power(x + 1, n) == binomial_terms(x, n, n)

  if n > 0 {
    binomial_theorem(x, n - 1)
    pascals_rule(x, n, n)
    choose_too_many(n - 1, n)
  }
}

proof fn inner_terms_vanish(x: Int, prime: Int, last: Int) {
  require is_prime(prime), 0 <= last < prime
  decreases last
  claim divides(prime, binomial_terms(x, prime, last) - 1)

  if last > 0 {
    inner_terms_vanish(x, prime, last - 1)
    choose_one_first(prime, last)
    primes.prime_divides_product(prime, last, choose(prime, last))
    primes.divides_multiple(prime, choose(prime, last), power(x, last))
  }
}

pub proof fn one_by_remainder(x: Int, modulus: Int) {
  require x >= 0, modulus > 1
  claim divides(modulus, x - 1) == (x % modulus == 1)
}

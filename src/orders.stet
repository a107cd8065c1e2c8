// Facts about powers modulo a prime, for the proofs in other modules. Nothing here is compiled.
import big { power }
import ./primes { divides, is_prime }

// Whether base^exponent is 1 modulo `modulus`.
pub spec fn is_one(base: Int, exponent: Int, modulus: Int) -> Bool {
  divides(modulus, power(base, exponent) - 1)
}

pub proof fn exponents_multiply(base: Int, m: Int, n: Int) {
  require m >= 0, n >= 0
  decreases n
  claim power(power(base, m), n) == power(base, m * n)

  if n > 0 {
    exponents_multiply(base, m, n - 1)
    big.exponents_add(base, m, m * (n - 1))
  }
}

// 1 + x + ... + x^(count - 1).
pub spec fn sum_of_powers(x: Int, count: Int) -> Int {
  if count <= 0 { 0 } else { 1 + x * sum_of_powers(x, count - 1) }
}

pub proof fn geometric_series(x: Int, count: Int) {
  require count >= 0
  claim power(x, count) - 1 == (x - 1) * sum_of_powers(x, count)

  if count > 0 { geometric_series(x, count - 1) }
}

pub proof fn one_stays_one(base: Int, exponent: Int, times: Int, modulus: Int) {
  require is_one(base, exponent, modulus), exponent >= 0, times >= 0
  claim is_one(base, exponent * times, modulus)

  x = power(base, exponent)
  exponents_multiply(base, exponent, times)
  geometric_series(x, times)
  primes.divides_multiple(modulus, x - 1, sum_of_powers(x, times))
}

// Multiplying by a power that's 1 changes nothing.
pub proof fn one_cancels(base: Int, m: Int, n: Int, target: Int, modulus: Int) {
  require is_one(base, m, modulus), m >= 0, n >= 0
  claim divides(modulus, power(base, m + n) - target) == divides(modulus, power(base, n) - target)

  big.exponents_add(base, m, n)
  primes.divides_multiple(modulus, power(base, m) - 1, power(base, n))
  primes.divides_sum(modulus, (power(base, m) - 1) * power(base, n), power(base, n) - target)
}

// The only square roots of 1 are 1 and -1.
pub proof fn root_of_one(x: Int, prime: Int) {
  require is_prime(prime), x >= 0
  claim divides(prime, x * x - 1) == (divides(prime, x - 1) or divides(prime, x + 1))

  primes.prime_divides_product(prime, x + 1, x - 1)
}

pub proof fn fermats_little_theorem(base: Int, prime: Int) {
  require is_prime(prime), base >= 0, not divides(prime, base)
  claim is_one(base, prime - 1, prime)

  prime_power_is_base(base, prime)
  prove power(base, prime) - base == base * (power(base, prime - 1) - 1)
  primes.prime_divides_product(prime, base, power(base, prime - 1) - 1)
}

// By the binomial theorem, (x + 1)^p is x^p + 1 modulo p.
proof fn prime_power_is_base(base: Int, prime: Int) {
  require is_prime(prime), base >= 0
  decreases base
  claim divides(prime, power(base, prime) - base)

  if base > 0 {
    x = base - 1
    prime_power_is_base(x, prime)
    binomial_theorem(x, prime)
    inner_terms_vanish(x, prime, prime - 1)
    choose_all(prime)
    prove power(base, prime) == binomial_terms(x, prime, prime - 1) + power(x, prime)
    primes.divides_sum(prime, power(x, prime) - x, binomial_terms(x, prime, prime - 1) - 1)
  }
}

spec fn choose(n: Int, k: Int) -> Int {
  decreases n
  claim result >= 0

  if k == 0 { 1 } else if n <= 0 or k < 0 { 0 } else { choose(n - 1, k - 1) + choose(n - 1, k) }
}

// The terms of (x + 1)^n up to that of x^last.
spec fn binomial_terms(x: Int, n: Int, last: Int) -> Int {
  decreases last + 1

  if last < 0 {
    0
  } else {
    binomial_terms(x, n, last - 1) + choose(n, last) * power(x, last)
  }
}

proof fn choose_too_many(n: Int, k: Int) {
  require 0 <= n < k
  claim choose(n, k) == 0

  if n > 0 {
    choose_too_many(n - 1, k - 1)
    choose_too_many(n - 1, k)
  }
}

proof fn choose_all(n: Int) {
  require n >= 0
  claim choose(n, n) == 1

  if n > 0 {
    choose_all(n - 1)
    choose_too_many(n - 1, n)
  }
}

proof fn choose_one_first(n: Int, k: Int) {
  require n >= 1, k >= 0
  decreases n
  claim k * choose(n, k) == n * choose(n - 1, k - 1)

  if n > 1 and k > 0 {
    choose_one_first(n - 1, k - 1)
    choose_one_first(n - 1, k)
    prove choose(n - 1, k - 1) == choose(n - 2, k - 2) + choose(n - 2, k - 1)
  }
}

proof fn pascals_rule(x: Int, n: Int, last: Int) {
  require n >= 1, last >= 0
  decreases last
  claim binomial_terms(x, n, last)
    == binomial_terms(x, n - 1, last) + x * binomial_terms(x, n - 1, last - 1)

  if last > 0 {
    pascals_rule(x, n, last - 1)
    prove choose(n, last) == choose(n - 1, last - 1) + choose(n - 1, last)
    prove power(x, last) == x * power(x, last - 1)
  }
}

proof fn binomial_theorem(x: Int, n: Int) {
  require n >= 0
  claim power(x + 1, n) == binomial_terms(x, n, n)

  if n > 0 {
    binomial_theorem(x, n - 1)
    pascals_rule(x, n, n)
    choose_too_many(n - 1, n)
  }
}

proof fn inner_terms_vanish(x: Int, prime: Int, last: Int) {
  require is_prime(prime), 0 <= last < prime
  decreases last
  claim divides(prime, binomial_terms(x, prime, last) - 1)

  if last > 0 {
    inner_terms_vanish(x, prime, last - 1)
    choose_one_first(prime, last)
    primes.multiple_is_divisible(prime, choose(prime - 1, last - 1), last * choose(prime, last))
    primes.prime_divides_product(prime, last, choose(prime, last))
    primes.divides_multiple(prime, choose(prime, last), power(x, last))
    term = choose(prime, last) * power(x, last)
    primes.divides_sum(prime, term, binomial_terms(x, prime, last - 1) - 1)
  }
}

pub proof fn product_of_remainders(x: Int, y: Int, modulus: Int) {
  require x >= 0, y >= 0, modulus > 0
  claim x % modulus * (y % modulus) % modulus == x * y % modulus

  big.congruent_to_remainder(x, modulus)
  big.congruent_to_remainder(y, modulus)
  big.congruent_products(x % modulus, x, y % modulus, y, modulus)
  big.same_remainder(x % modulus * (y % modulus), x * y, modulus)
}

pub proof fn one_by_remainder(x: Int, modulus: Int) {
  require x >= 0, modulus > 1
  claim divides(modulus, x - 1) == (x % modulus == 1)
}

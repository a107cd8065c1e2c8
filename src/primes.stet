// Facts about divisors and primes, for the proofs in other modules. Nothing here is compiled.

pub spec fn divides(divisor: Int, n: Int) -> Bool { divisor > 0 and n % divisor == 0 }

pub spec fn is_prime(n: Int) -> Bool {
  opaque

  claim if result { n > 1 }

  n > 1 and every divisor in 2..n { not divides(divisor, n) }
}

pub proof fn multiple_is_divisible(divisor: Int, times: Int, n: Int) {
  require divisor > 0, n == times * divisor
  claim divides(divisor, n) and n / divisor == times
}

pub proof fn divides_multiple(divisor: Int, n: Int, times: Int) {
  require divides(divisor, n)
  claim divides(divisor, n * times)

  multiple_is_divisible(divisor, n / divisor * times, n * times)
}

pub proof fn divides_in_turn(first: Int, second: Int, third: Int) {
  require divides(first, second), divides(second, third)
  claim divides(first, third)

  divides_multiple(first, second, third / second)
}

pub proof fn divides_sum(divisor: Int, a: Int, b: Int) {
  require divides(divisor, a)
  claim divides(divisor, a + b) == divides(divisor, b)

  if divides(divisor, b) {
    multiple_is_divisible(divisor, a / divisor + b / divisor, a + b)
  }

  if divides(divisor, a + b) {
    multiple_is_divisible(divisor, (a + b) / divisor - a / divisor, b)
  }
}

pub proof fn divisor_is_at_most(divisor: Int, n: Int) {
  require divides(divisor, n), n > 0
  claim divisor <= n and n / divisor >= 1 and n == n / divisor * divisor
}

pub proof fn divisor_of_prime(divisor: Int, prime: Int) {
  require is_prime(prime), divides(divisor, prime)
  claim divisor == 1 or divisor == prime

  unfold is_prime(prime)
}

// Euclid's lemma.
pub proof fn prime_divides_product(prime: Int, a: Int, b: Int) {
  require is_prime(prime), a >= 0
  decreases a
  claim divides(prime, a * b) == (divides(prime, a) or divides(prime, b))

  if divides(prime, a) {
    divides_multiple(prime, a, b)
  } else if divides(prime, b) {
    divides_multiple(prime, b, a)
  } else if divides(prime, a * b) and a >= prime {
    multiple_is_divisible(prime, a * b / prime - b, (a - prime) * b)
    prime_divides_product(prime, a - prime, b)
    divides_sum(prime, prime, a - prime)
  } else if divides(prime, a * b) and a > 1 {
    // The prime's remainder by a is a smaller number that does what a does.
    if divides(a, prime) { divisor_of_prime(a, prime) }
    multiple_is_divisible(prime, b - prime / a * (a * b / prime), prime % a * b)
    prime_divides_product(prime, prime % a, b)
  }
}

// The least divisor of n from `from` on.
spec fn least_divisor(n: Int, from: Int) -> Int {
  require 2 <= from <= n
  decreases n - from
  claim from <= result <= n and divides(result, n)
  claim every smaller in from..result { not divides(smaller, n) }

  if divides(from, n) { from } else { least_divisor(n, from + 1) }
}

pub spec fn least_prime(n: Int) -> Int {
  opaque

  require n > 1
  claim 2 <= result <= n and divides(result, n)
  claim every smaller in 2..result { not divides(smaller, n) }

  least_divisor(n, 2)
}

pub proof fn least_prime_is_prime(n: Int) {
  require n > 1
  claim is_prime(least_prime(n))

  prime = least_prime(n)
  prove every divisor in 2..prime { not divides(divisor, prime) } by {
    if divides(divisor, prime) { divides_in_turn(divisor, prime, n) }
  }

  unfold is_prime(prime)
}

pub proof fn least_prime_is_small(n: Int) {
  require n > 1
  claim least_prime(n) == n or least_prime(n) * least_prime(n) <= n

  cofactor_divides(least_prime(n), n)
  prove n / least_prime(n) == 1 or n / least_prime(n) >= least_prime(n)
}

pub proof fn cofactor_divides(divisor: Int, n: Int) {
  require divides(divisor, n), n > 0
  claim divides(n / divisor, n) and n / (n / divisor) == divisor

  divisor_is_at_most(divisor, n)
  multiple_is_divisible(n / divisor, divisor, n)
}

// Dividing by a prime leaves all the other primes.
pub proof fn without_factor(n: Int, factor: Int) {
  require n > 0, is_prime(factor), divides(factor, n)
  claim divides(n / factor, n)
  claim every prime in 2..=n {
    if is_prime(prime) and divides(prime, n) { prime == factor or divides(prime, n / factor) }
  } by {
    prime_divides_product(prime, factor, n / factor)
    if divides(prime, factor) { divisor_of_prime(prime, factor) }
  }

  cofactor_divides(factor, n)
}

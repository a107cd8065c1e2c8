// Facts about divisors and primes, for the proofs in other modules. Nothing here is compiled.

pub spec fn divides(divisor: Int, n: Int) -> Bool { divisor > 0 and n % divisor == 0 }

pub spec fn is_prime(n: Int) -> Bool {
  opaque

  claim if result { n > 1 }

  n > 1 and every divisor in 2..n { not divides(divisor, n) }
}

pub proof fn multiple_is_divisible(divisor: Int, times: Int, n: Int) {
  require divisor > 0, n == times * divisor
  claim divides(divisor, n) and n / divisor == times
}

pub proof fn divides_multiple(divisor: Int, n: Int, times: Int) {
  require divides(divisor, n)
  claim divides(divisor, n * times)
}

pub proof fn divides_in_turn(first: Int, second: Int, third: Int) {
  require divides(first, second), divides(second, third)
  claim divides(first, third)
}

pub proof fn divides_sum(divisor: Int, a: Int, b: Int) {
  require divides(divisor, a)
  claim divides(divisor, a + b) == divides(divisor, b)
}

pub proof fn divisor_is_at_most(divisor: Int, n: Int) {
  require divides(divisor, n), n > 0
  claim divisor <= n and n / divisor >= 1 and n == n / divisor * divisor
}

pub proof fn divisor_of_prime(divisor: Int, prime: Int) {
  require is_prime(prime), divides(divisor, prime)
  claim divisor == 1 or divisor == prime
}

pub proof fn two_is_prime() { claim is_prime(2) }

// Euclid's lemma.
pub proof fn prime_divides_product(prime: Int, a: Int, b: Int) {
  require is_prime(prime), a >= 0
  decreases a
  claim divides(prime, a * b) == (divides(prime, a) or divides(prime, b))

  if a >= prime {
    prime_divides_product(prime, a - prime, b)
  } else if divides(prime, a * b) and a > 1 {
    // The prime's remainder by a is a smaller number that does what a does.
    if divides(a, prime) { divisor_of_prime(a, prime) }
    multiple_is_divisible(prime, b - prime / a * (a * b / prime), prime % a * b)
    prime_divides_product(prime, prime % a, b)
  }
}

// The least divisor of n from `from` on.
spec fn least_divisor(n: Int, from: Int) -> Int {
  require 2 <= from <= n
  decreases n - from
  claim from <= result <= n and divides(result, n)
  claim every smaller in from..result { not divides(smaller, n) }

  if divides(from, n) { from } else { least_divisor(n, from + 1) }
}

pub spec fn least_prime(n: Int) -> Int {
  opaque

  require n > 1
  claim 2 <= result <= n and divides(result, n)
  claim every smaller in 2..result { not divides(smaller, n) }

  least_divisor(n, 2)
}

pub proof fn least_prime_is_prime(n: Int) {
  require n > 1
  claim is_prime(least_prime(n))
}

pub proof fn least_prime_is_small(n: Int) {
  require n > 1
  claim least_prime(n) == n or least_prime(n) * least_prime(n) <= n

  cofactor_divides(least_prime(n), n)
}

pub proof fn cofactor_divides(divisor: Int, n: Int) {
  require divides(divisor, n), n > 0
  claim divides(n / divisor, n) and n / (n / divisor) == divisor
}

// Dividing by a prime leaves all the other primes.
pub proof fn without_factor(n: Int, factor: Int) {
  require n > 0, is_prime(factor), divides(factor, n)
  claim divides(n / factor, n)
  claim every prime in 2..=n {
    if is_prime(prime) and divides(prime, n) { prime == factor or divides(prime, n / factor) }
  } by {
    prime_divides_product(prime, factor, n / factor)
  }
}

pub proof fn cancel_prime(divisor: Int, prime: Int, n: Int) {
  require is_prime(prime), divides(divisor, prime * n)
  claim divides(if divides(prime, divisor) { divisor / prime } else { divisor }, n)

  times = prime * n / divisor
  if divides(prime, divisor) {
    divisor_is_at_most(prime, divisor)
  } else {
    prime_divides_product(prime, divisor, times)
    multiple_is_divisible(divisor, times / prime, n)
  }
}

// How many times a prime divides n.
pub spec fn multiplicity(prime: Int, n: Int) -> Int {
  opaque

  decreases n
  claim result >= 0
  claim if prime > 1 and n > 0 { (result > 0) == divides(prime, n) }

  if prime > 1 and n > 0 and divides(prime, n) { multiplicity(prime, n / prime) + 1 } else { 0 }
}

pub proof fn multiplicities_add(prime: Int, a: Int, b: Int) {
  require is_prime(prime), a > 0, b > 0
  decreases a + b
  claim multiplicity(prime, a * b) == multiplicity(prime, a) + multiplicity(prime, b)

  prime_divides_product(prime, a, b)
  if divides(prime, a) {
    multiple_is_divisible(prime, a / prime * b, a * b)
    multiplicities_add(prime, a / prime, b)
  } else if divides(prime, b) {
    divisor_is_at_most(prime, b)
    multiplicities_add(prime, a, b / prime)
  }
}

pub proof fn cancel(a: Int, b: Int, factor: Int) {
  require factor > 0, a * factor == b * factor
  claim a == b
}

pub proof fn other_prime_is_ignored(prime: Int, other: Int, n: Int) {
  require is_prime(prime), is_prime(other), prime != other
  claim divides(prime, other * n) == divides(prime, n)

  prime_divides_product(prime, other, n)
}

pub proof fn least_prime_of_rest(factor: Int, rest: Int) {
  require is_prime(factor), rest >= 1, least_prime(factor * rest) != factor
  claim rest > 1 and least_prime(rest) == least_prime(factor * rest)

  other_prime_is_ignored(least_prime(factor * rest), factor, rest)
  divides_multiple(least_prime(rest), rest, factor)
}

pub proof fn divisors_by_prime(divisor: Int, prime: Int, n: Int) {
  require is_prime(prime), divisor > 0
  claim divides(divisor, prime * n)
    == divides(if divides(prime, divisor) { divisor / prime } else { divisor }, n)

  if divides(divisor, prime * n) { cancel_prime(divisor, prime, n) }
}

pub proof fn divides_by_multiplicities(divisor: Int, n: Int) {
  require divisor > 0, n > 0
  require every prime in 2..=divisor {
    if is_prime(prime) { multiplicity(prime, divisor) <= multiplicity(prime, n) }
  }

  decreases divisor
  claim divides(divisor, n)

  if divisor > 1 {
    least = least_prime(divisor)
    least_prime_is_prime(divisor)
    prove multiplicity(least, divisor) > 0 and divides(least, n)
    prove every prime in 2..=divisor / least {
      if is_prime(prime) {
        multiplicity(prime, divisor / least) <= multiplicity(prime, n / least)
      }
    } by {
      multiplicities_add(prime, divisor / least, least)
      multiplicities_add(prime, n / least, least)
    }

    divides_by_multiplicities(divisor / least, n / least)
  }
}

pub proof fn divides_by_each(n: Int, first: Int, second: Int) {
  require first > 0, second > 0
  claim divides(first * second, n) == (divides(first, n) and divides(second, n / first))
  claim if divides(first * second, n) { n / first / second == n / (first * second) }
}

pub spec fn gcd(a: Int, b: Int) -> Int {
  decreases b

  if b <= 0 { a } else { gcd(b, a % b) }
}

pub proof fn gcd_divides(a: Int, b: Int) {
  require a >= 0, b >= 0, a + b > 0
  decreases b
  claim divides(gcd(a, b), a) and divides(gcd(a, b), b)

  if b > 0 { gcd_divides(b, a % b) }
}

proof fn gcd_keeps_divisors(divisor: Int, a: Int, b: Int, other: Int) {
  require a >= 0, b >= 0, divides(divisor, a * other), divides(divisor, b * other)
  decreases b
  claim divides(divisor, gcd(a, b) * other)

  if b > 0 { gcd_keeps_divisors(divisor, b, a % b, other) }
}

// What a divisor of n * other doesn't have in common with n, it has in common with the other.
pub proof fn rest_divides_other(divisor: Int, n: Int, other: Int) {
  require n >= 0, divides(divisor, n * other)

  spec common = gcd(n, divisor)
  claim divides(common, n) and divides(common, divisor) and divides(divisor / common, other)

  gcd_divides(n, divisor)
  gcd_keeps_divisors(divisor, n, divisor, other)
  divides_by_each(common * other, common, divisor / common)
}

// Facts about divisors and primes, for the proofs in other modules. Nothing here is compiled.

pub spec fn divides(divisor: Int, n: Int) -> Bool { divisor > 0 and n % divisor == 0 }

pub spec fn is_prime(n: Int) -> Bool {
  opaque

  claim if result { n > 1 }

  n > 1 and every divisor in 2..n { not divides(divisor, n) }
}

pub proof fn multiple_is_divisible(divisor: Int, times: Int, n: Int) {
  require divisor > 0, n == times * divisor
  claim divides(divisor, n) and n / divisor == times
}

pub proof fn divides_multiple(divisor: Int, n: Int, times: Int) {
  require divides(divisor, n)
  claim divides(divisor, n * times)

  multiple_is_divisible(divisor, n / divisor * times, n * times)
}

pub proof fn divides_in_turn(first: Int, second: Int, third: Int) {
  require divides(first, second), divides(second, third)
  claim divides(first, third)

  divides_multiple(first, second, third / second)
}

pub proof fn divides_sum(divisor: Int, a: Int, b: Int) {
  require divides(divisor, a)
  claim divides(divisor, a + b) == divides(divisor, b)

  if divides(divisor, b) {
    multiple_is_divisible(divisor, a / divisor + b / divisor, a + b)
  }

  if divides(divisor, a + b) {
    multiple_is_divisible(divisor, (a + b) / divisor - a / divisor, b)
  }
}

pub proof fn divisor_is_at_most(divisor: Int, n: Int) {
  require divides(divisor, n), n > 0
  claim divisor <= n and n / divisor >= 1 and n == n / divisor * divisor
}

pub proof fn divisor_of_prime(divisor: Int, prime: Int) {
  require is_prime(prime), divides(divisor, prime)
  claim divisor == 1 or divisor == prime

  unfold is_prime(prime)
}

pub proof fn two_is_prime() {
  claim is_prime(2)

  unfold is_prime(2)
}

// Euclid's lemma.
pub proof fn prime_divides_product(prime: Int, a: Int, b: Int) {
  require is_prime(prime), a >= 0
  decreases a
  claim divides(prime, a * b) == (divides(prime, a) or divides(prime, b))

  if divides(prime, a) {
    divides_multiple(prime, a, b)
  } else if divides(prime, b) {
    divides_multiple(prime, b, a)
  } else if divides(prime, a * b) and a >= prime {
    multiple_is_divisible(prime, a * b / prime - b, (a - prime) * b)
    prime_divides_product(prime, a - prime, b)
    divides_sum(prime, prime, a - prime)
  } else if divides(prime, a * b) and a > 1 {
    // The prime's remainder by a is a smaller number that does what a does.
    if divides(a, prime) { divisor_of_prime(a, prime) }
    multiple_is_divisible(prime, b - prime / a * (a * b / prime), prime % a * b)
    prime_divides_product(prime, prime % a, b)
  }
}

// The least divisor of n from `from` on.
spec fn least_divisor(n: Int, from: Int) -> Int {
  require 2 <= from <= n
  decreases n - from
  claim from <= result <= n and divides(result, n)
  claim every smaller in from..result { not divides(smaller, n) }

  if divides(from, n) { from } else { least_divisor(n, from + 1) }
}

pub spec fn least_prime(n: Int) -> Int {
  opaque

  require n > 1
  claim 2 <= result <= n and divides(result, n)
  claim every smaller in 2..result { not divides(smaller, n) }

  least_divisor(n, 2)
}

pub proof fn least_prime_is_prime(n: Int) {
  require n > 1
  claim is_prime(least_prime(n))

  prime = least_prime(n)
  prove every divisor in 2..prime { not divides(divisor, prime) } by {
    if divides(divisor, prime) { divides_in_turn(divisor, prime, n) }
  }

  unfold is_prime(prime)
}

pub proof fn least_prime_is_small(n: Int) {
  require n > 1
  claim least_prime(n) == n or least_prime(n) * least_prime(n) <= n

  cofactor_divides(least_prime(n), n)
  prove n / least_prime(n) == 1 or n / least_prime(n) >= least_prime(n)
}

pub proof fn cofactor_divides(divisor: Int, n: Int) {
  require divides(divisor, n), n > 0
  claim divides(n / divisor, n) and n / (n / divisor) == divisor

  divisor_is_at_most(divisor, n)
  multiple_is_divisible(n / divisor, divisor, n)
}

// Dividing by a prime leaves all the other primes.
pub proof fn without_factor(n: Int, factor: Int) {
  require n > 0, is_prime(factor), divides(factor, n)
  claim divides(n / factor, n)
  claim every prime in 2..=n {
    if is_prime(prime) and divides(prime, n) { prime == factor or divides(prime, n / factor) }
  } by {
    prime_divides_product(prime, factor, n / factor)
    if divides(prime, factor) { divisor_of_prime(prime, factor) }
  }

  cofactor_divides(factor, n)
}

pub proof fn cancel_prime(divisor: Int, prime: Int, n: Int) {
  require is_prime(prime), divides(divisor, prime * n)
  claim divides(if divides(prime, divisor) { divisor / prime } else { divisor }, n)

  times = prime * n / divisor
  if divides(prime, divisor) {
    divisor_is_at_most(prime, divisor)
    prove prime * n == prime * (times * (divisor / prime))
    multiple_is_divisible(divisor / prime, times, n)
  } else {
    multiple_is_divisible(prime, n, divisor * times)
    prime_divides_product(prime, divisor, times)
    prove prime * n == prime * (times / prime * divisor)
    multiple_is_divisible(divisor, times / prime, n)
  }
}

// How many times a prime divides n.
pub spec fn multiplicity(prime: Int, n: Int) -> Int {
  opaque

  decreases n
  claim result >= 0
  claim if prime > 1 and n > 0 { (result > 0) == divides(prime, n) }

  if prime > 1 and n > 0 and divides(prime, n) { multiplicity(prime, n / prime) + 1 } else { 0 }
}

pub proof fn multiplicities_add(prime: Int, a: Int, b: Int) {
  require is_prime(prime), a > 0, b > 0
  decreases a + b
  claim multiplicity(prime, a * b) == multiplicity(prime, a) + multiplicity(prime, b)

  prime_divides_product(prime, a, b)
  unfold multiplicity(prime, a * b)
  if divides(prime, a) {
    divisor_is_at_most(prime, a)
    unfold multiplicity(prime, a)
    multiple_is_divisible(prime, a / prime * b, a * b)
    multiplicities_add(prime, a / prime, b)
  } else if divides(prime, b) {
    divisor_is_at_most(prime, b)
    unfold multiplicity(prime, b)
    multiple_is_divisible(prime, a * (b / prime), a * b)
    multiplicities_add(prime, a, b / prime)
  }
}

pub proof fn cancel(a: Int, b: Int, factor: Int) {
  require factor > 0, a * factor == b * factor
  claim a == b
}

pub proof fn other_prime_is_ignored(prime: Int, other: Int, n: Int) {
  require is_prime(prime), is_prime(other), prime != other
  claim divides(prime, other * n) == divides(prime, n)

  prime_divides_product(prime, other, n)
  if divides(prime, other) { divisor_of_prime(prime, other) }
}

pub proof fn least_prime_of_rest(factor: Int, rest: Int) {
  require is_prime(factor), rest >= 1, least_prime(factor * rest) != factor
  claim rest > 1 and least_prime(rest) == least_prime(factor * rest)

  least_prime_is_prime(factor * rest)
  other_prime_is_ignored(least_prime(factor * rest), factor, rest)
  divides_multiple(least_prime(rest), rest, factor)
}

pub proof fn divisors_by_prime(divisor: Int, prime: Int, n: Int) {
  require is_prime(prime), divisor > 0
  claim divides(divisor, prime * n)
    == divides(if divides(prime, divisor) { divisor / prime } else { divisor }, n)

  if divides(divisor, prime * n) {
    cancel_prime(divisor, prime, n)
  } else if divides(prime, divisor) and divides(divisor / prime, n) {
    multiple_is_divisible(divisor, n / (divisor / prime), prime * n)
  } else if divides(divisor, n) {
    divides_multiple(divisor, n, prime)
  }
}

pub proof fn divides_by_multiplicities(divisor: Int, n: Int) {
  require divisor > 0, n > 0
  require every prime in 2..=divisor {
    if is_prime(prime) { multiplicity(prime, divisor) <= multiplicity(prime, n) }
  }

  decreases divisor
  claim divides(divisor, n)

  if divisor > 1 {
    least = least_prime(divisor)
    least_prime_is_prime(divisor)
    prove multiplicity(least, divisor) > 0 and divides(least, n)
    divisor_is_at_most(least, divisor)
    divisor_is_at_most(least, n)
    prove every prime in 2..=divisor / least {
      if is_prime(prime) {
        multiplicity(prime, divisor / least) <= multiplicity(prime, n / least)
      }
    } by {
      multiplicities_add(prime, divisor / least, least)
      multiplicities_add(prime, n / least, least)
    }

    divides_by_multiplicities(divisor / least, n / least)
    divisors_by_prime(divisor, least, n / least)
  }
}

pub proof fn factors_divide(a: Int, b: Int, n: Int) {
  require a > 0, b > 0, divides(a * b, n)
  claim divides(a, n) and divides(b, n)

  divides_by_each(n, a, b)
  divides_by_each(n, b, a)
}

pub proof fn divides_by_each(n: Int, first: Int, second: Int) {
  require first > 0, second > 0
  claim divides(first * second, n) == (divides(first, n) and divides(second, n / first))
  claim if divides(first * second, n) { n / first / second == n / (first * second) }

  if divides(first * second, n) {
    times = n / (first * second)
    multiple_is_divisible(first, times * second, n)
    multiple_is_divisible(second, times, n / first)
  } else if divides(first, n) and divides(second, n / first) {
    multiple_is_divisible(first * second, n / first / second, n)
  }
}

pub spec fn gcd(a: Int, b: Int) -> Int {
  decreases b

  if b <= 0 { a } else { gcd(b, a % b) }
}

pub proof fn gcd_divides(a: Int, b: Int) {
  require a >= 0, b >= 0, a + b > 0
  decreases b
  claim divides(gcd(a, b), a) and divides(gcd(a, b), b)

  if b > 0 {
    gcd_divides(b, a % b)
    divides_multiple(gcd(a, b), b, a / b)
    divides_sum(gcd(a, b), b * (a / b), a % b)
  }
}

proof fn gcd_keeps_divisors(divisor: Int, a: Int, b: Int, other: Int) {
  require a >= 0, b >= 0, divides(divisor, a * other), divides(divisor, b * other)
  decreases b
  claim divides(divisor, gcd(a, b) * other)

  if b > 0 {
    divides_multiple(divisor, b * other, a / b)
    prove a * other == b * other * (a / b) + a % b * other
    divides_sum(divisor, b * other * (a / b), a % b * other)
    gcd_keeps_divisors(divisor, b, a % b, other)
  }
}

// What a divisor of n * other doesn't have in common with n, it has in common with the other.
pub proof fn rest_divides_other(divisor: Int, n: Int, other: Int) {
  require n >= 0, divides(divisor, n * other)

  spec common = gcd(n, divisor)
  claim divides(common, n) and divides(common, divisor) and divides(divisor / common, other)

  gcd_divides(n, divisor)
  multiple_is_divisible(divisor, other, divisor * other)
  gcd_keeps_divisors(divisor, n, divisor, other)
  divisor_is_at_most(common, divisor)
  divides_by_each(common * other, common, divisor / common)
  multiple_is_divisible(common, other, common * other)
}

// Why every prime passes the strong test.
part of primality

proof fn next_square(n: Int, base: Int, times: Int) {
  require n > 1, base >= 0, times >= 0
  claim squared(n, base, times + 1) == squared(n, base, times) * squared(n, base, times) % n
  claim 0 <= squared(n, base, times) < n

  exponent = odd_part(n - 1) * power(2, times)
  big.exponents_add(base, exponent, exponent)
}

// Going back from a 1, the first square root that isn't 1 is -1.
proof fn before_a_one(prime: Int, base: Int, times: Int) {
  require is_prime(prime), base >= 0, times >= 0, squared(prime, base, times) == 1
  decreases times
  claim squared(prime, base, 0) == 1
    or any earlier in 0..times { squared(prime, base, earlier) == prime - 1 }

  if times > 0 {
    root = squared(prime, base, times - 1)
    next_square(prime, base, times - 1)
    orders.root_of_one(root, prime)
    if root == 1 { before_a_one(prime, base, times - 1) }
  }
}

proof fn primes_pass_strong_test(prime: Int, base: Int) {
  require is_prime(prime), 0 < base, not divides(prime, base)
  claim is_strong_probable_prime(prime, base)

  orders.fermats_little_theorem(base, prime)
  before_a_one(prime, base, twos_in(prime - 1))
}

proof fn primes_pass_every_base(prime: Int) {
  require is_prime(prime), every base in proving_bases { prime % base != 0 }
  claim every base in proving_bases { is_strong_probable_prime(prime, base) } by {
    primes_pass_strong_test(prime, base)
  }

  prove prime > 41
}

proof fn square_and_multiply(base: Int, exponent: Int, bit: Int, n: Int) {
  require base >= 0, exponent >= 0, bit >= 0, n > 0

  spec half = power(base, exponent / power(2, bit + 1)) % n
  spec multiplier = if exponent / power(2, bit) % 2 == 1 { base } else { 1 }
  claim power(base, exponent / power(2, bit)) % n == half * half * multiplier % n

  big.square_and_multiply_mod(base, exponent, bit, n)
}

proof fn only_ones_follow(n: Int, base: Int, from: Int, to: Int) {
  require n > 1, base >= 0, from >= 0
  decreases to - from
  claim if squared(n, base, from) == 1 {
    every times in from..to { squared(n, base, times) == 1 }
  }

  if from < to and squared(n, base, from) == 1 {
    next_square(n, base, from)
    only_ones_follow(n, base, from + 1, to)
  }
}

proof fn no_minus_one_before(n: Int, base: Int, end: Int) {
  require n > 1, base >= 0, end >= 0
  claim every times in 0..end {
    if squared(n, base, times) == n - 1 { squared(n, base, end) == 1 }
  } by {
    next_square(n, base, times)
    big.division_is_unique((n - 1) * (n - 1), n, n - 2, 1)
    only_ones_follow(n, base, times + 1, end + 1)
  }
}

// 2^factor - 1 divides 2^bits - 1.
proof fn mersenne_has_divisor(bits: Int, factor: Int) {
  require 1 < factor < bits, divides(factor, bits)
  claim not is_prime(power(2, bits) - 1)

  divisor = power(2, factor) - 1
  big.exponents_add(2, factor, bits - factor)
  orders.one_stays_one(2, factor, bits / factor, divisor)
}

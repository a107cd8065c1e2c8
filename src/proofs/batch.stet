// Why Montgomery's arithmetic gives the plain power. These only say anything of an odd q.
part of batch

spec fn radix() -> Int { 1 << 64 }

spec fn is_inverse(q: Int, inverse: Int) -> Bool {
  opaque

  q % 2 != 1 or divides(radix(), q * inverse - 1)
}

// Whether x is n in Montgomery form.
spec fn stands_for(x: Int, n: Int, q: Int) -> Bool {
  opaque

  q % 2 != 1 or (0 <= x < q and is_congruent(x, n * radix(), q))
}

spec fn is_product(product: Int, a: Int, b: Int, q: Int) -> Bool {
  opaque

  q % 2 != 1 or a >= q or (0 <= product < q and is_congruent(product * radix(), a * b, q))
}

// 2 to the power of how many bits of an inverse are right after this many steps.
spec fn right_bits(steps: Int) -> Int {
  match steps {
    0 => 1 << 5
    1 => 1 << 10
    2 => 1 << 20
    3 => 1 << 40
    else => 1 << 64
  }
}

proof fn first_guess(q: u64) {
  claim if q % 2 == 1 { divides(32, q * ((3 *% q) ^ 2) - 1) }

  guess = (3 *% q) ^ 2
  prove if q % 2 == 1 { q % 32 * (guess % 32) % 32 == 1 } by bits
}

proof fn newton_step(q: u64, inverse: u64, step: Int) {
  require 0 <= step < 4

  spec next = inverse *% (2 -% q *% inverse)
  claim if divides(right_bits(step), q * inverse - 1) {
    divides(right_bits(step + 1), q * next - 1)
  }

  (modulus, longer) = (right_bits(step), right_bits(step + 1))
  if divides(modulus, q * inverse - 1) {
    error = (q * inverse - 1) / modulus
    factor = 2 -% q *% inverse
    wraps = (factor - (2 - q * inverse)) / radix()
    carried = inverse * factor / radix()
    prove factor == 2 - q * inverse + wraps * radix()
    rest = q * inverse * wraps - q * carried

    // The new error is the old one squared, apart from multiples of 2^64.
    prove q * inverse - 1 == error * modulus
    prove q * next - 1 == rest * radix() - error * error * (modulus * modulus)
    prove divides(longer, radix()) and divides(longer, modulus * modulus)
  }
}

proof fn low_words_cancel(a: u64, b: u64, q: u64, inverse: u64) {
  spec times = a *% b *% inverse
  spec difference = a * b / radix() - times * q / radix()
  spec product = if difference < 0 { difference + q } else { difference }
  claim if is_inverse(q, inverse) { is_product(product, a, b, q) }
  claim every other: u64 {
    if q % 2 != 1 or a >= q { is_product(other, a, b, q) }
  }

  claim if is_inverse(q, inverse) and q % 2 == 1 and a < q { 0 <= product < q }

  if is_inverse(q, inverse) and q % 2 == 1 and a < q {
    low = a *% b
    prove times * q % radix() == low
    prove 0 <= a * b < q * radix() and 0 <= times * q < q * radix()
    big.congruent_by_multiple(
      product * radix(),
      a * b,
      (if difference < 0 { radix() } else { 0 }) - times,
      q,
    )
  }
}

proof fn cancel_radix(x: Int, y: Int, q: Int) {
  require q % 2 == 1, is_congruent(x * radix(), y * radix(), q)
  claim is_congruent(x, y, q)

  big.cancel_radix(x, y, 1, q)
}

proof fn products_stand_for(product: Int, a: Int, m: Int, b: Int, n: Int, q: Int) {
  require is_product(product, a, b, q), stands_for(a, m, q), stands_for(b, n, q)
  claim stands_for(product, m * n, q)

  if q % 2 == 1 { cancel_radix(product, m * n * radix(), q) }
}

proof fn leaves_as_target(candidates: Candidates, plain: Int, x: Int, q: Int) {
  require is_product(plain, x, 1, q), stands_for(x, power(candidates.base, candidates.exponent), q)
  require q > 1, q % 2 == 1, candidates.is_passed_by(q)
  claim plain == if candidates.is_plus { q - 1 } else { 1 }

  whole = power(candidates.base, candidates.exponent)
  cancel_radix(plain, whole, q)
  primes.divides_sum(q, plain - whole, whole + if candidates.is_plus { 1 } else { -1 })
}

proof fn next_bit(base: Int, exponent: Order, bit: Int) {
  require 0 <= bit < 63

  spec half = power(base, exponent >> (bit + 1))
  claim power(base, exponent >> bit)
    == if (exponent >> bit) & 1 == 1 { half * half * base } else { half * half }

  prove exponent >> bit == 2 * (exponent >> (bit + 1)) + ((exponent >> bit) & 1) by bits
  big.exponents_add(base, exponent >> (bit + 1), exponent >> (bit + 1))
}

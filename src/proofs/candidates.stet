// Why a piece's primes are candidates, and have the symbol that they do.
part of candidates

proof fn primes_are_candidates(piece: Piece, candidates: Candidates, prime: Int) {
  require candidates.base == piece.base, candidates.is_plus == (piece.order % 2 == 0)
  require piece.order == candidates.exponent * if candidates.is_plus { 2 } else { 1 }
  require is_prime(prime), divides(prime, phi(piece.base, piece.order))
  claim divides(prime, 2 * candidates.exponent) or candidates.is_hit(prime)

  (base, exponent) = (piece.base, candidates.exponent)
  if not divides(prime, 2 * exponent) {
    cyclotomic.primes_of_piece(base, piece.order, prime)
    orders.order_divides_prime_less_one(base, prime)
    if divides(2, prime) { primes.divisor_of_prime(2, prime) }
    if candidates.is_plus {
      big.exponents_add(base, exponent, exponent)
      orders.root_of_one(power(base, exponent), prime)
    } else {
      // The order is odd, so it and 2 divide prime - 1 together.
      primes.two_is_prime()
      primes.divisors_by_prime(exponent, 2, (prime - 1) / 2)
      primes.divides_by_each(prime - 1, 2, exponent)
    }

    prove divides(2 * exponent, prime - 1)
    orders.one_by_remainder(prime, 2 * exponent)
  }
}

pub proof fn hits_have_a_symbol(candidates: Candidates, prime: Int) {
  require candidates.is_hit(prime)

  spec times = prime / (2 * candidates.exponent)
  claim orders.symbol(candidates.base, prime)
    == if candidates.is_plus and times % 2 == 1 { -1 } else { 1 }
  claim not divides(prime, candidates.base)

  (base, exponent) = (candidates.base, candidates.exponent)
  if candidates.is_plus {
    orders.powers_of_minus_one(base, exponent, times, prime)
    primes.divides_sum(prime, power(base, exponent) + 1, -1)

    if divides(prime, base) {
      primes.divides_multiple(prime, base, power(base, exponent - 1))
    }
  } else {
    orders.one_stays_one(base, exponent, times, prime)
    if divides(prime, base) { orders.never_one(base, exponent, prime) }
  }
}

// Which primes divide a piece, and why the pieces multiply to the number.
part of cyclotomic

// The code works out Φorder(x) as a fraction of powers of x less 1. This is its top, or its bottom.
spec fn side(x: Int, order: Int, is_top: Bool) -> Int {
  opaque

  decreases order

  if order <= 1 {
    return if is_top { x - 1 } else { 1 }
  }

  prime = least_prime(order)
  rest = order / prime
  side(power(x, prime), rest, is_top)
    * if divides(prime, rest) { 1 } else { side(x, rest, not is_top) }
}

spec fn quotient(x: Int, order: Int) -> Int {
  opaque

  side(x, order, true) / max(side(x, order, false), 1)
}

proof fn side_is_positive(x: Int, order: Int, is_top: Bool) {
  require x > 1
  decreases order
  claim side(x, order, is_top) > 0

  if order > 1 {
    prime = least_prime(order)
    side_is_positive(power(x, prime), order / prime, is_top)
    side_is_positive(x, order / prime, not is_top)
  }
}

// How many times a prime divides Φorder(x).
spec fn times_in_piece(prime: Int, x: Int, order: Int) -> Int {
  multiplicity(prime, side(x, order, true)) - multiplicity(prime, side(x, order, false))
}

proof fn times_in_smaller_pieces(prime: Int, x: Int, order: Int) {
  require is_prime(prime), x > 1, order > 1

  spec factor = least_prime(order)
  spec rest = order / factor
  claim times_in_piece(prime, x, order)
    == times_in_piece(prime, power(x, factor), rest)
      - if divides(factor, rest) { 0 } else { times_in_piece(prime, x, rest) }

  raised = power(x, factor)
  side_is_positive(raised, rest, true)
  primes.multiplicities_add(prime, side(raised, rest, true), side(x, rest, false))
  primes.multiplicities_add(prime, side(raised, rest, false), side(x, rest, true))
}

// A prime that doesn't divide the order is only in the piece for the base's own order modulo it.
proof fn times_by_order(prime: Int, x: Int, order: Int) {
  require is_prime(prime), x > 1, order >= 1, not divides(prime, order)
  decreases order
  claim times_in_piece(prime, x, order)
    == if order_of(x, prime) == order { multiplicity(prime, power(x, order) - 1) } else { 0 }

  if order > 1 {
    factor = least_prime(order)
    rest = order / factor
    primes.prime_divides_product(prime, rest, factor)
    times_in_smaller_pieces(prime, x, order)
    times_by_order(prime, power(x, factor), rest)
    times_by_order(prime, x, rest)
    orders.order_of_power(x, factor, prime)
    orders.exponents_multiply(x, factor, rest)
    if order_of(x, prime) == rest { orders.multiplicity_stays(x, rest, factor, prime) }
  }
}

// The step from a smaller order works for any prime, and not just for the least.
proof fn times_for_any_factor(prime: Int, x: Int, factor: Int, rest: Int) {
  require is_prime(prime), is_prime(factor), x > 1, rest >= 1
  decreases rest
  claim times_in_piece(prime, x, factor * rest)
    == times_in_piece(prime, power(x, factor), rest)
      - if divides(factor, rest) { 0 } else { times_in_piece(prime, x, rest) }

  order = factor * rest
  least = least_prime(order)
  times_in_smaller_pieces(prime, x, order)
  if least != factor {
    primes.least_prime_of_rest(factor, rest)
    inner = rest / least
    primes.multiple_is_divisible(least, factor * inner, order)
    times_for_any_factor(prime, power(x, least), factor, inner)
    times_for_any_factor(prime, x, factor, inner)
    times_in_smaller_pieces(prime, power(x, factor), rest)
    times_in_smaller_pieces(prime, x, rest)
    orders.exponents_multiply(x, least, factor)
    primes.other_prime_is_ignored(least, factor, inner)
    primes.other_prime_is_ignored(factor, least, inner)
  }
}

proof fn times_are_not_negative(prime: Int, x: Int, order: Int) {
  require is_prime(prime), x > 1, order >= 1
  decreases order
  claim times_in_piece(prime, x, order) >= 0

  if divides(prime, order) {
    rest = order / prime
    times_for_any_factor(prime, x, prime, rest)
    times_are_not_negative(prime, power(x, prime), rest)
    if not divides(prime, rest) {
      times_by_order(prime, x, rest)
      times_by_order(prime, power(x, prime), rest)
      orders.order_of_power(x, prime, prime)
      orders.exponents_multiply(x, prime, rest)
      if order_of(x, prime) == rest { orders.multiplicity_stays(x, rest, prime, prime) }
    }
  }
}

proof fn quotient_is_whole(x: Int, order: Int) {
  require x > 1, order >= 1
  claim quotient(x, order) > 0
    and quotient(x, order) * side(x, order, false) == side(x, order, true)

  (top, bottom) = (side(x, order, true), side(x, order, false))
  side_is_positive(x, order, true)
  prove every prime in 2..=bottom {
    if is_prime(prime) { multiplicity(prime, bottom) <= multiplicity(prime, top) }
  } by {
    times_are_not_negative(prime, x, order)
  }

  primes.divides_by_multiplicities(bottom, top)
}

proof fn quotient_step(x: Int, order: Int) {
  require x > 1, order >= 1
  claim if order == 1 { quotient(x, order) == x - 1 }
  claim if order > 1 {
    prime = least_prime(order)
    rest = order / prime
    lower = if divides(prime, rest) { 1 } else { quotient(x, rest) }
    lower > 0
      and quotient(power(x, prime), rest) == quotient(x, order) * lower
      and divides(lower, quotient(power(x, prime), rest))
      and quotient(power(x, prime), rest) / lower == quotient(x, order)
  }

  quotient_is_whole(x, order)
  if order > 1 {
    prime = least_prime(order)
    (rest, raised) = (order / prime, power(x, prime))
    quotient_is_whole(raised, rest)
    if not divides(prime, rest) {
      bottoms = side(raised, rest, false) * side(x, rest, false)
      primes.cancel(quotient(raised, rest), quotient(x, order) * quotient(x, rest), bottoms)
    }
  }
}

// The product of the quotients for the divisors of n up to `last`, without the multiples of `skip`.
spec fn quotient_product(x: Int, n: Int, skip: Int, last: Int) -> Int {
  decreases last

  if last < 1 { return 1 }
  is_counted = divides(last, n) and not divides(skip, last)
  quotient_product(x, n, skip, last - 1) * if is_counted { quotient(x, last) } else { 1 }
}

proof fn quotient_product_ends(x: Int, n: Int, skip: Int, last: Int) {
  require x > 1, n >= 1
  decreases last
  claim quotient_product(x, n, skip, last) > 0
  claim if last >= n {
    quotient_product(x, n, skip, last) == quotient_product(x, n, skip, n)
  }

  if last >= 1 {
    quotient_product_ends(x, n, skip, last - 1)
    quotient_is_whole(x, last)
  }
}

// With p the least prime of n, each divisor of n is a divisor of n/p, or p times one.
proof fn quotient_product_step(x: Int, n: Int, last: Int) {
  require x > 1, n > 1, last >= 0
  decreases last

  spec prime = least_prime(n)
  spec rest = n / prime
  claim quotient_product(x, n, 0, last) * quotient_product(x, rest, prime, last / prime)
    == quotient_product(x, rest, prime, last)
      * quotient_product(power(x, prime), rest, 0, last / prime)

  if last > 0 {
    quotient_product_step(x, n, last - 1)
    primes.divisor_is_at_most(prime, n)
    primes.divisors_by_prime(last, prime, rest)
    if divides(prime, last) {
      inner = last / prime
      primes.divisor_is_at_most(prime, last)
      big.division_is_unique(last - 1, prime, inner - 1, prime - 1)
      if divides(last, n) {
        primes.divides_in_turn(least_prime(last), last, n)
        quotient_step(x, last)
      }
    }
  }
}

proof fn quotients_multiply_to_power(x: Int, n: Int) {
  require x > 1, n >= 1
  decreases n
  claim quotient_product(x, n, 0, n) == power(x, n) - 1

  if n > 1 {
    prime = least_prime(n)
    rest = n / prime
    quotients_multiply_to_power(power(x, prime), rest)
    orders.exponents_multiply(x, prime, rest)
    quotient_product_step(x, n, n)
    quotient_product_ends(x, rest, prime, n)
  }
}

proof fn phi_product_is_of_quotients(x: Int, n: Int, last: Int) {
  require x > 1, last >= 0
  decreases last
  claim phi_product(x, n, last) == quotient_product(x, n, 0, last)
  claim if last >= 1 { phi(x, last) == quotient(x, last) }

  if last >= 1 {
    earlier = quotient_product(x, last, 0, last - 1)
    phi_product_is_of_quotients(x, n, last - 1)
    phi_product_is_of_quotients(x, last, last - 1)
    quotients_multiply_to_power(x, last)
    quotient_product_ends(x, last, 0, last - 1)
    primes.multiple_is_divisible(earlier, quotient(x, last), power(x, last) - 1)
  }
}

proof fn phi_is_quotient(x: Int, order: Int) {
  require x > 1, order >= 1
  claim phi(x, order) == quotient(x, order)

  phi_product_is_of_quotients(x, order, order)
}

// Apart from those of the order, a piece's primes are the ones for which the base has that order.
pub proof fn primes_of_piece(x: Int, order: Int, prime: Int) {
  require x > 1, order >= 1, is_prime(prime), not divides(prime, order)
  claim divides(prime, phi(x, order)) == (order_of(x, prime) == order)

  phi_is_quotient(x, order)
  quotient_is_whole(x, order)
  primes.multiplicities_add(prime, phi(x, order), side(x, order, false))
  times_by_order(prime, x, order)
}

spec fn bottom_value(x: Int, bottom: Int?) -> Int {
  claim result >= 1

  if bottom is some(lower) { max(power(x, lower) - 1, 1) } else { 1 }
}

proof fn plus_one_is_ratio(x: Int, n: Int) {
  require x > 1, n >= 1
  claim (power(x, 2 * n) - 1) / bottom_value(x, n) == power(x, n) + 1

  big.exponents_add(x, n, n)
}

spec fn is_kept(order: Int, top: Int, bottom: Int?) -> Bool {
  divides(order, top) and not (bottom is some(lower) and divides(order, lower))
}

// Whether these are the ratio's pieces, up to the order `last`.
spec fn lists_ratio(list: [Piece], x: Int, top: Int, bottom: Int?, last: Int) -> Bool {
  (every piece in list {
    piece.base == x and piece.order <= last and is_kept(piece.order, top, bottom)
  })
    and (every j in 0..list.size {
      every i in 0..j { list[i].order < list[j].order }
    })
    and every order in 1..=last {
      if is_kept(order, top, bottom) {
        any piece in list { piece.order == order }
      }
    }
}

proof fn first_pieces_of_ratio(list: [Piece], x: Int, top: Int, bottom: Int?, last: Int) {
  require last >= 0, lists_ratio(list, x, top, bottom, last)
  require if bottom is some(lower) { divides(lower, top) }
  decreases last
  claim phi_product(x, top, last)
    == product_of_pieces(list) * if bottom is some(lower) { phi_product(x, lower, last) } else { 1 }

  if last > 0 {
    if is_kept(last, top, bottom) {
      first_pieces_of_ratio(list[..list.size - 1], x, top, bottom, last - 1)
    } else {
      first_pieces_of_ratio(list, x, top, bottom, last - 1)
    }
  }
}

proof fn pieces_multiply_to_ratio(list: [Piece], x: Int, top: Int, bottom: Int?) {
  require x > 1, top >= 1, lists_ratio(list, x, top, bottom, top)
  require if bottom is some(lower) { divides(lower, top) }
  claim product_of_pieces(list) == (power(x, top) - 1) / bottom_value(x, bottom)

  first_pieces_of_ratio(list, x, top, bottom, top)
  phi_product_is_of_quotients(x, top, top)
  if bottom is some(lower) {
    phi_product_is_of_quotients(x, lower, top)
    quotient_product_ends(x, lower, 0, top)
    quotients_multiply_to_power(x, lower)
  }
}

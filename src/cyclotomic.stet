// Splits a number into the pieces that algebra guarantees. They all come from one identity:
// b^n - 1 is the product of the cyclotomic values Φd(b), for the divisors d of n.
part proofs/cyclotomic

import big { Nat, power }
import ./number { Base, Number, exact_quotient, power_minus_one }
import ./orders { order_of }
import ./primes { divides, is_prime, least_prime, multiplicity }
import ./word

// An order divides twice the exponent, times the power (below 64) that the base is of its root.
pub type Order = Int where 1 <= it < 1 << 39

// Stands for Φorder(base). Modulo each of its prime factors that doesn't divide `order`, base^order
// is the first power of the base that's 1.
pub data Piece { base: Base, order: Order }

// Φorder(x), as a textbook defines it: what's left of x^order - 1 without the earlier pieces.
pub spec fn phi(x: Int, order: Int) -> Int {
  opaque

  decreases 2 * max(order, 0)

  if order < 1 {
    1
  } else {
    (power(x, order) - 1) / max(phi_product(x, order, order - 1), 1)
  }
}

// The product of Φd(x), for the divisors d of n up to `last`.
spec fn phi_product(x: Int, n: Int, last: Int) -> Int {
  decreases 2 * max(last, 0) + 1

  if last < 1 { return 1 }
  phi_product(x, n, last - 1) * if divides(last, n) { phi(x, last) } else { 1 }
}

pub spec fn product_of_pieces(list: [Piece]) -> Int {
  last = list.last() else return 1
  product_of_pieces(list[..list.size - 1]) * phi(last.base, last.order)
}

// Returns the number's pieces in rising order. A base that's itself a power is replaced by its
// root, which gives more and smaller pieces.
pub fn pieces(number: Number) -> List<Piece> {
  claim product_of_pieces(result) == number.exact()
  claim every piece in result { piece.base == result[0].base }

  (base, root_power) = word.smallest_root(number.base)
  n = root_power * number.exponent
  proof orders.exponents_multiply(base, root_power, number.exponent)
  match number.form {
    :minus_one => pieces_of_ratio(base, n, none)
    :plus_one => {
      proof plus_one_is_ratio(base, n)
      pieces_of_ratio(base, 2 * n, n)
    }
    :repunit => pieces_of_ratio(base, n, root_power)
  }
}

// Returns the pieces of (base^top - 1)/(base^bottom - 1), or with no bottom, of base^top - 1.
fn pieces_of_ratio(base: Base, top: Int, bottom: Int?) -> List<Piece> {
  proved require top >= 1
  proved require if bottom is some(lower) { divides(lower, top) }
  claim product_of_pieces(result) == (power(base, top) - 1) / bottom_value(base, bottom)
  claim every piece in result { piece.base == base }

  kept = word.divisors(top).filter(order => not is_left_out(order, bottom))
  list = kept.map(order => Piece { base, order })
  proof pieces_multiply_to_ratio(list, base, top, bottom)
  list
}

fn is_left_out(order: Int, bottom: Int?) -> Bool { bottom is some(lower) and lower % order == 0 }

pub fn Piece.value(self) -> Nat {
  claim result.value() == phi(@base, @order) and result.value() > 0

  proof phi_is_quotient(@base, @order)
  value_at_power(@order, @base, 1)
}

pub fn Piece.name(self) -> Text { "Φ{@order}({@base})" }

// Returns Φorder(base^exponent). For a prime p, Φkp(x) is Φk(x^p) if p divides k, and otherwise
// Φk(x^p)/Φk(x).
fn value_at_power(order: Int, base: Base, exponent: Size) -> Nat {
  proved require order >= 1 and exponent >= 1
  claim result.value() == quotient(power(base, exponent), order)

  proof quotient_step(power(base, exponent), order)
  if order == 1 { return power_minus_one(base, exponent) }

  prime = word.smallest_factor(order)
  rest = order / prime
  proof orders.exponents_multiply(base, exponent, prime)
  raised = value_at_power(rest, base, exponent * prime)
  if rest % prime == 0 { return raised }
  exact_quotient(raised, value_at_power(rest, base, exponent))
}

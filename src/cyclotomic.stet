// Splits a number into the pieces that algebra guarantees. They all come from one identity:
// b^n - 1 is the product of the cyclotomic values Φd(b), for the divisors d of n.
part proofs/cyclotomic

import big { Nat, power }
import ./number { Base, Number, exact_quotient, power_minus_one }
import ./orders { order_of }
import ./primes { divides, is_prime, least_prime, multiplicity }
import ./word

// An order divides twice the exponent, times the power (below 64) that the base is of its root.
pub type Order = Int where 1 <= it < 1 << 39

// Stands for Φorder(base). Modulo each of its prime factors that doesn't divide `order`, base^order
// is the first power of the base that's 1.
pub data Piece { base: Base, order: Order }

// Φorder(x), as a textbook defines it: what's left of x^order - 1 without the earlier pieces.
pub spec fn phi(x: Int, order: Int) -> Int {
  opaque

  decreases 2 * max(order, 0)

  if order < 1 {
    1
  } else {
    (power(x, order) - 1) / max(phi_product(x, order, order - 1), 1)
  }
}

// The product of Φd(x), for the divisors d of n up to `last`.
spec fn phi_product(x: Int, n: Int, last: Int) -> Int {
  decreases 2 * max(last, 0) + 1

  if last < 1 { return 1 }
  phi_product(x, n, last - 1) * if divides(last, n) { phi(x, last) } else { 1 }
}

// Returns the number's pieces in rising order. A base that's itself a power is replaced by its
// root, which gives more and smaller pieces.
pub fn pieces(number: Number) -> List<Piece> {
  (base, root_power) = word.smallest_root(number.base)
  n = root_power * number.exponent
  found = match number.form {
    :minus_one => word.divisors(n)
    :plus_one => word.divisors(2 * n).filter(d => n % d != 0)  // b^n + 1 is (b^2n - 1)/(b^n - 1).
    :repunit => word.divisors(n).filter(d => root_power % d != 0)
  }

  found.map(order => Piece { base, order })
}

pub fn Piece.value(self) -> Nat {
  claim result.value() == phi(@base, @order)

  proof phi_is_quotient(@base, @order)
  value_at_power(@order, @base, 1)
}

pub fn Piece.name(self) -> Text { "Φ{@order}({@base})" }

// Returns Φorder(base^exponent). For a prime p, Φkp(x) is Φk(x^p) if p divides k, and otherwise
// Φk(x^p)/Φk(x).
fn value_at_power(order: Int, base: Base, exponent: Size) -> Nat {
  proved require order >= 1 and exponent >= 1
  claim result.value() == quotient(power(base, exponent), order)

  proof powers_grow(base, exponent)
  proof quotient_step(power(base, exponent), order)
  if order == 1 { return power_minus_one(base, exponent) }

  prime = word.smallest_factor(order)
  rest = order / prime
  proof orders.exponents_multiply(base, exponent, prime)
  raised = value_at_power(rest, base, exponent * prime)
  if rest % prime == 0 { return raised }
  exact_quotient(raised, value_at_power(rest, base, exponent))
}

// Splits a number into the pieces that algebra guarantees. They all come from one identity:
// b^n - 1 is the product of the cyclotomic values Φd(b), for the divisors d of n.
import big { Nat }
import ./number { Base, Number, exact_quotient, power_minus_one }
import ./word

// An order divides twice the exponent, times the power (below 64) that the base is of its root.
pub type Order = Int where 1 <= it < 1 << 39

// Stands for Φorder(base). Modulo each of its prime factors that doesn't divide `order`, base^order
// is the first power of the base that's 1.
pub data Piece { base: Base, order: Order }

// Returns the number's pieces in rising order. A base that's itself a power is replaced by its
// root, which gives more and smaller pieces.
pub fn pieces(number: Number) -> List<Piece> {
  (base, power) = word.smallest_root(number.base)
  n = power * number.exponent
  orders = match number.form {
    :minus_one => word.divisors(n)
    :plus_one => word.divisors(2 * n).filter(d => n % d != 0)  // b^n + 1 is (b^2n - 1)/(b^n - 1).
    :repunit => word.divisors(n).filter(d => power % d != 0)
  }

  orders.map(order => Piece { base, order })
}

pub fn Piece.value(self) -> Nat {
  primes = word.prime_factors(@order)
  var exponent = @order
  for prime in primes { exponent /= prime }
  value_at_power(primes, @base, exponent)
}

pub fn Piece.name(self) -> Text { "Φ{@order}({@base})" }

// Returns Φm(base^exponent), where m is the product of these different primes. For a prime p that
// doesn't divide k, Φkp(x) is Φk(x^p)/Φk(x).
fn value_at_power(primes: [Int], base: Base, exponent: Size) -> Nat {
  [prime, ..] = primes else return power_minus_one(base, exponent)
  exact_quotient(
    value_at_power(primes[1..], base, exponent * prime),
    value_at_power(primes[1..], base, exponent),
  )
}

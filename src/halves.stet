// Splits a piece into its Aurifeuillean halves, which the tables call L and M.
//
// Modulo Φd(b), b is a root of 1 of order d. For some d, a Gauss sum of its powers then gives a
// square root of 1 that's 1 modulo one half, and -1 modulo the other (Allombert and Belabas,
// "Practical Aurifeuillian factorization", 2008).
import big { Integer, Nat }
import ./cyclotomic { Piece, phi }
import ./number { exact_quotient }
import ./primes { divides }
import ./word

// The base is s * m^2, where s has no square factor, and the order is s * t or 2 * s * t for an odd
// t.
data Shape { s: u64, m: u64, t: Size }

// Returns both halves, or nothing if the piece has none. A half may be 1.
pub fn of(piece: Piece) -> List<Nat> {
  claim result.size == 0
    or (result.size == 2 and result[0].value() * result[1].value() == phi(piece.base, piece.order))
  claim every half in result { divides(half.value(), phi(piece.base, piece.order)) }

  shape = shape_of(piece) else return []
  whole = piece.value()
  half = whole.gcd(root_of_one(piece, shape).sub_int(1).magnitude)
  [half, exact_quotient(whole, half)]
}

// If there are halves, then s divides the order. So the base needn't be factored to find it.
fn shape_of(piece: Piece) -> Shape? {
  var s: u64 = 1
  for prime in word.prime_factors(piece.order) {
    if is_in_odd_times(u64(prime), piece.base) { s *= u64(prime) }
  }

  m = (piece.base / s).isqrt()
  least_order = Int(if s % 4 == 1 { s } else { 2 * s })
  if s * m * m != piece.base or piece.order % (2 * least_order) != least_order { return none }
  Shape { s, m, t: piece.order / least_order }
}

fn is_in_odd_times(prime: u64, n: u64) -> Bool {
  n % prime == 0 and not is_in_odd_times(prime, n / prime)
}

// Returns m times the sum of (s/k) b^((k t - 1)/2), for the odd k below 2 s.
fn root_of_one(piece: Piece, shape: Shape) -> Integer {
  base = Nat.from_u64(piece.base).to_integer()
  ratio = base.pow(shape.t)
  var sum = Integer.from_int(0)
  for index in reverse u64(0)..shape.s {
    sum = sum.mul(ratio).add_int(word.jacobi(shape.s, 2 * index + 1))
  }

  sum.mul(base.pow(shape.t / 2)).mul_int(Int(shape.m))
}

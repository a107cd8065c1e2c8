// The form that a piece's prime factors have to take, and the equation that tests one.
part proofs/candidates

import big { power }
import ./cyclotomic { Order, Piece, phi }
import ./number { Base }
import ./orders
import ./primes { divides, is_prime }
import ./word

// Candidate k is k * step + 1. Apart from its exceptional primes, every prime factor of the piece
// is a candidate, and divides base^exponent + 1 if `is_plus`, or else base^exponent - 1.
pub data Candidates { base: Base, exponent: Order, is_plus: Bool }

// Whether n divides base^exponent + 1, or base^exponent - 1.
pub spec fn Candidates.is_passed_by(self, n: Int) -> Bool {
  divides(n, power(@base, @exponent) + if @is_plus { 1 } else { -1 })
}

// Whether n is one of the primes that the search has to find.
pub spec fn Candidates.is_hit(self, n: Int) -> Bool {
  is_prime(n) and n % (2 * @exponent) == 1 and @is_passed_by(n)
}

// By Fermat's little theorem, the order divides p - 1, and so does 2. If the order is even, half of
// it gives a square root of 1 other than 1, which is -1.
pub fn Candidates.new(piece: Piece) -> Candidates {
  claim result.base == piece.base and result.order() == piece.order

  // The shortcut misses none of the piece's primes.
  claim every prime: u64 {
    if is_prime(prime) and divides(prime, phi(piece.base, piece.order)) {
      divides(prime, 2 * result.exponent) or result.is_hit(prime)
    }
  } by {
    primes_are_candidates(piece, result, prime)
  }

  is_plus = piece.order % 2 == 0
  exponent = if is_plus { piece.order / 2 } else { piece.order }
  Candidates { base: piece.base, exponent, is_plus }
}

// The order of the piece that these are for.
pub fn Candidates.order(self) -> Int {
  if @is_plus { 2 * @exponent } else { @exponent }
}

// Returns the primes that may divide the piece without being candidates.
pub fn Candidates.exceptional_primes(self) -> List<Int> {
  claim every prime: u64 {
    if is_prime(prime) and divides(prime, 2 * @exponent) { result.has(Int(prime)) }
  }

  word.prime_factors(Int(@step()))
}

pub fn Candidates.step(self) -> u64 { 2 * u64(@exponent) }

pub fn Candidates.at(self, k: u64) -> u64 { k * @step() + 1 }

// Returns the first k whose candidate is above the limit.
pub fn Candidates.end(self, limit: u64) -> u64 {
  claim every k: u64 { (k < result) == (k * 2 * @exponent + 1 <= limit) }

  limit.ceil_div(@step())
}

// For a prime factor p, base^((p - 1)/2) is (base^exponent)^k, so its Jacobi symbol (base/p) is
// known. For base 2 and an odd order, this is the rule that p is 1 or 7 modulo 8.
pub fn Candidates.symbol(self, candidate: u64) -> Int {
  claim if @is_hit(candidate) { result == orders.symbol(@base, candidate) } by {
    hits_have_a_symbol(self, candidate)
  }

  if @is_plus and candidate / @step() % 2 == 1 { -1 } else { 1 }
}

// Tests one candidate, without touching the long number.
pub fn Candidates.passes(self, candidate: u64) -> Bool {
  require candidate > 1
  claim result == @is_passed_by(candidate)

  word.pow_mod(@base, u64(@exponent), candidate) == if @is_plus { candidate - 1 } else { 1 }
}

// The repunit of 7 ones is 239 * 4649.
const seven_ones = Candidates(Piece { base: 10, order: 7 })
expect seven_ones.at(17) == 239 and seven_ones.passes(239) and not seven_ones.passes(29)
expect seven_ones.end(238) == 17 and seven_ones.end(239) == 18
expect seven_ones.exceptional_primes() == [2, 7]

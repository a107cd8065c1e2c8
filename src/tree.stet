// Builds the factor tree: the number, then its pieces, then their factors.
import big { Nat }
import parallel
import ./cyclotomic { Piece }
import ./factors { Factors }
import ./number { Number }
import ./primality { Label }
import ./word

pub data Tree { number: Number, branches: List<Branch> }

// A piece, its factors, and a label for each of those.
pub data Branch { piece: Piece, factors: Factors, labels: List<Label> }
  where labels.size == factors.parts.size

pub fn factor(number: Number) -> Tree {
  Tree { number, branches: parallel.map(cyclotomic.pieces(number), piece => factor_piece(piece)) }
}

fn factor_piece(piece: Piece) -> Branch {
  var factors = Factors.new(piece.value())
  for prime in exceptional_primes(piece) { factors.divide_out(Nat.from_u64(u64(prime))) }

  labels = factors.parts.map(part => primality.label(part))
  Branch { piece, factors, labels }
}

// Any other prime factor of the piece is odd, and is 1 more than a multiple of its order.
fn exceptional_primes(piece: Piece) -> List<Int> { word.prime_factors(2 * piece.order) }

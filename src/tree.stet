// Builds the factor tree: the number, then its pieces, then their factors.
import big { Nat }
import parallel
import ./candidates { Candidates }
import ./cyclotomic { Piece, phi }
import ./factors { Factors, product }
import ./known
import ./number { Number }
import ./primality { Label }
import ./rounds

pub data Tree { number: Number, limit: u64, branches: List<Branch> }

// A piece, its factors, and a label for each of those.
pub data Branch { piece: Piece, factors: Factors, labels: List<Label> }
  where labels.size == factors.parts.size

// Uses the known factors, and finds every prime factor up to `limit`.
pub fn factor(number: Number, known_factors: [Nat], limit: u64) -> Tree {
  // The leaves multiply back to exactly the number.
  claim if succeeds {
    result.number == number and product_of_leaves(result.branches) == number.exact()
  }

  // Each branch's leaves multiply to the cyclotomic value that it's named for.
  claim if succeeds {
    every branch in result.branches {
      product(branch.factors.parts) == phi(branch.piece.base, branch.piece.order)
    }
  }

  // There's a tree if the known factors are all right, and otherwise there's none.
  claim succeeds == every given in known_factors { known.is_factor(given.value(), number.exact()) }

  known.check(known_factors, number.value())

  pieces = cyclotomic.pieces(number)
  values = parallel.map(pieces, piece => piece.value())

  factors =
    parallel.filled_by(pieces.size, at => first_factors(pieces[at], values[at], known_factors))
  found = rounds.search_and_label(pieces.map(piece => Candidates(piece)), factors, limit)
  branches = List.filled_by(pieces.size, at => Branch {
    piece: pieces[at],
    factors: found[at].factors,
    labels: found[at].labels,
  })

  proof leaves_multiply_to_pieces(branches, pieces)
  Tree { number, limit, branches }
}

spec fn product_of_leaves(branches: [Branch]) -> Int {
  last = branches.last() else return 1
  product_of_leaves(branches[..branches.size - 1]) * product(last.factors.parts)
}

proof fn leaves_multiply_to_pieces(branches: [Branch], pieces: [Piece]) {
  require branches.size == pieces.size
  require every at, branch in branches {
    product(branch.factors.parts) == phi(pieces[at].base, pieces[at].order)
  }

  claim product_of_leaves(branches) == cyclotomic.product_of_pieces(pieces)

  if pieces.size > 0 {
    leaves_multiply_to_pieces(branches[..pieces.size - 1], pieces[..pieces.size - 1])
  }
}

// Returns the factors that take no search.
fn first_factors(piece: Piece, value: Nat, known_factors: [Nat]) -> Factors {
  claim result.whole == value

  var factors = Factors(value)
  for prime in Candidates(piece).exceptional_primes() {
    factors.divide_out(Nat.from_u64(u64(prime)))
  }

  known.apply(known_factors, edit factors)
  factors
}

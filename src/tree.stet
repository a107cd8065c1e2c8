// Builds the factor tree: the number, then its pieces, then their factors.
import big { Nat }
import parallel
import ./candidates { Candidates }
import ./cyclotomic { Piece, phi }
import ./factors { Factors, is_product_of_some, product, product_is_kept, products_join }
import ./known
import ./number { Number }
import ./primality { Label }
import ./primes { divides }
import ./rounds
import ./shares { share_out }

pub data Tree { number: Number, limit: u64, branches: List<Branch> }

// A piece, its factors, and a label for each of those.
pub data Branch { piece: Piece, factors: Factors, labels: List<Label> }
  where labels.size == factors.parts.size

// Uses the known factors, and finds every prime factor up to `limit`.
pub fn factor(number: Number, known_factors: [Nat], limit: u64) -> Tree {
  // The leaves multiply back to exactly the number.
  claim if succeeds {
    result.number == number and product_of_leaves(result.branches) == number.exact()
  }

  // Each branch's leaves multiply to the cyclotomic value that it's named for.
  claim if succeeds {
    every branch in result.branches {
      product(branch.factors.parts) == phi(branch.piece.base, branch.piece.order)
    }
  }

  // There's a tree if the known factors are all right, and otherwise there's none.
  claim succeeds == every given in known_factors { known.is_factor(given.value(), number.exact()) }

  // No known factor is wasted.
  claim if succeeds {
    every given in known_factors {
      is_product_of_some(given.value(), all_leaves(result.branches))
    }
  }

  known.check(known_factors, number.value())

  pieces = cyclotomic.pieces(number)
  values = parallel.map(pieces, piece => piece.value())

  proof values_multiply_to_pieces(values, pieces)
  shares = parallel.filled_by(known_factors.size, at => share_out(known_factors[at], values))
  factors = parallel.filled_by(pieces.size, at => {
    first_factors(pieces[at], values[at], shares.map(row => row[at]))
  })

  found = rounds.search_and_label(pieces.map(piece => Candidates(piece)), factors, limit)
  branches = List.filled_by(pieces.size, at => Branch {
    piece: pieces[at],
    factors: found[at].factors,
    labels: found[at].labels,
  })

  proof leaves_multiply_to_pieces(branches, pieces)
  prove every index in 0..known_factors.size {
    is_product_of_some(known_factors[index].value(), all_leaves(branches))
  } by {
    prove every at in 0..branches.size {
      is_product_of_some(shares[index][at].value(), branches[at].factors.parts)
    } by {
      prove shares.map(row => row[at])[index] == shares[index][at]
      product_is_kept(shares[index][at].value(), branches[at].factors.parts, factors[at].parts)
    }

    shares_multiply(shares[index], branches)
  }

  Tree { number, limit, branches }
}

spec fn product_of_leaves(branches: [Branch]) -> Int {
  last = branches.last() else return 1
  product_of_leaves(branches[..branches.size - 1]) * product(last.factors.parts)
}

spec fn all_leaves(branches: [Branch]) -> [Nat] {
  last = branches.last() else return []
  all_leaves(branches[..branches.size - 1]) + last.factors.parts
}

proof fn values_multiply_to_pieces(values: [Nat], pieces: [Piece]) {
  require values.size == pieces.size
  require every at, piece in pieces { values[at].value() == phi(piece.base, piece.order) }
  claim product(values) == cyclotomic.product_of_pieces(pieces)

  if pieces.size > 0 {
    values_multiply_to_pieces(values[..pieces.size - 1], pieces[..pieces.size - 1])
  }
}

proof fn shares_multiply(shares: [Nat], branches: [Branch]) {
  require shares.size == branches.size
  require every at, branch in branches {
    is_product_of_some(shares[at].value(), branch.factors.parts)
  }

  claim is_product_of_some(product(shares), all_leaves(branches))

  if shares.size > 0 {
    last = shares.size - 1
    shares_multiply(shares[..last], branches[..last])
    products_join(
      product(shares[..last]),
      all_leaves(branches[..last]),
      shares[last].value(),
      branches[last].factors.parts,
    )
  }
}

proof fn leaves_multiply_to_pieces(branches: [Branch], pieces: [Piece]) {
  require branches.size == pieces.size
  require every at, branch in branches {
    product(branch.factors.parts) == phi(pieces[at].base, pieces[at].order)
  }

  claim product_of_leaves(branches) == cyclotomic.product_of_pieces(pieces)

  if pieces.size > 0 {
    leaves_multiply_to_pieces(branches[..pieces.size - 1], pieces[..pieces.size - 1])
  }
}

// Returns the factors that take no search.
fn first_factors(piece: Piece, value: Nat, shares: [Nat]) -> Factors {
  proved require every share in shares { divides(share.value(), value.value()) }
  claim result.whole == value
  claim every share in shares { is_product_of_some(share.value(), result.parts) }

  var factors = Factors(value)
  for prime in Candidates(piece).exceptional_primes() {
    factors.divide_out(Nat.from_u64(u64(prime)))
  }

  known.apply(shares, edit factors)
  factors
}

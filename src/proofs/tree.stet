// Why what's true of each branch adds up to the whole tree.
part of tree

proof fn values_multiply_to_pieces(values: [Nat], pieces: [Piece]) {
  require values.size == pieces.size
  require every at, piece in pieces { values[at].value() == phi(piece.base, piece.order) }
  claim product(values) == cyclotomic.product_of_pieces(pieces)

  if pieces.size > 0 {
    values_multiply_to_pieces(values[..pieces.size - 1], pieces[..pieces.size - 1])
  }
}

proof fn divisors_of_pieces(pieces: [Piece]) {
  claim every piece in pieces {
    every n: Nat {
      if divides(n.value(), phi(piece.base, piece.order)) {
        divides(n.value(), cyclotomic.product_of_pieces(pieces))
      }
    }
  } by {
    divisors_of_pieces(pieces[..pieces.size - 1])
    last = pieces[pieces.size - 1]
    others = cyclotomic.product_of_pieces(pieces[..pieces.size - 1])
    if divides(n.value(), others) {
      primes.divides_multiple(n.value(), others, phi(last.base, last.order))
    }

    if divides(n.value(), phi(last.base, last.order)) {
      primes.divides_multiple(n.value(), phi(last.base, last.order), others)
    }
  }
}

spec fn is_for(progress: Progress, piece: Piece) -> Bool {
  progress.piece == Candidates(piece)
    and progress.factors.whole.value() == phi(piece.base, piece.order)
}

spec fn all_parts(pieces: [Progress]) -> [Nat] {
  last = pieces.last() else return []
  all_parts(pieces[..pieces.size - 1]) + last.factors.parts
}

proof fn shares_multiply(shares: [Nat], pieces: [Progress]) {
  require shares.size == pieces.size
  require every at, piece in pieces { is_product_of_some(shares[at].value(), piece.factors.parts) }
  claim is_product_of_some(product(shares), all_parts(pieces))

  if shares.size > 0 {
    last = shares.size - 1
    shares_multiply(shares[..last], pieces[..last])
    products_join(
      product(shares[..last]),
      all_parts(pieces[..last]),
      shares[last].value(),
      pieces[last].factors.parts,
    )
  }
}

proof fn known_factors_stay(known_factors: [Nat], started: [Progress], branches: [Branch]) {
  require started.size == branches.size
  require every at, branch in branches {
    keeps_products(branch.factors.parts, started[at].factors.parts)
  }

  claim every given in known_factors {
    if is_product_of_some(given.value(), all_parts(started)) {
      is_product_of_some(given.value(), all_leaves(branches))
    }
  }

  leaves_keep_products(started, branches)
}

proof fn leaves_keep_products(started: [Progress], branches: [Branch]) {
  require started.size == branches.size
  require every at, branch in branches {
    keeps_products(branch.factors.parts, started[at].factors.parts)
  }

  claim keeps_products(all_leaves(branches), all_parts(started))

  if started.size > 0 {
    last = started.size - 1
    leaves_keep_products(started[..last], branches[..last])
    keeps_products_of_both(
      all_leaves(branches[..last]),
      all_parts(started[..last]),
      branches[last].factors.parts,
      started[last].factors.parts,
    )
  }
}

proof fn leaves_multiply_to_pieces(branches: [Branch], pieces: [Piece]) {
  require branches.size == pieces.size
  require every at, branch in branches {
    product(branch.factors.parts) == phi(pieces[at].base, pieces[at].order)
  }

  claim product_of_leaves(branches) == cyclotomic.product_of_pieces(pieces)

  if pieces.size > 0 {
    leaves_multiply_to_pieces(branches[..pieces.size - 1], pieces[..pieces.size - 1])
  }
}

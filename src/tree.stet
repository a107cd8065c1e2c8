// Builds the factor tree: the number, then its pieces, then their factors.
part proofs/tree

import big { Nat }
import parallel
import ./candidates { Candidates }
import ./cyclotomic { Piece, phi }
import ./effort { Digits }
import ./factors {
  Factors, is_apart, is_product_of_some, keeps_products, keeps_products_of_both,
  parts_divide_product, product, products_join,
}
import ./finds
import ./halves
import ./hunt { Hunt, Longest }
import ./known
import ./number { Number }
import ./primality { Label }
import ./primes { divides, is_prime }
import ./progress {
  Progress, are_labels_of, are_longer_than, have_no_factor_up_to, hides_only_hits,
}
import ./rounds
import ./search { kernels_miss_nothing }
import ./shares { share_out }

pub data Tree {
  number: Number,
  limit: u64,
  hunted: Digits?,
  longest: Longest?,
  branches: List<Branch>,
}

// A piece, its factors, and a label for each of those.
pub type Branch {
  pub readonly piece: Piece,
  pub readonly factors: Factors,
  pub readonly labels: List<Label>,
} where labels.size == factors.parts.size
  // Its leaves multiply to the cyclotomic value that it's named for.
  claim @factors.whole.value() == phi(@piece.base, @piece.order)
  // Each leaf has its own label.
  claim are_labels_of(@labels, Candidates(@piece), @factors.parts)

// Uses the known factors and the pieces' halves, and finds every prime factor up to `limit`. A hunt
// then looks for more.
pub fn factor(number: Number, known_factors: [Nat], limit: u64, hunt: Hunt? = none) -> Tree {
  // The leaves multiply back to exactly the number.
  claim if succeeds {
    result.number == number
      and result.limit == limit
      and product_of_leaves(result.branches) == number.exact()
  }

  // No composite leaf has a factor up to the limit.
  claim if succeeds and kernels_miss_nothing() {
    every branch in result.branches {
      have_no_factor_up_to(limit, branch.labels, branch.factors.parts)
    }
  }

  // A hunt for factors of D digits leaves no composite of 2 D digits or fewer.
  claim if succeeds {
    result.hunted == hunt?.digits and result.longest == hunt?.longest
  }

  claim if succeeds and hunt is some(wanted) {
    every branch in result.branches {
      are_longer_than(2 * wanted.digits, branch.labels, branch.factors.parts)
    }
  }

  // A wrong factor is refused before any hunting.
  claim before Hunt.run(_, _, _) { known.check returned _ }

  // There's a tree if the known factors are all right, and otherwise there's none.
  claim succeeds == every given in known_factors { known.is_factor(given.value(), number.exact()) }

  // No known factor is wasted.
  claim if succeeds {
    every given in known_factors {
      is_product_of_some(given.value(), all_leaves(result.branches))
    }
  }

  // Nor is any piece's half.
  claim if succeeds {
    every branch in result.branches {
      every half in halves.of(branch.piece) {
        is_product_of_some(half.value(), all_leaves(result.branches))
      }
    }
  }

  whole = number.value()
  known.check(known_factors, whole)

  pieces = cyclotomic.pieces(number)
  divisors = known_factors + all_halves(pieces)
  started = start(pieces, divisors)
  searched = rounds.search_and_label(started, limit, finds.quiet_bound(whole))
  found = if hunt is some(wanted) { wanted.run(pieces, searched) } else { searched }
  branches = List.filled_by(pieces.size, at => Branch(pieces[at], found[at]))

  proof leaves_multiply_to_pieces(branches, pieces)
  proof known_factors_stay(divisors, started, branches)

  // These two aren't needed, but without them the claim on the halves takes a long search.
  prove every given in divisors { is_product_of_some(given.value(), all_leaves(branches)) }
  prove every branch in branches {
    every half in halves.of(branch.piece) { divisors.has(half) }
  }

  Tree { number, limit, hunted: hunt?.digits, longest: hunt?.longest, branches }
}

fn all_halves(pieces: [Piece]) -> List<Nat> {
  claim every half in result { divides(half.value(), cyclotomic.product_of_pieces(pieces)) }
  claim every piece in pieces {
    every half in halves.of(piece) { result.has(half) }
  }

  proof divisors_of_pieces(pieces)
  parallel.map(pieces, piece => halves.of(piece)).flatten()
}

// Works out the pieces, and shares the known factors out among them.
fn start(pieces: [Piece], known_factors: [Nat]) -> List<Progress> {
  proved require every given in known_factors {
    divides(given.value(), cyclotomic.product_of_pieces(pieces))
  }

  claim result.size == pieces.size
  claim every at, piece in pieces { is_for(result[at], piece) }
  claim every given in known_factors { is_product_of_some(given.value(), all_parts(result)) }

  values = parallel.map(pieces, piece => piece.value())
  proof values_multiply_to_pieces(values, pieces)
  shares = parallel.filled_by(known_factors.size, at => share_out(known_factors[at], values))
  started = parallel.filled_by(pieces.size, at => {
    first_factors(pieces[at], values[at], shares.map(row => row[at]))
  })

  prove every index in 0..known_factors.size {
    is_product_of_some(known_factors[index].value(), all_parts(started))
  } by {
    prove every at in 0..pieces.size { shares.map(row => row[at])[index] == shares[index][at] }
    shares_multiply(shares[index], started)
  }

  started
}

fn Branch.new(piece: Piece, found: Progress) -> Branch {
  proved require is_for(found, piece)
  claim result.piece == piece and result.factors == found.factors
  claim found.labels == some(result.labels)
  claim every limit: u64 {
    if found.is_searched_to(limit) {
      have_no_factor_up_to(limit, result.labels, result.factors.parts)
    }
  } by {
    found.composites_have_no_small_factor(limit)
  }

  Branch {
    piece,
    factors: found.factors,
    labels: found.labels else panic("the search labels every piece"),
  }
}

pub spec fn product_of_leaves(branches: [Branch]) -> Int {
  last = branches.last() else return 1
  product_of_leaves(branches[..branches.size - 1]) * product(last.factors.parts)
}

spec fn all_leaves(branches: [Branch]) -> [Nat] {
  last = branches.last() else return []
  all_leaves(branches[..branches.size - 1]) + last.factors.parts
}

// Splits off the factors that take no search.
fn first_factors(piece: Piece, value: Nat, shares: [Nat]) -> Progress {
  proved require value.value() == phi(piece.base, piece.order)
  proved require every share in shares { divides(share.value(), value.value()) }
  claim is_for(result, piece)
  claim every share in shares { is_product_of_some(share.value(), result.factors.parts) }

  form = Candidates(piece)
  exceptions = form.exceptional_primes()
  var factors = Factors(value)
  for at, prime in exceptions {
    invariant every done: u64 {
      if is_prime(done) and (any earlier in exceptions[..at] { earlier == done }) {
        is_apart(done, factors.parts)
      }
    }

    factors.divide_out(Nat.from_u64(u64(prime)))
  }

  prove hides_only_hits(form, factors.parts) by { parts_divide_product(factors.parts) }
  known.apply(shares, edit factors)
  Progress(form, factors)
}

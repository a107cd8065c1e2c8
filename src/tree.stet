// Builds the factor tree: the number, then its pieces, then their factors.
import big { Nat }
import parallel
import ./candidates { Candidates }
import ./cyclotomic { Piece }
import ./factors { Factors, product }
import ./known
import ./number { Number }
import ./primality { Label, Multiple }
import ./search

pub data Tree { number: Number, limit: u64, branches: List<Branch> }

// A piece, its factors, and a label for each of those.
pub data Branch { piece: Piece, factors: Factors, labels: List<Label> }
  where labels.size == factors.parts.size

// The search goes in rounds, so that it can stop once a piece has only primes left. Each round has
// seven times as many candidates as all those before it, within these bounds.
const smallest_round: u64 = 1 << 14
const largest_round: u64 = 1 << 33

// Uses the known factors, and finds every prime factor up to `limit`.
pub fn factor(number: Number, known_factors: [Nat], limit: u64) -> Tree {
  // The leaves multiply back to exactly the number.
  claim if succeeds {
    result.number == number and product_of_leaves(result.branches) == number.exact()
  }

  // There's a tree if the known factors are all right, and otherwise there's none.
  claim succeeds == every given in known_factors { known.is_factor(given.value(), number.exact()) }

  whole = number.value()
  known.check(known_factors, whole)

  pieces = cyclotomic.pieces(number)
  values = parallel.map(pieces, piece => piece.value())
  if multiply(values).compare(whole) != 0 { panic("algebra guarantees the product of the pieces") }

  branches = parallel.filled_by(
    pieces.size,
    at => factor_piece(pieces[at], values[at], known_factors, limit),
  )
  proof leaves_multiply_to_pieces(branches, values)
  Tree { number, limit, branches }
}

spec fn product_of_leaves(branches: [Branch]) -> Int {
  last = branches.last() else return 1
  product_of_leaves(branches[..branches.size - 1]) * product(last.factors.parts)
}

proof fn leaves_multiply_to_pieces(branches: [Branch], values: [Nat]) {
  require branches.size == values.size
  require every at, branch in branches { product(branch.factors.parts) == values[at].value() }
  claim product_of_leaves(branches) == product(values)

  if values.size > 0 {
    leaves_multiply_to_pieces(branches[..values.size - 1], values[..values.size - 1])
  }
}

fn multiply(numbers: [Nat]) -> Nat {
  claim result.value() == product(numbers)

  var total = Nat.from_u64(1)
  for next in numbers { total = total.mul(next) }

  total
}

fn factor_piece(piece: Piece, value: Nat, known_factors: [Nat], limit: u64) -> Branch {
  claim product(result.factors.parts) == value.value()

  candidates = Candidates(piece)
  var factors = Factors(value)
  for prime in candidates.exceptional_primes() { factors.divide_out(Nat.from_u64(u64(prime))) }
  known.apply(known_factors, edit factors)
  divide_out_candidates(edit factors, candidates, limit)

  multiple = Multiple {
    base: piece.base,
    exponent: candidates.exponent,
    is_plus: candidates.is_plus,
  }

  labels = factors.parts.map(part => primality.label(part, multiple))
  Branch { piece, factors, labels }
}

fn divide_out_candidates(edit factors: Factors, candidates: Candidates, limit: u64) {
  claim factors.whole == old factors.whole

  end = candidates.end(limit)
  var start: u64 = 1
  while start < end {
    size = min((7 * min(start, largest_round)).clamp(smallest_round, largest_round), end - start)
    if is_worth_labeling(factors, size) and has_only_primes(factors) { return }

    for hit in search.hits(candidates, start, start + size) {
      factors.divide_out(Nat.from_u64(hit))
    }

    start += size
  }
}

// Labeling a long number can take far longer than the round that it might save. It costs
// about as much as trying 100 candidates for the cube of the number's size in words.
fn is_worth_labeling(factors: Factors, round_size: u64) -> Bool {
  factors.parts.all(part => 100.0 * F64(part.limbs.size).powi(3) <= F64(round_size))
}

fn has_only_primes(factors: Factors) -> Bool {
  factors.parts.all(part => primality.label(part) is not :composite)
}

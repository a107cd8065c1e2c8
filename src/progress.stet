// A piece that's being searched. Its labels are kept from round to round, until it's split again.
import big { Nat }
import ./candidates { Candidates }
import ./factors { Factors, is_apart, is_finer, parts_divide_product }
import ./primality { Label, Multiple, is_settled_as }
import ./primes { divides, is_prime }

pub type Progress {
  pub readonly piece: Candidates,
  pub readonly factors: Factors,
  pub readonly labels: List<Label>?,
}
  claim hides_only_hits(@piece, @factors.parts)

  // No label is stale.
  claim if @labels is some(known) { are_labels_of(known, @piece, @factors.parts) }

// Whether each prime that's inside a larger part is one that the search looks for.
pub spec fn hides_only_hits(piece: Candidates, parts: [Nat]) -> Bool {
  every prime: u64 {
    if is_prime(prime) { is_apart(prime, parts) or piece.is_hit(prime) }
  }
}

// Whether each part has the label that's worked out for that very number.
pub spec fn are_labels_of(labels: [Label], piece: Candidates, parts: [Nat]) -> Bool {
  labels.size == parts.size and every at, part in parts {
    part.value() > 1
      and labels[at] == label_in(piece, part)
      and is_settled_as(part.value(), labels[at])
  }
}

pub fn Progress.new(piece: Candidates, take factors: Factors) -> Progress {
  proved require hides_only_hits(piece, factors.parts)
  claim result.piece == piece and result.factors == old factors

  Progress { piece, factors, labels: none }
}

// Whether this is the same piece as before, with nothing lost.
pub spec fn Progress.follows(self, earlier: Progress) -> Bool {
  @piece == earlier.piece
    and @factors.whole == earlier.factors.whole
    and is_finer(@factors.parts, earlier.factors.parts)
}

// Whether this prime needs no more looking for.
pub spec fn Progress.is_done_with(self, prime: Int) -> Bool {
  @is_finished() or is_apart(prime, @factors.parts)
}

pub spec fn Progress.is_searched_to(self, limit: Int) -> Bool {
  every prime: u64 {
    if prime <= limit and is_prime(prime) { @is_done_with(prime) }
  }
}

pub fn Progress.is_finished(self) -> Bool { @labels is some(known) and not known.has(:composite) }

pub fn Progress.label(edit self) {
  claim @piece == old @piece and @factors == old @factors and @labels is not none
  claim if (old self).is_finished() { @is_finished() }

  if @labels is none { @labels = @factors.parts.map(part => label_in(@piece, part)) }
}

// About how many nanoseconds `label` takes, if there are no labels yet.
pub fn Progress.time_to_label(self) -> i128 {
  @factors.parts.sum(part => primality.time_to_label(part, multiple_of(@piece)))
}

// Divides out the hits that are this piece's, and returns those that split a part.
pub fn Progress.divide_out(edit self, hits: [u64]) -> List<u64> {
  claim @follows(old self)
  claim if (old self).is_finished() { @is_finished() }
  claim every hit in hits {
    if @piece.is_hit(hit) { @is_done_with(hit) }
  }

  claim every hit in result { divides(hit, @factors.whole.value()) }

  if @is_finished() { return [] }
  var factors = copy @factors, found = List<u64>()
  for at, hit in hits {
    invariant if found.is_empty() { factors == @factors }
    invariant every earlier in found { divides(earlier, @factors.whole.value()) }
    invariant every done in hits[..at] {
      if @piece.is_hit(done) { is_apart(done, factors.parts) }
    }

    divisor = Nat.from_u64(hit)
    if @piece.passes(hit) and factors.hides(divisor) {
      proof parts_divide_product(factors.parts)
      factors.divide_out(divisor)
      found.push(hit)
    }
  }

  if not found.is_empty() { (@factors, @labels) = (factors, none) }
  found
}

// Divides out a factor that the search didn't look for, and then whatever else that shows.
pub fn Progress.split(edit self, divisor: Nat) {
  claim @follows(old self)
  claim if (old self).is_finished() { @is_finished() }

  if @is_finished() { return }
  var factors = copy @factors
  factors.divide_out(divisor)
  factors.split_overlaps()
  (@factors, @labels) = (factors, none)
}

pub fn Progress.composites(self) -> List<Nat> {
  claim @labels is some(known) and every at, part in @factors.parts {
    if known[at] is :composite { result.has(part) }
  }

  labels = @labels else panic("the piece has been labeled")
  var composites = List<Nat>()
  for at, part in @factors.parts {
    if labels[at] is :composite { composites.push(part) }
  }

  composites
}

fn label_in(piece: Candidates, part: Nat) -> Label {
  claim is_settled_as(part.value(), result)

  // No leaf gets its label any other way, however long it is.
  claim primality.label(part) returned result

  primality.label(part, multiple_of(piece))
}

fn multiple_of(piece: Candidates) -> Multiple {
  Multiple { base: piece.base, exponent: piece.exponent, is_plus: piece.is_plus }
}

// A composite leaf has no divisor at all up to the limit, since it would have a prime one.
pub proof fn Progress.composites_have_no_small_factor(self, limit: u64) {
  require @is_searched_to(limit)
  claim if @labels is some(known) { have_no_factor_up_to(limit, known, @factors.parts) }

  if @labels is some(known) {
    prove every at in 0..known.size {
      if known[at] is :composite { has_no_factor_up_to(limit, @factors.parts[at].value()) }
    } by {
      leaf = @factors.parts[at].value()
      primes.least_prime_is_prime(leaf)
    }
  }
}

pub spec fn have_no_factor_up_to(limit: Int, labels: [Label], parts: [Nat]) -> Bool {
  labels.size == parts.size and every at, part in parts {
    if labels[at] is :composite { has_no_factor_up_to(limit, part.value()) }
  }
}

// Whether each composite leaf has more than this many digits.
pub spec fn are_longer_than(digits: Int, labels: [Label], parts: [Nat]) -> Bool {
  labels.size == parts.size and every at, part in parts {
    if labels[at] is :composite { part.value() >= big.power(10, digits) }
  }
}

spec fn has_no_factor_up_to(limit: Int, n: Int) -> Bool {
  every divisor in 2..=limit { not divides(divisor, n) }
}

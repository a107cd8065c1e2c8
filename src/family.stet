// Pieces that share their candidates, so that one test serves them all.
//
// If one piece's step is a multiple of another's, all its candidates are the other's too. A power
// to a common multiple of their orders then tests both, for little more than either costs.
part proofs/family

import big
import ./candidates { Candidates }
import ./orders
import ./primes { divides }
import ./word { common_multiple }

// A piece with a step this many times the host's has too few candidates to be worth sharing.
const largest_ratio: u64 = 24

// The first member is the host, whose step divides all the others'. Which members have a candidate,
// and which Jacobi symbol each needs it to have, depends on it modulo `period`.
pub type Family { pub readonly members: List<Candidates>, pub readonly period: u64 }
  where members.size > 0
  claim @period > 0
  claim every member in @members {
    member.base == @members[0].base
      and divides(2 * @members[0].exponent, 2 * member.exponent)
      and divides(4 * member.exponent, @period)
  }

// Sorts pieces into families. A piece doesn't join one if that would make its period too long.
pub fn gather(pieces: [Candidates], longest_period: u64) -> List<Family> {
  claim every piece in pieces {
    any family in result { family.members.has(piece) }
  }

  var families = List<Family>()
  sorted = pieces.sorted_by(piece => piece.step())
  for index, piece in sorted {
    invariant every done in sorted[..index] {
      any family in families { family.members.has(done) }
    }

    period = common_multiple(2 * piece.step(), 8)
    if families.find_where(family => family.has_room(piece, longest_period)) is some(at) {
      families[at].add(piece, period)
    } else {
      families.push(Family { members: [piece], period })
    }
  }

  families
}

fn Family.has_room(self, piece: Candidates, longest_period: u64) -> Bool {
  step = @host().step()
  piece.base == @host().base
    and piece.step() % step == 0
    and piece.step() / step <= largest_ratio
    and common_multiple(@period, 2 * piece.step()) <= longest_period
}

fn Family.add(edit self, piece: Candidates, period: u64) {
  proved require piece.base == @members[0].base
    and divides(2 * @members[0].exponent, 2 * piece.exponent)
  proved require divides(4 * piece.exponent, period)
  claim @members == old @members + [piece]

  longer = common_multiple(@period, period)

  @members.push(piece)
  @period = longer
}

// Whether the prime is a hit for some member.
pub spec fn Family.is_hit(self, prime: Int) -> Bool {
  any member in @members { member.is_hit(prime) }
}

pub fn Family.host(self) -> Candidates { @members[0] }

// Returns one test for all the members that this candidate may divide, given its symbol if that's
// known.
pub fn Family.test_for(self, candidate: u64, symbol: Int?) -> Candidates? {
  // The answer serves every candidate that's the same as this one modulo the period.
  claim every prime: u64 {
    if @is_hit(prime)
        and divides(@period, prime - candidate)
        and (symbol is none or symbol == some(orders.symbol(@members[0].base, prime))) {
      result is some(test) and test.is_passed_by(prime)
    }
  }

  var shared: Candidates? = none
  for at, member in @members {
    invariant if shared is some(test) { test.base == @members[0].base }
    invariant every prime: u64 {
      if (any done in @members[..at] { done.is_hit(prime) })
          and divides(@period, prime - candidate)
          and (symbol is none or symbol == some(orders.symbol(@members[0].base, prime))) {
        shared is some(test) and test.is_passed_by(prime)
      }
    }

    proof hits_repeat(member, candidate, @period)
    if candidate % member.step() != 1 { continue }
    if symbol is some(known) and known != member.symbol(candidate) { continue }
    shared = if shared is some(others) { either(others, member) } else { member }
  }

  shared
}

// Returns every test that test_for can.
pub fn Family.tests(self) -> Set<Candidates> {
  var tests = Set<Candidates>()
  symbols: [Int?; 3] = [1, -1, none]
  for k in u64(0)..@period / @host().step() {
    for symbol in symbols {
      if @test_for(@host().at(k), symbol) is some(test) { tests.add(test) }
    }
  }

  tests
}

// Returns a test that's passed by whatever passes either of these. -1 to an odd power is still -1.
fn either(a: Candidates, b: Candidates) -> Candidates {
  proved require a.base == b.base
  claim result.base == a.base
  claim every n: u64 {
    if a.is_passed_by(n) or b.is_passed_by(n) { result.is_passed_by(n) }
  } by {
    passes_multiple(a, result, n)
  }

  exponent = Int(common_multiple(u64(a.exponent), u64(b.exponent)))
  if gives_minus_one(a, exponent) and gives_minus_one(b, exponent) {
    return Candidates { base: a.base, exponent, is_plus: true }
  }

  is_doubled = gives_minus_one(a, exponent) or gives_minus_one(b, exponent)
  proof primes.multiple_is_divisible(a.exponent, 2 * (exponent / a.exponent), 2 * exponent)
  proof primes.multiple_is_divisible(b.exponent, 2 * (exponent / b.exponent), 2 * exponent)
  Candidates {
    base: a.base,
    exponent: if is_doubled { 2 * exponent } else { exponent },
    is_plus: false,
  }
}

// Whether base^multiple is -1 for whatever passes this test. Otherwise it's 1.
fn gives_minus_one(test: Candidates, multiple: Int) -> Bool {
  test.is_plus and multiple / test.exponent % 2 == 1
}

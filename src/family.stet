// Pieces that share their candidates, so that one test serves them all.
//
// If one piece's step is a multiple of another's, all its candidates are the other's too. A power
// to a common multiple of their orders then tests both, for little more than either costs.
import ./candidates { Candidates }

// A piece with a step this many times the host's has too few candidates to be worth sharing.
const largest_ratio: u64 = 24

// The first member is the host, whose step divides all the others'. Which members have a candidate,
// and which Jacobi symbol each needs it to have, depends on it modulo `period`.
pub type Family { members: List<Candidates>, pub readonly period: u64 } where members.size > 0

// Sorts pieces into families. A piece doesn't join one if that would make its period too long.
pub fn gather(pieces: [Candidates], longest_period: u64) -> List<Family> {
  var families = List<Family>()
  for piece in pieces.sorted_by(piece => piece.step()) {
    period = common_multiple(2 * piece.step(), 8)
    if families.find_where(family => family.has_room(piece, longest_period)) is some(at) {
      families[at].members.push(piece)
      families[at].period = common_multiple(families[at].period, period)
    } else {
      families.push(Family { members: [piece], period })
    }
  }

  families
}

fn Family.has_room(self, piece: Candidates, longest_period: u64) -> Bool {
  step = @host().step()
  piece.step() % step == 0
    and piece.step() / step <= largest_ratio
    and common_multiple(@period, 2 * piece.step()) <= longest_period
}

pub fn Family.host(self) -> Candidates { @members[0] }

// Returns one test for all the members that this candidate may divide, given its symbol if that's
// known.
pub fn Family.test_for(self, candidate: u64, symbol: Int?) -> Candidates? {
  var shared: Candidates? = none
  for member in @members {
    if candidate % member.step() != 1 { continue }
    if symbol is some(known) and known != member.symbol(candidate) { continue }
    shared = if shared is some(others) { either(others, member) } else { member }
  }

  shared
}

// Returns every test that test_for can.
pub fn Family.tests(self) -> Set<Candidates> {
  var tests = Set<Candidates>()
  symbols: [Int?; 3] = [1, -1, none]
  for k in u64(0)..@period / @host().step() {
    for symbol in symbols {
      if @test_for(@host().at(k), symbol) is some(test) { tests.add(test) }
    }
  }

  tests
}

// Returns a test that's passed by whatever passes either of these. -1 to an odd power is still -1.
fn either(a: Candidates, b: Candidates) -> Candidates {
  is_plus = a.is_plus and b.is_plus and a.exponent.trailing_zeros() == b.exponent.trailing_zeros()
  order = common_multiple(order_of(a), order_of(b))
  Candidates { base: a.base, exponent: Int(if is_plus { order / 2 } else { order }), is_plus }
}

fn order_of(test: Candidates) -> u64 {
  u64(if test.is_plus { 2 * test.exponent } else { test.exponent })
}

fn common_multiple(a: u64, b: u64) -> u64 { a / a.gcd(b) * b }

// Plans the fewest float operations that test a range of candidates.
//
// base^exponent is 1 or -1 just where base^(exponent + extra) is base^extra or its negative. So the
// exponent is rounded up to one that's mostly reached by squaring, from the largest power of the
// base that floats can reduce directly.
import big { Integer, Nat }
import ./candidates { Candidates }
import ./primes

// Floats are exact enough for candidates from least_candidate to float_bound, as long as each
// quotient by a candidate is at most float_bound too.
pub const float_bound: u64 = 1_000_000_000_000_000
pub const least_candidate: u64 = 64

// A square is at most 0.95 q from zero, so its product with this base is still less than q from it.
pub const largest_base: u64 = 1 << 50

// The power that a chain starts from, which is exactly high + low. A wide one is reduced twice.
pub data Head { high: F64, low: F64, is_wide: Bool }

// Start with the head. For each factor, square and then multiply by the factor. A candidate passes
// if the square of the result is the target. `cost` counts the operations in all that.
pub data Chain { head: Head, factors: List<F64>, target: F64, cost: Int }

const product_cost = 6

// The largest powers of the base that fit each use, and the least that fits a wide head.
data Reach { exact: Int, factor: Int, target: Int, narrow: Int, least_wide: Int, wide: Int }

// The largest candidate that floats can test for this base.
pub fn float_limit(base: u64) -> u64 {
  if base > largest_base { 0 } else { float_bound }
}

// Returns none if the base or the candidates are too large for floats.
pub fn Chain.of(candidates: Candidates, least: u64, most: u64) -> Chain? {
  require least_candidate <= least <= most

  if most > float_limit(candidates.base) { return none }
  reach = Reach(candidates.base, least, most)

  var best = reach.route(candidates.exponent, candidates.exponent % 2)
  for extra in best.extra + 2..=reach.target by 2 {
    route = reach.route(candidates.exponent, extra)
    if route.cost < best.cost { best = route }
  }

  base = Nat.from_u64(candidates.base)
  head = base.pow(best.head).to_integer()
  high = to_float(head)
  low = to_float(head.sub(Integer.from_float(high) else panic("it's finite")))
  target = to_float(base.pow(best.extra).to_integer())
  Chain {
    head: Head { high, low, is_wide: best.head > reach.narrow },
    factors: best.factors.reversed().map(power => F64(candidates.base.pow(power))),
    target: if candidates.is_plus { -target } else { target },
    cost: best.cost,
  }
}

fn to_float(n: Integer) -> F64 { n.to_float() else panic("it's below 2^151") }

fn Reach.new(base: u64, least: u64, most: u64) -> Reach {
  claim result.factor >= 1

  (base_bits, least_bits) = (F64(base).log2(), F64(least).log2())
  quotient_bits = F64(float_bound).log2()

  // The base's twos go in a float's exponent, so they take up none of its 53 bits.
  odd_bits = F64(base >> base.trailing_zeros()).log2()
  exact = times_within(53.0, odd_bits)

  Reach {
    exact,
    factor: max(times_within(quotient_bits, base_bits), 1),
    // A target that's as large as the square would hide more of its low bits.
    target: min(exact, times_within(least_bits + min(least_bits - 4.0, 45.0), base_bits)),
    narrow: times_within(least_bits + quotient_bits, base_bits),
    // A wide head's first quotient has to be at least 2^52, so that it's whole. That leaves at most
    // 5/2^53 of the head, which has to fit in one float, and to be narrow.
    least_wide: times_within(F64(most).log2() + 52.1, base_bits) + 1,
    wide: min(
      times_within(103.0, odd_bits),
      times_within(least_bits + quotient_bits + 50.6, base_bits),
    ),
  }
}

// Returns how many times `part` goes into `bits`, with a margin for the errors in both.
fn times_within(bits: F64, part: F64) -> Int {
  if part == 0.0 { return Int.max_value() }
  ((bits - 0.001) / part).to_int() else panic("it's small")
}

// A chain, as powers of the base. Its factors are from last to first.
data Route { head: Int, factors: List<Int>, extra: Int, cost: Int }

// The power that comes of starting at `head`, and squaring before each factor.
spec fn power_reached(head: Int, factors: [Int]) -> Int {
  decreases factors.size

  first = factors.last() else return head
  power_reached(2 * head + first, factors[..factors.size - 1])
}

fn Reach.route(self, exponent: Int, extra: Int) -> Route {
  proved require exponent >= 0 and extra >= 0 and (exponent + extra) % 2 == 0 and @factor >= 1

  // Its last squaring lands exactly on the power that's tested, times the target.
  claim result.extra == extra and 2 * power_reached(result.head, result.factors) == exponent + extra

  // Its head is one that floats can reduce.
  claim result.head <= @narrow or @least_wide <= result.head <= @wide

  // One factor clears as many of the low bits as it can.
  window = 1 << ((@factor + 1).bit_width() - 1)

  var head = (exponent + extra) / 2, factors = List<Int>(), cost = 0
  while head > @narrow and not (@least_wide <= head <= @wide) {
    invariant head >= 0 and 2 * power_reached(head, factors) == exponent + extra

    factor = if head % 2 == 1 { head % window } else { 0 }
    factors.push(factor)
    cost += if factor == 0 { product_cost } else { 2 * product_cost }
    head = (head - factor) / 2
  }

  cost += (if head > @narrow { 5 } else { 3 }) + Int(head > @exact)
  Route { head, factors, extra, cost }
}

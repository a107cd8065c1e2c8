// Tests a batch of candidates side by side. Hits are rare, so a batch that has one is then tested
// again, one candidate at a time.
part proofs/batch

import big { is_congruent, power }
import ./candidates { Candidates }
import ./chain { Chain, Head, least_candidate }
import ./cyclotomic { Order }
import ./orders
import ./primes { divides }
import ./rows { Row, minus, minus_product, plus, plus_product, rounded_product, times }

// Each product has to wait for the one before it, so it takes this many to keep a core busy.
pub const width = 64
const height = width / 8

// Words go a part of a batch at a time, since the loops over more of them are slower when unrolled.
const word_width = 8

// The candidate at offset i is first + i * stride.
pub data Progression { first: u64, stride: u64 }

pub fn Progression.at(self, offset: Size) -> u64 { @first + u64(offset) * @stride }

// Whether the candidate at this offset is one that a batch mustn't miss.
pub spec fn is_wanted(candidates: Candidates, progression: Progression, offset: Int) -> Bool {
  candidate = progression.first + offset * progression.stride
  candidate > 1 and candidate % 2 == 1 and candidates.is_passed_by(candidate)
}

// Tests the candidates in one range. It has a chain if they and the base are small enough for
// floats.
pub type Power { pub readonly candidates: Candidates, chain: Chain? }

// This is only tested, since it rests on the floats' rounding: a chain passes over no batch that
// has a wanted candidate, as long as they're all in the range that it was planned for.
pub spec fn floats_miss_nothing() -> Bool {
  every candidates: Candidates, least: u64, most: u64 {
    if least_candidate <= least <= most and Chain.of(candidates, least, most) returns some(chain) {
      chain_finds_hits(chain, candidates, least, most)
    }
  }
}

spec fn chain_finds_hits(chain: Chain, candidates: Candidates, least: Int, most: Int) -> Bool {
  opaque

  every progression: Progression, offsets: List<i32> {
    if offsets.size % width == 0
        and are_between(progression, offsets, least, most)
        and find_in_floats(chain, progression, offsets) returns found {
      none_before(candidates, progression, offsets, found else offsets.size)
    }
  }
}

pub spec fn are_between(progression: Progression, offsets: [i32], least: Int, most: Int) -> Bool {
  every offset in offsets {
    offset >= 0 and least <= progression.first + offset * progression.stride <= most
  }
}

spec fn none_before(
  candidates: Candidates,
  progression: Progression,
  offsets: [i32],
  end: Int,
) -> Bool {
  every at, offset in offsets {
    if at < end { not is_wanted(candidates, progression, offset) }
  }
}

pub spec fn Power.is_exact_between(self, least: Int, most: Int) -> Bool {
  if @chain is some(chain) { chain_finds_hits(chain, @candidates, least, most) } else { true }
}

pub fn Power.new(candidates: Candidates, least: u64, most: u64) -> Power {
  claim result.candidates == candidates
  claim if floats_miss_nothing() { result.is_exact_between(least, most) }

  Power { candidates, chain: Chain.of(candidates, least, most) }
}

// About how many vector operations it takes to test eight candidates.
pub fn Power.cost(self) -> Int {
  if @chain is some(chain) { chain.cost + 10 } else { 40 * @candidates.exponent.bit_width() }
}

// Adds each candidate for which Candidates.passes holds, out of those at the first `count` offsets.
// The offsets after them, which fill up the last batch, have to be within the range too.
pub fn Power.test(
  self,
  progression: Progression,
  offsets: [i32],
  count: Size,
  edit hits: List<u64>,
) {
  proved require count + width <= offsets.size
  claim every hit in old hits { hits.has(hit) }
  claim every least: u64, most: u64 {
    if @is_exact_between(least, most)
        and are_between(progression, offsets[..count + width], least, most) {
      has_wanted(hits, @candidates, progression, offsets, count)
    }
  }

  end = count.round_up(width)
  var start = 0
  while @find_batch(progression, offsets[start..end]) is some(at) {
    for index in start + at..min(start + at + width, count) {
      invariant every done in start + at..index {
        if is_wanted(@candidates, progression, offsets[done]) {
          has_candidate(hits, progression, offsets[done])
        }
      }

      offset = offsets[index]
      candidate = progression.at(offset)
      if @candidates.passes(candidate) { hits.push(candidate) }
    }

    start += at + width
  }
}

pub spec fn has_candidate(hits: [u64], progression: Progression, offset: Int) -> Bool {
  any hit in hits { hit == progression.first + offset * progression.stride }
}

pub spec fn has_wanted(
  hits: [u64],
  candidates: Candidates,
  progression: Progression,
  offsets: [i32],
  end: Int,
) -> Bool {
  every at, offset in offsets {
    if at < end and is_wanted(candidates, progression, offset) {
      has_candidate(hits, progression, offset)
    }
  }
}

// Returns where the first batch starts that has a hit. A candidate that shares a factor with the
// base may look like one.
fn Power.find_batch(self, progression: Progression, offsets: [i32]) -> Size? {
  require offsets.size % width == 0
  claim every least: u64, most: u64 {
    if @is_exact_between(least, most) and are_between(progression, offsets, least, most) {
      none_before(@candidates, progression, offsets, result else offsets.size)
    }
  }

  if @chain is some(chain) { return find_in_floats(chain, progression, offsets) }
  for at in 0..offsets.size by word_width {
    if any_passes_in_words(@candidates, progression, offsets[at..at + word_width]) {
      return at - at % width
    }
  }

  none
}

// A residue is a whole number that's at most q from zero. Each inverse has been rounded three
// times, and each product once, so a quotient of up to chain.float_bound is off by less than 0.45
// before it's rounded itself.
simd fn find_in_floats(chain: Chain, progression: Progression, offsets: [i32]) -> Size? {
  first = [F64(progression.first); 8]
  stride = [F64(progression.stride); 8]
  target = [chain.target; 8]

  var at: Size = 0
  while at + width <= offsets.size {
    var q = [[0.0; 8]; height], inverse = [[0.0; 8]; height]
    for row in 0..height {
      var offset = [0.0; 8]
      for lane in 0..8 { offset[lane] = F64(offsets[at + 8 * row + lane]) }
      q[row] = plus_product(first, offset, stride)
    }

    // Dividing is slow, so two rows share one division.
    for pair in 0..height / 2 {
      var both = times(q[2 * pair], q[2 * pair + 1])
      for lane in 0..8 { both[lane] = 1.0 / both[lane] }
      inverse[2 * pair] = times(both, q[2 * pair + 1])
      inverse[2 * pair + 1] = times(both, q[2 * pair])
    }

    var x = reduced_head(chain.head, q, inverse)
    for factor in chain.factors {
      for row in 0..height { x[row] = product(x[row], x[row], q[row], inverse[row]) }
      if factor != 1.0 {
        for row in 0..height { x[row] = product(x[row], [factor; 8], q[row], inverse[row]) }
      }
    }

    // If x^2 - target is a multiple of q, then the two round to the same float. Few others do.
    var misses = [true; 8]
    for row in 0..height {
      rounded = plus_product(minus([0.0; 8], target), x[row], x[row])
      multiple = times(rounded_product(rounded, inverse[row]), q[row])
      for lane in 0..8 { misses[lane] &= rounded[lane] != multiple[lane] }
    }

    var hits: u8 = 0
    for lane in 0..8 {
      hits |= if misses[lane] { 0 } else { u8(1) << lane }
    }

    if hits != 0 and any_square_is(target, x, q, inverse) { return at }
    at += width
  }

  none
}

inline fn reduced_head(head: Head, q: [Row; height], inverse: [Row; height]) -> [Row; height] {
  (high, low) = ([head.high; 8], [head.low; 8])
  var x = [high; height]
  if head.is_wide {
    // This quotient is too large to have a fraction.
    for row in 0..height {
      x[row] = minus_product(high, times(high, inverse[row]), q[row])
    }
  } else {
    for row in 0..height { x[row] = reduced(high, q[row], inverse[row]) }
  }

  if head.low != 0.0 {
    for row in 0..height { x[row] = plus(x[row], low) }
  }

  if head.is_wide {
    for row in 0..height { x[row] = reduced(x[row], q[row], inverse[row]) }
  }

  x
}

inline fn any_square_is(
  target: Row,
  x: [Row; height],
  q: [Row; height],
  inverse: [Row; height],
) -> Bool {
  var all = [1.0; 8]
  for row in 0..height {
    square = product(x[row], x[row], q[row], inverse[row])
    difference = minus(square, reduced(target, q[row], inverse[row]))
    all = times(all, reduced(difference, q[row], inverse[row]))
  }

  var hits: u8 = 0
  for lane in 0..8 {
    hits |= if all[lane] == 0.0 { u8(1) << lane } else { 0 }
  }

  hits != 0
}

// Takes a nearby multiple of q from x. The fused multiply-add makes the subtraction exact.
inline fn reduced(x: Row, q: Row, inverse: Row) -> Row {
  minus_product(x, rounded_product(x, inverse), q)
}

// The product doesn't fit in a float, but it's exactly `high` less what rounding that added.
inline fn product(a: Row, b: Row, q: Row, inverse: Row) -> Row {
  high = times(a, b)
  added = minus_product(high, a, b)
  minus(reduced(high, q, inverse), added)
}

// Tests candidates of any size, with each residue kept in Montgomery form: times 2^64, modulo q.
fn any_passes_in_words(candidates: Candidates, progression: Progression, offsets: [i32]) -> Bool {
  require offsets.size == word_width
  claim every offset in offsets {
    if is_wanted(candidates, progression, offset) { result }
  }

  var q = [u64(0); word_width], inverse = [u64(0); word_width], base = [u64(0); word_width]
  for i in 0..word_width {
    invariant every lane in 0..i {
      q[lane] == progression.first + offsets[lane] * progression.stride
        and is_inverse(q[lane], inverse[lane])
        and stands_for(base[lane], candidates.base, q[lane])
    }

    q[i] = progression.at(offsets[i])
    inverse[i] = word_inverse(q[i])
    base[i] = montgomery_form(candidates.base, q[i])
  }

  var x = copy base
  spec exponent = candidates.exponent
  for bit in reverse 0..candidates.exponent.bit_width() - 1 {
    invariant every lane in 0..word_width {
      stands_for(x[lane], power(candidates.base, exponent >> bit), q[lane])
    }

    spec half = power(candidates.base, exponent >> (bit + 1))
    proof next_bit(candidates.base, exponent, bit)
    for i in 0..word_width {
      invariant every lane in 0..word_width {
        stands_for(x[lane], if lane < i { half * half } else { half }, q[lane])
      }

      spec before = x[i]
      x[i] = montgomery_product(x[i], x[i], q[i], inverse[i])
      proof products_stand_for(x[i], before, half, before, half, q[i])
    }

    if (candidates.exponent >> bit) & 1 == 1 {
      for i in 0..word_width {
        invariant every lane in 0..word_width {
          stands_for(
            x[lane],
            if lane < i { half * half * candidates.base } else { half * half },
            q[lane],
          )
        }

        spec before = x[i]
        x[i] = montgomery_product(x[i], base[i], q[i], inverse[i])
        proof products_stand_for(x[i], before, half * half, base[i], candidates.base, q[i])
      }
    }
  }

  for i in 0..word_width {
    target = if candidates.is_plus { q[i] - 1 } else { 1 }
    plain = montgomery_product(x[i], 1, q[i], inverse[i])
    proof if is_wanted(candidates, progression, offsets[i]) {
      leaves_as_target(candidates, plain, x[i], q[i])
    }

    if plain == target { return true }
  }

  false
}

inline fn montgomery_form(n: u64, q: u64) -> u64 {
  claim stands_for(result, n, q)

  small = if n < q { n } else { n % q }
  (_quotient, remainder) = small.div_wide(0, q)
  remainder
}

// Returns 1 / q modulo 2^64, for an odd q. The first guess has 5 right bits, and each step doubles
// them.
inline fn word_inverse(q: u64) -> u64 {
  claim is_inverse(q, result)

  var inverse = (3 *% q) ^ 2
  proof first_guess(q)
  for step in 0..4 {
    invariant if q % 2 == 1 { divides(right_bits(step), q * inverse - 1) }

    proof newton_step(q, inverse, step)
    inverse = inverse *% (2 -% q *% inverse)
  }

  inverse
}

// Returns a * b / 2^64 modulo q, for an a and a b that are below q.
inline fn montgomery_product(a: u64, b: u64, q: u64, inverse: u64) -> u64 {
  claim if is_inverse(q, inverse) { is_product(result, a, b, q) }

  high = a.mul_high(b)
  multiple = (a *% b *% inverse).mul_high(q)
  proof low_words_cancel(a, b, q, inverse)
  high -% multiple +% q * u64(high < multiple)  // An `if` here would often be mispredicted.
}

// Tests a batch of candidates side by side. Hits are rare, so it only says whether the batch has
// one.
import ./candidates { Candidates }

// Each product has to wait for the one before it, so it takes this many to keep a core busy.
pub const width = 32

// The float kernel is exact while the base and the candidates are at most this.
const float_bound: u64 = 1 << 50

// Adding this and taking it away again rounds a float below 2^51 to a whole number.
const rounder = F64(3 << 51)

// A power is worked out from the exponent's top bit down. The first few steps are the same for
// every candidate, so `head` has their result, and `steps` is the number of bits that are left.
pub type Power { candidates: Candidates, head: u64, steps: Int } where 0 <= steps < 64

pub fn Power.new(candidates: Candidates) -> Power {
  for steps in 0..candidates.exponent.bit_width() - 1 {
    head = candidates.base.checked_pow(candidates.exponent >> steps) else continue
    if head <= float_bound { return Power { candidates, head, steps } }
  }

  Power { candidates, head: candidates.base, steps: candidates.exponent.bit_width() - 1 }
}

// Returns true if Candidates.passes holds for any k that's `first_k` plus one of the offsets. Those
// are in rising order, and the candidates are at least 5.
pub fn Power.any_passes(self, first_k: u64, offsets: [i32]) -> Bool {
  require offsets.size == width

  largest = @candidates.at(first_k + u64(offsets[width - 1]))
  if max(largest, @candidates.base) <= float_bound {
    @any_passes_in_floats(first_k, offsets)
  } else {
    @any_passes_in_words(first_k, offsets)
  }
}

// Tests candidates from 5 to float_bound. A residue is kept as a whole number that's less than 0.8
// q from zero, so 1 and -1 each have just one form.
simd fn Power.any_passes_in_floats(self, first_k: u64, offsets: [i32]) -> Bool {
  require offsets.size == width

  first = F64(@candidates.at(first_k))
  step = F64(@candidates.step())
  base = F64(@candidates.base)
  head = F64(@head)

  var q = [0.0; width], inverse = [0.0; width], x = [0.0; width]
  for i in 0..width { q[i] = F64(offsets[i]).mul_add(step, first) }
  for i in 0..width { inverse[i] = 1.0 / q[i] }
  for i in 0..width { x[i] = float_reduce(head, q[i], inverse[i]) }
  for bit in reverse 0..@steps {
    for i in 0..width { x[i] = float_product(x[i], x[i], q[i], inverse[i]) }
    if (@candidates.exponent >> bit) & 1 == 1 {
      for i in 0..width { x[i] = float_product(x[i], base, q[i], inverse[i]) }
    }
  }

  target = if @candidates.is_plus { -1.0 } else { 1.0 }
  var passed: u64 = 0
  for i in 0..width {
    passed |= if x[i] == target { 1 } else { 0 }
  }

  passed != 0
}

// Takes the nearest multiple of q from x. While x / q is at most 2^50, the quotient is off by
// little more than 3/4, and the fused multiply-add makes the subtraction exact.
inline fn float_reduce(x: F64, q: F64, inverse: F64) -> F64 {
  quotient = x.mul_add(inverse, rounder) - rounder
  (-quotient).mul_add(q, x)
}

// The product doesn't fit in a float, but it's exactly `high` plus what rounding that lost.
inline fn float_product(a: F64, b: F64, q: F64, inverse: F64) -> F64 {
  high = a * b
  float_reduce(high, q, inverse) + a.mul_add(b, -high)
}

// Tests candidates of any size, with each residue kept in Montgomery form: times 2^64, modulo q.
fn Power.any_passes_in_words(self, first_k: u64, offsets: [i32]) -> Bool {
  require offsets.size == width

  var q = [u64(0); width], inverse = [u64(0); width], base = [u64(0); width]
  for i in 0..width {
    q[i] = @candidates.at(first_k + u64(offsets[i]))
    inverse[i] = word_inverse(q[i])
    reduced = if @candidates.base < q[i] { @candidates.base } else { @candidates.base % q[i] }
    base[i] = reduced.div_wide(0, q[i]).1
  }

  var x = copy base
  for bit in reverse 0..@candidates.exponent.bit_width() - 1 {
    for i in 0..width { x[i] = montgomery_product(x[i], x[i], q[i], inverse[i]) }
    if (@candidates.exponent >> bit) & 1 == 1 {
      for i in 0..width { x[i] = montgomery_product(x[i], base[i], q[i], inverse[i]) }
    }
  }

  for i in 0..width {
    target = if @candidates.is_plus { q[i] - 1 } else { 1 }
    if montgomery_product(x[i], 1, q[i], inverse[i]) == target { return true }
  }

  false
}

// Returns 1 / q modulo 2^64, for an odd q. The first guess has 5 right bits, and each step doubles
// them.
inline fn word_inverse(q: u64) -> u64 {
  var inverse = (3 *% q) ^ 2
  for _ in 0..4 { inverse = inverse *% (2 -% q *% inverse) }
  inverse
}

// Returns a * b / 2^64 modulo q, for an a and a b that are below q.
inline fn montgomery_product(a: u64, b: u64, q: u64, inverse: u64) -> u64 {
  high = a.mul_high(b)
  multiple = (a *% b *% inverse).mul_high(q)
  high -% multiple +% q * u64(high < multiple)  // An `if` here would often be mispredicted.
}

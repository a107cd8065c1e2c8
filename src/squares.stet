// Tells where in a progression the base is a square, which rules out half of the candidates.
//
// The Jacobi symbol (base/q) is a product of two. The base's primes that divide the stride give the
// same symbol all along a progression. The rest of the base, which is its period, gives a pattern.
import ./number { Base }
import ./orders { symbol }
import ./primes { divides, is_prime }
import ./sieve { Block, block_bytes, block_size, is_set }
import ./word

// The pattern has a bit for each step of its period, so this keeps it within a megabyte.
const longest_period: u64 = 1 << 23

// Making a bit of the pattern costs about what the pattern saves on this many candidates.
const candidates_per_bit: u64 = 64

pub type Squares {
  steady_part: u64,
  period: u64,
  inverse_stride: u64,  // This is modulo the period.
  stride_symbol: Int,
  pattern: List<u8>,  // Bit x is set if (x/period) is 1. There's a block's worth beyond the period.
}

// Returns none if the pattern wouldn't pay for itself on this many candidates.
pub fn Squares.of(base: u64, stride: u64, count: u64) -> Squares? {
  require stride % 8 == 0

  var period = base
  while period.gcd(stride) > 1 { period /= period.gcd(stride) }
  if period > 1 and period > min(longest_period, count / candidates_per_bit) { return none }

  Squares {
    steady_part: base / period,
    period,
    inverse_stride: word.inverse_mod(stride, period) else panic("they share no factor"),
    stride_symbol: word.jacobi(stride, period),
    pattern: if period == 1 { [] } else { pattern_of(Int(period)) },
  }
}

// Where x shares a factor with the period, its bit means nothing.
fn pattern_of(period: Int) -> List<u8> {
  var bytes = List.filled(period / 8 + block_bytes + 2, u8(255))
  size = 8 * bytes.size
  var rest = period
  for prime in word.prime_factors(period) {
    while rest % prime == 0 {
      rest /= prime

      // Each prime flips every bit, and then flips its squares back.
      for edit byte in bytes { byte = ~byte }
      var square = 0
      for root in 1..=prime / 2 {
        square += 2 * root - 1
        square -= if square >= prime { prime } else { 0 }
        var x = square
        while x < size {
          bytes[x / 8] ^= u8(1) << (x % 8)
          x += prime
        }
      }
    }
  }

  bytes
}

pub fn Squares.has_pattern(self) -> Bool { @period > 1 }

// Returns the symbol of all the candidates in the progression from `first`, if there's no pattern.
pub fn Squares.steady_symbol(self, first: u64) -> Int? {
  if @has_pattern() { none } else { word.jacobi(@steady_part, first) }
}

// Which of a progression's candidates to test, by their bits in the pattern.
pub type Selection = everything | set_bits | clear_bits

// Selects the candidates that have the symbol that's wanted.
pub fn Squares.select(self, first: u64, wanted: Int) -> Selection {
  // By quadratic reciprocity, (period/q) is (q/period), unless both are 3 modulo 4.
  sign = if @period % 4 == 3 and first % 4 == 3 { -@stride_symbol } else { @stride_symbol }
  if sign * word.jacobi(@steady_part, first) == wanted { :set_bits } else { :clear_bits }
}

// Clears the bits of the candidates from `first` on that aren't selected.
pub simd fn Squares.apply(self, selection: Selection, first: u64, edit block: Block) {
  claim if selection is :everything { block == old block }

  if selection is :everything { return }
  start = Int(first % @period * @inverse_stride % @period)
  bytes = @pattern[start / 8..start / 8 + block_bytes + 1]
  shift = start & 7
  flip: u8 = if selection is :clear_bits { 255 } else { 0 }
  for at in 0..block_bytes {
    block[at] &= u8.wrap((u16(bytes[at]) | (u16(bytes[at + 1]) << 8)) >> shift) ^ flip
  }
}

// This is only tested, since it rests on quadratic reciprocity: the symbol that's worked out for a
// progression is that of each of its primes, and selecting that symbol keeps them.
pub spec fn squares_keep_primes() -> Bool {
  every base: Base, stride: u64, count: u64 {
    if stride % 8 == 0 and Squares.of(base, stride, count) returns some(squares) {
      squares.keeps_primes(base, stride)
    }
  }
}

pub spec fn Squares.keeps_primes(self, base: Int, stride: Int) -> Bool {
  opaque

  every first: u64, prime: u64 {
    if is_prime(prime)
        and prime > 2
        and not divides(prime, base)
        and divides(stride, prime - first) {
      (if @steady_symbol(first) returns some(steady) { steady == symbol(base, prime) })
        and if @has_pattern() and @select(first, symbol(base, prime)) returns selection {
          @keeps(selection, stride, prime)
        }
    }
  }
}

// Whether applying the selection leaves this candidate's bit alone, wherever it is in a block.
pub spec fn Squares.keeps(self, selection: Selection, stride: Int, candidate: Int) -> Bool {
  opaque

  every first: u64, block: Block {
    if @applied(selection, first, block) returns kept {
      every bit in 0..block_size {
        if first + bit * stride == candidate and is_set(block, bit) { is_set(kept, bit) }
      }
    }
  }
}

// A claim can't call `apply` itself, which edits its argument.
pub fn Squares.applied(self, selection: Selection, first: u64, block: Block) -> Block {
  var kept = block
  @apply(selection, first, edit kept)
  kept
}

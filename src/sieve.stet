// Rules out about nine candidates in ten before they're tested, with one bit for each candidate.
//
// Every reason to rule one out repeats as k rises, so each is kept as a pattern of bits, and a
// block of the sieve is the AND of the patterns. A test is so quick that clearing single bits, as a
// sieve would for larger primes, costs more than it saves.
import ./candidates { Candidates }
import ./word

// The sieve rules out the multiples of the primes below this, and so those primes themselves too.
pub const prime_bound = 256

// The pattern of squares grows with the base, so larger bases go without it.
const largest_base_for_squares = 1024

pub const block_words = 128
pub const block_size = 64 * block_words

// Bit i of word w of block n stands for the candidate with k = n * block_size + 64 * w + i.
pub type Block = [u64; block_words]

const odd_primes =
  List.filled_by(prime_bound, n => n).filter(n => n > 2 and word.prime_factors(n) == [n])

// Bits that repeat every `period` also repeat every `period` words. There's a block's worth beyond
// that, so that a block can start at any word of the period.
type Pattern { period: Int, words: List<u64> } where period > 0, words.size == period + block_words

fn Pattern.new(period: Int, is_ruled_out: fn(u64) -> Bool) -> Pattern {
  var words = List.filled(period + block_words, u64.max_value())
  for first in 0..period {
    if not is_ruled_out(u64(first)) { continue }
    for k in first..64 * words.size by period { words[k / 64] &= ~(u64(1) << (k % 64)) }
  }

  Pattern { period, words }
}

pub type Sieve { patterns: List<Pattern> }

pub fn Sieve.new(candidates: Candidates) -> Sieve {
  var patterns = List<Pattern>()
  for prime in odd_primes {
    if candidates.step() % u64(prime) == 0 { continue }  // No candidate is a multiple of this one.
    patterns.push(Pattern(prime, k => candidates.at(k) % u64(prime) == 0))
  }

  // The Jacobi symbol depends on the candidate modulo 4 * base, and the step is even.
  if candidates.base <= largest_base_for_squares {
    patterns.push(Pattern(2 * Int(candidates.base), k => not candidates.fits_square_rule(k)))
  }

  Sieve { patterns }
}

// Returns block number `index`, with a bit set for each candidate that's still worth testing.
pub simd fn Sieve.block(self, index: u64) -> Block {
  var block = [u64.max_value(); block_words]
  for pattern in @patterns {
    offset = Int(index * block_words % u64(pattern.period))
    words = pattern.words[offset..offset + block_words]
    for i in 0..block_words { block[i] &= words[i] }
  }

  block
}

// A word seldom has more bits set than this. Writing that many whether or not they're set avoids a
// branch that the processor can't predict.
const burst = 12

// Writes the positions of the block's set bits, in rising order, and returns how many there are.
// The items after those are left with junk in them.
pub simd fn list_bits(block: Block, edit positions: [i32]) -> Size {
  require positions.size >= block_size + burst

  var count = 0
  for at, all_bits in block {
    var bits = all_bits, to = count
    loop {
      edit out = positions[to..to + burst]
      for i in 0..burst {
        out[i] = i32(64 * at + bits.trailing_zeros())
        bits &= bits -% 1
      }

      if bits == 0 { break }
      to += burst
    }

    count += all_bits.count_ones()
  }

  count
}

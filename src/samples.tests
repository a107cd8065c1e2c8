// Helpers for the tests of other modules.
import big { Nat }
import ./primality

// Returns the largest prime that's at most `start` and is a multiple of `step` from it.
pub fn prime_below(start: u64, step: u64) -> u64 {
  var n = start
  while primality.label(Nat.from_u64(n)) is :composite { n -= step }
  n
}

// Returns a number of exactly this many bits.
pub fn with_bits(seed: u64, bits: Int) -> u64 {
  ((seed *% 0x9e37_79b9_7f4a_7c15) | (1 << 63)) >> (64 - bits)
}

import ./samples { prime_below, with_bits }

type SmallBase = u64 where 2 <= it <= 5000
type SmallStride = u64 where 1 <= it <= 10_000

fn check_block(base: u64, stride: u64, first: u64, wanted: Int) {
  squares = Squares.of(base, stride, u64.max_value()) else panic("the base is small")
  var block = [u8(255); block_bytes]
  match squares.steady_symbol(first) {
    some(symbol) => if symbol != wanted { block.fill(0) }
    none => squares.apply(squares.select(first, wanted), first, edit block)
  }

  for bit in 0..block_size by 13 {
    symbol = word.jacobi(base, first + u64(bit) * stride)
    expect symbol == 0 or ((block[bit / 8] >> (bit % 8)) & 1 == 1) == (symbol == wanted)
  }
}

test "a candidate is kept just if its Jacobi symbol is the one that's wanted" (
  base: SmallBase,
  stride: SmallStride,
  first: u64,
) {
  check_block(base, 8 * stride, (first / 2) | 1, each(1, -1))
}

test "so it is for bases with repeated primes, and for a large one" {
  check_block(
    each(2, 10, 1023, 1024, 1025, 9 * 27 * 49, 100_003),
    8 * 5,
    each(u64(12_347), 12_349),
    1,
  )
}

test "a pattern is only made if it's short enough, and pays for itself" {
  expect Squares.of(1_000_003, 8, 1_000_000) is none
  expect Squares.of(longest_period + 1, 8, u64.max_value()) is none
  expect Squares.of(10 << 50, 40, 1) is not none
}

type PrimeBits = Int where 34 <= it <= 64
type Bit = Int where 0 <= it < block_size

// This tests squares_keep_primes, which the proof of the search takes for granted. It goes by
// Euler's criterion, as the proof does, and so shares nothing with word.jacobi.
test "a prime is kept just if the base's power gives the symbol that's selected" (
  seed: u64,
  bits: PrimeBits,
  period: SmallBase,
  shared: SmallStride,
  twos: u8,
  bit: Bit,
  skipped: u8,
) {
  prime = prime_below(with_bits(seed, bits) | 1, 2)
  stride = 8 * shared
  base = (period * shared) << Int(twos % 32)
  squares = Squares.of(base, stride, u64.max_value()) else panic("the period is short")
  euler = if word.pow_mod(base, prime / 2, prime) == 1 { 1 } else { -1 }

  block_start = prime - u64(bit) * stride
  first = block_start - u64(skipped) * stride
  if squares.steady_symbol(first) is some(steady) {
    expect steady == euler
    return
  }

  for wanted in [1, -1] {
    kept = squares.applied(squares.select(first, wanted), block_start, [u8(255); block_bytes])
    expect ((kept[bit / 8] >> (bit % 8)) & 1 == 1) == (wanted == euler)
  }
}

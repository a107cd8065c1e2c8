type Depth = Int where 0 <= it <= 1100

test "a block's bits are those that dividing by each prime gives" (
  first: u64,
  stride: u32,
  depth: Depth,
) {
  sieve = Sieve(stride, depth)
  var blocks = [[u8(0); block_bytes]; 2]
  sieve.fill(first, edit blocks)

  // It works in whole groups, so it may go a little deeper, or leave out the last few primes.
  usable = odd_primes.filter(prime => Int(stride) % prime != 0)
  used = usable[..8 * sieve.groups.size]
  expect used.size >= min(usable.count(prime => prime <= depth), usable.size - 7)
  for bit in 0..2 * block_size by 13 {
    has_small_factor = used.any(prime => (i128(first) + i128(stride) * bit) % prime == 0)
    byte = blocks[bit / block_size][bit % block_size / 8]
    expect ((byte >> (bit % 8)) & 1 == 0) == has_small_factor
  }
}

test "about two candidates in five are left" {
  var blocks = [[u8(0); block_bytes]; 1]
  Sieve(8 * 3 * 5 * 7 * 11 * 997, 500).fill(1_000_000_007, edit blocks)
  expect 1600 < blocks[0].sum(bits => bits.count_ones()) < 1900
}

test "a block's set bits are listed in order, however many a byte has" (first: u8, last: u8) {
  var block = [each(u8(0), 255); block_bytes]
  (block[0], block[block_bytes - 1]) = (first, last)
  var positions = List.filled(block_size, i32(0))
  count = list_bits(block, edit positions)

  all = List.filled_by(block_size, bit => i32(bit))
  expect positions[..count] == all.filter(bit => (block[bit / 8] >> Int(bit % 8)) & 1 == 1)
}

// This tests sieves_keep_primes, which the proof of the search takes for granted. Only a multiple
// of a smaller prime may be ruled out.
test "so they are for every bit of all the blocks, with any stride" (
  first: u64,
  stride: u64,
  is_high: Bool,
) {
  start = if is_high { ~first } else { first }
  sieve = Sieve(stride, prime_bound)
  blocks = sieve.filled(start, [[u8(0); block_bytes]; blocks_at_once])

  var plain = [[u8(255); block_bytes]; blocks_at_once]
  for prime in odd_primes.filter(prime => stride % u64(prime) != 0)[..8 * sieve.groups.size] {
    var offset = 0
    while (i128(start) + i128(stride) * offset) % prime != 0 { offset += 1 }
    for bit in offset..blocks_at_once * block_size by prime {
      plain[bit / block_size][bit % block_size / 8] &= ~(u8(1) << (bit % 8))
    }
  }

  expect blocks == plain
}

expect odd_primes.all(prime => prime < prime_bound)

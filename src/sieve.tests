import ./cyclotomic { Piece }

type SmallBase = u64 where 2 <= it <= 40
type SmallOrder = Int where 1 <= it <= 2000

fn check_block(piece: Piece, index: u64) {
  candidates = Candidates(piece)
  block = Sieve(candidates).block(index)
  for bit in 0..block_size by 13 {
    k = index * block_size + u64(bit)
    has_small_factor = odd_primes.any(prime => candidates.at(k) % u64(prime) == 0)
    is_kept = not has_small_factor and (piece.base > 1024 or candidates.fits_square_rule(k))
    expect ((block[bit / 64] >> (bit % 64)) & 1 == 1) == is_kept
  }
}

test "a block's bits are those that the rules give one at a time" (
  base: SmallBase,
  order: SmallOrder,
  index: u32,
) {
  check_block(Piece { base, order }, index)
}

test "so they are around the largest base that has a pattern of squares" {
  check_block(Piece { base: each(1023, 1024, 1025), order: each(7, 12) }, 12_345)
}

test "about one candidate in ten is left" {
  block = Sieve(Candidates(Piece { base: 10, order: 997 })).block(5)
  expect 700 < block.sum(bits => bits.count_ones()) < 950
}

test "a block's set bits are listed in order, however many a word has" (first: u64, last: u64) {
  var block = [each(u64(0), u64.max_value()); block_words]
  (block[0], block[block_words - 1]) = (first, last)
  var positions = List.filled(block_size + burst, i32(0))
  count = list_bits(block, edit positions)

  all = List.filled_by(block_size, bit => i32(bit))
  expect positions[..count] == all.filter(bit => (block[bit / 64] >> Int(bit % 64)) & 1 == 1)
}

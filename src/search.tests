import big { Nat }
import ./cyclotomic { Piece }
import ./primality

fn is_proved_prime(n: u64) -> Bool { primality.label(Nat.from_u64(n)) is :proved_prime }

fn hits_of(candidates: Candidates, start: u64, end: u64) -> List<u64> {
  if start == end {
    []
  } else {
    hits([candidates], candidates.at(start), candidates.at(end - 1))
  }
}

// The plain search tests every candidate, one at a time.
fn check_against_plain_search(piece: Piece, start: u64, end: u64) {
  candidates = Candidates(piece)
  var plain = List<u64>()
  for k in start..end {
    if candidates.passes(candidates.at(k)) { plain.push(candidates.at(k)) }
  }

  found = hits_of(candidates, start, end)
  expect found == plain.filter(hit => is_proved_prime(hit) or found.has(hit))
}

type SmallBase = u64 where 2 <= it <= 40
type SmallOrder = Int where 1 <= it <= 200
type Count = u64 where it <= 1000

test "the search finds the primes that the plain search does" (
  base: SmallBase,
  order: SmallOrder,
  skipped: Count,
  count: Count,
) {
  check_against_plain_search(Piece { base, order }, 1 + skipped / 8, 1 + skipped / 8 + count)
}

// These primes are from published tables of factors.
table Known | base: u64 | order: Int | prime: u64 {
  cole      | 2         | 67         | 761_838_257_287
  fermat_6  | 2         | 128        | 67_280_421_310_721
  ones_19   | 10        | 19         | 1_111_111_111_111_111_111
  ones_100  | 10        | 100        | 1_680_588_011_350_901
  top_word  | 2         | 192        | 18_446_744_069_414_584_321
}

test "a known factor is found just when the range includes it" {
  known = each(Known.all)
  candidates = Candidates(Piece { base: known.base, order: known.order })
  k = known.prime / candidates.step()
  expect hits_of(candidates, k - 9000, k + 9000) == [known.prime]
  expect hits_of(candidates, k, k + 1) == [known.prime]
  expect hits_of(candidates, k - 100, k) == [] and hits_of(candidates, k + 1, k + 100) == []
}

test "a factor is found once, on either side of the border between two blocks" {
  candidates = Candidates(Piece { base: 2, order: 67 })
  k = 761_838_257_287 / candidates.step()
  before = 4 * block_size * each(u64(1), blocks_at_once) - each(u64(0), 1)
  expect hits_of(candidates, k - before, k + 5) == [761_838_257_287]
}

test "a factor is found once in a range with many progressions and chunks" {
  set_time_limit(120s)
  candidates = Candidates(Piece { base: 2, order: 67 })
  k = 193_707_721 / candidates.step()
  expect hits_of(candidates, k - each(u64(0), chunk_size), k + chunk_size + 9) == [193_707_721]
}

test "a factor is found on either side of the largest candidate for floats" {
  // These are the primes nearest to it, and each divides its predecessor plus 1.
  prime: u64 = each(float_bound - 11, float_bound + 37)
  candidates = Candidates(Piece { base: prime - 1, order: 2 })
  expect hits([candidates], float_bound - 1000, float_bound + 1000) == [prime]
}

test "the last candidates below 2^64 can be tried" {
  piece = Piece { base: 3, order: each(1, 2, 7) }
  end = Candidates(piece).end(u64.max_value())
  check_against_plain_search(piece, end - 500, end)
}

type Part = Int where 1 <= it <= 6

test "a family's search finds the primes of each of its members" (
  base: SmallBase,
  order: SmallOrder,
  first: Part,
  second: Part,
) {
  pieces = [order, order * first, order * second].map(n => Candidates(Piece { base, order: n }))
  most = 2000 * pieces[0].step()
  families = family.gather(pieces, u64.max_value())
  expect families.size == 1

  found = family_hits(families[0], prime_bound, most)
  for piece in pieces {
    for k in piece.end(prime_bound)..piece.end(most) {
      candidate = piece.at(k)
      if piece.passes(candidate) and is_proved_prime(candidate) { expect found.has(candidate) }
    }
  }
}

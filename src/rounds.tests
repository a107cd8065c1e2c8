import unix { Stderr }
import ./factors { Factors }
import ./primality

fn searched_pieces(pieces: [Piece], limit: u64) -> List<Progress> {
  search_and_label(
    pieces.map(piece => Progress(Candidates(piece), Factors(piece.value()))),
    limit,
    limit,
  )
}

fn has_leaf(found: Progress, leaf: u64) -> Bool { found.factors.parts.has(Nat.from_u64(leaf)) }

// Each label has to be the one that its leaf gets by itself.
fn has_own_labels(found: Progress) -> Bool {
  found.labels == found.factors.parts.map(part => primality.label(part))
}

// Each base has this order modulo the prime, which is the last candidate of a round or the first.
table Border    | base: u64 | order: Int | prime: u64 | rounds: Int | is_last: Bool {
  end_of_first  | 53_392    | 17         | 557_057    | 1           | true
  second        | 26_708    | 13         | 426_011    | 1           | false
  end_of_second | 259_793   | 43         | 11_272_193 | 2           | true
  third         | 45_519    | 43         | 11_272_279 | 2           | false
}

test "a factor is found on either side of the border between two rounds" {
  set_time_limit(120s)
  border = each(Border.all)
  piece = Piece { base: border.base, order: border.order }
  step = Candidates(piece).step()
  limit = border.prime + 100 * step

  // If the rounds are resized, the table needs new primes.
  var end: u64 = 1
  for _ in 0..border.rounds { end = round_end(end, Candidates(piece), limit) }
  expect border.prime == if border.is_last { end } else { end + step }

  expect has_leaf(searched_pieces([piece], limit)[0], border.prime)
  expect has_leaf(searched_pieces([piece], border.prime)[0], border.prime)
  expect not has_leaf(searched_pieces([piece], border.prime - 1)[0], border.prime)
}

test "a piece that was labeled in one round, and is split in the next, is labeled again" {
  // The first round finds 83, and the second 2,526,913. Only new labels can then end the search.
  labeled = searched_pieces([Piece { base: 3, order: 41 }], u64.max_value())[0]
  expect labeled.factors.parts.map(part => part.decimal()) == ["83", "2526913", "86950696619"]
  expect labeled.labels == some([:proved_prime, :proved_prime, :proved_prime])
}

test "a piece that has only primes left doesn't end the search of the others" {
  // Φ5(2) is 31, and Φ53(2) is 6361 * 69,431 * 20,394,401. Φ211(2) is too long to label first.
  orders: List<Int> = each([5, 53, 211], [53, 5, 211], [211, 53, 5])
  found = searched_pieces(orders.map(order => Piece { base: 2, order }), 2_000_000)
  for at, order in orders {
    expect found[at].factors.whole == Piece { base: 2, order }.value() and has_own_labels(found[at])
    expect found[at].factors.parts.size == match order {
      5 => 1
      53 => 3
      else => 2
    }
  }
}

type SmallOrder = Int where 1 <= it <= 24
type SmallLimit = u64 where it <= 100_000

test "every label is that of its own leaf" (
  base: u8,
  first: SmallOrder,
  second: SmallOrder,
  limit: SmallLimit,
) {
  pieces = [first, second].map(order => Piece { base: u64(base) + 2, order })
  expect searched_pieces(pieces, limit).all(has_own_labels)
}

test "each prime above the quiet bound is reported once, unless it's all that's left" {
  // Φ29(2) is 233 * 1103 * 2089, and Φ364(2) starts with 1093^2 * 4733.
  pieces = [29, 364].map(order => Piece { base: 2, order })
  unsearched = pieces.map(piece => Progress(Candidates(piece), Factors(piece.value())))
  _ = search_and_label(unsearched, 5000, quiet_bound: 233)
  expect Stderr.write.calls.map(call => call.args.bytes.utf8_lossy()) == [
    "cyclo: found 1103 in Φ29(2)\n",
    "cyclo: found 1093 in Φ364(2)\n",
    "cyclo: found 4733 in Φ364(2)\n",
  ]
}

type LongOrder = Int where 1 <= it <= 10_000_000

test "a round always gets further, and takes a core at most about a second and a half" (
  base: u64,
  order: LongOrder,
  anywhere: u64,
) {
  piece = Candidates(Piece { base: max(base, 2), order })
  bound = float_limit(piece.base)
  for start in [anywhere, bound / 2, max(bound, 1) - 1, bound] {
    searched = start.clamp(1, u64.max_value() - 1)
    most = round_end(searched, piece, u64.max_value())
    expect most > searched
    expect search.time_to(most, piece) - search.time_to(searched, piece) < 1_500_000_000
  }
}

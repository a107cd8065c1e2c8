// Searches all the pieces together, in rounds, so that each can drop out once it has only primes
// left.
import parallel
import ./candidates { Candidates }
import ./progress { Progress }
import ./search { kernels_miss_nothing }

// A round has seven times as many candidates as all those before it, within these bounds. They're
// counted for the piece that has the most.
const smallest_round: u64 = 1 << 14
const largest_round: u64 = 1 << 33

// Whether each piece has been searched to the limit and labeled, with nothing lost on the way.
pub spec fn are_complete(found: [Progress], given: [Progress], limit: Int) -> Bool {
  found.size == given.size and every at, piece in found {
    piece.follows(given[at])
      and piece.labels is not none
      and if kernels_miss_nothing() { piece.is_searched_to(limit) }
  }
}

// Divides out each piece's prime candidates up to `limit`, and labels what results.
pub fn search_and_label(pieces: [Progress], limit: u64) -> List<Progress> {
  claim are_complete(result, pieces, limit)

  // The last pieces may take longer to label than to search. They go ahead by themselves, so that
  // they're labeled while the others are still being searched.
  var cut = pieces.size
  while cut > 0 and not is_worth_labeling(pieces[cut - 1], limit) { cut -= 1 }

  if cut == 0 or cut == pieces.size { return search_together(pieces, limit) }

  (long, short) = parallel.both_complete(
    () => search_together(pieces[cut..], limit),
    () => search_together(pieces[..cut], limit),
  )

  short + long
}

fn search_together(given: [Progress], limit: u64) -> List<Progress> {
  claim are_complete(result, given, limit)

  var pieces = copy given
  var searched: u64 = 1
  while searched < limit {
    invariant searched >= 1 and are_searched(pieces, given, searched)

    step = unfinished(pieces).map(piece => piece.step()).min() else break

    most = round_end(searched, step, limit)
    pieces.parallel_each((_, edit piece) => {
      if is_worth_labeling(piece, most) { piece.label() }
    })

    prove are_searched(pieces, given, searched)
    search_round(edit pieces, searched, most)
    searched = most
  }

  pieces.parallel_each((_, edit piece) => piece.label())
  pieces
}

spec fn are_searched(pieces: [Progress], given: [Progress], limit: Int) -> Bool {
  pieces.size == given.size and every at, piece in pieces {
    piece.follows(given[at]) and if kernels_miss_nothing() { piece.is_searched_to(limit) }
  }
}

// Whether the piece has no labels, though its search has already cost more than they could. If it
// has only primes left, then the rest of that search is wasted.
spec fn is_label_overdue(progress: Progress, searched: Int) -> Bool {
  tried = searched / (2 * progress.piece.exponent)
  progress.labels is none
    and every part in progress.factors.parts { 64_000 * part.limbs.size * part.limbs.size <= tried }
}

// Takes the search from `searched` on to `most`.
fn search_round(edit pieces: [Progress], searched: u64, most: u64) {
  proved require every piece in pieces { not is_label_overdue(piece, searched) }
  claim every at, piece in pieces {
    piece.follows((old pieces)[at])
      and if kernels_miss_nothing() and (old pieces)[at].is_searched_to(searched) {
        piece.is_searched_to(most)
      }
  }

  hits = search.hits(unfinished(pieces), searched + 1, most)
  for edit piece in pieces { piece.divide_out(hits) }
}

fn round_end(searched: u64, step: u64, limit: u64) -> u64 {
  count = (7 * min(searched / step, largest_round)).clamp(smallest_round, largest_round)
  if (limit - searched) / step <= count { limit } else { searched + count * step }
}

fn unfinished(pieces: [Progress]) -> List<Candidates> {
  claim every progress in pieces { progress.is_finished() or result.has(progress.piece) }

  pieces.filter_map(progress => if progress.is_finished() { none } else { progress.piece })
}

// Labeling a long number can take far longer than the search that it might save, so it's weighed
// against the whole search up to `most`. It costs about as much as trying 1,000 candidates for the
// cube of the number's size in words, until transforms make that a square.
fn is_worth_labeling(progress: Progress, most: u64) -> Bool {
  count = most / progress.piece.step()
  progress.factors.parts.all(part => {
    words = i128(part.limbs.size)
    1000 * words * words * min(words, 64) <= count
  })
}

// Searches all the pieces together, in rounds, so that each can drop out once it has only primes
// left.
import big { Nat }
import parallel
import ./candidates { Candidates }
import ./cyclotomic { Piece, phi }
import ./finds
import ./progress { Progress }
import ./search { kernels_miss_nothing }

// A round has seven times as many candidates as all those before it, within these bounds. They're
// counted for the piece that has the most.
const smallest_round: u64 = 1 << 14
const largest_round: u64 = 1 << 33

// Whether each piece has been searched to the limit and labeled, with nothing lost on the way.
pub spec fn are_complete(found: [Progress], given: [Progress], limit: Int) -> Bool {
  found.size == given.size and every at, piece in found {
    piece.follows(given[at])
      and piece.labels is not none
      and if kernels_miss_nothing() { piece.is_searched_to(limit) }
  }
}

// Whether each is the whole of the piece that its finds would be reported in.
spec fn are_whole(pieces: [Progress]) -> Bool {
  every progress in pieces {
    progress.factors.whole.value() == phi(progress.piece.base, progress.piece.order())
  }
}

// Divides out each piece's prime candidates up to `limit`, and labels what results. The primes
// above `quiet_bound` are reported as they're split off.
pub fn search_and_label(pieces: [Progress], limit: u64, quiet_bound: u64) -> List<Progress> {
  proved require are_whole(pieces)
  claim are_complete(result, pieces, limit)

  // The last pieces may take longer to label than to search. They go ahead by themselves, so that
  // they're labeled while the others are still being searched.
  var cut = pieces.size
  while cut > 0 and not is_worth_labeling(pieces[cut - 1], limit) { cut -= 1 }

  var short = Group { pieces: pieces[..cut], limit, quiet_bound }
  var long = Group { pieces: pieces[cut..], limit, quiet_bound }

  // Only this thread can report, so the two take turns for as long as both are being searched.
  while long.searched < limit {
    invariant short.follows(pieces[..cut], limit) and long.follows(pieces[cut..], limit)

    short.advance()
    long.advance()
  }

  // The labels have a loop of their own, since one that has just been quick starts on a single
  // core.
  _ = parallel.both_complete(
    () => short.finish(),
    () => long.pieces.parallel_each((_, edit piece) => piece.label()),
  )

  short.pieces + long.pieces
}

// Pieces that go through their rounds together.
type Group { pieces: List<Progress>, limit: u64, quiet_bound: u64, searched: u64 = 1 }
  claim @searched >= 1 and are_whole(@pieces)
  claim if kernels_miss_nothing() {
    every piece in @pieces { piece.is_searched_to(@searched) }
  }

// Whether it has the same pieces and limit as before, with nothing lost.
spec fn Group.follows(self, given: [Progress], limit: Int) -> Bool {
  @limit == limit
    and @pieces.size == given.size
    and every at, piece in @pieces { piece.follows(given[at]) }
}

fn Group.finish(edit self) {
  claim are_complete(@pieces, old @pieces, old @limit)

  spec before = self
  while @searched < @limit {
    invariant @follows(before.pieces, before.limit)

    @advance()
  }

  @pieces.parallel_each((_, edit piece) => piece.label())
}

// Searches one more round, if there's any left to search.
fn Group.advance(edit self) {
  claim @follows(old @pieces, old @limit)

  if @searched >= @limit { return }
  step = unfinished(@pieces).map(piece => piece.step()).min() else {
    @searched = @limit
    return
  }

  most = round_end(@searched, step, @limit)
  @pieces.parallel_each((_, edit piece) => {
    if is_worth_labeling(piece, most) { piece.label() }
  })

  search_round(edit @pieces, @searched, most, @quiet_bound)
  @searched = most
}

// Whether the piece has no labels, though its search has already cost more than they could. If it
// has only primes left, then the rest of that search is wasted.
spec fn is_label_overdue(progress: Progress, searched: Int) -> Bool {
  tried = searched / (2 * progress.piece.exponent)
  progress.labels is none
    and every part in progress.factors.parts { 64_000 * part.limbs.size * part.limbs.size <= tried }
}

// Takes the search from `searched` on to `most`.
fn search_round(edit pieces: [Progress], searched: u64, most: u64, quiet_bound: u64) {
  proved require are_whole(pieces)
  proved require every piece in pieces { not is_label_overdue(piece, searched) }
  claim every at, piece in pieces {
    piece.follows((old pieces)[at])
      and if kernels_miss_nothing() and (old pieces)[at].is_searched_to(searched) {
        piece.is_searched_to(most)
      }
  }

  hits = search.hits(unfinished(pieces), searched + 1, most)
  for edit progress in pieces {
    piece = Piece { base: progress.piece.base, order: progress.piece.order() }
    for prime in progress.divide_out(hits) {
      if prime > quiet_bound { finds.announce(Nat.from_u64(prime), piece) }
    }
  }
}

fn round_end(searched: u64, step: u64, limit: u64) -> u64 {
  count = (7 * min(searched / step, largest_round)).clamp(smallest_round, largest_round)
  if (limit - searched) / step <= count { limit } else { searched + count * step }
}

fn unfinished(pieces: [Progress]) -> List<Candidates> {
  claim every progress in pieces { progress.is_finished() or result.has(progress.piece) }

  pieces.filter_map(progress => if progress.is_finished() { none } else { progress.piece })
}

// Labeling a long number can take far longer than the search that it might save, so it's weighed
// against the whole search up to `most`. It costs about as much as trying 1,000 candidates for the
// cube of the number's size in words, until transforms make that a square.
fn is_worth_labeling(progress: Progress, most: u64) -> Bool {
  count = most / progress.piece.step()
  progress.factors.parts.all(part => {
    words = i128(part.limbs.size)
    1000 * words * words * min(words, 64) <= count
  })
}

// Searches all the pieces together, in rounds, so that each can drop out once it has only primes
// left.
import big { Nat }
import cores
import parallel
import ./candidates { Candidates }
import ./chain { float_limit }
import ./cyclotomic { Piece, phi }
import ./finds
import ./progress { Progress }
import ./search { kernels_miss_nothing, word_slowdown }

// A round has seven times as many candidates as all those before it, within these bounds. They're
// counted for the piece that has the most.
const smallest_round: u64 = 1 << 14
const largest_round: u64 = 1 << 33

// Labels that take fewer nanoseconds than this aren't worth a core of their own.
const quick_label = 100_000

// What holds for all the rounds.
data Goal { limit: u64, quiet_bound: u64, cores: Int where 1 <= it <= 256 }

// Whether each piece has been searched to the limit and labeled, with nothing lost on the way.
pub spec fn are_complete(found: [Progress], given: [Progress], limit: Int) -> Bool {
  found.size == given.size and every at, piece in found {
    piece.follows(given[at])
      and piece.labels is not none
      and if kernels_miss_nothing() { piece.is_searched_to(limit) }
  }
}

// Whether each is the whole of the piece that its finds would be reported in.
spec fn are_whole(pieces: [Progress]) -> Bool {
  every progress in pieces {
    progress.factors.whole.value() == phi(progress.piece.base, progress.piece.order())
  }
}

// Divides out each piece's prime candidates up to `limit`, and labels what results. The primes
// above `quiet_bound` are reported as they're split off.
pub fn search_and_label(pieces: [Progress], limit: u64, quiet_bound: u64) -> List<Progress> {
  proved require are_whole(pieces)
  claim are_complete(result, pieces, limit)

  goal = Goal { limit, quiet_bound, cores: cores.count() }

  // The last pieces may take longer to label than to search. They go ahead by themselves, so that
  // they're labeled while the others are still being searched.
  var cut = pieces.size
  while cut > 0 and not goal.is_worth_labeling(pieces[cut - 1], limit) { cut -= 1 }

  var short = Group { pieces: pieces[..cut], goal }
  var long = Group { pieces: pieces[cut..], goal }

  // Only this thread can report, so the two take turns for as long as both are being searched.
  while long.searched < limit {
    invariant short.follows(pieces[..cut], goal) and long.follows(pieces[cut..], goal)

    short.advance()
    long.advance()
  }

  // The labels have a loop of their own, since one that has just been quick starts on a single
  // core.
  _ = parallel.both_complete(
    () => short.finish(),
    () => long.pieces.parallel_each((_, edit piece) => piece.label()),
  )

  short.pieces + long.pieces
}

// Pieces that go through their rounds together.
type Group { pieces: List<Progress>, goal: Goal, searched: u64 = 1 }
  claim @searched >= 1 and are_whole(@pieces)
  claim if kernels_miss_nothing() {
    every piece in @pieces { piece.is_searched_to(@searched) }
  }

// Whether it has the same pieces and goal as before, with nothing lost.
spec fn Group.follows(self, given: [Progress], goal: Goal) -> Bool {
  @goal == goal
    and @pieces.size == given.size
    and every at, piece in @pieces { piece.follows(given[at]) }
}

fn Group.finish(edit self) {
  claim are_complete(@pieces, old @pieces, (old @goal).limit)

  spec before = self
  while @searched < @goal.limit {
    invariant @follows(before.pieces, before.goal)

    @advance()
  }

  @pieces.parallel_each((_, edit piece) => piece.label())
}

// Searches one more round, if there's any left to search.
fn Group.advance(edit self) {
  claim @follows(old @pieces, old @goal)

  goal = @goal
  if @searched >= goal.limit { return }
  densest = unfinished(@pieces).min_by(piece => piece.step()) else {
    @searched = goal.limit
    return
  }

  most = round_end(@searched, densest, goal.limit)
  label_before_round(edit @pieces, most, goal)
  search_round(edit @pieces, @searched, most, goal)
  @searched = most
}

// A parallel loop that has just been quick starts on a single core, so it only gets slow labels.
fn label_before_round(edit pieces: [Progress], most: u64, goal: Goal) {
  proved require most <= goal.limit
  claim every piece in pieces { not is_label_overdue(piece, most, goal.cores) }
  claim every at, piece in pieces {
    piece.follows((old pieces)[at]) and if (old pieces)[at].is_finished() { piece.is_finished() }
  }

  for edit piece in pieces {
    if piece.time_to_label() < quick_label and goal.is_worth_labeling(piece, most) { piece.label() }
  }

  if pieces.any(piece => piece.labels is none and goal.is_worth_labeling(piece, most)) {
    pieces.parallel_each((_, edit piece) => {
      if goal.is_worth_labeling(piece, most) { piece.label() }
    })
  }
}

// Whether the piece has no labels, though its search would by then have taken twice as long as they
// do. If it has only primes left, then that search is wasted.
spec fn is_label_overdue(progress: Progress, most: u64, cores: Int) -> Bool {
  progress.labels is none
    and search.time_to(most, progress.piece) >= 2 * progress.time_to_label() * cores
}

// Takes the search from `searched` on to `most`.
fn search_round(edit pieces: [Progress], searched: u64, most: u64, goal: Goal) {
  proved require are_whole(pieces)
  proved require every piece in pieces { not is_label_overdue(piece, most, goal.cores) }
  claim every at, piece in pieces {
    piece.follows((old pieces)[at])
      and if kernels_miss_nothing() and (old pieces)[at].is_searched_to(searched) {
        piece.is_searched_to(most)
      }
  }

  hits = search.hits(unfinished(pieces), searched + 1, most)
  for edit progress in pieces {
    piece = Piece { base: progress.piece.base, order: progress.piece.order() }
    for prime in progress.divide_out(hits) {
      if prime > goal.quiet_bound { finds.announce(Nat.from_u64(prime), piece) }
    }
  }
}

// Nothing is reported or labeled until a round ends, so slow candidates get shorter ones of their
// own.
fn round_end(searched: u64, piece: Candidates, limit: u64) -> u64 {
  (end, largest) = if searched < float_limit(piece.base) {
    (min(limit, float_limit(piece.base)), largest_round)
  } else {
    (limit, largest_round / word_slowdown)
  }

  step = piece.step()
  count = (7 * min(searched / step, largest)).clamp(smallest_round, largest)
  if (end - searched) / step <= count { end } else { searched + count * step }
}

fn unfinished(pieces: [Progress]) -> List<Candidates> {
  claim every progress in pieces { progress.is_finished() or result.has(progress.piece) }

  pieces.filter_map(progress => if progress.is_finished() { none } else { progress.piece })
}

// Labels may end a piece's search, but they're wasted if it's split afterwards. So they wait until
// the search, up to `most`, has taken as long as they do. And they wait for its end, unless all of
// it takes twice as long. Only the search uses every core.
fn Goal.is_worth_labeling(self, progress: Progress, most: u64) -> Bool {
  time = progress.time_to_label() * @cores
  time <= search.time_to(most, progress.piece)
    and 2 * time <= search.time_to(@limit, progress.piece)
}

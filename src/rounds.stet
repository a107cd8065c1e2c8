// Searches all the pieces together, in rounds, so that each can drop out once it has only primes
// left.
import big { Nat }
import parallel
import ./candidates { Candidates }
import ./factors { Factors, is_finer }
import ./primality { Label, Multiple }
import ./search

// A round has seven times as many candidates as all those before it, within these bounds. They're
// counted for the piece that has the most.
const smallest_round: u64 = 1 << 14
const largest_round: u64 = 1 << 33

// A piece's factors, and a label for each of its parts.
pub data Labeled { factors: Factors, labels: List<Label> }

// Divides out each piece's prime candidates up to `limit`, and labels what results.
pub fn search_and_label(pieces: [Candidates], factors: [Factors], limit: u64) -> List<Labeled> {
  require factors.size == pieces.size
  claim result.size == factors.size
  claim every at in 0..factors.size { result[at].factors.whole == factors[at].whole }
  claim every at in 0..factors.size { is_finer(result[at].factors.parts, factors[at].parts) }

  // The last pieces may take longer to label than to search. They go ahead by themselves, so that
  // they're labeled while the others are still being searched.
  var cut = pieces.size
  while cut > 0 and not is_worth_labeling(factors[cut - 1], limit / pieces[cut - 1].step()) {
    cut -= 1
  }

  if cut == 0 or cut == pieces.size { return search_together(pieces, factors, limit) }

  (long, short) = parallel.both_complete(
    () => search_together(pieces[cut..], factors[cut..], limit),
    () => search_together(pieces[..cut], factors[..cut], limit),
  )

  short + long
}

fn search_together(pieces: [Candidates], given: [Factors], limit: u64) -> List<Labeled> {
  require given.size == pieces.size
  claim result.size == given.size
  claim every at in 0..given.size { result[at].factors.whole == given[at].whole }
  claim every at in 0..given.size { is_finer(result[at].factors.parts, given[at].parts) }

  var factors = copy given

  // A piece's labels are kept until it's split again.
  var labels = List<List<Label>?>.filled(pieces.size, none)
  var searched: u64 = 1
  while searched < limit {
    step = unfinished(pieces, labels).map(piece => piece.step()).min() else break
    most = round_end(searched, step, limit)
    labels.parallel_each((at, edit known) => {
      count = (most - searched) / pieces[at].step()
      if known is none and is_worth_labeling(factors[at], count) {
        known = labels_of(pieces[at], factors[at])
      }
    })

    for hit in search.hits(unfinished(pieces, labels), searched + 1, most) {
      for at, piece in pieces {
        if is_finished(labels[at]) or not piece.passes(hit) { continue }
        parts = factors[at].parts.size
        factors[at].divide_out(Nat.from_u64(hit))
        if factors[at].parts.size != parts { labels[at] = none }
      }
    }

    searched = most
  }

  last_labels =
    parallel.filled_by(pieces.size, at => labels[at] else labels_of(pieces[at], factors[at]))
  List.filled_by(pieces.size, at => Labeled { factors: factors[at], labels: last_labels[at] })
}

fn round_end(searched: u64, step: u64, limit: u64) -> u64 {
  count = (7 * min(searched / step, largest_round)).clamp(smallest_round, largest_round)
  if (limit - searched) / step <= count { limit } else { searched + count * step }
}

fn is_finished(labels: List<Label>?) -> Bool { labels is some(known) and not known.has(:composite) }

fn unfinished(pieces: [Candidates], labels: [List<Label>?]) -> List<Candidates> {
  var open = List<Candidates>()
  for at, piece in pieces {
    if not is_finished(labels[at]) { open.push(piece) }
  }

  open
}

// Labeling a long number can take far longer than the round that it might save. It costs about as
// much as trying 1,000 candidates for the cube of the number's size in words, until transforms make
// that a square.
fn is_worth_labeling(factors: Factors, count: u64) -> Bool {
  factors.parts.all(part => {
    words = F64(part.limbs.size)
    1000.0 * words * words * min(words, 64.0) <= F64(count)
  })
}

fn labels_of(piece: Candidates, factors: Factors) -> List<Label> {
  multiple = Multiple { base: piece.base, exponent: piece.exponent, is_plus: piece.is_plus }
  factors.parts.map(part => primality.label(part, multiple))
}

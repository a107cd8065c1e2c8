// Searches a piece's candidates for its divisors.
import ./candidates { Candidates }

pub type Search { candidates: Candidates }

pub fn Search.new(candidates: Candidates) -> Search { Search { candidates } }

// Returns the candidates with a k in start..end that pass the test, in rising order.
pub fn Search.hits(self, start: u64, end: u64) -> List<u64> {
  require start >= 1

  var hits = List<u64>()
  for k in start..end {
    candidate = @candidates.at(k)
    if @candidates.passes(candidate) { hits.push(candidate) }
  }

  hits
}

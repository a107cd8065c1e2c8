// Searches a piece's candidates for its divisors, on all cores.
import masks
import parallel
import ./candidates { Candidates }
import ./sieve { Sieve, block_size }

// A core takes this many candidates at a time.
const chunk_size: u64 = 256 * block_size

pub type Search { candidates: Candidates, sieve: Sieve }

pub fn Search.new(candidates: Candidates) -> Search {
  Search { candidates, sieve: Sieve(candidates) }
}

// Returns candidates with a k in start..end that pass the test, in rising order. Every prime that
// passes is among them, but a composite may not be.
pub fn Search.hits(self, start: u64, end: u64) -> List<u64> {
  require 1 <= start <= end

  // The sieve would rule out its own primes, so the smallest candidates go around it.
  sieved = @candidates.end(sieve.prime_bound).clamp(start, end)
  var hits = List<u64>()
  for k in start..sieved {
    if @candidates.passes(@candidates.at(k)) { hits.push(@candidates.at(k)) }
  }

  chunks = parallel.filled_by(Int((end - sieved).ceil_div(chunk_size)), chunk => {
    first = sieved + u64(chunk) * chunk_size
    @sieved_hits(first, min(first + chunk_size, end))
  })

  hits + chunks.flatten()
}

fn Search.sieved_hits(self, start: u64, end: u64) -> List<u64> {
  var hits = List<u64>()
  for index in start / block_size..end.ceil_div(block_size) {
    for at, word in @sieve.block(index) {
      var bits = word
      while bits != 0 {
        k = index * block_size + u64(64 * at + masks.first_set_bit(bits))
        bits = masks.clear_first_set_bit(bits)
        if start <= k < end and @candidates.passes(@candidates.at(k)) {
          hits.push(@candidates.at(k))
        }
      }
    }
  }

  hits
}

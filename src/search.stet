// Searches a piece's candidates for its divisors, on all cores.
import parallel
import ./batch { Power, Progression }
import ./candidates { Candidates }
import ./sieve { Sieve, block_size }

// A core takes this many candidates at a time.
const chunk_size: u64 = 256 * block_size

pub type Search { candidates: Candidates, sieve: Sieve }

pub fn Search.new(candidates: Candidates) -> Search {
  Search { candidates, sieve: Sieve(candidates) }
}

// Returns candidates with a k in start..end that pass the test, in rising order. Every prime that
// passes is among them, but a composite may not be.
pub fn Search.hits(self, start: u64, end: u64) -> List<u64> {
  require 1 <= start <= end

  // The sieve would rule out its own primes, so the smallest candidates go around it.
  sieved = @candidates.end(sieve.prime_bound).clamp(start, end)
  var hits = List<u64>()
  for k in start..sieved { @test(k, edit hits) }

  chunks = parallel.filled_by(Int((end - sieved).ceil_div(chunk_size)), chunk => {
    first = sieved + u64(chunk) * chunk_size
    @sieved_hits(first, min(first + chunk_size, end))
  })

  hits + chunks.flatten()
}

fn Search.sieved_hits(self, start: u64, end: u64) -> List<u64> {
  power = Power(@candidates, @candidates.at(start), @candidates.at(end - 1))
  var hits = List<u64>(), offsets = [i32(0); block_size + batch.width]
  for index in start / block_size..end.ceil_div(block_size) {
    first_k = index * block_size
    count = sieve.list_bits(@sieve.block(index), edit offsets)

    // Only the first and last blocks reach outside the range.
    var from = 0, to = count
    while from < to and first_k + u64(offsets[from]) < start { from += 1 }
    while from < to and first_k + u64(offsets[to - 1]) >= end { to -= 1 }
    if from == to { continue }

    // The last batch is filled up with repeats.
    offsets[to..to + batch.width].fill(offsets[to - 1])
    progression = Progression { first: @candidates.at(first_k), stride: @candidates.step() }
    power.test(progression, offsets[from..], to - from, edit hits)
  }

  hits
}

fn Search.test(self, k: u64, edit hits: List<u64>) {
  candidate = @candidates.at(k)
  if @candidates.passes(candidate) { hits.push(candidate) }
}

// Searches a piece's candidates for its divisors, on all cores.
//
// The candidates are dealt out into progressions, whose stride is a multiple of the smallest
// primes. Most progressions can then be skipped whole, since they have one of those as a factor, or
// the wrong Jacobi symbol. About half of what's left gets through the sieve, to be tested.
import parallel
import ./batch { Power, Progression }
import ./candidates { Candidates }
import ./sieve { Sieve, block_bytes, block_size }
import ./squares { Selection, Squares }

const stride_primes: [u64] = [3, 5, 7, 11, 13, 17, 19, 23]

// A progression has to be this long to pay for starting it, and for its last block.
const shortest_progression: u64 = 2 * block_size

// A core takes about this many candidates at a time.
const chunk_size: u64 = 1 << 19

// A prime saves more than it costs if it's below this many times the cost of a test.
const depth_per_cost = 16

// Returns candidates with a k in start..end that pass the test, in rising order. Every prime that
// passes is among them, but a composite may not be.
pub fn hits(candidates: Candidates, start: u64, end: u64) -> List<u64> {
  require 1 <= start <= end

  // The sieve would rule out its own primes, so the smallest candidates go around it.
  sieved = candidates.end(sieve.prime_bound).clamp(start, end)
  var found = List<u64>()
  for k in start..sieved {
    if candidates.passes(candidates.at(k)) { found.push(candidates.at(k)) }
  }

  if sieved < end { found.append(Search(candidates, sieved, end).hits()) }
  found
}

type Search {
  candidates: Candidates,
  start: u64,
  end: u64,
  stride: u64,
  primes: List<u64>,  // These divide the stride, but not the candidates' step.
  sieve: Sieve,
  squares: Squares?,
  power: Power,
}

fn Search.new(candidates: Candidates, start: u64, end: u64) -> Search {
  step = candidates.step()
  var stride = if step % 4 == 0 { 2 * step } else { 4 * step }, primes = List<u64>()
  for prime in stride_primes {
    if step % prime == 0 { continue }
    if (end - start) / (stride / step * prime) < shortest_progression { break }
    stride *= prime
    primes.push(prime)
  }

  power = Power(candidates, candidates.at(start), candidates.at(end - 1))
  Search {
    candidates,
    start,
    end,
    stride,
    primes,
    sieve: Sieve(stride, depth_per_cost * power.cost()),
    squares: Squares.of(candidates.base, stride, end - start),
    power,
  }
}

fn Search.hits(self) -> List<u64> {
  progressions = min(@stride / @candidates.step(), @end - @start)
  chunks = min((@end - @start).ceil_div(chunk_size), progressions)
  found = parallel.filled_by(Int(chunks), chunk => {
    var hits = List<u64>(), offsets = [i32(0); block_size + batch.width]
    for index in u64(chunk)..progressions by Int(chunks) {
      @search_progression(@candidates.at(@start + index), edit offsets, edit hits)
    }

    hits
  })

  found.flatten().sorted()
}

fn Search.search_progression(self, first: u64, edit offsets: [i32], edit hits: List<u64>) {
  if @primes.any(prime => first % prime == 0) { return }
  selection: Selection = @squares?.select(first, @candidates.symbol(first)) else :everything
  if selection is :nothing { return }

  var block = [u8(0); block_bytes]
  length = (@candidates.at(@end - 1) - first) / @stride + 1
  for skipped in u64(0)..length by block_size {
    progression = Progression { first: first + skipped * @stride, stride: @stride }
    @sieve.fill(progression.first, edit block)
    if @squares is some(squares) { squares.apply(selection, progression.first, edit block) }

    size = Int(min(length - skipped, block_size))
    var count = sieve.list_bits(block[..size.ceil_div(8)], edit offsets)
    while count > 0 and offsets[count - 1] >= size { count -= 1 }
    if count == 0 { continue }

    // The last batch is filled up with repeats.
    offsets[count..count + batch.width].fill(offsets[count - 1])
    @power.test(progression, offsets, count, edit hits)
  }
}

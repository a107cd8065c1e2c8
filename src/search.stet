// Searches the pieces' candidates for their divisors, on all cores.
//
// The candidates are dealt out into progressions, whose stride is a multiple of the smallest
// primes. Most progressions can then be skipped whole, since they have one of those as a factor, or
// the wrong Jacobi symbol. About half of what's left gets through the sieve, to be tested.
import parallel
import ./batch { Power, Progression }
import ./candidates { Candidates }
import ./chain { float_bound }
import ./family { Family }
import ./sieve { Sieve, block_bytes, block_size }
import ./squares { Selection, Squares }

const stride_primes: [u64] = [3, 5, 7, 11, 13, 17, 19, 23]

// A progression has to be this long to pay for starting it, and for its last block.
const shortest_progression: u64 = 4 * block_size

// The sieve fills this many blocks in one go.
const blocks_at_once = 8

// A core takes about this many candidates at a time.
const chunk_size: u64 = 1 << 19

// A prime saves more than it costs if it's below this many times the cost of a test.
const depth_per_cost = 16

// Returns numbers in least..=most, in rising order. Among them is every prime candidate of a piece
// that passes its test. The pieces are of one number.
pub fn hits(pieces: [Candidates], least: u64, most: u64) -> List<u64> {
  require 2 <= least <= most

  // The sieve would rule out its own primes, so the smallest candidates go around it.
  var found = List<u64>()
  for piece in pieces {
    for k in piece.end(least - 1)..piece.end(min(most, sieve.prime_bound)) {
      if piece.passes(piece.at(k)) { found.push(piece.at(k)) }
    }
  }

  // Floats are far quicker, so the candidates that fit them are searched apart from those that
  // don't.
  found.append(sieved_hits(pieces, max(least, sieve.prime_bound), min(most, float_bound)))
  found.append(sieved_hits(pieces, max(least, float_bound + 1), most))

  found.sort()
  found.dedup()
  found
}

fn sieved_hits(pieces: [Candidates], least: u64, most: u64) -> List<u64> {
  if least > most { return [] }
  families = family.gather(pieces, (most - least) / shortest_progression)
  parallel.map(families, members => family_hits(members, least, most)).flatten()
}

fn family_hits(members: Family, least: u64, most: u64) -> List<u64> {
  (start, end) = (members.host().end(least - 1), members.host().end(most))
  if start == end { [] } else { Search(members, start, end).hits() }
}

// The search of a family's candidates. They're those of its host with a k in start..end.
type Search {
  family: Family,
  start: u64,
  end: u64,
  stride: u64,
  primes: List<u64>,  // These divide the stride, but not the host's step.
  sieve: Sieve,
  squares: Squares?,
  powers: Map<Candidates, Power>,
}

fn Search.new(take family: Family, start: u64, end: u64) -> Search {
  host = family.host()
  var stride = family.period
  for prime in stride_primes {
    if stride % prime == 0 { continue }
    if (end - start) / (stride / host.step() * prime) < shortest_progression { break }
    stride *= prime
  }

  var powers = Map<Candidates, Power>()
  for test in family.tests() { powers[test] = Power(test, host.at(start), host.at(end - 1)) }
  cost = (powers.get(host) else Power(host, host.at(start), host.at(end - 1))).cost()

  // A pattern of squares leaves only half as many candidates for a prime to rule out.
  squares = Squares.of(host.base, stride, end - start)
  depth = depth_per_cost * cost / if squares?.has_pattern() == true { 2 } else { 1 }

  Search {
    family,
    start,
    end,
    stride,
    primes: stride_primes.filter(prime => stride % prime == 0 and host.step() % prime != 0),
    sieve: Sieve(stride, depth),
    squares,
    powers,
  }
}

fn Search.hits(self) -> List<u64> {
  host = @family.host()
  progressions = min(@stride / host.step(), @end - @start)
  chunks = Int(min((@end - @start).ceil_div(chunk_size), progressions))
  found = parallel.filled_by(chunks, chunk => {
    var hits = List<u64>(), offsets = [i32(0); block_size + batch.width]
    for index in u64(chunk)..progressions by chunks {
      first = host.at(@start + index)
      if @primes.any(prime => first % prime == 0) { continue }
      (test, selection) = @choose(first) else continue
      power = @powers.get(test) else panic("the family listed all its tests")
      @search_progression(first, power, selection, edit offsets, edit hits)
    }

    hits
  })

  found.flatten()
}

// Returns the test for the progression that starts at `first`, and which candidates to give it.
fn Search.choose(self, first: u64) -> (Candidates, Selection)? {
  squares = @squares else return (try @family.test_for(first, none), :everything)
  if squares.steady_symbol(first) is some(symbol) {
    return (try @family.test_for(first, symbol), :everything)
  }

  match (@family.test_for(first, 1), @family.test_for(first, -1)) {
    (some(test), none) => (test, squares.select(first, 1))
    (none, some(test)) => (test, squares.select(first, -1))
    else => (try @family.test_for(first, none), :everything)
  }
}

fn Search.search_progression(
  self,
  first: u64,
  power: Power,
  selection: Selection,
  edit offsets: [i32],
  edit hits: List<u64>,
) {
  var blocks = [[u8(0); block_bytes]; blocks_at_once]
  length = (@family.host().at(@end - 1) - first) / @stride + 1
  for skipped in u64(0)..length by block_size {
    progression = Progression { first: first + skipped * @stride, stride: @stride }
    index = Int(skipped / block_size % blocks_at_once)
    if index == 0 {
      left = (length - skipped).ceil_div(block_size)
      @sieve.fill(progression.first, edit blocks[..Int(min(left, blocks_at_once))])
    }

    edit block = blocks[index]
    if @squares is some(squares) { squares.apply(selection, progression.first, edit block) }

    size = Int(min(length - skipped, block_size))
    var count = sieve.list_bits(block[..size.ceil_div(8)], edit offsets)
    while count > 0 and offsets[count - 1] >= size { count -= 1 }
    if count == 0 { continue }

    // The last batch is filled up with repeats.
    offsets[count..count + batch.width].fill(offsets[count - 1])
    power.test(progression, offsets, count, edit hits)
  }
}

// Searches the pieces' candidates for their divisors, on all cores.
//
// The candidates are dealt out into progressions, whose stride is a multiple of the smallest
// primes. Most progressions can then be skipped whole, since they have one of those as a factor, or
// the wrong Jacobi symbol. About half of what's left gets through the sieve, to be tested.
part proofs/search

import parallel
import ./batch { Power, Progression, floats_miss_nothing }
import ./candidates { Candidates }
import ./chain { float_bound, float_limit }
import ./family { Family }
import ./primes { divides, is_prime }
import ./sieve {
  Block, Sieve, block_bytes, block_size, blocks_at_once, has_primes, is_set, prime_bound,
  sieves_keep_primes,
}
import ./squares { Selection, Squares, squares_keep_primes }

const stride_primes: [u64] = [3, 5, 7, 11, 13, 17, 19, 23]

// A progression has to be this long to pay for starting it, and for its last block.
const shortest_progression: u64 = 4 * block_size

// A core takes about this many candidates at a time.
const chunk_size: u64 = 1 << 19

// A prime saves more than it costs if it's below this many times the cost of a test.
const depth_per_cost = 16

// A candidate takes this many times as long if floats can't test it.
pub const word_slowdown: u64 = 16

// All that the proof of the search takes for granted. Each of the three has tests of its own.
pub spec fn kernels_miss_nothing() -> Bool {
  opaque

  claim result == (sieves_keep_primes() and squares_keep_primes() and floats_miss_nothing())

  sieves_keep_primes() and squares_keep_primes() and floats_miss_nothing()
}

// About how many nanoseconds it takes one core to search a piece up to `most`.
pub fn time_to(most: u64, piece: Candidates) -> i128 {
  quick = min(most, float_limit(piece.base))
  (i128(quick) + i128(word_slowdown) * (most - quick)) / piece.step() / 6
}

// Whether `found` has all of a piece's hits in least..=most.
pub spec fn has_hits(found: [u64], piece: Candidates, least: Int, most: Int) -> Bool {
  every prime: u64 {
    if least <= prime <= most and piece.is_hit(prime) { found.has(prime) }
  }
}

// Returns numbers in least..=most, in rising order. Among them is every prime candidate of a piece
// that passes its test.
pub fn hits(pieces: [Candidates], least: u64, most: u64) -> List<u64> {
  require 2 <= least <= most
  claim if kernels_miss_nothing() {
    every piece in pieces { has_hits(result, piece, least, most) }
  }

  // The sieve would rule out its own primes, so the smallest candidates go around it.
  small = pieces.flat_map(piece => plain_hits(piece, least, min(most, prime_bound)))
  prove every piece in pieces { has_hits(small, piece, least, min(most, prime_bound)) }

  // Floats are far quicker, so the candidates that fit them are searched apart from those that
  // don't.
  medium = sieved_hits(pieces, max(least, prime_bound), min(most, float_bound))
  large = sieved_hits(pieces, max(least, float_bound + 1), most)
  in_order(small + medium + large)
}

fn in_order(found: [u64]) -> List<u64> {
  claim every hit in found { result.has(hit) }

  var sorted = found.sorted()
  sorted.dedup()
  sorted
}

fn plain_hits(piece: Candidates, least: u64, most: u64) -> List<u64> {
  proved require least >= 2
  claim has_hits(result, piece, least, most)

  var found = List<u64>()
  for k in piece.end(least - 1)..piece.end(most) {
    invariant every prime: u64 {
      if least <= prime and prime / (2 * piece.exponent) < k and piece.is_hit(prime) {
        found.has(prime)
      }
    }

    if piece.passes(piece.at(k)) { found.push(piece.at(k)) }
  }

  found
}

fn sieved_hits(pieces: [Candidates], least: u64, most: u64) -> List<u64> {
  proved require least >= prime_bound
  claim if kernels_miss_nothing() {
    every piece in pieces { has_hits(result, piece, least, most) }
  }

  if least > most { return [] }
  families = family.gather(pieces, (most - least) / shortest_progression)
  parallel.map(families, members => family_hits(members, least, most)).flatten()
}

fn family_hits(members: Family, least: u64, most: u64) -> List<u64> {
  proved require least >= prime_bound
  claim if kernels_miss_nothing() {
    every member in members.members { has_hits(result, member, least, most) }
  }

  host = members.host()
  (start, end) = (host.end(least - 1), host.end(most))
  prove every prime: u64 {
    if least <= prime <= most and members.is_hit(prime) {
      start < end and start * host.step() + 1 <= prime <= (end - 1) * host.step() + 1
    }
  } by {
    members.hits_are_the_hosts(prime)
  }

  if start >= end { [] } else { Search(members, host.at(start), host.at(end - 1)).hits() }
}

// The search of a family's candidates. They're those of its host from `least` to `most`.
type Search {
  family: Family,
  least: u64,
  most: u64,
  stride: u64,
  primes: List<u64>,  // These divide the stride, but not the host's step.
  sieve: Sieve,
  squares: Squares?,
  powers: Map<Candidates, Power>,
}
  claim prime_bound <= @least <= @most and @least % (2 * @family.members[0].exponent) == 1
  claim @stride > 0 and divides(@family.period, @stride)
  claim every prime in @primes { 1 < prime < prime_bound and divides(prime, @stride) }
  claim every test, power in @powers { power.candidates == test }
  claim if kernels_miss_nothing() {
    @sieve.keeps_primes(@stride)
      and (if @squares is some(squares) { squares.keeps_primes(@family.members[0].base, @stride) })
      and every _, power in @powers { power.is_exact_between(@least, @most) }
  }

fn Search.new(take family: Family, least: u64, most: u64) -> Search {
  proved require prime_bound <= least <= most and least % (2 * family.members[0].exponent) == 1
  claim result.family == old family and result.least == least and result.most == most

  host = family.host()
  count = (most - least) / host.step() + 1
  var stride = family.period
  for prime in stride_primes {
    invariant stride > 0 and divides(family.period, stride)

    if stride % prime == 0 { continue }
    if count / (stride / host.step() * prime) < shortest_progression { break }
    stride *= prime
  }

  var powers = Map<Candidates, Power>()
  for test in family.tests() {
    invariant every key, power in powers {
      power.candidates == key and if kernels_miss_nothing() { power.is_exact_between(least, most) }
    }

    powers[test] = Power(test, least, most)
  }

  cost = (powers.get(host) else Power(host, least, most)).cost()

  // A pattern of squares leaves only half as many candidates for a prime to rule out.
  squares = Squares.of(host.base, stride, count)
  depth = depth_per_cost * cost / if squares?.has_pattern() == true { 2 } else { 1 }

  Search {
    family,
    least,
    most,
    stride,
    primes: stride_primes.filter(prime => stride % prime == 0 and host.step() % prime != 0),
    sieve: Sieve(stride, depth),
    squares,
    powers,
  }
}

// Which progression a candidate is in. The first one starts at `least`.
spec fn Search.progression_of(self, candidate: Int) -> Int {
  (candidate - @least) % @stride / (2 * @family.members[0].exponent)
}

spec fn Search.is_hit(self, prime: Int) -> Bool {
  @least <= prime <= @most and @family.is_hit(prime)
}

fn Search.hits(self) -> List<u64> {
  claim if kernels_miss_nothing() {
    every prime: u64 {
      if @is_hit(prime) { result.has(prime) }
    }
  }

  step = @family.host().step()
  count = (@most - @least) / step + 1
  progressions = min(@stride / step, count)
  chunks = min(count.ceil_div(chunk_size), progressions)
  found = parallel.filled_by(Int(chunks), chunk => @chunk_hits(u64(chunk), chunks, progressions))
  prove every prime: u64 {
    if kernels_miss_nothing() and @is_hit(prime) {
      any list in found { list.has(prime) }
    }
  } by {
    @hits_are_in_a_progression(prime)
    prove found[@progression_of(prime) % chunks].has(prime)
  }

  found.flatten()
}

// Searches one progression in every `chunks`, starting with this one.
fn Search.chunk_hits(self, chunk: u64, chunks: u64, progressions: u64) -> List<u64> {
  proved require chunk < chunks
    and (progressions - 1) * 2 * @family.members[0].exponent <= @most - @least
  claim every prime: u64 {
    index = @progression_of(prime)
    if kernels_miss_nothing()
        and @is_hit(prime)
        and index < progressions
        and index % chunks == chunk {
      result.has(prime)
    }
  }

  var hits = List<u64>(), offsets = [i32(0); block_size + batch.width]
  var index = chunk
  while index < progressions {
    invariant index % chunks == chunk
    invariant every prime: u64 {
      own = @progression_of(prime)
      if kernels_miss_nothing()
          and @is_hit(prime)
          and own < index
          and own < progressions
          and own % chunks == chunk {
        hits.has(prime)
      }
    }

    @search_numbered(index, edit offsets, edit hits)
    index += chunks
  }

  hits
}

fn Search.search_numbered(self, index: u64, edit offsets: [i32], edit hits: List<u64>) {
  proved require index * 2 * @family.members[0].exponent <= @most - @least
    and offsets.size == block_size + batch.width
  claim every hit in old hits { hits.has(hit) }
  claim every prime: u64 {
    if kernels_miss_nothing() and @is_hit(prime) and @progression_of(prime) == index {
      hits.has(prime)
    }
  } by {
    @hits_are_in_a_progression(prime)
  }

  first = @least + index * @family.host().step()
  if @primes.any(prime => first % prime == 0) { return }
  (test, selection) = @choose(first) else return
  power = @powers.get(test) else panic("the family listed all its tests")
  @search_progression(first, power, selection, edit offsets, edit hits)
}

// Returns the test for the progression that starts at `first`, and which candidates to give it.
fn Search.choose(self, first: u64) -> (Candidates, Selection)? {
  claim every prime: u64 {
    if kernels_miss_nothing() and @is_hit(prime) and divides(@stride, prime - first) {
      result is some((test, selection)) and test.is_passed_by(prime) and @selects(selection, prime)
    }
  } by {
    primes.divides_in_turn(@family.period, @stride, prime - first)
    @family.hits_are_the_hosts(prime)
  }

  squares = @squares else return (try @family.test_for(first, none), :everything)
  if squares.steady_symbol(first) is some(symbol) {
    return (try @family.test_for(first, symbol), :everything)
  }

  match (@family.test_for(first, 1), @family.test_for(first, -1)) {
    (some(test), none) => (test, squares.select(first, 1))
    (none, some(test)) => (test, squares.select(first, -1))
    else => (try @family.test_for(first, none), :everything)
  }
}

// Whether the squares leave this candidate in.
spec fn Search.selects(self, selection: Selection, candidate: Int) -> Bool {
  selection is :everything
    or if @squares is some(squares) { squares.keeps(selection, @stride, candidate) } else { true }
}

// Whether the hits have each prime that they should, among `count` candidates from `first` on.
spec fn Search.has_primes_from(
  self,
  hits: [u64],
  first: Int,
  count: Int,
  test: Candidates,
  selection: Selection,
) -> Bool {
  every prime: u64 {
    if first <= prime < first + count * @stride
        and divides(@stride, prime - first)
        and is_prime(prime)
        and test.is_passed_by(prime)
        and @selects(selection, prime) {
      hits.has(prime)
    }
  }
}

fn Search.search_progression(
  self,
  first: u64,
  power: Power,
  selection: Selection,
  edit offsets: [i32],
  edit hits: List<u64>,
) {
  spec is_exact = kernels_miss_nothing() and power.is_exact_between(@least, @most)
  proved require @least <= first <= @most and offsets.size == block_size + batch.width
  claim every hit in old hits { hits.has(hit) }
  claim if is_exact {
    @has_primes_from(hits, first, (@most - first) / @stride + 1, power.candidates, selection)
  }

  var blocks = [[u8(0); block_bytes]; blocks_at_once]
  length = (@most - first) / @stride + 1
  var done: u64 = 0
  while done < length {
    invariant if is_exact {
      @has_primes_from(hits, first, done, power.candidates, selection)
    }

    count = Int(min((length - done).ceil_div(block_size), blocks_at_once))
    spec start = done
    @fill(first + done * @stride, edit blocks[..count])
    for index in 0..count {
      invariant done == min(start + index * block_size, length)
        and every hit in old hits { hits.has(hit) }
      invariant if is_exact {
        @has_primes_from(hits, first, done, power.candidates, selection)
      }

      progression = Progression { first: first + done * @stride, stride: @stride }
      size = min(length - done, block_size)
      @search_block(
        progression,
        Int(size),
        power,
        selection,
        edit blocks[index],
        edit offsets,
        edit hits,
      )

      done += size
    }
  }
}

inline fn Search.fill(self, first: u64, edit blocks: [Block]) {
  proved require blocks.size <= blocks_at_once
  claim if kernels_miss_nothing() { sieve.have_primes(blocks, first, @stride) }

  @sieve.fill(first, edit blocks)
}

// Tests what the sieve has left of a block's first `size` candidates.
inline fn Search.search_block(
  self,
  progression: Progression,
  size: Size,
  power: Power,
  selection: Selection,
  edit block: Block,
  edit offsets: [i32],
  edit hits: List<u64>,
) {
  spec is_exact = kernels_miss_nothing() and power.is_exact_between(@least, @most)
  proved require progression.stride == @stride and offsets.size == block_size + batch.width
  proved require 0 < size <= block_size
    and @least <= progression.first
    and progression.first + (size - 1) * @stride <= @most
  proved require if kernels_miss_nothing() { has_primes(block, progression.first, @stride) }
  claim every hit in old hits { hits.has(hit) }
  claim if is_exact {
    @has_primes_from(hits, progression.first, size, power.candidates, selection)
  }

  @apply_squares(selection, progression.first, edit block)
  count = list_offsets(block, size, edit offsets)
  if count > 0 { power.test(progression, offsets, count, edit hits) }

  prove every prime: u64 {
    if is_exact
        and progression.first <= prime < progression.first + size * @stride
        and divides(@stride, prime - progression.first)
        and is_prime(prime)
        and power.candidates.is_passed_by(prime)
        and @selects(selection, prime) {
      hits.has(prime)
    }
  } by {
    bit = (prime - progression.first) / @stride
    prove prime == progression.first + bit * @stride and 0 <= bit < size
  }
}

inline fn Search.apply_squares(self, selection: Selection, first: u64, edit block: Block) {
  claim every bit in 0..block_size {
    if is_set(old block, bit) and @selects(selection, first + bit * @stride) { is_set(block, bit) }
  }

  squares = @squares else return
  squares.apply(selection, first, edit block)
  prove block == squares.applied(selection, first, old block)
}

// Lists the set bits below `size`, and fills up the last batch with repeats.
inline fn list_offsets(block: Block, size: Size, edit offsets: [i32]) -> Size {
  proved require size <= block_size and offsets.size == block_size + batch.width
  claim result <= block_size
  claim if result > 0 {
    every offset in offsets[..result + batch.width] { 0 <= offset < size }
  }

  claim every bit in 0..size {
    if is_set(block, bit) {
      any offset in offsets[..result] { offset == bit }
    }
  }

  var count = sieve.list_bits(block[..size.ceil_div(8)], edit offsets)
  while count > 0 and offsets[count - 1] >= size { count -= 1 }

  if count > 0 { offsets[count..count + batch.width].fill(offsets[count - 1]) }
  count
}

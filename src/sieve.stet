// Rules out the candidates in a progression that have a small factor, with one bit for each.
//
// A prime's multiples repeat, so they're kept as a pattern of bits, and a block of the sieve is the
// AND of the patterns. A test is so quick that clearing single bits, as a sieve would for larger
// primes, costs more than it saves.
part proofs/sieve

import ./primes { is_prime }
import ./rows { Row, minus_product, plus, plus_product, rounded_product, times }
import ./word

// The sieve rules out the multiples of primes below this, and so those primes themselves too.
pub const prime_bound = 1024

pub const block_bytes = 512
pub const block_size = 8 * block_bytes

// A sieve fills up to this many blocks in one go.
pub const blocks_at_once = 8

// Bit i of byte b stands for the candidate at offset 8 * b + i.
pub type Block = [u8; block_bytes]

pub spec fn is_set(bytes: [u8], bit: Int) -> Bool {
  0 <= bit < 8 * bytes.size and is_set_in(bytes[bit / 8], bit % 8)
}

fn is_set_in(byte: u8, bit: Int) -> Bool { 0 <= bit < 8 and (byte >> bit) & 1 == 1 }

const odd_primes =
  List.filled_by(prime_bound, n => n).filter(n => n > 2 and word.prime_factors(n) == [n])

// Bits that repeat every p also repeat every p bytes, and a block can start at any of those bytes.
// So one pattern serves every progression. Its middle byte, p / 2, starts with a multiple of p.
const patterns = odd_primes.flat_map(prime => {
  var bytes = List.filled(prime + block_bytes, u8(255))
  for bit in 8 * (prime / 2) % prime..8 * bytes.size by prime {
    bytes[bit / 8] &= ~(u8(1) << (bit % 8))
  }

  bytes
})

// Eight primes. A block that starts at q starts q / (8 * stride) bytes from the middle of a
// pattern, modulo its prime. `low` and `high` are what to multiply each half of q by for that.
data Group { prime: Row, inverse: Row, low: Row, high: Row, middle: Row }

pub type Sieve { groups: List<Group> }

// Sieves by the primes up to about `depth`, apart from those that divide the stride.
pub fn Sieve.new(stride: u64, depth: Int) -> Sieve {
  var groups = List<Group>(), lane = 0, start = 0
  var group = Group {
    prime: [0.0; 8],
    inverse: [0.0; 8],
    low: [0.0; 8],
    high: [0.0; 8],
    middle: [0.0; 8],
  }

  for prime in odd_primes {
    if prime > depth and lane == 0 { break }
    if word.inverse_mod(8 * (stride % u64(prime)), u64(prime)) is some(low) {
      (group.prime[lane], group.inverse[lane]) = (F64(prime), 1.0 / F64(prime))
      (group.low[lane], group.high[lane]) = (F64(low), F64((low << 32) % u64(prime)))
      group.middle[lane] = F64(start + prime / 2)
      lane = (lane + 1) % 8
      if lane == 0 { groups.push(group) }
    }

    start += prime + block_bytes
  }

  Sieve { groups }
}

// Sets a bit for each candidate from `first` on that has none of the primes as a factor. A group
// goes through all the blocks before the next one starts, while its patterns are in the cache.
pub simd fn Sieve.fill(self, first: u64, edit blocks: [Block]) {
  (low, high) = ([F64(first & 0xffff_ffff); 8], [F64(first >> 32); 8])
  for edit block in blocks { block = [u8(255); block_bytes] }
  for group in @groups {
    var bytes = plus_product(times(low, group.low), high, group.high)
    for edit block in blocks {
      starts = group.starts(bytes)
      bytes = plus(bytes, [F64(block_bytes); 8])

      var kept = [[u8(0); 64]; block_bytes / 64]
      for row in 0..block_bytes / 64 {
        for lane in 0..64 { kept[row][lane] = block[64 * row + lane] }
      }

      for start in starts {
        pattern = patterns[Int(start)..Int(start) + block_bytes]
        for row in 0..block_bytes / 64 {
          for lane in 0..64 { kept[row][lane] &= pattern[64 * row + lane] }
        }
      }

      for row in 0..block_bytes / 64 {
        for lane in 0..64 { block[64 * row + lane] = kept[row][lane] }
      }
    }
  }
}

// This is only tested, since it rests on the floats' rounding: no sieve rules out a prime that's
// above its own.
pub spec fn sieves_keep_primes() -> Bool {
  every stride: u64, depth: Int {
    if Sieve(stride, depth) returns sieve { sieve.keeps_primes(stride) }
  }
}

pub spec fn Sieve.keeps_primes(self, stride: Int) -> Bool {
  opaque

  every first: u64, blocks: List<Block> {
    if blocks.size <= blocks_at_once and @filled(first, blocks) returns sieved {
      have_primes(sieved, first, stride)
    }
  }
}

// Whether the bits are set for all the progression's large primes that fit in a word.
pub spec fn have_primes(blocks: [Block], first: Int, stride: Int) -> Bool {
  every at, block in blocks { has_primes(block, first + at * block_size * stride, stride) }
}

pub spec fn has_primes(block: Block, first: Int, stride: Int) -> Bool {
  every bit in 0..block_size {
    candidate = first + bit * stride
    if prime_bound <= candidate < 1 << 64 and is_prime(candidate) { is_set(block, bit) }
  }
}

// A claim can't call `fill` itself, which edits its argument.
pub fn Sieve.filled(self, first: u64, blocks: [Block]) -> List<Block> {
  var sieved = copy blocks
  @fill(first, edit sieved)
  sieved
}

// Returns the places that are this many bytes from the middles of the patterns, modulo the primes.
inline fn Group.starts(self, bytes: Row) -> [u32; 8] {
  moved = minus_product(bytes, rounded_product(bytes, @inverse), @prime)

  // Adding 2^52 leaves a whole number in a float's lowest bits.
  floats = plus(plus(moved, @middle), [F64(1 << 52); 8])
  var words = [u64(0); 8], starts = [u32(0); 8]
  for lane in 0..8 { words[lane] = floats[lane].bits() }
  for lane in 0..8 { starts[lane] = u32.wrap(words[lane]) }
  starts
}

// The positions of each byte's set bits, and then zeros.
const set_bits: List<[i32; 8]> = List.filled_by(256, byte => {
  var positions = [i32(0); 8], count = 0
  for bit in 0..8 {
    if (byte >> bit) & 1 == 0 { continue }
    positions[count] = i32(bit)
    count += 1
  }

  positions
})

// The build tries all 256 bytes, so that the proof of list_bits can rely on the table.
const is_table_right: Bool =
  set_bits.size == 256 and (every byte in 0..256 { lists_bits(set_bits[byte], u8(byte)) })

fn lists_bits(positions: [i32; 8], byte: u8) -> Bool {
  count = byte.count_ones()
  count <= 8
    and (every at in 0..count {
      0 <= positions[at] < 8 and every earlier in 0..at { positions[earlier] < positions[at] }
    })
    and every bit in 0..8 {
      not is_set_in(byte, bit) or any at in 0..count { positions[at] == bit }
    }
}

// Writes the positions of the set bits, in rising order, and returns how many there are. The items
// after those are left with junk in them.
pub simd fn list_bits(bytes: [u8], edit positions: [i32]) -> Size {
  require bytes.size <= block_bytes, positions.size >= block_size
  claim result <= 8 * bytes.size
  claim are_listed(bytes, positions[..result], bytes.size)

  table = set_bits[..256]
  var count = 0, first = [i32(0); 8]
  for at, byte in bytes {
    invariant 0 <= count <= 8 * at and every lane in 0..8 { first[lane] == 8 * at }

    // These are below block_size, so they don't wrap.
    spec before = positions[..count]
    var row = [i32(0); 8]
    for lane in 0..8 { row[lane] = table[byte][lane] +% first[lane] }
    for lane in 0..8 { positions[count + lane] = row[lane] }
    for lane in 0..8 { first[lane] = first[lane] +% 8 }
    proof table_lists_bits(byte)
    proof next_byte_is_listed(
      bytes,
      at,
      before,
      table[byte],
      positions[..count + byte.count_ones()],
    )
    count += byte.count_ones()
  }

  count
}

// Whether these positions rise, are within the first `size` bytes, and include every set bit there.
pub spec fn are_listed(bytes: [u8], positions: [i32], size: Int) -> Bool {
  (every j in 0..positions.size {
    0 <= positions[j] < 8 * size and every i in 0..j { positions[i] < positions[j] }
  })
    and every bit in 0..8 * size {
      if is_set(bytes, bit) {
        any position in positions { position == bit }
      }
    }
}

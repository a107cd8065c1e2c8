import big { Integer, Nat }
import ./cyclotomic { Piece }
import ./chain { float_bound }
import ./number { Base }
import ./primality
import ./samples { prime_below, with_bits }
import ./word

type SmallOrder = Int where 1 <= it <= 5000
type Lane = Int where 0 <= it < width

fn check_batch(candidates: Candidates, first_k: u64) {
  offsets = List.filled_by(width, i => i32(i))
  progression = Progression { first: candidates.at(first_k), stride: candidates.step() }
  all = offsets.map(offset => progression.at(offset))
  power = Power(candidates, all[0], all[width - 1])

  var hits = List<u64>()
  power.test(progression, offsets, width, edit hits)
  expect hits == all.filter(candidate => candidates.passes(candidate))

  // A batch isn't tested again for nothing, unless the base has a factor in common with it.
  is_found = power.find_batch(progression, offsets) is not none
  expect is_found != hits.is_empty() or all.any(q => q.gcd(candidates.base) > 1)
}

test "a candidate that divides a power of the base isn't a hit" {
  check_batch(Candidates(Piece { base: 18, order: 1 }), 32)
}

test "a batch of small candidates gets the answer that testing each one gives" (
  base: Base,
  order: SmallOrder,
  skipped: u8,
) {
  check_batch(Candidates(Piece { base, order }), 32 + u64(skipped))
}

// A large candidate almost never passes by chance. So this takes a prime candidate, and makes a
// base for it: a power (p - 1)/order of any number is a root of 1 of that order, or of a divisor of
// it.
test "a hit is noticed in any lane, on both sides of the float kernel's bound" (
  order: SmallOrder,
  seed: u64,
  lane: Lane,
) {
  near: u64 = each(1 << 32, float_bound - 700_000, float_bound, 1 << 53, u64.max_value() - 700_000)
  step = u64(if order % 2 == 0 { order } else { 2 * order })
  var k = near / step
  while primality.label(Nat.from_u64(k * step + 1)) is :composite { k -= 1 }
  prime = k * step + 1

  root = big.pow_mod(Nat.from_u64(seed), Nat.from_u64(prime / u64(order)), Nat.from_u64(prime))
  base = Base.of(root?.to_u64() else panic("it's below the prime")) else return
  check_batch(Candidates(Piece { base, order }), k - u64(lane))
}

// These are from published tables of factors, and the ranges around them give every kind of head.
table Known | base: u64 | order: Int | prime: u64 {
  cole      | 2         | 67         | 761_838_257_287
  fermat_6  | 2         | 128        | 67_280_421_310_721
  fermat_12 | 2         | 8192       | 190_274_191_361
  fermat_13 | 2         | 16_384     | 2_710_954_639_361
  ones_50   | 10        | 50         | 78_875_943_472_201
  ones_100  | 10        | 100        | 14_103_673_319_201
  ones_125  | 10        | 125        | 176_144_543_406_001
}

test "a published factor is a hit for every multiple of its order" {
  (known, spread) = (each(Known.all), each(u64(1), 8, 1 << 20))
  for times in 1..40 {
    candidates = Candidates { base: known.base, exponent: known.order * times, is_plus: false }
    power = Power(candidates, known.prime / spread, known.prime)
    var hits = List<u64>()
    power.test(Progression { first: known.prime, stride: 0 }, [0; width], 1, edit hits)
    expect hits == [known.prime]
  }
}

test "a hit is noticed with the largest bases and candidates for floats" (
  order: SmallOrder,
  seed: u64,
) {
  step = u64(if order % 2 == 0 { order } else { 2 * order })
  var k = float_bound / step - width
  while primality.label(Nat.from_u64(k * step + 1)) is :composite { k -= 1 }
  prime = k * step + 1

  // About one root in eight can be raised by the prime, and stay within the largest base.
  for offset in u64(0)..24 {
    base = word.pow_mod(seed ^ offset, prime / u64(order), prime) + prime
    if base <= chain.largest_base { check_batch(Candidates(Piece { base, order }), k) }
  }
}

// The rest test floats_miss_nothing, which the proof of the search takes for granted.
type BaseBits = Int where 2 <= it <= 50
type ExponentBits = Int where 1 <= it <= 39
type CandidateBits = Int where 11 <= it <= 50
type Spread = Int where 0 <= it <= 40

// Whether the kernel notices q in this lane, with the least candidate in all the others.
fn is_noticed(chain: Chain, q: u64, lane: Lane, least: u64) -> Bool {
  offsets = List.filled_by(width, at => i32(at == lane))
  find_in_floats(chain, Progression { first: least, stride: q - least }, offsets) == 0
}

fn chain_for(candidates: Candidates, least: u64, most: u64) -> Chain {
  Chain.of(candidates, least, most) else panic("they fit floats")
}

// Few powers are 1 or -1, so this gives the chain the target that its power really has.
test "a chain's products are exact, for a base, an exponent and a candidate of any size" (
  seed: u64,
  base_bits: BaseBits,
  exponent_bits: ExponentBits,
  bits: CandidateBits,
  spread: Spread,
  lane: Lane,
) {
  for round in u64(0)..20 {
    base = with_bits(seed +% round, base_bits)
    exponent = with_bits(~seed +% round, exponent_bits)
    most = min(with_bits((seed +% round).reverse_bits(), bits), float_bound)
    least = max(most >> spread, least_candidate)
    chain = chain_for(Candidates { base, exponent: Int(exponent), is_plus: false }, least, most)

    for q in [least, most] {
      target = Integer.from_float(chain.target)?.to_i128() else panic("it's below 2^127")
      square = word.mul_mod(word.pow_mod(base, exponent, q), u64(target % i128(q)), q)
      expect is_noticed(Chain { ..chain, target: F64(square) }, q, lane, least)
    }
  }
}

type OrderBits = Int where 11 <= it <= 40

test "a prime is noticed with half its predecessor as the exponent, whatever the base" (
  seed: u64,
  base_bits: BaseBits,
  bits: OrderBits,
  spread: Spread,
  lane: Lane,
) {
  prime = prime_below(with_bits(seed, bits) | 1, 2)
  least = max(prime >> spread, least_candidate)
  for round in u64(0)..20 {
    base = with_bits(~seed +% round, base_bits)
    if base % prime == 0 { continue }
    is_plus = word.pow_mod(base, prime / 2, prime) != 1
    chain = chain_for(Candidates { base, exponent: Int(prime / 2), is_plus }, least, prime)
    expect is_noticed(chain, prime, lane, least)
  }
}

test "so is a prime near the floats' bound, with a small base" (
  seed: u32,
  spread: Spread,
  lane: Lane,
) {
  // About one base in 1,000 has a power of 1 or -1 with this exponent.
  prime = prime_below(float_bound - 2000 * u64(seed) - 1999, 2000)
  exponent = prime / 2000
  var base: u64 = 2
  while word.pow_mod(base, 2 * exponent, prime) != 1 { base += 1 }

  is_plus = word.pow_mod(base, exponent, prime) != 1
  least = max(prime >> spread, least_candidate)
  chain = chain_for(Candidates { base, exponent: Int(exponent), is_plus }, least, prime)
  expect is_noticed(chain, prime, lane, least)
}

import big { Nat }
import ./cyclotomic { Piece }
import ./number { Base }
import ./primality

type SmallOrder = Int where 1 <= it <= 5000
type Lane = Int where 0 <= it < width

fn check_batch(candidates: Candidates, first_k: u64) {
  offsets = List.filled_by(width, i => i32(i))
  expected = offsets.any(offset => candidates.passes(candidates.at(first_k + u64(offset))))
  expect Power(candidates).any_passes(first_k, offsets) == expected
}

test "a batch of small candidates gets the answer that testing each one gives" (
  base: Base,
  order: SmallOrder,
  skipped: u8,
) {
  check_batch(Candidates(Piece { base, order }), 2 + u64(skipped))
}

// A large candidate almost never passes by chance. So this takes a prime candidate, and makes a
// base for it: a power (p - 1)/order of any number is a root of 1 of that order, or of a divisor of
// it.
test "a hit is noticed in any lane, on both sides of the float kernel's bound" (
  order: SmallOrder,
  seed: u64,
  lane: Lane,
) {
  near: u64 = each(1 << 32, float_bound - 400_000, float_bound, 1 << 53, u64.max_value() - 400_000)
  step = u64(if order % 2 == 0 { order } else { 2 * order })
  var k = near / step
  while primality.label(Nat.from_u64(k * step + 1)) is :composite { k -= 1 }
  prime = k * step + 1

  root = big.pow_mod(Nat.from_u64(seed), Nat.from_u64(prime / u64(order)), Nat.from_u64(prime))
  base = Base.of(root?.to_u64() else panic("it's below the prime")) else return
  check_batch(Candidates(Piece { base, order }), k - u64(lane))
}

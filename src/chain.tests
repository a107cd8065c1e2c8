import ./number { Base }
import ./samples { with_bits }

fn exactly(x: F64) -> Nat { (Integer.from_float(x) else panic("it's finite")).magnitude }

type SmallExponent = Int where 1 <= it <= 600
type Bits = Int where 6 <= it <= 49

test "a chain's floats are exact, and lead to the power times the target" (
  seed: Base,
  base_bits: Bits,
  exponent: SmallExponent,
  least_bits: Bits,
) {
  base = max(seed % (u64(1) << (base_bits - 4)), 2)
  least = u64(1) << least_bits
  candidates = Candidates { base, exponent, is_plus: false }
  chain = Chain.of(candidates, least, min(8 * least, float_bound)) else panic("they're small")

  (high, low) = (Integer.from_float(chain.head.high), Integer.from_float(chain.head.low))
  var x = (high else panic("it's finite")).add(low else panic("it's finite")).magnitude
  for factor in chain.factors { x = x.mul(x).mul(exactly(factor)) }
  expect x.mul(x) == Nat.from_u64(base).pow(exponent).mul(exactly(chain.target))
}

test "2^1277 is rounded up to 2^1280, which takes only squarings" {
  candidates = Candidates { base: 2, exponent: 1277, is_plus: false }
  chain = Chain.of(candidates, 1 << 44, 1 << 47) else panic("they're small")
  expect chain.head == Head { high: F64(2).powi(80), low: 0.0, is_wide: false }
  expect chain.factors == [1.0, 1.0, 1.0] and chain.target == 8.0
}

// A rounding error is seldom at its worst, so a bound that's a little too loose passes most tests
// of the kernel. These check the bounds themselves. A quotient goes through four roundings of
// 2^-53.
fn quotient_error(quotient: F64) -> F64 { 4.0 * quotient / F64(1 << 53) }

expect quotient_error(F64(float_bound)) < 0.45
expect 0.5 + quotient_error(0.95 * F64(largest_base)) < 1.0

test "every quotient in a chain is small enough to round well" (
  seed: u64,
  least_bits: Bits,
  spread: u8,
) {
  least = with_bits(seed, least_bits + 1)
  most = min(least << min(Int(spread % 16), 49 - least_bits), float_bound)
  if least > most { return }
  room = F64(least) * F64(float_bound)

  for base in [u64(2), 3, 10, with_bits(~seed, 6), with_bits(~seed, 17), with_bits(~seed, 50)] {
    for exponent in 1..300 by 3 {
      candidates = Candidates { base, exponent, is_plus: false }
      chain = Chain.of(candidates, least, most) else panic("they're small")
      expect chain.factors.all(factor => factor <= max(F64(float_bound), F64(base)))
      expect chain.target <= max(F64(least) * F64(1 << 45), F64(base))
      if chain.head.is_wide {
        expect chain.head.high >= F64(most) * F64(1 << 52)
        expect 5.0 * chain.head.high / F64(1 << 53) <= room
      } else {
        expect chain.head.high <= room
      }
    }
  }
}

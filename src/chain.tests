import ./number { Base }

fn exactly(x: F64) -> Nat { (Integer.from_float(x) else panic("it's finite")).magnitude }

type SmallExponent = Int where 1 <= it <= 600
type Bits = Int where 6 <= it <= 49

test "a chain's floats are exact, and lead to the power times the target" (
  seed: Base,
  base_bits: Bits,
  exponent: SmallExponent,
  least_bits: Bits,
) {
  base = max(seed % (u64(1) << (base_bits - 4)), 2)
  least = u64(1) << least_bits
  candidates = Candidates { base, exponent, is_plus: false }
  chain = Chain.of(candidates, least, min(8 * least, float_bound)) else panic("they're small")

  (high, low) = (Integer.from_float(chain.head.high), Integer.from_float(chain.head.low))
  var x = (high else panic("it's finite")).add(low else panic("it's finite")).magnitude
  for factor in chain.factors { x = x.mul(x).mul(exactly(factor)) }
  expect x.mul(x) == Nat.from_u64(base).pow(exponent).mul(exactly(chain.target))
}

test "2^1277 is rounded up to 2^1280, which takes only squarings" {
  candidates = Candidates { base: 2, exponent: 1277, is_plus: false }
  chain = Chain.of(candidates, 1 << 44, 1 << 47) else panic("they're small")
  expect chain.head == Head { high: F64(2).powi(80), low: 0.0, is_wide: false }
  expect chain.factors == [1.0, 1.0, 1.0] and chain.target == 8.0
}

import ./plan { Bound }
import ./word

// The curves never find this prime, 2^89 - 1.
const stubborn = Nat.parse_decimal("618970019642690137449562111") else panic("it's a number")

fn word_of(n: Nat) -> u64 { n.to_u64() else panic("it's below the prime") }

// The model knows nothing of adding points. It counts those on the curve that has the start.
fn group_order(sigma: Size, prime: u64) -> Int {
  curve = suyama_curve(sigma, Nat.from_u64(prime))
  a = (4 * word_of(curve.shape) + prime - 2) % prime
  var total = 0
  for x in u64(0)..prime { total += word.jacobi(((x + a) * x + 1) % prime * x, prime) }

  start = word_of(curve.start)
  Int(prime) + 1 + total * word.jacobi(((start + a) * start + 1) % prime * start, prime)
}

// What's left of an order once the point has been multiplied.
fn left_over(order: Int, plan: Plan) -> Int {
  order / Int(word_of(plan.multiplier.gcd(Nat.from_u64(u64(order)))))
}

test "the first stage finds a prime with just the curves whose orders are smooth" {
  prime = each(u64(10_007), 30_011, 50_021)
  batch = each(0, 1000)
  plan = Plan(105)
  var curves = Curves(stubborn.mul(Nat.from_u64(prime)), batch)
  point = curves.multiple_of_start(plan.multiplier)
  for lane, divisor in curves.modulus.common_divisors(point.z) {
    order = group_order(6 + 8 * batch + lane, prime)
    expect order % 12 == 0
    if left_over(order, plan) == 1 { expect word_of(divisor) == prime }
    if word.prime_factors(order).any(factor => factor > 105) { expect word_of(divisor) == 1 }
  }
}

fn after_both_stages(prime: u64, plan: Plan, batch: Size) -> List<u64> {
  var curves = Curves(stubborn.mul(Nat.from_u64(prime)), batch)
  point = curves.multiple_of_start(plan.multiplier)
  product = curves.second_stage(point, plan)
  curves.modulus.common_divisors(product).map(word_of)
}

test "the second stage finds a prime if one larger factor is left of the order" {
  prime: u64 = 200_003
  plan = Plan(105)
  batch = each(0, 1)
  for lane, divisor in after_both_stages(prime, plan, batch) {
    left = left_over(group_order(6 + 8 * batch + lane, prime), plan)
    if word.prime_factors(left).any(factor => factor > 10_500 + 210) { expect divisor == 1 }
    if 105 < left <= 10_500 and word.smallest_factor(left) == left { expect divisor == prime }
  }
}

// The largest factor of the first curve's order was worked out in Python, with y as well as x.
table Edge     | bound: Bound | prime: u64 | factor: Int {
  short_last   | 1200         | 1_439_371  | 119_981
  short_beyond | 1200         | 1_444_477  | 120_427
  long_first   | 13_000       | 156_257    | 13_063
  long_last    | 13_000       | 15_588_557 | 1_299_169
  long_beyond  | 13_000       | 15_636_587 | 1_303_171
}

test "the second stage goes from end to end, with giant steps of either length" {
  edge = each(Edge.all)
  expect after_both_stages(edge.prime, Plan(edge.bound), 0)[0]
    == if edge.factor <= 100 * edge.bound { edge.prime } else { 1 }
}

test "a curve that finds all of n hasn't found a divisor" {
  expect find_divisor(Nat.from_u64(1009 * 1013), Plan(2000), 0) is none
  expect find_divisor(stubborn, Plan(105), 0) is none
  expect find_divisor(stubborn.mul(Nat.from_u64(1009)), Plan(2000), 0) == Nat.from_u64(1009)
}

test "a prime that divides a curve's denominators does no harm" {
  // The first curve's are made of 2, 3 and 31.
  prime = Nat.from_u64(each(3, 31))
  expect find_divisor(stubborn.mul(prime), Plan(105), 0) == prime
}

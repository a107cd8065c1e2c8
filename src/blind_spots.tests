const one = Nat.from_u64(1)

expect tiny_factor(Nat.from_u64(11 * 11)) == Nat.from_u64(11)
expect tiny_factor(Nat.from_u64(65_537 * 7 * 3)) == Nat.from_u64(3)
expect tiny_factor(Nat.from_u64(65_521 * 65_537)) == Nat.from_u64(65_521)
expect tiny_factor(Nat.from_u64(65_537 * 65_539)) is none

type Degree = Int where 2 <= it <= 40

test "a root is rounded down" (high: u64, low: u64, degree: Degree) {
  x = Nat.from_u64(high).shl(64).add(Nat.from_u64(low)).add(Nat.from_u64(2))
  just_below = x.pow(degree).checked_sub(one) else panic("it's positive")
  expect root(x.pow(degree), degree) == x
  expect root(x.pow(degree).add(one), degree) == x
  expect root(just_below, degree).add(one) == x
}

test "each power of a prime has a root, even the least prime that isn't tiny" {
  prime = each(Nat.from_u64(65_537), one.shl(127).checked_sub(one) else panic("it's positive"))
  degree = each(2, 3, 5, 7, 101)
  expect exact_root(prime.pow(degree)) == prime
  expect exact_root(prime.pow(2 * degree)) == prime.pow(degree)
  expect exact_root(prime.pow(degree).mul(Nat.from_u64(65_539))) is none
  expect exact_root(prime) is none
}

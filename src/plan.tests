import ./word

type Small = Int where 0 <= it <= 3000

test "the sieve leaves just the primes" (skipped: Small, count: Small) {
  start = 2 + skipped
  numbers = List.filled_by(count, at => start + at)
  expect primes_in(start, start + count).map(prime => Int(prime))
    == numbers.filter(n => word.smallest_factor(n) == n)
}

test "the multiplier is the least common multiple of the numbers up to the bound" {
  bound = each(105, 120, 121, 127, 128, 1000)
  var multiple = Nat.from_u64(1)
  for n in u64(2)..=u64(bound) {
    common = multiple.gcd(Nat.from_u64(n)).to_u64() else panic("it's at most n")
    multiple = multiple.mul(Nat.from_u64(n / common))
  }

  expect Plan(bound).multiplier == multiple
}

test "the second stage pairs up just the primes between the two bounds" {
  bound = each(105, 1077, 3999, 4000, 13_000)
  plan = Plan(bound)
  wanted = Set.of(primes_in(bound + 1, 100 * bound + 1).map(prime => Int(prime)))
  var reached = Set<Int>()
  for giant, positions in plan.pairs {
    middle = (giant + 1) * plan.giant_step
    for at in positions {
      primes =
        [middle - plan.baby_steps[at], middle + plan.baby_steps[at]].filter(n => wanted.has(n))
      expect not primes.is_empty()
      reached.extend(primes)
    }
  }

  expect reached.size == wanted.size
}

test "the attempts go through the levels in order, and then start them again" {
  attempts = [0, 1, 4, 5, 8, 9, 12, 13].map(number => Attempt(number, 11))
  expect attempts.map(attempt => Int(attempt.round)) == [0, 1, 1, 2, 2, 3, 3, 4]
  expect attempts.map(attempt => Int(attempt.bound else 0))
    == [0, 200, 200, 250, 250, 200, 200, 250]
  expect attempt_count(11) == 9
}

test "a hunt ends with its own level, after all that a shorter one does" {
  digits = each(11..=40)
  first = attempt_count(digits - 1)
  end = attempt_count(digits)
  expect (end - first) * batch_size == level(digits).curves
  expect Attempt(first - 1, digits) == Attempt(first - 1, digits - 1)
  expect Attempt(first, digits).bound == level(digits).bound
  expect Attempt(end - 1, digits).bound == level(digits).bound
  expect Attempt(end, digits).bound == level(10).bound
}

test "the first level tells apart the least primes that aren't tiny" {
  plans = Map.of_pairs([(level(10).bound, Plan(level(10).bound))])
  attempts = List.filled_by(attempt_count(10), number => Attempt(number, 10))
  primes = plan.primes_in(1 << 16, 65_700)
  for p in primes {
    for q in primes.filter(other => other >= p) {
      n = Nat.from_u64(u64(p * q))
      found = attempts.filter_map(attempt => attempt.find_divisor(n, plans)?.to_u64())

      expect not found.is_empty() and found.all(divisor => divisor == p or divisor == q)
    }
  }
}

fn nats(numbers: [u64]) -> List<Nat> { numbers.map(n => Nat.from_u64(n)) }

fn parts_after(whole: u64, known: [u64]) -> List<Nat> {
  var factors = Factors(Nat.from_u64(whole))
  apply(nats(known.map(factor => factor.gcd(whole))), edit factors)
  factors.parts
}

expect parts_after(210, []) == nats([210])
expect parts_after(210, [11, 210]) == nats([210])
expect parts_after(210, [7, 7]) == nats([7, 30])
expect parts_after(210, [6 * 11]) == nats([6, 35])
expect parts_after(210, [6, 15]) == nats([2, 3, 5, 7])
expect parts_after(3 * 3 * 3 * 5, [9]) == nats([3, 3, 3, 5])
expect parts_after(6 * 6, [12]) == nats([3, 3, 4])  // No common divisor of these can split the 4.

type Small = u64 where it <= 40

test "a factor is accepted just if it's above 1 and divides the number" (whole: u8, factor: Small) {
  is_refused = {
    check(nats([factor]), Nat.from_u64(whole))
    false
  } catch _ {
    true
  }

  expect is_refused == (factor < 2 or whole % factor != 0)
}

test "the parts share no factor, and each known divisor is a product of them" (
  a: Small,
  b: Small,
  c: Small,
  d: Small,
) {
  if a * b * c * d == 0 { return }
  known = [a * b, b * c]
  parts = parts_after(a * b * c * d, known).map(part => part.to_u64() else panic("it's small"))
  expect parts.all(x => parts.all(y => x == y or x.gcd(y) == 1))
  for factor in known {
    var rest = factor
    for part in parts {
      if rest % part == 0 { rest /= part }
    }

    expect rest == 1
  }
}

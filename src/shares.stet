// Shares a divisor of a product out among the numbers that were multiplied.
import big { Nat }
import ./factors { product }
import ./number { exact_quotient }
import ./primes { divides }

// Returns a divisor of each number. Each takes as much as it can of what the earlier ones left.
pub fn share_out(divisor: Nat, numbers: [Nat]) -> List<Nat> {
  proved require divides(divisor.value(), product(numbers))
  claim result.size == numbers.size and product(result) == divisor.value()
  claim every at, share in result { divides(share.value(), numbers[at].value()) }

  var shares = List<Nat>(), left = copy divisor
  for at, next in numbers {
    invariant shares.size == at and product(shares) * left.value() == divisor.value()
    invariant divides(left.value(), product(numbers[at..]))
    invariant every index, share in shares { divides(share.value(), numbers[index].value()) }

    share = common_divisor(next, left)
    proof product_with_first(numbers[at..])
    proof rest_divides_other(left.value(), next.value(), product(numbers[at + 1..]))
    left = exact_quotient(left, share)
    shares.push(share)
  }

  shares
}

spec fn gcd(a: Int, b: Int) -> Int {
  decreases b

  if b <= 0 { a } else { gcd(b, a % b) }
}

// The library's gcd is quicker on long numbers, but isn't proved.
fn common_divisor(take a: Nat, take b: Nat) -> Nat {
  claim result.value() == gcd((old a).value(), (old b).value())

  while a.div_rem(b) is some(division) {
    invariant gcd(a.value(), b.value()) == gcd((old a).value(), (old b).value())

    (a, b) = (b, division.remainder)
  }

  a
}

proof fn product_with_first(numbers: [Nat]) {
  require numbers.size > 0
  claim product(numbers) == numbers[0].value() * product(numbers[1..])

  if numbers.size > 1 {
    product_with_first(numbers[..numbers.size - 1])
    prove numbers[..numbers.size - 1][1..] == numbers[1..][..numbers.size - 2]
  }
}

proof fn gcd_divides(a: Int, b: Int) {
  require a >= 0, b >= 0, a + b > 0
  decreases b
  claim divides(gcd(a, b), a) and divides(gcd(a, b), b)

  if b > 0 {
    gcd_divides(b, a % b)
    primes.divides_multiple(gcd(a, b), b, a / b)
    primes.divides_sum(gcd(a, b), b * (a / b), a % b)
  }
}

proof fn gcd_keeps_divisors(divisor: Int, a: Int, b: Int, other: Int) {
  require a >= 0, b >= 0, divides(divisor, a * other), divides(divisor, b * other)
  decreases b
  claim divides(divisor, gcd(a, b) * other)

  if b > 0 {
    primes.divides_multiple(divisor, b * other, a / b)
    prove a * other == b * other * (a / b) + a % b * other
    primes.divides_sum(divisor, b * other * (a / b), a % b * other)
    gcd_keeps_divisors(divisor, b, a % b, other)
  }
}

// What a divisor of n * other doesn't have in common with n, it has in common with the other.
proof fn rest_divides_other(divisor: Int, n: Int, other: Int) {
  require n >= 0, divides(divisor, n * other)

  spec common = gcd(n, divisor)
  claim divides(common, n) and divides(common, divisor) and divides(divisor / common, other)

  gcd_divides(n, divisor)
  primes.multiple_is_divisible(divisor, other, divisor * other)
  gcd_keeps_divisors(divisor, n, divisor, other)
  primes.divisor_is_at_most(common, divisor)
  primes.divides_by_each(common * other, common, divisor / common)
  primes.multiple_is_divisible(common, other, common * other)
}

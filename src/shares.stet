// Shares a divisor of a product out among the numbers that were multiplied.
import big { Nat }
import ./factors { product }
import ./number { exact_quotient }
import ./primes { divides, gcd }

// Returns a divisor of each number. Each takes as much as it can of what the earlier ones left.
pub fn share_out(divisor: Nat, numbers: [Nat]) -> List<Nat> {
  proved require divides(divisor.value(), product(numbers))
  claim result.size == numbers.size and product(result) == divisor.value()
  claim every at, share in result { divides(share.value(), numbers[at].value()) }

  var shares = List<Nat>(), left = copy divisor
  for at, next in numbers {
    invariant shares.size == at and product(shares) * left.value() == divisor.value()
    invariant divides(left.value(), product(numbers[at..]))

    share = common_divisor(next, left)
    proof product_with_first(numbers[at..])
    proof primes.rest_divides_other(left.value(), next.value(), product(numbers[at + 1..]))
    left = exact_quotient(left, share)
    shares.push(share)
  }

  shares
}

// The library's gcd is quicker on long numbers, but isn't proved.
fn common_divisor(take a: Nat, take b: Nat) -> Nat {
  claim result.value() == gcd((old a).value(), (old b).value())

  while a.div_rem(b) is some(division) { (a, b) = (b, division.remainder) }

  a
}

proof fn product_with_first(numbers: [Nat]) {
  require numbers.size > 0
  claim product(numbers) == numbers[0].value() * product(numbers[1..])

  if numbers.size > 1 { product_with_first(numbers[..numbers.size - 1]) }
}

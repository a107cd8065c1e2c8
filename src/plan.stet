// What a curve's point is multiplied by. That depends only on the bound, so all curves share it.
import big { Nat }

pub type Bound = Int where 105 <= it <= 10_000_000

// `multiplier` is the least common multiple of the numbers up to the bound.
pub type Plan { pub readonly multiplier: Nat }

pub fn Plan.new(bound: Bound) -> Plan {
  powers = primes_in(2, bound + 1).map(prime => largest_power(prime, bound))
  Plan { multiplier: product(powers) }
}

fn largest_power(prime: Size, bound: Size) -> Size {
  var power = prime
  while power <= bound / prime { power *= prime }

  power
}

// Multiplies by halves, since one number at a time would take too long.
fn product(numbers: [Size]) -> Nat {
  if numbers is [only] { return Nat.from_u64(u64(only)) }
  product(numbers[..numbers.size / 2]).mul(product(numbers[numbers.size / 2..]))
}

// Returns the primes in start..end, by the sieve of Eratosthenes.
pub fn primes_in(start: Size, end: Size) -> List<Size> {
  require 2 <= start <= end

  var is_struck = List.filled(end - start, false)
  if end > 4 {
    for prime in primes_in(2, end.isqrt() + 1) {
      for multiple in max(prime * prime, start.round_up(prime))..end by prime {
        is_struck[multiple - start] = true
      }
    }
  }

  var primes = List<Size>()
  for n in start..end {
    if not is_struck[n - start] { primes.push(n) }
  }

  primes
}

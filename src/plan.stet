// What a curve's point is multiplied by. That depends only on the bound, so all curves share it.
import big { Nat }
import parallel

pub type Bound = Int where 105 <= it <= 10_000_000

// The second stage goes this many times as far as the first.
pub const second_bound_ratio = 100

// Giant steps are sieved, and later taken, this many at a time.
pub const giants_at_once = 512

// The first stage multiplies by the least common multiple of the numbers up to the bound. The
// second tries each larger prime after that, as a number of giant steps plus or minus a baby step.
pub type Plan {
  pub readonly multiplier: Nat,
  pub readonly giant_step: Size,  // This is twice an odd number.
  pub readonly baby_steps: List<Size>,

  // After each giant step, the positions of the baby steps that lead to a prime, in either
  // direction.
  pub readonly pairs: List<List<u8>>,
}

pub fn Plan.new(bound: Bound) -> Plan {
  powers = primes_in(2, bound + 1).map(prime => largest_power(prime, bound))

  // Longer giant steps are fewer, but need more baby steps.
  giant_step: Size = if bound < 4000 { 2 * 3 * 5 * 7 } else { 2 * 3 * 5 * 7 * 11 }
  half = giant_step / 2
  baby_steps = List.filled_by(half, step => Size(step)).filter(step => step.gcd(giant_step) == 1)

  end = second_bound_ratio * bound + 1
  span = giants_at_once * giant_step
  pairs = parallel.filled_by((end - half).ceil_div(span), group => {
    start = half + group * span
    group_end = min(start + span, end)
    primes = primes_in((bound + 1).clamp(start, group_end), group_end)
    pair_up(primes.map(prime => prime - start), group_end - start, giant_step, baby_steps)
  })

  Plan { multiplier: product(powers), giant_step, baby_steps, pairs: pairs.flatten() }
}

// The primes are given as offsets below `size`, from half a giant step before the first giant.
fn pair_up(offsets: [Int], size: Size, giant_step: Size, baby_steps: [Size]) -> List<List<u8>> {
  var is_prime = List.filled(size.round_up(giant_step), false)
  for offset in offsets { is_prime[offset] = true }

  List.filled_by(is_prime.size / giant_step, giant => {
    middle = giant * giant_step + giant_step / 2
    var positions = List<u8>()
    for at, step in baby_steps {
      if is_prime[middle - step] | is_prime[middle + step] { positions.push(u8(at)) }
    }

    positions
  })
}

fn largest_power(prime: Size, bound: Size) -> Size {
  var power = prime
  while power <= bound / prime { power *= prime }

  power
}

// Multiplies by halves, since one number at a time would take too long.
fn product(numbers: [Size]) -> Nat {
  if numbers is [only] { return Nat.from_u64(u64(only)) }
  product(numbers[..numbers.size / 2]).mul(product(numbers[numbers.size / 2..]))
}

// Returns the primes in start..end, by the sieve of Eratosthenes.
pub fn primes_in(start: Size, end: Size) -> List<Size> {
  require 2 <= start <= end

  var is_struck = List.filled(end - start, false)
  if end > 4 {
    for prime in primes_in(2, end.isqrt() + 1) {
      for multiple in max(prime * prime, start.round_up(prime))..end by prime {
        is_struck[multiple - start] = true
      }
    }
  }

  var primes = List<Size>()
  for n in start..end {
    if not is_struck[n - start] { primes.push(n) }
  }

  primes
}

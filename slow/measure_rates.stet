// Plants random primes in composites, and counts those that the hunt's attempts miss.
//
//     stet build slow/measure_rates.stet -o tmp/measure_rates && tmp/measure_rates 20 20 1000
import big { Nat }
import cli
import parallel
import random
import /src/effort { Attempt, Digits, attempt_count }
import /src/plan { Bound, Plan }
import /src/primality

// Hunts for factors of up to HUNT digits, in COUNT numbers that each have a prime of LENGTH digits.
data Options {
  hunt: Digits,
  length: Size where it >= 2,
  count: Size,
  largest: Bool,  // plant only primes that start with 99, which are the hardest
}

Options is cli.Cli { hunt as "HUNT", length as "LENGTH", count as "COUNT" }

// The other factor is the prime 2^136 + 85, which is too long to be found by luck.
const cofactor = Nat.from_u64(1).shl(136).add(Nat.from_u64(85))

fn random_prime(options: Options, seed: u64) -> Nat {
  var rng = random.new(seed)
  loop {
    var digits = if options.largest { "99" } else { "{1 + rng.below(9)}" }
    while digits.size < options.length { digits.add_int(rng.below(10)) }

    n = Nat.parse_decimal(digits) else panic("it's a number")
    if primality.label(n) is not :composite { return n }
  }
}

fn main() -> u8 {
  options = cli.read<Options>("measure_rates") catch e { return cli.report(e) }
  attempts = List.filled_by(attempt_count(options.hunt), number => Attempt(number, options.hunt))
  var plans = Map<Bound, Plan>()
  for bound in attempts.filter_map(attempt => attempt.bound) {
    if not plans.has(bound) { plans[bound] = Plan(bound) }
  }

  outcomes = parallel.filled_by(options.count, trial => {
    n = random_prime(options, u64(trial)).mul(cofactor)
    attempts.any(attempt => attempt.find_divisor(n, plans) is not none)
  })

  Console.print("missed {outcomes.count(is_found => not is_found)} of {options.count}")
  0
}

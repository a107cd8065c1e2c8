// The attempts that a hunt makes on a leaf, which are the same on every run.
//
// They're numbered, and come in rounds. Round 0 is a single attempt, which tries the tiny primes.
// Each level up to the hunt's digits then has a round, whose attempts are batches of curves. For a
// leaf that needs more, the levels start again with new curves, since the high ones tend to find
// short primes all together.
import big { Nat }
import ./blind_spots
import ./curves { batch_size }
import ./plan { Bound, Plan }

const fewest_digits = 10

// The length of the factors to hunt for.
pub type Digits = Int where fewest_digits <= it <= 40

data Level { bound: Bound, curves: Size }

// Together with those before it, each level finds about 19 in 20 of the largest primes of its
// length. README.md has this table too, and slow/ has the programs that estimate and measure it.
table level(digits: Digits) -> Level {
  10 => Level { bound: 200, curves: 32 }
  11 => Level { bound: 250, curves: 32 }
  12 => Level { bound: 500, curves: 32 }
  13 => Level { bound: 1200, curves: 32 }
  14 => Level { bound: 2000, curves: 32 }
  15 => Level { bound: 2000, curves: 64 }
  16 => Level { bound: 2500, curves: 96 }
  17 => Level { bound: 3500, curves: 96 }
  18 => Level { bound: 6000, curves: 96 }
  19 => Level { bound: 10_000, curves: 96 }
  20 => Level { bound: 15_000, curves: 128 }
  21 => Level { bound: 20_000, curves: 160 }
  22 => Level { bound: 30_000, curves: 160 }
  23 => Level { bound: 40_000, curves: 224 }
  24 => Level { bound: 50_000, curves: 288 }
  25 => Level { bound: 60_000, curves: 384 }
  26 => Level { bound: 80_000, curves: 480 }
  27 => Level { bound: 120_000, curves: 512 }
  28 => Level { bound: 150_000, curves: 640 }
  29 => Level { bound: 200_000, curves: 800 }
  30 => Level { bound: 300_000, curves: 800 }
  31 => Level { bound: 400_000, curves: 960 }
  32 => Level { bound: 500_000, curves: 1280 }
  33 => Level { bound: 600_000, curves: 1600 }
  34 => Level { bound: 800_000, curves: 1920 }
  35 => Level { bound: 1_000_000, curves: 2400 }
  36 => Level { bound: 1_500_000, curves: 2400 }
  37 => Level { bound: 2_000_000, curves: 2880 }
  38 => Level { bound: 2_500_000, curves: 3360 }
  39 => Level { bound: 3_000_000, curves: 4160 }
  40 => Level { bound: 4_000_000, curves: 4800 }
}

fn level_in(round: Size, digits: Digits) -> Level? {
  if round == 0 { return none }
  level(fewest_digits + (round - 1) % (digits - fewest_digits + 1))
}

fn attempts_in(round: Size, digits: Digits) -> Size {
  if level_in(round, digits) is some(level) { level.curves / batch_size } else { 1 }
}

// How many attempts take a leaf through each level once.
pub fn attempt_count(digits: Digits) -> Size {
  List.filled_by(digits - fewest_digits + 2, round => attempts_in(round, digits)).sum()
}

// Round 0 has no curves, and so no bound.
pub data Attempt { number: Size, round: Size, bound: Bound? }

pub fn Attempt.new(number: Size, digits: Digits) -> Attempt {
  var round = 0, end = attempts_in(0, digits)
  while end <= number {
    round += 1
    end += attempts_in(round, digits)
  }

  Attempt { number, round, bound: level_in(round, digits)?.bound }
}

// Returns a divisor between 1 and the composite n, if it finds one. `plans` has one for its bound,
// and n has been through round 0 unless this is that.
pub fn Attempt.find_divisor(self, n: Nat, plans: Map<Bound, Plan>) -> Nat? {
  bound = @bound else return blind_spots.tiny_factor(n)
  plan = plans.get(bound) else panic("the attempt was planned")
  blind_spots.exact_root(n) else curves.find_divisor(n, plan, @number - 1)
}

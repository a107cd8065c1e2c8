import ./number { Base, Form }

fn leaves(tree: Tree) -> List<Nat> { tree.branches.flat_map(branch => branch.factors.parts) }

fn is_divisor(divisor: u64, n: Nat) -> Bool {
  n.div_rem(Nat.from_u64(divisor))?.remainder.is_zero() == true
}

// The model knows no algebra. It tries every divisor on the whole number, and returns the primes up
// to the limit, with their repeats, and what's left.
fn trial_division(whole: Nat, limit: u64) -> (List<u64>, Nat) {
  var primes = List<u64>(), rest = copy whole
  for divisor in u64(2)..=limit {
    while is_divisor(divisor, rest) {
      primes.push(divisor)
      rest = (rest.div_rem(Nat.from_u64(divisor)) else panic("it isn't zero")).quotient
    }
  }

  (primes, rest)
}

fn check_against_trial_division(number: Number, limit: u64) {
  var small = List<u64>(), rest = Nat.from_u64(1)
  for leaf in leaves(factor(number, [], limit)) {
    if leaf.to_u64() is some(value) and value <= limit {
      small.push(value)
    } else {
      rest = rest.mul(leaf)
    }
  }

  expect (small.sorted(), rest) == trial_division(number.value(), limit)
}

test "small numbers have the factors that trial division finds" {
  form = each(Form.all)
  for base in u64(2)..=10 {
    for exponent in 1..=21 {
      check_against_trial_division(Number { base, exponent, form }, 400)
    }
  }
}

type SmallExponent = Int where 1 <= it <= 12
type SmallLimit = u64 where it <= 2000

test "so does any base" (base: Base, exponent: SmallExponent, form: Form, limit: SmallLimit) {
  check_against_trial_division(Number { base, exponent, form }, limit)
}

test "a prime that divides a piece twice is found twice" {
  tree = factor(Number { base: 2, exponent: 182, form: :plus_one }, [], 2000)
  expect leaves(tree).count(leaf => leaf.to_u64() == 1093) == 2
}

test "the search stops once only primes are left, however high the limit" {
  tree = factor(Number { base: 10, exponent: 7, form: :repunit }, [], u64.max_value())
  expect leaves(tree) == [Nat.from_u64(239), Nat.from_u64(4649)]
}

test "a known factor is split off, even if a piece has its prime only as an exception" {
  // Φ1(22) is 3 * 7, and Φ3(22) is 3 * 13^2. With a limit of 1, there's no search.
  number = Number { base: 22, exponent: 3, form: :minus_one }
  known_factor = Nat.from_u64(each(3 * 13, 9 * 13, 7 * 13))
  expect leaves(factor(number, [known_factor], 1)).map(leaf => leaf.decimal())
    == ["3", "7", "3", "13", "13"]
}

// A number that's kept as a product, and split further as its divisors are found.
part proofs/factors

import big { Nat }
import ./number { exact_quotient }
import ./primes { divides, is_prime }
import ./shares { share_out }

pub type Factors {
  pub readonly whole: Nat,
  pub readonly parts: List<Nat>,  // A repeated factor is repeated here.
}
  claim product(@parts) == @whole.value()
  claim is_tidy(@parts)

pub spec fn product(numbers: [Nat]) -> Int {
  last = numbers.last() else return 1
  product(numbers[..numbers.size - 1]) * last.value()
}

// Whether they're all above 1, and in rising order.
pub spec fn is_tidy(parts: [Nat]) -> Bool {
  every j in 0..parts.size {
    parts[j].value() > 1 and every i in 0..j { parts[i].value() <= parts[j].value() }
  }
}

// Whether n is the product of some of the parts, with each used at most once.
pub spec fn is_product_of_some(n: Int, parts: [Nat]) -> Bool {
  last = parts.last() else return n == 1
  others = parts[..parts.size - 1]
  is_product_of_some(n, others)
    or (divides(last.value(), n) and is_product_of_some(n / last.value(), others))
}

// Whether the divisor is inside no larger part.
pub spec fn is_apart(divisor: Int, parts: [Nat]) -> Bool {
  every part in parts {
    if divides(divisor, part.value()) { part.value() == divisor }
  }
}

// Whether `finer` has lost nothing that `coarser` showed.
pub spec fn is_finer(finer: [Nat], coarser: [Nat]) -> Bool {
  keeps_products(finer, coarser) and every prime: u64 {
    if is_prime(prime) and is_apart(prime, coarser) { is_apart(prime, finer) }
  }
}

pub fn Factors.new(take whole: Nat) -> Factors {
  require not whole.is_zero()
  claim result.whole == old whole

  Factors { parts: if is_above_one(whole) { [whole] } else { [] }, whole }
}

// Whether `divisor` is inside a larger part.
pub fn Factors.hides(self, divisor: Nat) -> Bool {
  claim result == not is_apart(divisor.value(), @parts)

  @parts.any(part => proper_quotient(part, divisor) is not none)
}

// Splits `divisor` off every part as many times as it divides that part.
pub fn Factors.divide_out(edit self, divisor: Nat) {
  require is_above_one(divisor)
  claim @whole == old @whole
  claim is_apart(divisor.value(), @parts) and is_finer(@parts, old @parts)

  var parts = List<Nat>()
  for at, part in @parts {
    invariant product(parts) == product(@parts[..at]) and is_tidy(parts)
    invariant is_apart(divisor.value(), parts) and are_inside(parts, @parts)
    invariant keeps_products(parts, @parts[..at])

    var rest = copy part
    while proper_quotient(rest, divisor) is some(quotient) {
      invariant product(parts) * rest.value() == product(@parts[..at]) * part.value()
      invariant rest.value() > 1 and divides(rest.value(), part.value()) and is_tidy(parts)
      invariant is_apart(divisor.value(), parts) and are_inside(parts, @parts)
      invariant keeps_products(parts + [rest], @parts[..at + 1])

      spec before = parts
      insert_in_order(edit parts, divisor)
      proof keeps_after_split(parts, before, divisor, quotient, rest)
      rest = quotient
    }

    insert_in_order(edit parts, rest)
  }

  proof primes_stay_apart(parts, @parts)
  @parts = parts
}

// Splits each part in two at most, so that some of them multiply to `divisor`.
pub fn Factors.split_off(edit self, divisor: Nat) {
  proved require divides(divisor.value(), @whole.value())
  claim @whole == old @whole
  claim is_product_of_some(divisor.value(), @parts) and is_finer(@parts, old @parts)

  shares = share_out(divisor, @parts)
  var parts = List<Nat>()
  for at, part in @parts {
    invariant product(parts) == product(@parts[..at]) and is_tidy(parts)

    share = shares[at]
    rest = exact_quotient(part, share)

    spec before = parts
    insert_in_order(edit parts, share)
    spec middle = parts
    insert_in_order(edit parts, rest)
    proof keeps_with_item(before, @parts[..at], part)
    proof keeps_after_split(middle, before, share, rest, part)
    proof takes_first_of_two(product(shares[..at]), before, share, middle, rest, parts)
  }

  proof primes_stay_apart(parts, @parts)
  @parts = parts
}

// Splits the parts until any two are equal or share no factor.
pub fn Factors.split_overlaps(edit self) {
  claim @whole == old @whole and is_finer(@parts, old @parts)

  for divisor in coprime_basis(@parts) { @divide_out(divisor) }
}

// Returns numbers above 1 that share no factor, and of which each given number is a product.
fn coprime_basis(take pending: List<Nat>) -> List<Nat> {
  var basis = List<Nat>()
  while pending.pop() is some(next) {
    if not is_above_one(next) { continue }
    if basis.find_where(other => is_above_one(other.gcd(next))) is some(at) {
      other = basis.swap_remove(at)
      common = other.gcd(next)
      pending.extend([exact_quotient(other, common), exact_quotient(next, common), common])
    } else {
      basis.push(next)
    }
  }

  basis
}

pub fn is_above_one(n: Nat) -> Bool { n.compare(Nat.from_u64(1)) > 0 }

// Returns n / divisor, if that's a whole number above 1.
fn proper_quotient(n: Nat, divisor: Nat) -> Nat? {
  claim if result is some(quotient) {
    quotient.value() > 1 and quotient.value() * divisor.value() == n.value()
  }

  claim if result is none and divides(divisor.value(), n.value()) { n.value() <= divisor.value() }

  division = try n.div_rem(divisor)
  if division.remainder.is_zero() and is_above_one(division.quotient) {
    division.quotient
  } else {
    none
  }
}

// A part of 1 is left out.
fn insert_in_order(edit parts: List<Nat>, part: Nat) {
  proved require is_tidy(parts) and part.value() > 0
  claim product(parts) == product(old parts) * part.value()
  claim is_tidy(parts) and every each in parts { each == part or (old parts).has(each) }
  claim keeps_products(parts, old parts + [part])

  if not is_above_one(part) { return }
  at = parts.find_where(other => other.compare(part) > 0) else parts.size
  proof product_with_item(parts[..at], part, parts[at..])
  proof keeps_after_insert(parts[..at], part, parts[at..])
  parts.insert(at, part)
}

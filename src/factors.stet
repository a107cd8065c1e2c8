// A number that's kept as a product, and split further as its divisors are found.
import big { Nat }

pub type Factors {
  pub readonly whole: Nat,
  pub readonly parts: List<Nat>,  // These are in rising order, with a repeated factor repeated.
}
  claim product(@parts) == @whole.value()
  claim every part in @parts { part.value() > 1 }

pub spec fn product(numbers: [Nat]) -> Int {
  last = numbers.last() else return 1
  product(numbers[..numbers.size - 1]) * last.value()
}

pub fn Factors.new(take whole: Nat) -> Factors {
  require not whole.is_zero()
  claim result.whole == old whole

  Factors { parts: if is_above_one(whole) { [whole] } else { [] }, whole }
}

// Splits `divisor` off every part as many times as it divides that part.
pub fn Factors.divide_out(edit self, divisor: Nat) {
  require is_above_one(divisor)
  claim @whole == old @whole

  var parts = List<Nat>()
  for at, part in @parts {
    invariant product(parts) == product(@parts[..at])

    var rest = copy part
    while proper_quotient(rest, divisor) is some(quotient) {
      invariant product(parts) * rest.value() == product(@parts[..at]) * part.value()
      invariant rest.value() > 1 and every done in parts { done.value() > 1 }

      insert_in_order(edit parts, divisor)
      rest = quotient
    }

    insert_in_order(edit parts, rest)
  }

  @parts = parts
}

pub fn is_above_one(n: Nat) -> Bool { n.compare(Nat.from_u64(1)) > 0 }

// Returns n / divisor, if that's a whole number above 1.
fn proper_quotient(n: Nat, divisor: Nat) -> Nat? {
  claim if result is some(quotient) {
    quotient.value() > 1 and quotient.value() * divisor.value() == n.value()
  }

  division = try n.div_rem(divisor)
  if division.remainder.is_zero() and is_above_one(division.quotient) {
    division.quotient
  } else {
    none
  }
}

fn insert_in_order(edit parts: List<Nat>, take part: Nat) {
  claim product(parts) == product(old parts) * (old part).value()
  claim every each in parts { each == old part or (old parts).has(each) }

  at = parts.find_where(other => other.compare(part) > 0) else parts.size
  proof product_with_item(parts[..at], part, parts[at..])
  parts.insert(at, part)
}

proof fn product_with_item(before: [Nat], item: Nat, after: [Nat]) {
  claim product(before + [item] + after) == product(before + after) * item.value()

  if after.size > 0 {
    shorter = after[..after.size - 1]
    product_with_item(before, item, shorter)
  }
}

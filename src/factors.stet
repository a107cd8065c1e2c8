// A number that's kept as a product, and split further as its divisors are found.
import big { Nat }

pub type Factors {
  pub readonly parts: List<Nat>,  // These are in rising order, with a repeated factor repeated.
}

pub fn Factors.new(take whole: Nat) -> Factors {
  require not whole.is_zero()

  Factors { parts: if is_above_one(whole) { [whole] } else { [] } }
}

// Splits `divisor` off every part as many times as it divides that part.
pub fn Factors.divide_out(edit self, divisor: Nat) {
  require is_above_one(divisor)

  var parts = List<Nat>()
  for part in @parts {
    var rest = copy part
    while proper_quotient(rest, divisor) is some(quotient) {
      insert_in_order(edit parts, divisor)
      rest = quotient
    }

    insert_in_order(edit parts, rest)
  }

  @parts = parts
}

pub fn is_above_one(n: Nat) -> Bool { n.compare(Nat.from_u64(1)) > 0 }

// Returns n / divisor, if that's a whole number above 1.
fn proper_quotient(n: Nat, divisor: Nat) -> Nat? {
  division = try n.div_rem(divisor)
  if division.remainder.is_zero() and is_above_one(division.quotient) {
    division.quotient
  } else {
    none
  }
}

fn insert_in_order(edit parts: List<Nat>, take part: Nat) {
  at = parts.find_where(other => other.compare(part) > 0) else parts.size
  parts.insert(at, part)
}

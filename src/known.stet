// Factors that the user already knows. One may be composite, or be spread over several pieces.
import big { Nat }
import ./factors { Factors, is_above_one, is_finer, is_product_of_some }
import ./primes { divides }

// Says which of the known factors is wrong, and why.
pub data Refusal { factor: Nat, reason: Reason }

pub table Reason | message: Str {
  too_small      | "is too small to be a factor of"
  not_a_divisor  | "doesn't divide"
}

pub spec fn is_factor(factor: Int, whole: Int) -> Bool { factor > 1 and whole % factor == 0 }

// Fails at the first factor that's wrong.
pub fn check(known: [Nat], whole: Nat) {
  claim succeeds == every factor in known { is_factor(factor.value(), whole.value()) }

  for factor in known {
    if not is_above_one(factor) { fail Refusal { factor, reason: :too_small } }
    division = whole.div_rem(factor) else panic("the factor isn't zero")
    if not division.remainder.is_zero() { fail Refusal { factor, reason: :not_a_divisor } }
  }
}

// Splits a piece's factors as far as its shares of the known ones allow. Two that overlap, such as
// pq and qr, give more than either does alone.
pub fn apply(shares: [Nat], edit factors: Factors) {
  proved require every share in shares { divides(share.value(), factors.whole.value()) }
  claim factors.whole == old factors.whole and is_finer(factors.parts, old factors.parts)
  claim every share in shares { is_product_of_some(share.value(), factors.parts) }

  for share in shares { factors.split_off(share) }

  factors.split_overlaps()
}

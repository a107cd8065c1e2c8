// Why a family's test serves each of its members.
part of family

pub proof fn Family.hits_are_the_hosts(self, prime: Int) {
  require @is_hit(prime)
  claim prime % (2 * @members[0].exponent) == 1 and not divides(prime, @members[0].base)

  prove every member in @members {
    if member.is_hit(prime) {
      prime % (2 * @members[0].exponent) == 1 and not divides(prime, member.base)
    }
  } by {
    candidates.hits_have_a_symbol(member, prime)
  }
}

proof fn hits_repeat(member: Candidates, candidate: Int, period: Int) {
  require divides(4 * member.exponent, period), candidate >= 0

  spec step = 2 * member.exponent
  claim every prime: u64 {
    if member.is_hit(prime) and divides(period, prime - candidate) {
      candidate % step == 1
        and orders.symbol(member.base, prime)
          == if member.is_plus and candidate / step % 2 == 1 { -1 } else { 1 }
    }
  } by {
    candidates.hits_have_a_symbol(member, prime)
    primes.divides_in_turn(2 * step, period, prime - candidate)
    big.division_is_unique(
      candidate,
      step,
      prime / step - 2 * ((prime - candidate) / (2 * step)),
      1,
    )
  }
}

proof fn passes_multiple(test: Candidates, shared: Candidates, n: Int) {
  require shared.base == test.base, divides(test.exponent, shared.exponent)
  require shared.is_plus == gives_minus_one(test, shared.exponent)
  claim if test.is_passed_by(n) { shared.is_passed_by(n) }

  times = shared.exponent / test.exponent
  if test.is_passed_by(n) and test.is_plus {
    orders.powers_of_minus_one(test.base, test.exponent, times, n)
  } else if test.is_passed_by(n) {
    orders.one_stays_one(test.base, test.exponent, times, n)
  }
}

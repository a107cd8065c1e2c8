// Why the progressions cover every candidate.
part of search

proof fn Search.hits_are_in_a_progression(self, prime: Int) {
  require @is_hit(prime)

  spec step = 2 * @family.members[0].exponent
  spec index = @progression_of(prime)
  spec first = @least + index * step
  claim 0 <= index < @stride / step and index <= (@most - @least) / step
  claim first <= prime < first + ((@most - first) / @stride + 1) * @stride
    and divides(@stride, prime - first)
  claim every small in @primes { not divides(small, first) } by {
    primes.divides_in_turn(small, @stride, prime - first)
    primes.divides_sum(small, prime - first, first)
    primes.divisor_of_prime(small, prime)
  }

  @family.hits_are_the_hosts(prime)
  primes.factors_divide(step, 2, @family.period)
  primes.divides_in_turn(step, @family.period, @stride)
  turns = (prime - @least) / @stride
  rest = (prime - @least) % @stride
  primes.multiple_is_divisible(step, prime / step - @least / step - turns * (@stride / step), rest)
  primes.multiple_is_divisible(@stride, turns, prime - first)
}

proof fn stretches_join(
  search: Search,
  before: [u64],
  after: [u64],
  first: Int,
  done: Int,
  size: Int,
  test: Candidates,
  selection: Selection,
) {
  require done >= 0, every hit in before { after.has(hit) }
  require search.has_primes_from(before, first, done, test, selection)
  require search.has_primes_from(after, first + done * search.stride, size, test, selection)
  claim search.has_primes_from(after, first, done + size, test, selection)

  primes.multiple_is_divisible(search.stride, done, done * search.stride)
  prove every prime: u64 {
    divides(search.stride, prime - first)
      == divides(search.stride, prime - (first + done * search.stride))
  } by {
    primes.divides_sum(search.stride, done * search.stride, prime - (first + done * search.stride))
  }
}

// Why the progressions cover every candidate.
part of search

proof fn Search.hits_are_in_a_progression(self, prime: Int) {
  require @is_hit(prime)

  spec step = 2 * @family.members[0].exponent
  spec index = @progression_of(prime)
  spec first = @least + index * step
  claim 0 <= index < @stride / step and index <= (@most - @least) / step
  claim first <= prime < first + ((@most - first) / @stride + 1) * @stride
    and divides(@stride, prime - first)
  claim every small in @primes { not divides(small, first) }

  @family.hits_are_the_hosts(prime)
  primes.divides_in_turn(step, @family.period, @stride)
  turns = (prime - @least) / @stride
  rest = (prime - @least) % @stride
  primes.multiple_is_divisible(step, prime / step - @least / step - turns * (@stride / step), rest)
}

// Why splitting a part loses nothing.
part of factors

proof fn product_with_item(before: [Nat], item: Nat, after: [Nat]) {
  claim product(before + [item] + after) == product(before + after) * item.value()

  if after.size > 0 {
    shorter = after[..after.size - 1]
    product_with_item(before, item, shorter)
  }
}

// An Int in an `every` has only 64 bits, and this has any number.
pub spec data Whole { value: Int }

pub spec fn keeps_products(finer: [Nat], coarser: [Nat]) -> Bool {
  every n: Whole {
    if is_product_of_some(n.value, coarser) { is_product_of_some(n.value, finer) }
  }
}

pub proof fn product_is_kept(n: Int, finer: [Nat], coarser: [Nat]) {
  require keeps_products(finer, coarser)
  claim if is_product_of_some(n, coarser) { is_product_of_some(n, finer) }

  whole = Whole { value: n }
  prove if is_product_of_some(whole.value, coarser) { is_product_of_some(whole.value, finer) }
}

proof fn with_last(n: Int, parts: [Nat], last: Nat) {
  claim is_product_of_some(n, parts + [last])
    == (is_product_of_some(n, parts)
      or (divides(last.value(), n) and is_product_of_some(n / last.value(), parts)))
}

proof fn keeps_with_item(finer: [Nat], coarser: [Nat], item: Nat) {
  require keeps_products(finer, coarser), item.value() > 0
  claim keeps_products(finer + [item], coarser + [item])

  prove every n: Whole {
    if is_product_of_some(n.value, coarser + [item]) { is_product_of_some(n.value, finer + [item]) }
  } by {
    with_last(n.value, coarser, item)
    with_last(n.value, finer, item)
    product_is_kept(n.value / item.value(), finer, coarser)
  }
}

// `after` is `before` with the divisor in it, and the quotient is still to come.
proof fn keeps_after_split(after: [Nat], before: [Nat], divisor: Nat, quotient: Nat, both: Nat) {
  require keeps_products(after, before + [divisor])
  require divisor.value() * quotient.value() == both.value(), both.value() > 0
  claim keeps_products(after + [quotient], before + [both])

  keeps_with_item(after, before + [divisor], quotient)
  prove every n: Whole {
    if is_product_of_some(n.value, before + [both]) {
      is_product_of_some(n.value, before + [divisor] + [quotient])
    }
  } by {
    with_last(n.value, before, both)
    with_last(n.value, before + [divisor], quotient)
    with_last(n.value, before, divisor)
    with_last(n.value / quotient.value(), before, divisor)
    primes.divides_by_each(n.value, quotient.value(), divisor.value())
  }
}

proof fn with_item_anywhere(n: Int, before: [Nat], item: Nat, after: [Nat]) {
  decreases after.size
  claim is_product_of_some(n, before + [item] + after)
    == is_product_of_some(n, before + after + [item])

  if after.last() is some(last) {
    shorter = after[..after.size - 1]
    others = before + shorter
    prove before + [item] + after == before + [item] + shorter + [last]
    prove before + after == others + [last]
    with_last(n, before + [item] + shorter, last)
    with_last(n, others + [last], item)
    with_last(n, others, last)
    with_last(n, others, item)
    with_item_anywhere(n, before, item, shorter)
    if last.value() > 0 {
      with_item_anywhere(n / last.value(), before, item, shorter)
      with_last(n / last.value(), others, item)
    }

    if item.value() > 0 { with_last(n / item.value(), others, last) }
    if last.value() > 0 and item.value() > 0 {
      primes.divides_by_each(n, item.value(), last.value())
      primes.divides_by_each(n, last.value(), item.value())
    }
  }
}

proof fn keeps_after_insert(before: [Nat], item: Nat, after: [Nat]) {
  claim keeps_products(before + [item] + after, before + after + [item])

  prove every n: Whole {
    is_product_of_some(n.value, before + [item] + after)
      == is_product_of_some(n.value, before + after + [item])
  } by {
    with_item_anywhere(n.value, before, item, after)
  }
}

spec fn are_inside(finer: [Nat], coarser: [Nat]) -> Bool {
  every part in finer {
    any larger in coarser { divides(part.value(), larger.value()) }
  }
}

proof fn primes_stay_apart(finer: [Nat], coarser: [Nat]) {
  require are_inside(finer, coarser)
  claim every prime: u64 {
    if is_prime(prime) and is_apart(prime, coarser) { is_apart(prime, finer) }
  } by {
    prove every part in finer {
      if divides(prime, part.value()) { part.value() == prime }
    } by {
      prove every larger in coarser {
        if divides(part.value(), larger.value()) { part.value() == prime }
      } by {
        primes.divides_in_turn(prime, part.value(), larger.value())
        primes.divisor_of_prime(part.value(), prime)
      }
    }
  }
}

pub proof fn products_are_kept(numbers: [Nat], finer: [Nat], coarser: [Nat]) {
  require keeps_products(finer, coarser)
  claim every n in numbers {
    if is_product_of_some(n.value(), coarser) { is_product_of_some(n.value(), finer) }
  } by {
    product_is_kept(n.value(), finer, coarser)
  }
}

proof fn takes_first_of_two(
  n: Int,
  before: [Nat],
  first: Nat,
  middle: [Nat],
  second: Nat,
  after: [Nat],
) {
  require is_product_of_some(n, before), first.value() > 0
  require keeps_products(middle, before + [first]), keeps_products(after, middle + [second])
  claim is_product_of_some(n * first.value(), after)

  both = n * first.value()
  primes.multiple_is_divisible(first.value(), n, both)
  with_last(both, before, first)
  product_is_kept(both, middle, before + [first])
  with_last(both, middle, second)
  product_is_kept(both, after, middle + [second])
}

pub proof fn products_join(a: Int, first: [Nat], b: Int, second: [Nat]) {
  require is_product_of_some(a, first), is_product_of_some(b, second)
  decreases second.size
  claim is_product_of_some(a * b, first + second)

  if second.last() is some(last) {
    others = second[..second.size - 1]
    prove first + second == first + others + [last]
    with_last(a * b, first + others, last)
    if is_product_of_some(b, others) {
      products_join(a, first, b, others)
    } else {
      products_join(a, first, b / last.value(), others)
      primes.multiple_is_divisible(last.value(), a * (b / last.value()), a * b)
    }
  }
}

pub proof fn parts_divide_product(parts: [Nat]) {
  claim every prime: u64 { is_apart(prime, parts) or divides(prime, product(parts)) } by {
    if parts.last() is some(last) {
      others = parts[..parts.size - 1]
      parts_divide_product(others)
      if divides(prime, last.value()) {
        primes.divides_multiple(prime, last.value(), product(others))
      }

      if divides(prime, product(others)) {
        primes.divides_multiple(prime, product(others), last.value())
      }
    }
  }
}

// Which part of n comes from the second list, if n is a product of some of both.
spec fn second_share(n: Int, first: [Nat], second: [Nat]) -> Int {
  decreases second.size

  last = second.last() else return 1
  others = second[..second.size - 1]
  if is_product_of_some(n, first + others) or last.value() == 0 {
    return second_share(n, first, others)
  }

  second_share(n / last.value(), first, others) * last.value()
}

proof fn products_split(n: Int, first: [Nat], second: [Nat]) {
  require is_product_of_some(n, first + second)
  decreases second.size

  spec share = second_share(n, first, second)
  claim divides(share, n)
    and is_product_of_some(share, second)
    and is_product_of_some(n / share, first)

  if second.last() is some(last) {
    others = second[..second.size - 1]
    prove first + second == first + others + [last]
    with_last(n, first + others, last)
    if is_product_of_some(n, first + others) {
      products_split(n, first, others)
    } else {
      inner = second_share(n / last.value(), first, others)
      products_split(n / last.value(), first, others)
      primes.divides_by_each(n, last.value(), inner)
      primes.multiple_is_divisible(last.value(), inner, share)
    }
  }
}

pub proof fn keeps_products_of_both(
  first_finer: [Nat],
  first: [Nat],
  second_finer: [Nat],
  second: [Nat],
) {
  require keeps_products(first_finer, first), keeps_products(second_finer, second)
  claim keeps_products(first_finer + second_finer, first + second)

  prove every n: Whole {
    if is_product_of_some(n.value, first + second) {
      is_product_of_some(n.value, first_finer + second_finer)
    }
  } by {
    share = second_share(n.value, first, second)
    products_split(n.value, first, second)
    product_is_kept(n.value / share, first_finer, first)
    product_is_kept(share, second_finer, second)
    products_join(n.value / share, first_finer, share, second_finer)
  }
}

// Why splitting a part loses nothing.
part of factors

proof fn product_with_item(before: [Nat], item: Nat, after: [Nat]) {
  claim product(before + [item] + after) == product(before + after) * item.value()

  if after.size > 0 {
    shorter = after[..after.size - 1]
    product_with_item(before, item, shorter)
  }
}

// An Int in an `every` has only 64 bits, and this has any number.
pub spec data Whole { value: Int }

pub spec fn keeps_products(finer: [Nat], coarser: [Nat]) -> Bool {
  every n: Whole {
    if is_product_of_some(n.value, coarser) { is_product_of_some(n.value, finer) }
  }
}

proof fn with_last(n: Int, parts: [Nat], last: Nat) {
  claim is_product_of_some(n, parts + [last])
    == (is_product_of_some(n, parts)
      or (divides(last.value(), n) and is_product_of_some(n / last.value(), parts)))
}

proof fn keeps_with_item(finer: [Nat], coarser: [Nat], item: Nat) {
  require keeps_products(finer, coarser), item.value() > 0
  claim keeps_products(finer + [item], coarser + [item])
}

// `after` is `before` with the divisor in it, and the quotient is still to come.
proof fn keeps_after_split(after: [Nat], before: [Nat], divisor: Nat, quotient: Nat, both: Nat) {
  require keeps_products(after, before + [divisor])
  require divisor.value() * quotient.value() == both.value(), both.value() > 0
  claim keeps_products(after + [quotient], before + [both])

  keeps_with_item(after, before + [divisor], quotient)
  prove every n: Whole {
    if is_product_of_some(n.value, before + [both]) {
      is_product_of_some(n.value, before + [divisor] + [quotient])
    }
  } by {
    with_last(n.value, before, both)
    primes.divides_by_each(n.value, quotient.value(), divisor.value())
  }
}

proof fn with_item_anywhere(n: Int, before: [Nat], item: Nat, after: [Nat]) {
  decreases after.size
  claim is_product_of_some(n, before + [item] + after)
    == is_product_of_some(n, before + after + [item])

  if after.last() is some(last) {
    shorter = after[..after.size - 1]
    others = before + shorter
    prove before + [item] + after == before + [item] + shorter + [last]
    prove before + after == others + [last]
    with_last(n, before + [item] + shorter, last)
    with_last(n, others + [last], item)
    with_item_anywhere(n, before, item, shorter)
    if last.value() > 0 { with_item_anywhere(n / last.value(), before, item, shorter) }

    if last.value() > 0 and item.value() > 0 {
      primes.divides_by_each(n, item.value(), last.value())
      primes.divides_by_each(n, last.value(), item.value())
    }
  }
}

proof fn keeps_after_insert(before: [Nat], item: Nat, after: [Nat]) {
  claim keeps_products(before + [item] + after, before + after + [item])

  prove every n: Whole {
    is_product_of_some(n.value, before + [item] + after)
      == is_product_of_some(n.value, before + after + [item])
  } by {
    with_item_anywhere(n.value, before, item, after)
  }
}

spec fn are_inside(finer: [Nat], coarser: [Nat]) -> Bool {
  every part in finer {
    any larger in coarser { divides(part.value(), larger.value()) }
  }
}

proof fn primes_stay_apart(finer: [Nat], coarser: [Nat]) {
  require are_inside(finer, coarser)
  claim every prime: u64 {
    if is_prime(prime) and is_apart(prime, coarser) { is_apart(prime, finer) }
  }
}

proof fn takes_first_of_two(
  n: Int,
  before: [Nat],
  first: Nat,
  middle: [Nat],
  second: Nat,
  after: [Nat],
) {
  require is_product_of_some(n, before), first.value() > 0
  require keeps_products(middle, before + [first]), keeps_products(after, middle + [second])
  claim is_product_of_some(n * first.value(), after)

  both = n * first.value()
  with_last(both, before, first)
}

pub proof fn products_join(a: Int, first: [Nat], b: Int, second: [Nat]) {
  require is_product_of_some(a, first), is_product_of_some(b, second)
  decreases second.size
  claim is_product_of_some(a * b, first + second)

  if second.last() is some(last) {
    others = second[..second.size - 1]
    if is_product_of_some(b, others) {
      products_join(a, first, b, others)
    } else {
      products_join(a, first, b / last.value(), others)
    }
  }
}

pub proof fn part_divides_product(part: Nat, parts: [Nat]) {
  require parts.has(part), part.value() > 0
  claim divides(part.value(), product(parts))

  others = parts[..parts.size - 1]
  if others.has(part) { part_divides_product(part, others) }
}

pub proof fn parts_divide_product(parts: [Nat]) {
  claim every prime: u64 { is_apart(prime, parts) or divides(prime, product(parts)) } by {
    if parts.last() is some(last) {
      others = parts[..parts.size - 1]
      parts_divide_product(others)
    }
  }
}

// Which part of n comes from the second list, if n is a product of some of both.
spec fn second_share(n: Int, first: [Nat], second: [Nat]) -> Int {
  decreases second.size

  last = second.last() else return 1
  others = second[..second.size - 1]
  if is_product_of_some(n, first + others) or last.value() == 0 {
    return second_share(n, first, others)
  }

  second_share(n / last.value(), first, others) * last.value()
}

proof fn products_split(n: Int, first: [Nat], second: [Nat]) {
  require is_product_of_some(n, first + second)
  decreases second.size

  spec share = second_share(n, first, second)
  claim divides(share, n)
    and is_product_of_some(share, second)
    and is_product_of_some(n / share, first)

  if second.last() is some(last) {
    others = second[..second.size - 1]
    prove first + second == first + others + [last]
    with_last(n, first + others, last)
    if is_product_of_some(n, first + others) {
      products_split(n, first, others)
    } else {
      products_split(n / last.value(), first, others)
    }
  }
}

pub proof fn keeps_products_of_both(
  first_finer: [Nat],
  first: [Nat],
  second_finer: [Nat],
  second: [Nat],
) {
  require keeps_products(first_finer, first), keeps_products(second_finer, second)
  claim keeps_products(first_finer + second_finer, first + second)

  prove every n: Whole {
    if is_product_of_some(n.value, first + second) {
      is_product_of_some(n.value, first_finer + second_finer)
    }
  } by {
    share = second_share(n.value, first, second)
    products_split(n.value, first, second)
    products_join(n.value / share, first_finer, share, second_finer)
  }
}

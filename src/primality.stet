// Decides what can honestly be said about whether a number is prime.
part proofs/primality, proofs/lucas

import big { Nat, power }
import ./modular { LongDivision, Modular, less_modulo }
import ./number { Base }
import ./orders
import ./primes { divides, is_prime }
import ./ring { Ring, digit_count_for }
import ./word

pub table Label  | text: Str {
  proved_prime   | "proved prime"
  probably_prime | "probably prime"
  composite      | "composite"
}

// No composite below this bound passes the strong test to all of these bases (Sorenson and Webster,
// "Strong pseudoprimes to twelve prime bases", 2017).
const proving_bases: [u64] = [2, 3, 5, 7, 11, 13, 17, 19, 23, 29, 31, 37, 41]
const proving_bound = Nat.parse_decimal("3317044064679887385961981") else panic("it's a number")

// What's left of a piece of base b tends to pass the strong test to base b, prime or not. So a base
// that's seldom asked about comes first, and then the 2 that the Baillie-PSW test calls for.
const screening_bases: [u64] = [41, 2]

const one = Nat.from_u64(1)

// Stands for base^exponent + 1 if `is_plus`, or else base^exponent - 1.
pub data Multiple { base: Base, exponent: Size, is_plus: Bool }

// How many times 2 divides n, and what's left of it then.
spec fn twos_in(n: Int) -> Int {
  claim result >= 0

  if n > 0 and n % 2 == 0 { twos_in(n / 2) + 1 } else { 0 }
}

spec fn odd_part(n: Int) -> Int {
  claim if n > 0 { result > 0 and result * power(2, twos_in(n)) == n }

  if n > 0 and n % 2 == 0 { odd_part(n / 2) } else { n }
}

// The strong test, as a textbook gives it. With n - 1 = odd * 2^twos, either base^odd is 1, or it
// gets to -1 in fewer than `twos` squarings.
pub spec fn is_strong_probable_prime(n: Int, base: Int) -> Bool {
  opaque

  n > 1
    and (squared(n, base, 0) == 1
      or any times in 0..twos_in(n - 1) { squared(n, base, times) == n - 1 })
}

spec fn squared(n: Int, base: Int, times: Int) -> Int {
  opaque

  require n > 1

  power(base, odd_part(n - 1) * power(2, times)) % n
}

// What the paper asks of a prime below its bound. The numbers are written out again, so that a slip
// in the constants above can't pass.
pub spec fn is_certified(n: Int) -> Bool {
  opaque

  first_primes: [Int] = [2, 3, 5, 7, 11, 13, 17, 19, 23, 29, 31, 37, 41]
  n < published_bound()
    and (first_primes.has(n) or every base in first_primes { is_strong_probable_prime(n, base) })
}

pub spec fn published_bound() -> Int { 3_317_044_064_679 * 1_000_000_000_000 + 887_385_961_981 }

// Below the paper's bound, every number is settled, and no prime is called composite.
pub spec fn is_settled_as(n: Int, label: Label) -> Bool {
  n >= published_bound()
    or (label is :proved_prime and is_certified(n))
    or (label is :composite and not is_prime(n))
}

// Labels n. A long one is tested modulo `multiple`, if it divides that and it's quicker.
pub fn label(n: Nat, multiple: Multiple? = none) -> Label {
  require n.compare(one) > 0

  claim is_settled_as(n.value(), result)

  // Above the paper's bound, only 2^p - 1 is called proved, after the Lucas-Lehmer test.
  claim if n.value() >= published_bound() and result is :proved_prime {
    n.value() == power(2, n.bit_length()) - 1 and passes_lucas_lehmer(n.bit_length()) returned true
  }

  // A probable prime has passed both halves of the Baillie-PSW test.
  claim if result is :probably_prime {
    passes_strong_test(n, 2) returned true and passes_lucas_test_with(n) returned true
  }

  // A number that's called composite has a factor, has failed a test or has no Lucas parameter.
  claim if result is :composite {
    not is_prime(n.value())
      or passes_strong_test(n) returned false
      or lucas_parameter(n) returned none
      or passes_lucas_test_with(n) returned false
      or (n.value() == power(2, n.bit_length()) - 1
        and passes_lucas_lehmer(n.bit_length()) returned false)
  }

  if n.to_u64() is some(small) {
    return if is_prime_word(small) { :proved_prime } else { :composite }
  }

  if proving_bases.first_where(prime => remainder(n, prime) == 0) is some(prime) {
    proof if is_prime(n.value()) { primes.divisor_of_prime(prime, n.value()) }
    return :composite
  }

  if n.compare(proving_bound) < 0 {
    proof if is_prime(n.value()) { primes_pass_every_base(n.value()) }
    return if passes_every_base(n) { :proved_prime } else { :composite }
  }

  if n.add(one) == one.shl(n.bit_length()) {
    return if is_mersenne_prime(n) { :proved_prime } else { :composite }
  }

  passes = if quicker_ring(n, multiple) is some(ring) {
    passes_baillie_psw(n, ring)
  } else {
    passes_baillie_psw(n, LongDivision { modulus: n })
  }

  if passes { :probably_prime } else { :composite }
}

fn passes_every_base(n: Nat) -> Bool {
  proved require n.value() > 2 and n.value() % 2 == 1
  claim result == every base in proving_bases { is_strong_probable_prime(n.value(), base) }

  plain = LongDivision { modulus: n }
  proving_bases.all(base => passes_strong_test(n, base, plain))
}

fn quicker_ring(n: Nat, multiple: Multiple?) -> Ring? {
  // Powers modulo anything else would call a prime composite.
  claim if result is some(ring) { divides(n.value(), ring.modulus.value()) }

  Multiple { base, exponent, is_plus } = try multiple
  if quicker_digit_count(n, base, exponent) is none { return none }
  ring = try Ring.of(base, exponent, is_plus)
  if reduce(ring.modulus, n).is_zero() { ring } else { none }
}

// How many digits the ring has, if there's one that's quicker than long division by n.
fn quicker_digit_count(n: Nat, base: Base, exponent: Size) -> Size? {
  if n.limbs.size < 12 { return none }
  count = try digit_count_for(base, exponent)
  if n.limbs.size * n.limbs.size >= count { count } else { none }
}

// About how many nanoseconds it takes to call n composite, which is a squaring for each bit.
// Proving 2^p - 1 prime takes as long, and any other prime four or five times that.
pub fn time_to_label(n: Nat, multiple: Multiple) -> i128 {
  squaring = if quicker_digit_count(n, multiple.base, multiple.exponent) is some(count) {
    5 * i128(count) / 2
  } else {
    10 * i128(n.limbs.size) * n.limbs.size.isqrt()
  }

  squaring * n.bit_length()
}

// The same tests as for any n below the proving bound, without a long number.
fn is_prime_word(n: u64) -> Bool {
  require n > 1
  claim if is_prime(n) { result }
  claim if result { is_certified(n) }

  if proving_bases.first_where(prime => n % prime == 0) is some(prime) {
    proof if is_prime(n) { primes.divisor_of_prime(prime, n) }
    return n == prime
  }

  proof if is_prime(n) { primes_pass_every_base(n) }
  proving_bases.all(base => word_passes_strong_test(n, base))
}

fn word_passes_strong_test(n: u64, base: u64) -> Bool {
  require n > 1
  claim result == is_strong_probable_prime(n, base)

  var odd = n - 1, twos = 0
  while odd % 2 == 0 {
    invariant odd > 0 and odd_part(odd) == odd_part(n - 1) and twos + twos_in(odd) == twos_in(n - 1)

    (odd, twos) = (odd / 2, twos + 1)
  }

  var x = word.pow_mod(base, odd, n)
  proof unfold squared(n, base, 0)
  if x == 1 { return true }
  for times in 0..twos {
    invariant x == squared(n, base, times) and x < n
    invariant every earlier in 0..times { squared(n, base, earlier) != n - 1 }

    if x == n - 1 { return true }
    proof next_square(n, base, times)
    x = word.mul_mod(x, x, n)
  }

  false
}

// Settles whether an n = 2^bits - 1 above 3 is prime.
fn is_mersenne_prime(n: Nat) -> Bool {
  proved require n.value() > 3 and n.value() == power(2, n.bit_length()) - 1
  claim passes_lucas_lehmer(n.bit_length()) returned result or not (result or is_prime(n.value()))

  bits = n.bit_length()
  factor = word.smallest_factor(bits)
  if factor != bits {
    proof mersenne_has_divisor(bits, factor)
    return false
  }

  if Ring.of(2, bits, is_plus: false) is some(ring) {
    passes_lucas_lehmer(bits, ring)
  } else {
    passes_lucas_lehmer(bits, LongDivision { modulus: n })
  }
}

// The Lucas-Lehmer sequence, which is 4, 14, 194 and so on.
spec fn lucas_lehmer(index: Int) -> Int {
  if index <= 0 { 4 } else { lucas_lehmer(index - 1) * lucas_lehmer(index - 1) - 2 }
}

fn passes_lucas_lehmer(bits: Int, modulo: any Modular) -> Bool {
  spec n = modulo.proved_modulus()
  claim if n > 2 and bits >= 2 { result == divides(n, lucas_lehmer(bits - 2)) }

  var s = modulo.residue(Nat.from_u64(4))
  for step in 2..bits {
    invariant if n > 2 { is_residue(modulo.meaning(s), lucas_lehmer(step - 2), n) }

    modulo.square(edit s, 1, 2)
  }

  modulo.value(s).is_zero()
}

// In these tests, `modulo` works modulo any multiple of n.
fn passes_baillie_psw(n: Nat, modulo: any Modular) -> Bool {
  screening_bases.all(base => passes_strong_test(n, base, modulo)) and passes_lucas_test(n, modulo)
}

// The Miller-Rabin test, which every odd prime that's above the base passes.
fn passes_strong_test(n: Nat, base: u64, modulo: any Modular) -> Bool {
  spec is_exact = n.value() > 2 and n.value() % 2 == 1 and modulo.proved_modulus() == n.value()
  claim if is_exact { result == is_strong_probable_prime(n.value(), base) }

  minus_one = minus(n, one)
  (odd, twos) = split_off_twos(minus_one)

  var x = modulo.residue(one)
  for bit in reverse 0..odd.bit_length() {
    invariant if is_exact {
      modulo.meaning(x) == power(base, odd.value() / power(2, bit)) % n.value()
    }

    proof if is_exact { square_and_multiply(base, odd.value(), bit, n.value()) }
    modulo.square(edit x, if odd.has_bit(bit) { base } else { 1 }, 0)
  }

  var value = reduce(modulo.value(x), n)
  proof if is_exact {
    prove modulo.meaning(x) == squared(n.value(), base, 0) and value.value() == modulo.meaning(x)
    value.equals_by_value(one)
  }

  if value == one { return true }

  // It passes if -1 comes up within twos - 1 squarings. Looking is slow, and after -1 there are
  // only ones, so this skips ahead, and tries a shorter stride if it lands on a 1.
  var left = twos - 1, stride = left
  while value != minus_one {
    spec done = twos - 1 - left

    invariant if is_exact {
      0 <= stride
        and 0 <= left <= twos - 1
        and modulo.meaning(x) == squared(n.value(), base, done)
        and value.value() == modulo.meaning(x)
        and value.value() != 1
        and (every times in 0..done { squared(n.value(), base, times) != n.value() - 1 })
        and (stride > 0 or left == 0 or squared(n.value(), base, done + 1) == 1)
    }

    proof value.equals_by_value(minus_one)
    stride = min(stride, left)
    proof if is_exact { only_ones_follow(n.value(), base, done + 1, twos) }
    if stride == 0 { return false }

    var ahead = copy x
    for times in 0..stride {
      invariant if is_exact {
        modulo.meaning(ahead) == squared(n.value(), base, done + times)
      }

      proof if is_exact { next_square(n.value(), base, done + times) }
      modulo.square(edit ahead, 1, 0)
    }

    landed = reduce(modulo.value(ahead), n)
    proof if is_exact {
      next_square(n.value(), base, done + stride)
      landed.equals_by_value(one)
      no_minus_one_before(n.value(), base, done + stride)
    }

    if landed == one { stride /= 2 } else { (x, value, left) = (ahead, landed, left - stride) }
  }

  true
}

// The Lucas sequence V.
spec fn lucas(p: Int, k: Int) -> Int {
  decreases k

  if k <= 0 { 2 } else if k == 1 { p } else { p * lucas(p, k - 1) - lucas(p, k - 2) }
}

// The extra strong Lucas test, with n + 1 = odd * 2^twos. The companion sequence U is 0 exactly
// where 2 V(k + 1) = p V(k).
spec fn is_lucas_probable_prime(n: Int, p: Int) -> Bool {
  odd = odd_part(n + 1)
  is_u_zero = divides(n, 2 * lucas(p, odd + 1) - p * lucas(p, odd))
  (is_u_zero and (divides(n, lucas(p, odd) - 2) or divides(n, lucas(p, odd) + 2)))
    or any times in 0..twos_in(n + 1) - 1 { divides(n, lucas(p, odd * power(2, times))) }
}

// The extra strong Lucas test with Baillie's parameters, which every odd prime passes.
fn passes_lucas_test(n: Nat, modulo: any Modular) -> Bool {
  p = lucas_parameter(n) else return false
  passes_lucas_test_with(n, u32(p), modulo)
}

fn passes_lucas_test_with(n: Nat, p: u32, modulo: any Modular) -> Bool {
  spec is_exact = n.value() > 2 and 0 < p <= n.value() and modulo.proved_modulus() == n.value()
  claim if is_exact { result == is_lucas_probable_prime(n.value(), p) }

  two = Nat.from_u64(2)
  (odd, twos) = split_off_twos(n.add(one))

  // These are V(k) and V(k + 1), where k is the bits of `odd` that have been read.
  var v = modulo.residue(two), next = modulo.residue(Nat.from_u64(p))

  for bit in reverse 0..odd.bit_length() {
    invariant if is_exact {
      are_neighbors(
        modulo.meaning(v),
        modulo.meaning(next),
        p,
        odd.value() / power(2, bit),
        n.value(),
      )
    }

    proof big.division_by_product(odd.value(), power(2, bit), 2)
    proof if is_exact {
      ladder_step(
        modulo.meaning(v),
        modulo.meaning(next),
        p,
        odd.value() / power(2, bit + 1),
        n.value(),
      )
    }

    if odd.has_bit(bit) {
      modulo.multiply(edit v, next, p)
      modulo.square(edit next, 1, 2)
    } else {
      modulo.multiply(edit next, v, p)
      modulo.square(edit v, 1, 2)
    }
  }

  last = reduce(modulo.value(v), n)
  doubled = reduce(modulo.value(next).mul(two), n)
  is_u_zero = doubled.compare(reduce(last.mul(Nat.from_u64(p)), n)) == 0
  proof if is_exact {
    ladder_ends(modulo.meaning(v), modulo.meaning(next), p, odd.value(), n.value())
  }

  if is_u_zero and (last.compare(two) == 0 or last.add(two).compare(n) == 0) { return true }

  for times in 0..twos - 1 {
    spec k = odd.value() * power(2, times)

    invariant if is_exact {
      is_residue(modulo.meaning(v), lucas(p, k), n.value()) and every earlier in 0..times {
        not divides(n.value(), lucas(p, odd.value() * power(2, earlier)))
      }
    }

    proof if is_exact {
      residue_is(modulo.meaning(v), lucas(p, k), 0, n.value())
      lucas_doubles(p, k)
      product_less(modulo.meaning(v), lucas(p, k), modulo.meaning(v), lucas(p, k), 2, n.value())
    }

    if reduce(modulo.value(v), n).is_zero() { return true }
    modulo.square(edit v, 1, 2)
  }

  false
}

// Returns the first p from 3 on for which p^2 - 4 has the Jacobi symbol -1, or none if n turns out
// to be composite on the way. For a square, there's no such p.
fn lucas_parameter(n: Nat) -> u64? {
  root = n.sqrt()
  if root.mul(root) == n { return none }

  var p: u64 = 3
  loop {
    discriminant = p * p - 4
    symbol = jacobi(discriminant, n)
    if symbol == -1 { return p }
    if symbol == 0 and not reduce(Nat.from_u64(discriminant), n).is_zero() { return none }
    p += 1
  }
}

// For an odd n, the symbol (a/n) depends only on n modulo 4a.
fn jacobi(a: u64, n: Nat) -> Int { word.jacobi(a, remainder(n, 4 * a)) }

// Writes a positive n as odd * 2^twos.
fn split_off_twos(n: Nat) -> (Nat, Int) {
  require not n.is_zero()
  claim result.0.value() == odd_part(n.value()) and result.1 == twos_in(n.value())

  var twos = 0
  while not n.has_bit(twos) {
    spec rest = n.value() / power(2, twos)

    invariant odd_part(rest) == odd_part(n.value()) and twos + twos_in(rest) == twos_in(n.value())

    proof big.division_by_product(n.value(), power(2, twos), 2)
    twos += 1
  }

  (n.shr(twos), twos)
}

fn minus(a: Nat, b: Nat) -> Nat { a.checked_sub(b) else panic("b is at most a") }

fn reduce(x: Nat, n: Nat) -> Nat { (x.div_rem(n) else panic("n is positive")).remainder }

fn remainder(n: Nat, divisor: u64) -> u64 {
  reduce(n, Nat.from_u64(divisor)).to_u64() else panic("it's below the divisor")
}

// Decides what can honestly be said about whether a number is prime.
import big { Nat }
import ./word

pub table Label  | text: Str {
  proved_prime   | "proved prime"
  probably_prime | "probably prime"
  composite      | "composite"
}

// No composite below this bound passes the strong test to all of these bases (Sorenson and Webster,
// "Strong pseudoprimes to twelve prime bases", 2017).
const proving_bases: [u64] = [2, 3, 5, 7, 11, 13, 17, 19, 23, 29, 31, 37, 41]
const proving_bound = Nat.parse_decimal("3317044064679887385961981") else panic("it's a number")

// What's left of a piece of base b tends to pass the strong test to base b, prime or not. So a base
// that's seldom asked about comes first, and then the 2 that the Baillie-PSW test calls for.
const screening_bases: [u64] = [41, 2]

const one = Nat.from_u64(1)

pub fn label(n: Nat) -> Label {
  require n.compare(one) > 0

  if n.to_u64() is some(small) and proving_bases.has(small) { return :proved_prime }
  if proving_bases.any(prime => remainder(n, prime) == 0) { return :composite }

  if n.compare(proving_bound) < 0 {
    is_prime = proving_bases.all(base => passes_strong_test(n, base))
    return if is_prime { :proved_prime } else { :composite }
  }

  if n.count_ones() == n.bit_length() {
    return if is_mersenne_prime(n) { :proved_prime } else { :composite }
  }

  passes = screening_bases.all(base => passes_strong_test(n, base)) and passes_lucas_test(n)
  if passes { :probably_prime } else { :composite }
}

// The Lucas-Lehmer test, which settles whether an n = 2^bits - 1 above 3 is prime. It needs no long
// division, since 2^bits is 1 modulo n.
fn is_mersenne_prime(n: Nat) -> Bool {
  bits = n.bit_length()
  if word.prime_factors(bits) != [bits] { return false }

  minus_two = minus(n, Nat.from_u64(2))
  var s = Nat.from_u64(4)
  for _ in 2..bits {
    s = s.mul(s).add(minus_two)
    while s.bit_length() > bits { s = s.low_bits(bits).add(s.shr(bits)) }
  }

  s.is_zero() or s == n
}

// The Miller-Rabin test, which every odd prime that's above the base passes.
fn passes_strong_test(n: Nat, base: u64) -> Bool {
  minus_one = minus(n, one)
  (odd, twos) = split_off_twos(minus_one)

  // On long numbers this is up to three times as fast as big.pow_mod, whose products are quadratic.
  var x = copy one
  for bit in reverse 0..odd.bit_length() {
    x = x.mul(x)
    if odd.has_bit(bit) { x = x.mul(Nat.from_u64(base)) }
    x = reduce(x, n)
  }

  if x == one { return true }
  for _ in 0..twos {
    if x == minus_one { return true }
    x = reduce(x.mul(x), n)
  }

  false
}

// The extra strong Lucas test with Baillie's parameters, which every odd prime passes. It follows
// the sequence V(0) = 2, V(1) = p, V(k + 1) = p V(k) - V(k - 1), modulo n.
fn passes_lucas_test(n: Nat) -> Bool {
  p = Nat.from_u64(lucas_parameter(n) else return false)
  two = Nat.from_u64(2)
  (odd, twos) = split_off_twos(n.add(one))

  // These are V(k) and V(k + 1), where k is the bits of `odd` that have been read.
  var v = copy two, next = copy p
  for bit in reverse 0..odd.bit_length() {
    between = product_minus(v, next, p, n)
    (v, next) = if odd.has_bit(bit) {
      (between, product_minus(next, next, two, n))
    } else {
      (product_minus(v, v, two, n), between)
    }
  }

  // The companion sequence U is 0 exactly where 2 V(k + 1) = p V(k).
  is_u_zero = reduce(next.mul(two), n) == reduce(v.mul(p), n)
  if is_u_zero and (v == two or v.add(two) == n) { return true }
  for _ in 1..twos {
    if v.is_zero() { return true }
    v = product_minus(v, v, two, n)
  }

  false
}

// Returns the first p from 3 on for which p^2 - 4 has the Jacobi symbol -1, or none if n turns out
// to be composite on the way. For a square, there's no such p.
fn lucas_parameter(n: Nat) -> u64? {
  root = n.sqrt()
  if root.mul(root) == n { return none }

  var p: u64 = 3
  loop {
    discriminant = p * p - 4
    symbol = jacobi(discriminant, n)
    if symbol == -1 { return p }
    if symbol == 0 and not reduce(Nat.from_u64(discriminant), n).is_zero() { return none }
    p += 1
  }
}

// For an odd n, the symbol (a/n) depends only on n modulo 4a.
fn jacobi(a: u64, n: Nat) -> Int { word.jacobi(a, remainder(n, 4 * a)) }

// Writes a positive n as odd * 2^twos.
fn split_off_twos(n: Nat) -> (Nat, Int) {
  twos = n.trailing_zeros() else panic("n is positive")
  (n.shr(twos), twos)
}

// Returns a * b - c modulo n, for a c that's at most n.
fn product_minus(a: Nat, b: Nat, c: Nat, n: Nat) -> Nat { reduce(a.mul(b).add(minus(n, c)), n) }

fn minus(a: Nat, b: Nat) -> Nat { a.checked_sub(b) else panic("b is at most a") }

fn reduce(x: Nat, n: Nat) -> Nat { (x.div_rem(n) else panic("n is positive")).remainder }

fn remainder(n: Nat, divisor: u64) -> u64 {
  reduce(n, Nat.from_u64(divisor)).to_u64() else panic("it's below the divisor")
}

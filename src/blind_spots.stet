// Finds the divisors that elliptic curves can't. Every curve finds tiny primes all together, and
// finds a prime's square along with the prime.
import big { Nat }
import ./plan { primes_in }

// From here on, about half of the first curves tell any two primes apart.
const tiny_bits = 16
const tiny_primes = primes_in(2, 1 << tiny_bits)

// Returns the least tiny prime that divides n.
pub fn tiny_factor(n: Nat) -> Nat? {
  prime = try tiny_primes.first_where(prime => {
    n.div_rem(Nat.from_u64(u64(prime)))?.remainder.is_zero() == true
  })

  Nat.from_u64(u64(prime))
}

// Returns a number of which n is a higher power, if n is one and has no tiny factor.
pub fn exact_root(n: Nat) -> Nat? {
  for degree in primes_in(2, max(n.bit_length() / tiny_bits + 1, 2)) {
    found = root(n, degree)
    if found.pow(degree) == n { return found }
  }

  none
}

// Rounds down. From any guess, a step of Newton's method leads to the root or above, and from above
// it leads down. It's only quick from a close guess.
fn root(n: Nat, degree: Size) -> Nat {
  var x = newton_step(n, degree, guess_root(n, degree))
  loop {
    next = newton_step(n, degree, x)
    if next.compare(x) >= 0 { return x }
    x = next
  }
}

fn guess_root(n: Nat, degree: Size) -> Nat {
  dropped = max(n.bit_length() - 64, 0)
  top = n.shr(dropped).to_u64() else panic("it has 64 bits")
  bits = (F64(top).log2() + F64(dropped)) / F64(degree)
  shift = max(n.bit_length() / degree - 50, 0)
  guess = F64(2).pow(bits - F64(shift)).ceil().to_int() else panic("it's at most 2^51")
  Nat.from_u64(u64(guess)).shl(shift)
}

fn newton_step(n: Nat, degree: Size, x: Nat) -> Nat {
  sum = x.mul(Nat.from_u64(u64(degree - 1))).add(quotient(n, x.pow(degree - 1)))
  quotient(sum, Nat.from_u64(u64(degree)))
}

fn quotient(a: Nat, b: Nat) -> Nat { (a.div_rem(b) else panic("b is positive")).quotient }

import big { Nat }

test "divisors and prime factors are those that trying every number finds" {
  for n in 1..=300 {
    all = List.filled_by(n, i => i + 1).filter(d => n % d == 0)
    expect divisors(n) == all
    expect prime_factors(n) == all.filter(p => all.count(d => p % d == 0) == 2)
  }
}

expect smallest_root(2) == (2, 1)
expect smallest_root(4) == (2, 2)
expect smallest_root(12) == (12, 1)
expect smallest_root(1_000_000) == (10, 6)
expect smallest_root(1 << 63) == (2, 63)
expect smallest_root(u64(3).pow(40)) == (3, 40)
expect smallest_root(u64(0xffff_ffff).pow(2)) == (0xffff_ffff, 2)
expect smallest_root(u64(0xffff_ffff).pow(2) + 1).1 == 1
expect smallest_root(u64.max_value()).1 == 1

test "the Jacobi symbol tells which numbers are squares modulo a prime" {
  prime: u64 = each(3, 5, 7, 11, 13, 17, 97)
  squares = List.filled_by(Int(prime), x => u64(x * x) % prime)
  for a in u64(0)..200 {
    expected = if a % prime == 0 { 0 } else if squares.has(a % prime) { 1 } else { -1 }
    expect jacobi(a, prime) == expected
    expect jacobi(a, 15 * prime) == jacobi(a, 3) * jacobi(a, 5) * expected
  }
}

test "pow_mod agrees with the library's" (base: u64, exponent: u32, modulus: u64) {
  if modulus == 0 { return }
  expected = big.pow_mod(Nat.from_u64(base), Nat.from_u64(exponent), Nat.from_u64(modulus))
  expect expected == Nat.from_u64(pow_mod(base, exponent, modulus))
}

test "an inverse is found just if there is one" (a: u64, modulus: u32) {
  if modulus == 0 { return }
  inverse = inverse_mod(a, modulus)
  expect (inverse is none) == (a.gcd(modulus) > 1)
  if inverse is some(found) { expect mul_mod(found, a, modulus) == 1 % modulus }
}

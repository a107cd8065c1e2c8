// Why the Lucas tests follow their sequences.
part of primality

// Whether x is what's left of a whole number modulo n.
spec fn is_residue(x: Int, whole: Int, n: Int) -> Bool {
  0 <= x < n and big.is_congruent(x, whole, n)
}

proof fn residue_is(x: Int, whole: Int, wanted: Int, n: Int) {
  require is_residue(x, whole, n), 0 <= wanted < n
  claim (x == wanted) == divides(n, whole - wanted)
}

proof fn product_less(x: Int, a: Int, y: Int, b: Int, less: Int, n: Int) {
  require is_residue(x, a, n), is_residue(y, b, n), 0 < less <= n
  claim is_residue(less_modulo(x * y, less, n), a * b - less, n)
}

proof fn lucas_doubles(p: Int, k: Int) {
  require k >= 0
  decreases k

  spec (v, next) = (lucas(p, k), lucas(p, k + 1))
  claim lucas(p, 2 * k) == v * v - 2
  claim lucas(p, 2 * k + 1) == v * next - p
  claim lucas(p, 2 * k + 2) == next * next - 2

  if k > 0 { lucas_doubles(p, k - 1) }
}

spec fn are_neighbors(v: Int, next: Int, p: Int, k: Int, n: Int) -> Bool {
  is_residue(v, lucas(p, k), n) and is_residue(next, lucas(p, k + 1), n)
}

proof fn ladder_step(v: Int, next: Int, p: Int, k: Int, n: Int) {
  require are_neighbors(v, next, p, k, n), k >= 0, 0 < p <= n, n > 2

  spec middle = less_modulo(v * next, p, n)
  claim are_neighbors(less_modulo(v * v, 2, n), middle, p, 2 * k, n)
  claim are_neighbors(middle, less_modulo(next * next, 2, n), p, 2 * k + 1, n)

  lucas_doubles(p, k)
}

proof fn ladder_ends(v: Int, next: Int, p: Int, k: Int, n: Int) {
  require are_neighbors(v, next, p, k, n), p >= 0, n > 2
  claim (v == 2) == divides(n, lucas(p, k) - 2) and (v + 2 == n) == divides(n, lucas(p, k) + 2)
  claim (next * 2 % n == v * p % n) == divides(n, 2 * lucas(p, k + 1) - p * lucas(p, k))

  residue_is(v, lucas(p, k), 2, n)
  residue_is(v, lucas(p, k), n - 2, n)
}

// Lenstra's method of elliptic curves, on eight curves at once.
//
// Modulo each prime of n, a curve's points form a group. If the group's order divides what a point
// is multiplied by, the point gets to infinity there, and its z is then a multiple of the prime.
// Each curve has another order, and so gives another chance.
import big { Integer, Nat }
import ./factors { is_above_one }
import ./montgomery { Modulus, Residues, add, subtract }
import ./plan { Plan }

pub const batch_size = 8

// Tries a numbered batch of curves on an odd n, and returns a divisor between 1 and n if one of
// them shows it.
pub fn find_divisor(n: Nat, plan: Plan, batch: Size) -> Nat? {
  var curves = Curves(n, batch)
  point = curves.multiple_of_start(plan.multiplier)
  curves.proper_divisor(point.z)
}

// Curves of Montgomery's form, B y^2 = x^3 + A x^2 + x. `shape` is (A + 2) / 4, and `start` is the
// x of a point on each. The rest is scratch space.
type Curves {
  modulus: Modulus,
  shape: Residues,
  start: Residues,
  sum: Residues,
  difference: Residues,
  left: Residues,
  right: Residues,
}

// Stands for the point at x / z, and for its negative too.
data Point { x: Residues, z: Residues }

fn Curves.new(n: Nat, batch: Size) -> Curves {
  modulus = Modulus(n)
  chosen = List.filled_by(batch_size, lane => suyama_curve(6 + batch_size * batch + lane, n))
  zeros = modulus.zeros()
  Curves {
    shape: modulus.residues(chosen.map(curve => curve.shape)),
    start: modulus.residues(chosen.map(curve => curve.start)),
    sum: zeros,
    difference: zeros,
    left: zeros,
    right: zeros,
    modulus,
  }
}

data Curve { shape: Nat, start: Nat }

// Suyama's curves have orders that are multiples of 12, which makes them likelier to be smooth.
fn suyama_curve(sigma: Size, n: Nat) -> Curve {
  u = Integer.from_int(sigma * sigma - 5)
  v = Integer.from_int(4 * sigma)
  Curve {
    shape: ratio(v.sub(u).pow(3).mul(u.mul_int(3).add(v)), u.pow(3).mul(v).mul_int(16), n),
    start: ratio(u.pow(3), v.pow(3), n),
  }
}

// Returns top / bottom modulo n. In the rare case that `bottom` shares a factor with n, it returns
// some other number, which just picks another curve.
fn ratio(top: Integer, bottom: Integer, n: Nat) -> Nat {
  // Each remainder of Euclid's algorithm is its multiplier times `bottom`.
  var remainder = n.to_integer(), next = copy bottom
  var multiplier = Integer.from_int(0), next_multiplier = Integer.from_int(1)
  while remainder.div_rem_floor(next) is some(division) {
    (remainder, next) = (next, division.remainder)
    (multiplier, next_multiplier) =
      (next_multiplier, multiplier.sub(division.quotient.mul(next_multiplier)))
  }

  (top.mul(multiplier).div_rem_floor(n.to_integer()) else panic("n is odd")).remainder.magnitude
}

fn Curves.proper_divisor(self, x: Residues) -> Nat? {
  @modulus.common_divisors(x).first_where(found => is_above_one(found) and found != @modulus.value)
}

fn Curves.double(edit self, edit p: Point) {
  add(edit @sum, p.x, p.z)
  subtract(edit @difference, p.x, p.z)
  @modulus.multiply(edit @left, @sum, @sum)
  @modulus.multiply(edit @right, @difference, @difference)
  subtract(edit @difference, @left, @right)
  @modulus.multiply(edit p.z, @shape, @difference)
  @modulus.multiply(edit p.x, @left, @right)
  add(edit @sum, @right, p.z)
  @modulus.multiply(edit p.z, @sum, @difference)
}

// Adds q to p, except that x still has to be multiplied by the z of p - q, and z by its x.
fn Curves.add_unscaled(edit self, edit p: Point, q: Point) {
  subtract(edit @difference, p.x, p.z)
  add(edit @sum, q.x, q.z)
  @modulus.multiply(edit @left, @sum, @difference)
  add(edit @sum, p.x, p.z)
  subtract(edit @difference, q.x, q.z)
  @modulus.multiply(edit @right, @sum, @difference)
  add(edit @sum, @left, @right)
  subtract(edit @difference, @left, @right)
  @modulus.multiply(edit p.x, @sum, @sum)
  @modulus.multiply(edit p.z, @difference, @difference)
}

// Takes two points that differ by the start. Replaces p with 2 p, and q with p + q.
fn Curves.climb(edit self, edit p: Point, edit q: Point) {
  @add_unscaled(edit q, p)
  @modulus.multiply(edit @left, q.z, @start)
  swap(edit q.z, edit @left)
  @double(edit p)
}

fn Curves.multiple_of_start(edit self, multiplier: Nat) -> Point {
  require not multiplier.is_zero()

  // These are the start times k and k + 1, where k is the bits that have been read.
  var low = Point { x: @start, z: @modulus.residues(List.filled(batch_size, Nat.from_u64(1))) }
  var high = copy low
  @double(edit high)
  for bit in reverse 0..multiplier.bit_length() - 1 {
    if multiplier.has_bit(bit) { @climb(edit high, edit low) } else { @climb(edit low, edit high) }
  }

  low
}

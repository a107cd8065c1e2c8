// Lenstra's method of elliptic curves, on eight curves at once.
//
// Modulo each prime of n, a curve's points form a group. If the group's order divides what a point
// is multiplied by, the point gets to infinity there, and its z is then a multiple of the prime.
// Each curve has another order, and so gives another chance.
import big { Integer, Nat }
import ./factors { is_above_one }
import ./montgomery { Modulus, Residues, add, subtract }
import ./plan { Plan, giants_at_once }

pub const batch_size = 8

// Tries a numbered batch of curves on an odd n, and returns a divisor between 1 and n if one of
// them shows it.
pub fn find_divisor(n: Nat, plan: Plan, batch: Size) -> Nat? {
  var curves = Curves(n, batch)
  point = curves.multiple_of_start(plan.multiplier)
  curves.proper_divisor(point.z) else curves.proper_divisor(curves.second_stage(point, plan))
}

// Curves of Montgomery's form, B y^2 = x^3 + A x^2 + x. `shape` is (A + 2) / 4, and `start` is the
// x of a point on each. The rest is scratch space.
type Curves {
  modulus: Modulus,
  shape: Residues,
  start: Residues,
  sum: Residues,
  difference: Residues,
  left: Residues,
  right: Residues,
}

// Stands for the point at x / z, and for its negative too.
data Point { x: Residues, z: Residues }

fn Curves.new(n: Nat, batch: Size) -> Curves {
  modulus = Modulus(n)
  chosen = List.filled_by(batch_size, lane => suyama_curve(6 + batch_size * batch + lane, n))
  zeros = modulus.zeros()
  Curves {
    shape: modulus.residues(chosen.map(curve => curve.shape)),
    start: modulus.residues(chosen.map(curve => curve.start)),
    sum: zeros,
    difference: zeros,
    left: zeros,
    right: zeros,
    modulus,
  }
}

data Curve { shape: Nat, start: Nat }

// Suyama's curves have orders that are multiples of 12, which makes them likelier to be smooth.
fn suyama_curve(sigma: Size, n: Nat) -> Curve {
  u = Integer.from_int(sigma * sigma - 5)
  v = Integer.from_int(4 * sigma)
  Curve {
    shape: ratio(v.sub(u).pow(3).mul(u.mul_int(3).add(v)), u.pow(3).mul(v).mul_int(16), n),
    start: ratio(u.pow(3), v.pow(3), n),
  }
}

// Returns top / bottom modulo n. In the rare case that `bottom` shares a factor with n, it returns
// some other number, which just picks another curve.
fn ratio(top: Integer, bottom: Integer, n: Nat) -> Nat {
  // Each remainder of Euclid's algorithm is its multiplier times `bottom`.
  var remainder = n.to_integer(), next = copy bottom
  var multiplier = Integer.from_int(0), next_multiplier = Integer.from_int(1)
  while remainder.div_rem_floor(next) is some(division) {
    (remainder, next) = (next, division.remainder)
    (multiplier, next_multiplier) =
      (next_multiplier, multiplier.sub(division.quotient.mul(next_multiplier)))
  }

  (top.mul(multiplier).div_rem_floor(n.to_integer()) else panic("n is odd")).remainder.magnitude
}

fn Curves.proper_divisor(self, x: Residues) -> Nat? {
  @modulus.common_divisors(x).first_where(found => is_above_one(found) and found != @modulus.value)
}

fn Curves.double(edit self, edit p: Point) {
  add(edit @sum, p.x, p.z)
  subtract(edit @difference, p.x, p.z)
  @modulus.multiply(edit @left, @sum, @sum)
  @modulus.multiply(edit @right, @difference, @difference)
  subtract(edit @difference, @left, @right)
  @modulus.multiply(edit p.z, @shape, @difference)
  @modulus.multiply(edit p.x, @left, @right)
  add(edit @sum, @right, p.z)
  @modulus.multiply(edit p.z, @sum, @difference)
}

// Adds q to p, except that x still has to be multiplied by the z of p - q, and z by its x.
fn Curves.add_unscaled(edit self, edit p: Point, q: Point) {
  subtract(edit @difference, p.x, p.z)
  add(edit @sum, q.x, q.z)
  @modulus.multiply(edit @left, @sum, @difference)
  add(edit @sum, p.x, p.z)
  subtract(edit @difference, q.x, q.z)
  @modulus.multiply(edit @right, @sum, @difference)
  add(edit @sum, @left, @right)
  subtract(edit @difference, @left, @right)
  @modulus.multiply(edit p.x, @sum, @sum)
  @modulus.multiply(edit p.z, @difference, @difference)
}

// Takes two points that differ by the start. Replaces p with 2 p, and q with p + q.
fn Curves.climb(edit self, edit p: Point, edit q: Point) {
  @add_unscaled(edit q, p)
  @modulus.scale(edit q.z, @start, edit @left)
  @double(edit p)
}

fn Curves.multiple_of_start(edit self, multiplier: Nat) -> Point {
  require not multiplier.is_zero()

  // These are the start times k and k + 1, where k is the bits that have been read.
  var low = Point { x: @start, z: @modulus.ones() }
  var high = copy low
  @double(edit high)
  for bit in reverse 0..multiplier.bit_length() - 1 {
    if multiplier.has_bit(bit) { @climb(edit high, edit low) } else { @climb(edit low, edit high) }
  }

  low
}

// Takes points that are evenly spaced. Replaces `last` with the next one, and `before` with `last`.
fn Curves.advance(edit self, edit before: Point, edit last: Point, step: Point) {
  var next = copy last
  @add_unscaled(edit next, step)
  @modulus.scale(edit next.x, before.z, edit @left)
  @modulus.scale(edit next.z, before.x, edit @left)
  before = replace(edit last, next)
}

// Returns a multiple of each prime modulo which the point's order is one of the plan's larger
// primes. If that order is g + b or g - b, then g times the point has the same x as b times it.
fn Curves.second_stage(edit self, point: Point, plan: Plan) -> Residues {
  (babies, giant_step) = @baby_steps(point, plan)
  var giant = copy giant_step, next_giant = copy giant_step
  @double(edit next_giant)

  var product = @modulus.ones()
  for group in plan.pairs.chunks(giants_at_once) {
    var points = copy babies
    for _ in group {
      points.push(giant)
      @advance(edit giant, edit next_giant, giant_step)
    }

    xs = @with_common_z(points)
    for at, positions in group {
      for position in positions {
        subtract(edit @difference, xs[babies.size + at], xs[position])
        @modulus.scale(edit product, @difference, edit @left)
      }
    }
  }

  product
}

// Returns the point times each baby step, and the point times the giant step.
fn Curves.baby_steps(edit self, point: Point, plan: Plan) -> (List<Point>, Point) {
  var twice = copy point
  @double(edit twice)

  // These start as the point times -1 and 1, and go through its odd multiples.
  var before = copy point, last = copy point
  var babies = List<Point>()
  for step in 1..plan.giant_step / 2 by 2 {
    if plan.baby_steps.get(babies.size) == step { babies.push(last) }
    @advance(edit before, edit last, twice)
  }

  @double(edit last)
  (babies, last)
}

// Returns each point's x times all the other points' z, so that they compare by subtraction alone.
fn Curves.with_common_z(edit self, points: [Point]) -> List<Residues> {
  var xs = points.map(point => point.x)
  var earlier = @modulus.ones(), later = @modulus.ones()
  for at, point in points {
    @modulus.scale(edit xs[at], earlier, edit @left)
    @modulus.scale(edit earlier, point.z, edit @left)
  }

  for at, point in reverse points {
    @modulus.scale(edit xs[at], later, edit @left)
    @modulus.scale(edit later, point.z, edit @left)
  }

  xs
}

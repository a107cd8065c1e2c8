// Arithmetic modulo base^exponent - 1 or + 1, which needs no long division.
//
// A residue's digits each cover a whole number of the exponent's places, as evenly as they can.
// Weights make up for the unevenness, so a product of polynomials wraps around just where the
// modulus does (Crandall and Fagin, "Discrete weighted transforms and large-integer arithmetic").
import big { Integer, Nat }
import ./fourier { Transform }
import ./modular { Modular, Multiplier }
import ./number { Base }
import ./rows { Row, minus, minus_product, plus, plus_product, rounded_product, rounder, times }

// Digits that are smaller than this on average would take too long to carry. One that covers no
// place at all just passes its carry on.
const least_digit_bits = 4.0

// The sizes and weights of eight digits.
data Places { radix: Row, inverse_radix: Row, weight: Row, inverse_weight: Row }

pub type Ring {
  pub readonly modulus: Nat,
  is_plus: Bool,
  transform: Transform,
  places: List<Places>,
  room: F64,
}

// Weighted digits, of either sign. `norm` is the sum of their squares.
pub type Residue { digits: List<Row>, norm: F64 }

// Returns none if the base is too large to be cut into digits, or the exponent is too small.
pub fn Ring.of(base: Base, exponent: Size, is_plus: Bool) -> Ring? {
  claim if result is some(ring) {
    ring.modulus.value() == big.power(base, exponent) + if is_plus { 1 } else { -1 }
  }

  size = (try digit_count_for(base, exponent)) / 8
  modulus = Nat.from_u64(base).pow(exponent).to_integer().add_int(if is_plus { 1 } else { -1 })
  Ring {
    modulus: modulus.magnitude,
    is_plus,
    transform: Transform(size, is_plus),
    places: List.filled_by(size, row => places_of(base, exponent, size, row)),
    room: fourier.largest_norm(size),
  }
}

// Returns the fewest digits that are small enough for a transform.
pub fn digit_count_for(base: Base, exponent: Size) -> Size? {
  var count = 8 * fourier.fewest_rows
  while F64(exponent) * F64(base).log2() >= least_digit_bits * F64(count) {
    if 1.5 * usual_norm(base, exponent, count) <= fourier.largest_norm(count / 8) { return count }
    count *= 2
  }

  none
}

// Digit i of n starts at place exponent * i / n, rounded up, and its weight is the base to the
// power of what that added.
fn places_of(base: Base, exponent: Size, size: Size, row: Size) -> Places {
  count = 8 * size
  var places = Places {
    radix: [0.0; 8],
    inverse_radix: [0.0; 8],
    weight: [0.0; 8],
    inverse_weight: [0.0; 8],
  }

  for lane in 0..8 {
    added = Int((-i128(exponent) * (8 * row + lane)) % count).floor_mod(count)
    radix = F64(base).powi((exponent - added).ceil_div(count))
    places.radix[lane] = radix
    places.inverse_radix[lane] = 1.0 / radix
    places.weight[lane] = F64(base).pow(F64(added) / F64(count))
    places.inverse_weight[lane] = F64(base).pow(-F64(added) / F64(count))
  }

  places
}

// The norm of a residue whose digits are spread evenly on both sides of zero. Their ranges, times
// their weights, are a geometric series in some order, with each term repeated equally often.
fn usual_norm(base: Base, exponent: Size, count: Size) -> F64 {
  (square, repeats) = (F64(base).powi(2), F64(exponent.gcd(count)))
  least = square.pow(F64(exponent) / F64(count)) / 12.0
  repeats * least * (square - 1.0) / (square.pow(repeats / F64(count)) - 1.0)
}

pub fn Ring.digit_count(self) -> Size { 8 * @places.size }

pub Ring is Modular {
  Value = Residue

  // The floats' rounding is out of the prover's reach, so this arithmetic is only tested.
  spec fn proved_modulus(self) -> Int { 0 }
  spec fn meaning(self, _x: Residue) -> Int { 0 }

  fn residue(self, n: Nat) -> Residue { @to_digits(n) }
  fn value(self, x: Residue) -> Nat { @from_digits(x) }

  fn square(self, edit x: Residue, multiplier: Multiplier, less: u32) {
    // No transform is given digits that it might round wrongly.
    claim if (old x).norm > @room { Transform.square never called }

    if x.norm > @room {
      x = @long_product(x, x, multiplier, less)
    } else {
      @transform.square(edit x.digits)
      @settle(edit x, @transform.scale(), multiplier, less)
    }
  }

  fn multiply(self, edit x: Residue, y: Residue, less: u32) {
    claim if (old x).norm > @room or y.norm > @room { Transform.multiply never called }

    if x.norm > @room or y.norm > @room {
      x = @long_product(x, y, 1, less)
    } else {
      @transform.multiply(edit x.digits, y.digits)
      @settle(edit x, @transform.scale(), 1, less)
    }
  }
}

fn Ring.to_digits(self, n: Nat) -> Residue {
  var digits = List.filled(@transform.room(), [0.0; 8])
  var rest = (n.div_rem(@modulus) else panic("the modulus isn't zero")).remainder
  for at in 0..@digit_count() {
    if rest.is_zero() { break }

    // The last digit takes all that's left, which is its whole radix for base^exponent.
    radix = whole(@places[at / 8].radix[at % 8]) + Int(at == @digit_count() - 1)
    division = rest.div_rem(Nat.from_u64(u64(radix))) else panic("a radix isn't zero")
    digit = division.remainder.to_u64() else panic("it's below the radix")
    digits[at / 8][at % 8] = F64(digit) * @places[at / 8].weight[at % 8]
    rest = division.quotient
  }

  var x = Residue { digits, norm: 0.0 }
  @settle(edit x, 1.0, 1, 0)
  x
}

fn Ring.from_digits(self, x: Residue) -> Nat {
  (total, _) = @stretch(x, 0, @digit_count())
  division = total.div_rem_floor(@modulus.to_integer()) else panic("the modulus isn't zero")
  division.remainder.magnitude
}

// Returns the value of the digits in start..end, and the product of their radixes.
fn Ring.stretch(self, x: Residue, start: Size, end: Size) -> (Integer, Integer) {
  if end - start == 1 {
    places = @places[start / 8]
    digit = whole(x.digits[start / 8][start % 8] * places.inverse_weight[start % 8])
    return (Integer.from_int(digit), Integer.from_int(whole(places.radix[start % 8])))
  }

  (low, low_radix) = @stretch(x, start, (start + end) / 2)
  (high, high_radix) = @stretch(x, (start + end) / 2, end)
  (low.add(high.mul(low_radix)), low_radix.mul(high_radix))
}

fn whole(x: F64) -> Int { x.round().to_int() else panic("a digit is below 2^53") }

// This is for the rare residue with so many large digits that a transform might round wrongly.
fn Ring.long_product(self, x: Residue, y: Residue, multiplier: Multiplier, less: u32) -> Residue {
  product = @value(x).mul(@value(y)).mul(Nat.from_u64(multiplier)).add(@modulus)
  @residue(product.to_integer().sub_int(less).magnitude)
}

// Carries until the digits are small enough to multiply. Once is enough for all but short digits.
// Each time takes off at least twice least_digit_bits, and a product may have 40 bits too many.
fn Ring.settle(self, edit x: Residue, scale: F64, multiplier: Multiplier, less: u32) {
  edit digits = x.digits[..@places.size]
  var norm = carry(edit digits, @places, @is_plus, scale, F64(multiplier), F64(less))
  for _ in 0..5 {
    if norm <= @room { break }
    norm = carry(edit digits, @places, @is_plus, 1.0, 1.0, 0.0)
  }

  x.norm = norm
}

// Rounds off weighted digits that are `scale` times too large, multiplies them and takes `less`
// from the lowest. Each then passes a carry to the next, twice over. Returns the new norm.
simd fn carry(
  edit digits: [Row],
  places: [Places],
  is_plus: Bool,
  scale: F64,
  multiplier: F64,
  less: F64,
) -> F64 {
  require digits.size == places.size, digits.size > 0

  scaled_rounder = [rounder * scale; 8]
  factor = [multiplier / scale; 8]

  // What the top digit carries goes around to the lowest.
  var carries = Carries { first: [0.0; 8], second: [0.0; 8] }
  top = digits.size - 1
  _ = carries.pass(unweighted(digits[top], places[top], scaled_rounder, factor), places[top])
  sign = [if is_plus { -1.0 } else { 1.0 }; 8]
  carries.first = minus(times(carries.first, sign), [less; 8])
  carries.second = times(carries.second, sign)

  var norm = [0.0; 8]
  for at in 0..digits.size {
    row = carries.pass(unweighted(digits[at], places[at], scaled_rounder, factor), places[at])
    weighted = times(row, places[at].weight)
    digits[at] = weighted
    norm = plus_product(norm, weighted, weighted)
  }

  norm.sum()
}

inline fn unweighted(row: Row, places: Places, scaled_rounder: Row, factor: Row) -> Row {
  times(minus(plus_product(scaled_rounder, row, places.inverse_weight), scaled_rounder), factor)
}

// What the row before carried, the first and the second time.
data Carries { first: Row, second: Row }

inline fn Carries.pass(edit self, row: Row, places: Places) -> Row {
  carried(carried(row, places, edit @first), places, edit @second)
}

// With a radix of 1, the quotient may pass 2^51. It's whole already, so it stays so, and what's
// kept makes up for any rounding.
inline fn carried(row: Row, places: Places, edit before: Row) -> Row {
  out = rounded_product(row, places.inverse_radix)
  moved = [before[7], out[0], out[1], out[2], out[3], out[4], out[5], out[6]]
  before = out
  plus(minus_product(row, out, places.radix), moved)
}

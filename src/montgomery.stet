// Arithmetic modulo an odd number n, on eight residues at once, with one in each lane.
//
// A residue is kept as whole floats of either sign, which are its digits. With R as the radix to
// the power of their count, x stands for x / R, so a product needs no division (Montgomery,
// "Modular multiplication without trial division").
import big { Integer, Nat }
import big/limbs
import ./rows { Row, minus, plus, plus_product, rounder, times }

// A row for each digit, with the lowest first. They're *carried* if each is within half the radix
// of zero, and the whole is within n of it.
pub type Residues = List<Row>

pub type Modulus {
  pub readonly value: Nat,
  digit_bits: Size,
  radix: F64,
  digits: Residues,
  inverse: F64,  // -1 / n modulo the radix, within half the radix of zero
}

pub fn Modulus.new(n: Nat) -> Modulus {
  require n.is_odd()

  (count, digit_bits) = layout(n.bit_length())
  inverse = Nat.from_u64(limbs.montgomery_inverse(n.limbs[0]))
  Modulus {
    value: n,
    digit_bits,
    radix: F64(1 << digit_bits),
    digits: digits_of(copy n, count, digit_bits).map(digit => [digit; 8]),
    inverse: digits_of(inverse, 1, digit_bits)[0],
  }
}

// Returns how many digits a residue has, and their bits, for an n of this many bits.
fn layout(bits: Size) -> (Size, Size) {
  // R is over 16 n, which keeps a product within n of zero, and the sums in `multiply` are exact.
  claim result.0 * result.1 >= bits + 4 and result.0 * (1 << result.1) <= 3 << 49

  for digit_bits in reverse 1..50 {
    count = (bits + 4).ceil_div(digit_bits)
    if count <= (3 << 49) >> digit_bits { return (count, digit_bits) }
  }

  panic("no number is that long")
}

// Returns the lowest digits of n, each within half the radix of zero.
fn digits_of(take n: Nat, count: Size, bits: Size) -> List<F64> {
  var digits = List<F64>(), carry = 0
  for _ in 0..count {
    digit = Int(n.low_bits(bits).to_u64() else panic("it fits in a word")) + carry
    carry = Int(2 * digit >= 1 << bits)
    digits.push(F64(digit - (carry << bits)))
    n = n.shr(bits)
  }

  digits
}

pub fn Modulus.zeros(self) -> Residues { List.filled(@digits.size, [0.0; 8]) }

pub fn Modulus.ones(self) -> Residues { @residues(List.filled(8, Nat.from_u64(1))) }

// Returns carried residues that stand for these eight numbers.
pub fn Modulus.residues(self, numbers: [Nat]) -> Residues {
  require numbers.size == 8

  var out = @zeros()
  for lane, number in numbers {
    scaled = number.shl(out.size * @digit_bits).div_rem(@value) else panic("n is odd")
    for at, digit in digits_of(scaled.remainder, out.size, @digit_bits) { out[at][lane] = digit }
  }

  out
}

// Returns each lane's greatest common divisor with n.
pub fn Modulus.common_divisors(self, x: Residues) -> List<Nat> {
  List.filled_by(8, lane => @whole(x, lane).magnitude.gcd(@value))
}

fn Modulus.whole(self, x: Residues, lane: Size) -> Integer {
  var total = Integer.from_int(0)
  for row in reverse x {
    total = total.shl(@digit_bits).add_int(row[lane].to_int() else panic("a digit is below 2^53"))
  }

  total
}

// Sums and differences aren't carried, so they can only be multiplied.
pub simd fn add(edit out: [Row], a: [Row], b: [Row]) {
  require a.size == out.size, b.size == out.size

  for at in 0..out.size { out[at] = plus(a[at], b[at]) }
}

pub simd fn subtract(edit out: [Row], a: [Row], b: [Row]) {
  require a.size == out.size, b.size == out.size

  for at in 0..out.size { out[at] = minus(a[at], b[at]) }
}

// Multiplies x in place.
pub fn Modulus.scale(self, edit x: Residues, factor: [Row], edit scratch: Residues) {
  @multiply(edit scratch, x, factor)
  swap(edit x, edit scratch)
}

// Each of a and b is carried, or is the sum or difference of two that are. The product is carried.
//
// It's (a b + q n) / R, where q is chosen a digit at a time so that the low columns come to zero.
// Each digit of q waits in `out` until the columns are done with it.
//
// With c digits and radix r, the layout keeps c r within 3 * 2^49. So the products in a column of
// a b come to at most c r^2, which is below the 2^51 r that a Column holds. A column's low part is
// at most c r, and its carry about 1.25 c r. That's below 2^52 together, so it's exact, and its
// product with the inverse fits in a Column too.
pub simd fn Modulus.multiply(self, edit out: [Row], a: [Row], b: [Row]) {
  require out.size == @digits.size, a.size == out.size, b.size == out.size

  n = @digits[..]
  empty = Column { high: [rounder * @radix; 8], low: [0.0; 8] }
  scale = [1.0 / @radix; 8]

  var carry = [0.0; 8]
  for k in 0..out.size {
    var ab = Column { ..empty, low: carry }, qn = copy empty
    ab.add(a[k], b[0])
    for i in 0..k {
      ab.add(a[i], b[k - i])
      qn.add(out[i], n[k - i])
    }

    low = plus(ab.low, qn.low)
    q = empty.low_digit(low, [@inverse; 8])
    out[k] = q
    high = plus(minus(ab.high, empty.high), minus(qn.high, empty.high))
    carry = plus_product(times(high, scale), plus_product(low, q, n[0]), scale)
  }

  for k in 0..out.size {
    var ab = copy empty, qn = copy empty
    for i in k + 1..out.size {
      ab.add(a[i], b[out.size + k - i])
      qn.add(out[i], n[out.size + k - i])
    }

    low = plus(plus(ab.low, qn.low), carry)
    excess = minus(plus(low, empty.high), empty.high)
    out[k] = minus(low, excess)
    high = plus(minus(ab.high, empty.high), minus(qn.high, empty.high))
    carry = times(plus(high, excess), scale)
  }
}

// An exact sum of products. `high` starts so large that it rounds each to a multiple of the radix,
// and `low` collects what was rounded off.
data Column { high: Row, low: Row }

inline fn Column.add(edit self, a: Row, b: Row) {
  high = plus_product(@high, a, b)
  @low = plus(@low, plus_product(minus(@high, high), a, b))
  @high = high
}

// Returns a * b modulo the radix, within half the radix of zero.
inline fn Column.low_digit(self, a: Row, b: Row) -> Row {
  plus_product(minus(@high, plus_product(@high, a, b)), a, b)
}

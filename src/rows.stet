// Arithmetic on eight floats at once. In a simd function, each step here is one instruction.

pub type Row = [F64; 8]

// Adding this and taking it away again rounds a float below 2^51 to a whole number.
pub const rounder = F64(3 << 51)

pub inline fn plus(a: Row, b: Row) -> Row {
  var out = [0.0; 8]
  for lane in 0..8 { out[lane] = a[lane] + b[lane] }
  out
}

pub inline fn minus(a: Row, b: Row) -> Row {
  var out = [0.0; 8]
  for lane in 0..8 { out[lane] = a[lane] - b[lane] }
  out
}

pub inline fn times(a: Row, b: Row) -> Row {
  var out = [0.0; 8]
  for lane in 0..8 { out[lane] = a[lane] * b[lane] }
  out
}

// Returns c + a * b, rounded just once.
pub inline fn plus_product(c: Row, a: Row, b: Row) -> Row {
  var out = [0.0; 8]
  for lane in 0..8 { out[lane] = a[lane].mul_add(b[lane], c[lane]) }
  out
}

// Returns c - a * b, rounded just once.
pub inline fn minus_product(c: Row, a: Row, b: Row) -> Row {
  var out = [0.0; 8]
  for lane in 0..8 { out[lane] = (-a[lane]).mul_add(b[lane], c[lane]) }
  out
}

// Returns the whole number that's nearest to a * b, which has to be below 2^51.
pub inline fn rounded_product(a: Row, b: Row) -> Row {
  minus(plus_product([rounder; 8], a, b), [rounder; 8])
}

// A complex number in each lane.
pub data Complex { re: Row, im: Row }

pub const zero = Complex { re: [0.0; 8], im: [0.0; 8] }

// Returns one lane's number, in every lane.
pub inline fn Complex.spread(self, lane: Int) -> Complex {
  Complex { re: [@re[lane]; 8], im: [@im[lane]; 8] }
}

pub inline fn Complex.plus(self, other: Complex) -> Complex {
  Complex { re: plus(@re, other.re), im: plus(@im, other.im) }
}

pub inline fn Complex.minus(self, other: Complex) -> Complex {
  Complex { re: minus(@re, other.re), im: minus(@im, other.im) }
}

// Adds i times the other.
pub inline fn Complex.plus_i(self, other: Complex) -> Complex {
  Complex { re: minus(@re, other.im), im: plus(@im, other.re) }
}

pub inline fn Complex.minus_i(self, other: Complex) -> Complex {
  Complex { re: plus(@re, other.im), im: minus(@im, other.re) }
}

// Adds the other times 1, -1, i or -i, as `turn` goes from 0 to 3.
pub inline fn Complex.plus_turned(self, other: Complex, turn: Int) -> Complex {
  match turn {
    0 => @plus(other)
    1 => @minus(other)
    2 => @plus_i(other)
    else => @minus_i(other)
  }
}

pub inline fn Complex.times(self, other: Complex) -> Complex {
  Complex {
    re: minus_product(times(@re, other.re), @im, other.im),
    im: plus_product(times(@re, other.im), @im, other.re),
  }
}

// Divides by a root of 1, which is to multiply by its conjugate.
pub inline fn Complex.over(self, root: Complex) -> Complex {
  Complex {
    re: plus_product(times(@re, root.re), @im, root.im),
    im: minus_product(times(@im, root.re), @re, root.im),
  }
}

// Multiplies polynomials modulo x^n - 1 or x^n + 1, by a fast Fourier transform in floats.
//
// The transform walks down a tree of remainders. Node k stands for x^m - root(k)^2, and splits into
// nodes 2k and 2k + 1, which are x^(m/2) - root(k) and x^(m/2) + root(k). So node 0 is x^m - 1, and
// node 2 is x^m - i. The walk stops at remainders with two coefficients, which are multiplied
// directly.
import math { pi }
import ./rows { Complex, Row, minus, plus, times, zero }

// The fewest rows that a polynomial can have.
pub const fewest_rows = 16

// A complex polynomial at a node of the tree. It has `size` rows of real parts from `start` on, and
// then as many of imaginary parts. Those are also the low and high halves of a real polynomial
// modulo x^2m + 1, so that one is already at node 2.
data Block { start: Size, size: Size, node: Size }

fn Block.end(self) -> Size { @start + 2 * @size }

// The first three powers of root(2k), which split node k in four.
data Twiddles { first: Complex, second: Complex, third: Complex }

pub type Transform {
  pub readonly rows: Size,
  is_plus: Bool,  // This is true for x^n + 1.
  blocks: List<Block>,
  twiddles: List<Twiddles>,  // Node k is in lane k % 8 of item k / 8.
}

pub fn Transform.new(rows: Size, is_plus: Bool) -> Transform {
  require rows >= fewest_rows, rows.is_power_of_two()

  nodes = if is_plus { 3 * rows / 2 } else { max(3 * rows / 4, fewest_rows) }
  twiddles = List.filled_by(nodes / 8, group => Twiddles {
    first: root_powers(group, 1),
    second: root_powers(group, 2),
    third: root_powers(group, 3),
  })

  blocks = if is_plus { [Block { start: 0, size: rows / 2, node: 2 }] } else { minus_blocks(rows) }
  Transform { rows, is_plus, blocks, twiddles }
}

// x^n - 1 is (x^(n/2) + 1)(x^(n/4) + 1) and so on. The short x^m - 1 that's left at the end is
// given imaginary parts of zero.
fn minus_blocks(rows: Size) -> List<Block> {
  var blocks = List<Block>(), left = rows
  while left > fewest_rows {
    blocks.push(Block { start: rows - left, size: left / 4, node: 2 })
    left /= 2
  }

  blocks + [Block { start: rows - left, size: left, node: 0 }]
}

// Returns root(2k)^power for eight nodes k. The angle of root(k), in half turns, is the fraction
// whose bits are those of k in reverse.
fn root_powers(group: Size, power: Int) -> Complex {
  var roots = copy zero
  for lane in 0..8 {
    quarter_turns = F64(u64(8 * group + lane).reverse_bits()).ldexp(-64) * F64(power)

    // A small angle has a small error, which largest_norm relies on.
    whole = quarter_turns.round()
    angle = (quarter_turns - whole) * (pi / 2.0)
    var re = angle.cos(), im = angle.sin()
    turns = whole.to_int() else panic("it's at most 3")
    for _ in 0..turns { (re, im) = (-im, re) }
    (roots.re[lane], roots.im[lane]) = (re, im)
  }

  roots
}

// The number of rows that the transform works in. Those after the polynomial's own are scratch.
pub fn Transform.room(self) -> Size {
  if @is_plus { @rows } else { @rows + fewest_rows }
}

// A product comes out multiplied by this power of two.
pub fn Transform.scale(self) -> F64 { F64(2 * @rows) }

// If the squares of each polynomial's coefficients add up to at most this, then every coefficient
// of their product is off by less than 1/2, whatever the rounding.
//
// This follows Percival, "Rapid multiplication modulo the sum and difference of highly composite
// numbers", 2003. In units of 2^-53 times that sum, a pass over two levels adds an error of 6.5:
// 2.5 from its roots, 2 from multiplying by them and 2 from its sums. There are three transforms of
// at most log2(n) - 1 levels, and the products between them add 7.5. That leaves 6 for a caller who
// scales the coefficients on their way in and out.
pub fn largest_norm(rows: Size) -> F64 { F64(1 << 52) / (10.0 * F64(8 * rows).log2() + 5.0) }

// Replaces x with its square, times scale().
pub fn Transform.square(self, edit x: [Row]) {
  require x.size == @room()

  @split(edit x)
  for block in @blocks {
    square_leaves(edit x[block.start..block.end()], block.node, @twiddles)
  }

  @join(edit x)
}

// Replaces x with its product with y, times scale().
pub fn Transform.multiply(self, edit x: [Row], take y: List<Row>) {
  require x.size == @room(), y.size == @room()

  @split(edit x)
  @split(edit y)
  for block in @blocks {
    (start, end) = (block.start, block.end())
    multiply_leaves(edit x[start..end], y[start..end], block.node, @twiddles)
  }

  @join(edit x)
}

// Takes remainders until each fills one complex row. Those are the leaves.
fn Transform.split(self, edit x: [Row]) {
  for block in @blocks {
    if not @is_plus {
      if block.node == 0 {
        x[@rows..].fill([0.0; 8])
      } else {
        split_real(edit x[block.start..@rows])
      }
    }

    split_block(edit x[block.start..block.end()], block.node, @twiddles)
  }
}

fn Transform.join(self, edit x: [Row]) {
  for block in reverse @blocks {
    join_block(edit x[block.start..block.end()], block.node, @twiddles)
    if not @is_plus {
      if block.node == 0 {
        halve(edit x[block.start..@rows])  // It went through one more level than the others.
      } else {
        join_real(edit x[block.start..@rows])
      }
    }
  }
}

// Splits x^2m - 1 into x^m + 1, and then x^m - 1.
simd fn split_real(edit x: [Row]) {
  half = x.size / 2
  for at in 0..half {
    (low, high) = (x[at], x[half + at])
    x[at] = minus(low, high)
    x[half + at] = plus(low, high)
  }
}

simd fn join_real(edit x: [Row]) {
  half = x.size / 2
  for at in 0..half {
    (difference, sum) = (x[at], x[half + at])
    x[at] = plus(sum, difference)
    x[half + at] = minus(sum, difference)
  }
}

simd fn halve(edit x: [Row]) {
  for edit row in x { row = times(row, [0.5; 8]) }
}

// Splits a block in four at each pass, after splitting it in two if it has an odd number of levels.
simd fn split_block(edit x: [Row], node: Size, twiddles: [Twiddles]) {
  size = x.size / 2
  var nodes = 1
  if size.trailing_zeros() % 2 == 1 {
    root = twiddles_of(twiddles, node).second
    for at in 0..size / 2 {
      (low, high) = (load(x, at), load(x, at + size / 2).times(root))
      store(edit x, at, low.plus(high))
      store(edit x, at + size / 2, low.minus(high))
    }

    nodes = 2
  }

  while nodes < size {
    quarter = size / nodes / 4
    for index in 0..nodes {
      roots = twiddles_of(twiddles, node * nodes + index)
      for at in 4 * quarter * index..4 * quarter * index + quarter {
        store_four(edit x, at, quarter, split_in_four(load_four(x, at, quarter), roots))
      }
    }

    nodes *= 4
  }
}

simd fn join_block(edit x: [Row], node: Size, twiddles: [Twiddles]) {
  size = x.size / 2
  var nodes = size, quarter = 1
  while nodes >= 4 {
    nodes /= 4
    for index in 0..nodes {
      roots = twiddles_of(twiddles, node * nodes + index)
      for at in 4 * quarter * index..4 * quarter * index + quarter {
        store_four(edit x, at, quarter, join_four(load_four(x, at, quarter), roots))
      }
    }

    quarter *= 4
  }

  if nodes == 2 {
    root = twiddles_of(twiddles, node).second
    for at in 0..size / 2 {
      (low, high) = (load(x, at), load(x, at + size / 2))
      store(edit x, at, low.plus(high))
      store(edit x, at + size / 2, low.minus(high).over(root))
    }
  }
}

simd fn square_leaves(edit x: [Row], node: Size, twiddles: [Twiddles]) {
  groups = x.size / 16
  for group in 0..groups {
    roots = twiddles[node * groups + group]
    var pairs = split_leaves(x, 8 * group, roots)
    for at in 0..4 {
      (even, odd) = (pairs.even[at], pairs.odd[at])
      pairs.even[at] = even.times(even).plus_turned(odd.times(odd).times(roots.first), at)
      pairs.odd[at] = even.plus(even).times(odd)
    }

    join_leaves(edit x, 8 * group, pairs, roots)
  }
}

simd fn multiply_leaves(edit x: [Row], y: [Row], node: Size, twiddles: [Twiddles]) {
  groups = x.size / 16
  for group in 0..groups {
    roots = twiddles[node * groups + group]
    var pairs = split_leaves(x, 8 * group, roots)
    others = split_leaves(y, 8 * group, roots)
    for at in 0..4 {
      (even, odd) = (pairs.even[at], pairs.odd[at])
      wrapped = odd.times(others.odd[at]).times(roots.first)
      pairs.even[at] = even.times(others.even[at]).plus_turned(wrapped, at)
      pairs.odd[at] = even.times(others.odd[at]).plus(odd.times(others.even[at]))
    }

    join_leaves(edit x, 8 * group, pairs, roots)
  }
}

// The four remainders of each of eight leaves, with a leaf in each lane. Each is even + odd * x.
data Pairs { even: [Complex; 4], odd: [Complex; 4] }

inline fn split_leaves(x: [Row], at: Size, roots: Twiddles) -> Pairs {
  var re = [[0.0; 8]; 8], im = [[0.0; 8]; 8]
  for row in 0..8 { (re[row], im[row]) = (x[at + row], x[x.size / 2 + at + row]) }
  (re, im) = (transposed(re), transposed(im))

  var even = [zero; 4], odd = [zero; 4]
  for row in 0..4 {
    even[row] = Complex { re: re[2 * row], im: im[2 * row] }
    odd[row] = Complex { re: re[2 * row + 1], im: im[2 * row + 1] }
  }

  Pairs { even: split_in_four(even, roots), odd: split_in_four(odd, roots) }
}

inline fn join_leaves(edit x: [Row], at: Size, pairs: Pairs, roots: Twiddles) {
  (even, odd) = (join_four(pairs.even, roots), join_four(pairs.odd, roots))
  var re = [[0.0; 8]; 8], im = [[0.0; 8]; 8]
  for row in 0..4 {
    (re[2 * row], im[2 * row]) = (even[row].re, even[row].im)
    (re[2 * row + 1], im[2 * row + 1]) = (odd[row].re, odd[row].im)
  }

  (re, im) = (transposed(re), transposed(im))
  for row in 0..8 {
    store(edit x, at + row, Complex { re: re[row], im: im[row] })
  }
}

// Dealing the lanes of each two rows out in turn, three times over, swaps rows and lanes.
inline fn transposed(rows: [Row; 8]) -> [Row; 8] { dealt(dealt(dealt(rows))) }

inline fn dealt(rows: [Row; 8]) -> [Row; 8] {
  var out = [[0.0; 8]; 8]
  for row in 0..4 {
    (a, b) = (rows[2 * row], rows[2 * row + 1])
    out[row] = [a[0], a[2], a[4], a[6], b[0], b[2], b[4], b[6]]
    out[row + 4] = [a[1], a[3], a[5], a[7], b[1], b[3], b[5], b[7]]
  }

  out
}

// Evaluates a cubic at w, -w, iw and -iw, where w is the first of the roots.
inline fn split_in_four(parts: [Complex; 4], roots: Twiddles) -> [Complex; 4] {
  (first, second) = (parts[1].times(roots.first), parts[2].times(roots.second))
  third = parts[3].times(roots.third)
  (even_sum, even_difference) = (parts[0].plus(second), parts[0].minus(second))
  (odd_sum, odd_difference) = (first.plus(third), first.minus(third))
  [
    even_sum.plus(odd_sum),
    even_sum.minus(odd_sum),
    even_difference.plus_i(odd_difference),
    even_difference.minus_i(odd_difference),
  ]
}

// Undoes split_in_four, apart from a factor of 4.
inline fn join_four(values: [Complex; 4], roots: Twiddles) -> [Complex; 4] {
  (even_sum, odd_sum) = (values[0].plus(values[1]), values[0].minus(values[1]))
  (even_difference, turned) = (values[2].plus(values[3]), values[2].minus(values[3]))
  [
    even_sum.plus(even_difference),
    odd_sum.minus_i(turned).over(roots.first),
    even_sum.minus(even_difference).over(roots.second),
    odd_sum.plus_i(turned).over(roots.third),
  ]
}

// Returns one node's roots, in every lane.
inline fn twiddles_of(twiddles: [Twiddles], node: Size) -> Twiddles {
  group = twiddles[node / 8]
  Twiddles {
    first: group.first.spread(node % 8),
    second: group.second.spread(node % 8),
    third: group.third.spread(node % 8),
  }
}

inline fn load(block: [Row], at: Size) -> Complex {
  Complex { re: block[at], im: block[block.size / 2 + at] }
}

inline fn store(edit block: [Row], at: Size, value: Complex) {
  (block[at], block[block.size / 2 + at]) = (value.re, value.im)
}

inline fn load_four(block: [Row], at: Size, stride: Size) -> [Complex; 4] {
  var values = [zero; 4]
  for index in 0..4 { values[index] = load(block, at + index * stride) }
  values
}

inline fn store_four(edit block: [Row], at: Size, stride: Size, values: [Complex; 4]) {
  for index in 0..4 { store(edit block, at + index * stride, values[index]) }
}

import random

// The plain product, in whole numbers.
fn plain_product(a: [Int], b: [Int], is_plus: Bool) -> List<Int> {
  var product = List.filled(a.size, 0)
  for i, x in a {
    for j, y in b {
      product[(i + j) % a.size] += if is_plus and i + j >= a.size { -x * y } else { x * y }
    }
  }

  product
}

fn in_rows(transform: Transform, coefficients: [Int]) -> List<Row> {
  var x = List.filled(transform.room(), [7.0; 8])  // What the scratch rows hold mustn't matter.
  for at, coefficient in coefficients { x[at / 8][at % 8] = F64(coefficient) }
  x
}

fn is_near(transform: Transform, x: [Row], exact: [Int]) -> Bool {
  errors = List.filled_by(exact.size, at => x[at / 8][at % 8] / transform.scale() - F64(exact[at]))
  errors.all(error => error.abs() < 0.05)
}

test "products are well within 1/2 of the plain ones, even at the largest norm" {
  (size, is_plus) = (each(16, 32, 64), each(false, true))
  transform = Transform(size, is_plus)
  largest = (largest_norm(size) / F64(8 * size)).sqrt().to_int() else panic("it's finite")
  var rng = random.new(1)
  mixed = List.filled_by(8 * size, _ => rng.below(2 * largest + 1) - largest)
  level = List.filled(8 * size, largest)

  for a in [mixed, level] {
    var x = in_rows(transform, a)
    transform.square(edit x)
    expect is_near(transform, x, plain_product(a, a, is_plus))
  }

  var x = in_rows(transform, mixed)
  transform.multiply(edit x, in_rows(transform, level))
  expect is_near(transform, x, plain_product(mixed, level, is_plus))
}

// One coefficient of the plain square.
fn plain_coefficient(a: [Int], at: Size, is_plus: Bool) -> Int {
  var total = 0
  for i, x in a {
    total += x
      * if i <= at { a[at - i] } else if is_plus { -a[a.size + at - i] } else { a[a.size + at - i] }
  }

  total
}

// These put all their weight on a few of the transform's values, which is where rounding is worst.
type Shape = level | alternating | wave | spike

test "so they are for long transforms, and the shapes that round worst" {
  set_time_limit(120s)
  (size, is_plus, shape) = (each(128, 256, 1024, 2048), each(false, true), each(Shape.all))
  count = 8 * size
  height = (largest_norm(size) / F64(count)).sqrt()
  a = List.filled_by(count, at => whole_part(match shape {
    :level => height
    :alternating => if at % 2 == 0 { height } else { -height }
    :wave =>
      1.41 * height * (F64(at) * pi * (if is_plus { 1235.0 } else { 1234.0 }) / F64(count)).cos()
    :spike => if at == count / 3 { largest_norm(size).sqrt() } else { 0.0 }
  }))

  transform = Transform(size, is_plus)
  var x = in_rows(transform, a)
  transform.square(edit x)
  found = List.filled_by(count, at => x[at / 8][at % 8] / transform.scale())

  // They're all near whole numbers, and a sample shows that those are the right ones.
  expect found.all(coefficient => (coefficient - coefficient.round()).abs() < 0.05)
  for at in 0..count by count / 16 + 1 {
    expect found[at].round() == F64(plain_coefficient(a, at, is_plus))
  }
}

fn whole_part(x: F64) -> Int { x.to_int() else panic("it's small") }

import random

// The plain product, in whole numbers.
fn plain_product(a: [Int], b: [Int], is_plus: Bool) -> List<Int> {
  var product = List.filled(a.size, 0)
  for i, x in a {
    for j, y in b {
      product[(i + j) % a.size] += if is_plus and i + j >= a.size { -x * y } else { x * y }
    }
  }

  product
}

fn in_rows(transform: Transform, coefficients: [Int]) -> List<Row> {
  var x = List.filled(transform.room(), [7.0; 8])  // What the scratch rows hold mustn't matter.
  for at, coefficient in coefficients { x[at / 8][at % 8] = F64(coefficient) }
  x
}

fn is_near(transform: Transform, x: [Row], exact: [Int]) -> Bool {
  errors = List.filled_by(exact.size, at => x[at / 8][at % 8] / transform.scale() - F64(exact[at]))
  errors.all(error => error.abs() < 0.05)
}

test "products are well within 1/2 of the plain ones, even at the largest norm" {
  (size, is_plus) = (each(16, 32, 64), each(false, true))
  transform = Transform(size, is_plus)
  largest = (largest_norm(size) / F64(8 * size)).sqrt().to_int() else panic("it's finite")
  var rng = random.new(1)
  mixed = List.filled_by(8 * size, _ => rng.below(2 * largest + 1) - largest)
  level = List.filled(8 * size, largest)

  for a in [mixed, level] {
    var x = in_rows(transform, a)
    transform.square(edit x)
    expect is_near(transform, x, plain_product(a, a, is_plus))
  }

  var x = in_rows(transform, mixed)
  transform.multiply(edit x, in_rows(transform, level))
  expect is_near(transform, x, plain_product(mixed, level, is_plus))
}

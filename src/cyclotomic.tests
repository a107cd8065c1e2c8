import ./number { Form }

fn names(base: Base, exponent: Int, form: Form) -> Text {
  pieces(Number { base, exponent, form }).map(piece => piece.name()).join(" ")
}

expect names(10, 6, :minus_one) == "Φ1(10) Φ2(10) Φ3(10) Φ6(10)"
expect names(10, 6, :plus_one) == "Φ4(10) Φ12(10)"
expect names(10, 6, :repunit) == "Φ2(10) Φ3(10) Φ6(10)"
expect names(10, 1, :repunit) == ""
expect names(8, 2, :minus_one) == "Φ1(2) Φ2(2) Φ3(2) Φ6(2)"
expect names(8, 2, :repunit) == "Φ2(2) Φ6(2)"

expect Piece { base: 2, order: 1 }.value().decimal() == "1"
expect Piece { base: 10, order: 12 }.value().decimal() == "9901"
expect Piece { base: 2, order: 105 }.value().decimal() == "473474689919911"

type SmallExponent = Int where 1 <= it <= 60

test "the pieces multiply back to the number" (base: Base, exponent: SmallExponent, form: Form) {
  number = Number { base, exponent, form }
  var product = Nat.from_u64(1)
  for piece in pieces(number) { product = product.mul(piece.value()) }
  expect product == number.value()
}

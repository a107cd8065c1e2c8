fn halves_text(base: u64, order: Int) -> Text {
  of(Piece { base, order })
    .sorted_by(half => half.bit_length())
    .map(half => half.decimal())
    .join(" ")
}

// These are in the Cunningham tables.
expect halves_text(2, 4) == "1 5" and halves_text(2, 116) == "107367629 536903681"
expect halves_text(3, 6) == "1 7" and halves_text(5, 5) == "11 71"
expect halves_text(10, 100) == "99004980069800499001 101005020070200501001"

// The model factors the base.
fn has_halves(base: Int, order: Int) -> Bool {
  var s = base
  for m in 2..=base.isqrt() {
    while s % (m * m) == 0 { s /= m * m }
  }

  unit = if s % 4 == 1 { s } else { 2 * s }
  order % unit == 0 and order / unit % 2 == 1
}

test "a piece has halves just if its order is an odd multiple of s, or of 2 s" {
  for base in 2..=100 {
    if word.smallest_root(u64(base)).1 > 1 { continue }
    for order in 1..=200 {
      expect (shape_of(Piece { base: u64(base), order }) is not none) == has_halves(base, order)
    }
  }
}

type Odd = Int where 1 <= it <= 15, it % 2 == 1
type Root = u64 where 1 <= it < 1 << 29

test "the sum is 1 modulo one half, and -1 modulo the other" (m: Root, t: Odd) {
  (s, least_order) = each((u64(2), 4), (3, 6), (5, 5), (6, 12), (21, 21), (35, 70))
  piece = Piece { base: s * m * m, order: least_order * t }
  root = root_of_one(piece, Shape { s, m, t })
  expect of(piece) == [-1, 1].map(sign => piece.value().gcd(root.add_int(sign).magnitude))
}

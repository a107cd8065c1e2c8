import ./cyclotomic { Piece }

fn pieces_of(orders: [Int]) -> List<Candidates> {
  orders.map(order => Candidates(Piece { base: 10, order }))
}

fn steps(families: [Family]) -> Text {
  families.map(family => family.members.map(member => "{member.step()}").join("+")).join(" ")
}

expect steps(gather(pieces_of([500, 125, 100, 2500]), 1_000_000)) == "100+500 250+2500"
expect steps(gather(pieces_of([101, 202, 303]), 1000)) == "202+202 606"

type SmallOrder = Int where 1 <= it <= 40

test "whatever passes either of two tests passes the one that they share" (
  a: SmallOrder,
  b: SmallOrder,
) {
  pieces = pieces_of([a, b])
  shared = either(pieces[0], pieces[1])
  for candidate in u64(3)..500 by 2 {
    if pieces.any(piece => piece.passes(candidate)) { expect shared.passes(candidate) }
  }
}

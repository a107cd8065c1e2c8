import ./number { Number }

test "a repeated composite that's left out is counted each time, as in the summary" {
  // A real hunt would split these, since they're so short.
  found = tree.factor(Number { base: 224, exponent: 1, form: :plus_one }, [Nat.from_u64(15)], 1)
  expect draw(Tree { ..found, hunted: 10, longest: 1 }).lines()[2..] == [
    "   └─ composite       15^2",
    "2 composites are left, with no factor up to 1.",
    "Hunted for factors of up to 10 digits, and may have missed some.",
    "2 composites of more than 1 digit were not hunted.",
  ]
}

fn parts_after(whole: u64, divisors: [u64]) -> Text {
  var factors = Factors.new(Nat.from_u64(whole))
  for divisor in divisors { factors.divide_out(Nat.from_u64(divisor)) }
  factors.parts.map(part => part.decimal()).join(" ")
}

expect parts_after(1, [2]) == ""
expect parts_after(35, [3]) == "35"
expect parts_after(35, [35]) == "35"
expect parts_after(35, [7]) == "5 7"
expect parts_after(8, [2]) == "2 2 2"
expect parts_after(360, [6, 2]) == "2 2 2 3 3 5"

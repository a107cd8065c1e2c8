// Numbers as they're written on the command line.
import big { Nat }

// The largest divisor to try.
pub data Limit { value: u64 }

pub Limit is Shown {
  fn text(self) -> Text { "{@value}" }
}

pub Limit is FromText {
  misfit = "must be a whole number below 2^64, such as 5000 or 2e12"

  fn read(text: Str) -> Limit? {
    (digits, zeros) = text.cut('e')
    scale = try u64(10).checked_pow(try (zeros else "0").parse_digits(10))
    Limit { value: try (try digits.to_u64()).checked_mul(scale) }
  }
}

// A Nat reads at most 5,000 digits by itself, and a factor may be longer.
pub data KnownFactor { value: Nat }

pub KnownFactor is Shown {
  fn text(self) -> Text { @value.decimal() }
}

pub KnownFactor is FromText {
  misfit = "must be written in decimal digits"

  fn read(text: Str) -> KnownFactor? {
    KnownFactor { value: try Nat.parse_decimal(text, text.size) }
  }
}

expect KnownFactor.read("1".repeat(6000))?.value.decimal() == "1".repeat(6000)
expect Limit.read("5000") == Limit { value: 5000 }
expect Limit.read("2e12") == Limit { value: 2_000_000_000_000 }
expect Limit.read("18446744073709551615") == Limit { value: u64.max_value() }

test "any other limit is refused" {
  expect Limit.read(each("", "e5", "1e", "-1", "1e-1", "1.5e3", "2e19", "1e20", "1e2e3")) is none
}

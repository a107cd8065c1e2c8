import random

type SmallBase = u64 where 2 <= it <= 50
type Extra = Int where 0 <= it <= 500

fn reduced(ring: Ring, n: Integer) -> Nat {
  (n.div_rem_floor(ring.modulus.to_integer()) else panic("it isn't zero")).remainder.magnitude
}

// Squares and multiplies a few times, beside the library's arithmetic.
fn check_products(ring: Ring, a: Nat, b: Nat, multiplier: Multiplier, less: u32) {
  var x = ring.residue(a), plain = a.to_integer()
  for _ in 0..3 {
    ring.square(edit x, multiplier, less)
    plain = reduced(ring, plain.mul(plain).mul_int(Int(multiplier)).sub_int(less)).to_integer()
    expect ring.value(x) == plain.magnitude
  }

  x = ring.residue(a)
  ring.multiply(edit x, ring.residue(b), less)
  expect ring.value(x) == reduced(ring, a.mul(b).to_integer().sub_int(less))
}

fn random_below(ring: Ring, seed: u64) -> Nat {
  var rng = random.new(seed)
  bytes = List.filled_by(8 * ring.modulus.limbs.size, _ => u8(rng.below(256)))
  reduced(ring, Nat.from_bytes(bytes).to_integer())
}

test "products are those of long multiplication" (
  base: SmallBase,
  extra: Extra,
  is_plus: Bool,
  seed: u64,
  multiplier: Multiplier,
  less: u32,
) {
  ring = Ring.of(base, 1536 / base.bit_width() + extra, is_plus) else panic("it's long enough")
  check_products(ring, random_below(ring, seed), random_below(ring, ~seed), multiplier, less)
}

test "so they are at both ends of the ring" {
  ring = Ring.of(each(u64(2), 10), 521, each(false, true)) else panic("it's long enough")
  n = reduced(ring, Integer.from_int(each(-2, -1, 0, 1)))
  expect ring.value(ring.residue(n)) == n
  check_products(ring, n, n, 41, 2)
}

test "a residue with only large digits is multiplied the long way" {
  ring = Ring.of(10, 717, each(false, true)) else panic("it's long enough")
  fours = Nat.parse_decimal("4".repeat(717)) else panic("it's a number")
  expect ring.residue(fours).norm > ring.room
  check_products(ring, fours, random_below(ring, 1), 41, 2)
}

expect Ring.of(2, 127, false) is none and Ring.of(2, 300, false) is none
expect Ring.of(1_000_003, 1000, false) is none
expect Ring.of(10, 10_007, false)?.digit_count() == 2048

// These exponents are just below a power of two.
expect Ring.of(14, 32_749, false) is not none
expect Ring.of(15, 16_381, false) is not none and Ring.of(97, 16_381, false) is not none

// Returns the last ring that has as many digits as the one for this exponent. Its digits are the
// largest that the size allows.
fn fullest_ring(base: Base, exponent: Size, is_plus: Bool) -> Ring? {
  count = (try Ring.of(base, exponent, is_plus)).digit_count()
  var fits = exponent
  for bit in reverse 0..exponent.bit_width() + 1 {
    if Ring.of(base, fits + (1 << bit), is_plus)?.digit_count() == count { fits += 1 << bit }
  }

  Ring.of(base, fits, is_plus)
}

test "so they are with the largest digits that each size of ring takes" {
  set_time_limit(120s)
  (base, bits) = (each(u64(2), 3, 10, 99), each(1500, 6000, 24_000))
  ring = fullest_ring(base, bits / base.bit_width(), each(false, true)) else panic("it fits")
  expect ring.room == fourier.largest_norm(ring.transform.rows)

  // So it's the transform that's tested.
  expect ring.residue(random_below(ring, 1)).norm <= ring.room
  check_products(ring, random_below(ring, 1), random_below(ring, 2), 64, u32.max_value())
}

test "so they are for a large base, where each digit is one place" {
  ring = Ring.of(each(u64(1021), 65_537, 1_000_003), each(128, 256), each(false, true))
    else panic("it fits")
  check_products(ring, random_below(ring, 1), random_below(ring, 2), 64, 2)
}

test "the usual norm is that of the places" (base: SmallBase, extra: Extra) {
  exponent = 1536 / base.bit_width() + extra
  ring = Ring.of(base, exponent, false) else panic("it's long enough")
  norm = ring.places.sum(row => times(row.radix, row.weight).sum(range => range * range / 12.0))
  expect (usual_norm(base, exponent, ring.digit_count()) - norm).abs() <= 1e-9 * norm
}

test "so they are where digits are short, and some cover no place at all" {
  set_time_limit(120s)
  (base, exponent) = each((u64(7), 255), (17, 126), (97, 80), (600, 893), (1021, 450), (97, 2039))
  ring = Ring.of(base, exponent, each(false, true)) else panic("it fits")
  check_products(ring, random_below(ring, 1), random_below(ring, 2), 64, u32.max_value())
  for n in [-2, -1, 0, 1].map(n => reduced(ring, Integer.from_int(n))) {
    expect ring.value(ring.residue(n)) == n
    check_products(ring, n, n, 41, 2)
  }
}

// The norm decides whether a transform is safe, so it mustn't be out of date.
test "a residue's norm is the sum of its digits' squares" (
  base: SmallBase,
  is_plus: Bool,
  seed: u64,
) {
  ring = Ring.of(base, 2000 / base.bit_width(), is_plus) else panic("it's long enough")
  var x = ring.residue(random_below(ring, seed))
  for _ in 0..3 {
    norm = x.digits[..ring.places.size].sum(row => times(row, row).sum())
    expect (x.norm - norm).abs() <= 1e-9 * norm
    ring.square(edit x, 41, 2)
  }
}

fn longest_exponent(base: Base) -> Size {
  (200_000.0 / F64(base).log10()).to_int() else panic("it's small")
}

// A label that has no ring takes tens of times longer. The sizes change near the powers of two.
test "every base up to 800 has a short ring, from 200 digits to 200,000" {
  for base in u64(2)..=800 {
    longest = longest_exponent(base)
    for width in (longest / 1000).bit_width()..=longest.bit_width() {
      for step in 0..=2 * 32 {
        exponent = min((1 << width) - (1 << width) * (step / 2) / 64 - step % 2, longest)
        if exponent < longest / 1000 { continue }
        count = digit_count_for(base, exponent) else panic("{base}^{exponent} has no ring")
        expect 4.0 * F64(count) <= F64(exponent) * F64(base).log2()
      }
    }
  }
}

type UsualBase = u64 where 2 <= it <= 100
type Halvings = Int where 0 <= it <= 8
type Thousandths = Int where 0 <= it <= 1000

test "the squares of a base up to 100 stay small enough for the transform" (
  base: UsualBase,
  halvings: Halvings,
  below: Thousandths,
  is_plus: Bool,
) {
  set_time_limit(120s)
  longest = longest_exponent(base)
  power_of_two = 1 << (longest.bit_width() - halvings)
  exponent = min(power_of_two - 1 - power_of_two / 2 * below / 1000, longest)
  ring = Ring.of(base, exponent, is_plus) else panic("it's long enough")

  // The digits are all in use well before the last of these.
  var x = ring.residue(Nat.from_u64(1))
  for _ in 0..ring.modulus.bit_length().bit_width() + 4 {
    ring.square(edit x, 41, 2)
    expect x.norm <= ring.room
  }
}

test "so they do with the shortest digits, where one square's carries are left to the next" {
  set_time_limit(120s)
  ring = Ring.of(5000, 5635, false) else panic("it fits")
  var x = ring.residue(Nat.from_u64(1))
  for step in 0..270 {
    ring.square(
      edit x,
      if step >= 26 and step % 3 == 2 { 1 } else { 41 },
      if step < 26 { 2 } else { 0 },
    )
    expect x.norm <= ring.room
  }
}

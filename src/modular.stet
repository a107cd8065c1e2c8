// The arithmetic that the tests for primes need.
import big { Nat }

// This is small, so that it can be folded into a squaring.
pub type Multiplier = u64 where it <= 64

pub trait Modular {
  type Value: Owned + Copy

  // The claims below are only about arithmetic that's proved exact. This is its modulus, or 0.
  spec proved_modulus(self) -> Int

  // The number that x stands for, in proved arithmetic.
  spec meaning(self, x: Self.Value) -> Int

  residue(self, n: Nat) -> Self.Value
    claim if @proved_modulus() > 0 { @meaning(result) == n.value() % @proved_modulus() }

  // Returns the number below the modulus that x stands for.
  value(self, x: Self.Value) -> Nat
    claim if @proved_modulus() > 0 { result.value() == @meaning(x) }

  // Replaces x with x^2 * multiplier - less. `less` is at most the modulus, here and below.
  square(self, edit x: Self.Value, multiplier: Multiplier, less: u32)
    claim if @proved_modulus() > 0 {
      @meaning(x)
        == less_modulo(@meaning(old x) * @meaning(old x) * multiplier, less, @proved_modulus())
    }

  // Replaces x with x * y - less.
  multiply(self, edit x: Self.Value, y: Self.Value, less: u32)
    claim if @proved_modulus() > 0 {
      @meaning(x) == less_modulo(@meaning(old x) * @meaning(y), less, @proved_modulus())
    }
}

pub spec fn less_modulo(n: Int, less: Int, modulus: Int) -> Int {
  require modulus > 0

  (if less == 0 { n } else { n + modulus - less }) % modulus
}

// Works for any modulus, by dividing each product.
pub data LongDivision { modulus: Nat }

pub LongDivision is Modular {
  Value = Nat

  spec fn proved_modulus(self) -> Int { @modulus.value() }
  spec fn meaning(self, x: Nat) -> Int { x.value() }

  fn residue(self, n: Nat) -> Nat { (n.div_rem(@modulus) else panic("it isn't zero")).remainder }
  fn value(self, x: Nat) -> Nat { x }

  fn square(self, edit x: Nat, multiplier: Multiplier, less: u32) {
    x = x.mul(x)
    if multiplier != 1 { x = x.mul(Nat.from_u64(multiplier)) }
    x = @residue_less(x, less)
  }

  fn multiply(self, edit x: Nat, y: Nat, less: u32) { x = @residue_less(x.mul(y), less) }
}

fn LongDivision.residue_less(self, n: Nat, less: u32) -> Nat {
  if less == 0 { return @residue(n) }
  @residue(
    n.add(@modulus).checked_sub(Nat.from_u64(less)) else panic("less is at most the modulus")
  )
}

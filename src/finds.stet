// Writes factors to standard error as they're found, so that an interrupted run doesn't lose them.
import big { Nat }
import io
import ./cyclotomic { Piece, phi }
import ./factors { is_above_one }
import ./number { is_longer_than }
import ./primes { divides }

// The search of this number doesn't report primes up to here, since they're quick to find again.
pub fn quiet_bound(whole: Nat) -> u64 {
  if is_longer_than(20_000, whole) { 0 } else { 100_000_000_000 }
}

// A log line would cut a long number short.
pub fn announce(factor: Nat, piece: Piece) {
  require is_above_one(factor)
  proved require divides(factor.value(), phi(piece.base, piece.order))

  io.print_error("cyclo: found {factor.decimal()} in {piece.name()}")
}

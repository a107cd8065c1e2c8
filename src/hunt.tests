import unix { Stderr }
import ./candidates { Candidates }
import ./factors { Factors }

// The hunt only takes the piece's name from it, and its leaves can be anything.
const piece = Piece { base: 2, order: 3 }

fn nat(digits: Str) -> Nat { Nat.parse_decimal(digits) else panic("it's a number") }

// Turns "3*5 7" into a piece with the leaves 15 and 7.
fn with_leaves(leaves: Str) -> Progress {
  parts = leaves.words().map(leaf => product_of(leaf.split('*').map(nat)))
  var factors = Factors(product_of(parts))
  for part in parts { factors.divide_out(part) }

  var progress = Progress(Candidates(piece), factors)
  progress.label()
  progress
}

fn product_of(numbers: [Nat]) -> Nat {
  var total = Nat.from_u64(1)
  for number in numbers { total = total.mul(number) }
  total
}

fn hunted(
  pieces: [Str],
  digits: Digits = 10,
  cores: Int = 4,
  longest: Longest? = none,
) -> List<Text> {
  found = Hunt { digits, longest, cores }.run(pieces.map(_ => piece), pieces.map(with_leaves))
  found.map(progress => progress.factors.parts.map(part => part.decimal()).join(" "))
}

fn announced() -> List<Text> {
  Stderr.write.calls.map(call => {
    line = call.args.bytes.utf8_lossy()
    copy line.trim_prefix("cyclo: found ").trim_suffix(" in Φ3(2)\n")
  })
}

// These are 2^89 - 1 and 2^107 - 1, which are primes that no short hunt finds.
const long = "618970019642690137449562111"
const longer = "162259276829213363391578010288127"

test "tiny composites and powers of primes are split" {
  expect hunted(["3*3", "3*5*7", "65521*65537", "65537*65539"])
    == ["3 3", "3 5 7", "65521 65537", "65537 65539"]
  expect hunted(["9999999967*9999999967"]) == ["9999999967 9999999967"]
  expect hunted(["{long}*{long}*{long}*{long}"]) == ["{long} {long} {long} {long}"]
}

test "a find is divided out as often as it goes, and has one line" {
  expect hunted(["7*7*7*{long}"]) == ["7 7 7 {long}"]
  expect announced() == ["7"]
}

test "a repeated composite is hunted once, and split everywhere" {
  expect hunted(["1000003*1000033 1000003*1000033"]) == ["1000003 1000003 1000033 1000033"]
  expect announced() == ["1000003"]
}

test "a long composite is left once its attempts run out" {
  expect hunted(["1000003*{long}*{longer}"]) == ["1000003 {nat(long).mul(nat(longer))}"]
  expect announced() == ["1000003"]
}

test "a composite of exactly the longest length is hunted, and a longer one isn't" {
  // These have 28 and 29 digits.
  expect hunted(["13*{long}", "17*{long}"], longest: 28)
    == ["13 {long}", "{product_of([nat("17"), nat(long)])}"]
  expect announced() == ["13"]
}

test "a short leaf is hunted beside a long one in the same piece" {
  expect hunted(["3*{long} 5*{longer}"], longest: 30)
    == ["3 {long} {product_of([nat("5"), nat(longer)])}"]
}

test "a composite of up to twice the hunt's digits is split, however low the longest length is" {
  // These have 20 and 21 digits. The long prime is 2^61 - 1.
  expect hunted(["43*2305843009213693951", "47*2305843009213693951"], longest: each(1, 19, 20))
    == ["43 2305843009213693951", "108374621433043615697"]
}

test "short factors are found in every leaf before long ones are in any" {
  set_time_limit(120s)
  _ = hunted(
    ["100000000000031*{long}", "1000003*{longer}*{long}", "3*{longer}*{longer}*{long}"],
    15,
  )
  expect announced() == ["3", "1000003", "100000000000031"]
}

test "a find doesn't wait for an attempt on a much longer leaf" {
  short = Quarry { piece: 1, leaf: nat(long), next: 3, end: 7 }
  huge = Quarry { piece: 0, leaf: nat(long).pow(100), next: 1, end: 5 }
  hunt = Hunt { digits: 20, cores: 4 }
  quarries = [huge, short]
  expect hunt.next_jobs(quarries).map(job => (Int(job.quarry.piece), Int(job.attempt.number)))
    == [(1, 3), (1, 4)]
  expect hunt.next_jobs(quarries[..1]).size == 4
}

type Pick = Int where 0 <= it < 8
type Picks = List<Pick> where 1 <= it.size <= 6

test "any product of short primes is fully factored" (picks: Picks) {
  primes = ["3", "1093", "65521", "65537", "65539", "100003", "1000003", "99999989"]
  chosen = picks.sorted().map(pick => primes[pick])
  expect hunted([chosen.join("*")]) == [chosen.join(" ")]
}

test "the leaves are the same on any number of cores, even where primes are missed" {
  set_time_limit(120s)

  // The hunt finds some of these 12-digit primes, and not others.
  primes = ["100000000003", "300000000077", "500000000023", "700000000009", "900000000013"]
  pieces = primes.map(prime => "{prime}*{long}") + [primes.join("*")]
  alone = hunted(pieces.map(leaves => leaves[..]), cores: 1)
  expect alone.any(leaves => leaves.contains(" ")) and not alone.all(leaves => leaves.contains(" "))
  for cores in [2, 3, 4, 64] {
    expect hunted(pieces.map(leaves => leaves[..]), 10, cores) == alone
  }
}

# cyclo

Factors huge powers plus or minus one. It splits the number into its cyclotomic pieces, the factors
that algebra guarantees, and then tries only the divisors that each piece allows. Build it with
`stet release -o out/cyclo`.

    $ out/cyclo 10 9 --repunit
    (10^9 - 1)/9  (9 digits)
    ├─ Φ3(10)
    │  ├─ proved prime    3
    │  └─ proved prime    37
    └─ Φ9(10)
       ├─ proved prime    3
       └─ proved prime    333667
    Fully factored.

| Command | What it factors |
|-|-|
| `out/cyclo 2 1001` | 2^1001 - 1 |
| `out/cyclo 2 4096 --plus` | 2^4096 + 1 |
| `out/cyclo 10 1000 --repunit` | (10^1000 - 1)/9, a thousand ones in a row |

The base is from 2 to 2^64 - 1, and the exponent from 1 to 2^32 - 1. `--limit` is the largest divisor
to try, and is 1e11 unless you give another. The search stops sooner if only primes are left. A
composite leaf is printed in full, so that you can take it to another program. To continue the work,
put any factors that you know after the exponent. They may be composite, and as long as the system
lets an argument be, which on Linux is 131,071 digits.

    $ out/cyclo 2 67 --limit 1e6
    2^67 - 1  (21 digits)
    └─ Φ67(2)
       └─ composite       147573952589676412927  (21 digits)
    1 composite is left, with no factor up to 1,000,000.
    $ out/cyclo 2 67 193707721 --limit 1e6
    2^67 - 1  (21 digits)
    └─ Φ67(2)
       ├─ proved prime    193707721
       └─ proved prime    761838257287
    Fully factored.
    $ out/cyclo 2 67 193707723
    cyclo: 193707723 doesn't divide 2^67 - 1

It exits with 0 if it printed a tree, 1 if a factor was refused, 2 for a wrong command line and 3 if
the output couldn't be written. A closed pipe, as with `| head`, ends it quietly with 141.

| Label | What it means |
|-|-|
| proved prime | It's below 3.3 × 10^24 and passed the 13 Miller-Rabin tests that no composite of that size passes, or it's 2^p - 1 and passed the Lucas-Lehmer test. |
| probably prime | It's larger and passed the Baillie-PSW test, which no composite is known to pass. |
| composite | It failed a test that every prime passes. |

## How it works
1. b^n - 1 is the product of the pieces Φd(b), for the divisors d of n, and each is worked out by exact
   long division. A base such as 8 or 100 is first replaced by its root. (src/cyclotomic.stet)
2. 2 and the primes that divide d are tried directly. Every other prime factor of Φd(b) is 1 more than
   a multiple of d. (src/candidates.stet)
3. A sieve drops the candidates that have a small factor, or for which b is wrongly a square or not
   one. Pieces that have candidates in common are searched together. (src/search.stet,
   src/sieve.stet, src/squares.stet, src/family.stet)
4. The rest are tested by a word-sized power of b, 64 at a time on every core. The long number is
   divided only by those that pass. (src/chain.stet, src/batch.stet, src/rounds.stet,
   src/progress.stet)
5. A long leaf is labeled by powers modulo the b^e - 1 or b^e + 1 that it divides, with Fourier
   transforms in place of long multiplication and division. (src/primality.stet, src/ring.stet,
   src/fourier.stet)

Four cores with AVX-512 get through 15 to 30 billion candidates a second, or one to two billion once the
base or the candidates pass 10^15. On long pieces the labels take most of the time: twice the digits
take about four and a half times as long. Some bases in the hundreds, and most larger ones, are too
large for the transforms, and their long leaves take tens of times longer. Nothing is printed until the
tree is complete.

| Arguments | Time on four cores |
|-|-|
| `10 1000 --repunit` | 0.1 s |
| `10 1000 --repunit --limit 2e13` | 14 s |
| `10 10000` | 0.15 s |
| `10 25013 --repunit`, a single piece of 25,013 digits | 2 s |
| `2 216091`, a prime of 65,050 digits | 11 s |

Each of those takes about 3 MB of memory or less.

## What's proved, checked and tested
The proofs cover every run that reaches an answer. They don't say that a run ends, and they rely on
the claims of Stet's own big integers. The main claims are at the top of `factor` in src/tree.stet,
`label` in src/primality.stet and `main`. The number theory behind them is in src/primes.stet,
src/orders.stet and src/proofs/.

### Proved
- **The product.** Each piece is the Φd(b) that it's called, by the textbook definition. Its leaves
  are above 1 and multiply back to it, and the pieces multiply to exactly the number.
- **Known factors.** They're refused exactly when one of them is below 2 or doesn't divide the number,
  and then nothing goes to standard output. Otherwise each is a leaf, or a product of leaves.
- **The shortcut.** Every prime below 2^64 that divides a piece is either tried directly, or is a
  candidate that passes the piece's test.
- **The search.** No composite leaf has a factor up to the limit, *provided that the sieve, the
  squares and the float kernel lose no prime*. Those three are only tested. `kernels_miss_nothing` in
  src/search.stet says exactly what's taken for granted of them. The proof covers all the rest: the
  rounds, the families' shared tests, the progressions, the blocks, the batches and the word kernel.
- **Labels below 3.3 × 10^24.** A leaf that's called composite isn't prime. Any other is called proved
  prime, and is one of the first 13 primes or passes the strong test to all of them. That only primes
  do is Sorenson and Webster's published result, and isn't proved here.
- **Larger labels.** "Proved prime" is only given to a 2^p - 1 that passed the Lucas-Lehmer test, and
  "probably prime" only after the strong test to base 2 and the Lucas test have both passed.
  "Composite" is only given to a number that isn't prime, has failed one of those three tests, or for
  which no Lucas parameter was found. With long division as the arithmetic, the strong test, the Lucas
  test for a given parameter and the Lucas-Lehmer test each follow their definitions.
- **No label is stale, or skipped.** Each is the one that `label` gives its own leaf.
- **The printing.** Once the command line is accepted, the tree is worked out from its values. Unless a
  factor is refused or the output can't be written, the run prints the drawing and exits with 0. The
  leaves on its lines, with their exponents, multiply back to the number, and each is written out in
  full after its own label. The last line is "Fully factored." only if every leaf is called proved
  prime. If any is called composite, it ends with "left, with no factor up to" and the limit.

### Checked as it runs
- A leaf is only labeled modulo a power plus or minus one that it divides. Otherwise it's labeled by
  long division.
- The digits of each long product are measured against the rounding bound before a transform gets
  them, and they're multiplied the long way if they're too large.

### Only tested
- **The sieve, the squares and the float kernel,** with the chains that it follows. They're compared
  with dividing by each prime, with Euler's criterion and with word-sized powers, and the whole search
  with trial division. The bounds on the floats' rounding are worked out by hand, in comments, and a
  test checks that the chains keep within them.
- **The transforms and src/ring.stet,** which label most leaves of over 210 digits or so. They're
  compared with long multiplication, up to the largest digits that they take. Their rounding bound is
  worked out by hand too.
- **That larger labels are right.** It's a published theorem that every prime passes the Lucas test,
  and that the Lucas-Lehmer test settles 2^p - 1. Choosing the modulus and the Lucas parameter has no
  proof either. The labels are compared with published primes and pseudoprimes, and with a separate
  test in Python.
- That a base is replaced by its *smallest* root, and that known factors which overlap are split
  further than each would be alone.
- Reading the numbers on the command line, the labels' words, and the rest of the drawing: its first
  line, its outline, the pieces' names, and the other things that its last line can say. A script
  multiplies the printed leaves back.

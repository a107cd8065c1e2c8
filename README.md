# cyclo

Factors huge powers plus or minus one. It splits the number into its cyclotomic pieces, the factors
that algebra guarantees, and then tries only the divisors that each piece allows. Build it with
`stet release -o out/cyclo`.

    $ out/cyclo 10 9 --repunit
    (10^9 - 1)/9  (9 digits)
    ├─ Φ3(10)
    │  ├─ proved prime    3
    │  └─ proved prime    37
    └─ Φ9(10)
       ├─ proved prime    3
       └─ proved prime    333667
    Fully factored.

| Command | What it factors |
|-|-|
| `out/cyclo 2 1001` | 2^1001 - 1 |
| `out/cyclo 2 4096 --plus` | 2^4096 + 1 |
| `out/cyclo 10 1000 --repunit` | (10^1000 - 1)/9, a thousand ones in a row |

The base is from 2 to 2^64 - 1, and the exponent from 1 to 2^32 - 1. `--limit` is the largest divisor
to try, and is 1e11 unless you give another. A composite leaf is printed in full, so that you can take
it to another program. To continue the work, put any factors that you know after the exponent. They
may be composite, and of any length.

    $ out/cyclo 2 67 --limit 1e6
    2^67 - 1  (21 digits)
    └─ Φ67(2)
       └─ composite       147573952589676412927  (21 digits)
    1 composite is left, with no factor up to 1,000,000.
    $ out/cyclo 2 67 193707721 --limit 1e6
    2^67 - 1  (21 digits)
    └─ Φ67(2)
       ├─ proved prime    193707721
       └─ proved prime    761838257287
    Fully factored.
    $ out/cyclo 2 67 193707723
    cyclo: 193707723 doesn't divide 2^67 - 1

It exits with 0 if it printed a tree, 1 if a factor was refused, 2 for a wrong command line and 3 if
the output couldn't be written.

| Label | What it means |
|-|-|
| proved prime | It's below 3.3 × 10^24 and passed the 13 Miller-Rabin tests that no composite of that size passes, or it's 2^p - 1 and passed the Lucas-Lehmer test. |
| probably prime | It's larger and passed the Baillie-PSW test, which no composite is known to pass. |
| composite | It failed a test that every prime passes. |

## How it works
1. b^n - 1 is the product of the pieces Φd(b), for the divisors d of n, and each is worked out by exact
   long division. A base such as 8 or 100 is first replaced by its root. (src/cyclotomic.stet)
2. 2 and the primes that divide d are tried directly. Every other prime factor of Φd(b) is 1 more than
   a multiple of d. (src/candidates.stet)
3. A sieve drops the candidates that have a small factor, or for which b is wrongly a square or not
   one. Pieces that have candidates in common are searched together. (src/search.stet,
   src/sieve.stet, src/squares.stet, src/family.stet)
4. The rest are tested by a word-sized power of b, 64 at a time on every core. The long number is
   divided only by those that pass. (src/chain.stet, src/batch.stet, src/rounds.stet)
5. A long leaf is labeled by powers modulo the b^e - 1 or b^e + 1 that it divides, with Fourier
   transforms in place of long multiplication and division. (src/primality.stet, src/ring.stet,
   src/fourier.stet)

Four cores with AVX-512 get through 15 to 30 billion candidates a second, or one to two billion once the
base or the candidates pass 10^15. On long pieces the labels take most of the time: twice the digits
take about four and a half times as long. Some bases in the hundreds, and most larger ones, are too
large for the transforms, and their long leaves take tens of times longer. Nothing is printed until the
tree is complete.

| Arguments | Time on four cores |
|-|-|
| `10 1000 --repunit` | 0.1 s |
| `10 1000 --repunit --limit 2e13` | 14 s |
| `10 10000` | 0.15 s |
| `10 25013 --repunit`, a single piece of 25,013 digits | 2 s |
| `2 216091`, a prime of 65,050 digits | 11 s |

Each of those takes about 3 MB of memory or less.

## What's proved, checked and tested
**Proved,** for every run that reaches an answer:
- Each piece's leaves multiply back to that piece, and every leaf is above 1.
- Supplied factors are refused exactly when one of them is below 2 or doesn't divide the number.
- The plain word-sized test says exactly whether a candidate divides the power plus or minus one that
  it's asked about.

**Checked on every run:** each long division that makes a piece is exact, and the pieces multiply to
the number. The program would stop rather than go on without that. Given that check, it's proved that
all the leaves multiply back to exactly the number.

**Only tested:**
- No prime factor up to the limit is missed. The whole search is compared with trial division, and
  the sieve and the batches with testing each candidate in turn.
- The labels are right. They're compared with trial division, published primes and pseudoprimes, long
  division and a separate test in Python.
- The floats in the batches and the transforms give exact answers. The bounds on their rounding are
  worked out by hand, in comments. Each long product's digits are measured against the bound first, and
  it's done by long multiplication if they're too large.
- A correct supplied factor ends up as a leaf or a product of leaves.
- Reading the command line and printing the tree. A script multiplies the printed leaves back.

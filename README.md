# cyclo

Factors huge powers plus or minus one. It splits the number into its cyclotomic pieces, the factors
that algebra guarantees, and then tries only the divisors that each piece allows. Build it with
`stet release -o out/cyclo`.

    $ out/cyclo 10 9 --repunit
    (10^9 - 1)/9  (9 digits)
    ├─ Φ3(10)
    │  ├─ proved prime    3
    │  └─ proved prime    37
    └─ Φ9(10)
       ├─ proved prime    3
       └─ proved prime    333667
    Fully factored.

| Command | What it factors |
|-|-|
| `out/cyclo 2 1001` | 2^1001 - 1 |
| `out/cyclo 2 4096 --plus` | 2^4096 + 1 |
| `out/cyclo 10 1000 --repunit` | (10^1000 - 1)/9, a thousand ones in a row |

The base is from 2 to 2^64 - 1, and the exponent from 1 to 2^32 - 1. `--limit` is the largest divisor
to try, and is 1e11 unless you give another. The search stops sooner if only primes are left,
within a few times what their labels take. A composite leaf is printed in full, so that you can take it
to another program. To continue the work, put any factors that you know after the exponent. They may be
composite, and as long as the system lets an argument be, which on Linux is 131,071 digits.

    $ out/cyclo 2 67 --limit 1e6
    2^67 - 1  (21 digits)
    └─ Φ67(2)
       └─ composite       147573952589676412927  (21 digits)
    1 composite is left, with no factor up to 1,000,000.
    $ out/cyclo 2 67 193707721 --limit 1e6
    2^67 - 1  (21 digits)
    └─ Φ67(2)
       ├─ proved prime    193707721
       └─ proved prime    761838257287
    Fully factored.
    $ out/cyclo 2 67 193707723
    cyclo: 193707723 doesn't divide 2^67 - 1

It exits with 0 if it printed a tree, 1 if a factor was refused, 2 for a wrong command line and 3 if
the output couldn't be written. A closed pipe, as with `| head`, ends it quietly with 141.

| Label | What it means |
|-|-|
| proved prime | It's below 3.3 × 10^24 and passed the 13 Miller-Rabin tests that no composite of that size passes, or it's 2^p - 1 and passed the Lucas-Lehmer test. |
| probably prime | It's larger and passed the Baillie-PSW test, which no composite is known to pass. |
| composite | It failed a test that every prime passes. |

## Finds as the search goes
When the search splits a prime off a composite, it writes a line to standard error at once, if the prime
is above 100,000,000,000 or the whole number has more than 20,000 digits. If you interrupt a run, give
those primes as known factors next time. Other finds are quick to get again, so they get no line. Nor does
the cofactor, or a factor that comes from algebra, the exponent or you.

    $ out/cyclo 2 1000151 --limit 1e9
    cyclo: found 2000303 in Φ1000151(2)
    ...

## Aurifeuillean halves
Algebra splits some pieces once more, into the halves that tables call L and M. Write a piece's base as
s × m², where s has no square factor. If s is 1 more than a multiple of 4, Φd has halves when d is an odd
multiple of s, and otherwise when it's an odd multiple of 2s. They're always split off, just as if you had
given both as known factors, and their leaves go under the piece with no heading of their own.

    $ out/cyclo 2 58 --plus --limit 1
    2^58 + 1  (18 digits)
    ├─ Φ4(2)
    │  └─ proved prime    5
    └─ Φ116(2)
       ├─ proved prime    107367629
       └─ proved prime    536903681
    Fully factored.

## Hunting beyond the limit
`--hunt D` also looks in every composite leaf for factors of up to D digits, where D is from 10 to 40.
A composite of 2D digits or fewer is hunted until it's split, however long that takes. Each split is
written to standard error at once, so if you interrupt a hunt, give those numbers as known factors next
time. The same command prints the same tree on any number of cores, so repeating one finds nothing new.

    $ out/cyclo 2 101 --hunt 16
    cyclo: found 7432339208719 in Φ101(2)
    2^101 - 1  (31 digits)
    └─ Φ101(2)
       ├─ proved prime    7432339208719  (13 digits)
       └─ proved prime    341117531003194129  (18 digits)
    Fully factored.

If a composite is left, the summary is followed by "Hunted for factors of up to 16 digits, and may have
missed some."

### Leaving the longest out
A hunt spends nearly all its time on the longest leaves. With `--longest L`, where L is from 1 to
1,000,000, it passes over the composites of more than L digits. They stay in the tree, and one more line
counts them. The length is the leaf's own, after the search and your known factors, and a shorter leaf
gets the same hunt as it would without `--longest`.

    $ out/cyclo 10 10000 --hunt 20 --longest 200
    ...
    8 composites are left, with no factor up to 100,000,000,000.
    Hunted for factors of up to 20 digits, and may have missed some.
    7 composites of more than 200 digits were not hunted.

A composite of 2D digits or fewer is still always split, so an L below 2D gives the same tree as 2D does.

### The effort
A composite that's left, unless `--longest` left it out, has been divided by the primes below 65,536,
checked for being a power, and given the elliptic curves of **every row up to D**. They're Suyama's, with
σ = 6, 7, 8 and so on, counted across the rows. B2 is always 100 times B1.

| D | Curves | B1 | Curves so far | Primes of D digits found, estimated | Measured |
|-:|-:|-:|-:|-:|-:|
| 10 | 32 | 200 | 32 | 96% | 969 of 1,000 |
| 11 | 32 | 250 | 64 | 96% | 968 of 1,000 |
| 12 | 32 | 500 | 96 | 96% | 961 of 1,000 |
| 13 | 32 | 1,200 | 128 | 97% | 966 of 1,000 |
| 14 | 32 | 2,000 | 160 | 97% | 969 of 1,000 |
| 15 | 64 | 2,000 | 224 | 98% | 977 of 1,000 |
| 16 | 96 | 2,500 | 320 | 98% | 986 of 1,000 |
| 17 | 96 | 3,500 | 416 | 97% | 968 of 1,000 |
| 18 | 96 | 6,000 | 512 | 96% | 958 of 1,000 |
| 19 | 96 | 10,000 | 608 | 95% | 953 of 1,000 |
| 20 | 128 | 15,000 | 736 | 95% | 954 of 1,000 |
| 21 | 160 | 20,000 | 896 | 96% | 193 of 200 |
| 22 | 160 | 30,000 | 1,056 | 95% | 190 of 200 |
| 23 | 224 | 40,000 | 1,280 | 95% | 195 of 200 |
| 24 | 288 | 50,000 | 1,568 | 95% | 190 of 200 |
| 25 | 384 | 60,000 | 1,952 | 95% | 195 of 200 |
| 26 | 480 | 80,000 | 2,432 | 95% | not measured |
| 27 | 512 | 120,000 | 2,944 | 95% | not measured |
| 28 | 640 | 150,000 | 3,584 | 94% | not measured |
| 29 | 800 | 200,000 | 4,384 | 94% | not measured |
| 30 | 800 | 300,000 | 5,184 | 94% | 58 of 60 |
| 31 | 960 | 400,000 | 6,144 | 94% | not measured |
| 32 | 1,280 | 500,000 | 7,424 | 94% | not measured |
| 33 | 1,600 | 600,000 | 9,024 | 94% | not measured |
| 34 | 1,920 | 800,000 | 10,944 | 94% | not measured |
| 35 | 2,400 | 1,000,000 | 13,344 | 95% | not measured |
| 36 | 2,400 | 1,500,000 | 15,744 | 95% | not measured |
| 37 | 2,880 | 2,000,000 | 18,624 | 95% | not measured |
| 38 | 3,360 | 2,500,000 | 21,984 | 95% | not measured |
| 39 | 4,160 | 3,000,000 | 26,144 | 95% | not measured |
| 40 | 4,800 | 4,000,000 | 30,944 | 95% | not measured |

Both rates are for the hardest primes of each length, those just below 10^D. slow/measure_rates.stet
measures them, by planting random primes that start with 99. slow/estimate_rates.py estimates them by
Dickman's function, with one constant that was fitted to the measurements.

For each D from 10 to 20, it was measured to miss none of 3,000 such primes of D - 5 digits. For a
larger D that's only estimated, at less than one in a billion.

| Arguments | Time on four cores | Memory |
|-|-|-|
| `2 727 --hunt 20` | 2 s | 18 MB |
| `2 727 --hunt 25` | 29 s | 24 MB |
| `10 10000 --hunt 20 --longest 200` | 1.3 s | 14 MB |
| `10 3001 --repunit --hunt 15` | 36 s | 120 MB |
| `10 25013 --repunit --hunt 10` | 77 s | 240 MB |

From 20 on, five more digits in D take about ten times as long. A leaf that's twice as long takes four
times as long, since the hunt doesn't use the transforms.

## How it works
1. b^n - 1 is the product of the pieces Φd(b), for the divisors d of n, and each is worked out by exact
   long division. A base such as 8 or 100 is first replaced by its root. A piece's halves come from a
   Gauss sum and a greatest common divisor. (src/cyclotomic.stet, src/halves.stet)
2. 2 and the primes that divide d are tried directly. Every other prime factor of Φd(b) is 1 more than
   a multiple of d. (src/candidates.stet)
3. A sieve drops the candidates that have a small factor, or for which b is wrongly a square or not
   one. Pieces that have candidates in common are searched together. (src/search.stet,
   src/sieve.stet, src/squares.stet, src/family.stet)
4. The rest are tested by a word-sized power of b, 64 at a time on every core. The long number is
   divided only by those that pass. (src/chain.stet, src/batch.stet, src/rounds.stet,
   src/progress.stet, src/finds.stet)
5. A long leaf is labeled by powers modulo the b^e - 1 or b^e + 1 that it divides, with Fourier
   transforms in place of long multiplication and division. (src/primality.stet, src/ring.stet,
   src/fourier.stet)
6. A hunt takes all of its composite leaves through one row of its table before the next, shortest first.
   Each core runs eight curves at a time, in the lanes of its vectors. (src/hunt.stet, src/effort.stet,
   src/blind_spots.stet, src/curves.stet, src/plan.stet, src/montgomery.stet)

Four cores with AVX-512 get through 15 to 30 billion candidates a second, or one to two billion once the
base or the candidates pass 10^15. On long pieces the labels take most of the time: twice the digits
take about four and a half times as long. That comes in steps, so one exponent may take three or four
times as long as its neighbor. Nothing goes to standard output until the tree is complete.

Every base up to 800 fits the transforms, in numbers of up to 200,000 digits. Bases above 800 are too
large at some exponents, and those above 20,000 at most exponents. Their long leaves then take tens of
times longer. A base that's a power counts as its root.

| Arguments | Time on four cores |
|-|-|
| `10 1000 --repunit` | 0.03 s |
| `10 1000 --repunit --limit 2e13` | 3 s |
| `10 10000` | 0.07 s |
| `10 25013 --repunit`, a single piece of 25,013 digits | 2 s |
| `2 216091`, a prime of 65,050 digits | 11 s |

Each of those takes about 3 MB of memory or less.

## What's proved, checked and tested
The proofs cover every run that reaches an answer, with or without a hunt. They don't say that a run
ends, and they rely on the claims of Stet's own big integers. The main claims are at the top of
`factor` in src/tree.stet, `label` in src/primality.stet and `main`. The number theory behind them is in
src/primes.stet, src/orders.stet and src/proofs/.

### Proved
- **The product.** Each piece is the Φd(b) that it's called, by the textbook definition. Its leaves
  are above 1 and multiply back to it, and the pieces multiply to exactly the number.
- **Known factors.** They're refused exactly when one of them is below 2 or doesn't divide the number,
  and then nothing goes to standard output. Otherwise each is a leaf, or a product of leaves.
- **The halves.** The two numbers that are worked out as a piece's halves multiply to it, and each is 1,
  a leaf or a product of leaves. That they're L and M, and which pieces have them, is only tested.
- **The shortcut.** Trying only the divisors that a piece allows skips none of its prime factors below
  2^64, since 2 and the primes of d are tried separately.
- **The search.** No composite leaf has a factor up to the limit, *provided that three fast steps lose
  no prime*: the sieve, the check for squares and the powers in floating point. Those are only tested.
  `kernels_miss_nothing` in src/search.stet says exactly what's taken for granted of them.
- **The finds.** Each number that the search or a hunt reports divides the piece that it's reported in.
- **The hunt.** With `--hunt D`, every leaf that's called composite has more than 2D digits, whatever
  `--longest` is. No hunt starts until the known factors are accepted. None of that depends on the
  curves being right.
- **What's left out.** With `--longest L`, the line that says what wasn't hunted is printed exactly
  when the tree has composites of more than L digits, and gives their exact number. When the hunt lists
  the composites that still need work, it passes over just those with more than L digits and more than
  2D. That it then hunts all of that list, and nothing else, is only tested.
- **Labels below 3.3 × 10^24.** A leaf that's called composite isn't prime. Any other is called proved
  prime, and is one of the first 13 primes or passes the Miller-Rabin test to all of them. That only
  primes do is Sorenson and Webster's published result, and isn't proved here.
- **The tests behind larger labels.** "Proved prime" is only given to a 2^p - 1 that passed the
  Lucas-Lehmer test. "Probably prime" needs both halves of Baillie-PSW: Miller-Rabin to base 2, and a
  Lucas test. "Composite" means that the number isn't prime, failed a test of one of those three kinds,
  or had no parameter for the Lucas test. The tests are proved to follow their definitions when they
  use long division. *Most long leaves use transforms instead, and those are only tested.*
- **Every leaf has a label,** which was worked out for that very number, and not before a split.
- **The printing.** Once the command line is accepted, the tree is worked out from its values. Unless a
  factor is refused or the output can't be written, the run prints the drawing and exits with 0. The
  leaves on its lines, with their exponents, multiply back to the number, and each is written out in
  full after its own label. The summary is "Fully factored." only if every leaf is called proved
  prime. If any is called composite, it ends with "left, with no factor up to" and the limit. The line
  that gives D follows it exactly when a hunt has left a composite.

### Checked as it runs
- A leaf is only labeled modulo a power plus or minus one that it divides. Otherwise it's labeled by
  long division.
- The digits of each long product are measured against the rounding bound before a transform gets
  them, and they're multiplied the long way if they're too large.
- What a hunt finds is only reported and used if it's above 1 and divides its leaf exactly.

### Only tested
- **The sieve, the check for squares and the powers in floating point.** They're compared with
  dividing by each prime, with Euler's criterion and with word-sized powers, and the whole search with
  trial division. The bounds on the floats' rounding are worked out by hand, in comments, and a test
  checks that the powers keep within them.
- **The transforms and src/ring.stet,** which label most leaves of over 210 digits or so, and 2^p - 1
  from about 155 digits. They're compared with long multiplication, up to the largest digits that they
  take. Their rounding bound is worked out by hand too.
- **That larger labels are right.** It's a published theorem that every prime passes the Lucas test,
  and that the Lucas-Lehmer test settles 2^p - 1. Choosing the modulus and the Lucas parameter has no
  proof either. The labels are compared with published primes and pseudoprimes, and with a separate
  test in Python.
- **That the halves are L and M, and that no leaf has primes from both.** A script works them out another
  way, from their complex roots, and checks that giving them as known factors changes no tree.
- **Which primes the search reports, and that it doesn't wait.** A script compares the lines with the
  trees, gives the primes back as known factors, and interrupts runs that would take many minutes.
- **The hunt's effort, what it finds, and that it ends.** No proof says that a composite that's left
  has had the curves in the table. The hunt's arithmetic is compared with long multiplication, up to
  the largest digits that it takes, and its curves with counting their points. The rates are measured
  or estimated, as above.
- **The hunt's order and its reports:** that the tree is the same on any number of cores, that short
  factors come first, that a find is divided out as often as it goes, and that each split is reported
  at once, with its smaller part written out in full. A script gives those numbers back as known
  factors.
- **That `--longest` changes nothing else:** a leaf that's short enough gets the same hunt as without
  it, and one that's left out stays whole. A script compares the leaves and the reports with those of a
  whole hunt, and of none.
- **How long a run takes.** It's proved that a piece is labeled before its search has taken twice as long
  as that does, but only by the program's own estimates of both. A script times long primes at high
  limits, and an exponent against its neighbor. A test tries the bases up to 800 for a transform that fits.
- That a base is replaced by its *smallest* root, and that known factors which overlap are split
  further than each would be alone.
- Reading the numbers on the command line, the labels' words, and the rest of the drawing: its first
  line, its outline, the pieces' names, which piece a leaf is drawn under, and the rest of its summary,
  such as how many composites are left. A script multiplies the printed leaves back.

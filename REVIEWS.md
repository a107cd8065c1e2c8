# Reviews

## 2027-01-09, of 456942b
I saw no wrong factor, label or count. There are two bugs, and both take minutes where seconds would do.
The times are on four cores with AVX-512.

### Bugs
1. **Some exponents of the bases 12 to 15 are about 40 times slower than their neighbors.**
   - Input: `14 32749`.
   - Right: a tree in about 3 s, as for the slightly longer `14 32771`. README.md warns of such times
     only for "some bases in the hundreds, and most larger ones".
   - Seen: the right tree, after 119 s. The others in this table were run four at a time.

   | Slow | Time | The next prime exponent | Time |
   |-|-|-|-|
   | `15 16381` | 25 s | `15 16411` | 0.7 s |
   | `15 32749` | 146 s | `15 32771` | 3.5 s |
   | `97 16381` | 97 s | `97 16411` | 2.7 s |
   | `13 65521` | stopped after 560 s | `13 65537` | 15 s |
   | `12 131071` | stopped after 560 s | `12 131101` | 63 s |

   Each slow exponent is just below a power of two. Also try `11 262139` and `10 524287`, which I
   expect to be slow too but didn't run.

2. **With a high limit, a long prime is searched for minutes before the search stops.**
   - Input: `2 132049 --limit 1e18`, which is a Mersenne prime.
   - Right: its tree in a few seconds. README.md says that "the search stops sooner if only primes are
     left", and without `--limit` the program proves it prime in 1.4 s.
   - Seen: the same tree, after 137 s. With `--limit 1e17`, `10 49081 --repunit` takes 240 s and not
     16 s, and `2 86243` takes 56 s and not 0.9 s.

### For the owner to decide
These are gaps that README.md or NOTES.md names, and that could hurt.
- **An L below 2D doesn't leave out what you asked it to.** `2 277 --hunt 40 --longest 50` hunts a
  composite of 78 digits, and had printed nothing when I stopped it after three minutes. The ticket
  would have it passed over, which takes 0.1 s. This is the open question in NOTES.md.
- **An interrupted search loses its finds.** `10 1000 --repunit --limit 1e15` has printed nothing if
  you stop it, though it finds most of its factors in 0.1 s. Only a hunt reports as it goes.
- **Aurifeuillean factors aren't split off.** `2 566 --plus --hunt 25` leaves a composite that algebra
  splits into two probable primes, of 85 and 86 digits. No hunt can reach those.
- **Large bases are slow.** A leaf of 30,000 digits takes 73 s in `1001 10007 --limit 1e6`, and 1.1 s
  in `11 28813 --limit 1e6`.
- **Exponents that are far too large are accepted without a warning.** `10 4294967295 7` hadn't even
  refused the 7 when I stopped it after a minute.

### What I tried
All of this was checked with Python's arithmetic or against published primes, and found nothing.
- 9,800 random numbers of all three forms, with bases up to 2^64 - 1. Each was run again with
  overlapping products of its leaves as known factors.
- 780 primes planted at the limit or just under it. Through a caller that isn't committed, 86,000
  ranges of the search around a known prime, including on both sides of 10^15 and just below 2^64.
- The labels of the long leaves of 11,800 numbers, with bases up to 1,500, and 15 published primes of
  up to 49,081 digits.
- 6,800 random numbers for the hunt. Those with a composite were hunted on 1 to 16 cores, with L at and
  beside a leaf's length, and resumed from what was reported.
- 3,280 primes and squares planted for the hunt. It found 98% of the primes of D digits, for D from 10
  to 16, and all of those with D - 5 or fewer.
- Odd and out-of-range arguments, known factors of up to 131,071 digits, a full or closed output,
  and signals during a hunt.

## 2027-01-09, of e348d85
A second review of the same code, which looked where the first didn't. I found no new bug. The code
hasn't changed, so the two bugs and five questions above are still open. The times are on four cores
with AVX-512.

### For the owner to decide
NOTES.md names or implies both of these, so neither is a bug.
- **A huge number's small factors wait for the label of what's left.** `2 1000151 --limit 1e9` prints
  nothing for 12 minutes, and then shows the factor 2000303, which is its very first candidate. The time
  goes on calling the other 301,070 digits composite, and no option skips that.
- **A hunt repeats what the search has settled.** `10 25013 --repunit --hunt 10` takes 76 s, and 2 s
  without the hunt, though the search has already ruled out every factor of up to 11 digits. It then says
  that it "may have missed some" of up to 10 digits, just under "no factor up to 100,000,000,000".

### What I tried
This was on the program that `stet release` makes, unless a line says otherwise, and it found nothing.
- **Without AVX-512.** A build with `--no-avx512` printed the same trees for over 300 numbers. In six
  timed runs it took at most 2.6 times as long.
- **The search against the hunt.** 307 numbers of up to 2,500 digits, with exponents of many factors and
  bases of awkward shapes, such as 255 × 2^22 or those beside 2^50 and 10^15. Each was searched to 10^9 or
  more, and also hunted with almost no search. Neither missed a prime up to the limit that the other
  found, except in leaves that `--longest` left out.
- **The hunt's highest rows.** Through a caller that isn't committed, Brent's curve (σ = 14152267) found
  the 40-digit factor of 2^1024 + 1 at each B1 from 400,000 to 4,000,000, and rightly not at 300,000.
  Whole hunts with D of 25 to 40 finished 2^256 + 1, 2^2048 + 1, 2^257 - 1, 2^293 - 1 and 71 ones.
- **The hunt on long leaves.** It found a known prime in each of 11 leaves of 2,500 to 18,500 digits,
  each just short of a length where its arithmetic changes to smaller digits.
- **Labels with large bases.** Python agreed on 15,000 long leaves with bases from 1,500 to 2,200,000,
  on both builds. 360 of them were primes.
- **Longer primes.** 11 published primes and probable primes were labeled rightly, up to 2^756839 - 1,
  which has 227,832 digits.
- **Other slow cases.** I timed 11,000 runs on numbers of mostly 2,000 to 12,000 digits, with bases below
  100. None took over 15 times the usual time for its length.
- **Resuming large trees.** Giving back all the leaves, up to 525 of them for `2 720720`, printed the
  same tree in about the same time.
- **Its surroundings.** 1 to 256 cores, a small stack or address space, `nohup`, stopping and
  continuing, a terminal that goes away, a closed or full standard error, a slow nonblocking pipe, a
  limit on file size, and options that are repeated or put among the factors.

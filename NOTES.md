# Notes

## Open questions about the spec
None.

## Rules that must always hold
1. The leaves multiply back to exactly the number that I asked for.
2. No prime factor up to the limit is left inside a composite leaf, whatever the shortcuts. That
   includes the primes that divide the exponent, and primes that divide the number more than once.
3. A label never says more than is known. A leaf that's called proved prime is prime, and one that's
   called composite isn't.
4. A factor that I supply is refused if it doesn't divide the number, and no tree is printed.
5. A correct factor that I supply is never refused or wasted: it's a leaf, or a product of leaves.
6. With `--hunt D`, no composite leaf of 2D digits or fewer is ever printed, even with
   `--longest`. Rules 1 to 5 hold whatever the hunt finds or misses.
7. The same command prints the same tree every time, on any number of cores.
8. With `--longest L`, a composite of L digits or fewer gets the same hunt as it does without it.
9. The count of composites that weren't hunted is exactly that of the tree's composites with more than
   L digits.
10. No leaf contains primes from both halves of a piece.
11. Every number that's reported as found divides the piece that's named, and a later run accepts it as
    a known factor.

## Other rules
- A piece that equals 1, which only Φ1(2) does, is left out of the tree.
- A prime that divides several pieces is shown under each of them.
- The summary counts a repeated composite each time, so the one line `15^2` is two composites.
- A known factor may be given twice, or be the whole number. Each is checked by itself, so giving a
  prime twice doesn't say that its square divides the number. 0 and 1 are refused.
- A piece's halves are shared out among the pieces just as known factors are. So a prime of the
  exponent that divides a half is split off an earlier piece that it divides too, even if it's above
  the limit: `20 55 --limit 1` splits 11 off Φ5(20), and `20 35 --limit 1` doesn't.
- Every leaf gets one of the three labels, however long that takes.
- For a base up to 100 and a number of up to 200,000 digits, a prime exponent takes at most about five
  times as long as its neighbors of like length.
- Once only primes are left, the run ends within a few times what their labels take, whatever the limit.
- Known factors don't make the search skip anything.
- The search splits a leaf's primes off from the smallest up. The last is the cofactor and gets no
  line, even if it's within the limit.
- Whether a prime gets a line depends on how it was split off that piece. So the search may report one
  that divides the exponent, or a composite that I supplied: `10 50026` reports 3 in Φ1(10).
- `--hunt D` takes a whole number from 10 to 40. It finds at least nine in ten of the primes of D
  digits, and misses one of D - 5 digits or fewer less than once in a thousand times.
- The hunt starts once the known factors are accepted and the search is over. It takes in every
  composite leaf that `--longest` doesn't leave out, even one that I supplied or that the hunt split
  off. It seeks short factors in all of them before long ones in any, uses every core, and stops once
  they're all split into primes.
- Each split is written to standard error at once, before its parts are labeled. The line has the
  smaller part, which may be composite, and which a later run accepts as a known factor.
- A find is divided out of its piece as often as it goes, and gets one line however often that is.
- The lines on standard error may come in another order on another number of cores.
- If a composite is left after a hunt, a line after the summary gives D, even if `--longest` left
  nothing to hunt. The exit code is still 0.
- `--longest L` needs `--hunt`, and takes a whole number from 1 to 1,000,000, in plain digits as D is.
  The hunt passes over a composite that has more than L digits, and more than 2D. The length is the
  leaf's own, after the search and the known factors.
- If the tree has composites of more than L digits, a last line counts them as the summary does. It
  gives L as I did, even if that's below 2D, and says "1 digit" if L is 1.

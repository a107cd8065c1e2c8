# Notes

## Open questions about the spec
- **Is a thousand ones in a row a power minus one?** It's (10^1000 - 1)/9, so `--repunit` asks for
  (b^n - 1)/(b - 1), beside the two forms that the spec names.
- **How far should the search go?** The spec doesn't say. `--limit` bounds the divisors that are
  tried, and a composite leaf is an ordinary answer, with exit code 0.
- **Do Aurifeuillean factors count as factors that algebra guarantees?** The spec names only the
  cyclotomic pieces, so they aren't split off. They can be given as known factors.
- **How large may the inputs be?** The spec speaks of word-sized modular powers, so the base and the
  limit fit in 64 bits. The exponent fits in 32, which allows numbers of over a billion digits.
- **Should a leaf that's too long to label be printed without a label?** The spec wants a label on
  each leaf, so nothing is printed until they all have one. For a piece of a million digits that
  takes over an hour, even if the search found its small factors at once. The alternative is a
  fourth label, such as "not tested".
- **Does continuing the work include skipping what's been searched?** The spec names only known
  factors, so each run searches from 2 again. The alternative is an option that says where to start.

## Rules that must always hold
1. The leaves multiply back to exactly the number that I asked for.
2. No prime factor up to the limit is left inside a composite leaf, whatever the shortcuts. That
   includes the primes that divide the exponent, and primes that divide the number more than once.
3. A label never says more than is known. A leaf that's called proved prime is prime, and one that's
   called composite isn't.
4. A factor that I supply is refused if it doesn't divide the number, and no tree is printed.
5. A correct factor that I supply is never refused or wasted: it's a leaf, or a product of leaves.

## Other rules
- A piece that equals 1, which only Φ1(2) does, is left out of the tree.
- A prime that divides several pieces is shown under each of them.
- The last line counts a repeated composite each time, so the one line `15^2` is two composites.
- A known factor may be given twice, or be the whole number. Each is checked by itself, so giving a
  prime twice doesn't say that its square divides the number. 0 and 1 are refused.

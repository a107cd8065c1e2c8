#!/usr/bin/env python3
"""Compares the times of runs that should take about as long as each other.

It counts processor time on one core, which other work on the machine hardly changes.
"""
import os

from trees import rng, run


def timed(*arguments):
    """Returns a run's seconds, and its tree."""
    before = os.times().children_user
    tree = run(*arguments, cores=1).stdout
    return os.times().children_user - before, tree


# An exponent just below a power of two, and the next prime.
seconds, tree = timed(15, 16381, None, 30_000)
assert seconds < 5 * timed(15, 16411, None, 30_000)[0], seconds
assert tree == f"""15^16381 - 1  (19,266 digits)
├─ Φ1(15)
│  ├─ proved prime    2
│  └─ proved prime    7
└─ Φ16381(15)
   └─ composite       {15**16381 // 14}  (19,265 digits)
1 composite is left, with no factor up to 30,000.
"""

# A long prime, with a limit that would take days to reach.
seconds, tree = timed(2, 44497, None, "1e19")
assert seconds < 6 * timed(2, 44497, None, 1)[0], seconds
assert tree == f"""2^44497 - 1  (13,395 digits)
└─ Φ44497(2)
   └─ proved prime    {2**44497 - 1}  (13,395 digits)
Fully factored.
"""

# These published numbers have only primes left once they're searched to `needed`. The limits are on
# both sides of where the search slows down, and of where it takes as long as the labels.
for base, exponent, form, needed, known in [
    (2, 44497, None, 1, []),
    (2, 86243, None, 1, []),
    (2, 42737, "--plus", 1, []),
    (11, 10867, None, 5, []),
    (7, 14221, "--repunit", 1, []),
    (2, 57131, None, 359585713337, [7535393191738347569]),
]:
    labels, tree = timed(base, exponent, form, needed, known)
    assert "Fully factored" in tree
    for limit in [int(10 ** rng.uniform(low, low + 2)) for low in (13, 15, 17)]:
        seconds, same = timed(base, exponent, form, limit, known)
        assert same == tree and seconds < 6 * labels, (base, exponent, limit, seconds, labels)

# A composite isn't labeled again for each find. These have two, and three.
for base, exponent, form, finds in [
    (10, 25073, "--repunit", [50147, 150439]),
    (2, 57131, None, [457049, 49644668023, 359585713337]),
]:
    for limit in ["1e12", "3e14"]:
        seconds = timed(base, exponent, form, limit)[0]
        assert seconds < 1.5 * timed(base, exponent, form, limit, finds)[0], (base, exponent, limit)

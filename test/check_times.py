#!/usr/bin/env python3
"""Compares the times of runs that should take about as long as each other.

It counts processor time on one core, which other work on the machine hardly changes.
"""
import os

from trees import run


def timed(*arguments):
    """Returns a run's seconds, and its tree."""
    before = os.times().children_user
    tree = run(*arguments, cores=1).stdout
    return os.times().children_user - before, tree


# An exponent just below a power of two, and the next prime.
seconds, tree = timed(15, 16381, None, 30_000)
assert seconds < 5 * timed(15, 16411, None, 30_000)[0], seconds
assert tree == f"""15^16381 - 1  (19,266 digits)
├─ Φ1(15)
│  ├─ proved prime    2
│  └─ proved prime    7
└─ Φ16381(15)
   └─ composite       {15**16381 // 14}  (19,265 digits)
1 composite is left, with no factor up to 30,000.
"""

# A long prime, with a limit that would take days to reach.
seconds, tree = timed(2, 44497, None, "1e19")
assert seconds < 6 * timed(2, 44497, None, 1)[0], seconds
assert tree == f"""2^44497 - 1  (13,395 digits)
└─ Φ44497(2)
   └─ proved prime    {2**44497 - 1}  (13,395 digits)
Fully factored.
"""

#!/usr/bin/env python3
"""Reads the trees that the built program prints, and checks them with Python's own arithmetic.

Only the built program runs the vector code and uses several cores.
"""
import hashlib
import math
import os
import subprocess

from trees import FORMS, composites, is_prime, leaves, rng


def primorial(limit):
    return math.prod(p for p in range(2, limit + 1) if is_prime(p))


# No small prime is left in a composite, for bases of every size.
small_primes = primorial(100_000)
for _ in range(400):
    base = rng.randrange(2, 1 << rng.choice([2, 4, 4, 10, 11, 32, 50, 51, 64]))
    case = (base, rng.randint(1, 900 // base.bit_length()), rng.choice(list(FORMS)), 100_000)
    assert all(math.gcd(leaf, small_primes) == 1 for leaf in composites(leaves(*case))), case

# Giving back a deeper search's leaves, shuffled and multiplied in pairs that overlap, loses nothing.
deep = leaves(3, 420, None, "1e10")
primes = [leaf for leaf in deep if leaf not in composites(deep)]
rng.shuffle(primes)
assert leaves(3, 420, None, 1, [primes[0]] + [p * q for p, q in zip(primes, primes[1:])]) == deep

# The last candidate of a round, and the first of the next.
assert 557057 in leaves(53392, 17, "--repunit", "1e8")
assert 426011 in leaves(26708, 13, "--repunit", "1e8")

# A thousand ones, and then the same with two published factors that are beyond the limit.
ones = leaves(10, 1000, "--repunit", "1e11")
assert 10893295001 in ones and len(composites(ones)) == 1
ones = leaves(10, 1000, "--repunit", "1e11", [14103673319201, 176144543406001])
assert ones[1680588011350901] == "proved prime" and len(composites(ones)) == 0

# Published factors that take billions of candidates to reach.
assert 190274191361 in leaves(2, 4096, "--plus", "2e11")
assert 2710954639361 in leaves(2, 8192, "--plus", "3e12")
assert leaves(2, 64, "--plus", "18446744073709551615").keys() == {274177, 67280421310721}
assert leaves(2, 4423, None, "1e9") == {2**4423 - 1: "proved prime"}

# Long leaves, which are labeled by Fourier transforms of several sizes. The primes are published.
assert list(leaves(10, 1031, "--repunit", "1e6").values()) == ["probably prime"]
assert list(leaves(3, 4177, "--repunit", "1e6").values()) == ["probably prime"]
assert leaves(2, 5807, "--plus", "1e6")[(2**5807 + 1) // 3] == "probably prime"
assert leaves(46, 512, "--plus", "1e6") == {46**512 + 1: "probably prime"}
for base in [2, 3, 7, 10, 12, 99, 1001, 65537]:
    for form in [None, "--plus"]:
        leaves(base, rng.randint(1500, 4000) // base.bit_length(), form, "1e6")

# Whole trees at full depth, where pieces share long progressions. The digest is of what the program
# printed before it was tuned, with a plain sieve and long division. For the eight numbers that have
# halves, it's of what the program printed before it knew of them, when it was given them as factors.
runs = [
    f"{base} {exponent}{form}"
    for base, first in [(10, 325), (2, 1020)]
    for exponent in range(first, first + 12)
    for form in ["", " --plus"]
]
runs += ["1000003 101 --limit 4e11", "1021 210 --limit 1e10"]
runs += ["10 20000", "10 8177 --repunit", "2 32768 --plus"]
trees = b"".join(subprocess.check_output([os.environ["PROGRAM"], *run.split()]) for run in runs)
expected = "b41fcdaad6916505c15a00a2f5b1d0c51b11862690ce486bfe75e8d270beff3b"
assert hashlib.sha256(trees).hexdigest() == expected

# The search stops once only primes are left, even if they're too long to label in the time that one
# round takes. Searching this published prime of 7,653 digits to the limit would take days.
command = [os.environ["PROGRAM"], "5", "10949", "--repunit", "--limit", "1e19"]
assert b"probably prime" in subprocess.check_output(command, timeout=120)

# The longest prime that's tried, which takes 44,495 squarings with none of them wrong.
assert b"proved prime" in subprocess.check_output([os.environ["PROGRAM"], "2", "44497"])

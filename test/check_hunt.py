#!/usr/bin/env python3
"""Checks the built program's hunts with Python's own arithmetic, and on several cores."""
import math
import os
import re
import subprocess
import threading

from trees import FORMS, checked_leaves, composites, is_prime, rng, run

FIND = re.compile(r"cyclo: found (\d+) in Φ(\d+)\((\d+)\)")


def hunt(base, exponent, form, limit, digits, known=()):
    """Returns each leaf's label by its value, after checking all that the hunt promises."""
    number = FORMS[form](base, exponent)
    outcome = run(base, exponent, form, limit, known, digits)
    labels = checked_leaves(outcome, number)
    left = composites(labels)
    assert all(leaf >= 10 ** (2 * digits) for leaf in left), outcome.args
    assert all(a == b or math.gcd(a, b) == 1 for a in labels for b in labels), outcome.args

    # Given back as known factors, its finds lead to the same tree with no hunt.
    finds = [map(int, FIND.fullmatch(line).groups()) for line in outcome.stderr.splitlines()]
    factors = []
    for factor, order, root in finds:
        assert pow(root, order, factor) == 1 and factor**2 <= number, outcome.args
        factors.append(factor)
    caveat = f"Hunted for factors of up to {digits} digits, and may have missed some.\n" if left else ""
    assert run(base, exponent, form, limit, [*known, *factors]).stdout + caveat == outcome.stdout
    return labels


# Bases of every size, with and without a search first.
for _ in range(150):
    base = rng.randrange(2, 1 << rng.choice([2, 4, 4, 10, 32, 64]))
    exponent = rng.randint(1, 400 // base.bit_length())
    hunt(base, exponent, rng.choice(list(FORMS)), rng.choice([1, 1000]), rng.randint(10, 12))


def planted(modulus, prime):
    """Returns a base b for which the modulus, a power of the prime, divides Φ7(b)."""
    while True:
        base = pow(rng.randrange(2, prime), modulus // prime * (prime - 1) // 7, modulus)
        if base != 1:
            return base + rng.randrange(1, (1 << 64) // modulus) * modulus


def random_prime(digits):
    while True:
        n = rng.randrange(10 ** (digits - 1), 10**digits)
        if n % 7 == 1 and is_prime(n):
            return n


def is_found(prime, digits):
    return prime in hunt(planted(prime, prime), 7, "--repunit", 1, digits)


# Nine in ten of the primes of D digits are found, and those of D - 5 digits nearly always.
for digits in [10, 13]:
    assert sum(is_found(random_prime(digits), digits) for _ in range(100)) >= 90, digits
    assert all(is_found(random_prime(digits - 5), digits) for _ in range(30)), digits

# The square or cube of a prime, inside a long leaf or as one that's supplied.
for digits, power in [(6, 3), (8, 2), (9, 2)]:
    prime = random_prime(digits)
    base = planted(prime**power, prime)
    for known in [[], [prime**power]]:
        assert f" {prime}^{power}\n" in run(base, 7, "--repunit", 1, known, 14).stdout, base

# 2^137 - 1 has 42 digits, so a hunt for 21 has to split it. Its primes have 20 and 22.
assert len(hunt(2, 137, None, 1, 21)) == 2

# The tree is the same on any number of cores, though some primes are found and others missed.
trees = {run(2, 1260, "--plus", 1, hunt=12, cores=cores).stdout for cores in [1, 2, 3, 4, 7]}
assert len(trees) == 1 and "composite" in trees.pop()

# A thousand ones, and their published primes of 14 to 16 digits.
ones = hunt(10, 1000, "--repunit", "1e6", 16)
assert {14103673319201, 1680588011350901, 176144543406001} <= ones.keys()

# A hunt that would take hours reports its finds as they come, and the easy ones first.
command = [os.environ["PROGRAM"], "10", "2000", "--repunit", "--limit", "1e6", "--hunt", "40"]
with subprocess.Popen(command, stderr=subprocess.PIPE, encoding="utf-8") as process:
    deadline = threading.Timer(300, process.kill)
    deadline.start()
    is_reported = "cyclo: found 176144543406001 in Φ125(10)\n" in process.stderr
    deadline.cancel()
    process.kill()
assert is_reported

# A hunt goes on if its finds can't be written.
closed = subprocess.check_output(["sh", "-c", '"$PROGRAM" 2 101 --hunt 16 2>&-'])
assert closed.endswith(b"Fully factored.\n")

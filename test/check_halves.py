#!/usr/bin/env python3
"""Checks the built program's trees against halves that are worked out from their complex roots."""
import decimal
import math
import re
from decimal import Decimal

from trees import FORMS, checked_leaves, rng, run

PIECE = re.compile(r"─ Φ(\d+)\((\d+)\)")


def square_free_part(n):
    """Takes for granted that the primes above 2,000 make a square, or have no square among them."""
    part = 1
    for p in range(2, 2000):
        while n % (p * p) == 0:
            n //= p * p
        if n % p == 0:
            n, part = n // p, part * p
    return part if math.isqrt(n) ** 2 == n else part * n


def jacobi(a, n):
    if n == 1 or a % n == 0:
        return int(n == 1)
    if a % 2 == 0:
        return jacobi(a // 2, n) * (-1 if n % 8 in (3, 5) else 1)
    return jacobi(n % a, a) * (-1 if a % 4 == n % 4 == 3 else 1)


def cos(x):
    total, term, k = Decimal(0), Decimal(1), 0
    while total + term != total:
        total, term, k = total + term, -term * x * x / ((k + 1) * (k + 2)), k + 2
    return total


def halves(base, order):
    """Returns L and M, or nothing if the piece has no halves.

    Each pair of roots of Φd gives (b + 1)^2 - 4 b cos^2, and the halves share out its two factors.
    """
    s = square_free_part(base)
    unit = s if s % 4 == 1 else 2 * s
    if order % (2 * unit) != unit:
        return []

    decimal.getcontext().prec = order * base.bit_length() // 6 + 50
    right_angle = Decimal(1)
    for _ in range(10):
        right_angle += cos(right_angle)
    cosines = [Decimal(1), cos(2 * right_angle / order)]
    while len(cosines) < 2 * order:
        cosines.append(2 * cosines[1] * cosines[-1] - cosines[-2])

    turns = [k if k % 2 else k + order for k in range(1, order // 2 + 1) if math.gcd(k, order) == 1]
    root = Decimal(base).sqrt()
    middles = [2 * jacobi(s, j) * root * cosines[j] for j in turns]
    return [round(math.prod(base + 1 + sign * middle for middle in middles)) for sign in (-1, 1)]


def check(base, exponent, form, limit, known=()):
    """Returns how many of the number's pieces have halves."""
    outcome = run(base, exponent, form, limit, known)
    labels = checked_leaves(outcome, FORMS[form](base, exponent))
    pairs = [halves(int(root), int(order)) for order, root in PIECE.findall(outcome.stdout)]
    for low, high in filter(None, pairs):
        assert not any(math.gcd(leaf, low) > 1 < math.gcd(leaf, high) for leaf in labels), outcome.args

    given = [half for pair in pairs for half in pair if half > 1]
    assert run(base, exponent, form, limit, [*known, *given]).stdout == outcome.stdout, outcome.args
    return len(list(filter(None, pairs)))


# These are in the Cunningham tables.
assert sorted(halves(2, 116)) == [107367629, 536903681]
assert sorted(halves(10, 20)) == [3541, 27961] and sorted(halves(3, 6)) == [1, 7]

# Every kind of s, with squares of every size, and bases that are powers.
counts = []
for _ in range(300):
    s = rng.choice([2, 3, 5, 6, 7, 10, 11, 13, 14, 15, 17, 21, 30, 33])
    base = s * rng.randrange(1, 1 << rng.choice([1, 1, 2, 4, 29])) ** 2
    base **= rng.choice([1, 1, 2, 3]) if base < 1000 else 1
    exponent = s * rng.randint(1, max(1500 // (s * base.bit_length()), 2))
    counts.append(check(base, exponent, rng.choice(list(FORMS)), rng.choice([1, 1, 100, 100_000])))
assert sum(count > 0 for count in counts) >= 100

# A long sum, and a known factor with a prime from each half.
assert check(401, 401, None, 1) == 1 and check(210, 210, "--plus", 1) == 1
assert check(10, 250, "--plus", 1, [4001 * 76001 * 1610501]) == 3

# 11 divides a half of Φ55(20), and so it's split off Φ5(20) too, as it would be if that were given.
assert check(20, 55, None, 1) == 2

#!/usr/bin/env python3
"""Estimates how often the levels in src/effort.stet miss a prime, by Dickman's function.

A curve finds a prime if its order is made of primes up to the bound, and at most one more up to a
hundred times that. The order is taken to be as likely to be so as any number near the prime, divided
by HEAD_START. Theory gives about 23 for Suyama's curves, but this fits the measured rates better.
"""
import math
import pathlib
import re

HEAD_START = 12
STEPS = 1000

# u rho(u) is the integral of rho from u - 1 to u.
RHO = [1.0] * (STEPS + 1)
for i in range(STEPS + 1, 20 * STEPS):
    RHO.append((RHO[i - STEPS] / 2 + math.fsum(RHO[i - STEPS + 1 :])) / (i - 0.5))


def rho(u):
    return RHO[round(u * STEPS)] if u >= 0 else 0


def chance_per_curve(digits, bound):
    size = digits * math.log(10) - math.log(HEAD_START)
    first, step = math.log(bound), math.log(100) / 100
    larger = [first + (k + 0.5) * step for k in range(100)]
    return min(1, rho(size / first) + sum(rho((size - t) / first) * step / t for t in larger))


def chance_of_missing(digits, levels):
    return math.prod((1 - chance_per_curve(digits, bound)) ** curves for bound, curves in levels)


source = (pathlib.Path(__file__).parent.parent / "src/effort.stet").read_text()
levels = []
for row in re.findall(r"(\d+) => Level \{ bound: ([\d_]+), curves: (\d+) \}", source):
    digits, bound, curves = map(int, row)
    levels.append((bound, curves))
    found, missed = 1 - chance_of_missing(digits, levels), chance_of_missing(digits - 5, levels)
    print(f"{digits}: finds {found:.1%} of primes near 10^{digits}, misses {missed:.0e} near 10^{digits - 5}")
    assert found >= 0.9 and missed < 0.001

#!/usr/bin/env python3
"""Checks what the built program's search writes to standard error, and when."""
import itertools
import os
import subprocess
import threading

from trees import FORMS, LEAF, is_prime, rng, run


def leaves_by_piece(outcome):
    branches = [text.split("\n", 1) for text in outcome.stdout.split("─ Φ")[1:]]
    return {name: {int(leaf) for _, leaf, _ in LEAF.findall(text)} for name, text in branches}


def check(base, exponent, form, limit, known=(), cores=None):
    """Returns the primes that were reported, after comparing them with what the search split off."""
    outcome = run(base, exponent, form, limit, known, cores=cores)
    unsearched = leaves_by_piece(run(base, exponent, form, 1, known))
    quiet_bound = 0 if FORMS[form](base, exponent) >= 10**20_000 else 10**11

    # The primes come off each leaf from the smallest up, until there's only one left.
    finds = []
    for name, leaves in leaves_by_piece(outcome).items():
        for rest in unsearched[name]:
            for prime in sorted(leaves):
                if quiet_bound < prime <= limit and prime < rest and rest % prime == 0:
                    finds.append((prime, name))
                while rest % prime == 0:
                    rest //= prime
    lines = [f"cyclo: found {prime} in Φ{name}" for prime, name in finds]
    assert sorted(outcome.stderr.splitlines()) == sorted(lines), outcome.args

    primes = [prime for prime, _ in finds]
    resumed = run(base, exponent, form, limit, [*known, *primes])
    assert (resumed.stdout, resumed.stderr) == (outcome.stdout, ""), outcome.args
    return primes


def is_reported(command, lines, cores=4):
    """Whether a run that would take many minutes writes all these lines within one."""
    arguments = [os.environ["PROGRAM"], *command.split()]
    settings = os.environ | {"STET_CORES": str(cores)}
    missing = set(lines)
    with subprocess.Popen(arguments, stderr=subprocess.PIPE, encoding="utf-8", env=settings) as process:
        deadline = threading.Timer(60, process.kill)
        deadline.start()
        while missing and (line := process.stderr.readline()):
            missing.discard(line.removeprefix("cyclo: found ").rstrip())
        deadline.cancel()
        process.kill()
    return not missing


outcome = run(10, 25073, "--repunit", 200_000)
assert outcome.stderr == "cyclo: found 50147 in Φ25073(10)\ncyclo: found 150439 in Φ25073(10)\n"
assert outcome.stdout == f"""(10^25073 - 1)/9  (25,073 digits)
└─ Φ25073(10)
   ├─ proved prime    50147
   ├─ proved prime    150439
   └─ composite       {10**25073 // 9 // 50147 // 150439}  (25,063 digits)
1 composite is left, with no factor up to 200,000.
"""

# Numbers of just over 20,000 digits, with many pieces. Some have halves, and some known factors.
for _ in range(8):
    base, form = rng.choice([2, 3, 10, 12, 49]), rng.choice([None, "--repunit"])
    exponent = next(n for n in itertools.count(420, 420) if base**n > 10**20_010)
    primes = check(base, exponent, form, 10 ** rng.randint(3, 7), cores=rng.choice([1, 3, 4]))
    assert check(base, exponent, form, 10**6, [rng.choice(primes) for _ in range(5)])

# These have 20,000 digits, and then 20,001.
assert not check(10, 20_000, None, 10**6) and check(10, 20_000, "--plus", 10**7)
assert not check(10, 20_000, "--repunit", 10**6) and check(10, 20_001, "--repunit", 10**6)

# 1093 divides Φ364(2) twice, and a composite that I give is split like any other.
assert check(2, 364 * 195, None, 2000).count(1093) == 1
assert {233, 1103} & set(check(2, 29 * 2310, None, 2000, [233 * 1103])) == {233}

# In a short number, the nearest candidates on each side of 100,000,000,000.
for order, step in itertools.product([61, 101], [-1, 1]):
    prime = next(n for n in itertools.count(10**11, step) if n % order == 1 and is_prime(n))
    base = pow(rng.randrange(2, prime), (prime - 1) // order, prime)
    assert (prime in check(base, order, "--repunit", prime)) == (step == 1), prime

# A find waits neither for the label of what's left, nor for the end of the search.
assert is_reported("2 1000151 --limit 1e9", ["2000303 in Φ1000151(2)"])
assert is_reported("2 4096 --plus --limit 1e19", ["190274191361 in Φ8192(2)"])

# Nor does it wait for another piece, on any number of cores. The longest has over 300,000 digits,
# and would be searched for over a minute at the higher limit.
for limit, cores in itertools.product(["1e9", "2e17"], [1, 4]):
    lines = ["6602839 in Φ1100473(2)", "23 in Φ11(2)"]
    assert is_reported(f"2 1100473 --limit {limit}", lines, cores)

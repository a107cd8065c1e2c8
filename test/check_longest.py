#!/usr/bin/env python3
"""Checks --longest against the same command with no hunt, and with a whole one."""
from trees import FORMS, LEAF, checked_leaves, composites, leaves, rng, run


def check(base, exponent, form, limit, digits, longest, known=(), cores=None):
    """Returns how many composites were left out, and how many splits were made."""
    number = FORMS[form](base, exponent)
    searched = leaves(base, exponent, form, limit, known)
    whole = run(base, exponent, form, limit, known, digits)
    outcome = run(base, exponent, form, limit, known, digits, cores, longest)
    labels = checked_leaves(outcome, number)

    # A long composite stays as the search left it, and any other is split just as in a whole hunt.
    passed = [leaf for leaf in composites(searched) if len(str(leaf)) > max(longest, 2 * digits)]
    taken = [leaf for leaf in searched if leaf not in passed]

    def is_in_taken(factor):
        return any(leaf % factor == 0 for leaf in taken)

    expected = {*passed, *filter(is_in_taken, checked_leaves(whole, number))}
    assert labels.keys() == expected, outcome.args
    finds = [line for line in whole.stderr.splitlines() if is_in_taken(int(line.split()[2]))]
    assert sorted(outcome.stderr.splitlines()) == sorted(finds), outcome.args

    count = sum(len(str(leaf)) > longest for leaf in composites(labels))
    if count == 0:
        assert outcome.stdout == whole.stdout, outcome.args
    else:
        subject, verb = ("1 composite", "was") if count == 1 else (f"{count} composites", "were")
        length = "1 digit" if longest == 1 else f"{longest:,} digits"
        assert outcome.stdout.splitlines()[-2:] == [
            f"Hunted for factors of up to {digits} digits, and may have missed some.",
            f"{subject} of more than {length} {verb} not hunted.",
        ], outcome.args
    return count, len(finds)


# L is at or just below a leaf's length, or at one of its own ends. Often it's below 2D.
outcomes = []
for _ in range(200):
    base = rng.randrange(2, 1 << rng.choice([2, 4, 4, 10, 32]))
    exponent = rng.randint(2, 600 // base.bit_length())
    form, limit = rng.choice(list(FORMS)), rng.choice([1, 1000])
    lengths = [len(str(leaf)) for leaf in composites(leaves(base, exponent, form, limit))]
    longest = rng.choice([1, 1_000_000, *lengths, *(max(length - 1, 1) for length in lengths)])
    cores = rng.choice([1, 3, 4])
    outcomes.append(check(base, exponent, form, limit, rng.randint(10, 12), longest, cores=cores))
assert sum(left_out > 0 and splits > 0 for left_out, splits in outcomes) >= 50

# A known composite is hunted, though the rest of its piece is too long.
assert check(2, 397, None, 1, 10, 30, [2383 * 6353 * 50023 * 53993 * 202471]) == (1, 4)

# A whole hunt of this number takes many minutes.
outcome = run(10, 10000, None, "1e11", hunt=20, longest=200)
assert outcome.stdout.endswith("7 composites of more than 200 digits were not hunted.\n")
printed = LEAF.findall(outcome.stdout)
assert sum(label == "composite" and len(digits) > 200 for label, digits, _ in printed) == 7

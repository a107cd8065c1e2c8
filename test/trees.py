"""Runs the built program for the scripts here, and reads its trees."""
import os
import random
import re
import subprocess
import sys

sys.set_int_max_str_digits(0)
LEAF = re.compile(r"─ (proved prime|probably prime|composite) +(\d+)(?:\^(\d+))?")
FORMS = {
    None: lambda b, n: b**n - 1,
    "--plus": lambda b, n: b**n + 1,
    "--repunit": lambda b, n: (b**n - 1) // (b - 1),
}
rng = random.Random(1)


def is_prime(n):
    if n < 4:
        return n > 1
    twos = ((n - 1) & (1 - n)).bit_length() - 1
    for _ in range(20 if n.bit_length() < 500 else 2):
        x = pow(rng.randrange(2, n - 1), (n - 1) >> twos, n)
        if x != 1 and all(pow(x, 1 << i, n) != n - 1 for i in range(twos)):
            return False
    return True


def run(base, exponent, form, limit, known=(), hunt=None, cores=None, longest=None):
    arguments = [base, exponent, *known, "--limit", limit] + ([form] if form else [])
    arguments += ["--longest", longest] if longest else []
    command = [os.environ["PROGRAM"], *map(str, arguments + (["--hunt", hunt] if hunt else []))]
    settings = os.environ | ({"STET_CORES": str(cores)} if cores else {})
    return subprocess.run(command, check=True, capture_output=True, encoding="utf-8", env=settings)


def leaves(base, exponent, form, limit, known=()):
    return checked_leaves(run(base, exponent, form, limit, known), FORMS[form](base, exponent))


def checked_leaves(outcome, number):
    """Returns each leaf's label by its value, after checking the labels and the product."""
    labels, product = {}, 1
    for label, digits, power in LEAF.findall(outcome.stdout):
        leaf = int(digits)
        assert leaf > 1 and is_prime(leaf) == (label != "composite"), (outcome.args, leaf)
        labels[leaf] = label
        product *= leaf ** int(power or 1)
    assert product == number, outcome.args
    return labels


def composites(labels):
    return [leaf for leaf, label in labels.items() if label == "composite"]

#!/usr/bin/env python3
"""Checks what the built program's search writes to standard error, and when."""
import os
import subprocess
import threading

from trees import run


def is_reported(command, lines, cores=4):
    """Whether a run that would take many minutes writes all these lines within one."""
    arguments = [os.environ["PROGRAM"], *command.split()]
    settings = os.environ | {"STET_CORES": str(cores)}
    missing = set(lines)
    with subprocess.Popen(arguments, stderr=subprocess.PIPE, encoding="utf-8", env=settings) as process:
        deadline = threading.Timer(60, process.kill)
        deadline.start()
        while missing and (line := process.stderr.readline()):
            missing.discard(line.removeprefix("cyclo: found ").rstrip())
        deadline.cancel()
        process.kill()
    return not missing


outcome = run(10, 25073, "--repunit", 200_000)
assert outcome.stderr == "cyclo: found 50147 in Φ25073(10)\ncyclo: found 150439 in Φ25073(10)\n"
assert outcome.stdout == f"""(10^25073 - 1)/9  (25,073 digits)
└─ Φ25073(10)
   ├─ proved prime    50147
   ├─ proved prime    150439
   └─ composite       {10**25073 // 9 // 50147 // 150439}  (25,063 digits)
1 composite is left, with no factor up to 200,000.
"""

# A find waits neither for the label of what's left, nor for the end of the search.
assert is_reported("2 1000151 --limit 1e9", ["2000303 in Φ1000151(2)"])
assert is_reported("2 4096 --plus --limit 1e19", ["190274191361 in Φ8192(2)"])

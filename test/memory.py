#!/usr/bin/env python3
"""A heap takes all of its memory when it's made, and as much as README.md says."""

import os
import subprocess
import sys
import tempfile

CAPACITY = 2_000_000

if not os.path.exists("/proc/self/smaps_rollup"):
    with open(os.environ["SKIP_FILE"], "w") as reason:
        reason.write("it needs Linux's /proc to see a program's memory")
    sys.exit(0)


def memory_at(program, stage):
    """The bytes that the system has provided by this stage, apart from the program's code."""
    assert program.stdout.readline().strip() == stage
    with open(f"/proc/{program.pid}/smaps_rollup") as lines:
        [kilobytes] = [int(line.split()[1]) for line in lines if line.startswith("Anonymous:")]
    print(file=program.stdin, flush=True)
    return kilobytes * 1024


with tempfile.TemporaryDirectory() as folder:
    path = f"{folder}/memory"
    subprocess.run(["stet", "build", "tests/memory/main.stet", "-o", path], check=True)
    with subprocess.Popen([path], stdin=subprocess.PIPE, stdout=subprocess.PIPE, text=True) as run:
        started, made, used = [memory_at(run, stage) for stage in ["started", "made", "used"]]
        assert run.stdout.read().strip() == str(CAPACITY)
    assert run.returncode == 0

per_cell = (made - started) / CAPACITY
print(f"{per_cell:.1f} bytes a cell when made, and {used - made} bytes more in all when used")

# The smallest of a heap's lists, the cache's pages, takes 750,000 bytes.
assert used - made <= 64 * 1024, "using the heap took memory that making it should have"

# README.md gives 38 to 40, and each list may be rounded up to a huge page of 2 MB.
assert 38 <= per_cell <= 45

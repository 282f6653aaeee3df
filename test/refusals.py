#!/usr/bin/env python3
"""The compiler refuses a program that could lose a cell, or give up one that it doesn't hold.

The proofs suppose that each handle is released exactly once. Only its type makes users do that.
"""

import os
import re
import subprocess
import tempfile

KINDS = ["CellList", "CellArray", "CellMap", "CellTree"]

PROGRAM = """import trickle {{ CellHeap, {kind} }}

fn main() {{
  var heap = CellHeap<Int>.new(4, 0)
  var ours = {kind}<Int>.new(edit heap)
  {lines}
}}
"""

RELEASE = "ours.release(edit heap)"

# Each mistake's lines, and the error that it has to get.
FORGET = ["_ = ours.share(edit heap)", RELEASE], "not-finished"
RELEASE_TWICE = [RELEASE, RELEASE], "use-after-move"
COPY_HANDLE = ["other = copy ours", "other.release(edit heap)", RELEASE], "unmet-trait"
COPY_HEAP = ["var other = copy heap", "ours.release(edit other)"], "unmet-trait"
SET_SIZE = ["ours.size = 1", RELEASE], "private-field"


def errors_of(folder, kind, lines):
    path = f"{folder}/misuse.stet"
    with open(path, "w") as file:
        file.write(PROGRAM.format(kind=kind, lines="\n  ".join(lines)))
    check = subprocess.run(["stet", "check", path], capture_output=True, text=True)
    errors = set(re.findall(r": error: ([\w-]+):", check.stdout + check.stderr))
    assert (check.returncode == 0) == (not errors), check
    return errors


# A program has to be inside the package's folder to import it by name.
os.makedirs("tmp", exist_ok=True)
with tempfile.TemporaryDirectory(dir="tmp") as folder:
    for kind in KINDS:
        assert errors_of(folder, kind, [RELEASE]) == set(), kind
        mistakes = [FORGET, RELEASE_TWICE, COPY_HANDLE, COPY_HEAP]
        for lines, error in mistakes + ([] if kind == "CellTree" else [SET_SIZE]):
            errors = errors_of(folder, kind, lines)
            assert errors == {error}, (kind, lines, errors)

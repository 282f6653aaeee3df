#!/usr/bin/env python3
"""The compiler refuses a program that could lose a cell, or give up one that it doesn't hold.

The proofs suppose that each handle and cursor is released exactly once. Only its type makes users
do that. They also suppose that each is used with its own heap, so a heap has to be given an id.
"""

import os
import re
import subprocess
import tempfile

KINDS = ["CellList", "CellArray", "CellMap", "CellTree"]

PROGRAM = """import trickle {{ CellHeap, {kind} }}

fn main() {{
  var heap = CellHeap<Int>.new({arguments})
  {lines}
}}
"""

# The lines that make `ours`.
STRUCTURE = ["var ours = {kind}<Int>.new(edit heap)"]
CURSOR = ["structure = {kind}<Int>.new(edit heap)", "var ours = structure.cursor(edit heap)",
          "structure.release(edit heap)"]

RELEASE = "ours.release(edit heap)"

# Each mistake's lines, and the error that it has to get.
FORGET = ["_ = ours.share(edit heap)", RELEASE], "not-finished"
RELEASE_TWICE = [RELEASE, RELEASE], "use-after-move"
COPY_HANDLE = ["other = copy ours", "other.release(edit heap)", RELEASE], "unmet-trait"
COPY_HEAP = ["var other = copy heap", "ours.release(edit other)"], "unmet-trait"
SET_SIZE = ["ours.size = 1", RELEASE], "private-field"
NEVER_RELEASE = [], "not-finished"
ASK_AFTER_RELEASE = [RELEASE, "_ = ours.next(edit heap)"], "use-after-move"


def errors_of(folder, kind, start, lines, arguments="4, 0, id: 0"):
    path = f"{folder}/misuse.stet"
    body = "\n  ".join(start + lines).format(kind=kind)
    with open(path, "w") as file:
        file.write(PROGRAM.format(kind=kind, arguments=arguments, lines=body))
    check = subprocess.run(["stet", "check", path], capture_output=True, text=True)
    errors = set(re.findall(r": error: ([\w-]+):", check.stdout + check.stderr))
    assert (check.returncode == 0) == (not errors), check
    return errors


# A program has to be inside the package's folder to import it by name.
os.makedirs("tmp", exist_ok=True)
with tempfile.TemporaryDirectory(dir="tmp") as folder:
    errors = errors_of(folder, "CellList", STRUCTURE, [RELEASE], arguments="4, 0")
    assert errors == {"arg-count"}, ("a heap was made without an id", errors)

    for kind in KINDS:
        of_structure = [FORGET, RELEASE_TWICE, COPY_HANDLE, COPY_HEAP]
        of_structure += [] if kind == "CellTree" else [SET_SIZE]
        of_cursor = [FORGET, NEVER_RELEASE, RELEASE_TWICE, COPY_HANDLE, ASK_AFTER_RELEASE]
        for start, mistakes in [(STRUCTURE, of_structure), (CURSOR, of_cursor)]:
            assert errors_of(folder, kind, start, [RELEASE]) == set(), (kind, start)
            for lines, error in mistakes:
                errors = errors_of(folder, kind, start, lines)
                assert errors == {error}, (kind, start, lines, errors)

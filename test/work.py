#!/usr/bin/env python3
"""No call hides work from the heap's meter that grows with the structures or with the garbage.

`stet eval --cost` counts all that a run does, and gives the same count on every run.
"""

import json
import subprocess

# The large map is big enough to be prefetched from hints.
SMALL, LARGE = 31, 131_071

# These take steps for each level or each cell. Any other call has to cost the same at any size.
GROWING = {"array_get", "array_set", "array_pop", "map_get", "map_put", "map_remove", "walk",
           "count_garbage", "ask_array_and_map", "go_through", "prepend_long"}

line = f"steps_of(each(Call.all), each(Room.all), each({SMALL}, {LARGE}))"
command = ["stet", "eval", "tests/work.tests", "--json", "--cost", "--for", "5m", line]
[report] = json.loads(subprocess.run(command, check=True, stdout=subprocess.PIPE).stdout)["lines"]
assert report["outcome"] == "ran", report["message"]

scenes = {}
for case in report["cases"]:
    assert case["ending"] == "finished", case
    call, room, size = case["choices"]
    scenes[call, room, int(size)] = case["work"], int(case["results"][0])

calls, rooms, _ = map(set, zip(*scenes))
assert GROWING < calls and len(scenes) == len(calls) * len(rooms) * 2, "some scenes didn't run"


def cost(call, room, size):
    """The work and the steps of the call alone."""
    work, steps = scenes[call, room, size]
    setup_work, setup_steps = scenes["nothing", room, size]
    return work - setup_work, steps - setup_steps


for call in sorted(calls - {"nothing"}):
    for room in sorted(rooms):
        small_work, small_steps = small = cost(call, room, SMALL)
        large_work, large_steps = large = cost(call, room, LARGE)
        scene = f"{call} with {room}: (work, steps) went from {small} to {large}"
        assert small_work > 0, scene
        if call in GROWING:
            assert large_work / (large_steps + 1) <= 2 * small_work / (small_steps + 1), scene
        else:
            assert large == small, scene

#!/usr/bin/env python3
"""Damages a segment that's large enough to have shortcuts, and runs the built program, $PROGRAM.

A command has to do just what it does on the intact file, or report the damage and change nothing.
`check` and `merge` have to report it. It flips a bit in every Nth byte, where N is the argument.
"""
import pathlib
import sys

import pictag

STRIDE = int(sys.argv[1]) if len(sys.argv) > 1 else 7
COUNT = 65_536 + 40
SEGMENT, MANIFEST = pathlib.Path("art/1.segment"), pathlib.Path("art/manifest")


def id_of(rank):
    return 10 + rank + rank // 1000  # With gaps, so that the chunks of IDs are read.


def run(command, input=""):
    result = pictag.run(*command.split(), input=input, may_fail=True)
    return result.code, result.output, result.errors, MANIFEST.read_bytes()


def run_and_undo(command, input=""):
    result = run(command, input)
    if result[3] != manifest:
        MANIFEST.write_bytes(manifest)
    return result


# Most chunks of ranks are stored as steps, which keeps the file small. The last one is packed.
ranks = [(number + 1027) % 65_536 for number in range(65_536)]
ranks += [65_536 + 17 * n % 40 for n in range(40)]
lines = [f"{id_of(rank)} cat{' rare' * (n % 8195 == 0)}\n" for n, rank in enumerate(ranks)]
assert run("init")[0] == run("add", "".join(lines))[0] == run(f"hide {id_of(ranks[0])}")[0] == 0
manifest, intact = MANIFEST.read_bytes(), SEGMENT.read_bytes()

# The header, the IDs, a group of tags, two lists, the ranks and the shortcuts.
assert (int.from_bytes(intact[8:16], "little") - 16) // 12 == 1 + 65 + 1 + 2 + 65 + 5

COMMANDS = [
    ("search rare cat", ""),
    ("search --count cat", ""),
    ("search --count cat --without rare", ""),
    (f"hide {id_of(30_000)}", ""),  # One picture is found by the shortcuts, and many by a scan.
    ("hide " + " ".join(str(id_of(rank)) for rank in range(5, COUNT, 8192)), ""),
    ("add", f"{id_of(50_000)} cat"),
    ("add", f"{id_of(50_000) - 1} cat"),
]

right = {command: run_and_undo(*command) for command in COMMANDS}
assert [result[0] for result in right.values()] == [0, 0, 0, 0, 0, 1, 0]
assert right[COMMANDS[0]][1].split() == [str(id_of(rank)) for rank in sorted(ranks[8195::8195])]

refusal = (3, "", f"pictag: {SEGMENT} is damaged or missing\n", manifest)
last_refused = {}
for at in range(0, len(intact), STRIDE):
    damaged = bytearray(intact)
    damaged[at] ^= 1 << at % 8
    SEGMENT.write_bytes(damaged)
    assert run("check") == run("merge") == refusal, at
    for command in COMMANDS:
        result = run_and_undo(*command)
        assert result in (refusal, right[command]), (at, command, result)
        if result == refusal:
            last_refused[command] = at

assert last_refused[COMMANDS[3]] > last_refused[COMMANDS[4]], "a hide reads the shortcuts"

#!/usr/bin/env python3
"""Merges a large index with the built program, $PROGRAM, while hiding pictures and searching.

The results are compared with Python's sets. The argument is the number of pictures.
"""
import os
import re
import subprocess
import sys
import time

sys.dont_write_bytecode = True
sys.path.insert(0, os.path.join(os.path.dirname(os.path.abspath(__file__)), "..", "demo"))
from pictures import pictures

COUNT = int(sys.argv[1]) if len(sys.argv) > 1 else 500_000
SEGMENTS = 4
PICTAG = [os.environ["PROGRAM"], "art"]
QUERIES = [  # the wanted tags, and the unwanted
    (["ink"], []),
    (["artist7"], []),
    (["cat", "watercolor", "chibi"], []),
    (["fandom3", "dragon"], ["digital"]),
    (["character30_1", "portrait"], []),
]

tagged = {tag: set() for wanted, unwanted in QUERIES for tag in wanted + unwanted}
hidden = set()


def run(*args, input=None):
    return subprocess.run([*PICTAG, *args], input=input, capture_output=True, text=True, check=True)


def expect_search(wanted, unwanted):
    """Returns how many blocks the search unpacked."""
    matches = set.intersection(*(tagged[tag] for tag in wanted))
    expected = sorted(matches.difference(hidden, *(tagged[tag] for tag in unwanted)))
    result = run("search", "--explain", *wanted, *(f"--without={tag}" for tag in unwanted))
    assert expected and list(map(int, result.stdout.split())) == expected, (wanted, unwanted)
    return int(result.stderr.split()[1])


def expect_searches():
    assert int(run("search", "--count").stdout) == COUNT - len(hidden)
    return sum(expect_search(*query) for query in QUERIES)


def start_merge():
    return subprocess.Popen([*PICTAG, "merge"], stdout=subprocess.PIPE, text=True)


run("init")
lines = []
for picture, tags in pictures(COUNT):
    lines.append(f"{picture} {' '.join(tags)}\n")
    for tag in tagged.keys() & tags:
        tagged[tag].add(picture)
    if len(lines) * SEGMENTS >= COUNT or picture == COUNT:
        run("add", input="".join(lines))
        lines.clear()

unpacked_before = expect_searches()

with start_merge() as killed:
    time.sleep(0.2)
    killed.kill()
expect_searches()

to_hide = sorted(tagged["ink"])
with start_merge() as merge:
    while merge.poll() is None:
        picture = to_hide.pop(len(to_hide) // 3)
        run("hide", str(picture))
        hidden.add(picture)
        expect_search(["ink"], [])
    report = merge.stdout.read()

assert merge.returncode == 0 and len(hidden) > 1, "pictures can be hidden while a merge runs"
unpacked_after = expect_searches()
run("check")
print(f"{report}hid {len(hidden)} meanwhile; blocks unpacked: {unpacked_before}, then {unpacked_after}")

original, reordered = map(int, re.findall(r"order: (\d+) bytes", report))
[segment] = set(os.listdir("art")) - {"manifest"}
assert os.path.getsize(f"art/{segment}") == reordered
assert f"kept the new order, saving {original - reordered} bytes" in report
assert reordered < 0.9 * original, "renumbering saves at least a tenth"
assert unpacked_after < unpacked_before, "renumbering lets searches skip more"

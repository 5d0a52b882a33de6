#!/usr/bin/env python3
"""Merges a large index with the built program, $PROGRAM, while hiding pictures and searching.

Then it retags and deletes some, before a second merge and during it. Last, it replaces some and
adds others from one input during a merge, and then replaces them all.

The results are compared with Python's sets. The argument is the number of pictures.
"""
import fcntl
import os
import re
import signal
import subprocess
import sys
import time

sys.dont_write_bytecode = True
sys.path.insert(0, os.path.join(os.path.dirname(os.path.abspath(__file__)), "..", "demo"))
from pictures import pictures

COUNT = int(sys.argv[1]) if len(sys.argv) > 1 else 500_000
SEGMENTS = 4
PICTAG = [os.environ["PROGRAM"], "art"]
QUERIES = [  # the wanted tags, and the unwanted
    (["ink"], []),
    (["artist7"], []),
    (["cat", "watercolor", "chibi"], []),
    (["fandom3", "dragon"], ["digital"]),
    (["character30_1", "portrait"], []),
    ([], ["portrait", "landscape", "cat", "dragon", "city", "anime", "realism", "digital", "ink"]),
]

tagged = {tag: set() for wanted, unwanted in QUERIES for tag in wanted + unwanted}
hidden, deleted = set(), set()
highest_id = COUNT


def run(*args, input=None):
    return subprocess.run([*PICTAG, *args], input=input, capture_output=True, text=True, check=True)


def expect_search(wanted, unwanted):
    """Returns how many blocks the search unpacked."""
    matches = set.intersection(*[tagged[tag] for tag in wanted] or [set(range(1, highest_id + 1))])
    expected = sorted(matches.difference(hidden, deleted, *(tagged[tag] for tag in unwanted)))
    query = [*wanted, *(f"--without={tag}" for tag in unwanted)]
    result = run("search", "--explain", *query)
    assert expected and list(map(int, result.stdout.split())) == expected, (wanted, unwanted)

    # Without --explain, the cores share a long search.
    assert run("search", *query).stdout == result.stdout
    assert int(run("search", "--count", *query).stdout) == len(expected)
    return int(result.stderr.split()[1])


def expect_searches():
    assert int(run("search", "--count").stdout) == highest_id - len(hidden | deleted)
    unpacked = [expect_search(*query) for query in QUERIES]
    return sum(unpacked[:-1])  # The last query can't skip anything.


def cpu_ticks(process):
    with open(f"/proc/{process.pid}/stat") as stat:
        return sum(map(int, stat.read().rpartition(")")[2].split()[11:13]))


def start_paused_merge():
    """Returns a merge that's stopped in the middle of its work, however quick it is."""
    folder = os.open("art", os.O_RDONLY)
    fcntl.flock(folder, fcntl.LOCK_EX)  # It can't finish until this is released.
    merge = subprocess.Popen([*PICTAG, "merge"], stdout=subprocess.PIPE, text=True)
    deadline = time.monotonic() + 30
    while cpu_ticks(merge) < 5:
        assert merge.poll() is None and time.monotonic() < deadline, "a merge works with no lock"
        time.sleep(0.002)
    merge.send_signal(signal.SIGSTOP)
    os.waitpid(merge.pid, os.WUNTRACED)
    os.close(folder)
    return merge


def size_in_one_segment(path):
    """Returns the size of the segment that one add makes, which is in the order of the lines."""
    for args in ["init"], ["add", path]:
        subprocess.run([PICTAG[0], "plain", *args], capture_output=True, check=True)
    return os.path.getsize("plain/1.segment")


run("init")
lines = []
for picture, tags in pictures(COUNT):
    lines.append(f"{picture} {' '.join(tags)}\n")
    for tag in tagged.keys() & tags:
        tagged[tag].add(picture)
    if len(lines) * SEGMENTS >= COUNT or picture == COUNT:
        run("add", input="".join(lines))
        with open("pictures", "a") as file:
            file.writelines(lines)
        lines.clear()

unpacked_before = expect_searches()

with start_paused_merge() as killed:
    killed.kill()
expect_searches()

to_hide = sorted(tagged["ink"])


def hide_one():
    picture = to_hide.pop(len(to_hide) // 3)
    run("hide", str(picture))
    hidden.add(picture)
    expect_search(["ink"], [])


with start_paused_merge() as merge:
    try:
        hide_one()
        hide_one()
    finally:
        merge.send_signal(signal.SIGCONT)
    while merge.poll() is None:
        hide_one()
    report = merge.stdout.read()

assert merge.returncode == 0 and len(hidden) > 1, "pictures can be hidden while a merge runs"
unpacked_after = expect_searches()
run("check")
print(f"{report}hid {len(hidden)} meanwhile; blocks unpacked: {unpacked_before}, then {unpacked_after}")

original, reordered = map(int, re.findall(r"order: (\d+) bytes", report))
[segment] = set(os.listdir("art")) - {"lock", "manifest"}
assert os.path.getsize(f"art/{segment}") == reordered
assert size_in_one_segment("pictures") == original, "the original order's size is the real one"
assert f"kept the new order, saving {original - reordered} bytes" in report
assert reordered < 0.9 * original, "renumbering saves at least a tenth"
assert unpacked_after < unpacked_before, "renumbering lets searches skip more"


# One picture in a hundred is retagged, and another one is deleted.
late = {}  # the line of each retagged picture


def retag(ids, tags):
    late.update((picture, f"{picture} {' '.join(tags)}\n") for picture in ids)
    run("retag", input="".join(late[picture] for picture in ids))
    for tag, having in tagged.items():
        (having.update if tag in tags else having.difference_update)(ids)


def delete(ids):
    run("delete", *map(str, ids))
    deleted.update(ids)


retag(sorted({*range(7, COUNT, 100), *hidden}), ["ink", "artist7", "retagged"])
delete(sorted(set(range(50, COUNT, 100)) - hidden))
expect_searches()
dropped, remaining = len(late) + len(deleted), COUNT - len(deleted)

with start_paused_merge() as merge:
    try:
        retag(range(1, COUNT, 1000), ["cat", "watercolor", "chibi"])
        retag([7, min(hidden)], ["fandom3", "dragon"])
        delete([107])
        run("add", input="50\n107\n")
        deleted -= {50, 107}
        hidden -= {50, 107}
        for having in tagged.values():
            having -= {50, 107}
        expect_searches()
    finally:
        merge.send_signal(signal.SIGCONT)
    report = merge.stdout.read()

print(report, end="")
assert merge.returncode == 0, "pictures can be retagged and deleted while a merge runs"
assert report.startswith(f"merged 2 segments with {remaining:,} pictures\n")
assert report.endswith(f"dropped {dropped:,} outdated entries\n")
expect_searches()

assert run("merge").stdout.endswith(f"dropped {len(range(1, COUNT, 1000)) + 3:,} outdated entries\n")


def add_or_replace(ids, tags):
    added = sum(picture > highest_id or picture in deleted for picture in ids)
    lines = "".join(f"{picture} {' '.join(tags)}\n" for picture in ids)
    report = run("add", "--replace", input=lines).stdout
    assert report == f"added {added:,} pictures, replaced {len(ids) - added:,}\n", report
    deleted.difference_update(ids)
    for tag, having in tagged.items():
        (having.update if tag in tags else having.difference_update)(ids)


with start_paused_merge() as merge:
    try:
        edited = {*range(3, COUNT, 100), *range(150, COUNT, 200), *hidden}
        add_or_replace([*range(COUNT + 1, COUNT + 2001), *edited], ["ink", "fandom3", "dragon"])
        highest_id += 2000
        expect_searches()
    finally:
        merge.send_signal(signal.SIGCONT)
    report = merge.stdout.read()

assert merge.returncode == 0, "pictures can be replaced while a merge runs"
assert report.startswith(f"merged 1 segment with {remaining + 1:,} pictures\n"), report
expect_searches()
run("unhide", *map(str, hidden))
hidden.clear()
expect_searches()

report = run("add", "--replace", "pictures").stdout
assert report == f"added {len(deleted):,} pictures, replaced {COUNT - len(deleted):,}\n", report
for query in ["ink", "--without=fandom3"], ["cat", "watercolor"], ["retagged"]:
    plain = subprocess.run([PICTAG[0], "plain", "search", *query], capture_output=True, check=True)
    assert run("search", *query).stdout == plain.stdout.decode(), query
run("check")

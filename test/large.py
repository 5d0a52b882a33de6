#!/usr/bin/env python3
"""Changes and searches a large index during merges, with the built program, $PROGRAM.

There are three scenes, each of which goes on with the index that the last one left. The results are
compared with Python's sets. The argument is the number of pictures.
"""
import contextlib
import fcntl
import os
import re
import signal
import sys
import time

from pictag import line, run, seconds_so_far, start, without

sys.path.insert(0, os.path.join(os.path.dirname(os.path.abspath(__file__)), "..", "demo"))
from pictures import pictures

COUNT = int(sys.argv[1]) if len(sys.argv) > 1 else 500_000
SEGMENTS = 4
QUERIES = [  # the wanted tags, and the unwanted
    (["ink"], []),
    (["artist7"], []),
    (["cat", "watercolor", "chibi"], []),
    (["fandom3", "dragon"], ["digital"]),
    (["character30_1", "portrait"], []),
    ([], ["portrait", "landscape", "cat", "dragon", "city", "anime", "realism", "digital", "ink"]),
]


class Index:
    """Makes each change both to the index "art" and to sets of the IDs that it should have."""

    def __init__(self):
        self.ids, self.hidden = set(), set()
        self.tagged = {tag: set() for wanted, unwanted in QUERIES for tag in wanted + unwanted}
        run("init")

    def add_demo_pictures(self):
        """Adds them in several segments, and keeps all their lines in the file "pictures"."""
        lines = []
        for picture, tags in pictures(COUNT):
            lines.append(line(picture, tags))
            self.ids.add(picture)
            for tag in self.tagged.keys() & tags:
                self.tagged[tag].add(picture)
            if len(lines) * SEGMENTS >= COUNT or picture == COUNT:
                run("add", input="".join(lines))
                with open("pictures", "a") as file:
                    file.writelines(lines)
                lines.clear()

    def load(self, *command, ids, tags):
        """Gives the pictures these tags, by an add or a retag. Returns what that printed."""
        self.ids.update(ids)
        for tag, having in self.tagged.items():
            (having.update if tag in tags else having.difference_update)(ids)
        return run(*command, input="".join(line(picture, tags) for picture in ids)).output

    def hide(self, picture):
        run("hide", picture)
        self.hidden.add(picture)

    def unhide_all(self):
        run("unhide", *self.hidden)
        self.hidden.clear()

    def delete(self, ids):
        run("delete", *ids)
        for having in self.ids, self.hidden, *self.tagged.values():
            having.difference_update(ids)

    def expect_search(self, wanted, unwanted):
        """Returns how many blocks the search unpacked."""
        matches = self.ids.intersection(*(self.tagged[tag] for tag in wanted))
        expected = sorted(matches.difference(self.hidden, *(self.tagged[tag] for tag in unwanted)))
        query = [*wanted, *without(unwanted)]
        explained = run("search", "--explain", *query)
        assert expected and list(map(int, explained.output.split())) == expected, query

        # Without --explain, the cores share a long search.
        assert run("search", *query).output == explained.output
        assert int(run("search", "--count", *query).output) == len(expected)
        return int(explained.errors.split()[1])

    def expect_searches(self):
        """Returns how many blocks were unpacked by those that can skip any."""
        assert int(run("search", "--count").output) == len(self.ids) - len(self.hidden)
        unpacked = [self.expect_search(*query) for query in QUERIES]
        return sum(unpacked[:-1])


@contextlib.contextmanager
def paused_merge():
    """Gives a merge that stays stopped in the middle of its work, however quick it is."""
    folder = os.open("art", os.O_RDONLY)
    fcntl.flock(folder, fcntl.LOCK_EX)  # It can't finish until this is released.
    merge = start("merge")
    deadline = time.monotonic() + 30
    while seconds_so_far(merge) < 0.05:
        assert merge.poll() is None and time.monotonic() < deadline, "a merge works with no lock"
        time.sleep(0.002)
    merge.send_signal(signal.SIGSTOP)
    os.waitpid(merge.pid, os.WUNTRACED)
    os.close(folder)
    try:
        yield merge
    finally:
        merge.send_signal(signal.SIGCONT)


def report_of(merge):
    report, _ = merge.communicate()
    assert merge.returncode == 0, "pictures can be changed while a merge runs"
    print(report, end="")
    return report


def hide_during_a_merge(index):
    """The first merge is killed, and the second one renumbers the pictures."""
    unpacked_before = index.expect_searches()
    with paused_merge() as killed:
        killed.kill()
    killed.communicate()
    index.expect_searches()

    to_hide = sorted(index.tagged["ink"])

    def hide_one():
        index.hide(to_hide.pop(len(to_hide) // 3))
        index.expect_search(["ink"], [])

    with paused_merge() as merge:
        hide_one()
        hide_one()
    while merge.poll() is None:
        hide_one()

    report = report_of(merge)
    unpacked = index.expect_searches()
    run("check")
    print(f"hid {len(index.hidden)} meanwhile; blocks unpacked: {unpacked_before}, then {unpacked}")

    original, reordered = map(int, re.findall(r"order: (\d+) bytes", report))
    [segment] = set(os.listdir("art")) - {"lock", "manifest"}
    assert os.path.getsize(f"art/{segment}") == reordered
    assert os.path.getsize("plain/1.segment") == original, "the original order's size is real"
    assert f"kept the new order, saving {original - reordered} bytes" in report
    assert reordered < 0.9 * original, "renumbering saves at least a tenth"
    assert unpacked < unpacked_before, "renumbering lets searches skip more"


def retag_and_delete_during_a_merge(index):
    """Before the merge, one picture in a hundred is retagged, and another one is deleted."""
    retagged = sorted({*range(7, COUNT, 100), *index.hidden})
    deleted = sorted(set(range(50, COUNT, 100)) - index.hidden)
    index.load("retag", ids=retagged, tags=["ink", "artist7", "retagged"])
    index.delete(deleted)
    index.expect_searches()

    meanwhile = range(1, COUNT, 1000)
    with paused_merge() as merge:
        index.load("retag", ids=meanwhile, tags=["cat", "watercolor", "chibi"])
        index.load("retag", ids=[7, min(index.hidden)], tags=["fandom3", "dragon"])
        index.delete([107])
        index.load("add", ids=[50, 107], tags=[])
        index.expect_searches()

    report = report_of(merge)
    assert report.startswith(f"merged 2 segments with {COUNT - len(deleted):,} pictures\n")
    assert report.endswith(f"dropped {len(retagged) + len(deleted):,} outdated entries\n")
    index.expect_searches()
    assert run("merge").output.endswith(f"dropped {len(meanwhile) + 3:,} outdated entries\n")


def replace_during_a_merge(index):
    """One input replaces some pictures and adds others. After the merge, all are replaced."""

    def expected_report(ids):
        replaced = len(index.ids.intersection(ids))
        return f"added {len(ids) - replaced:,} pictures, replaced {replaced:,}\n"

    count = len(index.ids)
    edited = {*range(3, COUNT, 100), *range(150, COUNT, 200), *index.hidden}
    ids = [*range(COUNT + 1, COUNT + 2001), *edited]
    expected = expected_report(ids)
    with paused_merge() as merge:
        printed = index.load("add", "--replace", ids=ids, tags=["ink", "fandom3", "dragon"])
        assert printed == expected
        index.expect_searches()

    assert report_of(merge).startswith(f"merged 1 segment with {count:,} pictures\n")
    index.expect_searches()
    index.unhide_all()
    index.expect_searches()

    assert run("add", "--replace", "pictures").output == expected_report(range(1, COUNT + 1))
    for query in ["ink", "--without=fandom3"], ["cat", "watercolor"], ["retagged"]:
        assert run("search", *query).output == run("search", *query, index="plain").output, query
    run("check")


def main():
    index = Index()
    index.add_demo_pictures()

    # This index has the same pictures from one add, so in the order of their lines.
    run("init", index="plain")
    run("add", "pictures", index="plain")

    hide_during_a_merge(index)
    retag_and_delete_during_a_merge(index)
    replace_during_a_merge(index)


main()

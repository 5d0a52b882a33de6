#!/usr/bin/env python3
"""Measures searches that leave out thousands of tags, with the built program, $PROGRAM.

None may cost much more than a `check`, which reads every list in the index.
"""
import random

from pictag import line, run, without

COUNT, ARTISTS = 500_000, 20_000


def tags_of(picture):
    return f"artist{picture * 7919 % ARTISTS}", f"fandom{picture % 101}", f"style{picture % 3}"


def add(ids):
    run("add", input="".join(line(picture, tags_of(picture)) for picture in ids))


def expect_search(wanted, unwanted):
    needed, left_out = set(wanted), set(unwanted)
    ids = [n for n in range(COUNT) if left_out.isdisjoint(tags := tags_of(n)) and needed <= {*tags}]
    check = run("check")
    for option, expected in ([], ids), (["--count"], [len(ids)]):
        found = run("search", *option, *wanted, *without(unwanted))
        assert list(map(int, found.output.split())) == expected, (option, wanted, len(unwanted))
        assert found.seconds < 3 * check.seconds + 0.5 and found.mb < check.mb + 50, found.cost()


def expect_drawn_searches():
    for wanted in [], ["style0"], ["style1", "fandom7"], ["artist5"]:
        for most in 100, 2 * ARTISTS:
            artists = rng.sample(range(2 * ARTISTS), rng.randint(most // 4, most))
            unwanted = [f"artist{n}" for n in artists]
            unwanted += [f"fandom{n}" for n in rng.sample(range(101), rng.choice([0, 1, 60]))]
            unwanted += ["style2"] * rng.randint(0, 1)
            rng.shuffle(unwanted)
            expect_search(wanted, unwanted)


rng = random.Random(5)
run("init")
add(range(COUNT - 600))
for first in range(COUNT - 600, COUNT, 2):
    add([first, first + 1])
expect_drawn_searches()

run("merge")
expect_drawn_searches()
expect_search([], [f"artist{n}" for n in range(15_000)])

#!/usr/bin/env python3
"""Measures searches that leave out thousands of tags, with the built program, $PROGRAM.

None may cost much more than a `check`, which reads every list in the index.
"""
import os
import random
import subprocess

PICTAG = [os.environ["PROGRAM"], "art"]
COUNT, ARTISTS = 500_000, 20_000


def tags_of(picture):
    return f"artist{picture * 7919 % ARTISTS}", f"fandom{picture % 101}", f"style{picture % 3}"


def run(*args):
    """Returns the output, the seconds of CPU and the peak of memory in MB."""
    with subprocess.Popen([*PICTAG, *args], stdout=subprocess.PIPE, text=True) as process:
        output = process.stdout.read()
        _, status, usage = os.wait4(process.pid, 0)
    assert status == 0
    return output, usage.ru_utime + usage.ru_stime, usage.ru_maxrss / 1024


def add(ids):
    lines = "".join(f"{picture} {' '.join(tags_of(picture))}\n" for picture in ids)
    subprocess.run([*PICTAG, "add"], input=lines, capture_output=True, text=True, check=True)


def expect_search(wanted, unwanted):
    needed, left_out = set(wanted), set(unwanted)
    ids = [n for n in range(COUNT) if left_out.isdisjoint(tags := tags_of(n)) and needed <= {*tags}]
    _, check_seconds, check_mb = run("check")
    for option, expected in ([], ids), (["--count"], [len(ids)]):
        output, seconds, mb = run("search", *option, *wanted, *(f"--without={t}" for t in unwanted))
        assert list(map(int, output.split())) == expected, (option, wanted, len(unwanted))
        assert seconds < 3 * check_seconds + 0.5 and mb < check_mb + 50, f"{seconds:.2f} s, {mb:.0f} MB"


def expect_drawn_searches():
    for wanted in [], ["style0"], ["style1", "fandom7"], ["artist5"]:
        for most in 100, 2 * ARTISTS:
            unwanted = [f"artist{n}" for n in rng.sample(range(2 * ARTISTS), rng.randint(most // 4, most))]
            unwanted += [f"fandom{n}" for n in rng.sample(range(101), rng.choice([0, 1, 60]))]
            unwanted += ["style2"] * rng.randint(0, 1)
            rng.shuffle(unwanted)
            expect_search(wanted, unwanted)


rng = random.Random(5)
run("init")
add(range(COUNT - 600))
for first in range(COUNT - 600, COUNT, 2):
    add([first, first + 1])
expect_drawn_searches()

run("merge")
expect_drawn_searches()
expect_search([], [f"artist{n}" for n in range(15_000)])

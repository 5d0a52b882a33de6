#!/usr/bin/env python3
"""Times large changes among many segments whose IDs interleave, with the built program, $PROGRAM.

Each has to take about as long as it does if the same pictures are in one segment.
"""
import random

from pictag import run

COUNT, SEGMENTS = 2_000_000, 600


def load(index, *command, ids):
    with open("lines", "w") as file:
        file.writelines(f"{picture} cat\n" for picture in ids)
    return run(*command, "lines", index=index)


def expect_as_quick(index, plain, *command, ids):
    expected, actual = load(plain, *command, ids=ids), load(index, *command, ids=ids)
    assert actual.output == expected.output
    assert actual.seconds < 2 * expected.seconds + 0.5, (index, actual.cost(), expected.cost())


for index in "retagged", "plain":
    run("init", index=index)
    load(index, "add", ids=range(COUNT))
for n in range(SEGMENTS):
    load("retagged", "retag", ids=[n, COUNT - 1 - n])
expect_as_quick("retagged", "plain", "add", "--replace", ids=range(COUNT))

# The pictures have even IDs, and are dealt out among the segments in several ways.
rng = random.Random(4)
evens = range(0, COUNT, 2)
shuffled = rng.sample(evens, len(evens))
cuts = [0, *sorted(int(len(evens) * rng.random() ** 4) for _ in range(SEGMENTS - 1)), len(evens)]
for index, parts in {
    "in_turn": [evens[first::SEGMENTS] for first in range(SEGMENTS)],
    "any_sizes": [shuffled[start:end] for start, end in zip(cuts, cuts[1:])],
}.items():
    plain = f"{index}_plain"
    run("init", index=index)
    for part in parts:
        load(index, "add", ids=part)
    run("init", index=plain)
    load(plain, "add", ids=(picture for part in parts for picture in part))

    expect_as_quick(index, plain, "add", ids=range(1, COUNT, 2))
    expect_as_quick(index, plain, "retag", ids=range(0, COUNT, 3))
    expect_as_quick(index, plain, "add", "--replace", ids=range(COUNT + 1000))

#!/usr/bin/env python3
"""Times large changes among many segments whose IDs interleave, with the built program, $PROGRAM.

Each has to take about as long as it does if the same pictures are in one segment.
"""
import os
import random
import subprocess

COUNT, SEGMENTS = 2_000_000, 600


def run(index, *args, ids=()):
    """Returns the output, and the seconds of CPU."""
    with open("lines", "w") as file:
        file.writelines(f"{picture} cat\n" for picture in ids)
    with subprocess.Popen([os.environ["PROGRAM"], index, *args], stdout=subprocess.PIPE) as process:
        output = process.stdout.read()
        _, status, usage = os.wait4(process.pid, 0)
    assert status == 0
    return output, usage.ru_utime + usage.ru_stime


def expect_as_quick(index, plain, *args, ids):
    expected, plain_seconds = run(plain, *args, "lines", ids=ids)
    output, seconds = run(index, *args, "lines", ids=ids)
    assert output == expected
    assert seconds < 2 * plain_seconds + 0.5, f"{index} took {seconds:.2f} s, not {plain_seconds:.2f}"


for index in "retagged", "plain":
    run(index, "init")
    run(index, "add", "lines", ids=range(COUNT))
for n in range(SEGMENTS):
    run("retagged", "retag", "lines", ids=[n, COUNT - 1 - n])
expect_as_quick("retagged", "plain", "add", "--replace", ids=range(COUNT))

# The pictures have even IDs, and are dealt out among the segments in several ways.
rng = random.Random(4)
evens = range(0, COUNT, 2)
shuffled = rng.sample(evens, len(evens))
cuts = [0, *sorted(int(len(evens) * rng.random() ** 4) for _ in range(SEGMENTS - 1)), len(evens)]
for index, parts in {
    "in_turn": [evens[first::SEGMENTS] for first in range(SEGMENTS)],
    "any_sizes": [shuffled[start:end] for start, end in zip(cuts, cuts[1:])],
}.items():
    plain = f"{index}_plain"
    run(index, "init")
    for part in parts:
        run(index, "add", "lines", ids=part)
    run(plain, "init")
    run(plain, "add", "lines", ids=(picture for part in parts for picture in part))

    expect_as_quick(index, plain, "add", ids=range(1, COUNT, 2))
    expect_as_quick(index, plain, "retag", ids=range(0, COUNT, 3))
    expect_as_quick(index, plain, "add", "--replace", ids=range(COUNT + 1000))

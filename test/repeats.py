#!/usr/bin/env python3
"""Measures searches that repeat a tag thousands of times, with the built program, $PROGRAM."""
from pictag import run

REPEATS = 20_000

run("init")
for first in range(0, 100_000, 10_000):
    lines = "".join(f"{n} anime {'cat' * (n % 3 == 0)}\n" for n in range(first, first + 10_000))
    run("add", input=lines)

for once, repeated in (["--count"], ["anime"]), (["anime"], ["--without=cat"]):
    plain = run("search", *once, *repeated)
    found = run("search", *once, *repeated * REPEATS)
    assert found.output == plain.output
    assert found.seconds < plain.seconds + 0.25 and found.mb < plain.mb + 30, found.cost()

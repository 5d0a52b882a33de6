#!/usr/bin/env python3
"""Measures searches that repeat a tag thousands of times, with the built program, $PROGRAM."""
import os
import subprocess

PICTAG = [os.environ["PROGRAM"], "art"]
REPEATS = 20_000


def search(*args):
    """Returns the output, the seconds of CPU and the peak of memory in MB."""
    with subprocess.Popen([*PICTAG, "search", *args], stdout=subprocess.PIPE) as process:
        output = process.stdout.read()
        _, status, usage = os.wait4(process.pid, 0)
    assert status == 0
    return output, usage.ru_utime + usage.ru_stime, usage.ru_maxrss / 1024


subprocess.run([*PICTAG, "init"], check=True)
for first in range(0, 100_000, 10_000):
    lines = "".join(f"{n} anime {'cat' * (n % 3 == 0)}\n" for n in range(first, first + 10_000))
    subprocess.run([*PICTAG, "add"], input=lines, capture_output=True, text=True, check=True)

for once, repeated in (["--count"], ["anime"]), (["anime"], ["--without=cat"]):
    plain, plain_seconds, plain_mb = search(*once, *repeated)
    output, seconds, mb = search(*once, *repeated * REPEATS)
    assert output == plain
    assert seconds < plain_seconds + 0.25 and mb < plain_mb + 30, f"{seconds:.2f} s, {mb:.0f} MB"

#!/usr/bin/env python3
"""Times the built program, $PROGRAM, on tags that were chosen to crowd a table with a known hash."""
import itertools
import os
import subprocess

COUNT = 60_000


def is_crowded(tag):
    front = int.from_bytes(tag.encode(), "little") ^ 0x2020_2020_2020_2020
    product = (front ^ 0x9E37_79B9_7F4A_7C15) * 0xD6E8_FEB8_6659_FD93
    return (product >> 64 ^ product) % 2**18 < 2**13


def cpu_seconds(index, is_chosen):
    tags = filter(is_chosen, (f"{n:08x}" for n in itertools.count()))
    lines = "".join(f"{picture} {tag}\n" for picture, tag in zip(range(COUNT), tags))
    start = os.times().children_user
    for command, input in ("init", ""), ("add", lines), ("merge", ""), ("check", ""):
        args = [os.environ["PROGRAM"], index, command]
        subprocess.run(args, input=input, capture_output=True, text=True, check=True)
    return os.times().children_user - start


plain, crafted = cpu_seconds("plain", lambda tag: True), cpu_seconds("crafted", is_crowded)
assert crafted < 10 * plain + 0.5, f"crafted tags took {crafted:.2f} s, and plain ones {plain:.2f} s"

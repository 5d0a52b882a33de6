#!/usr/bin/env python3
"""Times the built program, $PROGRAM, on tags that were chosen to crowd a table with a known hash.

The dictionary no longer uses that hash, with which these tags took 200 times as long as plain ones.
Its hash now has a random seed, so this only guards against the old one coming back. A test in
src/dictionary.stet catches any hash that's the same on every run.
"""
import itertools

from pictag import run

COUNT = 60_000


def crowds_old_hash(tag):
    front = int.from_bytes(tag.encode(), "little") ^ 0x2020_2020_2020_2020
    product = (front ^ 0x9E37_79B9_7F4A_7C15) * 0xD6E8_FEB8_6659_FD93
    return (product >> 64 ^ product) % 2**18 < 2**13


def cpu_seconds(index, is_chosen):
    tags = filter(is_chosen, (f"{n:08x}" for n in itertools.count()))
    lines = "".join(f"{picture} {tag}\n" for picture, tag in zip(range(COUNT), tags))
    steps = ("init", ""), ("add", lines), ("merge", ""), ("check", "")
    return sum(run(command, index=index, input=input).seconds for command, input in steps)


plain, crafted = cpu_seconds("plain", lambda tag: True), cpu_seconds("crafted", crowds_old_hash)
assert crafted < 10 * plain + 0.5, f"crafted tags took {crafted:.2f} s, not {plain:.2f} s"

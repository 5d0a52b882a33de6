#!/usr/bin/env python3
"""Runs slow readers while uploads and merges keep coming, with the built program, $PROGRAM.

A reader only runs for a millisecond between two uploads, so that it's overtaken on any machine.
"""
import itertools
import os
import resource
import signal
import time

from pictag import run, seconds_so_far, start, without

COUNT, ARTISTS = 1_000_000, 20_000
new_ids = itertools.count(COUNT)


def add_one():
    run("add", input=f"{next(new_ids)} new\n")


def upload():
    add_one()
    run("merge", "--newest", "2")


def read_during(changes, *args):
    """Returns the reader's exit code and output. It may only do the work a few times over."""
    allowed = 4 * run(*args, may_fail=True).seconds + 0.5

    with start(*args) as reader:
        try:
            while reader.poll() is None:
                reader.send_signal(signal.SIGSTOP)
                if reader.returncode is None:  # Sending a signal may find that it has ended.
                    assert seconds_so_far(reader) < allowed, f"{args[0]} is still running"
                changes()
                reader.send_signal(signal.SIGCONT)
                time.sleep(0.001)
        finally:
            reader.kill()
        return reader.returncode, reader.stdout.read()


run("init")
run("add", input="".join(f"{n} artist{n % ARTISTS} style{n % 7}\n" for n in range(COUNT)))
add_one()

SEARCH = ["search", "--count", "--without=new", *without(f"artist{n}" for n in range(1000))]
FOUND = f"{COUNT - 1000 * COUNT // ARTISTS}\n"

assert read_during(upload, *SEARCH) == (0, FOUND)
assert read_during(upload, "check") == (0, "no damage found\n")

# There are more segments than open files, and each merge replaces many of them.
resource.setrlimit(resource.RLIMIT_NOFILE, (32, 32))
for _ in range(50):
    add_one()


def upload_many():
    for _ in range(7):
        add_one()
    run("merge", "--newest", "8")


assert read_during(upload_many, *SEARCH) == (0, FOUND)
assert read_during(upload_many, "check") == (0, "no damage found\n")
add_one()
assert sum(name.endswith(".segment") for name in os.listdir("art")) == 53, "none is left over"

with open("art/1.segment", "r+b") as segment:
    segment.seek(-1, os.SEEK_END)
    last = segment.read(1)[0]
    segment.seek(-1, os.SEEK_END)
    segment.write(bytes([last ^ 1]))
assert read_during(add_one, "check") == (3, "")

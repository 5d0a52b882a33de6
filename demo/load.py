"""Times a community's load: python3 demo/load.py PROGRAM FOLDER [PICTURES]

Five million pictures are added in ten segments and merged, and then a fiftieth more are added and
merged. Before and after each merge come 300 hides and unhides, and 1,000 searches. The inputs are
kept in FOLDER for the next run. Two programs that give the same answers print the same digest.
"""
import hashlib
import itertools
import os
import random
import shutil
import sys
import time

sys.dont_write_bytecode = True
from pictures import pictures

PROGRAM, FOLDER = sys.argv[1:3]
COUNT = int(sys.argv[3]) if len(sys.argv) > 3 else 5_000_000
SIZES = [COUNT // 10] * 10 + [COUNT // 50]
INPUTS = [f"{FOLDER}/{COUNT}.{n}.txt" for n in range(len(SIZES))]
INDEX = f"{FOLDER}/index"

rng = random.Random(1)
digest = hashlib.sha256()
totals = {}  # for each step, its seconds, its seconds of CPU and its peak of memory in MB


def run(step, *args):
    """Runs a command, and returns what it printed."""
    with open(f"{FOLDER}/output", "w+b") as output:
        start = time.perf_counter()
        to_output = [(os.POSIX_SPAWN_DUP2, output.fileno(), 1)]
        child = os.posix_spawn(PROGRAM, [PROGRAM, INDEX, *args], {}, file_actions=to_output)
        _, status, usage = os.wait4(child, 0)
        seconds, cpu, peak = totals.get(step, (0, 0, 0))
        totals[step] = (
            seconds + time.perf_counter() - start,
            cpu + usage.ru_utime + usage.ru_stime,
            max(peak, usage.ru_maxrss / 1024),
        )
        assert status == 0, args
        output.seek(0)
        if args[0] == "search":
            digest.update(hashlib.file_digest(output, "sha256").digest())
        else:
            print(output.read().decode(), end="")


def browse(step, highest_id):
    for _ in range(300):
        ids = [str(rng.randint(1, highest_id)) for _ in range(rng.randint(1, 20))]
        run(f"hides {step}", rng.choice(["hide", "hide", "unhide"]), *ids)

    for _ in range(1000):  # A tag is searched for as often as it's used.
        args = rng.sample(rng.choice(samples), rng.randint(1, 3))
        if rng.random() < 0.25:
            args.append(f"--without={rng.choice(rng.choice(samples))}")
        if rng.random() < 0.25:
            args.append("--count")
        run(f"searches {step}", "search", *args)


if not os.path.exists(INPUTS[-1]):
    os.makedirs(FOLDER, exist_ok=True)
    source = pictures(sum(SIZES))
    for path, size in zip(INPUTS, SIZES):
        with open(path, "w") as file:
            for picture, tags in itertools.islice(source, size):
                print(picture, " ".join(tags), file=file)

with open(INPUTS[0]) as file:
    samples = [line.split()[1:] for line in itertools.islice(file, 2000)]

shutil.rmtree(INDEX, ignore_errors=True)
run("adds", "init")
for path in INPUTS[:-1]:
    run("adds", "add", path)
browse("before merge 1", COUNT)
run("merge 1", "merge")
browse("after merge 1", COUNT)
run("adds", "add", INPUTS[-1])
browse("before merge 2", sum(SIZES))
run("merge 2", "merge")
browse("after merge 2", sum(SIZES))

for step, (seconds, cpu, peak) in totals.items():
    print(f"{step:24} {seconds:7.2f} s {cpu:7.2f} s of CPU {peak:6.0f} MB")
in_all = sum(total[0] for total in totals.values())
print(f"{'all':24} {in_all:7.2f} s, digest {digest.hexdigest()[:16]}")

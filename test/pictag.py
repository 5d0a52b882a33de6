"""Runs and measures the built program, $PROGRAM, for the scripts in this folder."""
import contextlib
import dataclasses
import os
import subprocess


@dataclasses.dataclass
class Result:
    code: int
    output: str
    errors: str
    seconds: float  # of CPU
    mb: float  # the peak of memory

    def cost(self):
        return f"{self.seconds:.2f} s and {self.mb:.0f} MB"


def start(*args, index="art", **streams):
    """Starts a command, whose output can be read from the process that's returned."""
    command = [os.environ["PROGRAM"], index, *map(str, args)]
    return subprocess.Popen(command, stdout=subprocess.PIPE, text=True, **streams)


def run(*args, index="art", input="", may_fail=False):
    """Runs a command to its end."""
    with start(*args, index=index, stdin=subprocess.PIPE, stderr=subprocess.PIPE) as process:
        with contextlib.suppress(BrokenPipeError), process.stdin:  # It may fail without reading.
            process.stdin.write(input)
        output, errors = process.stdout.read(), process.stderr.read()
        _, status, usage = os.wait4(process.pid, 0)
        code = process.returncode = os.waitstatus_to_exitcode(status)

    assert may_fail or code == 0, f"{args[0]} exited with {code}: {errors}"
    return Result(code, output, errors, usage.ru_utime + usage.ru_stime, usage.ru_maxrss / 1024)


def seconds_so_far(process):
    """Returns how much CPU a command has used, if it hasn't been waited for."""
    with open(f"/proc/{process.pid}/stat") as stat:
        ticks = sum(map(int, stat.read().rpartition(")")[2].split()[11:13]))
    return ticks / os.sysconf("SC_CLK_TCK")


def line(picture, tags):
    return f"{picture} {' '.join(tags)}\n"


def without(tags):
    return [f"--without={tag}" for tag in tags]

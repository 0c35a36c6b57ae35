# What the scripts share. They know the built program only by running it, so nothing here comes from src/.
import os
import subprocess

PROGRAM = os.environ["PROGRAM"]


# Runs the program, whatever its exit code is. It fails if that takes too long.
def attempt(*arguments, timeout=30, **options):
    return subprocess.run([PROGRAM, *map(str, arguments)], capture_output=True, timeout=timeout, **options)


def run(*arguments, given=b"", exit_code=0, timeout=30):
    done = attempt(*arguments, input=given, timeout=timeout)
    assert done.returncode == exit_code, (arguments, done.returncode, done.stderr[:500])
    return done


# Saves the tables as the file "code", and returns the report.
def compile_code(shortest, longest, rate):
    return run("compile", "-d", shortest, "-k", longest, "-r", rate, "-o", "code").stdout


def number(data):
    return int.from_bytes(data, "big")


# The cells, as a string of 0 and 1.
def unpacked(recording):
    return format(number(recording), f"0{8 * len(recording)}b")


def packed(cells):
    cells += "0" * (-len(cells) % 8)
    return int(cells, 2).to_bytes(len(cells) // 8, "big")


def obeys(recording, shortest, longest):
    ones = number(recording)
    if any(ones & (ones >> distance) for distance in range(1, shortest + 1)):
        return False

    # After this loop, a bit is set where a run that's too long ends.
    zeros = ones ^ ((1 << 8 * len(recording)) - 1)
    for _ in range(longest):
        zeros &= zeros >> 1
    return zeros == 0


assert obeys(b"\x24\x92", 2, 2) and not obeys(b"\x24\x92", 3, 9) and not obeys(b"\x24\x92", 0, 1)

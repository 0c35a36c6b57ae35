#!/usr/bin/env python3
# Checks the limits on lost wire and on junk from outside, at their real size, with the built program.
import random
from pathlib import Path

from common import compile_code, run

CODES = [(0, 1, "2/3"), (0, 2, "4/5"), (1, 7, "2/3"), (2, 10, "8/15")]
MOST_JUNK = 1_048_575


def encode(data, size):
    return run("encode", "code", "--frame", size, given=data).stdout


# The bytes from one mark to the next.
def period_of(size):
    return len(encode(bytes(2 * size), size)) - len(encode(bytes(size), size))


# `stretches` has the first and the last frame of each that should be reported. This reads a file,
# which isn't held whole as a pipe is.
def check(heard, size, data, stretches):
    Path("heard").write_bytes(heard)
    done = run("decode", "code", "heard", "--frame", size, exit_code=3 if stretches else 0, timeout=60)
    places = [(size * first, size * (last + 1)) for first, last in stretches]
    assert done.stderr.decode() == "".join(f"linecode: damaged: bytes {a} to {b - 1}\n" for a, b in places)
    expected = bytearray(data)
    for start, end in places:
        expected[start:end] = done.stdout[start:end]
    assert len(done.stdout) == len(data) and done.stdout == expected


rng = random.Random(1)

for shortest, longest, rate in CODES:
    compile_code(shortest, longest, rate)
    for size in [16, 1024, 65_536]:
        data = rng.randbytes(34 * size + 5)
        recording, period = encode(data, size), period_of(size)

        # The most junk, then 16 frames that are silent or gone, one that's intact, and 16 more gone.
        rest = recording[16 * period : 17 * period] + recording[33 * period :]
        other = encode(rng.randbytes(MOST_JUNK), size ^ 1 if size < 65_536 else 65_535)
        for junk in [bytes(MOST_JUNK), rng.randbytes(MOST_JUNK), other[:MOST_JUNK]]:
            check(junk + recording, size, data, [])
            check(junk + bytes(16 * period) + rest, size, data, [(0, 15), (17, 32)])
            check(junk + rest, size, data, [(0, 15), (17, 32)])

# The slowest junk is nothing but marks, each of which has a long frame to be checked.
compile_code(1, 7, "2/3")
data = rng.randbytes(200_000)
recording = encode(data, 65_536)
check((recording[:45] * 24_000)[:MOST_JUNK] + recording, 65_536, data, [])

# An hour, with a knot of up to 16 frames in each 40, or in each 4,000 of the smallest.
data = rng.randbytes(28_800_000)
for size, spacing in [(16, 4000), (1024, 40), (65_536, 40)]:
    recording, period = encode(data, size), period_of(size)
    parts, stretches, done = [], [], 0
    for first in range(1, len(data) // size - 17, spacing):
        last = first + rng.randrange(16)

        # It takes at least the first frame's check, and the last one's mark and first bytes.
        start = first * period + rng.randrange(period - 10)
        end = last * period + (period if last == first else rng.randrange(60, period + 1))
        parts.append(recording[done:start])
        stretches.append((first, last))
        done = end
    check(b"".join(parts) + recording[done:], size, data, stretches)

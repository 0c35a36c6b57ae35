#!/usr/bin/env python3
# Checks leaders from outside, at their real size, with the built program.
import os
import random

from common import compile_code, obeys, packed, run, unpacked

# The runs of these codes' leaders go from the shortest that there can be to some very long ones.
CODES = [(0, 1, "2/3"), (0, 2, "4/5"), (1, 3, "1/2"), (1, 7, "2/3"), (2, 10, "8/15"), (60, 255, "1/24")]
LONGEST = 1_000_000


# This adds up the time on all cores, so that it doesn't matter how busy the machine is.
def seconds(*arguments, given):
    before = os.times()
    run(*arguments, given=given)
    after = os.times()
    return after.children_user + after.children_system - before.children_user - before.children_system


rng = random.Random(1)
encode, decode = [(command, "code", "--frame", 1024) for command in ["encode", "decode"]]

for shortest, longest, rate in CODES:
    compile_code(shortest, longest, rate)
    for data in [b"", rng.randbytes(50_000)]:
        bare = run(*encode, given=data).stdout
        recording = run(*encode, "--leader", LONGEST, given=data).stdout
        assert recording[LONGEST:] == bare
        assert obeys(recording, shortest, longest), rate

        cells = unpacked(recording)
        for first in [0, 1, 8000, rng.randrange(8 * LONGEST), 8 * LONGEST - 9, 8 * LONGEST]:
            done = run(*decode, given=packed(cells[first:]))
            assert done.stdout == data and done.stderr == b"", (rate, first)

        assert seconds(*encode, "--leader", LONGEST, given=data) < seconds(*encode, given=data) + 1
        assert seconds(*decode, given=recording) < seconds(*decode, given=bare) + 1

    refusal = run(*decode, given=recording[:LONGEST], exit_code=1)
    assert refusal.stdout == b"" and b"no sync mark" in refusal.stderr

# Reports count from the output's first byte. This reads a file, which isn't held whole as a pipe is.
compile_code(1, 7, "2/3")
data = rng.randbytes(2_000_000)
recording = bytearray(run(*encode, "--leader", LONGEST, given=data).stdout)
recording[LONGEST + 2000 : LONGEST + 2010] = bytes(10)
with open("damaged", "wb") as file:
    file.write(packed(unpacked(recording)[8003:]))
done = run(*decode, "damaged", exit_code=3)
assert done.stderr == b"linecode: damaged: bytes 1024 to 2047\n"
assert done.stdout[:1024] == data[:1024] and done.stdout[2048:] == data[2048:]

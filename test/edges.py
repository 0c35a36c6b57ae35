#!/usr/bin/env python3
# Tries the built program on the hardest requests, and on a real file that changes while it's read.
import os
import random
import re
import subprocess
from pathlib import Path

from common import PROGRAM, attempt, compile_code, run


def is_below_capacity(shortest, longest, rate):
    return sum(2 ** (-rate * (run + 1)) for run in range(shortest, longest + 1)) > 1


# The highest rate, for one length of word or for any, is compiled within the limits or refused as
# too large. One more data bit is above capacity. Neither may hang or crash.
rng = random.Random(1)
compiled = too_large = 0
while compiled + too_large < 60:
    shortest = rng.randrange(rng.choice([3, 12, 120]))
    longest = min(shortest + 1 + rng.randrange(rng.choice([4, 20, 255])), 255)
    lengths = rng.sample(range(2, 25), rng.choice([1, 23]))
    rates = [(bits, length) for length in lengths for bits in range(length)]
    possible = [rate for rate in rates if is_below_capacity(shortest, longest, rate[0] / rate[1])]
    best, word_bits = max(possible, key=lambda rate: rate[0] / rate[1])
    request = ["compile", "-d", shortest, "-k", longest, "-o", "code", "-r"]

    above = run(*request, f"{best + 1}/{word_bits}", exit_code=1)
    assert b"is above capacity" in above.stderr, above
    if best == 0:
        continue

    done = attempt(*request, f"{best}/{word_bits}")
    if done.returncode == 1:
        assert re.match(rb"linecode: too large: .* more than [\d,]+ ", done.stderr), done
        too_large += 1
        continue

    assert done.returncode == 0, done
    assert int(re.search(rb"states +(\d+)", done.stdout)[1]) <= 256, done
    assert int(re.search(rb"window +(\d+)", done.stdout)[1]) <= 32, done
    data = rng.randbytes(rng.randrange(50_000))
    for options in [[], ["--frame", 999]]:
        recording = run("encode", "code", *options, given=data).stdout
        assert run("decode", "code", *options, given=recording).stdout == data, done.args
    compiled += 1

assert compiled >= 20 and too_large >= 5, (compiled, too_large)

# The program can't get far until its output is read, so the file is cut before most of it is.
compile_code(1, 7, "2/3")
Path("data").write_bytes(rng.randbytes(8_000_000))
run("encode", "code", "data", "-o", "recording")
for command, name in [("encode", "data"), ("decode", "recording")]:
    pipes = {"stdout": subprocess.PIPE, "stderr": subprocess.PIPE}
    with subprocess.Popen([PROGRAM, command, "code", name], **pipes) as child:
        assert child.stdout.read(1)
        os.truncate(name, os.path.getsize(name) - 1)
        _, message = child.communicate(timeout=30)
    assert child.returncode == 2 and name.encode() in message and b"changed" in message, message

# A file that's written again in place is a read error too, though every read of it succeeds.
with subprocess.Popen([PROGRAM, "encode", "code", "data"], **pipes) as child:
    assert child.stdout.read(1)
    with open("data", "r+b") as file:
        file.write(rng.randbytes(os.path.getsize("data")))
    _, message = child.communicate(timeout=30)
assert child.returncode == 2 and b"changed" in message, (child.returncode, message)

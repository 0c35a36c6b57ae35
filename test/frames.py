#!/usr/bin/env python3
# Checks framed recordings from outside, at their real size, with the built program.
import filecmp
import os
import random
import re
from pathlib import Path

from common import compile_code, obeys, packed, run, unpacked

CODES = [(1, 7, "2/3"), (0, 2, "4/5"), (1, 3, "1/2"), (1, 6, "2/3"), (2, 7, "1/2"), (2, 10, "8/15")]

rng = random.Random(1)
data = rng.randbytes(900_000) + bytes(100_000)

for shortest, longest, rate in CODES:
    compile_code(shortest, longest, rate)
    plain = run("encode", "code", given=data).stdout
    recording = run("encode", "code", "--frame", 1024, given=data).stdout
    assert len(recording) <= 1.05 * len(plain), rate
    assert run("decode", "code", "--frame", 1024, given=recording).stdout == data
    refusal = run("decode", "code", "--frame", 1024, given=plain, exit_code=1)
    assert refusal.stdout == b"" and b"no sync mark" in refusal.stderr

    assert obeys(recording, shortest, longest), rate

    # Every fourth frame has a slip, in its cells or in the mark before it. Nearly half of them lose
    # eight cells, so the recording drifts far from its place.
    cells = unpacked(recording)
    period = 8 * (len(recording) - len(run("encode", "code", "--frame", 1024, given=data[1024:]).stdout))
    parts = [cells[start : start + period] for start in range(0, len(cells), period)]
    slipped = range(0, len(data) // 1024, 4)
    for number in slipped:
        at = rng.randrange(rng.choice([500, period - 8]))
        count = rng.choice([-8, rng.randint(-8, 8)])
        gained = "".join(rng.choices("01", k=max(count, 0)))
        parts[number] = parts[number][:at] + gained + parts[number][at + max(-count, 0) :]

    done = run("decode", "code", "--frame", 1024, given=packed("".join(parts)), exit_code=3)
    assert len(done.stdout) == len(data)
    lines = {f"linecode: damaged: bytes {1024 * n} to {1024 * n + 1023}": n for n in slipped}
    reported = [lines[line] for line in done.stderr.decode().splitlines()]
    assert reported == sorted(set(reported))
    for start in range(0, len(data), 1024):
        assert done.stdout[start : start + 1024] == data[start : start + 1024] or start // 1024 in reported

# An hour, in the smallest frames and the largest.
compile_code(1, 7, "2/3")
Path("hour").write_bytes(rng.randbytes(28_800_000))
for size in [16, 65_536]:
    run("encode", "code", "hour", "--frame", size, "-o", "recording")
    run("decode", "code", "recording", "--frame", size, "-o", "again")
    assert filecmp.cmp("hour", "again", shallow=False)

    options = ["--input", "hour", "--frame", size, "--slips", 10, "--noise", 0]
    report = run("simulate", "code", *options, timeout=60).stdout
    assert re.search(rf"cells +{8 * os.path.getsize('recording'):,} ".encode(), report), report
    assert 0 < int(re.search(rb"frames damaged +(\d+) +-", report)[1]) <= 10, report

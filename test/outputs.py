#!/usr/bin/env python3
# Gives the built program each kind of input and output, with real links, pipes and redirections.
import itertools
import os
from pathlib import Path

from common import attempt, run

COMPILE = ["compile", "-d", "1", "-k", "7", "-r", "2/3"]

run(*COMPILE, "-o", "code")
tables = Path("code").read_bytes()

Path("in").touch()
os.symlink("in", "soft")
os.link("in", "hard")
NAMES = ["in", "./in", "soft", "hard"]

# However a file is given as the input, no name for it is accepted as the output. Another file is.
for data in [b"Dear Sir", b"Dear Sir, " * 9000]:
    recording = run("encode", "code", given=data).stdout
    for command, given, expected in [("encode", data, recording), ("decode", recording, data)]:
        sources = [[], ["-"], ["/dev/stdin"], *([name] for name in NAMES)]
        for source, out in itertools.product(sources, [*NAMES, "code", "other"]):
            Path("in").write_bytes(given)
            Path("other").write_bytes(given)
            with open("in", "rb") as file:
                done = attempt(command, "code", *source, "-o", out, stdin=file)
            assert Path("in").read_bytes() == given and Path("code").read_bytes() == tables, done.args
            if out == "other":
                assert done.returncode == 0 and Path(out).read_bytes() == expected, done
            else:
                assert done.returncode == 1 and b"would overwrite" in done.stderr, done

# Each command can write to a pipe that's named as its output, as by the shell's >(...).
recording = run("encode", "code", given=b"Dear Sir").stdout
for command, given, expected in [
    (COMPILE, b"", tables),
    (["encode", "code"], b"Dear Sir", recording),
    (["decode", "code"], recording, b"Dear Sir"),
]:
    reader, writer = os.pipe()
    done = attempt(*command, "-o", f"/dev/fd/{writer}", input=given, pass_fds=[writer])
    os.close(writer)
    with open(reader, "rb") as pipe:
        assert done.returncode == 0 and pipe.read() == expected, done

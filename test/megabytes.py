#!/usr/bin/env python3
# Carries megabytes through real codes with the built program, and checks the rules from outside.
import random
import re
from pathlib import Path

from common import compile_code, number, obeys, run

CODES = [
    (1, 3, 1, 2),
    (1, 7, 2, 3),
    (2, 7, 1, 2),
    (1, 6, 2, 3),
    (2, 10, 8, 15),
    (2, 13, 6, 11),
    (0, 6, 16, 17),
    (1, 7, 16, 24),
    (9, 30, 1, 4),
]

rng = random.Random(1)
data = rng.randbytes(3_000_001) + bytes(500_000) + b"\xff" * 500_000
Path("data").write_bytes(data)

for shortest, longest, data_bits, word_bits in CODES:
    name = f"({shortest},{longest}) {data_bits}/{word_bits}"
    report = compile_code(shortest, longest, f"{data_bits}/{word_bits}")
    window = int(re.search(rb"window +(\d+) word", report)[1])

    recording = run("encode", "code", given=data).stdout
    assert obeys(recording, shortest, longest), name
    assert run("decode", "code", given=recording).stdout == data, name

    # Files are read and written a piece at a time, by other code than pipes are.
    run("encode", "code", "data", "-o", "recording")
    assert Path("recording").read_bytes() == recording, name
    run("decode", "code", "recording", "-o", "again")
    assert Path("again").read_bytes() == data, name

    cell_count = 8 * len(recording)
    flips = {0, cell_count - 1, *rng.sample(range(cell_count), 2000)}
    damaged = bytearray(recording)
    for cell in flips:
        damaged[cell // 8] ^= 0x80 >> cell % 8
    heard = run("decode", "code", given=damaged, exit_code=3).stdout
    assert len(heard) == len(data), name

    # The window of data word n begins at codeword n.
    exposed = {cell // word_bits - back for cell in flips for back in range(window)}
    wrong = (number(heard) ^ number(data)).to_bytes(len(data), "big")
    for found in re.finditer(rb"[^\0]", wrong):
        for bit in range(8):
            if found[0][0] & 0x80 >> bit:
                assert (8 * found.start() + bit) // data_bits in exposed, name

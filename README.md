# linecode
Compiles run-length limits into a finite-state encoder and a sliding-block decoder by state
splitting, and reports how near capacity the code comes on a simulated steel-wire dictation machine.

Build it with `stet build -o out/linecode`, and put out/ on your PATH.

## Compiling a code
A one on the wire is a magnetic reversal. `-d` is the fewest zeros between two ones, `-k` is the most
zeros in a row, and a rate of 2/3 turns each 2 data bits into a codeword of 3 cells.

    $ linecode compile -d 1 -k 7 -r 2/3 -o rll.json
    limits      (1,7), so reversals are 2 to 8 cells apart
    capacity    0.679286 data bits in a cell
    rate        2/3 = 0.666667
    efficiency  98.14% of capacity
    states      4
    window      3 words, 9 cells (memory 0, lookahead 2)
    one flip    spoils at most 6 data bits
    tables      16 encoder edges, 55 decoder entries

    $ linecode show rll.json          # the same, and the encoder's table
    $ linecode encode rll.json SPEC.md -o letter.wire
    $ linecode decode rll.json letter.wire | cmp - SPEC.md

`encode` and `decode` read standard input if no file is named, and hold that or any other pipe in
memory. A file of any length goes through a piece at a time, on several cores.

The compiler tries many eigenvectors and ways of splitting, and keeps the code with the least states
times window. That's a search, so a smaller code may exist. The same request always gives the same one.

| Limits | Rate  | Efficiency | States | Window in words |
|--------|-------|------------|--------|-----------------|
| (0,2)  | 4/5   | 91.00%     | 1      | 1               |
| (1,3)  | 1/2   | 90.67%     | 2      | 1               |
| (1,6)  | 2/3   | 99.65%     | 25     | 6               |
| (2,7)  | 1/2   | 96.64%     | 7      | 4               |
| (2,10) | 8/15  | 98.44%     | 5      | 2               |

Each of those compiles in under 0.2 seconds. The slowest of some 270 requests took 0.7 seconds.

A rate above capacity is refused. So is a construction that needs runs over 255, codewords over 24
bits, a decoder of over 8,388,608 entries or a window of over 32 words, or that has more than 256
states or 1,048,576 edges at any stage. `--max-states` and `--max-window` ask for a smaller code.

## The wire
    $ linecode simulate rll.json --density 22
    ...
    dictation   4,000,000 bytes, 8 min 20 s, on 1454.5 m of wire

                                coded        uncoded
    cells                  48,000,008     32,000,000
    cell length (um)            30.30          45.45
    runs recorded              1 to 7    0 to 31,968
    cells misread               9,790      8,273,434
    data bits wrong             8,793      8,273,434
      outside a window              0              0
    bytes spoiled               5,302      1,940,090
    capacity delivered         98.01%         51.50%

This carries made-up 8-bit speech over the wire twice, with the code and as plain bits. An hour
of it takes about 0.2 seconds and 15 MB on four cores. Near reversals push each other apart, and
cancel if they're closer than `--blur`. The speed wanders by `--drift`, which matters more the longer
a run is, and `--noise` moves each reversal at random. The machine misplaces reversals, but never
loses count of the cells.

"Outside a window" counts wrong bits that no misread cell explains. Only the data around misread
cells is decoded and counted, since loading the code checks that every other window decodes rightly.
"Capacity delivered" is the bits of the intact bytes, as a share of what the cells could have carried.

## Formats and exit codes
A code's tables are JSON, described in src/encoder.stet and src/decoder.stet. A recording is packed
cells, highest bit first. It has no header, since a flip there would spoil everything: the data's
size is worked out from the recording's (src/layout.stet).

| Exit code | Meaning |
|-|-|
| 1 | The request, the tables or the recording's size was refused, or `--out` is an input |
| 2 | The command line is wrong, or a file can't be read or written |
| 3 | The recording is damaged. It was decoded anyway, and all of the output was written |
| 141 | The pipe that `encode` or `decode` was printing to was closed, as by `head` |

## What's proved, checked and tested
**Proved,** for any code that's accepted, compiled or edited, and any data of up to 2^48 bytes. The
first four are stated in src/rules.stet, and hold for the fast code that `encode` and `decode` run,
with its shuffles, tables, guessed states and joined pieces.
- A recording obeys the code's limits from its first bit to its last, across words and across pieces.
- A recording has the cells that its rate calls for, and less than a window and a byte more.
- A recording decodes to exactly the bytes that went in, and its size is never refused.
- However many cells are flipped, every data bit whose window has none of them comes back right.
- Tables that pass the checks below are safe: the encoder keeps the limits from any state, and the
  decoder gives the right data for every window that the encoder can make.
- Retracing never changes what's decoded, even from a damaged recording. Nothing is proved of the
  retracer itself. Its answer is encoded again on every piece, and one that gives the same cells is
  proved to be the decoder's. Otherwise the decoder's tables are used.
- A compiled code has the limits and the rate that were requested, and is within the states and the
  window that were allowed.
- In `simulate`, the wrong bits and spoiled bytes of a piece are those that decoding all of it would
  find, provided that the piece as it was recorded decodes to its data.

**Where the proofs stop:**
- They cover runs that finish. That there's no panic or hang is only tested.
- For `encode` and `decode`, they go from the bytes that each read gave to the bytes that are passed
  on to be written, which src/transfer.stet notes beside those calls. They say nothing if a file's
  contents change between two reads. Noticing that is only tested, and goes by the file's size and
  time, so a change that keeps both is missed. Opening, buffering and saving files, the command line,
  the printed reports and the tables' JSON are only tested too.
- They don't cover the report of damage. That exit code 3 comes exactly when the output would have
  another recording is only tested.
- `simulate` uses the proved encoder and decoder, but joins its pieces itself. That, and its other
  counts, are only tested.

**Checked each time that a code is compiled or loaded:** that its tables fit together, that its
encoder keeps the limits, and that its decoder undoes the encoder. A code can't be made without passing
these. That good tables do pass is only tested.

**Only tested:**
- The capacity, and that a rate is called above capacity exactly if it is.
- That the construction succeeds, is quick, stays small and leaves no two states equivalent.
- The refusals for size. No request is known that needs a window of over 32 words: the widest among
  some 8,700 hard ones had 20. So that refusal is tested with made-up graphs and a lower limit.
- That a long file which changes is a read error, and that the old output is left whole after that,
  a failed read, a full disk, a kill or a power loss.
- That `--out` is refused if it's an input, by any name or as `< file`.
- That the compiler, the dictation and the wire give exactly what their plain versions do. Those are
  in src/plain_steps.tests and src/plain.tests. That covers two shortcuts:
  - The wire's noise is estimated, and is worked out exactly only for a reversal that's near a cell's
    edge. The bounds on the estimates are tested (src/noise.stet).
  - Any piece can find its own random numbers, by skipping ahead (src/draws.stet). This and the
    estimates depend on how Stet's `random` makes its numbers, and their tests fail if that changes.

The scripts in test/ run the built program. They carry 4 MB through nine codes, check the limits, the
round trip and flips from outside, and try 60 requests at the edge of capacity, and real links and pipes.

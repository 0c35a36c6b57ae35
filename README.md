# linecode
A recording on steel wire is a row of zeros and ones, called cells, where a one is a magnetic reversal.
Reversals blur if they're too close, and the clock drifts if they're too far apart. You give `linecode`
the runs of zeros that your machine allows and a code rate, and it builds an encoder and a decoder by
state splitting. It then records and plays back files with them, and reports how near capacity they come
on a simulated wire.

## An example
Build the program with `stet build -o out/linecode`, and then `cd out`. These commands compile a code, record
a file in frames and play it back. Then they cut 800 bytes out of the recording, which costs only the frame
that those were in.

    $ ./linecode compile -d 1 -k 7 -r 2/3 -o rll.json
    limits      (1,7), so reversals are 2 to 8 cells apart
    capacity    0.679286 data bits in a cell
    rate        2/3 = 0.666667
    efficiency  98.14% of capacity
    states      4
    window      3 words, 9 cells (memory 0, lookahead 2)
    one flip    spoils at most 6 data bits
    tables      16 encoder edges, 55 decoder entries
    $ seq 50000 > memo
    $ ./linecode encode rll.json memo --frame 1024 -o memo.wire
    $ ./linecode decode rll.json memo.wire --frame 1024 | cmp - memo
    $ (head -c 10000 memo.wire; tail -c +10801 memo.wire) > knotted.wire
    $ ./linecode decode rll.json knotted.wire --frame 1024 -o heard
    linecode: damaged: bytes 6144 to 7167

## Compiling a code
`-d` is the fewest zeros between two ones, `-k` is the most zeros in a row, and a rate of 2/3 turns each
2 data bits into a codeword of 3 cells. The *window* is the cells that a data bit is decoded from.
`linecode show rll.json` prints the report again, with the encoder's table.

The compiler searches for the code with the least states times window, so a smaller one may exist. The
same request always gives the same code. Each of these six compiles in under 0.2 seconds, and the
slowest of some 270 requests took 0.7.

| Limits | Rate  | Efficiency | States | Window in words |
|--------|-------|------------|--------|-----------------|
| (0,2)  | 4/5   | 91.00%     | 1      | 1               |
| (1,3)  | 1/2   | 90.67%     | 2      | 1               |
| (1,6)  | 2/3   | 99.65%     | 25     | 6               |
| (1,7)  | 2/3   | 98.14%     | 4      | 3               |
| (2,7)  | 1/2   | 96.64%     | 7      | 4               |
| (2,10) | 8/15  | 98.44%     | 5      | 2               |

A rate above capacity is refused. So is a construction that needs runs over 255, codewords over 24
bits, a decoder of over 8,388,608 entries or a window of over 32 words, or that has more than 256
states or 1,048,576 edges at any stage. `--max-states` and `--max-window` ask for a smaller code.

## Recording and playing back
`encode` and `decode` take a file of any length, a piece at a time. They read standard input if no file
is named, and hold that or any other pipe in memory.

Without options, a recording is *plain*. A flipped cell spoils only the data whose window covers it, but
a clock that loses or gains a cell spoils all the rest.

`--frame N` guards against that. It records the data in frames of N bytes, from 16 to 65,536, each with a
sync mark before it and a check. An end mark follows the last. `decode` needs the same N. It writes every
frame, and prints a line for each stretch of them that fail their checks. A last line says if the
recording is "cut short" or has bytes "past its end". With `--frame 1024`, the six codes above make
recordings 2.6% to 3.7% longer, and with `--frame 16`, (1,7) makes them three times as long.

The start of a spool is never played back whole. So with `--frame`, `encode --leader L` first records L
bytes of idle wire, up to 1,000,000, and the framed recording follows unchanged. Playback may begin at any
cell of the leader. `decode` passes over what's left without a word, and its reports count from the
output's first byte.

| Exit code | Meaning |
|-|-|
| 1 | The request, the tables or the recording's size was refused, no sync mark was found, or `--out` is an input. |
| 2 | The command line is wrong, or a file can't be read or written. |
| 3 | The recording is damaged, or a framed one is cut short or added to. All of the output was still written. |
| 141 | The pipe that `encode` or `decode` was printing to was closed, as by `head`. |

## The damage that frames can take
**Slips and flips.** A slip loses or gains one to eight adjacent cells. A recording can have any number of
slips, with two whole frames between each and the next. It can also have four flips in each mark, where a
misplaced reversal is two, and any number of flips in the frames and their checks.

A slip then spoils at most one frame, which is its own or the one after its mark, and a flip only the
data whose window covers it. The output keeps its length, and data that imitates a mark does no harm. A
slip in the end mark's second half may be reported as a cut or an addition, though it spoils nothing.
A slip anywhere in the end mark may hide a byte that was lost or added at the end.

**A dropout in the last frame's mark** costs nothing. That mark has the frame's size twice, and if both
are lost, the end mark has to end the file. The exception is a recording of one frame after a leader or
junk, which can't be found if both halves of its mark are wiped out.

**Lost wire and junk.** A frame is *intact* if it and its mark are unharmed. An intact frame comes back
right, in its own place and unreported, in both of these cases:
- Wire is lost, even at the start, and that harms at most 16 frames in a row.
- Anything at all comes before the recording, which begins within the file's first 1,048,576 bytes, and
  one of its first 17 frames is intact. What came before is passed over without a word. NOTES.md's rule 10
  has the one exception.

Frames before the first intact one are read from where they should be. A frame that's spoiled or gone
before an intact one keeps its length, is reported, and may hold anything.

**A damaged leader** matters only if none of the first 17 frames is intact. Then half of a mark has to be
found in those same first bytes, and what's before it is read as part of the recording unless it looks like
a leader. A leader is a pattern of 48 runs, over and over, and within these limits its damage isn't reported.
- It can have four flips, and slips as far apart as a recording's. The first mark keeps its own limits.
- With more damage, it's still passed over if some stretch as long as the pattern has at most four flips
  and is within a slip of its place.
- If the first mark is wiped out, the leader's end takes its place. That needs a second mark within those
  bytes, and two patterns of leader. A leader whose last frame's worth is wiped out may look the same.

**Beyond these limits** nothing is promised about the data, nor where data or junk imitates a whole frame
with its check. Frames of another recording, in the same places, pass as this one's. So if junk has one of
another recording's first 17 frames, with the same code and N, that's the recording which is decoded. With
no frame that passes to go by, a mark is looked for up to half a frame from its place.

Wrong or incomplete output still comes with a report of damaged bytes or a cut, unless a wrong frame passes
its check. Each damaged frame has about one chance in 250 million of that. NOTES.md's rule 11 has an
exception for empty data.

## The simulated wire
`simulate` carries made-up 8-bit speech over the wire twice, with the code and as plain bits.

    $ ./linecode simulate rll.json --density 22 | tail -n 11
    dictation   4,000,000 bytes, 8 min 20 s, on 1454.5 m of wire

                                coded        uncoded
    cells                  48,000,008     32,000,000
    cell length (um)            30.30          45.45
    runs recorded              1 to 7    0 to 31,968
    cells misread               9,790      8,273,434
    data bits wrong             8,793      8,273,434
      outside a window              0              0
    bytes spoiled               5,302      1,940,090
    capacity delivered         98.01%         51.50%

Near reversals push each other apart, and cancel if they're closer than `--blur`. The speed wanders by
`--drift`, which matters more the longer a run is, and `--noise` moves each reversal at random. "Outside a
window" counts wrong bits that no misread cell explains. "Capacity delivered" is the bits of the intact
bytes, as a share of what the cells could have carried. Only the data around misread cells is decoded,
since loading the code checks that every other window decodes rightly.

With `--frame`, marks and checks count among the cells, and all of the recording is decoded as `decode`
would. Missing bytes are wholly wrong, and extra ones are ignored. The machine loses count of the cells only
with `--slips N`, which loses or gains a cell at N places in each column, after the other errors. A slip
isn't a misread cell, so its harm is "outside a window".

## Speed
An hour of dictation is 28.8 MB. These figures are for four cores.

| Job | What it takes |
|-|-|
| Encoding or decoding an hour in frames | Under a second, and 15 to 20 MB |
| Decoding an hour in which every frame fails | 0.3 seconds, or 2 in the smallest frames |
| Each place where wire is lost, in the smallest frames | Some 15 microseconds more |
| Junk or damaged data that's packed with marks | Some 3 seconds a megabyte in the largest frames |
| The longest leader | About 0.02 seconds more to encode, and 0.1 to decode |
| Simulating an hour | About 0.2 seconds, and 15 MB |
| Simulating an hour in frames | 0.5 seconds and 30 MB, or 2 to 4 seconds in the smallest frames |

## What's proved, and what's only tested
The proofs hold for any code that's accepted, compiled or edited, and any data of up to 2^48 bytes.

**Of codes,** it's proved that a compiled one has the limits and the rate that were requested, and is within
the states and the window that were allowed. Tables are checked each time that they're compiled or loaded.
If they pass, it's proved that the encoder keeps the limits from any state, and that the decoder gives the
right data for every window that the encoder can make. That good tables do pass is only tested.

**Of plain recordings,** these are proved for the fast code that `encode` and `decode` run. None of its
shortcuts can change what's decoded, even from a damaged recording.
- A recording obeys the code's limits from its first bit to its last, including across words.
- A recording has the cells that its rate calls for, and less than a window and a byte more.
- A recording decodes to exactly the bytes that went in, and its size is never refused.
- However many cells are flipped, every data bit whose window has none of them comes back right.

**Of framed recordings,** less is proved. That one decodes to what went in is only tested.
- A framed recording obeys the limits from its first bit to its last, with any leader. The leader and each
  mark are checked as they're made, and that those checks always pass is only tested.
- A leader is made as long as was asked. That it's then written once, before the first mark, is only tested.
- A single frame gives back every bit whose window is intact, provided that `decode` has found its first
  cell and its size. Finding those is only tested, and so are dividing the data into frames, putting them
  in order, and each frame's check.

**Of `simulate` without frames,** it's proved that the counts of a piece's wrong bits and spoiled bytes are
those that decoding the whole piece would give, provided that the piece was recorded rightly. Cutting out
the pieces, adding up their counts, and all of the other figures are only tested.

**The rest is only tested:**
- The proofs cover runs that finish, so it's only tested that there's no panic or hang.
- They're about bytes in memory. The command line, the reports, the tables' JSON, and reading and writing
  files are tested. That includes refusing an input as `--out`, and leaving the old output whole after a
  failed read, a full disk, a kill or a power loss.
- They say nothing if a file changes while it's read. Noticing that goes by the file's size and time, so a
  change that keeps both is missed.
- They cover no report of damage, so exit code 0 from `decode` doesn't prove that the data is right. It's
  tested that a plain recording gives exit code 3 exactly when encoding the output wouldn't give it back.
- The limits on the damage that frames can take are tested with random and chosen damage, and so is passing
  over a leader. For every length of run, tests show that four flips and a slip can't make half of a mark
  look like another or misplace it, and that four flips can't make one appear in a leader.
- Tests check the capacity, that a rate is called above capacity exactly if it is, and that the construction
  succeeds, is quick, stays small and leaves no two states equivalent.
- The refusals for size are tested. No request is known that needs a window of over 32 words, since the widest
  among some 8,700 hard ones had 20. So that refusal is tested with made-up graphs and a lower limit.
- The compiler, the dictation and the wire are compared with plain versions of them. The wire's shortcuts
  depend on how Stet's `random` makes its numbers, and their tests fail if that changes.
- The scripts in test/ check the built program from outside, at its real sizes, and time it. Memory was
  measured by hand.

## For programmers
`stet prove --thorough` checks the proofs, and `stet test --thorough --scripts` runs all of the tests. The
scripts need the optimized build that `--thorough` makes. NOTES.md has the rules that must always hold, and
src/rules.stet states what's proved of recordings.

A code's tables are JSON, described in src/encoder.stet and src/decoder.stet. A recording is packed cells,
highest bit first. src/layout.stet describes a plain one, and src/frames.stet, src/marks.stet and
src/leader.stet a framed one. The top of src/deframing.stet tells how `decode` finds frames.

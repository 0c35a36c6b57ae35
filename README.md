# linecode
Compiles run-length limits into a finite-state encoder and a sliding-block decoder by state
splitting, and reports how near capacity the code comes on a simulated steel-wire dictation machine.

Build it with `stet build -o out/linecode`, and put out/ on your PATH.

## Compiling a code
A one on the wire is a magnetic reversal. `-d` is the fewest zeros between two ones, `-k` is the most
zeros in a row, and a rate of 2/3 turns each 2 data bits into a codeword of 3 cells.

    $ linecode compile -d 1 -k 7 -r 2/3 -o rll.json
    limits      (1,7), so reversals are 2 to 8 cells apart
    capacity    0.679286 data bits in a cell
    rate        2/3 = 0.666667
    efficiency  98.14% of capacity
    states      4
    window      3 words, 9 cells (memory 0, lookahead 2)
    one flip    spoils at most 6 data bits
    tables      16 encoder edges, 55 decoder entries

    $ linecode show rll.json          # the same, and the encoder's table
    $ linecode encode rll.json SPEC.md -o letter.wire
    $ linecode decode rll.json letter.wire | cmp - SPEC.md

`encode` and `decode` read standard input if no file is named, and hold that or any other pipe in
memory. A file of any length goes through a piece at a time, on several cores.

The compiler tries many eigenvectors and ways of splitting, and keeps the code with the least states
times window. That's a search, so a smaller code may exist. The same request always gives the same one.

| Limits | Rate  | Efficiency | States | Window in words |
|--------|-------|------------|--------|-----------------|
| (0,2)  | 4/5   | 91.00%     | 1      | 1               |
| (1,3)  | 1/2   | 90.67%     | 2      | 1               |
| (1,6)  | 2/3   | 99.65%     | 25     | 6               |
| (2,7)  | 1/2   | 96.64%     | 7      | 4               |
| (2,10) | 8/15  | 98.44%     | 5      | 2               |

Each of those compiles in under 0.2 seconds. The slowest of some 270 requests took 0.7 seconds.

A rate above capacity is refused. So is a construction that needs runs over 255, codewords over 24
bits, a decoder of over 8,388,608 entries or a window of over 32 words, or that has more than 256
states or 1,048,576 edges at any stage. `--max-states` and `--max-window` ask for a smaller code.

## Frames
A clock that loses or gains a cell spoils all the rest of a plain recording. `--frame N` records the
data in frames of N bytes, from 16 to 65,536, and `decode` needs the same N.

    $ linecode encode rll.json speech --frame 1024 -o speech.wire
    $ linecode decode rll.json slipped.wire --frame 1024 -o heard
    linecode: damaged: bytes 1024 to 3071

`decode` writes every frame, and prints a line for each stretch of them that fail their checks. A last
line says if the recording is "cut short" or has bytes "past its end". With `--frame 1024`, the six
codes above make recordings 2.6% to 3.7% longer. With `--frame 16`, (1,7) makes them three times as
long. An hour takes under a second either way, and 15 to 20 MB.

**The limits.** A slip loses or gains one to eight adjacent cells. A recording can have all of these:
- any number of slips, with two whole frames between each and the next
- four flips in each mark, where a misplaced reversal is two
- any number of flips in the frames and their checks

A slip then spoils at most one frame, which is its own or the one after its mark, and a flip only the
data whose window covers it. The output keeps its length. A slip in the end mark's second half spoils
nothing, but may be reported as a cut or an addition. A slip anywhere in the end mark may hide a byte
that was lost or added at the end.

A dropout inside the last mark costs nothing. If it takes both of the sizes there, the last frame is
measured from the end mark, which then has to end the file. The exception is a recording of one frame
after a leader or junk, which can't be found without its mark's head or tail.

**Lost wire and junk.** Call a frame intact if it and its mark are unharmed. An intact frame comes back
right and in its own place, and isn't reported:
- after wire is lost, the start included, if that harms at most 16 frames in a row
- whatever comes before the recording, if the recording begins within the file's first 1,048,576 bytes,
  and one of its first 17 frames is intact

Whatever comes before the recording is then passed over without a word. Frames before the first intact
one are read from where they should be. A frame that's spoiled or gone before an intact one keeps its
length, is reported, and may hold anything. NOTES.md has one case that's also called "cut short".

This works because a frame's check covers its number. After a frame that fails, `decode` looks for the
next that passes under any of the 17 numbers that it could have. So each damaged frame has about one
chance in 250 million of passing as some frame. An hour in which every frame fails takes 0.3 seconds,
or 2 in the smallest frames, and each knot there takes some 15 microseconds more. Marks that are packed
into junk or damaged data each cost a frame's decoding, or some 3 seconds a megabyte in the largest frames.

**Beyond the limits** nothing is promised, nor where data or junk imitates a whole frame with its check.
Frames of another recording, in the same places, pass as this one's. So if junk has one of another
recording's first 17 frames, with the same code and N, that's the recording which is decoded.

Still, wrong or incomplete output comes with a report of damaged bytes or a cut, unless a wrong frame
passes its check. With no frame that passes to go by, a mark that isn't in its place is looked for up to
half a frame either way, and if it isn't found, the frame is read from where it should have been.

**The layout.** Every part fills whole bytes.

    full mark, frame, full mark, frame, ... last mark, frame, end mark

A frame is the plain recording of its data and a check. That's a CRC-32 of N in four bytes, the
frame's number from 0 in eight, and the data, with each number's highest byte first. So a wrong N, or
a frame that's out of place, fails the check. Empty data is one frame of no bytes.

A mark is made of short runs, of d + 1 zeros, and long runs, of d + 2. If k is d + 1, each has one fewer.

| Part of a mark | What it has |
|-|-|
| Filler | Runs that finish the frame's last one, and keep the mark's length fixed |
| Head | 48 runs, in a pattern for this kind of mark (src/marks.stet) |
| Size | Only in a last mark: its frame's bytes, as 27 pairs of runs in a code that corrects four flips |
| Spacer | Short runs for at least eight cells, so that no slip reaches both halves |
| Tail | 48 runs, in another pattern for this kind |
| Size | The same again |
| Lead-in | The zeros that the encoder's first state expects |

Data that imitates a mark does no harm, since each mark says where the next one is, and the decoder
looks within eight cells of there.

## A leader
The start of a spool is never played back whole. With `--frame`, `--leader L` records L bytes of idle
wire first, up to 1,000,000. The framed recording follows, byte for byte as it would be without one.

    $ linecode encode rll.json speech --frame 1024 --leader 5000 -o speech.wire
    $ tail -c +1001 speech.wire | linecode decode rll.json --frame 1024 | cmp - speech

Playback may begin at any cell of the leader. `decode` passes over what's left and says nothing of it,
and its reports still count from the output's first byte. A file with nothing but leader has no sync
mark. The longest leader adds about 0.02 seconds to `encode`, and 0.1 to `decode`.

**What it holds.** No data, but a mark's short and long runs, in this pattern of 48 over and over:

    LSLLLSLSLSSLLSLSLLSSSLSSLLLSSLLLSSLSLSSSLSLSSLLS

It ends with a whole pattern and a mark's lead-in, and begins wherever that makes it L bytes long. No
part of it looks like a mark's head or tail.

**Damage.** If one of the first 17 frames is intact, it doesn't matter what has become of the leader.
Otherwise `decode` finds the first head or tail in the file's first 1,048,576 bytes, and takes what's
before that mark for a leader if it looks like one. Anything else is read as the start of the recording.
- A leader can have four flips, and slips that are as far apart as those in a recording. The first
  mark keeps its own limits.
- A leader with more damage is still passed over, if some stretch of it is recognized. Stretches are as
  long as the pattern, and have to be within four flips, and within a slip of their place.
- If the first mark is wiped out, the leader's end takes its place. That needs a second mark within those
  bytes, and two patterns of leader. A leader whose last frame's worth is wiped out may look the same.

## The wire
    $ linecode simulate rll.json --density 22
    ...
    dictation   4,000,000 bytes, 8 min 20 s, on 1454.5 m of wire

                                coded        uncoded
    cells                  48,000,008     32,000,000
    cell length (um)            30.30          45.45
    runs recorded              1 to 7    0 to 31,968
    cells misread               9,790      8,273,434
    data bits wrong             8,793      8,273,434
      outside a window              0              0
    bytes spoiled               5,302      1,940,090
    capacity delivered         98.01%         51.50%

This carries made-up 8-bit speech over the wire twice, with the code and as plain bits. An hour
of it takes about 0.2 seconds and 15 MB on four cores. Near reversals push each other apart, and
cancel if they're closer than `--blur`. The speed wanders by `--drift`, which matters more the longer
a run is, and `--noise` moves each reversal at random. The machine misplaces reversals, but loses
count of the cells only with `--slips`.

"Outside a window" counts wrong bits that no misread cell explains. Only the data around misread
cells is decoded and counted, since loading the code checks that every other window decodes rightly.
"Capacity delivered" is the bits of the intact bytes, as a share of what the cells could have carried.

    $ linecode simulate rll.json --frame 1024 --slips 10
    ...
    cells misread                   2      8,273,541
    data bits wrong            21,926     10,736,269
      outside a window         21,923      2,974,835
    bytes spoiled               5,434      2,483,041
    frames damaged                 11              -
    capacity delivered         94.80%         37.92%

With `--frame`, marks and checks count among the cells, and all of the recording is decoded as `decode`
would. `--slips N` then loses or gains a cell at N places in each column, after the other errors. A slip
isn't a misread cell, so its harm is "outside a window". Missing bytes are wholly wrong, and extra ones
are ignored. An hour takes 0.5 seconds and 30 MB, or 2 to 4 seconds in the smallest frames.

## Formats and exit codes
A code's tables are JSON, described in src/encoder.stet and src/decoder.stet. A recording is packed
cells, highest bit first. A plain one has no header, since a flip there would spoil everything: the
data's size is worked out from the recording's (src/layout.stet).

| Exit code | Meaning |
|-|-|
| 1 | The request, the tables or the recording's size was refused, no sync mark was found, or `--out` is an input |
| 2 | The command line is wrong, or a file can't be read or written |
| 3 | The recording is damaged, or a framed one is cut short or added to. It was decoded anyway, and all of the output was written |
| 141 | The pipe that `encode` or `decode` was printing to was closed, as by `head` |

## What's proved, checked and tested
**Proved,** for any code that's accepted, compiled or edited, and any data of up to 2^48 bytes.

Of codes:
- A compiled code has the limits and the rate that were requested, and is within the states and the
  window that were allowed.
- Tables that pass the checks below are safe: the encoder keeps the limits from any state, and the
  decoder gives the right data for every window that the encoder can make.

Of plain recordings, as src/rules.stet states. These hold for the fast code that `encode` and `decode`
run, and none of its shortcuts can change what's decoded, even from a damaged recording.
- A recording obeys the code's limits from its first bit to its last, including across words.
- A recording has the cells that its rate calls for, and less than a window and a byte more.
- A recording decodes to exactly the bytes that went in, and its size is never refused.
- However many cells are flipped, every data bit whose window has none of them comes back right.

Of framed recordings, less is proved. That one decodes to what went in is only tested, with a leader
or without.
- A framed recording obeys the limits from its first bit to its last, with any leader. The leader and each
  mark are checked as they're made, and that those checks always pass is only tested.
- A leader is made as long as was asked. That it's then written once, before the first mark, is only tested.
- A single frame gives back every bit whose window is intact, wherever slips have moved it, provided
  that `decode` has found its first cell and its size. Finding those is only tested, and so are dividing
  the data into frames, putting them in order, and each frame's check.

Of `simulate` without frames, which carries the data a piece at a time:
- Its counts of a piece's wrong bits and spoiled bytes are those that decoding the whole piece would
  give, provided that the piece was recorded rightly. Cutting out the pieces, adding up their counts,
  and all of its other figures are only tested.

**Where the proofs stop:**
- They cover runs that finish. That there's no panic or hang is only tested.
- They're about bytes in memory. With frames or without, reading and writing those bytes is only
  tested, and so are the command line, the printed reports and the tables' JSON.
- They say nothing if a file changes while it's read. Noticing that is only tested, and goes by the
  file's size and time, so a change that keeps both is missed.
- They don't cover any report of damage, so exit code 0 from `decode` doesn't prove that the data is
  right. A plain recording gives exit code 3 exactly when encoding the output wouldn't give that
  recording back, and that's only tested.

**Checked each time that a code is compiled or loaded:** that its tables fit together, that its
encoder keeps the limits, and that its decoder undoes the encoder. A code can't be made without passing
these. That good tables do pass is only tested.

**Only tested:**
- That the marks are found, and so the framed round trip and the limits on slips and flips as a whole.
  One test covers every length of run that a code can have, every slip and every place for it, and shows
  that four flips can't make a head or a tail look like another kind's, or put it in a wrong place.
  Others decode recordings with random slips, flips and imitated marks, or cut at every byte.
- That intact frames come back after lost wire or junk, that a dropout in the last mark costs nothing,
  and that wrong or incomplete output is reported. Tests draw knots, dropouts, stray marks and parts of
  other recordings, try every dropout of whole bytes in a last mark, and imitate frames with their checks.
- That a leader is passed over, that the recording after it is unchanged, and that silence or noise isn't
  taken for one. Tests begin playback at every cell of short leaders, and add flips and slips. One covers
  every length of run, and shows that four flips can't make a head or a tail appear in a leader.
- The reports for frames, what they add to a recording's length, and their speed. Memory was measured
  by hand.
- The capacity, and that a rate is called above capacity exactly if it is.
- That the construction succeeds, is quick, stays small and leaves no two states equivalent.
- The refusals for size. No request is known that needs a window of over 32 words: the widest among
  some 8,700 hard ones had 20. So that refusal is tested with made-up graphs and a lower limit.
- That a long file which changes is a read error, and that the old output is left whole after that,
  a failed read, a full disk, a kill or a power loss.
- That `--out` is refused if it's an input, by any name or as `< file`.
- That the compiler, the dictation and the wire give exactly what their plain versions do. Those are
  in src/plain_steps.tests and src/plain.tests. That covers two shortcuts:
  - The wire's noise is estimated, and is worked out exactly only for a reversal that's near a cell's
    edge. The bounds on the estimates are tested (src/noise.stet).
  - Any piece can find its own random numbers, by skipping ahead (src/draws.stet). This and the
    estimates depend on how Stet's `random` makes its numbers, and their tests fail if that changes.

The scripts in test/ run the built program. They carry 4 MB through nine codes, check the limits, the
round trip and flips from outside, and try 60 requests at the edge of capacity, and real links and pipes.
They also put hundreds of slips in framed recordings of six codes, carry an hour in frames, cut and
time the longest leader, and try the most junk and the longest knots.

# Reviews

## 2027-01-07, at 02011f8
Three bugs, all in `decode --frame`. The first two need a damaged recording with a leader, and the
third is small. No run gave wrong data from a framed recording with exit code 0.

The examples begin with this:

    linecode compile -d 1 -k 7 -r 2/3 -o rll.json
    seq 50000 > speech      # 288,894 bytes
    wipe() { dd if=/dev/zero of=w bs=1 seek=$1 count=$2 conv=notrunc; }

### Bugs, worst first
**1. With the longest leader and large frames, a wiped first mark spoils the whole recording.**

    linecode encode rll.json speech --frame 32768 --leader 1000000 -o w
    wipe 1000000 45         # just the first mark
    linecode decode rll.json w --frame 32768 -o heard

- Right: `speech`, with exit code 0. README.md says "If the first mark is wiped out, the leader's end
  takes its place. That needs a second frame, and two patterns of leader", and this has both. The same
  damage gives that answer with `--leader 900000`, with no leader, or with `--frame 32000`.
- Seen: 944,254 bytes, all reported as damaged, and exit code 3. The first 655,360 are junk.
  `--frame 65536` does the same. README.md's limit of 1,048,576 bytes doesn't warn of it, since the
  leader and its mark are both within that.

**2. A dropout in the leader alone can spoil a recording whose marks and frames are all intact.**

    linecode encode rll.json speech --frame 512 --leader 5000 -o w
    wipe 4200 800           # the leader's last 800 bytes
    linecode decode rll.json w --frame 512 -o heard

- Right: `speech`, with exit code 0. README.md says that a leader with more damage "is still passed
  over, if some stretch of it is recognized", and 4,200 bytes of it are intact and in place. NOTES.md
  says that damage to a leader isn't reported. Wiping its last 700 or 900 bytes gives that answer.
- Seen: 512 bytes of junk and then `speech`, with "damaged: bytes 0 to 289405" and exit code 3. Any
  dropout of the last 794 to 822 bytes does it. So do 112 to 150 with `--frame 64`, and 6,163 to 6,198
  with `--frame 4096 --leader 20000`. Eleven other sizes of frame, including 1024, were right.

**3. A recording of one frame that's cut inside its first mark isn't always refused.**

    echo hello | linecode encode rll.json --frame 1024 | head -c 60 |
      linecode decode rll.json --frame 1024 -o heard

- Right, by NOTES.md: "no sync mark" and exit code 1, which leaves `heard` alone.
- Seen: "the recording is cut short" and exit code 3, and `heard` is replaced by an empty file. That's
  so for cuts at 45 to 91 bytes of the mark's 92, with a leader or without. The message is true, so the
  owner may prefer to change the note.

### Known gaps that could hurt, for the owner to decide
Each of these is outside what README.md promises, and exits with 3. But all of the output is out of
place and is reported as damaged, so the report no longer says which frames are good.
- **A dropout across the end of the leader and the first mark.** With `--frame 1024 --leader 5000`,
  `wipe 4998 47` touches no frame, but puts 3,072 bytes of junk before the data. `wipe 5000 45` does no
  harm. A real dropout is unlikely to stop exactly at the join.
- **A leader makes early damage worse than it is without one.** With the same options, `wipe 5000 1700`
  takes the first two marks and spoils everything. With no leader, that damage costs two frames. And a
  memo of 1,000 bytes whose first mark is wiped becomes 4,194 damaged bytes, where with no leader it's
  decoded exactly.
- **Silence before the longest leader.** 48,000 zero bytes before it are passed over. With 49,000, a
  memo of 5,000 bytes becomes 681,864 damaged ones.
- **Data that imitates a leader** (NOTES.md's second open question, which hadn't been run). It's real.
  With no leader, the first mark wiped and 39 chosen bytes in the first frame, that frame is dropped and
  the rest move up. The build from before leaders decodes the same file exactly, so this is an exception
  to the ticket's "decoded as they are today". It didn't come up by chance in 1,500 random recordings.

A plain recording that's cut can also decode to shorter data with exit code 0, as NOTES.md allows. The
first 400,002 bytes of one of 450,001 did.

### Tried, and found right
- Some 1,090 requests on both sides of capacity, with d up to 80 and words of up to 24 bits. For 1,069
  of them the verdict on capacity was compared with 50-digit arithmetic. None took over 3 seconds.
- 120,000 decodings of framed recordings, with codes drawn from some 820. Leaders were cut at random
  cells, with flips and slips up to README.md's limits in the leader, the marks and the frames.
- 4,000 recordings with no leader and a cut, wiped or padded start. All were encoded and decoded just as
  by the build from before leaders.
- 2 MB through 85 codes, including those with the largest tables, plain and with the longest leader.
  No round trip took a second, and a leader by itself always had no sync mark.
- Odd values of `--leader`, extreme options for `simulate`, cut and edited tables, links, pipes, a full
  disk, a wrong N or code, two recordings joined, and a recording of a recording.

## 2027-01-07, again, at 92edf0b
The code is as it was above, so those bugs are still open. This review looked at the end of a recording,
edited tables, the compiler's options and `simulate`. It found two more bugs in `decode --frame`. The
first loses data, at times with exit code 0, and the second is small.

The examples use `rll.json`, `speech` and `wipe` from above.

### Bugs, worst first
**4. A short dropout in the last mark drops the whole last frame, sometimes with no warning.**

    linecode compile -d 0 -k 2 -r 4/5 -o gcr.json
    head -c 1025 speech > memo
    linecode encode gcr.json memo --frame 1024 -o w
    wipe 1343 8             # in the last mark's first size, and nothing else
    linecode decode gcr.json w --frame 1024 -o heard

- Right: `memo`, since its frames and the mark's second size are intact. Wiping all of that mark, by
  `wipe 1318 66`, does give `memo`. Failing that, exit code 3. The damage is beyond README.md's four flips,
  so recovery isn't promised, but losing data without a word is wrong in any case.
- Seen: 1,024 bytes, no message and exit code 0. It's silent when the last frame has one byte, as with
  10,241 bytes too. (0,3) at 8/9 does the same, while (1,3), (1,7) and (2,7) exit with 3.

A longer last frame is lost too, and the report then misleads:

    head -c 60000 speech > memo
    linecode encode rll.json memo --frame 65536 -o w
    wipe 22 20
    linecode decode rll.json w --frame 65536 -o heard

- Right: `memo`, as after `wipe 0 92`, which takes all of the mark. Failing that, a report of damaged bytes.
- Seen: `heard` is empty. The exit code is 3, but the only message is "the recording has 90,000 bytes
  past its end", which reads as harmless junk after a complete recording. All five codes did this.

**5. With (0,1), a lost last byte isn't reported after a slip in the end mark's first half.**

    linecode compile -d 0 -k 1 -r 2/3 -o dense.json
    printf hello | linecode encode dense.json --frame 16 -o w
    (head -c 60 w; printf '\0'; tail -c +61 w) | head -c -1 |
      linecode decode dense.json --frame 16

- Right: "cut short" and exit code 3. NOTES.md's rule 10 excuses only a slip in the second half, and
  (0,2), (1,3), (1,7) and (2,7) do report this.
- Seen: no message and exit code 0. The data is right, so the owner may prefer to widen the rule's exception.

### Known gaps that could hurt, for the owner to decide
- **Frames of two recordings pass as one.** A check covers N, the frame's number and its data, but doesn't
  tell recordings apart. With `--frame 1024`, the first 158,820 bytes of another recording were written over
  that of `speech`, as when a spool is reused and the take breaks off in a mark. `decode` gave 100 frames of
  the new data and the rest of the old, with exit code 0.
- **Losing over half a frame of wire condemns all the rest.** With `--frame 1024`, cutting 800 bytes out at
  byte 10,000 gives "damaged: bytes 6144 to 287869". The last 280,000 of those are right, but one frame early.

### Tried, and found right
- 2,384 requests for the two highest rates below capacity, with d up to 8 and words of up to 12 bits. All
  compiled, in 0.3 seconds at most. 250 of them were tried with five settings of `--max-states` and
  `--max-window`, and five requests gave the same tables on one, two and four cores.
- 3,000 tables, most of them edited but sound: up to 1,000 states, another first state, windows of hundreds
  of words, and looser limits. Each carried random, constant or repeating data, plain and framed, and was
  simulated. After flips, a plain recording gave exit code 3 exactly when encoding the output didn't give it back.
- 1,500 framed recordings that end near 1 or 2 MiB, where `decode` starts a new read, with a slip, a cut or
  an addition near the end.
- In a model of the leader and first mark, with short runs of up to three zeros, no slip brought a false
  head or tail within reach of four flips.
- 86 runs of `simulate` with harsh wires, a million flips or slips, and silent or empty input. None crashed or
  took over 6 seconds. 300 MB went through `encode` and `decode` in under 20 MB of memory.
- `--out` as a private file, a dangling link or a name of 255 letters, two writers at once, signals while
  writing, an input replaced while it's read, and closed standard streams.

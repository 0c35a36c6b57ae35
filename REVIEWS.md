# Reviews

## 2027-01-07, at 02011f8
Three bugs, all in `decode --frame`. The first two need a damaged recording with a leader, and the
third is small. No run gave wrong data from a framed recording with exit code 0.

The examples begin with this:

    linecode compile -d 1 -k 7 -r 2/3 -o rll.json
    seq 50000 > speech      # 288,894 bytes
    wipe() { dd if=/dev/zero of=w bs=1 seek=$1 count=$2 conv=notrunc; }

### Bugs, worst first
**1. With the longest leader and large frames, a wiped first mark spoils the whole recording.**

    linecode encode rll.json speech --frame 32768 --leader 1000000 -o w
    wipe 1000000 45         # just the first mark
    linecode decode rll.json w --frame 32768 -o heard

- Right: `speech`, with exit code 0. README.md says "If the first mark is wiped out, the leader's end
  takes its place. That needs a second frame, and two patterns of leader", and this has both. The same
  damage gives that answer with `--leader 900000`, with no leader, or with `--frame 32000`.
- Seen: 944,254 bytes, all reported as damaged, and exit code 3. The first 655,360 are junk.
  `--frame 65536` does the same. README.md's limit of 1,048,576 bytes doesn't warn of it, since the
  leader and its mark are both within that.

**2. A dropout in the leader alone can spoil a recording whose marks and frames are all intact.**

    linecode encode rll.json speech --frame 512 --leader 5000 -o w
    wipe 4200 800           # the leader's last 800 bytes
    linecode decode rll.json w --frame 512 -o heard

- Right: `speech`, with exit code 0. README.md says that a leader with more damage "is still passed
  over, if some stretch of it is recognized", and 4,200 bytes of it are intact and in place. NOTES.md
  says that damage to a leader isn't reported. Wiping its last 700 or 900 bytes gives that answer.
- Seen: 512 bytes of junk and then `speech`, with "damaged: bytes 0 to 289405" and exit code 3. Any
  dropout of the last 794 to 822 bytes does it. So do 112 to 150 with `--frame 64`, and 6,163 to 6,198
  with `--frame 4096 --leader 20000`. Eleven other sizes of frame, including 1024, were right.

**3. A recording of one frame that's cut inside its first mark isn't always refused.**

    echo hello | linecode encode rll.json --frame 1024 | head -c 60 |
      linecode decode rll.json --frame 1024 -o heard

- Right, by NOTES.md: "no sync mark" and exit code 1, which leaves `heard` alone.
- Seen: "the recording is cut short" and exit code 3, and `heard` is replaced by an empty file. That's
  so for cuts at 45 to 91 bytes of the mark's 92, with a leader or without. The message is true, so the
  owner may prefer to change the note.

### Known gaps that could hurt, for the owner to decide
Each of these is outside what README.md promises, and exits with 3. But all of the output is out of
place and is reported as damaged, so the report no longer says which frames are good.
- **A dropout across the end of the leader and the first mark.** With `--frame 1024 --leader 5000`,
  `wipe 4998 47` touches no frame, but puts 3,072 bytes of junk before the data. `wipe 5000 45` does no
  harm. A real dropout is unlikely to stop exactly at the join.
- **A leader makes early damage worse than it is without one.** With the same options, `wipe 5000 1700`
  takes the first two marks and spoils everything. With no leader, that damage costs two frames. And a
  memo of 1,000 bytes whose first mark is wiped becomes 4,194 damaged bytes, where with no leader it's
  decoded exactly.
- **Silence before the longest leader.** 48,000 zero bytes before it are passed over. With 49,000, a
  memo of 5,000 bytes becomes 681,864 damaged ones.
- **Data that imitates a leader** (NOTES.md's second open question, which hadn't been run). It's real.
  With no leader, the first mark wiped and 39 chosen bytes in the first frame, that frame is dropped and
  the rest move up. The build from before leaders decodes the same file exactly, so this is an exception
  to the ticket's "decoded as they are today". It didn't come up by chance in 1,500 random recordings.

A plain recording that's cut can also decode to shorter data with exit code 0, as NOTES.md allows. The
first 400,002 bytes of one of 450,001 did.

### Tried, and found right
- Some 1,090 requests on both sides of capacity, with d up to 80 and words of up to 24 bits. For 1,069
  of them the verdict on capacity was compared with 50-digit arithmetic. None took over 3 seconds.
- 120,000 decodings of framed recordings, with codes drawn from some 820. Leaders were cut at random
  cells, with flips and slips up to README.md's limits in the leader, the marks and the frames.
- 4,000 recordings with no leader and a cut, wiped or padded start. All were encoded and decoded just as
  by the build from before leaders.
- 2 MB through 85 codes, including those with the largest tables, plain and with the longest leader.
  No round trip took a second, and a leader by itself always had no sync mark.
- Odd values of `--leader`, extreme options for `simulate`, cut and edited tables, links, pipes, a full
  disk, a wrong N or code, two recordings joined, and a recording of a recording.

# Notes

## Open questions about the spec
There are none.

## Rules that must always hold
1. With any code that's accepted, a recording obeys my limits everywhere: across word boundaries, in its
   first and last bits, and in its marks and its leader and where they meet.
2. A recording, plain or framed, decodes to exactly the bytes that went in, whatever their number. It does
   so with exit code 0, however much of its leader is missing.
3. A flipped bit, wherever it is, spoils only the data whose decoding window covers it. With frames, that's
   within README.md's limits on flips.
4. A rate above capacity is refused, and I'm told why. No other rate is called above capacity.
5. A construction that's too large is refused, and I'm told which limit it passed. It never hangs.
6. Saved tables that would break rule 1 or 2 are never used.
7. A code with short words compiles in seconds and stays small, and megabytes cross the wire in seconds.
   With frames, an hour of dictation takes a few seconds, and a long file isn't held whole.
8. Within README.md's limits on slips and flips, a slip spoils at most its own frame, or those on either
   side of its mark. All other data comes back right and in its own place, even if it imitates a mark.
9. A dropout inside the last mark does no worse than wiping all of that mark. Within README.md's limits,
   that costs nothing.
10. A frame is intact if it and its mark are unharmed. Within README.md's limits on lost wire, and whatever
    is before the recording, it comes back right, in its own place and unreported. A frame that's spoiled
    or gone before it keeps its length, and is reported.
    - A whole recording inside a frame that broke off gives its data, and "cut short". It can't be told
      from a recording that was cut just after its data imitated another, which rule 11 has to report.
11. With frames, wrong or incomplete output comes with a report of damaged bytes or a cut, and bytes that
    were lost or gained at the recording's end are reported. The exceptions are these:
    - A wrong frame may pass its check.
    - A slip anywhere in the end mark may hide bytes that were lost or gained there.
    - A file with just the marks and the length of empty data gives no data and exit code 0, even if its
      check fails, since there are no bytes to name. If either leaves any doubt, it's "cut short".

## Other rules
### Compiling
- A rate gives the sizes of the words, so it isn't reduced: 8/16 is another code than 1/2.
- If `--max-states` or `--max-window` can't be met, the refusal gives the size of the best code found.
- The limit on edges counts words that the code won't use.
- The limits on states, edges, entries and windows apply to compiling. Edited tables that are larger
  are used, if they pass the checks.

### Files
- A refused request leaves the file at `--out` alone. Files are written whole or not at all.
- Only `--out` is compared with the inputs. A file that the shell opens for writing, by `>`, `>>` or
  `<>`, isn't protected.
- A long file whose size or modification time changes while `encode`, `decode` or `simulate --frame`
  reads it is a read error, with exit code 2. What was already printed stays printed, and is from
  before the change.

### Plain recordings
- One that has lost or gained bytes is refused if no data gives its size. Otherwise it's decoded as a
  shorter or longer one.
- A flip that turns one into the recording of other data isn't noticed, and a flip in the padding is
  reported though no data is wrong.

### Framed recordings
- Only frames are reported as damaged. Flips or a slip that harm nothing but a mark give exit code 0.
- Of a frame that's cut, the bytes whose windows are left are written, and are reported as damaged.
- A recording that's cut inside its leader has "no sync mark". So has one that's cut inside its first
  mark, unless it's reported as "cut short".
- A frame that's gone is written as zeros, or as whatever the wire has where it should be. One that's
  lost after the last frame that passes doesn't keep its length.
- A recording in which no frame passes counts as junk, if another follows within the limits.
- Wire that's gained inside a recording, if it's over half a frame, has all the rest reported as damaged.

### Simulating
- `--input` overrides `--bytes`. There's no size limit, so an absurd value runs until it's stopped or
  memory runs out.
- `--flips` may pick a cell twice, which flips it back.
- `--slips` loses or gains with even odds, and a gained cell has no reversal. It may pick a cell twice,
  but a cell is only lost once. A seed gives the same other errors with any number of slips.
- "Frames damaged" counts the recorded frames that fail their checks or are missing. If `decode` would
  find no mark, that's all of them, and every byte is missing.

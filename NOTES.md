# Notes

## Open questions about the spec
- **Is a short recording after a false start whole, or cut?** A file may have a mark, part of a frame, and
  then a whole recording that ends before that frame would. By rule 16 that's junk and a recording. By
  rule 10 it's a recording that was cut just after its data imitated another. To keep both rules, the inner
  recording's data is written, and the file is called "cut short", though junk is meant to go unmentioned.
- **Should empty data whose check fails be reported?** It has no bytes to name, so flips in it still give
  exit code 0. But so does a file that damage has left with just the mark and the length of empty data,
  which is an exception to rule 14. It takes a stray copy of that mark.

## Rules that must always hold
1. A recording obeys my limits everywhere: across word boundaries, and in its first and last bits.
2. A recording decodes to exactly the bytes that went in, whatever their number.
3. A flipped bit, wherever it is, spoils only the data whose decoding window covers it.
4. A rate above capacity is refused, and I'm told why. No other rate is called above capacity.
5. A construction that's too large is refused, and I'm told which limit it passed. It never hangs.
6. Saved tables that would break rule 1 or 2 are never used.
7. A code with short words compiles in seconds and stays small, and megabytes cross the wire in seconds.
8. Rules 1 and 2 hold for a framed recording too, marks included, with any code that's accepted.
9. Within README.md's limits on slips and flips, a slip spoils at most its own frame, or those on
   either side of its mark, and a flip only its windows. All other data comes back right and in its
   own place, even if it imitates a mark.
10. A framed recording that has lost bytes from its end, or gained some there, is reported, unless a
    slip anywhere in its end mark hides that, or a wrong frame passes its check.
11. With frames, an hour of dictation takes a few seconds, and a long file isn't held whole.
12. However much of its leader is missing, a recording decodes to exactly what went in, with exit
    code 0. Rule 1 holds for the leader too, and where it meets the first mark.
13. A recording without a leader is made as if there were no such thing.
14. With frames, wrong or incomplete output always comes with a report of damaged bytes or a cut,
    unless a wrong frame passes its check.
15. A dropout inside the last mark does no worse than wiping all of that mark. Within README.md's
    limits, that costs nothing.
16. A frame is intact if it and its mark are unharmed. Within README.md's limits on lost wire, and
    whatever is before the recording, it comes back right, in its own place and unreported. A frame
    that's spoiled or gone before it keeps its length, and is reported.

## Other rules
- A refused request leaves the file at `--out` alone. Files are written whole or not at all.
- Only `--out` is compared with the inputs. A file that the shell opens for writing, by `>`, `>>` or
  `<>`, isn't protected.
- A plain recording that has lost or gained bytes is refused if no data gives its size. Otherwise
  it's decoded as a shorter or longer one.
- Damage to a plain recording is noticed by encoding the output again. So a flip that turns it into
  the recording of other data isn't noticed, and one in the padding is reported though no data is
  wrong.
- `simulate --input` overrides `--bytes`. `--flips` may pick a cell twice, which flips it back.
- If `--max-states` or `--max-window` can't be met, the refusal gives the size of the best code found.
- A long file whose size or modification time changes while `encode`, `decode` or `simulate --frame`
  reads it is a read error, with exit code 2. What was already printed stays printed, and is from
  before the change.
- The limits on states, edges, entries and windows apply to compiling. Edited tables that are larger
  are used, if they pass the checks.
- A rate gives the sizes of the words, so it isn't reduced: 8/16 is another code than 1/2.
- The limit on edges counts words that the code won't use.
- `simulate` has no size limit, so an absurd value runs until it's stopped or memory runs out.
- Only frames are reported as damaged. Flips or a slip that harm nothing but a mark give exit code 0,
  and so does a failed check of empty data, which has no bytes to name. But if its mark or the file's
  length leaves any doubt that it was empty, it's "cut short".
- Of a frame that's cut, the bytes whose windows are left are written, and are reported as damaged.
  A recording that's cut inside its first mark has "no sync mark", or may be reported as "cut short".
- A frame that's gone is written as zeros, or as whatever the wire has where it should be. One that's
  lost after the last frame that passes doesn't keep its length.
- A recording in which no frame passes counts as junk, if another follows within the limits.
- Wire that's gained inside a recording, if it's over half a frame, has all the rest reported as damaged.
- Damage to a leader isn't reported, within README.md's limits. A recording that's cut inside its leader has "no sync mark".
- `--slips` loses or gains with even odds, and a gained cell has no reversal. It may pick a cell twice,
  but a cell is only lost once. It doesn't change the other errors that a seed gives.
- "Frames damaged" counts the recorded frames that fail their checks or are missing. If `decode` would
  find no mark, that's all of them, and every byte is missing.

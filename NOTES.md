# Notes

## Open questions about the spec
- **What is a run?** It's taken to be the zeros between two ones, where a one is a reversal, as in
  the usual (d, k) notation. So `1 7` keeps reversals 2 to 8 cells apart.
- **How large is the size limit?** The spec gives no number. README.md lists the limits that were chosen.
- **Is 8/16 the same rate as 1/2?** Here a rate also gives the sizes of the words, so it isn't reduced.
- **Should a recording that's cut short always be noticed?** It has no length or checksum, so with
  `-d 1 -k 3 -r 1/2` any even number of its first bytes decodes with exit code 0. A trailer would
  show the cut, but would change the format.
- **Should the limit on edges count words that the code won't use?** It does, so `-d 0 -k 3 -r 18/23`
  is refused though the tighter `-k 2` compiles. The compiler could drop spare words first instead.
- **Should `simulate` have a size limit?** It has none. Its time grows with `--bytes` and `--flips`,
  and its memory with `--bytes`, so an absurd value runs until it's stopped or memory runs out.

## Rules that must always hold
1. A recording obeys my limits everywhere: across word boundaries, and in its first and last bits.
2. A recording decodes to exactly the bytes that went in, whatever their number.
3. A flipped bit, wherever it is, spoils only the data whose decoding window covers it.
4. A rate above capacity is refused, and I'm told why. No other rate is called above capacity.
5. A construction that's too large is refused, and I'm told which limit it passed. It never hangs.
6. Saved tables that would break rule 1 or 2 are never used.
7. A code with short words compiles in seconds and stays small, and megabytes cross the wire in seconds.

## Other rules
- A refused request leaves the file at `--out` alone. Files are written whole or not at all.
- Only `--out` is compared with the inputs. A file that the shell opens for writing, by `>`, `>>` or
  `<>`, isn't protected.
- A recording that has lost or gained bytes is refused if no data gives its size. Otherwise it's
  decoded as a shorter or longer one.
- Damage is noticed by encoding the output again. So a flip that turns a recording into the recording
  of other data isn't noticed, and one in the padding is reported though no data is wrong.
- `simulate --input` overrides `--bytes`. `--flips` may pick a cell twice, which flips it back.
- If `--max-states` or `--max-window` can't be met, the refusal gives the size of the best code found.
- A long file whose size or modification time changes while `encode` or `decode` reads it is a read
  error, with exit code 2. What was already printed stays printed, and is from before the change.
- The limits on states, edges, entries and windows apply to compiling. Edited tables that are larger
  are used, if they pass the checks.

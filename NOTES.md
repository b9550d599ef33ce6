# Notes

## Open questions
None.

## Rules that must always hold
Rules 1 to 4 go by the times that are paired: after `--offset`, and after any correction for drift.

1. No click belongs to more than one pair.
2. The two clicks of a pair are within the window of each other, after correcting for the delay.
3. No pair is missed: there's no way to make more pairs from the usable clicks, unless one straddles
   a loss.
4. Time that's lost at either station is excluded at both, from the pairs and from the usable time.
5. A rebuilt timestamp is exact, however many rollovers came before it.
6. The results don't depend on where reads end, how a followed file grew before it was finished, how
   many cores count, or `--every`. That covers the counts, the delay, the rates, and whether and
   where the pairs are said to have faded.
7. A stream that breaks the format or is unfinished is never passed off as a good one, and no total
   includes time after its run was cut off.
8. B's corrected clock never runs backward, or jumps by more than its rounding.
9. Each click moves by exactly its own detector's offset, and nothing else moves.
10. A delay that's found has pairs within its window, or is refused.
11. On steady clocks and within README.md's limits, `--drift auto` counts nearly all the pairs that
    the true delay and rate give in the time that it calls usable.

## Other rules

### Pairs and usable time
- A station with a single detector uses only detector 0.
- If several clicks are in a click's window, its partner is the earliest free one. That makes the
  most pairs, even if a later one is nearer.
- A loss includes its start and not its end, and a run doesn't include its end.
- A running total counts a pair once both of its clicks are before that line's time.

### The search for the delay
- It begins at the start of the streams, and the clicks that the delay was found from are paired
  too. But if about a million clicks of one station show no peak, that stretch is skipped with a
  warning, and the search starts again. Skipped time isn't usable, and its length is printed with
  the delay.
- A peak counts only if it leads the best peak elsewhere by five standard deviations, and has no
  more than four lags for each click that's in or next to it. So equal peaks, or bins that are far
  too wide, give no delay.
- If the bins are wider than a quarter of `--window`, the peak is looked at again with finer ones,
  for as long as it still stands out. So the delay may differ slightly with the window. The heights
  that are printed are the first histogram's.
- Peaks that share a row of bins count as one, and the delay is their mean. If the window has no
  lags there, or three standard deviations fewer than it would nearby, the delay moves to where it
  has the most. So wide bins take one of two equal peaks that finer bins refuse.
- A histogram takes about 268 million lags at most. If a search is too wide for that, it uses fewer
  of A's clicks, evenly spread through the stretch that it's searching.
- It doesn't use a click that `--offset` moves out of its run, but does use one that's moved into a
  loss.

### The warning that pairs have faded
- A block's surplus is compared exactly, with no rounding. A block with no usable time has none.
- A block that ends just as the later run does is judged. B's end is taken after the delay.
- Time that the search skipped is in the first block, and isn't usable there either.

### Reading and damage
- `count` waits for the station that's behind. So a silent station has to keep reporting its
  rollovers, and a program that writes both streams mustn't let one wait for the other.
- Damage is reported at once, and the other stream is still read to its end. So if both are damaged,
  the two reports may come in either order.
- If an end record is among the 64 bytes that could still cut a run off before a long rollover, the
  other stream is read on first. Once about 4 million clicks are waiting, `count` waits for the
  ended pipe to close, or for `--follow`'s time.
- `--follow`'s time starts when `count` begins to wait for that file, and again with each new byte.
  So two files that have both stopped take twice that time to give up.
- Nothing waits for a file that's damaged, or otherwise for one whose end record has come. Bytes
  that follow an end record by the time both runs have ended are damage.
- A followed file is looked at every 10 ms, and the other file's size is checked then too. Bytes
  that are rewritten after they were read aren't noticed, nor is a new file with the same name.

### Offsets and drift
- If `--offset` is given more than once, its lists are joined.
- A click that `--offset` moves right across a loss is usable.
- `--drift auto` corrects only the times from 0 on, so unlike a known rate it never brings a click
  at -1 ps into the run.
- A click whose corrected time is that of a later loss, or of the run's end, isn't usable.
- A click that comes just as a 1 ps loss ends keeps its own corrected time, so it may be in that
  loss.
- `--drift-range` limits only the starting rate, and later ones may be any RATE. The starting rate
  that's printed is within it, even if the estimate is just outside.
- Only `--drift auto` prints rates. The `drift:` line comes before the time that was skipped, and a
  rate of zero is `0ppb`.
- If the rate changes just at a running total's time, that line has the rate from before.
- Time that `--drift auto` skips because its pairs bent away gets the same warning and the same line
  as time in which no peak stood out.
- Where `simulate` makes two of B's times one, the clicks there are written in order of their
  detectors, and once for each. A loss lasts at least 1 ps, and a click that falls in a loss or on
  the run's end is left out.

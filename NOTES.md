# Notes

## Open questions
- SPEC.md speaks of "two detectors' time tags", of two stations, and of "pair counts by detector".
  This is read as two streams, one from each station, where a station has up to four detectors. A
  station with a single detector uses only detector 0.
- "In a fixed window" may mean the coincidence window or the memory that's used. Both are fixed.
- SPEC.md doesn't say which partner a click gets when several are in its window. It gets the
  earliest free one, which makes the most pairs, even if a later one is nearer.

## Rules that must always hold
1. No click belongs to more than one pair.
2. The two clicks of a pair are within the window of each other, after correcting for the delay.
3. No pair is missed: there's no way to make more pairs from the usable clicks.
4. Time that's lost at either station is excluded at both, from the pairs and from the usable time.
5. A rebuilt timestamp is exact, however many rollovers came before it.
6. The results don't depend on how the bytes arrive, even if a read ends in the middle of a record.
7. A damaged or unfinished stream is never passed off as a good one.

# Reviews

## 2027-01-07, at 0ca3856

Two bugs, both in `--drift auto`. None was found in `--offset`, or in counting with a given delay
and rate.

### Bug 1: an early loss can make `--drift auto` take a wrong delay and rate, and lose 99% of the pairs

    ./tagmatch simulate a --seed 90 --losses 1000 --duration 10s > a.tags
    ./tagmatch simulate b --seed 90 --losses 1000 --duration 10s > b.tags
    ./tagmatch count a.tags b.tags --drift auto

**Right:** a delay near 123.4ns, a rate near zero and about 2474215 pairs. The clocks agree, and
that's the count without `--drift`. The link is bright and each loss lasts 1 ms, which is far inside
README.md's measured limits.

**Seen:** `delay: 112.435ns (peak 816, runner-up 562)`, `drift: 955.138028ppb` and 20541 pairs, which
is about what chance gives. It never recovers, and exits with 0. It does warn that the pairs faded
at 0.1 s, but blames a clock or the source. In runs of 1 s, 8 of the seeds from 1 to 1000 do this:
90, 109, 365, 406, 453, 485, 724 and 799.

One loss is enough. Simulate with only `--losses 0`, and rewrite A's stream with a loss from 50 us to
18 ms, without the clicks in it. `count` gives 982121 pairs. With `--drift auto` it gives 10011, at
109.15ns and 753.217947ppb. In runs of 60 ms, with 12 seeds and that loss starting at 25, 35, 50 or
80 us, 19 of 48 failed like this. None did if the loss ended at 3 or 10 ms.

### Bug 2: `--drift auto` loses the peak that it found, if some detectors make a second, lower one

Simulate with `--pairs 20000 --noise 30000 --losses 0 --duration 10s`. Rewrite B's stream as if B2
and B3 had longer cables and were less efficient: drop every fifth of their clicks, and make the rest
5 ns later. Count with `--drift auto`, and no `--offset`.

**Right:** about 99792 pairs, which are B0's and B1's, and which `count` gives without `--drift`. The
clocks agree, `auto` finds those pairs at 123.4ns, and they never move or weaken. README.md says
that it keeps the pairs in the middle of the window.

**Seen:** the right delay and starting rate, but then only 9358 pairs, a warning that they faded at
0.5 s, and exit code 0. With 1.5 ns in place of 5 ns, it gives 76318 of 99789, with **no warning**.
With the right `--offset`, both runs give 179453. One late detector out of four did no such harm.

### Named gaps, for the owner to decide

README.md names each of these. All give too few pairs, with no warning and exit code 0.

- **A cable that nobody knows about.** With B2 1.5 ns out, the first example gives 734655 pairs of
  976798. The only signs are the table and a high runner-up. With two of B's detectors equally far
  out, it exits with 3 instead, and its advice doesn't mention `--offset`.
- **A slow drift.** Simulated with `--drift 1ppb --duration 1.1s` and counted without `--drift`, a
  run gives 968308 pairs in 1.075 s, so a tenth are missing.
- **A `--delay` that's off.** In the first example, 124.45ns gives 337599 pairs, and 130ns gives 7778.
- **A slip near the end.** One rollover too many at 0.95 s of a 1 s run gives 950812 pairs of 1000003.
  At 0.5 s, it's warned of.

### What else was tried

- 35,000 small runs against a separate model written from the documents, with offsets, known rates,
  ties, 1 ps losses, rollovers, times up to 2^70 ps, unfinished streams and running totals. All agreed.
- 1,900 odd runs through both searches, with silences of years, pulsed sources, slips, and extreme
  bins, ranges and windows. None panicked or hung, and a pipe on one core gave what the files did.
- 11,000 simulated runs, with the found delay and rate compared with the true ones, which showed
  bug 1. Some with 10 million clicks a second or more, or with little usable time, found no delay.
  With the default losses, `auto` kept its pairs for all of 5,000 seeds, in runs of 0.1 s.
- Files that were cut short, replaced or rewritten while in use, a link, one file as both stations,
  a stream twice over, named pipes opened in either order, `--follow` with `--offset` and `auto`,
  `dump` piped into itself, a full disk, and odd text for `--offset`.
- A bright 60 s run: 7 s and 3 MB with offsets at both stations, or 8 s and 7 MB with `auto` as well.

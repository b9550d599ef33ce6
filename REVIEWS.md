# Reviews

Bugs 1 to 5 below have since been fixed, and README.md names the gaps as limits.

## 2027-01-07, at 0ca3856

Two bugs, both in `--drift auto`. None was found in `--offset`, or in counting with a given delay
and rate.

### Bug 1: an early loss can make `--drift auto` take a wrong delay and rate, and lose 99% of the pairs

    ./tagmatch simulate a --seed 90 --losses 1000 --duration 10s > a.tags
    ./tagmatch simulate b --seed 90 --losses 1000 --duration 10s > b.tags
    ./tagmatch count a.tags b.tags --drift auto

**Right:** a delay near 123.4ns, a rate near zero and about 2474215 pairs. The clocks agree, and
that's the count without `--drift`. The link is bright and each loss lasts 1 ms, which is far inside
README.md's measured limits.

**Seen:** `delay: 112.435ns (peak 816, runner-up 562)`, `drift: 955.138028ppb` and 20541 pairs, which
is about what chance gives. It never recovers, and exits with 0. It does warn that the pairs faded
at 0.1 s, but blames a clock or the source. In runs of 1 s, 8 of the seeds from 1 to 1000 do this:
90, 109, 365, 406, 453, 485, 724 and 799.

One loss is enough. Simulate with only `--losses 0`, and rewrite A's stream with a loss from 50 us to
18 ms, without the clicks in it. `count` gives 982121 pairs. With `--drift auto` it gives 10011, at
109.15ns and 753.217947ppb. In runs of 60 ms, with 12 seeds and that loss starting at 25, 35, 50 or
80 us, 19 of 48 failed like this. None did if the loss ended at 3 or 10 ms.

### Bug 2: `--drift auto` loses the peak that it found, if some detectors make a second, lower one

Simulate with `--pairs 20000 --noise 30000 --losses 0 --duration 10s`. Rewrite B's stream as if B2
and B3 had longer cables and were less efficient: drop every fifth of their clicks, and make the rest
5 ns later. Count with `--drift auto`, and no `--offset`.

**Right:** about 99792 pairs, which are B0's and B1's, and which `count` gives without `--drift`. The
clocks agree, `auto` finds those pairs at 123.4ns, and they never move or weaken. README.md says
that it keeps the pairs in the middle of the window.

**Seen:** the right delay and starting rate, but then only 9358 pairs, a warning that they faded at
0.5 s, and exit code 0. With 1.5 ns in place of 5 ns, it gives 76318 of 99789, with **no warning**.
With the right `--offset`, both runs give 179453. One late detector out of four did no such harm.

### Named gaps, for the owner to decide

README.md names each of these. All give too few pairs, with no warning and exit code 0.

- **A cable that nobody knows about.** With B2 1.5 ns out, the first example gives 734655 pairs of
  976798. The only signs are the table and a high runner-up. With two of B's detectors equally far
  out, it exits with 3 instead, and its advice doesn't mention `--offset`.
- **A slow drift.** Simulated with `--drift 1ppb --duration 1.1s` and counted without `--drift`, a
  run gives 968308 pairs in 1.075 s, so a tenth are missing.
- **A `--delay` that's off.** In the first example, 124.45ns gives 337599 pairs, and 130ns gives 7778.
- **A slip near the end.** One rollover too many at 0.95 s of a 1 s run gives 950812 pairs of 1000003.
  At 0.5 s, it's warned of.

### What else was tried

- 35,000 small runs against a separate model written from the documents, with offsets, known rates,
  ties, 1 ps losses, rollovers, times up to 2^70 ps, unfinished streams and running totals. All agreed.
- 1,900 odd runs through both searches, with silences of years, pulsed sources, slips, and extreme
  bins, ranges and windows. None panicked or hung, and a pipe on one core gave what the files did.
- 11,000 simulated runs, with the found delay and rate compared with the true ones, which showed
  bug 1. Some with 10 million clicks a second or more, or with little usable time, found no delay.
  With the default losses, `auto` kept its pairs for all of 5,000 seeds, in runs of 0.1 s.
- Files that were cut short, replaced or rewritten while in use, a link, one file as both stations,
  a stream twice over, named pipes opened in either order, `--follow` with `--offset` and `auto`,
  `dump` piped into itself, a full disk, and odd text for `--offset`.
- A bright 60 s run: 7 s and 3 MB with offsets at both stations, or 8 s and 7 MB with `auto` as well.

## 2027-01-07, a second review, at 468375a

Three more bugs, worst first. Bugs 1 and 2 are still open.

### Bug 3: if the source comes on late, `--drift auto` can miss 90% of the pairs, with no warning

Simulate each station twice with `--noise 20000 --losses 0 --duration 20s --delay 3ms --drift 30ppb`,
once with `--pairs 0` and once with `--pairs 1000`. Write a stream with the first run's events before
2 s, and the second's from then on.

    ./tagmatch count a.tags b.tags --range 5ms --bin 1ns --drift auto --every 4s

**Right:** about 17895 pairs in 19.997 s, which `--drift 30ppb` gives with the same search for the
delay. The rate never changes. If `auto` can't count the earlier pairs, it could instead report their
time as skipped, and leave it out of the usable time. README.md says that a late start makes the
delay less exact, but that "the rate makes up for that".

**Seen:** 1765 pairs in 19.997 s usable, of which only 11 come before 16 s. It prints
`delay: 3.000019173ms (peak 69, runner-up 6)` and `drift: 29.006426ppb`, skips nothing, warns of
nothing and exits with 0. Of the seeds from 1 to 8, seven lose 49% to 93%, and the other exits with 3.

It happens with the default range and bins too, if a weak link gets brighter. Simulate with
`--noise 30000 --losses 0 --duration 21s --drift 5ppm`, and join `--pairs 10` to `--pairs 1000` at
20 s. By then `--drift 5ppm` has 245 pairs in 20 s usable, and `auto` has 50, where chance gives 36.
Their totals are 1245 and 1050.

### Bug 4: with a wider `--bin`, the delay can fall between two peaks, where there are no pairs

Simulate with `--pairs 20000 --noise 30000 --losses 0`. Rewrite B's stream with B2's and B3's clicks
5 ns later, as a meter more of cable would make them. `count` exits with 3, and advises "another
--bin". So try one:

    ./tagmatch count a.tags b.tags --bin 1ns

**Right:** exit code 3 again, since NOTES.md says that equal peaks give no delay. Either peak would be
a fair answer too: 123.4ns gives 9981 pairs, and 128.4ns gives 9963. The right `--offset` gives 19938.

**Seen:** `delay: 125.967ns (peak 1681, runner-up 8)`, which looks like one clean peak, and then
**5 pairs**, with no warning and exit code 0. Bins of 2ns and 10ns do the same. The seeds from 1 to 8
give 2 to 11 pairs. With only B2 late, all of those bins found the higher peak.

### Bug 5: one dropped byte can make a 1 s run last 107 days, and `--every` prints all of them

With the streams of README.md's first example:

    { head -c 4000043 a.tags; tail -c +4000045 a.tags; } > bad.tags
    ./tagmatch count bad.tags b.tags --every 10ms

**Right:** the damage is reported, and it ends within a second or so. A has no data after 0.505 s, and
SPEC.md excludes time that's lost at either station. The file cut short at that byte gives 496117
pairs in 0.495 s usable.

**Seen:** it reports damage at byte 4000056, and then prints totals for a run of 9297859 s. It was
stopped after 200 s and 180 million lines, a fifth of the way through. `--every 1s` writes 501 MB.
Without `--every` it ends at once with exit code 1, but gives those 496117 pairs in **0.981 s** usable,
which halves their rate, and warns that a clock or the source may be at fault.

README.md's "no checksum" is about changes that aren't reported, whereas this one is. Of 1000 bytes
that were dropped at random, 64 gave a damaged run that went on well past the damage. So did 28 of
400 blocks of 4096 bytes that were dropped or repeated.

### More gaps, for the owner to decide

These follow the documented rules, and all exit with 0.

- **Stray clicks before the source is on set the delay for good.** Take 30,000 noise clicks a second,
  and 20,000 pairs a second from 0.2 s to 1 s. Let all eight detectors fire together at 10, 20 and
  30 ms, as electrical pickup might. That gives `delay: 0ps (peak 48, runner-up 3)` and 16 pairs of
  15859, with no warning.
- **A pulsed source with only one of its peaks in range.** With a pulse every 4 us and a true delay of
  20.1234us, it takes 123.404ns, and counts 295211 chance pairs from different pulses, with no warning.
- **`auto` and a pulsed source.** With 10 million pulses, 1000 pairs and 100,000 unpaired photons a
  second, a rate that changes by 1ppb a second, and B's light blocked from 3 s to 13 s of 20, it
  counted 13125 of 19932. The only warning is for the blocked time.
- **A sudden change of rate.** At 20,000 pairs a second, `auto` follows a step of 100ppb. After one of
  1ppm it never finds the pairs again, and warns that they faded.

### What else was tried

- About 1,700 runs through the two searches, each compared with the count at the true delay or rate.
  Most came from a separate simulator, with Gaussian and one-sided jitter, pulsed, chopped, blocked
  and late sources, unequal stations, swinging rates, and delays up to 40 ms either way. Some weak
  links found no delay, mostly at wide ranges. One bright run with a late source, a delay of -40 ms
  and `--bin 10ns` failed as in bug 1, with no loss in it. Eight like it from `simulate` didn't.
- 2,000 files that were damaged in the middle, by a flipped bit, a dropped byte, a dropped or repeated
  block, or a tail of zeros. None panicked.
- 120 counts of 10 s runs, with a station that was dark, ended early, or had long losses or millions
  of short ones, and with windows up to 1 s and delays of 5 s either way. None took over 6 s or 70 MB.
  Those under 5 s were also run from a pipe, and gave the same delay, pairs and usable time.
- Odd text for a TIME, such as `1e3ns`, `0x10ns`, `1_0ns` and `1.-5ns`. None was misread.

# tagmatch

A quantum optics experiment sends photons in pairs, one to station A and one to station B. Each
station records when its detectors fire, but many of those records are noise. `tagmatch` reads the
two stations' recordings, even while they're still arriving, and counts the photons that came in
pairs. It can also simulate the stations, so you can try it without a laboratory.

- A *click* is one firing of a detector. Each station has up to four detectors, and stamps its
  clicks to the picosecond by its own clock.
- A *stream* is the bytes that a station sends during its *run*. Besides clicks, it reports each
  *loss*, which is a time in which the station wasn't recording, and each *rollover* of the short
  counter that stamps the clicks. src/wire.stet describes the format.
- The *delay* is how much later B sees its photon than A does, as when its fiber is longer.
- A *pair* is a click at A and a click at B that are within the *window* of each other, once the
  delay is allowed for. The window is 1 ns either way, unless you choose another.
- The *usable time* is the time in which both stations were recording, once the delay is allowed for.
  It leaves out each one's losses, and any part of one run that the other doesn't overlap. Only
  clicks in that time are paired.

The counts are proved to be exact for the delay that's used, but finding that delay is only tested.
[What's proved](#whats-proved) says more.

## A first count

These commands build the program, simulate one second at each station, and count the pairs:

    stet build -o tagmatch
    ./tagmatch simulate a > a.tags
    ./tagmatch simulate b > b.tags
    ./tagmatch count a.tags b.tags

The last one prints this:

    delay: 123.401ns (peak 2083, runner-up 18)
    usable time: 0.976999876599 s
    pairs: 976798

    pairs      B0      B1      B2      B3
    A0     122669     233   60952   61064
    A1        263  121908   60910   61015
    A2      60995   60935  121764     247
    A3      61092   61234     258  121259

    station  run     lost   clicks  usable clicks
    A        1 s   0.01 s  1979033        1953134
    B        1 s  0.013 s  1972117        1952029

- The first line gives the delay that it found. A *lag* is the time of one of B's clicks minus that
  of one of A's, and the pairs' lags make a peak in a histogram. Here the peak had 2083 lags and the
  best place elsewhere had 18, so the delay is clear. A high runner-up is a sign of a weak link or of
  unequal cables.
- The next two lines are the result: 976,798 pairs in 0.977 s of usable time, which is about a
  million a second. That includes unrelated clicks that fell within the window by chance.
- The first table splits the pairs by detector. For example, 122,669 of them were seen by A's
  detector 0 and B's detector 0.
- The second table says how long each station ran, how much of that it lost and how many clicks it
  sent, whatever the other station did. Its last column counts the clicks in the usable time.

## Streams and options

A stream may be a file, a named pipe, or `-` for standard input. This bash command prints totals
while the stations are running:

    ./tagmatch count --every 1s <(./tagmatch simulate a --duration 5s) <(./tagmatch simulate b --duration 5s)

A file is read as far as it reached when it was opened. To count files that are still growing, add
`--follow`:

    ./tagmatch count --every 1s --follow 10s a.tags b.tags

This waits whenever a file runs out before its end record, and prints what it would from a pipe. A
file that gains no byte for 10 s is unfinished, and the other is still followed to its end. One that
becomes shorter than what has been read is a failed read. Both files have to exist at the start.

| Option of `count` | Default | Meaning |
|-|-|-|
| `--window` | 1ns | A pair's clicks are at most this far apart, either way, after the delay |
| `--delay` | found | How much later B sees a pair than A does. It may be negative |
| `--range` | 1us | How far from zero to look for the delay, up to 8 million bins |
| `--bin` | 100ps | The width of the histogram's bins. The peak should fit in about 8 of them |
| `--every` | never | Print the totals so far after each such stretch of A's time |
| `--follow` | don't wait | How long to wait for an unfinished file to grow. It doesn't apply to a pipe or `-` |
| `--drift` | none | How fast B's clock runs against A's, or `auto` to find and follow that |
| `--drift-range` | 10ppm | How far from zero `--drift auto` looks for the starting rate |
| `--offset` | none | How late some detectors' clicks are stamped, as in `A0=-200ps,B2=1.5ns` |

`./tagmatch dump a.tags` lists a stream's events with their full times, in picoseconds, and
`./tagmatch simulate --help` lists the simulator's options. Give both stations the same ones.

The exit code is 1 for a damaged or unfinished stream, 2 for a wrong option or a failed read or
write, and 3 if no delay was found. After damage, the counts cover only the time before the first
bad record. If their reader stops early, as `| head` does, `dump` and `simulate` end quietly with
141.

## What's proved

A proof covers every input, while a test tries only some. `stet prove` checks the proofs, and
`stet test --scripts` runs the tests. Later sections explain the offsets, the drift, the rule of 64
bytes and the warning that are mentioned here.

These proofs are about the code that `count` and `dump` run, vector code included. They hold for any
bytes, wherever the reads end. src/reading.stet says what a stream's bytes mean, src/rules.stet says
what has to be found in two runs, and the claim on `Session.counts` ties the program to both.

The counts are proved for the delay and the rates that `count` uses. Nothing proves that it finds the
right ones, or how much time it skips while it searches. With a wrong delay or rate, every rule below
still holds, and yet nearly all of the true pairs may be missed. The limits below say where that's
known to happen.

- **Decoding.** Each record gives one event, in order, with its exact time, its kind and its
  detector, after any number of rollovers. That holds for a piece of a file that's decoded out of
  order too.
- **Damage.** A stream is refused just when it breaks the format or stops before its end record, and
  `count` and `dump` exit with 0 only if neither happened. Its run then ends at the last good record,
  or, only if it has a bad one, just before a rollover of over an hour. Which of those it is, by the
  rule of 64 bytes, is only tested. The format has no checksum, so a changed byte that leaves good
  records isn't noticed.
- **The counts.** The final pairs by detector, usable time and usable clicks are exactly those of
  the two whole runs, however they were cut into batches. In those counts:
  - No click is in two pairs.
  - Each pair is within the window, after the delay.
  - Time that's lost at either station is excluded at both. It isn't usable time, and no pair has a
    click in it or straddles it. All other time in which both stations were recording is usable,
    apart from what the search for the delay skipped.
  - No other choice of partners that keeps those three rules makes more pairs.
- **Offsets.** With `--offset`, all of that holds for the runs with their clicks moved, as
  src/shifting.stet says, and any drift is corrected afterward.
  - Each click moves by exactly its own detector's offset, and nothing else moves. None is repeated,
    and only those that end up outside the run are left out.
  - Clicks that come to share a time stay in the order in which they were sent.
  - A station whose offsets are all zero is counted just as it is with no `--offset`.
  - With a known rate above zero, a click of B's that moves to -1 ps is counted at 0. That this is
    where the rate rounds it to is only tested.
- **Drift.** With `--drift`, all of that holds for B's run with its times corrected, as
  src/correction.stet says, whichever rates are chosen and whenever they change.
  - With a known rate, a time t becomes exactly t ÷ (1 + RATE), rounded up. If that would shrink a
    loss to nothing, its end is put 1 ps later, and so is a loss or run's end that follows at once.
  - B's corrected clock never runs backward. Between changes of rate it's within 1 ps of running
    evenly, and at a change it goes on from the time that it had reached.
- **Several cores.** Counting some stretches of time on other cores doesn't change the final counts,
  as long as each core hands back the counts of the stretch that it was given. That it does is only
  tested.

The proofs start once the bytes and the options have been read, and stop at the final counts, before
they're printed. Nothing proves that `count` never panics or hangs.

## What's checked as it runs

If one of these fails, the program stops.

- Each stretch's counts are added once and in order, and none is missing from the final counts.
- Times fit in 124 bits, which it would take exabytes of rollovers to exceed.

## What's only tested

These jobs have tests, but no proof.

- Reading the options and the files, and giving each station's bytes to its decoder once and in
  order. That includes sharing out the work, with cores that finish in any order and reads that
  fail. It also includes `--follow`: files that grow at random have to give the answer that they
  give afterward.
- The warning that the pairs have faded. On generated runs it has to be just what a plain version of
  the rule gives, whatever the reads, the cores and `--every`.
- Finding the delay, and how much time the search skips. The histogram and its peak are compared
  with a plain version's. On generated runs, unrelated stations have to give no delay, and related
  ones have to give nearly the pairs that the true delay does. With unequal cables, a delay has to
  give at least 80% of what one of the true ones does.
- That `--drift auto` keeps nearly all the pairs of steady clocks, on generated runs with early
  losses, a second peak or a source that comes on late.
- Where a long rollover cuts a damaged run off. On generated streams it has to be just where a plain
  version of the rule says, whatever the reads and the cores.
- Which rates `--drift auto` chooses, and that neither they nor the counts depend on the reads, the
  cores or `--every`. slow/drift_speed.sh, which the gate doesn't run, checks the limits on time.
- That with `--offset`, the delay, `auto`'s rates and the warning are those of streams that had the
  new times. slow/offset_speed.sh, which the gate doesn't run either, checks the limit on time.
- The running totals of `--every`, and each station's own `run`, `lost` and `clicks`.
- Which problem and which byte a report of damage names.
- The simulator, and what's printed.

The tests also compare the counts with a plain model and a plain pairing on thousands of generated
runs, which would show a mistake that the code shared with src/rules.stet.

## Detectors with different cables

An extra 30 cm of cable makes a detector's clicks 1.5 ns late, so nearly all of its pairs miss the
window. `--offset B2=1.5ns` brings them back, if that detector is B2.

The simulator can't make just one detector late, so this example makes all four of B's 1.5 ns late.
It gives the first example's true delay, since the search would otherwise just find a longer one.

    ./tagmatch simulate b --delay 124.9ns > late.tags
    ./tagmatch count a.tags late.tags --delay 123.4ns
    ./tagmatch count a.tags late.tags --delay 123.4ns --offset B0=1.5ns,B1=1.5ns,B2=1.5ns,B3=1.5ns

The first count prints `pairs: 7771`, which are there by chance. The second prints `pairs: 982898`.

Separate several entries with commas, as in `--offset A0=-200ps,B2=1.5ns`. Each names a different
detector, A0 to A3 or B0 to B3, and how late its clicks are stamped, from -1us to 1us. A detector
that isn't named has an offset of zero.

- `count` subtracts the offset from the time of each of that detector's clicks. Losses and the run's
  end don't move, so a click that lands in a loss or outside the run isn't usable.
- This comes first, on the station's own clock. All other rules then go by the new times, including
  `--drift` and the search for the delay.
- Of two clicks that come to share a time, the one that the station sent first is first.
- A station's `run`, `lost` and `clicks` stay as they are.

Running totals come up to 1 us of the streams later than they would otherwise.

## Clocks that drift

A RATE, such as `2.5ppm` or `-10ppb`, says how fast B's clock runs against A's. It's a multiple of
0.000001ppb, up to 100ppm either way. `simulate --drift RATE` gives B such a clock, and
`--drift-to RATE` moves the rate evenly to another by the run's end.

`count --drift RATE` corrects each of B's times t to t ÷ (1 + RATE), rounded up to a picosecond.
Events keep their order, and a loss lasts at least 1 ps. All other rules then go by the corrected
times, but B's `run` and `lost` stay on its own clock.

`count --drift auto` finds the delay and the starting rate together, so it takes no `--delay`. It
then adjusts the rate, and never the delay, to keep the pairs in the middle of the window. These
commands count the first example's a.tags against a B whose clock is fast:

    ./tagmatch simulate b --drift 5ppm > fast.tags
    ./tagmatch count a.tags fast.tags --drift auto --every 1s

The output begins with these lines:

    delay: 123.399ns (peak 20018, runner-up 95)
    drift: 5.000115992ppm
    at 1 s: 976798 pairs in 0.976999876599 s usable, drift 4.99998987ppm

### Measured limits of `auto`

These are for simulated runs with the default jitter, bins and window. Pairs and noise are per
second. Each figure held for all of the seeds that were tried, which were 8, or 4 for the gaps.

| Noise | `--drift-range` | True rate | Pairs that it finds | Pairs that it may miss |
|-|-|-|-|-|
| 1 | 10ppm | 9ppm | 1 | |
| 30,000 | 10ppm | 9ppm | 30 | 10 |
| 1,000,000 | 10ppm | 9ppm | 3000 | 2000 |
| 1,000,000 | 100ppb | 90ppb | 1000 | 700 |

| Pairs | Noise | Change in a second that keeps 99% of the count | One that doesn't |
|-|-|-|-|
| 1,000,000 | 1,000,000 | 5ppm | 25ppm, which keeps 97% |
| 20,000 | 30,000 | 5ppm | 15ppm, which keeps 97% |
| 1000 | 1,000,000 | 20ppb | 40ppb |
| 100 | 100 | 1ppb | 10ppb |

| Pairs | Noise | Change in a second | Gap that it survives | Pairs lost after it | One that it may not |
|-|-|-|-|-|-|
| 20,000 | 30,000 | none | 1000 s | 0.01 s | |
| 20,000 | 30,000 | 1ppb | 120 s | 0.15 s | 160 s |
| 20,000 | 30,000 | 10ppb | 40 s | 0.16 s | 50 s |
| 20,000 | 30,000 | 100ppb | 10 s | 0.1 s | |
| 1000 | 1,000,000 | none | 15 s | 0.5 s | 30 s |
| 1000 | 1,000,000 | 1ppb | 5 s | 0.25 s | 20 s |

The delay is the lag at time 0, so it's less exact if the pairs begin late: perhaps by 10 ns after
4 s. The rate makes up for that. But if the rate has wandered meanwhile, the delay may need a wider
`--range`. And clocks that are already over 20 ms apart when the pairs begin may be missed.

### Where `auto` can still lose pairs

In each of these, the time still counts as usable, and the warning below may be the only sign.

- **Beyond the limits above.** Once the pairs are out of its reach, it doesn't search afresh.
- **A sudden change of rate.** At 20,000 pairs a second, it follows a step of 100ppb, but may never
  find the pairs again after one of 1ppm.
- **Before the sample that it found the line in.** It may miss pairs there that hardly stand out
  from chance, such as 1 a second among 30,000 clicks, though it kept 3 a second. If the rate has
  wandered, it may also miss those from before a gap, or from when the link was much weaker.
- **A second peak,** until `--offset` removes it. It's then slower to follow a change of rate, so the
  limits above may not hold, and after a long gap it may take up the other peak. With wide bins it
  may start on the lower one, and of two that only just fit in the window it may keep only one.
- **A window that's narrower than the peak.** On a weak link, the corrected clock is unsteady enough
  to lose a tenth of what that window would hold, or more if there's a second peak too.
- **A pulsed source.** After a gap in which the rate has changed, it may take up another pulse's peak.

## When the pairs fade

The streams can't tell a clock that has drifted or slipped from a source that was switched off, so
one rule covers them all, whether the delay is found or given:

- A's clock is cut at each multiple of 0.1 s. A *block* is a row of these tenths, and starts where
  the last one ended, or at 0. A pair is in the tenth of its later click.
- A block's *surplus* is its pairs, less those expected by chance: A's usable clicks × B's usable
  clicks × twice the window ÷ its usable time.
- The first block is the shortest whose surplus is above zero and at least ten times the square root
  of its pairs. Each later block is the shortest with at least as much usable time as the first. One
  that would end after both runs isn't judged.
- A later block has faded if its surplus per usable second is under a quarter of the first block's.

As soon as it has counted a faded block, and only once in a run, `count` prints this on standard
error. It then counts on, and its output and exit code are what they would have been.

    tagmatch: pairs faded between 0.6 s and 0.8 s: a clock may have drifted or slipped, or the source is off

No warning doesn't mean that no pairs were lost. The rule can miss:

- A fall that leaves a quarter of the first block's rate or more, as a slow drift may.
- Pairs that were already missing in the first block, as with a `--delay` that's slightly off. If
  the source was still warming up, later blocks are held only to that low rate.
- Anything in a run that never has a first block, which takes at least 100 pairs. That includes a
  wrong `--delay`, and a clock that slips before then.
- A gap that doesn't cover most of a block. Blocks are long if the link is weak, or if the source
  came on late.
- A fade near the end of the runs, after the last whole block or partway through it.

## Damage after a long rollover

A dropped byte can look like a very long rollover. So if the first bad record begins at most 64 bytes
after the start of a rollover record that by itself adds over an hour, `count` takes the stream as cut
off just before the earliest such rollover. Bytes after an end record are a bad record here, but
merely stopping early isn't. Counting waits for the bytes that decide this. The report of damage
still names the bad record, and `dump` lists all that came before it.

## Limits

- The format has no checksum, so a changed byte that leaves good records isn't reported as damage.
  One flipped bit in a rollover shifts every later time, and so ends the pairs. The warning above is
  then the only sign.
- A stream can't show where its damage really began. A false rollover of an hour or less, or one over
  64 bytes before the first bad record, still lengthens the run and may add usable time.
- Without `--drift`, the clocks have to agree. If B's is fast by 10 parts in a billion, the first
  example gives a ninth of its pairs.
- The first peak that stands out sets the delay for good. Stray clicks that both stations see before
  the source is on, as from electrical pickup, can make one, and nearly all pairs are then missed.
- A pulsed source has other peaks, from photons of different pulses. If only one of those is within
  `--range`, it's taken for the delay, and its chance pairs are counted with no warning.
- The search never adds up more than about a million clicks of the busier station. So a very weak
  link, such as 150 pairs a second among 10 million clicks, needs `--delay`, however long the run.

## Speed

Two files are counted on all cores, up to 16, and so is a wide search for the delay. If either stream
is a pipe or `-`, they're counted on one. Set `STET_CORES` to use fewer. On four cores with AVX-512,
with the files in the system's cache:

| Load | Clicks | Time | Memory | On one core |
|-|-|-|-|-|
| 60 s at 5 million clicks a second, with `--every 1s` | 594 million | 0.26 s | 9 MB | 1.1 s, 3.5 MB |
| 10 s of a weak link, with `--range 500us` | 20 million | 0.13 s | 18 MB | 0.4 s, 18 MB |

With only AVX2, the first takes twice as long. Memory doesn't grow with the length of a run, but a
very wide window has to hold the clicks that are waiting in it, and up to about 4 million may wait for
a stream that ends just after an hour's rollover. A search that finds no delay took
13 MB, or 45 MB at the widest range, and up to 80 MB with wide bins or only a few thousand clicks a
second.

With `--drift`, counting is on one core. The first load then takes 2.5 s and 3 MB with a known rate,
or 4 s and 7 MB with `auto`. While `auto` finds nothing, it takes about 2 s for the first million
clicks of a station and under 1 s for each million after that, in up to 80 MB. So it falls behind
live streams that have much over a million clicks a second and no pairs.

With an offset that isn't zero, counting is on one core too. If both stations have one, the first
load takes 6 s and 3 MB however large they are, or 8 s and 7 MB with `--drift auto` as well.

Watching for a fade takes up to about a microsecond for each tenth of a second that has a click, and
nothing for a silence. That shows only in very sparse runs: 35 days at one click a second took 0.7 s
and 50 MB, or 2 s and 110 MB with a window so wide that all of its pairs came by chance.

## How `auto` finds the rate

Against time, the pairs' lags lie on a line, whose slope gives the rate and whose height at time 0 is
the delay. src/rate_finder.stet has a function for each of these steps.

1. It takes samples of 64 clicks, 256, and so on up to about a million, as each is complete. A size
   that took a lot of work is passed over for a while.
2. In a sample it tries every slope in range, and takes the line with the most lags in a row of 8
   bins. If that's too much work, or over 3 million lags, it tries the slopes nearest zero.
3. It fits that line to the sample's pairs, and to as much of the next 20 ms as shows pairs too. The
   line is refused if it's over five standard deviations from any whose rate and delay are in range.
   Unless a run is about to end, so is one that spans under 10 ms and is unsure by over 10ppb.
4. With B's times corrected for that rate, a delay has to stand out by the usual rule.
5. It fits the line again to the pairs in that delay's window, in case there's another peak nearby.
   In the first 16,384 clicks, a peak under 200 that doesn't fit in the window waits for more pairs.
6. It extends the line back through the clicks before the sample, as far as they show pairs, and
   takes the delay and the starting rate from that. If it sees earlier pairs bend away from the line,
   because the rate has wandered, their time is skipped.

After about a million clicks with no such line, that time is skipped, as it is without `--drift`.

## How `auto` follows the rate

- For each millisecond that has a click, it collects the lags near the line. They count as pairs
  once a row of them is higher than chance would give once in 3 billion tries. A weak link takes
  many milliseconds for that.
- A row that's off the line may be another detector's peak. So it also has to lead the rows that are
  nearer the line by five standard deviations, which takes at least 25 pairs.
- The middle of those pairs updates an estimate of the line, by a Kalman filter. That reacts more
  quickly if the pairs keep falling on one side.
- The corrected clock then runs slightly off the estimated rate until it's back on the line. That
  takes 10 to 100 ms, or as little as 1 ms if pairs would be lost. With no pairs, it then holds the
  estimated rate.
- The longer it has seen no pairs, the further from the line it looks, up to 10 us more than usual.

Running totals come up to 3 ms of the streams later than they would otherwise.

## Finding your way in the source

| Job | Files in src/ |
|-|-|
| Reading the options and the streams, and printing | main, source, report |
| Carrying one measurement from bytes to counts | session, station, marks, fading |
| Decoding, and the rule for a long rollover | wire, decoder, leaps, track, clicks |
| Applying offsets and correcting for drift | shifter, sorter, corrector, clock |
| Pairing | matcher, merge |
| Finding the delay | finder, histogram, lags, bins, slices |
| Finding the rate, and following it | rate_finder, sweep, fit, lines, pilot, tracker, estimate |
| Sharing the work among cores | files, board, pace, sharing |
| Simulating | simulator, skew, encoder |
| Saying what the proofs have to show | reading, rules, shifting, correction |

Tests are in the .tests files, and the scripts in test/ and slow/ run the built program. The tests
compare the code with the slow versions in pairing.stet, model.tests, plain.tests and
plain_search.tests, so keep those apart from it. NOTES.md has the rules that must always hold, and the
finer ones that this page leaves out.

# tagmatch

Counts the photons that two stations saw in pairs. It decodes each station's packed time tags as
they arrive, finds the delay between the stations, and prints the pairs by detector and the usable
measuring time. It also simulates the stations. src/wire.stet describes their format.

## Running it

    stet build -o tagmatch
    ./tagmatch simulate a > a.tags
    ./tagmatch simulate b > b.tags
    ./tagmatch count a.tags b.tags

prints

    delay: 123.401ns (peak 2083, runner-up 18)
    usable time: 0.976999876599 s
    pairs: 976798

    pairs      B0      B1      B2      B3
    A0     122669     233   60952   61064
    A1        263  121908   60910   61015
    A2      60995   60935  121764     247
    A3      61092   61234     258  121259

    station  run     lost   clicks  usable clicks
    A        1 s   0.01 s  1979033        1953134
    B        1 s  0.013 s  1972117        1952029

A stream may be a file, a named pipe or `-`. To see totals while the stations are running (in bash):

    ./tagmatch count --every 1s <(./tagmatch simulate a --duration 5s) <(./tagmatch simulate b --duration 5s)

| Option of `count` | Default | Meaning |
|-|-|-|
| `--window` | 1ns | A pair's clicks are at most this far apart, either way, after the delay |
| `--delay` | found | How much later B sees a pair than A does. It may be negative |
| `--range` | 1us | How far from zero to look for the delay, up to 8 million bins |
| `--bin` | 100ps | The width of the histogram's bins. The peak should fit in about 8 of them |
| `--every` | never | Print the totals so far after each such stretch of A's time |

`./tagmatch dump a.tags` lists a stream's events with their full times, in picoseconds, and
`./tagmatch simulate --help` lists the simulator's options. Give both stations the same ones.

The exit code is 1 for a damaged or unfinished stream, 2 for a wrong option or a failed read or
write, and 3 if no delay was found. After damage, the counts cover only the time before it.

## Speed

Two files are counted on all cores, up to 16, and so is a wide search for the delay. If either stream
is a pipe or `-`, they're counted on one. Set `STET_CORES` to use fewer. On four cores with AVX-512,
with the files in the system's cache:

| Load | Clicks | Time | Memory | On one core |
|-|-|-|-|-|
| 60 s at 5 million clicks a second, with `--every 1s` | 594 million | 0.26 s | 9 MB | 1.1 s, 3.5 MB |
| 10 s of a weak link, with `--range 500us` | 20 million | 0.13 s | 18 MB | 0.4 s, 18 MB |

With only AVX2, the first takes twice as long. Memory doesn't grow with the length of a run, but a
very wide window has to hold the clicks that are waiting in it. A search that finds no delay took
13 MB, or 31 MB at the widest range, or 55 MB with only a few thousand clicks a second.

## What's proved

These proofs are about the plain decoder and the plain pairing. `count` runs quicker versions of
both, which are only tested against them.

- The timestamps that `dump` prints are rebuilt exactly. For any stream that it accepts, the plain
  decoder gives each record's counter plus all the rollovers before it, once and in order, wherever
  the reads end. Times have 124 bits. That limit is checked at run time, and it would take exabytes
  of rollovers to reach.
- In the plain pairing of a batch of clicks, no click is in two pairs, and each pair is within the
  window after the delay. If the batch is in order of time, no two clicks that could be a pair are
  both left without a partner.

## What's only tested

- That `count` rebuilds the same times and finds the same damage as the plain decoder, though it
  takes clicks sixteen at a time, and decodes the pieces of a file out of order.
- That `count` makes the same pairs as the plain pairing, on thousands of generated runs.
- Cutting the streams into batches, and adding up the counts. That includes not offering a paired
  click again, excluding lost time at both stations, and the usable time. They're compared with a
  plain model on thousands of crowded runs, fed a few bytes at a time.
- That several cores give what one does, in whatever order they finish.
- That no other choice of partners makes more pairs, against a search of every choice.
- Each record's kind and detector, and which streams the decoder accepts or refuses.
- Finding the delay, whose histogram and peak are compared with a plain version's.
- The simulator, and what's printed.

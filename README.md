# tagmatch

Counts the photons that two stations saw in pairs. It decodes each station's packed time tags as
they arrive, finds the delay between the stations, and prints the pairs by detector and the usable
measuring time. It also simulates the stations. src/wire.stet describes their format.

## Running it

    stet build -o tagmatch
    ./tagmatch simulate a > a.tags
    ./tagmatch simulate b > b.tags
    ./tagmatch count a.tags b.tags

prints

    delay: 123.401ns (peak 2083, runner-up 18)
    usable time: 0.976999876599 s
    pairs: 976798

    pairs      B0      B1      B2      B3
    A0     122669     233   60952   61064
    A1        263  121908   60910   61015
    A2      60995   60935  121764     247
    A3      61092   61234     258  121259

    station  run     lost   clicks  usable clicks
    A        1 s   0.01 s  1979033        1953134
    B        1 s  0.013 s  1972117        1952029

A stream may be a file, a named pipe or `-`. To see totals while the stations are running (in bash):

    ./tagmatch count --every 1s <(./tagmatch simulate a --duration 5s) <(./tagmatch simulate b --duration 5s)

| Option of `count` | Default | Meaning |
|-|-|-|
| `--window` | 1ns | A pair's clicks are at most this far apart, either way, after the delay |
| `--delay` | found | How much later B sees a pair than A does. It may be negative |
| `--range` | 1us | How far from zero to look for the delay, up to 8 million bins |
| `--bin` | 100ps | The width of the histogram's bins. The peak should fit in about 8 of them |
| `--every` | never | Print the totals so far after each such stretch of A's time |

`./tagmatch dump a.tags` lists a stream's events with their full times, in picoseconds, and
`./tagmatch simulate --help` lists the simulator's options. Give both stations the same ones.

The exit code is 1 for a damaged or unfinished stream, 2 for a wrong option or a failed read or
write, and 3 if no delay was found. After damage, the counts cover only the time before it.

On one core of the machine that it was written on, `count` took 0.5 to 0.7 s and 2 MB for 99 million
clicks, and the same memory for 2 billion. A very wide window has to hold the clicks that are
waiting in it. A search that finds no delay takes about 40 MB. At the widest range it took up to
154 MB, and can fall far behind the streams.

## What's proved

- Rebuilt timestamps are exact. For any stream that it accepts, the decoder gives each record's
  counter plus all the rollovers before it, once and in order, wherever the reads end. Times have
  124 bits. That limit is checked at run time, and it would take exabytes of rollovers to reach.
- Within a batch of clicks, no click is in two pairs, and each pair is within the window after the
  delay. If the batch is in order of time, no two clicks that could be a pair are both left without
  a partner.

## What's only tested

- Cutting the streams into those batches, and adding up the counts. That includes not offering a
  paired click again, excluding lost time at both stations, and the usable time. They're compared
  with a plain model on thousands of crowded runs, fed a few bytes at a time.
- That no other choice of partners makes more pairs, against a search of every choice.
- Each record's kind and detector, and which streams the decoder accepts or refuses.
- Finding the delay, the simulator, and what's printed.

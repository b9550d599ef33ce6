// Pairs up the clicks of two bursts, as pairing.pair_up would, but from their 32-bit ranks.
part proofs/merge

import masks
import ./clicks { Pair, Ranks }
import ./place { Place, lines_up }
import ./rules { Measurement }
import ./windows { Window }
import ./wire { counter_of, detector_count, detector_of }

// What became of one of A's clicks. A pair is 4 times A's detector, plus B's.
pub const unpaired: u8 = 16

// A pair's counters differ by from `low` to `high`.
data Limits { low: Difference, high: Difference }
type Difference = Int where -wire.period <= it <= wire.period

// A row of A's clicks looks for partners among this many of B's.
const row_size = 16
const reach = 32

// Gives each click the earliest free partner in its window, until either station's clicks run out.
// Returns how many of each station's clicks are settled, and writes an outcome for each of A's that
// is. There has to be room for `clicks.slack` more outcomes than A has clicks.
pub inline fn pair_up(a: Ranks, b: Ranks, window: Window, edit outcomes: [u8]) -> Pair {
  proved require a.count <= a.ranks.size and b.count <= b.ranks.size
  claim result.a <= a.count and result.b <= b.count

  // Wherever these bursts are in two runs, each click gets the partner that it has in the whole
  // measurement, and the clicks that are left can be paired without looking back.
  claim every m: Measurement {
    every from: Place {
      if are_next(m, from, a, b, window) { are_paired(m, from, result, outcomes) }
    }
  }

  // Two counters differ by less than a period, so limits beyond that are all alike.
  offset = i128(window.delay) - (b.epoch - a.epoch)
  low = Int((offset - window.width).clamp(-wire.period, wire.period))
  high = Int((offset + window.width).clamp(-wire.period, wire.period))
  limits = Limits { low, high }
  bursts: ProofOnly<Bursts> =
    proof_only(Bursts { a: a.ranks[..a.count], b: b.ranks[..b.count], low, high })
  var at = Pair { a: 0, b: 0 }
  if a.count + b.count >= row_size {
    at = pair_rows(a.ranks, a.count, b.ranks, b.count, limits, edit outcomes, bursts)
  } else {
    while at.a < a.count and at.b < b.count {
      invariant if bursts.are_sound() { bursts.are_settled(at.a, at.b, outcomes) }

      at = step(a.ranks, b.ranks, at, limits, edit outcomes, bursts)
    }
  }

  prove every m: Measurement {
    every from: Place {
      if are_next(m, from, a, b, window) { are_paired(m, from, at, outcomes) }
    }
  } by {
    pairs_as_whole(bursts, m, from, at, outcomes)
  }

  at
}

// Whether these bursts are the next clicks to deal with, and are before the place's time.
pub spec fn are_next(m: Measurement, from: Place, a: Ranks, b: Ranks, window: Window) -> Bool {
  m.is_sound()
    and m.delay == window.delay
    and m.width == window.width
    and a.stand_for(m.a.clicks, from.a)
    and b.stand_for(m.b.clicks, from.b)
    and from.is_settled(m)
    and Place { a: from.a + a.count, b: from.b + b.count, time: from.time }.is_behind(m)
}

// Whether the settled clicks have their outcomes, and the place after them is as good as `from`
// was.
pub spec fn are_paired(m: Measurement, from: Place, settled: Pair, outcomes: [u8]) -> Bool {
  Place { a: from.a + settled.a, b: from.b + settled.b, time: from.time }.is_settled(m)
    and settled.a <= outcomes.size
    and every k in 0..settled.a { outcomes[k] == m.outcome(from.a + k) }
}

// A click's *target* is the rank in B at which its window opens, and its *candidate* is B's first
// click from there on. Each click of a row finds its candidate by itself, which gives the right
// pairs up to the first *clash*: a pair whose click in B is the next click's candidate too.
simd fn pair_rows(
  a: [u32],
  a_count: Size,
  b: [u32],
  b_count: Size,
  limits: Limits,
  edit outcomes: [u8],
  bursts: ProofOnly<Bursts>,
) -> Pair {
  require a.size >= a_count + row_size + 1, b.size >= b_count + reach
  require outcomes.size >= a_count + row_size
  proved require bursts.stand_for(a, b, limits)
    and bursts.a.size == a_count
    and bursts.b.size == b_count
  claim result.a <= a_count and result.b <= b_count
  claim if bursts.are_sound() { bursts.are_settled(result.a, result.b, outcomes) }

  // A window that opens before B's period has no target.
  var at = Pair { a: 0, b: 0 }
  while at.a < a_count and at.b < b_count and counter_of(a[at.a]) + limits.low < 1 {
    invariant if bursts.are_sound() { bursts.are_settled(at.a, at.b, outcomes) }

    at = step(a, b, at, limits, edit outcomes, bursts)
  }

  max_gap = u32(min(limits.high - limits.low, wire.period - 1) * 16 + 15)
  var i = at.a, j = at.b, offsets = [u32(0); 16]
  for k in 0..16 { offsets[k] = u32.wrap(16 * limits.low - 5 * (k % 4)) }

  while i < a_count and j < b_count {
    // A's first i clicks have their outcomes, and the rest all have targets.
    invariant if bursts.are_sound() { bursts.are_settled(i, j, outcomes) }
    invariant if bursts.are_sound() and i < a_count and j < b_count { a[i] / 16 + limits.low >= 1 }

    // Nearly every row is whole, has its candidates within reach, and has no clash.
    while i + row_size < a_count and j + reach <= b_count {
      invariant i < a_count and j < b_count
      invariant if bursts.are_sound() {
        bursts.are_settled(i, j, outcomes) and a[i] / 16 + limits.low >= 1
      }

      last_target = (counter_of(a[i + row_size - 1]) + limits.low) * 16
      if b[j + reach - 1] < last_target { break }
      b.prefetch(j + 128)
      a.prefetch(i + 128)

      var others = [u32(0); reach]
      for k in 0..reach { others[k] = b[j + k] }
      row = pair_row(a, i, others, offsets, max_gap, edit outcomes, bursts, proof_only(j))
      if row.clashes != 0 { break }

      proof if bursts.are_sound() {
        prove every k in i..i + 16 {
          bursts.is_in_reach(k, j) and not bursts.clashes(k, bursts.seek(k, j))
        }

        row_is_independent(bursts, i, j, i + 16)
      }

      i += row_size
      j += 4 * fours_before(b, j, last_target)
    }

    // Any other row is settled as far as it can be, and leaves B at exactly its next click.
    other_count = min(b_count - j, reach)
    last_counter = counter_of(b[j + other_count - 1]) - limits.low
    if counter_of(a[i]) > last_counter {
      j += other_count
      continue
    }

    var others = [u32(0); reach]
    for k in 0..reach { others[k] = b[j + k] }
    for k in 0..reach {
      others[k] = if u32(k) < u32(other_count) { others[k] } else { u32.max_value() }
    }

    last_rank = u32(min(last_counter, wire.period - 1) * 16 + 15)
    in_reach = (~masks.bitmask_x16(k => a[i + k] <= last_rank)).trailing_zeros()
    row = pair_row(a, i, others, offsets, max_gap, edit outcomes, bursts, proof_only(j))
    size = min(min(a_count - i, in_reach), row.clashes.trailing_zeros() + 1)
    last_target = u32((counter_of(a[i + size - 1]) + limits.low) * 16)
    too_early = masks.bitmask_x32(k => others[k] < last_target)
    proof if bursts.are_sound() {
      prove size >= 1 and every k in i..i + size { bursts.is_in_reach(k, j) }
      row_is_independent(bursts, i, j, i + size - 1)
      counts_low_bits(too_early, bursts.seek(i + size - 1, j) - j)
      prove bursts.are_settled(i + size, bursts.first_free(i + size), outcomes)
    }

    i += size
    j += too_early.count_ones() + Int((row.pairs >> (size - 1)) & 1)

    // With a crowded window, a row would settle only a click or two.
    if size < 4 and row.clashes.count_ones() > 2 {
      at = Pair { a: i, b: j }
      for _ in 0..256 {
        invariant at.a >= i and if bursts.are_sound() { bursts.are_settled(at.a, at.b, outcomes) }

        if at.a >= a_count or at.b >= b_count { break }
        at = step(a, b, at, limits, edit outcomes, bursts)
      }

      (i, j) = (at.a, at.b)
    }
  }

  Pair { a: i, b: j }
}

// Counts B's clicks from `j` on that are before a target, in whole fours. B may lag by the rest.
// Written out like this it stays scalar, and so the next row needn't wait for any vector.
inline fn fours_before(b: [u32], j: Size, target: Int) -> Int {
  require j + reach <= b.size

  early = (Int(b[j + 3] < target) + Int(b[j + 7] < target))
    + (Int(b[j + 11] < target) + Int(b[j + 15] < target))
  early + (Int(b[j + 19] < target) + Int(b[j + 23] < target) + Int(b[j + 27] < target))
}

// A bit for each click of a row.
data Row { pairs: u16, clashes: u16 }

// Writes the outcomes that A's clicks from `i` on would have if each were the only one.
//
// The offsets turn a rank into a target. They also change its last four bits, so that those of the
// gap from the target to a candidate are the pair's outcome. A lane whose candidate isn't among
// `others` may wrap around, and the caller ignores it.
inline fn pair_row(
  a: [u32],
  i: Size,
  others: [u32; reach],
  offsets: [u32; 16],
  max_gap: u32,
  edit outcomes: [u8],
  bursts: ProofOnly<Bursts>,
  j: ProofOnly<Int>,
) -> Row {
  require i + row_size + 1 <= a.size, i + row_size <= outcomes.size
  proved require bursts.a.is_prefix_of(a) and bursts.has_others(j, others)
  proved require max_gap == min(bursts.high - bursts.low, wire.period - 1) * 16 + 15
  proved require -wire.period <= bursts.low <= wire.period
    and every k in 0..16 { offsets[k] == u32.wrap(16 * bursts.low - 5 * (k % 4)) }
  claim every k in 0..i { outcomes[k] == (old outcomes)[k] }
  claim every k in 0..row_size {
    if bursts.are_sound() and bursts.is_in_reach(i + k, j) {
      candidate = bursts.seek(i + k, j)
      candidate < min(j + reach, bursts.b.size)
        and outcomes[i + k] == bursts.outcome(i + k, candidate)
        and ((u64(result.pairs) >> k) & 1 == 1) == bursts.is_pair(i + k, candidate)
        and ((u64(result.clashes) >> k) & 1 == 1 or not bursts.clashes(i + k, candidate))
    }
  }

  var targets = [u32(0); row_size]
  for k in 0..row_size { targets[k] = a[i + k] +% offsets[Int(a[i + k] & 15)] }
  gaps = gaps_to(others, targets)
  prove every k in 0..row_size {
    if bursts.are_sound() and bursts.is_in_reach(i + k, j) { bursts.has_gap(i + k, j, gaps[k]) }
  } by {
    finds_candidate(bursts, i + k, j, others, targets[k], gaps[k])
  }

  prove every k in 0..row_size {
    if bursts.are_sound()
        and bursts.is_in_reach(i + k, j)
        and bursts.clashes(i + k, bursts.seek(i + k, j)) {
      gaps[k] <= max_gap and (a[i + k + 1] | 3) -% a[i + k] <= (gaps[k] | 15)
    }
  } by {
    sees_clash(bursts, i + k, j, gaps[k])
  }

  var row = [u8(0); row_size]
  for k in 0..row_size {
    row[k] = u8.wrap(if gaps[k] <= max_gap { gaps[k] & 15 } else { unpaired })
  }

  for k in 0..row_size { outcomes[i + k] = row[k] }
  Row {
    pairs: masks.bitmask_x16(k => gaps[k] <= max_gap),
    clashes: masks.bitmask_x16(
      k => (gaps[k] <= max_gap) & ((a[i + k + 1] | 3) -% a[i + k] <= (gaps[k] | 15))
    ),
  }
}

// How far each target is from the first of the others that isn't before it.
inline fn gaps_to(others: [u32; reach], targets: [u32; row_size]) -> [u32; row_size] {
  claim every k in 0..row_size { is_gap(others, targets[k], result[k]) }

  var at = [u32(0); row_size], gaps = [u32(0); row_size]

  // A binary search leaves two clicks. If they have the same time, the second may have the lower
  // rank, so the smaller gap needn't be the right one.
  for level in 0..4 {
    invariant every k in 0..row_size { is_narrowed(others, targets[k], at[k], level) }

    half = u32(16) >> level
    for k in 0..row_size {
      invariant every lane in 0..row_size {
        is_narrowed(others, targets[lane], at[lane], level + Int(lane < k))
      }

      proof narrows(others, targets[k], at[k], level)
      at[k] = if others[Int((at[k] | (half - 1)) & 31)] < targets[k] { at[k] | half } else { at[k] }
    }
  }

  for k in 0..row_size {
    proof takes_earlier(others, targets[k], at[k])
    (first, second) = (others[Int(at[k] & 31)], others[Int((at[k] | 1) & 31)])
    gaps[k] = (if first < targets[k] { second } else { first }) -% targets[k]
  }

  gaps
}

// Settles A's next click, or B's, or both. Which it is is random, so a branch would often be
// mispredicted. The outcome that's written stays only if A moves on.
inline fn step(
  a: [u32],
  b: [u32],
  at: Pair,
  limits: Limits,
  edit outcomes: [u8],
  bursts: ProofOnly<Bursts>,
) -> Pair {
  proved require bursts.stand_for(a, b, limits) and at.a < bursts.a.size and at.b < bursts.b.size
  claim result.a >= at.a
  claim if bursts.are_settled(at.a, at.b, old outcomes) and bursts.are_sound() {
    bursts.are_settled(result.a, result.b, outcomes)
  }

  difference = counter_of(b[at.b]) - counter_of(a[at.a])
  is_b_settled = difference <= limits.high
  pair = detector_of(a[at.a]) * detector_count + detector_of(b[at.b])
  outcomes[at.a] = if is_b_settled { pair } else { unpaired }
  Pair { a: at.a + Int(difference >= limits.low), b: at.b + Int(is_b_settled) }
}

// Returns how many pairs there are with each outcome.
pub simd fn tally(outcomes: [u8]) -> [Int; 16] {
  claim every kind in 0..16 { result[kind] == times_in(outcomes, kind, 0, outcomes.size) }

  var counts = [0; 16], at: Size = 0
  while outcomes.size - at >= 64 {
    invariant at <= outcomes.size
      and every kind in 0..16 { counts[kind] == times_in(outcomes, kind, 0, at) }

    // Each lane counts in a byte, so it takes no more than 255 rows.
    var lanes = [[u8(0); 64]; 16]
    spec start = at
    end = min(at + 255 * 64, outcomes.size)
    while at + 64 <= end {
      invariant start <= at <= end and (at - start) % 64 == 0
      invariant every kind in 0..16 { has_tallied(lanes[kind], outcomes, kind, start, at) }

      for kind in 0..16 {
        invariant every done in 0..kind { has_tallied(lanes[done], outcomes, done, start, at + 64) }
        invariant every left in kind..16 { has_tallied(lanes[left], outcomes, left, start, at) }

        spec before = lanes
        for k in 0..64 {
          invariant every other in 0..16 { other == kind or lanes[other] == before[other] }
          invariant every lane in 0..64 { lanes[kind][lane] <= (at - start) / 64 + Int(lane < k) }
          invariant lanes[kind].sum() == times_in(outcomes, kind, start, at + k)

          lanes[kind][k] = if outcomes[at + k] == u8(kind) {
            lanes[kind][k] +% 1
          } else {
            lanes[kind][k]
          }
        }
      }

      at += 64
    }

    for kind in 0..16 {
      invariant every each_kind in 0..16 {
        counts[each_kind]
          == times_in(outcomes, each_kind, 0, if each_kind < kind { at } else { start })
      }

      var total: u32 = 0
      for k in 0..64 {
        invariant total == lanes[kind][..k].sum()

        total += lanes[kind][k]
      }

      counts[kind] += total
    }
  }

  for k, outcome in outcomes[at..] {
    invariant every kind in 0..16 { counts[kind] == times_in(outcomes, kind, 0, at + k) }

    if outcome < unpaired { counts[outcome] += 1 }
  }

  counts
}

pub spec fn times_in(outcomes: [u8], kind: Int, from: Int, to: Int) -> Int {
  require 0 <= from <= to <= outcomes.size

  outcomes[from..to].count(outcome => outcome == kind)
}

spec fn has_tallied(lanes: [u8], outcomes: [u8], kind: Int, from: Int, to: Int) -> Bool {
  require 0 <= from <= to <= outcomes.size

  lanes.sum() == times_in(outcomes, kind, from, to)
    and every lane in lanes { lane <= (to - from) / 64 }
}

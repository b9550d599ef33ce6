// Pairs up the clicks of two bursts, as pairing.pair_up would, but from their 32-bit ranks.
import ./clicks { Ranks }
import ./pairing { Pair, Window }
import ./wire { counter_of, detector_count, detector_of }

// What became of one of A's clicks. A pair is 4 times A's detector, plus B's.
pub const unpaired: u8 = 16

// Gives each click the earliest free partner in its window, until either station's clicks run out.
// Returns how many of each station's clicks are settled, and writes an outcome for each of A's that
// is.
pub inline fn pair_up(a: Ranks, b: Ranks, window: Window, edit outcomes: [u8]) -> Pair {
  // Two counters differ by less than a period, so limits beyond that are all alike.
  offset = i128(window.delay) - (b.epoch - a.epoch)
  low = Int((offset - window.width).clamp(-wire.period, wire.period))
  high = Int((offset + window.width).clamp(-wire.period, wire.period))
  pair_singly(a.ranks[..a.count], b.ranks[..b.count], low, high, edit outcomes)
}

// A pair's counters differ by from `low` to `high`.
fn pair_singly(a: [u32], b: [u32], low: Int, high: Int, edit outcomes: [u8]) -> Pair {
  require outcomes.size >= a.size

  // Which click comes next is random, so a branch would often be mispredicted. Each step writes an
  // outcome, which stays only if A moves on.
  var i: Size = 0, j: Size = 0
  while i < a.size and j < b.size {
    difference = counter_of(b[j]) - counter_of(a[i])
    is_b_settled = difference <= high
    pair = detector_of(a[i]) * detector_count + detector_of(b[j])
    outcomes[i] = if is_b_settled { pair } else { unpaired }
    i += Int(difference >= low)
    j += Int(is_b_settled)
  }

  Pair { a: i, b: j }
}

// Returns how many pairs there are with each outcome.
pub fn tally(outcomes: [u8]) -> [Int; 16] {
  var counts = [0; 16]
  for outcome in outcomes {
    if outcome < unpaired { counts[outcome] += 1 }
  }

  counts
}

// Pairs up the clicks of two stations.
import hint
import ./span { Picos }
import ./wire { Time }

pub type Width = Picos where it >= 0

// Two clicks may be a pair if B's time minus A's is the delay, give or take the width.
pub data Window { delay: Picos, width: Width }

// A position in each station's clicks.
pub data Pair { a: Size, b: Size }

// Gives each click the earliest free partner in its window, until either station's clicks run out.
// Replaces `pairs` with what it found, and returns how many of each station's clicks are settled.
// The rest are free, and may still find partners among clicks that are yet to arrive.
pub fn pair_up(a: [Time], b: [Time], window: Window, edit pairs: List<Pair>) -> Pair {
  low = window.delay - window.width
  high = window.delay + window.width
  pairs.grow_to(min(a.size, b.size), Pair { a: 0, b: 0 })

  // Which click comes next is random, so a branch would often be mispredicted. Each step writes a
  // pair, and keeps it only if both stations move on.
  var i: Size = 0, j: Size = 0, count: Size = 0
  while i < a.size and j < b.size {
    // Comparing in 64 bits is much quicker, and clicks that are too far apart for that are no pair.
    difference = Int.of(b[j] - a[i]) else {
      hint.cold_path()
      if a[i] < b[j] { i += 1 } else { j += 1 }
      continue
    }

    is_a_settled = difference >= low
    is_b_settled = difference <= high
    pairs[count] = Pair { a: i, b: j }
    count += Int(is_a_settled & is_b_settled)
    i += Int(is_a_settled)
    j += Int(is_b_settled)
  }

  pairs.truncate(count)
  Pair { a: i, b: j }
}

// Pairs up the clicks of two stations. This is the plain version, which only the tests use. `count`
// runs the quicker one in merge.stet.
import ./clicks { Pair }
import ./span { Picos }
import ./windows { Window }
import ./wire { Time }

spec fn is_within(window: Window, a_time: Int, b_time: Int) -> Bool {
  -window.width <= (b_time - window.delay) - a_time <= window.width
}

spec fn is_rising(times: [Time]) -> Bool {
  every later in 0..times.size {
    every earlier in 0..later { times[earlier] <= times[later] }
  }
}

// Gives each click the earliest free partner in its window, until either station's clicks run out.
// Replaces `pairs` with what it found, and returns how many of each station's clicks are settled.
// The rest are free, and may still find partners among clicks that are yet to arrive.
pub fn pair_up(a: [Time], b: [Time], window: Window, edit pairs: List<Pair>) -> Pair {
  claim never panics
  claim result.a <= a.size and result.b <= b.size
  claim result.a == a.size or result.b == b.size

  // Paired clicks are settled, so they won't be offered again, and no click is in two pairs.
  claim every pair in pairs { pair.a < result.a and pair.b < result.b }
  claim every k in 0..pairs.size {
    every earlier in 0..k {
      pairs[earlier].a < pairs[k].a and pairs[earlier].b < pairs[k].b
    }
  }

  claim every pair in pairs { is_within(window, a[pair.a], b[pair.b]) }

  // If two clicks could have been a pair, and either is settled, then one of them has a partner.
  claim if is_rising(a) and is_rising(b) {
    every x in 0..a.size {
      every y in 0..b.size {
        if (x < result.a or y < result.b) and is_within(window, a[x], b[y]) {
          any pair in pairs { pair.a == x or pair.b == y }
        }
      }
    }
  }

  low = window.delay - window.width
  high = window.delay + window.width
  pairs.grow_to(min(a.size, b.size), Pair { a: 0, b: 0 })

  // Which click comes next is random, so a branch would often be mispredicted. Each step writes a
  // pair, and keeps it only if both stations move on.
  var i: Size = 0, j: Size = 0, count: Size = 0
  while i < a.size and j < b.size {
    invariant i <= a.size and j <= b.size and count <= i and count <= j
    invariant every k in 0..count {
      pairs[k].a < i and pairs[k].b < j and is_within(window, a[pairs[k].a], b[pairs[k].b])
    }

    // Comparing in 64 bits is much quicker, and clicks that are too far apart for that are no pair.
    lag = Int.of(b[j] - a[i]) else {
      if a[i] < b[j] { i += 1 } else { j += 1 }
      continue
    }

    is_a_settled = lag >= low
    is_b_settled = lag <= high
    pairs[count] = Pair { a: i, b: j }
    count += Int(is_a_settled & is_b_settled)
    i += Int(is_a_settled)
    j += Int(is_b_settled)
  }

  pairs.truncate(count)
  Pair { a: i, b: j }
}

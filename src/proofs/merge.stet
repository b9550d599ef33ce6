// Why pairing a row at a time gives what pairing a click at a time would.
part of merge

// Two bursts' ranks. A pair's counters differ by from `low` to `high`.
spec data Bursts { a: List<u32>, b: List<u32>, low: Int, high: Int }

spec fn are_in_order(ranks: [u32]) -> Bool {
  every later in 0..ranks.size {
    4 <= ranks[later] % 16 <= 7
      and every earlier in 0..later { ranks[earlier] / 16 <= ranks[later] / 16 }
  }
}

spec fn Bursts.are_sound(self) -> Bool { are_in_order(@a) and are_in_order(@b) and @low <= @high }

spec fn Bursts.stand_for(self, a: [u32], b: [u32], limits: Limits) -> Bool {
  @a.is_prefix_of(a) and @b.is_prefix_of(b) and @low == limits.low and @high == limits.high
}

// How much B's counter at j is ahead of A's at i.
spec fn Bursts.difference(self, i: Int, j: Int) -> Int {
  require 0 <= i < @a.size, 0 <= j < @b.size

  Int(@b[j] / 16) - Int(@a[i] / 16)
}

// B's first click from j on that isn't before the window of A's click i.
spec fn Bursts.seek(self, i: Int, j: Int) -> Int {
  require 0 <= i < @a.size, 0 <= j <= @b.size
  decreases @b.size - j
  claim j <= result <= @b.size and (result == @b.size or @difference(i, result) >= @low)
  claim every y in j..result { @difference(i, y) < @low }

  if j < @b.size and @difference(i, j) < @low { @seek(i, j + 1) } else { j }
}

spec fn Bursts.is_pair(self, i: Int, j: Int) -> Bool {
  0 <= i < @a.size and 0 <= j < @b.size and @low <= @difference(i, j) <= @high
}

// Where B has got to when A's first i clicks are settled.
spec fn Bursts.first_free(self, i: Int) -> Int {
  require 0 <= i <= @a.size
  decreases i
  claim 0 <= result <= @b.size

  if i == 0 { return 0 }
  j = @seek(i - 1, @first_free(i - 1))
  j + Int(@is_pair(i - 1, j))
}

spec fn Bursts.candidate(self, i: Int) -> Int {
  require 0 <= i < @a.size

  @seek(i, @first_free(i))
}

spec fn Bursts.outcome(self, i: Int, j: Int) -> Int {
  if @is_pair(i, j) { Int(@a[i] % 4) * 4 + Int(@b[j] % 4) } else { 16 }
}

// Whether A's first i clicks have their outcomes, and B's from j on will give the rest theirs.
spec fn Bursts.are_settled(self, i: Int, j: Int, outcomes: [u8]) -> Bool {
  0 <= i <= @a.size
    and i <= outcomes.size
    and 0 <= j <= @b.size
    and (if i < @a.size { @seek(i, j) == @candidate(i) } else { j == @first_free(i) })
    and every k in 0..i {
      @candidate(k) < @b.size and outcomes[k] == @outcome(k, @candidate(k))
    }
}

// Whether these are B's clicks from j on, with padding after the last.
spec fn Bursts.has_others(self, j: Int, others: [u32]) -> Bool {
  0 <= j <= @b.size and others.size == 32 and every k in 0..32 {
    others[k] == if j + k < @b.size { @b[j + k] } else { 0xFFFF_FFFF }
  }
}

// Whether A's click i has a target, and its candidate is within reach of j.
spec fn Bursts.is_in_reach(self, i: Int, j: Int) -> Bool {
  0 <= i < @a.size
    and 0 <= j < @b.size
    and @a[i] / 16 + @low >= 1
    and @difference(i, min(j + 32, @b.size) - 1) >= @low
}

// Whether A's click i pairs with one of B's that the next click could want too.
spec fn Bursts.clashes(self, i: Int, j: Int) -> Bool {
  @is_pair(i, j) and i + 1 < @a.size and @difference(i + 1, j) >= @low
}

// Up to a clash, the clicks of a row don't affect each other.
proof fn row_is_independent(bursts: Bursts, i: Int, j: Int, last: Int) {
  require bursts.are_sound(), 0 <= i <= last < bursts.a.size, 0 <= j <= bursts.b.size
  require bursts.seek(i, j) == bursts.candidate(i)
  require every k in i..last { not bursts.clashes(k, bursts.seek(k, j)) }
  decreases last
  claim every k in i..last + 1 { bursts.candidate(k) == bursts.seek(k, j) }

  if i < last { row_is_independent(bursts, i, j, last - 1) }
}

proof fn counts_low_bits(mask: u32, count: Int) {
  require 0 <= count <= 32, every k in 0..32 { ((u64(mask) >> k) & 1 == 1) == (k < count) }
  claim mask.count_ones() == count
}

// Whether a binary search has found the part that the target is in, after some halvings.
spec fn is_narrowed(others: [u32; 32], target: u32, at: u32, level: Int) -> Bool {
  size = if level <= 0 {
    32
  } else if level == 1 {
    16
  } else if level == 2 {
    8
  } else if level == 3 {
    4
  } else {
    2
  }

  at % size == 0
    and at + size <= 32
    and (at == 0 or others[at - 1] < target)
    and (at + size == 32 or others[at + size - 1] >= target)
}

proof fn narrows(others: [u32; 32], target: u32, at: u32, level: Int) {
  require 0 <= level < 4, is_narrowed(others, target, at, level)

  half = u32(16) >> level
  claim is_narrowed(
    others,
    target,
    if others[Int((at | (half - 1)) & 31)] < target { at | half } else { at },
    level + 1,
  )
}

spec fn is_gap(others: [u32; 32], target: u32, gap: u32) -> Bool {
  every first in 0..32 {
    if every k in 0..32 {
      if k < first { others[k] < target } else { others[k] >= target }
    } {
      gap == others[first] - target
    }
  }
}

proof fn takes_earlier(others: [u32; 32], target: u32, at: u32) {
  require is_narrowed(others, target, at, 4)

  (first, second) = (others[Int(at & 31)], others[Int((at | 1) & 31)])
  claim is_gap(others, target, (if first < target { second } else { first }) -% target)
}

// A gap holds how far into its window the candidate is, and then both detectors.
spec fn Bursts.has_gap(self, i: Int, j: Int, gap: u32) -> Bool {
  require 0 <= i < @a.size, 0 <= j <= @b.size

  candidate = @seek(i, j)
  candidate < min(j + 32, @b.size)
    and gap / 16 == @difference(i, candidate) - @low
    and gap % 16 == @a[i] % 4 * 4 + @b[candidate] % 4
}

proof fn finds_candidate(bursts: Bursts, i: Int, j: Int, others: [u32; 32], target: u32, gap: u32) {
  require bursts.are_sound(), bursts.is_in_reach(i, j), bursts.has_others(j, others)
  require -wire.period <= bursts.low <= wire.period
  require target == bursts.a[i] +% u32.wrap(16 * bursts.low - 5 * (Int(bursts.a[i] & 15) % 4))
  require is_gap(others, target, gap)
  claim bursts.has_gap(i, j, gap)

  // B's ranks end in 4 to 7, so the change to a target's last bits moves it past none of them.
  prove target == 16 * (bursts.a[i] / 16 + bursts.low) + 4 - 4 * Int(bursts.a[i] % 4)
}

proof fn sees_clash(bursts: Bursts, i: Int, j: Int, gap: u32) {
  require bursts.are_sound(), bursts.is_in_reach(i, j), bursts.has_gap(i, j, gap)
  require bursts.clashes(i, bursts.seek(i, j))
  claim (bursts.a[i + 1] | 3) -% bursts.a[i] <= (gap | 15)

  prove (gap | 15) == gap / 16 * 16 + 15
}

// Whether the bursts are the measurement's clicks from a place on, and pair just as those do.
spec fn Bursts.are_part_of(self, m: Measurement, from: Place) -> Bool {
  Place { a: from.a + @a.size, b: from.b + @b.size, time: from.time }.is_behind(m)
    and m.is_sound()
    and from.is_settled(m)
    and (every i in 0..@a.size { m.a.clicks[from.a + i].code == 4 + @a[i] % 4 })
    and (every j in 0..@b.size { m.b.clicks[from.b + j].code == 4 + @b[j] % 4 })
    and every i in 0..@a.size {
      every j in 0..@b.size {
        m.can_pair(from.a + i, from.b + j) == @is_pair(i, j)
          and m.is_too_early(from.a + i, from.b + j) == (@difference(i, j) < @low)
      }
    }
}

proof fn seeks_as_whole(bursts: Bursts, m: Measurement, from: Place, i: Int, j: Int) {
  require bursts.are_part_of(m, from), 0 <= i < bursts.a.size, 0 <= j <= bursts.b.size
  decreases bursts.b.size - j
  claim m.seek(from.a + i, from.b + j) == m.seek(from.a + i, from.b + bursts.seek(i, j))
  claim if bursts.seek(i, j) < bursts.b.size {
    m.seek(from.a + i, from.b + j) == from.b + bursts.seek(i, j)
  }

  if j < bursts.seek(i, j) { seeks_as_whole(bursts, m, from, i, j + 1) }
}

proof fn follows_whole(bursts: Bursts, m: Measurement, from: Place, i: Int) {
  require bursts.are_part_of(m, from), 0 <= i <= bursts.a.size
  require every k in 0..i { bursts.candidate(k) < bursts.b.size }
  decreases i
  claim lines_up(m, from.a + i, from.b + bursts.first_free(i))
  claim every k in 0..i { m.candidate(from.a + k) == from.b + bursts.candidate(k) }

  if i > 0 { follows_whole(bursts, m, from, i - 1) }
}

proof fn pairs_as_whole(bursts: Bursts, m: Measurement, from: Place, at: Pair, outcomes: [u8]) {
  require bursts.are_part_of(m, from), bursts.are_settled(at.a, at.b, outcomes)
  claim are_paired(m, from, at, outcomes)

  follows_whole(bursts, m, from, at.a)
  if at.a < bursts.a.size { seeks_as_whole(bursts, m, from, at.a, at.b) }
}

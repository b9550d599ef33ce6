// Goes through the differences between two stations' times, a block of A's clicks at a time.
import ./clicks { Clicks }
import ./wire

// A block of this many clicks stays in a core's own cache.
const max_block_size = 1 << 15

// This keeps a block's numbers well within an Int.
const max_block_time = 1 << 60

// Some of a station's clicks, from index `from` up to `to`.
pub data Sample { clicks: read Clicks, from: Size, to: Size }

// The differences from `lowest` up to `lowest + span`.
pub data Lags { lowest: Int, span: Int }

// Some of A's times, and B's from the first one's lags to the last one's. They're shifted so that
// B's minus A's is how far a difference is above the lowest, and so that A's start from 0.
pub data Block { a: List<Int>, b: List<Int>, span: Int }

// Calls visit with blocks of A's clicks in order, until a click uses up the budget of differences.
// visit has to return how many its block has. Returns the index after the last click that it took.
pub fn each_block(
  a: Sample,
  b: Sample,
  lags: Lags,
  edit budget: Int,
  visit: fn(Block) -> Int,
) -> Size {
  if b.from == b.to { return a.to }
  var at = a.index_of(b.time_at(b.from) - lags.lowest - lags.span + 1)
  while at < a.to and budget > 0 {
    origin = a.time_at(at)
    end = min(at + max_block_size, a.index_of(origin + max_block_time))
    b_origin = origin + lags.lowest
    b_end = b.index_of(a.time_at(end - 1) + lags.lowest + lags.span)
    var block = Block {
      a: a.times_after(origin, at, end),
      b: b.times_after(b_origin, b.index_of(b_origin), b_end),
      span: lags.span,
    }

    block.a.truncate(block.clicks_within(budget))
    last = block.a[block.a.size - 1]
    block.b.truncate(block.b.partition_point(time => time < last + lags.span))
    at += block.a.size
    budget -= visit(block)
  }

  at
}

// How many clicks have a difference among these lags, at the station where fewer do.
pub fn clicks_involved(a: Sample, b: Sample, lags: Lags) -> Int {
  seen_from_b = Lags { lowest: 1 - lags.lowest - lags.span, span: lags.span }
  min(a_clicks_involved(a, b, lags), a_clicks_involved(b, a, seen_from_b))
}

fn a_clicks_involved(a: Sample, b: Sample, lags: Lags) -> Int {
  var involved = 0, budget = Int.max_value()
  _ = each_block(a, b, lags, edit budget, block => {
    var first: Size = 0
    for time in block.a {
      first = skip_before(block.b, first, time)
      involved += Int(block.b.get(first) is some(b_time) and b_time < time + block.span)
    }

    0
  })

  involved
}

fn Sample.time_at(self, index: Size) -> i128 {
  @clicks.time_at(index) else panic("a sample's clicks are still held")
}

fn Sample.index_of(self, time: i128) -> Size { @clicks.count_before(time).clamp(@from, @to) }

fn Sample.times_after(self, origin: i128, from: Size, to: Size) -> List<Int> {
  var times = List.filled(to - from, 0), at: Size = 0
  @clicks.each_burst(from, to, (epoch, ranks) => {
    write_times(ranks, Int(epoch - origin), edit times[at..at + ranks.size])
    at += ranks.size
  })

  times
}

type Offset = Int where -1 << 62 < it < 1 << 62

simd fn write_times(ranks: [u32], epoch: Offset, edit times: [Int]) {
  require times.size == ranks.size

  for k in 0..ranks.size { times[k] = epoch + wire.counter_of(ranks[k]) }
}

// How many of A's clicks it takes to use up a budget of differences, or all of them.
fn Block.clicks_within(self, budget: Int) -> Size {
  // Nearly every block is far within the budget, which a rough bound shows more quickly.
  var bound = 0
  for group in @a.chunks(256) {
    (first, last) = (group[0], group[group.size - 1])
    seen =
      @b.partition_point(time => time < last + @span) - @b.partition_point(time => time < first)
    bound += group.size * seen
  }

  if bound < budget { return @a.size }
  var total = 0, first: Size = 0, end: Size = 0
  for index, time in @a {
    (first, end) = (skip_before(@b, first, time), skip_before(@b, end, time + @span))
    total += end - first
    if total >= budget { return index + 1 }
  }

  @a.size
}

// Says how far each difference is above the lowest, and returns how many there are.
pub inline fn each_difference(a_times: [Int], b_times: [Int], span: Int, visit: fn(Int)) -> Int {
  earliest = a_times.first() else return 0
  var first = b_times.partition_point(time => time < earliest), total = 0
  for a_time in a_times {
    first = skip_before(b_times, first, a_time)
    for b_time in b_times[first..] {
      if b_time - a_time >= span { break }
      visit(b_time - a_time)
      total += 1
    }
  }

  total
}

// Says which bin each difference is in, and returns how many there are.
//
// It divides each time, and not each difference. With the quotient in a number's high bits and the
// remainder in its low ones, a subtraction leaves the bin in the high bits.
pub inline fn Block.each_bin(self, bin: Int, visit: fn(Int)) -> Int {
  shift = (bin - 1).bit_width()
  a = @a.map(time => ((time / bin) << shift) + time % bin)
  b = @b.map(time => ((time / bin) << shift) + time % bin)
  each_difference(a, b, (@span / bin) << shift, above => visit(above >> shift))
}

// Returns the first index from `from` on whose time isn't before this one. That's usually a short
// and random way on, so it counts four at a time without a branch.
inline fn skip_before(times: [Int], from: Size, time: Int) -> Size {
  var at = from
  while at + 4 <= times.size {
    count = (Int(times[at] < time) + Int(times[at + 1] < time))
      + (Int(times[at + 2] < time) + Int(times[at + 3] < time))
    at += count
    if count < 4 { return at }
  }

  while at < times.size and times[at] < time { at += 1 }
  at
}

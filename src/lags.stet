// A *lag* is the time of one of B's clicks minus that of one of A's. This goes through the lags of
// two samples, a block of A's clicks at a time.
import ./clicks { Clicks }
import ./wire { Time }

// A block of this many clicks stays in a core's own cache.
const max_block_size = 1 << 15

// This keeps a block's numbers well within an Int.
const max_block_time = 1 << 60

// The rough bound on a sample's lags takes this many clicks at a time.
const group_size = 128

// Some of a station's clicks, from index `from` up to `to`.
pub data Sample { clicks: read Clicks, from: Size, to: Size }

// The lags from `lowest` up to `lowest + span`.
pub data Lags { lowest: Int, span: Int }

// Some of A's times, and B's from the first one's lags to the last one's. They're shifted so that
// B's minus A's is how far a lag is above the lowest, and so that A's start from 0, and not from
// the origin.
pub data Block { a: List<Int>, b: List<Int>, span: Int, origin: i128 = 0 }

// Calls visit with blocks of A's clicks in order. It may leave out clicks that have no lags.
pub fn each_block(a: Sample, b: Sample, wanted: Lags, visit: fn(Block)) {
  if b.from == b.to { return }
  var at = a.index_of(b.time_at(b.from) - wanted.lowest - wanted.span + 1)
  while at < a.to {
    origin = a.time_at(at)
    end = min(at + max_block_size, a.index_of(origin + max_block_time))
    b_origin = origin + wanted.lowest
    b_end = b.index_of(a.time_at(end - 1) + wanted.lowest + wanted.span)
    visit(Block {
      a: a.times_after(origin, at, end),
      b: b.times_after(b_origin, b.index_of(b_origin), b_end),
      span: wanted.span,
      origin,
    })

    at = end
  }
}

// How many of the wanted lags there are, or none if that's within the limit.
pub fn total_if_over(a: Sample, b: Sample, wanted: Lags, limit: Int) -> Int? {
  // Most samples are far within the limit, which a rough bound shows more quickly.
  var bound = 0
  for first in a.from..a.to by group_size {
    last = min(first + group_size, a.to) - 1
    b_end = b.index_of(a.time_at(last) + wanted.lowest + wanted.span)
    bound += group_size * (b_end - b.index_of(a.time_at(first) + wanted.lowest))
  }

  if bound <= limit { return none }
  var total = 0
  each_count(a, b, wanted, count => total += count)
  if total > limit { total } else { none }
}

// How many clicks have one of the wanted lags, at the station where fewer do.
pub fn clicks_involved(a: Sample, b: Sample, wanted: Lags) -> Int {
  seen_from_b = Lags { lowest: 1 - wanted.lowest - wanted.span, span: wanted.span }
  var a_clicks = 0, b_clicks = 0
  each_count(a, b, wanted, count => a_clicks += Int(count > 0))
  each_count(b, a, seen_from_b, count => b_clicks += Int(count > 0))
  min(a_clicks, b_clicks)
}

// Says how many lags each of A's clicks has. It may leave out clicks that have none.
inline fn each_count(a: Sample, b: Sample, wanted: Lags, visit: fn(Int)) {
  each_block(a, b, wanted, block => {
    var first: Size = 0, end: Size = 0
    for time in block.a {
      first = skip_before(block.b, first, time)
      end = skip_before(block.b, end, time + block.span)
      visit(end - first)
    }
  })
}

pub fn Sample.all(clicks: Clicks) -> Sample { Sample { clicks, from: 0, to: clicks.size() } }

// Its clicks from one time up to another.
pub fn Sample.between(self, from: i128, until: i128) -> Sample {
  Sample { ..self, from: @index_of(from), to: @index_of(until) }
}

pub fn Sample.size(self) -> Size { @to - @from }

// The times of this many of the clicks, evenly spread through the sample.
pub fn Sample.thinned_to(self, count: Size) -> Clicks {
  var kept = Clicks.new()
  for k in 0..count { kept.push(Time(@time_at(@from + k * @size() / count)), 0) }
  kept
}

pub fn Sample.time_at(self, index: Size) -> i128 {
  @clicks.time_at(index) else panic("a sample's clicks are still held")
}

fn Sample.index_of(self, time: i128) -> Size { @clicks.count_before(time).clamp(@from, @to) }

fn Sample.times_after(self, origin: i128, from: Size, to: Size) -> List<Int> {
  var times = List.filled(to - from, 0), at: Size = 0
  @clicks.each_burst(from, to, (epoch, ranks) => {
    write_times(ranks, Int(epoch - origin), edit times[at..at + ranks.size])
    at += ranks.size
  })

  times
}

type RelativeTime = Int where -1 << 62 < it < 1 << 62

simd fn write_times(ranks: [u32], epoch: RelativeTime, edit times: [Int]) {
  require times.size == ranks.size

  for k in 0..ranks.size { times[k] = epoch + wire.counter_of(ranks[k]) }
}

// Says how far each lag is above the lowest.
pub inline fn each_lag(a_times: [Int], b_times: [Int], span: Int, visit: fn(Int)) {
  earliest = a_times.first() else return
  var first = b_times.partition_point(time => time < earliest)
  for a_time in a_times {
    first = skip_before(b_times, first, a_time)
    for b_time in b_times[first..] {
      if b_time - a_time >= span { break }
      visit(b_time - a_time)
    }
  }
}

// Says which bin each lag is in.
//
// It divides each time, and not each lag. With the quotient in a number's high bits and the
// remainder in its low ones, a subtraction leaves the bin in the high bits.
pub inline fn Block.each_bin(self, bin: Int, visit: fn(Int)) {
  shift = (bin - 1).bit_width()
  a = @a.map(time => ((time / bin) << shift) + time % bin)
  b = @b.map(time => ((time / bin) << shift) + time % bin)
  each_lag(a, b, (@span / bin) << shift, above => visit(above >> shift))
}

// Returns the first index from `from` on whose time isn't before this one. That's usually a short
// and random way on, so it counts four at a time without a branch.
pub inline fn skip_before(times: [Int], from: Size, time: Int) -> Size {
  var at = from
  while at + 4 <= times.size {
    count = (Int(times[at] < time) + Int(times[at + 1] < time))
      + (Int(times[at + 2] < time) + Int(times[at + 3] < time))
    at += count
    if count < 4 { return at }
  }

  while at < times.size and times[at] < time { at += 1 }
  at
}

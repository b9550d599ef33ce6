// A station's clicks in order of time, in four bytes each.
//
// The clicks of one period of the counter are a *burst*. They share an epoch, so each needs only
// its rank, and can be compared with the others in 32 bits.
import ./reading { Tag, in_order, tag_at }
import ./wire { Detector, Time }

// Vector code reads whole rows, so there are always this many spare ranks after the last click.
pub const slack = 32

// A burst begins where the one before it ends.
data Burst { epoch: Time, end: Size }

pub type Clicks {
  ranks: List<u32> = List.filled(slack, u32(0)),
  first: Size = 0,  // The ranks from `first` up to `end` are in use.
  end: Size = 0,
  bursts: List<Burst> = [],
  first_burst: Size = 0,        // The one that `first` is in.
  spare_ranks: List<u32> = [],  // `append` frees a list, and `take_first` needs one.

  // Every click that has been added, in full. Claims refer to a click by its position here.
  pub readonly added: ProofOnly<List<Tag>> = proof_only([]),
}
  claim @first <= @end <= @ranks.size and @end - @first <= @added.size
  claim @first_burst <= @bursts.size and (@first_burst < @bursts.size) == (@first < @end)
  claim are_bursts(@bursts, @first_burst, @first, @end)

  // The ranks in use stand for the last clicks that were added, exactly.
  claim stand_for(@ranks, @bursts, @first_burst, @first, @added[@added.size - (@end - @first)..])

// The bursts in use share out the ranks in use, and each has another epoch than the one before.
spec fn are_bursts(bursts: [Burst], first_burst: Int, first: Int, end: Int) -> Bool {
  (every n, burst in bursts {
    (burst.end > first) == (n >= first_burst)
      and burst.end <= end
      and burst.epoch % wire.period == 0
  })
    and (every n in max(first_burst, 0)..bursts.size {
      every earlier in max(first_burst, 0)..n { bursts[earlier].end < bursts[n].end }
    })
    and (every n in max(first_burst, 0) + 1..bursts.size { bursts[n - 1].epoch != bursts[n].epoch })
    and (first_burst >= bursts.size or bursts.size == 0 or bursts[bursts.size - 1].end == end)
}

spec fn stand_for(
  ranks: [u32],
  bursts: [Burst],
  first_burst: Int,
  first: Int,
  held: [Tag],
) -> Bool {
  require 0 <= first, first + held.size <= ranks.size, 0 <= first_burst

  every k, click in held {
    click.is_click() and every n in first_burst..bursts.size {
      if is_in_burst(bursts, n, first + k) { click == tag_at(bursts[n].epoch, ranks[first + k]) }
    }
  }
}

spec fn is_in_burst(bursts: [Burst], n: Int, at: Int) -> Bool {
  0 <= n < bursts.size and at < bursts[n].end and (n == 0 or bursts[n - 1].end <= at)
}

// How many of the added clicks have been dropped.
pub spec fn Clicks.passed(self) -> Int { @added.size - (@end - @first) }

pub spec fn Clicks.held(self) -> [Tag] { @added[@passed()..] }

// Whether it differs from an earlier state only by having dropped more.
pub spec fn Clicks.is_on_from(self, earlier: Clicks) -> Bool {
  @added == earlier.added and @passed() >= earlier.passed()
}

// The first `count` of these ranks are clicks, and at least `slack` more can be read.
pub data Ranks { epoch: Time, ranks: [u32], count: Size }

// Whether these are the clicks from position `first` on.
pub spec fn Ranks.stand_for(self, clicks: [Tag], first: Int) -> Bool {
  @count <= @ranks.size and 0 <= first <= clicks.size - @count and every k in 0..@count {
    clicks[first + k] == tag_at(@epoch, @ranks[k]) and clicks[first + k].is_click()
  }
}

pub fn Clicks.new() -> Clicks {
  claim result.added == []

  Clicks {}
}

// Holds none, as if these had been added and dropped.
pub fn Clicks.after(dropped: ProofOnly<List<Tag>>) -> Clicks { Clicks { added: dropped } }

// Drops every click, and makes room for `count` more, with `headroom` for `append` before them.
pub fn Clicks.reset(edit self, headroom: Size, count: Size) {
  claim @added == []

  // Pieces vary in size, and growing a little at a time would leave freed lists behind.
  if @ranks.size < headroom + count + slack {
    @ranks = List.filled(headroom + count + count / 4 + slack, u32(0))
  }

  @bursts.clear()
  (@first, @end, @first_burst) = (headroom, headroom, 0)
  @added = proof_only([])
}

pub fn Clicks.size(self) -> Size {
  claim result == @added.size - @passed()

  @end - @first
}

// Clicks have to be added in order.
pub inline fn Clicks.push(edit self, time: Time, detector: Detector) {
  claim @added == old @added + [Tag { time, code: 4 + detector }]
    and @passed() == (old self).passed()

  counter = u32.wrap(time) % wire.period
  @room(1)[0] = counter * 16 + wire.first_click_code + detector
  @commit(time - counter, 1)
}

// Returns a place to write up to `count` more ranks, which `commit` then adds.
pub fn Clicks.room(edit self, count: Size) -> edit [u32] {
  @ranks.grow_to(@end + count + slack, 0)
  @ranks[@end..@end + count]
}

// The clicks that have been written in the room.
pub spec fn Clicks.written(self, epoch: Int, count: Int) -> [Tag] {
  if 0 <= count <= @ranks.size - @end {
    @ranks[@end..@end + count].map(rank => tag_at(epoch, rank))
  } else {
    []
  }
}

pub inline fn Clicks.commit(edit self, epoch: Time, count: Size) {
  spec clicks = (old self).written(epoch, count)
  proved require epoch % wire.period == 0 and clicks.size == count
  proved require every click in clicks { click.is_click() }
  claim @added == old @added + clicks and @passed() == (old self).passed()

  if count == 0 { return }
  @added = proof_only(@added + clicks)
  has_clicks = @first < @end
  @end += count
  if has_clicks and edit @bursts.last() is some(burst) and burst.epoch == epoch {
    burst.end = @end
  } else {
    @bursts.push(Burst { epoch, end: @end })
  }
}

// Adds clicks whose times were counted from `epoch`. If these fit in front of them, they stay where
// they are.
pub fn Clicks.append(edit self, take later: Clicks, epoch: Time) {
  proved require epoch % wire.period == 0
  claim @added == old @added + later.held().map(click => click.later_by(epoch))
  claim @passed() == (old self).passed()

  spec clicks = later.held().map(click => click.later_by(epoch))
  size = @size()
  if size <= later.first {
    later.ranks[later.first - size..later.first].copy_from(@ranks[@first..@end])
    swap(edit @ranks, edit later.ranks)
    renumber(edit @bursts, @first_burst, later.first - @end)
    (@first, @end, @first_burst) = (later.first - size, later.first, 0)
  } else {
    @room(later.size()).copy_from(later.ranks[later.first..later.end])
  }

  @commit_bursts(later.bursts, later.first_burst, later.first, later.end, epoch, proof_only(clicks))
  @spare_ranks = take later.ranks
}

// Commits ranks that were at `from` up to `to` among other clicks, whose bursts these are.
fn Clicks.commit_bursts(
  edit self,
  bursts: [Burst],
  first_burst: Size,
  from: Size,
  to: Size,
  epoch: Time,
  clicks: ProofOnly<List<Tag>>,
) {
  proved require epoch % wire.period == 0
    and clicks.size == to - from
    and @end + clicks.size <= @ranks.size
  proved require from == to
    or (first_burst < bursts.size
      and bursts[bursts.size - 1].end >= to
      and are_bursts(bursts, first_burst, from, bursts[bursts.size - 1].end))
  proved require every k, click in clicks {
    click.is_click() and every n in first_burst..bursts.size {
      if is_in_burst(bursts, n, from + k) {
        click == tag_at(bursts[n].epoch + epoch, @ranks[@end + k])
      }
    }
  }

  claim @added == old @added + clicks and @passed() == (old self).passed()

  var at = from
  for n in first_burst..bursts.size {
    invariant from <= at <= to
      and (at == to or at == if n == first_burst { from } else { bursts[n - 1].end })
    invariant @added == old @added + clicks[..at - from]

    if at == to { break }
    end = min(bursts[n].end, to)
    @commit(bursts[n].epoch + epoch, end - at)
    at = end
  }
}

pub fn Clicks.time_at(self, index: Size) -> Time? {
  claim (result is not none) == (@passed() + index < @added.size)
  claim if result is some(time) { time == @added[@passed() + index].time }

  at = @first + index
  burst = try @bursts.get(@bursts.partition_point(each_burst => each_burst.end <= at))
  burst.epoch + wire.counter_of(@ranks[at])
}

pub fn Clicks.count_before(self, time: i128) -> Size {
  claim @passed() + result <= @added.size
  claim if in_order(@added) {
    every k in @passed()..@added.size { (@added[k].time < time) == (k < @passed() + result) }
  }

  live = @bursts[@first_burst..]

  // Most calls are about a time that has been passed already.
  if live.is_empty() or live[0].epoch + wire.counter_of(@ranks[@first]) >= time { return 0 }
  passed = live.partition_point(burst => burst.epoch + wire.period <= time)
  burst = live.get(passed) else return @size()
  start = if passed == 0 { @first } else { live[passed - 1].end }
  counter = Int(max(time - burst.epoch, 0))
  start - @first + @ranks[start..burst.end].partition_point(rank => rank < counter * 16)
}

// The earliest clicks, as far as they're in one burst.
pub inline fn Clicks.front(self, max_count: Size) -> Ranks {
  claim result.count <= max_count and result.stand_for(@added, @passed())

  burst = @bursts[@first_burst]
  Ranks { epoch: burst.epoch, ranks: @ranks[@first..], count: min(burst.end - @first, max_count) }
}

// Calls visit for each of the clicks from index `from` up to `to`, a burst at a time.
pub inline fn Clicks.each_burst(self, from: Size, to: Size, visit: fn(Time, [u32])) {
  var at = @first + from
  for burst in @bursts[@bursts.partition_point(each_burst => each_burst.end <= at)..] {
    end = min(burst.end, @first + to)
    if end <= at { break }
    visit(burst.epoch, @ranks[at..end])
    at = end
  }
}

pub fn Clicks.drop(edit self, count: Size) {
  require count <= @size()

  claim @added == old @added and @passed() == (old self).passed() + count

  @first += count
  while @first_burst < @bursts.size and @bursts[@first_burst].end <= @first { @first_burst += 1 }
}

// Removes and returns the first clicks. Only they or the rest are copied, whichever are fewer.
pub fn Clicks.take_first(edit self, count: Size) -> Clicks {
  require count <= @size()

  claim @added == old @added and @passed() == (old self).passed() + count
  claim result.added == @added[..@passed()] and result.passed() == (old self).passed()

  if 2 * count <= @size() {
    taken = @part(0, count)
    @drop(count)
    return taken
  }

  rest = @part(count, @size())
  var taken = replace(edit self, rest)
  taken.end = taken.first + count
  taken.bursts.truncate(taken.bursts.partition_point(burst => burst.end < taken.end) + 1)
  if edit taken.bursts.last() is some(burst) { burst.end = taken.end }
  taken.added = proof_only(taken.added[..(old self).passed() + count])
  taken
}

fn Clicks.part(edit self, from: Size, to: Size) -> Clicks {
  proved require from <= to <= @end - @first
  claim identical(self, Clicks { ..old self, spare_ranks: [] })
  claim result.added == @added[..@passed() + to] and result.passed() == @passed() + from

  var ranks = replace(edit @spare_ranks, [])
  ranks.grow_to(to - from + slack, 0)
  ranks[..to - from].copy_from(@ranks[@first + from..@first + to])
  var part = Clicks { ranks, added: proof_only(@added[..@passed() + from]) }
  first_burst = @bursts.partition_point(burst => burst.end <= @first + from)
  part.commit_bursts(
    @bursts,
    first_burst,
    @first + from,
    @first + to,
    0,
    proof_only(@held()[from..to]),
  )
  part
}

pub fn Clicks.drop_before(edit self, time: i128) {
  claim @added == old @added and @passed() >= (old self).passed()
  claim if in_order(@added) {
    every k in (old self).passed()..@added.size { (@added[k].time < time) == (k < @passed()) }
  }

  @drop(@count_before(time))
}

// Reuses the room of the dropped clicks, once they outnumber those that would have to be moved.
pub fn Clicks.compact(edit self) {
  claim @added == old @added and @passed() == (old self).passed()

  if @first <= @size() { return }
  size = @size()
  @ranks.copy_items(@first, 0, size)
  renumber(edit @bursts, @first_burst, -@first)
  (@first, @end, @first_burst) = (0, size, 0)
}

// Call this when the clicks' ranks have been moved on by `shift` places.
fn renumber(edit bursts: List<Burst>, first_burst: Size, shift: Int) {
  claim bursts.size == old bursts.size - first_burst
  claim every n, burst in bursts {
    burst.epoch == (old bursts)[first_burst + n].epoch
      and burst.end == (old bursts)[first_burst + n].end + shift
  }

  bursts.remove_range(0, first_burst)
  for edit burst in bursts { burst.end += shift }
}

// A position in each station's clicks.
pub data Pair { a: Size, b: Size }

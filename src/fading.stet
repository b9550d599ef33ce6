// Notices when the pairs fade, as they do if a clock drifts or slips. README.md gives the rule, and
// says what a *block* and its *surplus* are.
import big { Integer }
import ./matcher { Counts }
import ./windows { Width }

// Blocks start and end at multiples of 0.1 s on A's clock.
pub const tenth = 100_000_000_000

pub fn start_of_tenth(time: i128) -> i128 { time - time % tenth }

// The start and end of a block that has faded.
pub data Fade { from: i128, until: i128 }

// What was counted in a row of tenths.
data Block { from: i128, until: i128, usable_time: i128, a_clicks: Int, b_clicks: Int, pairs: Int }

fn Block.from_zero(until: i128, totals: Counts) -> Block {
  Block {
    from: 0,
    until,
    usable_time: totals.usable_time,
    a_clicks: totals.usable_a_clicks,
    b_clicks: totals.usable_b_clicks,
    pairs: totals.pair_count(),
  }
}

// What's left of this block after a shorter one with the same start.
fn Block.after(self, head: Block) -> Block {
  Block {
    from: head.until,
    until: @until,
    usable_time: @usable_time - head.usable_time,
    a_clicks: @a_clicks - head.a_clicks,
    b_clicks: @b_clicks - head.b_clicks,
    pairs: @pairs - head.pairs,
  }
}

// The surplus times the usable time. That's a whole number, so no rounding can move a block's end.
fn Block.scaled_surplus(self, width: Width) -> Integer {
  by_chance = Integer.from_int(@a_clicks).mul_int(@b_clicks).mul_int(2 * width)
  Integer.from_i128(@usable_time).mul_int(@pairs).sub(by_chance)
}

// Whether the surplus is above zero, and at least ten times the square root of the pairs.
fn Block.stands_out(self, width: Width) -> Bool {
  if @pairs < 100 { return false }  // A surplus is never more than the pairs.
  surplus = @scaled_surplus(width)
  surplus.sign() > 0 and surplus.mul(surplus).compare(@time_squared().mul_int(100 * @pairs)) >= 0
}

// Whether the surplus per usable second is under a quarter of the first block's.
fn Block.has_faded(self, first: Block, width: Width) -> Bool {
  fourfold = @scaled_surplus(width).mul(first.time_squared()).mul_int(4)
  fourfold.compare(first.scaled_surplus(width).mul(@time_squared())) < 0
}

fn Block.time_squared(self) -> Integer { Integer.from_i128(@usable_time).pow(2) }

pub type Watch {
  width: Width,
  counted: Block,  // All that it has been given.
  judged: Block,   // The part of that which is in whole blocks.
  first: Block? = none,
  pub readonly has_warned: Bool = false,
}

// Nothing is usable before `start`.
pub fn Watch.new(width: Width, start: i128) -> Watch {
  Watch {
    width,
    counted: Block.from_zero(start_of_tenth(start), Counts {}),
    judged: Block.from_zero(0, Counts {}),
  }
}

// Takes the totals at the end of the next tenth. It may be given a row of tenths at once if they're
// *quiet*, which means that they have no usable click, and all of their time is usable or none is.
// Returns the first block that has faded, and after that never another.
pub fn Watch.note(edit self, time: i128, totals: Counts) -> Fade? {
  require time % tenth == 0, time > @counted.until

  claim if old @has_warned { result is none }
  claim @has_warned == (old @has_warned or result is not none)

  latest = Block.from_zero(time, totals)
  earlier = replace(edit @counted, latest)
  while not @has_warned and @ends_block(latest) {
    head = @shortest_to_end_block(earlier, latest)
    block = head.after(@judged)
    @judged = head
    first = @first else {
      @first = block
      continue
    }

    if block.has_faded(first, @width) {
      @has_warned = true
      return Fade { from: block.from, until: block.until }
    }
  }

  none
}

// Whether what comes after the judged blocks is enough for another.
fn Watch.ends_block(self, totals: Block) -> Bool {
  block = totals.after(@judged)
  if @first is some(first) {
    block.usable_time >= first.usable_time
  } else {
    block.stands_out(@width)
  }
}

// Finds the tenth after `earlier` at which the next block ends. Even the first block can end in a
// quiet row, since more usable time means fewer pairs by chance. That only ever adds to a surplus,
// so the row can be halved.
fn Watch.shortest_to_end_block(self, earlier: Block, latest: Block) -> Block {
  is_usable = latest.usable_time > earlier.usable_time
  var too_early = max(earlier.until, @judged.until), enough = latest
  while enough.until - too_early > tenth {
    until = start_of_tenth((too_early + enough.until) / 2)
    usable_time = latest.usable_time - if is_usable { latest.until - until } else { 0 }
    shorter = Block { ..latest, until, usable_time }
    if @ends_block(shorter) { enough = shorter } else { too_early = until }
  }

  enough
}

// Turns a station's bytes into events with full times, from pieces that may end anywhere.
must only panic explicitly

import masks
import ./wire { Event, Kind, Time }

pub table Problem | message: Str {
  no_start        | "it doesn't begin with a start record"
  unknown_record  | "the record is of no known kind"
  out_of_order    | "the record is out of order, or repeated"
  during_loss     | "there's a click or a second loss during a loss"
  stray_resume    | "recording resumes, but nothing was lost"
  after_end       | "there's more data after the end record"
  cut_short       | "the stream stops before its end record"
}

// The offset is that of the first byte that isn't part of a good record.
pub data Damage { offset: Int, problem: Problem }

pub Damage is Shown {
  fn text(self) -> Text { "byte {@offset}: {@problem.message}" }
}

type Phase = unstarted | recording | losing | ended

// A timed record's place in its period: its counter, and then its code. -1 is before them all.
type Rank = Int where -1 <= it < 1 << 32

pub type Decoder {
  phase: Phase = :unstarted,
  pub readonly epoch: Time = 0,  // The time of the latest rollover.
  last_rank: Rank = -1,
  offset: Int = 0,  // How many bytes the good records have taken up.
  partial: List<u8> = [],  // The start of a record whose other bytes are still to come.
  given: ProofOnly<List<Time>> = proof_only([]),  // The times of the events so far.
}
  claim @partial.is_empty() or @partial.size < wire.record_size(@partial[0])

pub fn Decoder.new() -> Decoder {
  claim result.epoch == 0 and result.partial.is_empty() and result.given == []

  Decoder {}
}

// A decoder for the middle of a stream, on a guess that a record starts there.
pub fn Decoder.guess(is_losing: Bool) -> Decoder {
  Decoder { phase: if is_losing { :losing } else { :recording } }
}

// Counts times and offsets from here on.
pub fn Decoder.restart(edit self) { (@epoch, @offset) = (0, 0) }

// Whether both would make the same of any bytes, apart from where they count from.
pub fn Decoder.is_like(self, other: Decoder) -> Bool {
  @phase == other.phase and @last_rank == other.last_rank and @partial == other.partial
}

// Catches up with a restarted decoder, which has read on from a state that was like this one's.
pub fn Decoder.follow(edit self, leader: Decoder) {
  epoch = later(@epoch, leader.epoch)
  offset = @offset.checked_add(leader.offset) else panic("no stream has 2^63 bytes")
  self = Decoder { ..leader, epoch, offset }
}

// No event that's still to come is earlier than this.
pub fn Decoder.now(self) -> Time { later(@epoch, max(@last_rank, 0) / 16) }

// Calls visit for each event that the piece completes. A decoder that has failed mustn't be fed
// again.
pub inline fn Decoder.feed(edit self, piece: [u8], visit: fn(Event)) {
  // Whatever bytes follow, the times given so far and those still to come add up to the same list.
  // So every time is exact and given once, wherever the pieces end.
  claim if succeeds {
    every rest: [u8] {
      @given + times_in(@epoch, @partial + rest)
        == old @given + times_in(old @epoch, old @partial + piece + rest)
    }
  }

  var at: Size = 0
  if @partial.first() is some(first_byte) {
    at = wire.record_size(first_byte) - @partial.size
    if at > piece.size {
      @partial.extend(piece)
      return
    }

    record = replace(edit @partial, []) + piece[..at]
    if @read(record) is some(event) { @emit(event, visit) }
  }

  loop {
    invariant at <= piece.size and @partial.is_empty()
    invariant every rest: [u8] {
      @given + times_in(@epoch, piece[at..] + rest)
        == old @given + times_in(old @epoch, old @partial + piece + rest)
    }

    at += @read_clicks(piece[at..], visit)
    if at == piece.size { break }
    size = wire.record_size(piece[at])
    if size > piece.size - at { break }
    if @read(piece[at..at + size]) is some(event) { @emit(event, visit) }
    at += size
  }

  @partial.extend(piece[at..])
}

// A quicker way to feed clicks, which are nearly all of a stream. It takes as many good ones as
// come first, writes their ranks, and returns how many there were. They all have the same epoch.
pub inline fn Decoder.feed_clicks(edit self, bytes: [u8], edit ranks: [u32]) -> Size {
  require ranks.size >= bytes.size / 4

  claim result <= bytes.size / 4

  if @phase is not :recording or @is_mid_record() { return 0 }
  count = rank_clicks(bytes, u32(max(@last_rank, 0)), edit ranks)
  if count > 0 { @last_rank = ranks[count - 1] }
  @offset = @offset.checked_add(4 * count) else panic("no stream has 2^63 bytes")
  count
}

pub fn Decoder.is_mid_record(self) -> Bool { not @partial.is_empty() }

// How many bytes would complete the current record, if this byte is the next.
pub inline fn Decoder.bytes_to_finish(self, next_byte: u8) -> Size {
  wire.record_size(@partial.first() else next_byte) - @partial.size
}

// Call this when there are no more bytes. A pipe looks finished even if its writer has died, so
// only the end record shows that the stream is whole.
pub fn Decoder.finish(self) {
  claim succeeds == (@phase is :ended and @partial.is_empty())

  if @phase is not :ended { fail @damage(:cut_short) }
  if not @partial.is_empty() { fail @damage(:after_end) }
}

// Nearly every record is a click. This does what `read` would with as many good ones as come first,
// and returns how many bytes they take up.
inline fn Decoder.read_clicks(edit self, bytes: [u8], visit: fn(Event)) -> Size {
  claim result <= bytes.size and @epoch == old @epoch and @partial == old @partial
  claim every rest: [u8] {
    @given + times_in(@epoch, bytes[result..] + rest) == old @given + times_in(@epoch, bytes + rest)
  }

  if @phase is not :recording { return 0 }
  epoch = @epoch
  var at: Size = 0, last_rank = @last_rank
  while at + 4 <= bytes.size {
    word = bytes.load_be32(at)
    rank = word.rotate_left(4)
    if word >> 30 != 1 or rank <= last_rank { break }
    @emit(
      Event { time: later(epoch, word % wire.period), kind: :click(u8((word >> 28) & 3)) },
      visit,
    )
    last_rank = rank
    at += 4
  }

  @last_rank = last_rank
  @offset = @offset.checked_add(at) else panic("no stream has 2^63 bytes")
  at
}

// Counts the clicks at the start of these bytes whose ranks rise from `last_rank`. It may write
// more ranks than it counts.
simd fn rank_clicks(bytes: [u8], last_rank: u32, edit ranks: [u32]) -> Size {
  require ranks.size >= bytes.size / 4

  claim result <= bytes.size / 4

  var count: Size = 0, last_row = [last_rank; 16]
  while count + 16 <= bytes.size / 4 {
    var words = [u32(0); 16], row = [u32(0); 16], earlier = [u32(0); 16]
    for k in 0..16 { words[k] = bytes.load_be32(4 * count + 4 * k) }
    for k in 0..16 { row[k] = words[k].rotate_left(4) }
    for k in 0..16 {
      earlier[k] = if k == 0 { last_row[15] } else { row[k - 1] }
    }

    for k in 0..16 { ranks[count + k] = row[k] }
    good = masks.bitmask_x16(k => is_click(words[k]) & (row[k] > earlier[k]))
    if good != 0xFFFF { return count + min((~good).trailing_zeros(), 15) }
    last_row = row
    count += 16
  }

  var last = last_row[15]
  while count < bytes.size / 4 {
    word = bytes.load_be32(4 * count)
    if not is_click(word) or word.rotate_left(4) <= last { break }
    last = word.rotate_left(4)
    ranks[count] = last
    count += 1
  }

  count
}

// Whether the top two bits are 01, in one comparison.
inline fn is_click(word: u32) -> Bool { i32.wrap(word) >= 0x4000_0000 }

fn Decoder.read(edit self, record: [u8]) -> Event? {
  require record.size > 0, record.size == wire.record_size(record[0])

  claim @partial == old @partial and @given == old @given
  claim if succeeds {
    record.size == size_of(record[0])
      and @epoch == old @epoch + rollovers_in(record) * (1 << 28)
      and (result is not none) == is_timed(record)
  }

  claim if succeeds and result is some(timed) { timed.time == @epoch + number_in(record) }

  // Time never runs backward.
  claim @now() >= (old self).now()
  claim if succeeds and result is some(timed) { timed.time == @now() }

  var event: Event? = none
  if @phase is :ended { fail @damage(:after_end) }
  if @phase is :unstarted {
    if record != wire.start_record { fail @damage(:no_start) }
    @phase = :recording
  } else if record.size == 4 {
    event = @read_timed(record.load_be32(0))
  } else {
    rollovers = rollover_count(record) else fail @damage(:unknown_record)
    @epoch = later(@epoch, i128(rollovers) * wire.period)
    @last_rank = -1
  }

  @offset = @offset.checked_add(record.size) else panic("no stream has 2^63 bytes")
  event
}

fn Decoder.read_timed(edit self, word: u32) -> Event {
  code = Int(word) / wire.period
  counter = Int(word) % wire.period
  kind = kind_of(u8(code)) else fail @damage(:unknown_record)
  rank = counter * 16 + code
  if rank <= @last_rank { fail @damage(:out_of_order) }

  @phase = match kind {
    :click(_) | :loss if @phase is :losing => fail @damage(:during_loss)
    :resume if @phase is :recording => fail @damage(:stray_resume)
    :click(_) | :resume => :recording
    :loss => :losing
    :end => :ended
  }

  @last_rank = rank
  Event { time: later(@epoch, counter), kind }
}

// Every event goes out through here, so that claims can list them.
inline fn Decoder.emit(edit self, event: Event, visit: fn(Event)) {
  @given = proof_only(@given + [event.time])
  visit(event)
}

fn Decoder.damage(self, problem: Problem) -> Damage { Damage { offset: @offset, problem } }

fn kind_of(code: u8) -> Kind? {
  if code == wire.resume_code { return :resume }
  if code == wire.loss_code { return :loss }
  if code == wire.end_code { return :end }
  :click(try wire.Detector.of(Int(code) - wire.first_click_code))
}

fn rollover_count(record: [u8]) -> Int? {
  require record.size > 0, record.size == wire.record_size(record[0])

  code = record[0] / 16
  top_bits = Int(record[0] % 16)
  if code == wire.short_rollover_code { return top_bits + 1 }
  if code == wire.long_rollover_code { return top_bits * (1 << 32) + record.load_be32(1) + 1 }
  none
}

inline fn later(time: Time, step: i128) -> Time {
  Time.of(time + step) else panic("no stream is long enough to leave Time's range")
}

// The format, as wire.stet describes it, for the claims above.
spec fn size_of(first_byte: u8) -> Int {
  if first_byte / 16 == 0x8 { 1 } else if first_byte / 16 == 0x9 { 5 } else { 4 }
}

spec fn is_timed(record: [u8]) -> Bool { record.size > 0 and record[0] < 0x80 }

// The number that a record holds after its top four bits.
spec fn number_in(record: [u8]) -> Int {
  match record {
    [a] => a % 16
    [a, b, c, d] => ((a % 16 * 256 + b) * 256 + c) * 256 + d
    [a, b, c, d, e] => (((a % 16 * 256 + b) * 256 + c) * 256 + d) * 256 + e
    else => 0
  }
}

spec fn rollovers_in(record: [u8]) -> Int {
  if record.size > 0 and 0x80 <= record[0] < 0xA0 { number_in(record) + 1 } else { 0 }
}

// The full times of the whole records in some bytes, if the latest rollover was at `epoch`.
spec fn times_in(epoch: Int, bytes: [u8]) -> [Int] {
  decreases bytes.size

  if bytes.size == 0 or bytes.size < size_of(bytes[0]) { return [] }
  size = size_of(bytes[0])
  record = bytes[..size]
  later_times = times_in(epoch + rollovers_in(record) * (1 << 28), bytes[size..])
  if is_timed(record) { [epoch + number_in(record)] + later_times } else { later_times }
}

// Turns a station's bytes into events with full times, from pieces that may end anywhere.
must only panic explicitly

part proofs/decoder

import masks
import ./reading {
  Phase, Reading, Tag, damage_is_final, reads_a_record, reads_in_parts, tag_at, tag_of,
}
import ./wire { Event, Kind, Time }

pub table Problem | message: Str {
  no_start        | "it doesn't begin with a start record"
  unknown_record  | "the record is of no known kind"
  out_of_order    | "the record is out of order, or repeated"
  during_loss     | "there's a click or a second loss during a loss"
  stray_resume    | "recording resumes, but nothing was lost"
  after_end       | "there's more data after the end record"
  cut_short       | "the stream stops before its end record"
}

// The offset is that of the first byte that isn't part of a good record.
pub data Damage { offset: Int, problem: Problem }

pub Damage is Shown {
  fn text(self) -> Text { "byte {@offset}: {@problem.message}" }
}

// A timed record's place in its period: its counter, and then its code. -1 is before them all.
type Rank = Int where -1 <= it < 1 << 32

pub type Decoder {
  phase: Phase = :unstarted,
  pub readonly epoch: Time = 0,  // The time of the latest rollover.
  last_rank: Rank = -1,
  pub readonly offset: Int = 0,  // How many bytes the good records have taken up.
  pub readonly partial: List<u8> = [],  // The start of a record whose other bytes are to come.
  pub readonly given: ProofOnly<List<Tag>> = proof_only([]),  // The events so far.
}
  claim @partial.is_empty() or @partial.size < wire.record_size(@partial[0])
  claim @epoch % wire.period == 0

pub spec fn Decoder.reading(self) -> Reading {
  Reading { tags: @given, phase: @phase, epoch: @epoch, last_rank: @last_rank, partial: @partial }
}

pub fn Decoder.new() -> Decoder {
  claim result.reading() == Reading {}

  Decoder {}
}

// A decoder for the middle of a stream, on a guess that a record starts there.
pub fn Decoder.guess(is_losing: Bool) -> Decoder {
  Decoder { phase: if is_losing { :losing } else { :recording } }
}

// Counts times and offsets from here on.
pub fn Decoder.restart(edit self) {
  claim @reading() == (old self).reading().restarted()

  (@epoch, @offset) = (0, 0)
  @given = proof_only([])
}

// Whether both would make the same of any bytes, apart from where they count from.
pub fn Decoder.is_like(self, other: Decoder) -> Bool {
  claim result == (@reading().restarted() == other.reading().restarted())

  @phase == other.phase and @last_rank == other.last_rank and @partial == other.partial
}

// Catches up with a restarted decoder, which has read on from a state that was like this one's.
pub fn Decoder.follow(edit self, leader: Decoder) {
  claim @reading() == (old self).reading().followed_by(leader.reading())

  epoch = later(@epoch, leader.epoch)
  offset = @offset.checked_add(leader.offset) else panic("no stream has 2^63 bytes")
  self = Decoder {
    ..leader,
    epoch,
    offset,
    given: proof_only(@reading().followed_by(leader.reading()).tags),
  }
}

// No event that's still to come is earlier than this.
pub fn Decoder.now(self) -> Time { later(@epoch, max(@last_rank, 0) / 16) }

// Calls visit for each event that the piece completes. A decoder that has failed mustn't be fed
// again.
pub inline fn Decoder.feed(edit self, piece: [u8], visit: fn(Event)) {
  // It gives just the events that the format says, each with its exact time, its kind and its
  // detector, and fails at just the first record that the format doesn't allow.
  claim Reading { ..@reading(), is_damaged: fails } == (old self).reading().after(piece)

  _ = @feed_until(piece, _ => false, visit)
}

// Like feed, but stops if `is_stop` accepts the bytes from some record on, and returns how many it
// took. It doesn't ask about a click, or about the first record, so it always gets somewhere.
pub inline fn Decoder.feed_until(
  edit self,
  piece: [u8],
  is_stop: pure fn([u8]) -> Bool,
  visit: fn(Event),
) -> Size {
  spec start = (old self).reading()
  claim if succeeds {
    result == piece.size or (result < piece.size and is_stop(piece[result..]))
  }

  claim Reading { ..@reading(), is_damaged: fails }
    == start.after(if succeeds { piece[..result] } else { piece })

  var at: Size = 0
  if @partial.first() is some(first_byte) {
    at = wire.record_size(first_byte) - @partial.size
    if at > piece.size {
      proof if piece.size > 0 { reads_a_record(start, piece) }
      @partial.extend(piece)
      return piece.size
    }

    proof {
      reads_a_record(start, piece[..at])
      damage_is_final(start, piece, at)
    }

    record = replace(edit @partial, []) + piece[..at]
    @read(record, visit)
  }

  loop {
    invariant at <= piece.size and @partial.is_empty() and @reading() == start.after(piece[..at])

    spec before = at
    at += @read_clicks(piece[at..], visit)
    proof reads_in_parts(start, piece, before, at)
    if at == piece.size { break }
    size = wire.record_size(piece[at])
    if size > piece.size - at { break }
    if at > 0 and is_stop(piece[at..]) { return at }

    proof {
      reads_a_record(@reading(), piece[at..at + size])
      reads_in_parts(start, piece, at, at + size)
      damage_is_final(start, piece, at + size)
    }

    @read(piece[at..at + size], visit)
    at += size
  }

  proof if at < piece.size {
    reads_a_record(@reading(), piece[at..])
    reads_in_parts(start, piece, at, piece.size)
  }

  @partial.extend(piece[at..])
  piece.size
}

// A quicker way to feed clicks, which are nearly all of a stream. It takes as many good ones as
// come first, writes their ranks, and returns how many there were. They all have the same epoch.
pub inline fn Decoder.feed_clicks(edit self, bytes: [u8], edit ranks: [u32]) -> Size {
  require ranks.size >= bytes.size / 4

  spec start = (old self).reading()
  claim result <= bytes.size / 4 and @epoch == old @epoch
  claim @reading() == start.after(bytes[..4 * result])
  claim @given == old @given + ranks[..result].map(rank => tag_at(@epoch, rank))
  claim every k in 0..result { tag_at(@epoch, ranks[k]).is_click() }

  if @phase is not :recording or @is_mid_record() { return 0 }
  count = rank_clicks(bytes, u32(max(@last_rank, 0)), edit ranks)
  proof reads_clicks(start, bytes, ranks[..count])
  @given = proof_only(@given + ranks[..count].map(rank => tag_at(@epoch, rank)))
  if count > 0 { @last_rank = ranks[count - 1] }
  @offset = @offset.checked_add(4 * count) else panic("no stream has 2^63 bytes")
  count
}

// What it would become if it was fed these bytes.
pub fn Decoder.after(self, bytes: [u8]) -> Decoder {
  claim fails == @reading().after(bytes).is_damaged
  claim if succeeds { result.reading() == @reading().after(bytes) }

  var probe = copy self
  probe.feed(bytes, _ => {})
  probe
}

pub fn Decoder.has_ended(self) -> Bool { @phase is :ended }

pub fn Decoder.is_mid_record(self) -> Bool { not @partial.is_empty() }

// How many bytes would complete the current record, if this byte is the next.
pub inline fn Decoder.bytes_to_finish(self, next_byte: u8) -> Size {
  wire.record_size(@partial.first() else next_byte) - @partial.size
}

// Call this when there are no more bytes. A pipe looks finished even if its writer has died, so
// only the end record shows that the stream is whole.
pub fn Decoder.finish(self) {
  claim succeeds == @reading().is_whole()

  if @phase is not :ended { fail @damage(:cut_short) }
  if not @partial.is_empty() { fail @damage(:after_end) }
}

// Nearly every record is a click. This does what `read` would with as many good ones as come first,
// and returns how many bytes they take up.
inline fn Decoder.read_clicks(edit self, bytes: [u8], visit: fn(Event)) -> Size {
  spec start = (old self).reading()
  proved require @partial.is_empty()
  claim result <= bytes.size and @partial == old @partial
  claim @reading() == start.after(bytes[..result])

  if @phase is not :recording { return 0 }
  epoch = @epoch
  var at: Size = 0, last_rank = @last_rank
  while at + 4 <= bytes.size {
    invariant at <= bytes.size and @phase is :recording and @epoch == epoch and @partial.is_empty()
    invariant Reading { ..@reading(), last_rank } == start.after(bytes[..at])

    word = bytes.load_be32(at)
    rank = word.rotate_left(4)
    if word >> 30 != 1 or rank <= last_rank { break }
    proof reads_a_click(start, bytes, at)
    @emit(
      Event { time: later(epoch, word % wire.period), kind: :click(u8((word >> 28) & 3)) },
      visit,
    )
    last_rank = rank
    at += 4
  }

  @last_rank = last_rank
  @offset = @offset.checked_add(at) else panic("no stream has 2^63 bytes")
  at
}

// Counts the clicks at the start of these bytes whose ranks rise from `last_rank`. It may write
// more ranks than it counts.
simd fn rank_clicks(bytes: [u8], last_rank: u32, edit ranks: [u32]) -> Size {
  require ranks.size >= bytes.size / 4

  claim result <= bytes.size / 4
  claim every k in 0..result { is_ranked(bytes, last_rank, ranks, k) }

  var count: Size = 0, last_row = [last_rank; 16]
  while count + 16 <= bytes.size / 4 {
    invariant count <= bytes.size / 4 and last_row[15] == rank_before(last_rank, ranks, count)
    invariant every k in 0..count { is_ranked(bytes, last_rank, ranks, k) }

    var words = [u32(0); 16], row = [u32(0); 16], earlier = [u32(0); 16]
    for k in 0..16 { words[k] = bytes.load_be32(4 * count + 4 * k) }
    for k in 0..16 { row[k] = words[k].rotate_left(4) }
    for k in 0..16 {
      earlier[k] = if k == 0 { last_row[15] } else { row[k - 1] }
    }

    for k in 0..16 { ranks[count + k] = row[k] }
    good = masks.bitmask_x16(k => is_click(words[k]) & (row[k] > earlier[k]))
    if good != 0xFFFF { return count + min((~good).trailing_zeros(), 15) }
    last_row = row
    count += 16
  }

  var last = last_row[15]
  while count < bytes.size / 4 {
    invariant count <= bytes.size / 4 and last == rank_before(last_rank, ranks, count)

    word = bytes.load_be32(4 * count)
    if not is_click(word) or word.rotate_left(4) <= last { break }
    last = word.rotate_left(4)
    ranks[count] = last
    count += 1
  }

  count
}

// Whether word k is a click that's in order, and its rank has been written.
spec fn is_ranked(bytes: [u8], last_rank: u32, ranks: [u32], k: Int) -> Bool {
  require 0 <= k < ranks.size, 4 * k + 4 <= bytes.size

  word = bytes.load_be32(4 * k)
  word >> 30 == 1
    and ranks[k] == word.rotate_left(4)
    and ranks[k] > rank_before(last_rank, ranks, k)
}

spec fn rank_before(last_rank: u32, ranks: [u32], k: Int) -> u32 {
  require 0 <= k <= ranks.size

  if k == 0 { last_rank } else { ranks[k - 1] }
}

// Whether the top two bits are 01, in one comparison.
inline fn is_click(word: u32) -> Bool { i32.wrap(word) >= 0x4000_0000 }

inline fn Decoder.read(edit self, record: [u8], visit: fn(Event)) {
  require record.size > 0, record.size == wire.record_size(record[0])

  claim Reading { ..@reading(), is_damaged: fails } == (old self).reading().after_record(record)

  if @event_in(record) is some(event) { @emit(event, visit) }
}

fn Decoder.event_in(edit self, record: [u8]) -> Event? {
  require record.size > 0, record.size == wire.record_size(record[0])

  spec expected = (old self).reading().after_record(record)
  claim @partial == old @partial and @given == old @given
  claim Reading { ..@reading(), tags: expected.tags, is_damaged: fails } == expected
  claim expected.tags
    == if succeeds and result is some(timed) { @given + [tag_of(timed)] } else { @given }

  // Time never runs backward.
  claim @now() >= (old self).now()
  claim if succeeds and result is some(timed) { timed.time == @now() }

  var event: Event? = none
  if @phase is :ended { fail @damage(:after_end) }
  if @phase is :unstarted {
    if record != wire.start_record { fail @damage(:no_start) }
    @phase = :recording
  } else if record.size == 4 {
    event = @read_timed(record.load_be32(0))
  } else {
    rollovers = rollover_count(record) else fail @damage(:unknown_record)
    @epoch = later(@epoch, i128(rollovers) * wire.period)
    @last_rank = -1
  }

  @offset = @offset.checked_add(record.size) else panic("no stream has 2^63 bytes")
  event
}

fn Decoder.read_timed(edit self, word: u32) -> Event {
  code = Int(word) / wire.period
  counter = Int(word) % wire.period
  kind = kind_of(u8(code)) else fail @damage(:unknown_record)
  rank = counter * 16 + code
  if rank <= @last_rank { fail @damage(:out_of_order) }

  @phase = match kind {
    :click(_) | :loss if @phase is :losing => fail @damage(:during_loss)
    :resume if @phase is :recording => fail @damage(:stray_resume)
    :click(_) | :resume => :recording
    :loss => :losing
    :end => :ended
  }

  @last_rank = rank
  Event { time: later(@epoch, counter), kind }
}

// Every event goes out through here, so that claims can list them.
inline fn Decoder.emit(edit self, event: Event, visit: fn(Event)) {
  visit(event)
  @given = proof_only(@given + [tag_of(event)])
}

fn Decoder.damage(self, problem: Problem) -> Damage { Damage { offset: @offset, problem } }

fn kind_of(code: u8) -> Kind? {
  if code == wire.resume_code { return :resume }
  if code == wire.loss_code { return :loss }
  if code == wire.end_code { return :end }
  :click(try wire.Detector.of(Int(code) - wire.first_click_code))
}

// Returns none if the record isn't a rollover.
pub fn rollover_count(record: [u8]) -> Int? {
  require record.size > 0, record.size == wire.record_size(record[0])

  code = record[0] / 16
  top_bits = Int(record[0] % 16)
  if code == wire.short_rollover_code { return top_bits + 1 }
  if code == wire.long_rollover_code { return top_bits * (1 << 32) + record.load_be32(1) + 1 }
  none
}

inline fn later(time: Time, step: i128) -> Time {
  Time.of(time + step) else panic("no stream is long enough to leave Time's range")
}

// What a stream's bytes mean, as wire.stet describes it in words. Only claims use this, and it
// shares no code or constant with the decoder.
part proofs/reading

import ./wire { Event }

// A timed record: its full time, and its top four bits.
pub spec data Tag { time: Int, code: Int }

pub spec fn Tag.is_click(self) -> Bool { 4 <= @code <= 7 }

pub spec fn Tag.later_by(self, time: Int) -> Tag { Tag { ..self, time: @time + time } }

pub spec fn in_order(tags: [Tag]) -> Bool {
  every later in 0..tags.size {
    every earlier in 0..later { tags[earlier].time <= tags[later].time }
  }
}

// In a stream, tags with the same time are also in order of their codes, and none is repeated. That
// may not be so once their times are corrected for a drift.
spec fn in_strict_order(tags: [Tag]) -> Bool {
  every later in 0..tags.size {
    every earlier in 0..later { tags[earlier].is_before(tags[later]) }
  }
}

// Whether a station could have sent these clicks, in this order.
pub spec fn are_as_sent(clicks: [Tag]) -> Bool {
  in_strict_order(clicks) and every click in clicks { click.is_click() }
}

// Whether these are the first of all the tags, and the rest aren't before this time.
pub spec fn has_all_before(tags: [Tag], all: [Tag], time: Int) -> Bool {
  tags.is_prefix_of(all) and every k in tags.size..all.size { all[k].time >= time }
}

pub spec fn Tag.is_before(self, other: Tag) -> Bool {
  @time < other.time or (@time == other.time and @code < other.code)
}

pub spec fn tag_of(event: Event) -> Tag {
  code = match event.kind {
    :resume => 0
    :loss => 1
    :end => 2
    :click(detector) => 4 + Int(detector)
  }

  Tag { time: event.time, code }
}

// The record with this rank, if the latest rollover was at `epoch`.
pub spec fn tag_at(epoch: Int, rank: u32) -> Tag {
  Tag { time: epoch + rank / 16, code: rank % 16 }
}

// A station's clicks, and its notices of losing data, resuming and ending.
pub spec data Run { clicks: List<Tag>, notices: List<Tag> }

pub spec fn run_in(tags: [Tag]) -> Run {
  Run {
    clicks: tags.filter(tag => tag.is_click()),
    notices: tags.filter(tag => not tag.is_click()),
  }
}

pub spec fn Run.is_in_order(self) -> Bool { in_order(@clicks) and in_order(@notices) }

pub spec fn Run.with_tag(self, tag: Tag) -> Run {
  if tag.is_click() {
    Run { ..self, clicks: @clicks + [tag] }
  } else {
    Run { ..self, notices: @notices + [tag] }
  }
}

// A run that has no end record ends at this time.
pub spec fn Run.ended_by(self, time: Int) -> Run {
  if @notices.any(notice => notice.code == 2) { self } else { @with_tag(Tag { time, code: 2 }) }
}

pub type Phase = unstarted | recording | losing | ended

// All that some bytes have said. Once they're damaged, nothing more is read.
pub spec data Reading {
  tags: List<Tag> = [],
  phase: Phase = :unstarted,
  epoch: Int = 0,
  last_rank: Int = -1,
  partial: List<u8> = [],
  is_damaged: Bool = false,
}

// It takes a byte at a time, so it can't matter where a read ends.
pub spec fn Reading.after(self, bytes: [u8]) -> Reading {
  decreases bytes.size

  if bytes.size == 0 { return self }
  @after(bytes[..bytes.size - 1]).after_byte(bytes[bytes.size - 1])
}

pub spec fn Reading.after_byte(self, byte: u8) -> Reading {
  if @is_damaged { return self }
  record = @partial + [byte]
  if record.size < size_of(record[0]) { return Reading { ..self, partial: record } }
  Reading { ..self, partial: [] }.after_record(record)
}

pub spec fn Reading.after_record(self, record: [u8]) -> Reading {
  require record.size > 0

  code = Int(record[0] / 16)
  number = number_in(record)
  damaged = Reading { ..self, is_damaged: true }
  if @phase is :ended { return damaged }
  if @phase is :unstarted {
    return if record == [0xF7, 0x54, 0x41, 0x47] {
      Reading { ..self, phase: :recording }
    } else {
      damaged
    }
  }

  if code == 8 or code == 9 {
    return Reading { ..self, epoch: @epoch + (number + 1) * (1 << 28), last_rank: -1 }
  }

  phase = phase_after(@phase, code) else return damaged
  rank = number * 16 + code
  if rank <= @last_rank { return damaged }
  Reading { ..self, tags: @tags + [Tag { time: @epoch + number, code }], phase, last_rank: rank }
}

// Returns none if a timed record can't have this code here.
pub spec fn phase_after(phase: Phase, code: Int) -> Phase? {
  match code {
    0 if phase is :losing => :recording
    1 if phase is :recording => :losing
    2 => :ended
    4..=7 if phase is :recording => :recording
    else => none
  }
}

pub spec fn size_of(first_byte: u8) -> Int {
  code = first_byte / 16
  if code == 9 { 5 } else if code <= 2 or 4 <= code <= 7 or code == 15 { 4 } else { 1 }
}

// The number that a record holds after its top four bits.
pub spec fn number_in(record: [u8]) -> Int {
  claim result >= 0

  match record {
    [a] => a % 16
    [a, b, c, d] => ((a % 16 * 256 + b) * 256 + c) * 256 + d
    [a, b, c, d, e] => (((a % 16 * 256 + b) * 256 + c) * 256 + d) * 256 + e
    else => 0
  }
}

// `later` has read on from here, but began with no tags and counted its times from 0.
pub spec fn Reading.followed_by(self, later: Reading) -> Reading {
  Reading {
    ..later,
    tags: @tags + later.tags.map(tag => tag.later_by(@epoch)),
    epoch: @epoch + later.epoch,
  }
}

pub spec fn Reading.restarted(self) -> Reading { Reading { ..self, tags: [], epoch: 0 } }

// The time of the latest good record, or of the latest rollover.
pub spec fn Reading.now(self) -> Int { @epoch + max(@last_rank, 0) / 16 }

// What a stream that stops here has said of its run.
pub spec fn Reading.run(self) -> Run { run_in(@tags).ended_by(@now()) }

pub spec fn Reading.is_whole(self) -> Bool {
  not @is_damaged and @phase is :ended and @partial.is_empty()
}

// Bytes after the end are a bad record, however few they are. Merely stopping early isn't.
pub spec fn Reading.has_bad_record(self) -> Bool {
  @is_damaged or (@phase is :ended and not @partial.is_empty())
}

// Whether the first record is rollovers that add over an hour.
pub spec fn starts_with_leap(bytes: [u8]) -> Bool {
  bytes.size >= 5
    and bytes[0] / 16 == 9
    and (number_in(bytes[..5]) + 1) * (1 << 28) > 3_600_000_000_000_000
}

// What's true after any bytes at all.
pub spec fn Reading.is_sound(self) -> Bool {
  (@partial.is_empty() or @partial.size < size_of(@partial[0]))
    and -1 <= @last_rank < 1 << 32
    and in_strict_order(@tags)
    and every k, tag in @tags {
      (0 <= tag.code <= 2 or tag.is_click())
        and 16 * tag.time + tag.code <= 16 * @epoch + @last_rank
        and (tag.code != 2 or (@phase is :ended and k == @tags.size - 1))
    }
}

// Whether its end, if it has one, is its last notice, its clicks are as they were sent, and nothing
// is after `now`.
pub spec fn Run.is_up_to(self, now: Int) -> Bool {
  @is_in_order()
    and are_as_sent(@clicks)
    and (every click in @clicks { click.time <= now })
    and every k, notice in @notices {
      notice.time <= now and (notice.code != 2 or k == @notices.size - 1)
    }
}

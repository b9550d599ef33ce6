// README.md's rule for a long rollover, and the intake that applies it to a station's bytes.
//
// A *leap* is a record whose rollovers add over an hour. Bytes that are out of step often look like
// one, so a leap is *in doubt* until the good records from its start take up over 64 bytes.
// Decoding stops before it, and an Intake holds the bytes from there on until one of three things
// happens:
//
// - Enough good records come, and decoding goes on.
// - A bad record comes, and the run is cut off before the leap.
// - The stream stops with no bad record, and the leap is counted after all.
part proofs/leaps

import ./decoder { Decoder, rollover_count }
import ./reading {
  Reading, has_all_before, reads_in_order, reads_on, run_in, splits_in_order, splits_later_tags,
  starts_with_leap,
}
import ./track { Piece, Track }
import ./wire

pub const hour = 3600 * 1_000_000_000_000

// How far after the start of a leap a bad record may begin, and still cut the run off before it.
const bytes_in_doubt = 64

// Whether these bytes begin with a leap.
pub inline fn is_leap(bytes: [u8]) -> Bool {
  claim result == starts_with_leap(bytes)

  if bytes.size < 5 or bytes[0] / 16 != wire.long_rollover_code { return false }
  rollover_count(bytes[..5]) is some(count) and count > hour / wire.period
}

// Whether the first record that these bytes complete is a leap, and they leave it in doubt.
pub fn is_in_doubt(decoder: Decoder, bytes: [u8]) -> Bool {
  claim if result { starts_with_leap(decoder.partial + bytes) }

  is_at_leap = if decoder.is_mid_record() {
    is_leap(decoder.partial + bytes.first_items(wire.max_record_size))
  } else {
    is_leap(bytes)
  }

  if not is_at_leap { return false }
  var probe = copy decoder
  probe.feed(bytes.first_items(bytes_in_doubt + wire.max_record_size), _ => {}) catch _ {}
  i128(probe.offset) - decoder.offset <= bytes_in_doubt
}

// The same question for records that weren't looked at one by one, and of which only the time that
// their rollovers add is known. They have no leap unless that's over an hour, and enough good bytes
// after the last of them would clear any.
pub fn may_be_in_doubt(time_added: i128, good_bytes_after: Int) -> Bool {
  time_added > hour and good_bytes_after <= bytes_in_doubt
}

// Decodes one station's stream into a track, and holds back what's in doubt.
pub type Intake {
  decoder: Decoder = Decoder.new(),
  pub readonly is_open: Bool = true,
  pub readonly has_sent_end: Bool = false,  // Its end record has come, though it may be in doubt.
  // The stream so far is these two. The second starts at a leap that's in doubt or has cut the run
  // off.
  pub readonly counted: ProofOnly<List<u8>> = proof_only([]),
  doubted: List<u8> = [],
}
  // In the end, bytes are left out only from a leap on, and only if the stream has a bad record.
  claim @doubted.is_empty() or starts_with_leap(Reading {}.after(@counted).partial + @doubted)
  claim @doubted.is_empty() or @is_open or Reading {}.after(@bytes()).has_bad_record()

  claim Reading { ..@decoder.reading(), is_damaged: Reading {}.after(@counted).is_damaged }
    == Reading {}.after(@counted)
  claim if @is_open { not Reading {}.after(@counted).is_damaged }

pub spec fn Intake.bytes(self) -> [u8] { @counted + @doubted }

// Whether the track has just the events that the counted bytes stand for, however they arrived.
// Damage or a stream that's cut short ends the run at their last good record.
pub spec fn Intake.has_filled(self, track: Track) -> Bool {
  track.known_until == @decoder.reading().now()
    and track.run().is_up_to(track.known_until)
    and if @is_open {
      track.has_got(@decoder.given)
    } else {
      track.has_ended and track.run() == @decoder.reading().run()
    }
}

pub fn Intake.new() -> Intake { Intake {} }

pub fn Intake.is_holding_back(self) -> Bool { not @doubted.is_empty() }

// Takes the stream's next piece, or none at its end. Fails if that shows damage.
pub fn Intake.feed(edit self, edit track: Track, piece: [u8]?) {
  proved require @is_open and @has_filled(track)
  claim @bytes() == (old self).bytes() + (piece else [])
  claim @has_filled(track) and track.extends(old track)
  claim @is_open == (succeeds and piece is not none)
  claim succeeds
    == if piece is none {
      Reading {}.after(@bytes()).is_whole()
    } else {
      not Reading {}.after(@bytes()).is_damaged
    }

  match piece {
    none => @finish(edit track)
    some(bytes) if @doubted.is_empty() => @add(edit track, bytes)
    some(bytes) => @add(edit track, replace(edit @doubted, []) + bytes)
  }
}

fn Intake.add(edit self, edit track: Track, bytes: [u8]) {
  proved require @is_open and @doubted.is_empty() and @has_filled(track)
  claim @bytes() == (old self).bytes() + bytes and @is_open == succeeds
  claim @has_filled(track) and track.extends(old track)
  claim fails == Reading {}.after(@bytes()).is_damaged

  proof reads_more(@counted, bytes)
  size = track.feed(edit @decoder, bytes) catch damage {
    (@counted, @is_open) = (proof_only(@counted + bytes), false)
    fail damage
  }

  proof reads_more(@counted, bytes[..size])
  @counted = proof_only(@counted + bytes[..size])
  proof reads_on(Reading {}, @counted, bytes[size..])
  @doubted = bytes[size..]

  // The doubted bytes are tried on a copy of the decoder, so that damage or an end record among
  // them is known at once, and yet none of their time reaches the track.
  ahead = @decoder.after(@doubted) catch damage {
    @close(edit track)
    fail damage
  }

  @has_sent_end = ahead.has_ended()
}

fn Intake.finish(edit self, edit track: Track) {
  proved require @is_open and @has_filled(track)
  claim @bytes() == (old self).bytes() and not @is_open
  claim @has_filled(track) and track.extends(old track)
  claim succeeds == Reading {}.after(@bytes()).is_whole()

  // Only the whole stream shows how it ended, so the doubted bytes are tried on a copy again. Part
  // of a record after the end record is the one bad record that `add` can't have seen.
  proof reads_on(Reading {}, @counted, @doubted)
  ahead = @decoder.after(@doubted) catch _ { panic("an open stream has shown no damage") }
  has_bad_record = ahead.has_ended() and ahead.is_mid_record()
  if not has_bad_record {
    proof reads_more(@counted, @doubted)
    track.feed_all(edit @decoder, @doubted) catch _ { panic("they were just tried") }
    (@counted, @doubted) = (proof_only(@counted + @doubted), [])
  }

  @close(edit track)
  ahead.finish()
}

// Ends the run at the last record that has been decoded.
fn Intake.close(edit self, edit track: Track) {
  proved require @is_open and @has_filled(track)
  proved require @doubted.is_empty() or Reading {}.after(@bytes()).has_bad_record()
  claim @counted == old @counted and @doubted == old @doubted and not @is_open
  claim @has_filled(track) and track.extends(old track)

  proof reads_more(@counted, [])
  @is_open = false
  track.end()
}

// Like feed, but returns false and does nothing if the piece doesn't fit.
pub fn Intake.join(edit self, edit track: Track, take piece: Piece) -> Bool {
  require @is_open, not @is_holding_back()

  proved require @has_filled(track)
  claim @bytes() == (old self).bytes() + (if result { piece.bytes } else { [] }) and @is_open
  claim @has_filled(track) and track.extends(old track)

  proof reads_more(@counted, piece.bytes)
  spec bytes = @counted + piece.bytes
  if not track.join(edit @decoder, piece) { return false }
  @counted = proof_only(bytes)
  true
}

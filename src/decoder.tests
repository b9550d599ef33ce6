fn stream(records: [u8]) -> List<u8> { concat([wire.start_record, records]) }

fn decode_pieces(pieces: [[u8]]) -> Text {
  var decoder = Decoder.new(), lines = List<Text>()
  for piece in pieces { decoder.feed(piece, event => lines.push("{event}")) }
  decoder.finish()
  lines.join(", ")
}

fn decode(bytes: [u8]) -> Text { decode_pieces([bytes]) }

const every_record: List<u8> = stream([
  0x40, 0, 0, 0,
  0x70, 0, 0, 0,
  0x5F, 0xFF, 0xFF, 0xFF,
  0x80,
  0x10, 0, 1, 2,
  0x8F,
  0x00, 0, 0, 3,
  0x60, 0, 0, 3,
  0x91, 0, 0, 0, 2,
  0x20, 0, 0, 1,
])

const every_event = "0 click 0, 0 click 3, 268435455 click 1, 268435714 loss, 4563402755 resume, "
  + "4563402755 click 2, 1152921509975556097 end"

test "each kind of record, worked by hand" { expect decode(every_record) == every_event }

test "a stream can be cut in any two places" {
  for first in 0..=every_record.size {
    for second in first..=every_record.size {
      pieces = [every_record[..first], every_record[first..second], every_record[second..]]
      expect decode_pieces(pieces) == every_event
    }
  }

  expect decode_pieces(every_record.chunks(1).list()) == every_event
}

test "times are exact far beyond 64 bits" {
  // Each of these records is 2^36 rollovers, or 2^64 ps.
  silence = [u8(0x9F), 0xFF, 0xFF, 0xFF, 0xFF].repeat(1000)
  expect decode(stream(silence + [0x20, 0, 0, 7])) == "18446744073709551616007 end"
}

test "a stream that stops anywhere before its end is refused" {
  for size in 0..every_record.size {
    expect decode(every_record[..size]) fails Damage { problem: :cut_short, .. }
  }
}

fn damage_of(bytes: [u8]) -> (Int, Problem)? {
  _ = decode(bytes) catch e { return (e.offset, e.problem) }
  none
}

test "damage is named and located" {
  expect damage_of("text") == (0, :no_start)
  expect damage_of(stream([each(0x30, 0xA0, 0xE0)])) == (4, :unknown_record)
  expect damage_of(stream(wire.start_record)) == (4, :unknown_record)
  expect damage_of(stream([0x40, 0, 0, 9, 0x40, 0, 0, 8])) == (8, :out_of_order)
  expect damage_of(stream([0x40, 0, 0, 9, 0x40, 0, 0, 9])) == (8, :out_of_order)
  expect damage_of(stream([0x40, 0, 0, 9, 0x10, 0, 0, 9])) == (8, :out_of_order)
  expect damage_of(stream([0x10, 0, 0, 1, each(0x10, 0x40), 0, 0, 2])) == (8, :during_loss)
  expect damage_of(stream([0x00, 0, 0, 1])) == (4, :stray_resume)
  expect damage_of(stream([0x20, 0, 0, 1, each(0x40, 0x80)])) == (8, :after_end)
  expect damage_of(stream([0x80, 0x40, 0])) == (5, :cut_short)
}

test "a run may end during a loss" {
  expect decode(stream([0x10, 0, 0, 1, 0x20, 0, 0, 2])) == "1 loss, 2 end"
}

// The events, the damage, and how far the decoder got.
fn outcome(bytes: [u8], piece_size: Int) -> (List<Event>, Damage?, Time) {
  var decoder = Decoder.new(), events = List<Event>()
  {
    for piece in bytes.chunks(piece_size) { decoder.feed(piece, event => events.push(event)) }
    decoder.finish()
  } catch damage {
    return (events, damage, decoder.now())
  }

  (events, none, decoder.now())
}

// Pieces of one byte never take the fast path.
test "the fast path agrees with the plain one, whichever byte is damaged" {
  clicks: List<u8> = [0x40, 0, 0, 0, 0x50, 0, 0, 0, 0x50, 0, 0, 1, 0x40, 0, 0, 2, 0x80]
  good = stream(clicks + every_record[4..])
  for at in 0..good.size {
    for byte in 0..256 {
      var bytes = copy good
      bytes[at] = u8(byte)
      expect outcome(bytes, bytes.size) == outcome(bytes, 1)
    }
  }
}

test "any bytes give events in order, or damage" (records: List<u8>, piece_size: u8) {
  (events, damage, now) = outcome(stream(records), Int(piece_size) + 1)
  expect (events, damage, now) == outcome(stream(records), 1)
  expect (events.map(event => event.time) + [now]).is_sorted()
}

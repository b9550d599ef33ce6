// A *leap* is a record whose rollovers add over an hour. Bytes that are out of step often look like
// one, so a leap is counted only if no bad record begins soon after it.
part of decoder

pub const hour = 3600 * 1_000_000_000_000

// How far after the start of a leap a bad record may begin, and still cut the run off before it.
const bytes_in_doubt = 64

// Whether the record that these bytes complete first is a leap, with too few good ones after it.
pub fn Decoder.doubts(self, bytes: [u8]) -> Bool {
  claim if result { starts_with_leap(@partial + bytes) }

  is_at_leap = if @is_mid_record() {
    is_leap(@partial + bytes.first_items(wire.max_record_size))
  } else {
    is_leap(bytes)
  }

  if not is_at_leap { return false }
  var probe = copy self
  probe.feed(bytes.first_items(bytes_in_doubt + wire.max_record_size), _ => {}) catch _ {}
  i128(probe.offset) - @offset <= bytes_in_doubt
}

// Whether it has read enough good records since it restarted to clear a leap from before that.
pub fn Decoder.is_past_doubt(self) -> Bool { @offset > bytes_in_doubt }

inline fn is_leap(bytes: [u8]) -> Bool {
  claim result == starts_with_leap(bytes)

  if bytes.size < 5 or bytes[0] / 16 != wire.long_rollover_code { return false }
  rollover_count(bytes[..5]) is some(count) and count > hour / wire.period
}

// The format of a station's stream.
//
// A station counts picoseconds in 28 bits, so its counter rolls over about every 268 us. The top
// four bits of a record say what it is, and so how long it is. Numbers are big-endian.
//
//   F7 54 41 47     The run starts, at time 0, with the station recording. This comes first.
//   0c cc cc cc     Recording resumes after a loss, when the counter is c.
//   1c cc cc cc     Data is lost from c on. There are no clicks until recording resumes.
//   2c cc cc cc     The run ends at c. This comes last.
//   4c cc cc cc     Detector 0 clicks at c. Detectors 1 to 3 have 5c to 7c.
//   8n              The counter has rolled over n + 1 times.
//   9n nn nn nn nn  The same, for a long silence.
//
// Rollovers are reported during a loss too. Between two rollovers, records are in order of their
// counters, those with the same counter are in order of their top four bits, and none is repeated.

pub const period = 1 << 28
pub const start_record: [u8; 4] = [0xF7, 'T', 'A', 'G']
pub const detector_count = 4
pub const max_record_size = 5

// The top four bits of each record.
pub const resume_code = 0x0
pub const loss_code = 0x1
pub const end_code = 0x2
pub const first_click_code = 0x4
pub const short_rollover_code = 0x8
pub const long_rollover_code = 0x9

// Picoseconds since the station's run started. 64 bits would last for only 106 days, while it takes
// over 2^62 bytes of rollover records to leave this range.
pub type Time = i128 where 0 <= it < 1 << 124

pub type Side = a | b
pub type Detector = u8 where it < detector_count
pub type Kind = resume | loss | end | click(Detector)
pub data Event { time: Time, kind: Kind }

pub Event is Shown {
  fn text(self) -> Text {
    match @kind {
      :resume => "{@time} resume"
      :loss => "{@time} loss"
      :end => "{@time} end"
      :click(detector) => "{@time} click {detector}"
    }
  }
}

// A byte that begins no record counts as a record by itself, which a decoder then refuses.
pub fn record_size(first_byte: u8) -> Size {
  claim 1 <= result <= 5

  match first_byte >> 4 {
    0x0..=0x2 | 0x4..=0x7 | 0xF => 4
    0x9 => 5
    else => 1
  }
}

// A timed record's *rank* is its counter and then its top four bits, so the ranks rise between two
// rollovers.
pub inline fn counter_of(rank: u32) -> Int { rank >> 4 }
pub inline fn detector_of(click_rank: u32) -> Detector { u8(click_rank & 3) }

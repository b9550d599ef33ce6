// Writes events in a station's format, with the rollovers that have to come between them.
import ./wire { Event, Kind, Time }

const max_short_rollovers = 1 << 4
const max_long_rollovers = 1 << 36

pub type Encoder { epoch: Time = 0, bytes: List<u8> }

pub fn Encoder.new() -> Encoder { Encoder { bytes: wire.start_record.list() } }

// Events have to be added in the order that the format asks for.
pub fn Encoder.add(edit self, event: Event) {
  @reach(event.time)
  counter = Int(event.time - @epoch)
  @bytes.put_be32(u32(code_of(event.kind) * wire.period + counter))
}

// Reports the rollovers up to this time, so that a reader knows that time is passing.
pub fn Encoder.reach(edit self, time: Time) {
  require time >= @epoch

  while time - @epoch >= wire.period {
    count = Int(min((time - @epoch) / wire.period, max_long_rollovers))
    if count <= max_short_rollovers {
      @bytes.push(u8(wire.short_rollover_code * 16 + (count - 1)))
    } else {
      @bytes.push(u8(wire.long_rollover_code * 16 + ((count - 1) >> 32)))
      @bytes.put_be32(u32.wrap(count - 1))
    }

    @epoch += i128(count) * wire.period
  }
}

// Returns what has been written since the last call.
pub fn Encoder.take_bytes(edit self) -> List<u8> { replace(edit @bytes, []) }

fn code_of(kind: Kind) -> Int {
  match kind {
    :resume => wire.resume_code
    :loss => wire.loss_code
    :end => wire.end_code
    :click(detector) => wire.first_click_code + detector
  }
}

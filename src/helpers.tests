import ./decoder { Decoder }
import ./encoder { Encoder }
import ./simulator { Settings, Simulator }
import ./wire { Detector, Event, Side, Time }

pub fn encode(events: [Event]) -> List<u8> {
  var encoder = Encoder.new()
  for event in events { encoder.add(event) }
  encoder.take_bytes()
}

pub fn decode(bytes: [u8], piece_size: Int = 1 << 16) -> List<Event> {
  var decoder = Decoder.new(), events = List<Event>()
  for piece in bytes.chunks(piece_size) { decoder.feed(piece, event => events.push(event)) }
  decoder.finish()
  events
}

pub fn simulated(settings: Settings, side: Side) -> List<u8> {
  var station = Simulator.new(settings, side), bytes = List<u8>()
  while station.next() is some(piece) { bytes.append(piece) }
  bytes
}

// What a station does next. A toggle begins a loss or ends one.
pub type Action = click(Detector) | toggle

// Makes a whole, valid run from actions and the waits before them. An action that can't share its
// picosecond with the one before it waits for the next, and a click during a loss is left out.
pub fn run_of(steps: [(Time, Action)], last_wait: Time) -> List<Event> {
  var events = List<Event>(), time: Time = 0, is_losing = false, last_order = -1
  for (wait, action) in steps {
    order = if action is :click(detector) { 2 + Int(detector) } else { Int(not is_losing) }
    time += if wait == 0 and order <= last_order { 1 } else { wait }
    last_order = order
    match action {
      :click(detector) => if not is_losing { events.push(Event { time, kind: :click(detector) }) }
      :toggle => {
        events.push(Event { time, kind: if is_losing { :resume } else { :loss } })
        is_losing = not is_losing
      }
    }
  }

  events + [Event { time: time + last_wait + 1, kind: :end }]
}

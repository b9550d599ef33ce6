import ./helpers { Action, decode, encode, run_of }

test "the shortest rollover record is used" {
  end_after = 16 * wire.period + 5
  expect encode([Event { time: end_after, kind: :end }])[4..] == [0x8F, 0x20, 0, 0, 5]
  expect encode([Event { time: end_after + wire.period, kind: :end }])[4..]
    == [0x90, 0, 0, 0, 16, 0x20, 0, 0, 5]
}

// Waits are near the edges of a period, and of what each rollover record can hold.
table Wait     | picos: i128 {
  nothing      | 0
  period       | 1 << 28
  short_record | 1 << 32
  long_record  | 1 << 64
  many_records | 1 << 70
}

test "decoding gives back every event exactly" (steps: List<(Wait, i8, Action)>, piece_size: u8) {
  timed_steps = steps.map(((wait, offset, action)) => (Time((wait.picos + offset).abs()), action))
  events = run_of(timed_steps, 0)
  expect decode(encode(events), Int(piece_size) + 1) == events
}

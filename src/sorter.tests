import random
import ./clicks { Clicks }
import ./helpers { offsets_by }

fn take_all_before(edit sorter: Sorter, time: i128) -> List<(i128, Detector)> {
  var clicks = List<(i128, Detector)>()
  while sorter.take_before(time) is some(click) { clicks.push(click) }
  clicks
}

test "clicks come out by their new times, and those that tie as they were sent" {
  for seed in 0..2000 {
    var rng = random.new(seed)
    offsets = offsets_by(_ => rng.between(-3, 3))
    start = [i128(0), i128(1) << 123, wire.period - 5][seed % 3]
    var sorter = Sorter.new(offsets), sent = List<(i128, Detector)>()
    for slot in 0..40 {
      if rng.chance(0.5) { continue }
      detector = Detector(slot % 4)
      time = start + slot / 4
      var one = Clicks.new()
      one.push(time, detector)
      sorter.add(one.front(1))
      sent.push((time - offsets[detector], detector))
    }

    expected = sent.sorted_by(click => click.0)
    expect take_all_before(edit sorter, start + 5) == expected.filter(click => click.0 < start + 5)
    expect take_all_before(edit sorter, start + 99)
      == expected.filter(click => click.0 >= start + 5)
  }
}

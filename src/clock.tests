import big { Integer }
import random

fn is_rounded_up(time: Time, raw: Time, rate: Parts) -> Bool {
  excess = Integer.from_i128(time).mul_int(whole + rate).sub(Integer.from_i128(raw).mul_int(whole))
  excess.sign() >= 0 and excess.compare(Integer.from_int(whole + rate)) < 0
}

test "a time is divided and rounded up exactly, however late it is" {
  var rng = random.new(1)
  for _ in 0..20_000 {
    rate = rng.between(-100, 100) * 10.pow(rng.below(10))
    raw = (i128(rng.below(1 << 60)) << rng.below(64)) >> rng.below(60)

    // Half of them are on or next to a time that needs no rounding.
    time = Time(
      if rng.chance(0.5) { raw } else { (raw / whole + 1) * (whole + rate) + rng.between(-1, 1) }
    )
    expect is_rounded_up(DriftClock.new(rate).at(time), time, rate)
  }
}

test "a change of rate makes no jump, and the rounding doesn't add up" {
  rate = each(5 * drift.ppm + 1, -drift.max_parts)
  var clock = DriftClock.new(rate)
  for raw in 0..1_000_000 by 997 {
    expect clock.changed_at(raw, -rate).at(raw) == clock.at(raw)
    clock = clock.changed_at(raw, rate)
  }

  expect clock.at(1 << 40) == DriftClock.new(rate).at(1 << 40)
}

test "the quick way agrees, even where a time only just needs rounding" {
  rate = each(drift.max_parts, -drift.max_parts, 1, -1, 7 * drift.ppm + 3)
  clock = DriftClock.new(rate).changed_at(each(0, 10_001, 1 << 100), rate)
  for near in [0, wire.period - 30_000] {
    for elapsed in near..near + 30_000 {
      expect clock.time + clock.moves_in(elapsed, clock.hint()) == clock.at(clock.from + elapsed)
    }
  }
}

import random
import ./helpers { any_trial, encode, times_of, track_of }

test "however the rate changes, each time is corrected once, by the clock that was in use" {
  for seed in 0..300 {
    var rng = random.new(seed)
    run = any_trial(edit rng, 300).b
    var raw = track_of(encode(run))
    start = Time([0, run[rng.below(run.size)].time][seed % 2])
    raw.skip_before(start)

    var (corrector, track) = take_over(raw, 5 * drift.ppm, start)
    var clocks: List<DriftClock> = [corrector.clock]
    for event in run {
      if event.time < start or rng.chance(0.9) { continue }
      corrector.advance(edit track, event.time)
      corrector.change_rate(rng.between(-100, 100) * drift.ppm, proof_only(track))
      clocks.push(corrector.clock)
      expect corrector.clock.time == track.known_until
    }

    corrector.advance(edit track, raw.known_until)
    expect track.has_ended and track.is_recording == raw.is_recording
    expect track.edges.size == raw.edges.size and times_of(track.clicks).is_sorted()
    expect times_of(track.clicks) == times_of(raw.clicks)
      .filter_map(time => clocks.last_where(clock => clock.from <= time)?.at(time))
  }
}

// One station's stream, and what has been decoded of it.
part of session

// Events go from the intake, through a shifter and a corrector if it has them, to the track that's
// counted. Each of those two has a track of its own, for the events that it hasn't moved on yet.
type Station {
  intake: Intake = Intake.new(),
  shifter: Shifter? = none,      // If its detectors have offsets.
  corrector: Corrector? = none,  // If its clock drifts.
  track: Track = Track.new(),
}
  claim @intake.has_filled(@decoded())
  claim if @shifter is some(shifter) { shifter.has_filled(@shifted()) }
  claim if @corrector is some(corrector) { corrector.has_filled(@track) }

spec fn Station.bytes(self) -> [u8] { @intake.bytes() }

spec fn Station.shifting(self) -> Shifting? {
  if @shifter is some(shifter) { shifter.shifting() } else { none }
}

// With offsets of zero, nothing is done to the run at all.
spec fn shifting_for(offsets: Offsets, rate: Parts?) -> Shifting? {
  if offsets == [0, 0, 0, 0] { return none }
  Shifting { offsets, earliest: if rate is some(parts) and parts > 0 { -1 } else { 0 } }
}

spec fn Station.correction(self) -> Correction? {
  if @corrector is some(corrector) { corrector.correction } else { none }
}

// The run that its counted bytes stand for, with the times that are paired.
spec fn Station.run(self) -> Run {
  reading = Reading {}.after(@intake.counted)
  run = if @shifting() is some(shifting) {
    shifting.of(reading.run(), reading.now())
  } else {
    reading.run()
  }

  if @correction() is some(correction) { correction.of(run) } else { run }
}

fn Station.new(offsets: Offsets, rate: Parts?) -> Station {
  claim result.shifting() == shifting_for(offsets, rate)

  var station = Station {}
  if rate is some(parts) { station.start_correcting(parts, 0) }
  if offsets != no_offsets {
    station.shifter = Shifter.new(offsets, if (rate else 0) > 0 { -1 } else { 0 })
  }

  station
}

// The track that has the times that the station sent.
fn Station.decoded(self) -> edit Track {
  if edit @shifter is some(shifter) { shifter.raw } else { @shifted() }
}

// The one whose clicks have been moved by their offsets, and are still on the station's own clock.
fn Station.shifted(self) -> edit Track {
  if edit @corrector is some(corrector) { corrector.raw } else { @track }
}

fn Station.held(self) -> Int {
  (@shifter?.held() else 0) + (@corrector?.raw.held() else 0) + @track.held()
}

fn Station.feed(edit self, piece: [u8]?) {
  proved require @intake.is_open
  claim @bytes() == (old self).bytes() + (piece else []) and @track.extends(old @track)
  claim @intake.is_open == (succeeds and piece is not none)
  claim @shifting() == (old self).shifting() and @correction() == (old self).correction()
  claim succeeds
    == if piece is none {
      Reading {}.after(@bytes()).is_whole()
    } else {
      not Reading {}.after(@bytes()).is_damaged
    }

  proof if @shifter is some(shifter) { stays_shifted(shifter, @shifted()) }
  proof if @corrector is some(corrector) { stays_filled(corrector, @track) }
  @intake.feed(edit @decoded(), piece)
}

// Shifts as much as it can of what has been decoded.
fn Station.shift(edit self) {
  claim @track.extends(old @track)
  claim @shifting() == (old self).shifting() and @correction() == (old self).correction()

  proof if @corrector is some(corrector) { stays_filled(corrector, @track) }
  edit shifter = @shifter else return
  shifter.advance(edit @shifted())
}

// From now on, its times are corrected. What came before `start` has been skipped.
fn Station.start_correcting(edit self, rate: Parts, start: Time) {
  proved require @corrector is none and @track.has_skipped(start)
  spec correction = Correction { clocks: [DriftClock.new(rate)], start }
  claim @correction() == correction and @track.has_passed_only(correction.time(start - 1) + 1)

  (started, track) = corrector.take_over(replace(edit @track, Track.new()), rate, start)
  (@corrector, @track) = (started, track)
}

// Corrects as much as it can of what has been decoded. If a pilot changes the rate, `note` gets the
// new rate and the corrected time that it starts at.
fn Station.correct(edit self, edit pilot: Pilot?, a: Track, note: fn(Time, Parts)) {
  claim @track.extends(old @track) and (@corrector is none) == (old @corrector is none)
  claim if old pilot is none { pilot is none and @correction() == (old self).correction() }
  claim if old @corrector is none { identical(self, old self) }

  edit corrector = @corrector else return
  spec before = corrector
  loop {
    invariant corrector.has_filled(@track) and @track.extends(old @track)
    invariant corrector.raw.is_on_from(before.raw)
    invariant if old pilot is none { pilot is none and corrector.correction == before.correction }

    corrector.advance(edit @track, pilot?.limit(corrector) else corrector.raw.known_until)
    edit steering = pilot else return
    rate = steering.next_rate(a, corrector) else return
    if rate != corrector.clock.rate {
      corrector.change_rate(rate, proof_only(@track))
      note(@track.known_until, rate)
    }
  }
}

fn Station.join(edit self, take piece: Piece) -> Bool {
  require @shifter is none, @corrector is none

  claim @bytes() == (old self).bytes() + (if result { piece.bytes } else { [] })
    and @track.extends(old @track)
    and @intake.is_open

  @intake.join(edit @track, piece)
}

// One station's stream, and what has been decoded of it.
part of session

type Station {
  decoder: Decoder = Decoder.new(),
  track: Track = Track.new(),    // The one that's counted.
  shifter: Shifter? = none,      // If its detectors have offsets, events go through this first.
  corrector: Corrector? = none,  // If its clock drifts, they go through this next.
  is_open: Bool = true,
  counted: ProofOnly<List<u8>> = proof_only([]),  // The stream so far, up to the doubted bytes.
  doubted: List<u8> = [],  // The rest of it, from a leap that's in doubt or has cut the run off.
  has_sent_end: Bool = false,  // Its end record has come, though it may be in doubt.
}
  // In the end, bytes are left out only from a leap on, and only if the stream has a bad record.
  claim @doubted.is_empty() or starts_with_leap(Reading {}.after(@counted).partial + @doubted)
  claim @doubted.is_empty() or @is_open or Reading {}.after(@bytes()).has_bad_record()

  // The track has just the events that the counted bytes stand for, however they arrived. Damage or
  // a stream that's cut short ends the run at their last good record.
  claim Reading { ..@decoder.reading(), is_damaged: Reading {}.after(@counted).is_damaged }
    == Reading {}.after(@counted)
  claim @decoded().known_until == @decoder.reading().now()
    and @decoded().run().is_up_to(@decoded().known_until)
  claim if @is_open {
    not Reading {}.after(@counted).is_damaged and @decoded().has_got(@decoder.given)
  } else {
    @decoded().has_ended and @decoded().run() == @decoder.reading().run()
  }
  claim if @shifter is some(shifter) { shifter.has_filled(@shifted()) }
  claim if @corrector is some(corrector) { corrector.has_filled(@track) }

spec fn Station.bytes(self) -> [u8] { @counted + @doubted }

spec fn Station.shifting(self) -> Shifting? {
  if @shifter is some(shifter) { shifter.shifting() } else { none }
}

// With offsets of zero, nothing is done to the run at all.
spec fn shifting_for(offsets: Offsets, rate: Parts?) -> Shifting? {
  if offsets == [0, 0, 0, 0] { return none }
  Shifting { offsets, earliest: if rate is some(parts) and parts > 0 { -1 } else { 0 } }
}

spec fn Station.correction(self) -> Correction? {
  if @corrector is some(corrector) { corrector.correction } else { none }
}

// The run that its counted bytes stand for, with the times that are paired.
spec fn Station.run(self) -> Run {
  reading = Reading {}.after(@counted)
  run = if @shifting() is some(shifting) {
    shifting.of(reading.run(), reading.now())
  } else {
    reading.run()
  }

  if @correction() is some(correction) { correction.of(run) } else { run }
}

fn Station.new(offsets: Offsets, rate: Parts?) -> Station {
  claim result.shifting() == shifting_for(offsets, rate)

  var station = Station {}
  if rate is some(parts) { station.start_correcting(parts, 0) }
  if offsets != no_offsets {
    station.shifter = Shifter.new(offsets, if (rate else 0) > 0 { -1 } else { 0 })
  }

  station
}

// The track that has the times that the station sent.
fn Station.decoded(self) -> read Track {
  if @shifter is some(shifter) { shifter.raw } else { @shifted() }
}

// The one whose clicks have been moved by their offsets, and are still on the station's own clock.
fn Station.shifted(self) -> read Track {
  if @corrector is some(corrector) { corrector.raw } else { @track }
}

fn Station.feed(edit self, piece: [u8]?) {
  proved require @is_open
  claim @bytes() == (old self).bytes() + (piece else []) and @track.extends(old @track)
  claim @is_open == (succeeds and piece is not none)
  claim @shifting() == (old self).shifting() and @correction() == (old self).correction()
  claim succeeds
    == if piece is none {
      Reading {}.after(@bytes()).is_whole()
    } else {
      not Reading {}.after(@bytes()).is_damaged
    }

  match piece {
    none => @finish()
    some(bytes) if @doubted.is_empty() => @add(bytes)
    some(bytes) => @add(replace(edit @doubted, []) + bytes)
  }
}

fn Station.add(edit self, bytes: [u8]) {
  proved require @is_open and @doubted.is_empty()
  claim @is_on_from(old self, bytes) and @is_open == succeeds
  claim fails == Reading {}.after(@bytes()).is_damaged

  rest = bytes[@decode(bytes, is_wary: true)..]
  proof reads_on(Reading {}, @counted, rest)
  ahead = @decoder.after(rest) catch damage {
    @close()
    @doubted = rest
    fail damage
  }

  (@doubted, @has_sent_end) = (rest.list(), ahead.has_ended())
}

fn Station.finish(edit self) {
  proved require @is_open
  claim @is_on_from(old self, []) and not @is_open
  claim succeeds == Reading {}.after(@bytes()).is_whole()

  proof reads_on(Reading {}, @counted, @doubted)
  ahead = @decoder.after(@doubted) catch _ { panic("an open stream has shown no damage") }
  if not (ahead.has_ended() and ahead.is_mid_record()) {
    _ = @decode(replace(edit @doubted, []), is_wary: false)
  }

  @close()
  ahead.finish()
}

// Whether it differs from an earlier state only by having had these bytes.
spec fn Station.is_on_from(self, earlier: Station, bytes: [u8]) -> Bool {
  @bytes() == earlier.bytes() + bytes
    and @track.extends(earlier.track)
    and @shifting() == earlier.shifting()
    and @correction() == earlier.correction()
}

// Returns how many of the bytes it took.
fn Station.decode(edit self, bytes: [u8], is_wary: Bool) -> Size {
  proved require @is_open and @doubted.is_empty()
  claim if succeeds { may_stop_at(result, @decoder, bytes, is_wary) }
  claim @is_on_from(old self, if succeeds { bytes[..result] } else { bytes })
  claim @is_open == succeeds and @doubted.is_empty()
  claim fails == Reading {}.after(@counted).is_damaged

  proof reads_more(@counted, bytes)
  proof if @shifter is some(shifter) { stays_shifted(shifter, @shifted()) }
  proof if @corrector is some(corrector) { stays_filled(corrector, @track) }
  edit shifted = if edit @corrector is some(corrector) { corrector.raw } else { @track }
  edit decoded = if edit @shifter is some(shifter) { shifter.raw } else { shifted }
  size = decoded.feed(edit @decoder, bytes, is_wary) catch damage {
    @counted = proof_only(@counted + bytes)
    @is_open = false
    fail damage
  }

  proof reads_more(@counted, bytes[..size])
  @counted = proof_only(@counted + bytes[..size])
  size
}

// Ends the run at the last record that has been decoded.
fn Station.close(edit self) {
  proved require @is_open and (@doubted.is_empty() or Reading {}.after(@bytes()).has_bad_record())
  claim @is_on_from(old self, []) and not @is_open
  claim @counted == old @counted and @doubted == old @doubted

  proof reads_more(@counted, [])
  proof if @corrector is some(corrector) { stays_filled(corrector, @track) }
  @is_open = false
  edit shifted = if edit @corrector is some(corrector) { corrector.raw } else { @track }
  edit decoded = if edit @shifter is some(shifter) { shifter.raw } else { shifted }
  decoded.end()
}

// Shifts as much as it can of what has been decoded.
fn Station.shift(edit self) {
  claim @track.extends(old @track)
  claim @shifting() == (old self).shifting() and @correction() == (old self).correction()

  proof if @corrector is some(corrector) { stays_filled(corrector, @track) }
  edit shifter = @shifter else return
  edit shifted = if edit @corrector is some(corrector) { corrector.raw } else { @track }
  shifter.advance(edit shifted)
}

// From now on, its times are corrected. What came before `start` has been skipped.
fn Station.start_correcting(edit self, rate: Parts, start: Time) {
  proved require @corrector is none and @track.has_skipped(start)
  spec correction = Correction { clocks: [DriftClock.new(rate)], start }
  claim @correction() == correction and @track.has_passed_only(correction.time(start - 1) + 1)

  (started, track) = corrector.take_over(replace(edit @track, Track.new()), rate, start)
  (@corrector, @track) = (started, track)
}

// Corrects as much as it can of what has been decoded. If a pilot changes the rate, `note` gets the
// new rate and the corrected time that it starts at.
fn Station.correct(edit self, edit pilot: Pilot?, a: Track, note: fn(Time, Parts)) {
  claim @track.extends(old @track) and (@corrector is none) == (old @corrector is none)
  claim if old pilot is none { pilot is none and @correction() == (old self).correction() }
  claim if old @corrector is none { identical(self, old self) }

  edit corrector = @corrector else return
  spec before = corrector
  loop {
    invariant corrector.has_filled(@track) and @track.extends(old @track)
    invariant corrector.raw.is_on_from(before.raw)
    invariant if old pilot is none { pilot is none and corrector.correction == before.correction }

    corrector.advance(edit @track, pilot?.limit(corrector) else corrector.raw.known_until)
    edit steering = pilot else return
    rate = steering.next_rate(a, corrector) else return
    if rate != corrector.clock.rate {
      corrector.change_rate(rate, proof_only(@track))
      note(@track.known_until, rate)
    }
  }
}

fn Station.join(edit self, take piece: Piece) -> Bool {
  require @is_open, @doubted.is_empty(), @shifter is none, @corrector is none

  claim @bytes() == (old self).bytes() + (if result { piece.bytes } else { [] })
    and @track.extends(old @track)
    and @is_open

  proof reads_more(@counted, piece.bytes)
  spec bytes = @counted + piece.bytes
  if not @track.join(edit @decoder, piece) { return false }
  @counted = proof_only(bytes)
  true
}

// One station's stream, and what has been decoded of it.
part of session

type Station {
  decoder: Decoder = Decoder.new(),
  track: Track = Track.new(),
  is_open: Bool = true,
  bytes: ProofOnly<List<u8>> = proof_only([]),  // All of the stream so far.
}
  // The track has just the events that those bytes stand for, however they arrived. Damage or a
  // stream that's cut short ends the run at its last good record.
  claim Reading { ..@decoder.reading(), is_damaged: Reading {}.after(@bytes).is_damaged }
    == Reading {}.after(@bytes)
  claim @track.known_until == @decoder.reading().now() and @track.run().is_up_to(@track.known_until)
  claim if @is_open {
    not Reading {}.after(@bytes).is_damaged and @track.has_got(@decoder.given)
  } else {
    @track.has_ended and @track.run() == @decoder.reading().run()
  }

fn Station.feed(edit self, piece: [u8]?) {
  proved require @is_open
  claim @bytes == old @bytes + (piece else []) and @track.extends(old @track)
  claim @is_open == (succeeds and piece is not none)
  claim succeeds
    == if piece is none {
      Reading {}.after(@bytes).is_whole()
    } else {
      not Reading {}.after(@bytes).is_damaged
    }

  proof reads_more(@bytes, piece else [])
  @is_open = false
  if piece is some(bytes) {
    @bytes = proof_only(@bytes + bytes)
    @track.feed(edit @decoder, bytes)
    @is_open = true
  } else {
    @track.end()
    @decoder.finish()
  }
}

fn Station.join(edit self, take piece: Piece) -> Bool {
  require @is_open

  claim @bytes == (if result { old @bytes + piece.bytes } else { old @bytes })
    and @track.extends(old @track)
    and @is_open

  proof reads_more(@bytes, piece.bytes)
  spec bytes = @bytes + piece.bytes
  if not @track.join(edit @decoder, piece) { return false }
  @bytes = proof_only(bytes)
  true
}

// Feeds two streams to a session in order, as `count` does, and keeps all that it says.
import ./board { Positions }
import ./matcher { Counts }
import ./session { News, Session, Setup }
import ./windows { Window }
import ./wire { Side }

pub fn given(window: Window) -> Setup { Setup { delay: :given(window.delay), width: window.width } }

// A station's own figures.
pub data Totals { clicks: Int, lost: i128, run: i128 }

pub data Outcome { news: List<News>, counts: Counts?, damage: List<Text>, totals: List<Totals> }

pub fn Outcome.pairs(self) -> Int { @counts?.pair_count() else 0 }

pub data Feeder {
  session: Session,
  a: [u8],
  b: [u8],
  positions: Positions = Positions { a: 0, b: 0 },
  news: List<News> = [],
  damage: List<Text> = [],
}

pub fn Feeder.feed(edit self, side: Side, piece_size: Size) {
  edit position = if side is :a { @positions.a } else { @positions.b }
  piece = (if side is :a { @a } else { @b })[position..].first_items(piece_size)
  position += piece.size
  @session.feed(side, if piece.is_empty() { none } else { piece }) catch e {
    @damage.push("{side}: {e}")
  }
}

pub fn Feeder.catch_up(edit self) { @session.catch_up(item => @news.push(item)) }

// Reads on to the end of both streams, and shows the session to `watch` after each piece.
fn Feeder.read_on(edit self, piece_size: Size, watch: fn(Session)) {
  while @session.wanted() is some(side) {
    @feed(side, piece_size)
    @catch_up()
    watch(@session)
  }
}

pub fn Feeder.finish(take self, piece_size: Size = 500) -> Outcome {
  @read_on(piece_size, _ => {})
  totals = Side.all.map(side => {
    track = @session.track(side)
    Totals { clicks: track.click_count, lost: track.lost_time, run: track.known_until }
  })

  Outcome { news: @news, counts: @session.counts(), damage: @damage.sorted(), totals }
}

// Counts two streams that have to be whole.
pub fn measure(setup: Setup, a: [u8], b: [u8], piece_size: Size = 4096) -> Outcome {
  outcome = Feeder { session: Session.new(setup), a, b }.finish(piece_size)
  expect outcome.damage == []
  outcome
}

// The most clicks and notices that are waiting after any piece of two whole streams.
pub fn most_held(setup: Setup, a: [u8], b: [u8], piece_size: Size) -> Int {
  var feeder = Feeder { session: Session.new(setup), a, b }, most = 0
  feeder.read_on(piece_size, fed => most = max(most, fed.held()))
  expect feeder.damage == []
  most
}

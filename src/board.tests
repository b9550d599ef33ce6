import random
import ./clicks { Clicks }
import ./helpers { any_long_trial, any_trial, encode }
import ./matcher { Counts }
import ./pace { Start }
import ./session { Interval }

data Outcome { news: List<News>, counts: Counts?, damage: List<Text>, totals: List<i128> }

// Reads on in order from these offsets, to the end of both streams.
fn finish(
  take session: Session,
  a: [u8],
  b: [u8],
  from: Offsets,
  take news: List<News>,
) -> Outcome {
  var offsets = from, damage = List<Text>()
  while session.wanted() is some(side) {
    edit offset = if side is :a { offsets.a } else { offsets.b }
    piece = (if side is :a { a } else { b })[offset..].first_items(500)
    offset += piece.size
    session.feed(side, if piece.is_empty() { none } else { piece }) catch e {
      damage.push("{side}: {e}")
    }

    session.catch_up(item => news.push(item))
  }

  totals = Side.all.flat_map(side => {
    track = session.track(side)
    [i128(track.click_count), track.lost_time, track.known_until].list()
  })

  Outcome { news, counts: session.counts(), damage: damage.sorted(), totals }
}

fn piece_of(bytes: [u8], range: Range) -> Piece? {
  Piece.decode(bytes[range.from..range.from + range.size], Clicks.new())
}

// Has cores take jobs and hand them in, in a random order, until all of them have stopped.
fn run_cores(edit board: Board, a: [u8], b: [u8], edit rng: random.Rng) -> List<News> {
  var jobs = List<Job?>.filled(3, none), news = List<News>()
  while not jobs.all(job => job is some(:stop)) {
    core = rng.below(3)
    match take jobs[core].take() {
      none => jobs[core] = board.next(core)
      some(:stop) => jobs[core] = :stop
      some(:read(turn, order, _)) => {
        board.hand_in(core, :read(turn, Pieces {
          order,
          a: piece_of(a, order.a),
          b: piece_of(b, order.b),
        }))
      }
      some(:count(turn, stretch)) =>
        board.hand_in(core, :counted(turn, stretch.count().0, Spare {}))
      some(:tell(items)) => {
        news.append(items)
        board.hand_in(core, :told)
      }
    }

    expect board.in_memory <= board.max_in_memory
  }

  news
}

// Counts as much as it can on the cores, and the rest in order. Also returns where they got to.
fn share(take session: Session, a: [u8], b: [u8], edit rng: random.Rng) -> (Outcome, Offsets) {
  session.feed(:a, a[..4])
  session.feed(:b, b[..4])
  starts = [(Side.a, a.size), (Side.b, b.size)].map(((side, file_size)) => {
    Start {
      place: Place { offset: 4, time: session.time_reached(side) },
      file_size,
      picos_per_byte: 1.0,
    }
  })

  pace = Pace.new(starts[0], starts[1], rng.between(200, 900))
  var board = Board.new(session, Offsets { a: 4, b: 4 }, pace, 3)
  news = run_cores(edit board, a, b, edit rng)
  (finish(board.session, a, b, board.offsets, news), board.offsets)
}

test "cores that finish in any order give what reading in order does, even with damage" {
  set_time_limit(120s)

  var bytes_shared = 0, bytes_in_all = 0
  for seed in 0..500 {
    var rng = random.new(seed)
    trial = any_trial(edit rng, 1500)
    var a = encode(trial.a), b = encode(trial.b)
    if seed % 5 == 0 { b[rng.between(4, b.size - 1)] = u8(rng.below(0x80)) }
    a_end = trial.a[trial.a.size - 1].time
    length = max(a_end, trial.b[trial.b.size - 1].time - trial.window.delay)
    interval = if seed % 5 == 0 { none } else { Interval.of(Int.of(length / 50 + 1) else 0) }
    session = Session.new(:given(trial.window.delay), trial.window.width, interval)
    expected = finish(session, a, b, Offsets { a: 0, b: 0 }, [])

    (outcome, offsets) = share(session, a, b, edit rng)
    expect outcome == expected
    if seed % 5 != 0 and trial.window.width <= 1 {
      bytes_shared += offsets.a + offsets.b
      bytes_in_all += a.size + b.size
    }
  }

  // Giving up at once would pass the rest of this test. It's right only for damage or a wide
  // window.
  expect 3 * bytes_shared > 2 * bytes_in_all
}

test "cores that finish in any order give the warning that reading in order does" {
  set_time_limit(120s)

  var warnings = 0
  for seed in 0..500 {
    var rng = random.new(seed)
    trial = any_long_trial(edit rng)
    (a, b) = (encode(trial.a), encode(trial.b))
    interval = Interval.of([0, 70_000_000_000][seed % 2])
    session = Session.new(:given(trial.window.delay), trial.window.width, interval)
    expected = finish(session, a, b, Offsets { a: 0, b: 0 }, [])
    expect share(session, a, b, edit rng).0 == expected
    warnings += expected.news.count(item => item is :faded(_))
  }

  expect warnings > 100
}

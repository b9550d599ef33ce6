import random
import ./clicks { Clicks }
import ./decoder { Damage }
import ./drift
import ./feeding { Feeder, Outcome, given }
import ./helpers { any_long_trial, any_offsets, any_trial, decode, encode }
import ./leaps
import ./offsets { no_offsets }
import ./pace { Start }
import ./session { Interval, Setup }

fn piece_of(bytes: [u8], range: Range) -> Piece? {
  Piece.decode(bytes[range.from..range.from + range.size], Clicks.new())
}

// Has cores take jobs and hand them in, in a random order, until all of them have stopped.
fn run_cores(edit board: Board, a: [u8], b: [u8], edit rng: random.Rng) -> List<News> {
  var jobs = List<Job?>.filled(3, none), news = List<News>()
  while not jobs.all(job => job is some(:stop)) {
    core = rng.below(3)
    match take jobs[core].take() {
      none => jobs[core] = board.next(core)
      some(:stop) => jobs[core] = :stop
      some(:read(turn, order, _)) => {
        board.hand_in(core, :read(turn, Pieces {
          order,
          a: piece_of(a, order.a),
          b: piece_of(b, order.b),
        }))
      }
      some(:count(turn, stretch)) =>
        board.hand_in(core, :counted(turn, stretch.count().0, Spare {}))
      some(:tell(items)) => {
        news.append(items)
        board.hand_in(core, :told)
      }
    }

    expect board.in_memory <= board.max_in_memory
  }

  news
}

// Counts as much as it can on the cores, and the rest in order. Also returns where they got to.
fn share(take session: Session, a: [u8], b: [u8], edit rng: random.Rng) -> (Outcome, Positions) {
  session.feed(:a, a[..4])
  session.feed(:b, b[..4])
  starts = [(Side.a, a.size), (Side.b, b.size)].map(((side, file_size)) => {
    Start {
      progress: Progress { position: 4, time: session.time_reached(side) },
      file_size,
      picos_per_byte: 1.0,
    }
  })

  pace = Pace.new(starts[0], starts[1], rng.between(200, 900))
  var board = Board.new(session, Positions { a: 4, b: 4 }, pace, 3)
  news = run_cores(edit board, a, b, edit rng)
  (
    Feeder { session: board.session, a, b, positions: board.positions, news }.finish(),
    board.positions,
  )
}

test "cores that finish in any order give what reading in order does, even with damage" {
  set_time_limit(120s)

  var bytes_shared = 0, bytes_in_all = 0
  for seed in 0..500 {
    var rng = random.new(seed)
    trial = any_trial(edit rng, 1500)
    var a = encode(trial.a), b = encode(trial.b)
    if seed % 5 == 0 { b[rng.between(4, b.size - 1)] = u8(rng.below(0x80)) }
    a_end = trial.a[trial.a.size - 1].time
    length = max(a_end, trial.b[trial.b.size - 1].time - trial.window.delay)
    interval = if seed % 5 == 0 { none } else { Interval.of(Int.of(length / 50 + 1) else 0) }
    session = Session.new(Setup { ..given(trial.window), progress_interval: interval })
    expected = Feeder { session, a, b }.finish()

    (outcome, positions) = share(session, a, b, edit rng)
    expect outcome == expected
    if seed % 5 != 0 and trial.window.width <= 1 and length < leaps.hour {
      bytes_shared += positions.a + positions.b
      bytes_in_all += a.size + b.size
    }
  }

  // Giving up at once would pass the rest of this test. It's right only for damage, a wide window
  // or a leap in doubt.
  expect 3 * bytes_shared > 2 * bytes_in_all
}

test "cores that finish in any order give the warning that reading in order does" {
  set_time_limit(120s)

  var warnings = 0
  for seed in 0..500 {
    var rng = random.new(seed)
    trial = any_long_trial(edit rng)
    (a, b) = (encode(trial.a), encode(trial.b))
    interval = Interval.of([0, 70_000_000_000][seed % 2])
    session = Session.new(Setup { ..given(trial.window), progress_interval: interval })
    expected = Feeder { session, a, b }.finish()
    expect share(session, a, b, edit rng).0 == expected
    warnings += expected.news.count(item => item is :faded(_))
  }

  expect warnings > 100
}

fn record_starts(bytes: [u8]) -> List<Size> {
  var starts = List<Size>(), at: Size = 4
  while at < bytes.size {
    starts.push(at)
    at += wire.record_size(bytes[at])
  }

  starts
}

fn damage_in(bytes: [u8]) -> Damage? {
  _ = decode(bytes) catch damage { return damage }
  none
}

// The good records that are counted, by README.md's rule.
fn counted_part(bytes: [u8]) -> [u8] {
  damage = damage_in(bytes) else return bytes
  if damage.problem is :cut_short { return bytes }
  cut = record_starts(bytes[..damage.offset]).first_where(at => {
    if bytes[at] / 16 != 9 or damage.offset - at > 64 { return false }
    rollovers = i128(bytes[at] % 16) * (1 << 32) + bytes.load_be32(at + 1) + 1
    rollovers * (1 << 28) > 3600 * 1_000_000_000_000
  })

  bytes[..cut else damage.offset]
}

// Puts some rollovers of about an hour close together. Then it may spoil the stream soon after.
fn spoil(edit bytes: List<u8>, edit rng: random.Rng) {
  starts = record_starts(bytes)
  near = rng.between(if rng.chance(0.3) { max(starts.size - 20, 0) } else { 0 }, starts.size - 1)
  for k in reverse near..min(near + 20, starts.size) {
    if k > near and rng.chance(0.95) { continue }
    count = u32(rng.between(13_411_044, 13_411_047))
    bytes = bytes[..starts[k]] + [0x90] + count.be_bytes() + bytes[starts[k]..]
  }

  at = min(starts[near] + rng.below(90), bytes.size - 1)
  match rng.below(6) {
    0 => {}
    1 => bytes.truncate(at)
    2 => _ = bytes.remove(at)
    3 => bytes.extend(List.filled_by(rng.between(1, 5), _ => u8(rng.below(256))))
    else => bytes = bytes[..at] + [u8(rng.between(0xE0, 0xFF))].repeat(8) + bytes[at..]
  }
}

test "a spoiled stream has the totals of the part that's counted, however its bytes arrive" {
  set_time_limit(120s)

  var wrong_seeds = List<Int>(), cuts = 0
  for seed in 0..1500 {
    var rng = random.new(seed)
    trial = any_trial(edit rng, 400)
    var streams = [encode(trial.a), encode(trial.b)], damage = List<Text>()
    for side in Side.all {
      edit bytes = streams[Int(side)]
      if rng.chance(0.7) { spoil(edit bytes, edit rng) }
      found = damage_in(bytes) else continue
      damage.push("{side}: {found}")
      cuts += Int(counted_part(bytes).size < found.offset)
    }

    session = Session.new(Setup {
      ..given(trial.window),
      rate: if seed % 3 == 0 { drift.ppm } else { none },
      b_offsets: if seed % 4 == 0 { any_offsets(edit rng) } else { no_offsets },
    })

    [a, b] = streams
    counted = Feeder { session, a: counted_part(a), b: counted_part(b) }.finish()
    expected = Outcome { ..counted, damage }
    var outcomes =
      [1, rng.between(2, 90), 1 << 16].map(size => Feeder { session, a, b }.finish(size))
    if session.can_be_shared() { outcomes.push(share(session, a, b, edit rng).0) }
    if outcomes.any(outcome => outcome != expected) { wrong_seeds.push(seed) }

    // None of that part is left out.
    var plainly = decoder.Decoder.new()
    plainly.feed(counted_part(a), _ => {})
    expect expected.totals[0].run == plainly.now()
  }

  expect wrong_seeds.size == 0 and cuts > 300
}

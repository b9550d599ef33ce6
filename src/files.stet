// Carries a measurement through the middle of two files, on all cores.
//
// It stops near the end of either file, or at anything unusual. The caller reads on from there in
// order, and so meets any damage or failed read just as it would have otherwise.
import cores
import io
import tasks
import ./board { Board, Done, Job, Pieces, Positions }
import ./clicks { Clicks }
import ./pace { Pace, Progress, Range, Start }
import ./session { News, Session }
import ./track { Piece }
import ./wire { Side }

// Both pieces and their clicks fit in a core's own cache.
const default_order_size = 1 << 18

// Joining takes a core about a twentieth of its time, and only one can do it at once.
const max_cores = 16

// An open file, how far the session has got in it, and its size.
pub data Input { file: read io.File, position: Size, size: Size }

const board_changed = tasks.Notify.new()

type SharedBoard { board: Board? }

locked port Jobs = SharedBoard { next, hand_in, close }

fn SharedBoard.next(edit self, core: Int) -> Job? {
  edit board = @board else return :stop
  board.next(core)
}

fn SharedBoard.hand_in(edit self, core: Int, take done: Done) -> Job? {
  edit board = @board else return :stop
  board.hand_in(core, done)
  board_changed.wake_all()
  board.next(core)
}

fn SharedBoard.close(edit self) -> Board? { @board.take() }

// The session has to know its delay.
pub fn count<E: Copy>(
  take session: Session,
  a: Input,
  b: Input,
  tell: concurrent fn(News) fails E,
  order_size: Size = default_order_size,
) -> (Session, Positions) {
  pace = Pace.new(start_of(session, :a, a), start_of(session, :b, b), order_size)
  core_count = min(cores.count(), max_cores)
  board = Board.new(session, Positions { a: a.position, b: b.position }, pace, core_count)
  with Jobs = SharedBoard { board } {
    cores.each(core_count, core => work(core, a.file, b.file, tell))
    closed = Jobs.close() else panic("the board is closed only here")
    (take closed.session, closed.positions)
  }
}

fn start_of(session: Session, side: Side, input: Input) -> Start {
  picos_per_byte = F64(session.track(side).known_until) / F64(input.position + 1)
  progress = Progress { position: input.position, time: session.time_reached(side) }
  Start { progress, file_size: input.size, picos_per_byte }
}

// Does jobs until there are none left, or another core has failed.
fn work<E>(core: Int, a_file: io.File, b_file: io.File, tell: fn(News) fails E) {
  var buffer = List<u8>(), next: Job? = none
  loop {
    job = next.take() else {
      :ok(awaited) = board_changed.wait_for_item(() => Jobs.next(core)) else return
      awaited
    }

    done: Done = match take job {
      :read(turn, order, spare) => {
        a = read_piece(a_file, order.a, edit buffer, take spare.a)
        b = read_piece(b_file, order.b, edit buffer, take spare.b)
        :read(turn, Pieces { order, a, b })
      }
      :count(turn, stretch) => {
        (tally, spare) = stretch.count()
        :counted(turn, tally, spare)
      }
      :tell(news) => {
        for item in news { tell(item) }
        :told
      }
      :stop => return
    }

    next = Jobs.hand_in(core, done)
  }
}

fn read_piece(file: io.File, range: Range, edit buffer: List<u8>, take spare: Clicks) -> Piece? {
  if buffer.size < range.size { buffer = List.filled(range.size + range.size / 4, u8(0)) }
  size = file.read_at(range.from, edit buffer[..range.size]) catch _ { return none }
  if size < range.size { return none }
  Piece.decode(buffer[..size], spare)
}

// Shares out the jobs that carry a measurement through two files, and puts their results in order.
//
// Each *turn* is a piece of each file. One job reads and decodes those, they're joined to the
// session in order, and another job counts the stretch that they complete. That goes to the same
// core if possible, since the clicks are still in its cache.
//
// Anything unusual, such as damage or a failed read, just ends the work early.
import ./pace { Order, Pace, Progress, Range }
import ./session { News, Session, Spare, Stretch, Tally }
import ./track { Piece }
import ./wire { Side }

// A piece is none if it couldn't be read or decoded.
pub data Pieces { order: Order, a: Piece?, b: Piece? }

pub type Job = read(turn: Int, Order, Spare) | count(turn: Int, Stretch) | tell(List<News>) | stop
pub type Done = read(turn: Int, Pieces) | counted(turn: Int, Tally, Spare) | told

type Turn =
  | reading
  | decoded(Pieces, core: Int)
  | joined(Stretch, core: Int)
  | counting
  | finished(Tally?)

// How far the session has got in each file.
pub data Positions { a: Size, b: Size }

// A stalled core or a full output pipe holds the others up after this many turns, or lines.
const max_backlog = 64

pub type Board {
  pub session: Session,
  pub readonly positions: Positions,
  pace: Pace,
  max_in_memory: Int,  // How many turns may have clicks at once.
  in_memory: Int = 0,
  spares: List<Spare> = [],  // The last is from the core that handed in last, and is in its cache.
  turns: Deque<Turn> = Deque(),  // From the first whose tally hasn't been added.
  first_turn: Int = 0,
  next_to_join: Int = 0,
  has_more: Bool = true,  // Whether there's more to order.
  is_joining: Bool = true,
  news: List<News> = [],
  is_telling: Bool = false,
}

// The session has to know its delay.
pub fn Board.new(
  take session: Session,
  positions: Positions,
  take pace: Pace,
  cores: Int,
) -> Board {
  Board { session, positions, pace, max_in_memory: cores + cores / 2 }
}

// Returns none if this core has to wait for another's job.
pub fn Board.next(edit self, core: Int) -> Job? {
  if not @is_telling and not @news.is_empty() {
    @is_telling = true
    return :tell(replace(edit @news, []))
  }

  if @take_stretch(owner => owner == core) is some(job) { return job }
  if @has_more and @in_memory < @max_in_memory and @turns.size + @news.size < max_backlog {
    if @pace.next() is some(order) {
      @turns.push_back(:reading)
      @in_memory += 1
      return :read(@first_turn + @turns.size - 1, order, @spares.pop() else Spare {})
    }

    @has_more = false
  }

  if @take_stretch(_ => true) is some(job) { return job }
  if not @has_more and @turns.is_empty() and @news.is_empty() { :stop } else { none }
}

fn Board.take_stretch(edit self, is_wanted: fn(Int) -> Bool) -> Job? {
  for at in 0..@turns.size {
    if @turns[at] is :joined(_, owner) and is_wanted(owner) {
      :joined(stretch, _) = replace(edit @turns[at], :counting) else panic("it was just tested")
      return :count(@first_turn + at, stretch)
    }
  }

  none
}

pub fn Board.hand_in(edit self, core: Int, take done: Done) {
  match take done {
    :read(turn, pieces) => @turns[turn - @first_turn] = :decoded(pieces, core)
    :counted(turn, tally, spare) => {
      @finish(turn - @first_turn, tally)
      @spares.push(spare)
    }
    :told => @is_telling = false
  }

  while @turns.get(@next_to_join - @first_turn) is some(:decoded(_, _)) {
    at = @next_to_join - @first_turn
    :decoded(pieces, owner) = replace(edit @turns[at], :reading) else panic("it was just tested")
    if take @join(pieces) is some(stretch) {
      @turns[at] = :joined(stretch, owner)
    } else {
      @finish(at, none)
    }

    @next_to_join += 1
  }

  while @turns.first() is some(:finished(tally)) {
    if tally is some(counted) { @session.add(counted, item => @news.push(item)) }
    @turns.pop_front()
    @first_turn += 1
  }
}

fn Board.finish(edit self, at: Int, take tally: Tally?) {
  @in_memory -= 1
  @turns[at] = :finished(tally)
}

// Once one turn gives no stretch, no later one is joined.
fn Board.join(edit self, take pieces: Pieces) -> Stretch? {
  // One station's clicks pile up only if the pace is badly wrong.
  is_joined = @is_joining
    and @join_piece(:a, pieces.order.a, take pieces.a)
    and @join_piece(:b, pieces.order.b, take pieces.b)
    and @session.held() < @max_in_memory * @pace.order_size
  stretch = if is_joined { @session.take_stretch() } else { none }
  if stretch is none { (@is_joining, @has_more) = (false, false) }
  stretch
}

fn Board.join_piece(edit self, side: Side, range: Range, take decoded: Piece?) -> Bool {
  if range.size == 0 { return true }
  piece = take decoded else return false
  if not @session.join(side, piece) { return false }

  position = range.from + range.size
  if side is :a { @positions.a = position } else { @positions.b = position }
  @pace.note(side, Progress { position, time: @session.time_reached(side) })
  true
}

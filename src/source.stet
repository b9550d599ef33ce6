// Reads the two stations' streams in order, and hands the middle of two files to the other cores.
import cli
import io
import tasks
import ./files { Input }
import ./session { News, Session }
import ./wire { Side }

// This much is read in order before other cores are started. Each time that they have to stop,
// twice as much is, so that streams which don't suit them lose little time.
const first_bytes_in_order = 1 << 20

pub type Sources {
  a: Source,
  b: Source,
  bytes_in_order: Int = first_bytes_in_order,
  in_order_until: Int = first_bytes_in_order,  // Counted in both streams together.
}

pub fn Sources.open(a: cli.FileOrDash, b: cli.FileOrDash, follows: Bool) -> Sources {
  Sources { a: Source.open(a, follows), b: Source.open(b, follows) }
}

// Returns a station's next piece, or none at its end.
pub fn Sources.next(edit self, side: Side, patience: Duration) -> List<u8>? {
  if side is :a { @a.next(patience, @b) } else { @b.next(patience, @a) }
}

pub fn Sources.are_due_for_cores(self) -> Bool { @a.position() + @b.position() >= @in_order_until }

// Carries a session that can be shared as far as the cores get, and goes on from there. It does
// nothing unless both streams are regular files.
pub fn Sources.count_on_cores<E: Copy>(
  edit self,
  take session: Session,
  tell: concurrent fn(News) fails E,
) -> Session {
  a = @a.input() else return session
  b = @b.input() else return session
  (advanced, positions) = files.count(session, a, b, tell)
  @a.seek(positions.a)
  @b.seek(positions.b)
  @bytes_in_order *= 2
  @in_order_until = positions.a + positions.b + @bytes_in_order
  advanced
}

// One station's stream.
type Source =
  | standard_input(io.Reader)
  | named(io.File, io.Reader)  // A regular file is read only as far as it reached at first.
  | followed(io.File, position: Size)

// How long a wait for more bytes sleeps between looks.
const poll_interval = 10ms

// Only a named regular file can be followed.
fn Source.open(stream: cli.FileOrDash, follows: Bool) -> Source {
  path = stream.path() else return :standard_input(io.stdin())
  file = io.open(path)
  reader = file.reader()
  if follows and reader.size() is not none { :followed(file, 0) } else { :named(file, reader) }
}

fn Source.position(self) -> Int {
  match self {
    :standard_input(reader) | :named(_, reader) => reader.position()
    :followed(_, position) => position
  }
}

// Returns the next piece, or none at the end. A followed file is at its end once it has gained no
// byte for as long as `patience`. The wait fails if this file or the other has shrunk.
fn Source.next(edit self, patience: Duration, other: Source) -> List<u8>? {
  deadline = Clock.monotonic() + patience
  loop {
    // This comes before the read, so that a pause of this process can't make a file seem idle.
    time_left = deadline - Clock.monotonic()
    match edit self {
      :standard_input(reader) | :named(_, reader) => return reader.next()
      :followed(file, position) => if file.next_at(edit position) is some(piece) { return piece }
    }

    @fail_if_shrunk()
    other.fail_if_shrunk()
    if time_left <= 0s or tasks.sleep(min(time_left, poll_interval)) is not :woke { return none }
  }
}

fn Source.fail_if_shrunk(self) {
  if self is :followed(file, position) and file.size() < position { fail file.error(:changed) }
}

// Only a named regular file can be read out of order.
fn Source.input(self) -> Input? {
  match self {
    :standard_input(_) => none
    :named(file, reader) => Input { file, position: reader.position(), size: try reader.size() }
    :followed(file, position) => Input { file, position, size: file.size() }
  }
}

// Goes on from where its Input was read to.
fn Source.seek(edit self, to: Size) {
  match edit self {
    :standard_input(reader) | :named(_, reader) => _ = reader.seek(to)
    :followed(_, position) => position = to
  }
}

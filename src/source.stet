// Reads one station's stream in order.
import cli
import io
import tasks
import ./files { Input }

pub type Source =
  | standard_input(io.Reader)
  | named(io.File, io.Reader)  // A regular file is read only as far as it reached at first.
  | followed(io.File, offset: Size)

// How long a wait for more bytes sleeps between looks.
const poll_interval = 10ms

// Only a named regular file can be followed.
pub fn Source.open(stream: cli.FileOrDash, follows: Bool) -> Source {
  path = stream.path() else return :standard_input(io.stdin())
  file = io.open(path)
  reader = file.reader()
  if follows and reader.size() is not none { :followed(file, 0) } else { :named(file, reader) }
}

pub fn Source.position(self) -> Int {
  match self {
    :standard_input(reader) | :named(_, reader) => reader.position()
    :followed(_, offset) => offset
  }
}

// Returns the next piece, or none at the end. A followed file is at its end once it has gained no
// byte for as long as `patience`. The wait fails if this file or the other has shrunk.
pub fn Source.next(edit self, patience: Duration, other: Source) -> List<u8>? {
  deadline = Clock.monotonic() + patience
  loop {
    // This comes before the read, so that a pause of this process can't make a file seem idle.
    time_left = deadline - Clock.monotonic()
    match edit self {
      :standard_input(reader) | :named(_, reader) => return reader.next()
      :followed(file, offset) => if file.next_at(edit offset) is some(piece) { return piece }
    }

    @fail_if_shrunk()
    other.fail_if_shrunk()
    if time_left <= 0s or tasks.sleep(min(time_left, poll_interval)) is not :woke { return none }
  }
}

fn Source.fail_if_shrunk(self) {
  if self is :followed(file, offset) and file.size() < offset { fail file.error(:changed) }
}

// Only a named regular file can be read out of order.
pub fn Source.input(self) -> Input? {
  match self {
    :standard_input(_) => none
    :named(file, reader) => Input { file, offset: reader.position(), size: try reader.size() }
    :followed(file, offset) => Input { file, offset, size: file.size() }
  }
}

// Goes on from where its Input was read to.
pub fn Source.seek(edit self, to: Size) {
  match edit self {
    :standard_input(reader) | :named(_, reader) => _ = reader.seek(to)
    :followed(_, offset) => offset = to
  }
}

import system { FakeDisk }
import ./feeding { given }
import ./helpers { decode, simulated }
import ./plain
import ./simulator { Settings }
import ./span { Span }
import ./windows { Window }

const settings = Settings {
  duration: Span { picos: 2_000_000_000 },
  losses: 2000,
  loss_length: Span { picos: 20_000_000 },
}

const window = Window { delay: 123_400, width: 1000 }
const a_stream = simulated(settings, :a)
const b_stream = simulated(settings, :b)

fn disk_with_streams() -> FakeDisk {
  var disk = FakeDisk.new()
  disk.files["a"] = a_stream
  disk.files["b"] = b_stream
  disk.files["short"] = b_stream[..b_stream.size / 2]
  disk
}

with Fs, Disk, FileInfo, FileControl = disk_with_streams()

// Counts the middle of the files on all cores, and the rest in order. Returns where the cores got
// to.
fn expect_plain_counts(a_file: io.File, b_file: io.File) -> Positions {
  var started = Session.new(given(window))
  started.feed(:a, a_stream[..4])
  started.feed(:b, b_stream[..4])
  a = Input { file: a_file, position: 4, size: a_stream.size }
  b = Input { file: b_file, position: 4, size: b_stream.size }
  var (session, positions) = count(started, a, b, _ => {}, 2000)

  session.feed(:a, a_stream[positions.a..])
  session.feed(:b, b_stream[positions.b..])
  session.catch_up(_ => {})
  expect session.counts() == plain.counts(decode(a_stream), decode(b_stream), window, 0, 1 << 124)
  positions
}

test "the cores count nearly all of two files" {
  positions = expect_plain_counts(io.open("a"), io.open("b"))
  expect positions.a > a_stream.size - 3000 and positions.b > b_stream.size - 3000
}

test "the cores skip no bytes if a file is shorter than its size was" {
  positions = expect_plain_counts(io.open("a"), io.open("short"))
  expect b_stream.size / 2 - 3000 < positions.b <= b_stream.size / 2
}

test "the counts are the same however the cores take turns, and whichever reads fail" {
  (a_file, b_file) = (io.open("a"), io.open("b"))
  simulate(() => { _ = expect_plain_counts(a_file, b_file) })
}

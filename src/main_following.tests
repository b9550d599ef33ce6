// These tests run the real main on files that are still being written.
import random
import server/scenarios { CommandResult, run_command, start_command, wait, write_file }
import ./commands { with_files }
import ./helpers { any_long_trial, decode, encode, simulated, slipped }
import ./simulator { Settings }
import ./span { Span }

fn unfinished(name: Str, offset: Int) -> Text {
  "tagmatch: {name}: byte {offset}: the stream stops before its end record\n"
}

const nothing_counted = """
  usable time: 0 s
  pairs: 0

  pairs  B0  B1  B2  B3
  A0      0   0   0   0
  A1      0   0   0   0
  A2      0   0   0   0
  A3      0   0   0   0

  station  run  lost  clicks  usable clicks
  A        0 s   0 s       0              0
  B        0 s   0 s       0              0

  """

test "files that stay empty are unfinished" with scenarios {
  with_files([], [], () => {
    given = run_command("count a b --delay 0ps --follow 200ms")
    expect given.exit_code == 1 and given.stdout == nothing_counted
    expect given.stderr == unfinished("a", 0) + unfinished("b", 0)

    searched = run_command("count a b --follow 200ms")
    expect searched.exit_code == 1 and searched.stdout == "" and searched.stderr.contains("stands")
  })
}

test "nothing waits for a damaged file, a missing one or standard input" with scenarios {
  text = "This is not a stream of tags.\n"
  with_files(text, text, () => {
    damaged = start_command("count a b --delay 0ps --follow 60s")
    expect damaged.wait_for_exit(1s) == 1 and damaged.stdout() == nothing_counted
    expect damaged.stderr().contains("begin")

    piped = start_command("count - b --delay 0ps --follow 60s")
    piped.close_input()
    expect piped.wait_for_exit(1s) == 1 and piped.stdout() == nothing_counted
    expect piped.stderr().starts_with(unfinished("-", 0))

    write_file("a", [])
    missing = start_command("count a nowhere --follow 60s")
    expect missing.wait_for_exit(1s) == 2 and missing.stdout() == ""
    expect missing.stderr() == "tagmatch: nowhere: no such file or folder\n"
  })
}

test "--follow has to be above zero" with scenarios {
  with_files([], [], () => {
    result = run_command("count a b --follow {each("0s", "-1ms")}")
    expect result.exit_code == 2 and result.stdout == ""
    expect result.stderr.contains("--follow must be above zero")
  })
}

test "README's example is counted as far as it gets written" with scenarios {
  set_time_limit(120s)

  (a, b) = (simulated(Settings {}, :a), simulated(Settings {}, :b))
  with_files(a[..3_000_000], b[..3_000_000], () => {
    stalled = run_command("count a b --follow 200ms")
    expect stalled.exit_code == 1 and stalled.stdout.contains("\npairs: 370735\n")
    expect stalled.stderr.lines().sorted()
      == (unfinished("a", 2_999_998) + unfinished("b", 2_999_998)).lines()

    counter = start_command("count a b --follow 60s")
    wait(1s)
    write_file("a", a)
    write_file("b", b)
    expect counter.wait_for_exit(10s) == 0 and counter.stderr() == ""
    expect counter.stdout().contains("\npairs: 976798\n")
    expect counter.stdout() == run_command("count a b").stdout
  })
}

// Writes both files a little at a time, with pauses that are shorter than a second.
fn write_slowly(a: [u8], b: [u8], edit rng: random.Rng) {
  var a_size = 0, b_size = 0
  while a_size < a.size or b_size < b.size {
    wait(rng.below(900) * 1ms)
    a_size = min(a_size + rng.between(1, [3, a.size / 3 + 1][rng.below(2)]), a.size)
    b_size = min(b_size + rng.between(1, [3, b.size / 3 + 1][rng.below(2)]), b.size)
    write_file("a", a[..a_size])
    write_file("b", b[..b_size])
  }
}

test "a followed file gives the answer that it gives afterward, however it grew" with scenarios {
  set_time_limit(120s)

  with_files([], [], () => {
    for seed in 0..60 {
      var rng = random.new(seed)
      trial = any_long_trial(edit rng)
      var a = encode(trial.a), b = encode(trial.b)
      if seed % 5 == 3 { a.truncate(rng.below(a.size)) }
      if seed % 5 == 4 { b[rng.below(b.size / 2)] = 0xEE }
      delay = if seed % 2 == 0 { "" } else { "--delay {trial.window.delay}ps" }

      // A changed byte may make a run last for days, which would have too many running totals.
      totals = if seed % 5 == 4 { "" } else { "--every 300ms" }
      command = "count a b {delay} --window {trial.window.width}ps {totals}"

      write_file("a", [])
      write_file("b", [])
      counter = start_command("{command} --follow 1s")
      write_slowly(a, b, edit rng)
      exit_code = counter.wait_for_exit(2s) else panic("it's still waiting")

      // Where a report of damage falls among the warnings depends on the reads, as with a pipe.
      afterward = run_command(command)
      expect exit_code == afterward.exit_code and counter.stdout() == afterward.stdout
      expect counter.stderr().lines().sorted() == afterward.stderr.lines().sorted()
    }
  })
}

const brief = Settings { duration: Span { picos: 1_000_000_000_000 }, pairs: 5000, noise: 5000 }
const a_stream = simulated(brief, :a)
const b_stream = simulated(brief, :b)

test "the delay, running totals and warnings come while the files are unfinished" with scenarios {
  b = encode(slipped(decode(b_stream), 500_000_000_000))
  with_files(a_stream[..a_stream.size - 1], b[..b.size - 1], () => {
    counter = start_command("count a b --every 300ms --follow 60s")
    expect counter.wait_for_exit(1s) is none
    expect counter.stdout().starts_with("delay: ") and counter.stdout().contains("\nat 0.9 s: ")
    expect counter.stderr().starts_with("tagmatch: pairs faded between ")
    counter.signal(:kill)
  })
}

test "a file is given up after the time with no byte, and the other is followed on" with scenarios {
  with_files(a_stream[..4], b_stream[..4], () => {
    counter = start_command("count a b --delay 0ps --follow 2s")
    wait(1900ms)
    write_file("a", a_stream[..5])
    wait(1900ms)
    expect counter.stderr() == ""
    wait(200ms)
    expect counter.stderr() == unfinished("a", 4)

    write_file("a", a_stream)
    write_file("b", b_stream)
    expect counter.wait_for_exit(1s) == 1
    write_file("a", a_stream[..5])
    expect counter.stdout() == run_command("count a b --delay 0ps").stdout
  })
}

test "bytes that follow an end record before the other run ends are damage" with scenarios {
  with_files(a_stream, b_stream[..b_stream.size - 1], () => {
    counter = start_command("count {each("a b", "b a")} --follow 60s")
    wait(1s)
    write_file("a", a_stream + [each(0x80, 0x40)])
    write_file("b", b_stream)
    expect counter.wait_for_exit(1s) == 1
    expect counter.stderr()
      == "tagmatch: a: byte {a_stream.size}: there's more data after the end record\n"
  })
}

test "a file that becomes shorter is a failed read, even if it isn't awaited" with scenarios {
  with_files(a_stream[..1000], b_stream[..each(500, 2000, b_stream.size)], () => {
    counter = start_command("count a b --delay 0ps --follow 60s")
    wait(1s)
    name = each("a", "b")
    write_file(name, a_stream[..100])
    expect counter.wait_for_exit(1s) == 2 and counter.stdout() == ""
    expect counter.stderr().starts_with("tagmatch: {name}: ")
  })
}

test "a file may lose bytes that haven't been read yet" with scenarios {
  unread = List.filled(1 << 20, u8(0))
  b = simulated(Settings { duration: Span { picos: 100_000_000_000 } }, :b)
  with_files(a_stream[..100], b + unread, () => {
    counter = start_command("count a b --delay 0ps --follow 60s")
    wait(1s)
    write_file("b", b)
    write_file("a", a_stream)
    expect counter.wait_for_exit(1s) == 0
    expect counter.stdout() == run_command("count a b --delay 0ps").stdout
  })
}

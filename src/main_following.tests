// These tests run the real main on files that are still being written.
import server/scenarios { run_command, start_command, wait, write_file }
import ./helpers { simulated }
import ./main
import ./simulator { Settings }

fn with_files(a: [u8], b: [u8], scene: fn()) {
  scenarios.run(main.main, autostart: false, files: [("a", a), ("b", b)], scene)
}

fn unfinished(name: Str, offset: Int) -> Text {
  "tagmatch: {name}: byte {offset}: the stream stops before its end record\n"
}

const nothing_counted = """
  usable time: 0 s
  pairs: 0

  pairs  B0  B1  B2  B3
  A0      0   0   0   0
  A1      0   0   0   0
  A2      0   0   0   0
  A3      0   0   0   0

  station  run  lost  clicks  usable clicks
  A        0 s   0 s       0              0
  B        0 s   0 s       0              0

  """

test "files that stay empty are unfinished" with scenarios {
  with_files([], [], () => {
    given = run_command("count a b --delay 0ps --follow 200ms")
    expect given.exit_code == 1 and given.stdout == nothing_counted
    expect given.stderr == unfinished("a", 0) + unfinished("b", 0)

    searched = run_command("count a b --follow 200ms")
    expect searched.exit_code == 1 and searched.stdout == "" and searched.stderr.contains("stands")
  })
}

test "nothing waits for a damaged file, a missing one or standard input" with scenarios {
  text = "This is not a stream of tags.\n"
  with_files(text, text, () => {
    damaged = start_command("count a b --delay 0ps --follow 60s")
    expect damaged.wait_for_exit(1s) == 1 and damaged.stdout() == nothing_counted
    expect damaged.stderr().contains("begin")

    piped = start_command("count - b --delay 0ps --follow 60s")
    piped.close_input()
    expect piped.wait_for_exit(1s) == 1 and piped.stdout() == nothing_counted
    expect piped.stderr().starts_with(unfinished("-", 0))

    write_file("a", [])
    missing = start_command("count a nowhere --follow 60s")
    expect missing.wait_for_exit(1s) == 2 and missing.stdout() == ""
    expect missing.stderr() == "tagmatch: nowhere: no such file or folder\n"
  })
}

test "--follow has to be above zero" with scenarios {
  with_files([], [], () => {
    result = run_command("count a b --follow {each("0s", "-1ms")}")
    expect result.exit_code == 2 and result.stdout == ""
    expect result.stderr.contains("--follow must be above zero")
  })
}

test "README's example is counted as far as it gets written" with scenarios {
  set_time_limit(120s)

  (a, b) = (simulated(Settings {}, :a), simulated(Settings {}, :b))
  with_files(a[..3_000_000], b[..3_000_000], () => {
    stalled = run_command("count a b --follow 200ms")
    expect stalled.exit_code == 1 and stalled.stdout.contains("\npairs: 370735\n")
    expect stalled.stderr.lines().sorted()
      == (unfinished("a", 2_999_998) + unfinished("b", 2_999_998)).lines()

    counter = start_command("count a b --follow 60s")
    wait(1s)
    write_file("a", a)
    write_file("b", b)
    expect counter.wait_for_exit(10s) == 0 and counter.stderr() == ""
    expect counter.stdout().contains("\npairs: 976798\n")
    expect counter.stdout() == run_command("count a b").stdout
  })
}

// These tests run the real main on stations whose detectors have offsets.
import server/scenarios { run_command }
import ./commands { count, with_files, with_run }
import ./helpers { simulated, stream }
import ./simulator { Settings }
import ./span { Span }

// B2 is 1.5 ns late.
fn with_long_cable(scene: fn()) {
  a = stream([(10_000, :click(0)), (50_000, :click(1)), (100_000, :end)])
  b = stream([(11_500, :click(2)), (50_000, :click(3)), (100_000, :end)])
  with_files(a, b, scene)
}

test "an offset brings just its own detector's clicks into the window, or out" with scenarios {
  (options, a0_b2, a1_b3) = each(
    ("", 0, 1),
    ("--offset A0=0ps,B2=0ps", 0, 1),
    ("--offset B2=1.5ns", 1, 1),
    ("--offset A0=-1.5ns", 1, 1),
    ("--offset B2=500ps", 1, 1),
    ("--offset B2=499ps", 0, 1),
    ("--offset B2=1.5ns,A1=1001ps", 1, 0),
    ("--offset B2=1.5ns --offset A1=1001ps", 1, 0),
  )
  with_long_cable(() => {
    expect count("--delay 0ps {options}") == [
      "usable time: 0.0000001 s",
      "pairs: {a0_b2 + a1_b3}",
      "",
      "pairs B0 B1 B2 B3",
      "A0 0 0 {a0_b2} 0",
      "A1 0 0 0 {a1_b3}",
      "A2 0 0 0 0",
      "A3 0 0 0 0",
      "",
      "station run lost clicks usable clicks",
      "A 0.0000001 s 0 s 2 2",
      "B 0.0000001 s 0 s 2 2",
    ]
  })
}

test "running totals go by the new times" with scenarios {
  with_long_cable(() => {
    expect count("--delay 0ps --offset B2=1.5ns --every 11ns")[0]
      == "at 0.000000011 s: 1 pairs in 0.000000011 s usable"
  })
}

test "an offset is subtracted before the drift is corrected" with scenarios {
  a = stream([(10_000_000, :click(0)), (20_000_000, :end)])
  b = stream([(11_001_000, :click(1)), (20_002_000, :end)])
  with_files(a, b, () => {
    expect count("--offset B1=1us --drift 100ppm --delay 0ps --window 0ps")[..2]
      == ["usable time: 0.00002 s", "pairs: 1"]
  })
}

test "the delay is found from the new times" with scenarios {
  settings = Settings { pairs: 20_000, noise: 30_000, losses: 0 }
  with_run(settings, () => {
    (before, after) = (count(""), count("--offset B0=5ns,B1=5ns,B2=5ns,B3=5ns"))
    expect before[0].starts_with("delay: 123.398ns ") and before[2] == "pairs: 19938"
    expect after[0].starts_with("delay: 118.398ns ") and after[2] == "pairs: 19938"
  })
}

test "README's offsets bring back the pairs of late cables" with scenarios {
  set_time_limit(120s)

  late = Settings { delay: Span { picos: 124_900 } }
  with_files(simulated(Settings {}, :a), simulated(late, :b), () => {
    expect count("--delay 123.4ns")[1] == "pairs: 7771"
    expect count("--delay 123.4ns --offset B0=1.5ns,B1=1.5ns,B2=1.5ns,B3=1.5ns")[1]
      == "pairs: 982898"
  })
}

test "of two clicks that come to share a time, the one that was sent first is first"
    with scenarios {
  a = stream([(100, :click(0)), (200, :end)])
  b = stream([(100, :click(3)), (105, :click(1)), (200, :end)])
  with_files(a, b, () => {
    expect count("--delay 0ps --offset B1=5ps").has("A0 0 0 0 1")
    expect count("--delay 0ps --offset B1=6ps").has("A0 0 1 0 0")
  })
}

test "a click is usable if it's moved to a usable time, and its station's totals stay"
    with scenarios {
  (time, usable) =
    each((-1, 0), (0, 1), (199, 1), (200, 0), (299, 0), (300, 1), (999, 1), (1000, 0), (1001, 0))
  b = stream([(100, :click(1)), (200, :loss), (300, :resume), (1000, :end)])
  with_files(stream([(2000, :end)]), b, () => {
    expect count("--delay 0ps --offset B1={100 - time}ps {each("", "--drift 0ppb")}").last()
      == "B 0.000000001 s 0.0000000001 s 1 {usable}"
  })
}

test "a rate above zero rounds a time of -1 ps up into the run" with scenarios {
  a = stream([(0, :click(0)), (200, :end)])
  b = stream([(0, :click(0)), (5, :click(1)), (200, :end)])
  with_files(a, b, () => {
    expect count("--delay 0ps --offset B1=6ps --drift 0.000001ppb").has("A0 0 1 0 0")
    expect count("--delay 0ps --offset B1=6ps --drift 0ppb").has("A0 1 0 0 0")
    expect count("--delay 0ps --offset B1=7ps --drift 100ppm").has("A0 1 0 0 0")
  })
}

test "empty files are unfinished, and nothing is counted" with scenarios {
  with_files([], [], () => {
    given = run_command("count a b --offset B3=1us,A0=-1us --delay 0ps")
    expect given.exit_code == 1 and given.stderr.contains("stops")
    expect given.stdout.starts_with("usable time: 0 s\npairs: 0\n")
    expect given == run_command("count a b --delay 0ps")

    auto = run_command("count a b --offset A1=0ps,B1=1.5ns --drift auto")
    expect auto.exit_code == 1 and auto.stdout == "" and auto.stderr.contains("stands")
  })
}

test "a refusal names the option" with scenarios {
  list = each(
    "",
    "B2=1000001ps",
    "A0=-1.000001us",
    "A4=1ns",
    "B2=1ns,A0=0ps,B2=1ns",
    "B2=1ns --offset B2=1ns",
    "B2=1ns,",
    "B2=0.5ps",
  )
  with_files([], [], () => {
    result = run_command("count a b --offset={list}")
    expect result.exit_code == 2 and result.stdout == ""
    expect result.stderr.lines()[0].contains("--offset ")
  })
}

// These tests run the real main on stations whose clocks differ by a known rate.
import server/scenarios { CommandResult, run_command }
import ./commands { count, with_files, with_run }
import ./drift { Drift, ppm }
import ./helpers { stream }
import ./simulator { Settings }
import ./wire { Time }

test "a known rate gives the pairs that true clocks do, and B's totals stay its own"
    with scenarios {
  set_time_limit(120s)

  (rate, totals) = each((5, "B 1.000005 s 0.013000065 s "), (-5, "B 0.999995 s 0.012999935 s "))
  settings = Settings { drift: Drift { parts: rate * ppm } }
  with_run(settings, () => {
    lines = count("--drift {rate}ppm --delay 123.4ns")
    expect lines[..2] == ["usable time: 0.9769998766 s", "pairs: 976797"]
    expect lines[lines.size - 1].starts_with(totals)
  })
}

test "the delay is found from the corrected times" with scenarios {
  set_time_limit(120s)

  expected = """
    delay: 123.401ns (peak 2083, runner-up 18)
    usable time: 0.976999876599 s
    pairs: 976798

    pairs      B0      B1      B2      B3
    A0     122669     233   60952   61064
    A1        263  121908   60910   61015
    A2      60995   60935  121764     247
    A3      61092   61234     258  121259

    station         run           lost   clicks  usable clicks
    A               1 s         0.01 s  1979033        1953134
    B        1.000005 s  0.013000065 s  1972117        1952029

    """
  settings = Settings { drift: Drift { parts: 5 * ppm } }
  with_run(settings, () => {
    expect run_command("count a b --drift 5ppm") == CommandResult { stdout: expected }
  })
}

test "clicks keep their order where two times become one" with scenarios {
  a = stream([(10_000, :click(0)), (20_000, :end)])
  b = stream([(10_000, :click(3)), (10_001, :click(1)), (20_002, :end)])
  with_files(a, b, () => {
    lines = count("--drift 100ppm --delay 0ps --window 0ps")
    expect lines[..2] == ["usable time: 0.00000002 s", "pairs: 1"]
    expect lines.has("A0 0 0 0 1") and lines.has("B 0.000000020002 s 0 s 2 2")
  })
}

test "a loss that would shrink to nothing lasts 1 ps" with scenarios {
  a = stream([(9990, :click(0)), (20_000, :end)])
  b = stream([(10_000, :loss), (10_001, :resume), (10_011, :click(0)), (20_002, :end)])
  with_files(a, b, () => {
    expect count("--drift 100ppm --delay 0ps")[..2] == ["usable time: 0.000000019999 s", "pairs: 0"]
  })
}

test "the smallest rate is exact after thirty years" with scenarios {
  late: Time = 1_000_000_000_000_000_000_000
  a = stream([(late, :click(0)), (late + 10_000_000, :end)])
  b = stream([(late + 1_000_000, :click(0)), (late + 10_000_000, :end)])
  with_files(a, b, () => {
    expect count("--drift 0.000001ppb --delay 0ps --window 0ps")[..2]
      == ["usable time: 1000000000.000009 s", "pairs: 1"]
  })
}

test "empty files are unfinished, and nothing is counted" with scenarios {
  with_files([], [], () => {
    result = run_command("count a b --drift -100ppm --delay 0ps")
    expect result.exit_code == 1 and result.stderr.contains("stops")
    expect result == run_command("count a b --delay 0ps")
  })
}

test "a refusal names the option" with scenarios {
  (options, name) = each(
    ("--drift 100.000000001ppm", "--drift "),
    ("--drift 0.0000005ppb", "--drift "),
    ("--drift auto --delay 123.4ns", "--delay"),
    ("--drift 5ppm --drift-range 1ppm", "--drift-range"),
    ("--drift-range 1ppm", "--drift-range"),
    ("--drift auto --drift-range -1ppb", "--drift-range"),
    ("--drift auto --drift-range auto", "--drift-range"),
  )
  with_files([], [], () => {
    result = run_command("count a b {options}")
    expect result.exit_code == 2 and result.stdout == "" and result.stderr.lines()[0].contains(name)
  })
}

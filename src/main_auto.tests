// These tests run the real main with --drift auto.
import server/scenarios { run_command }
import ./commands { count_at_least, with_files, with_run }
import ./drift { Drift, ppb, ppm }
import ./helpers { decode, dimmed, encode, second, simulated, with_loss }
import ./simulator { PerSecond, Settings }
import ./span { Span }
import ./wire { Side }

fn count_auto(least_pairs: Int, options: Str = "") -> List<Text> {
  count_at_least(least_pairs, "--drift auto {options}")
}

fn rate_in(line: Str) -> Int {
  Drift.read(line.cut_last(' ').1 else "")?.parts else panic("expected a rate")
}

test "a steady rate is found" with scenarios {
  set_time_limit(120s)

  rate = each(5 * ppm, -9 * ppm, 10 * ppb, 0)
  with_run(Settings { drift: Drift { parts: rate } }, () => {
    lines = count_auto(975_000)
    expect lines[0].starts_with("delay: 123.") and lines[1].starts_with("drift: ")
    expect (rate_in(lines[1]) - rate).abs() <= 50 * ppb
  })
}

const modest = Settings { pairs: 20_000, noise: 30_000 }

test "a wandering rate is followed" with scenarios {
  set_time_limit(120s)

  settings = Settings {
    ..modest,
    duration: Span { picos: 60 * second },
    drift: Drift { parts: 2 * ppm },
    drift_to: Drift { parts: 2060 * ppb },
  }

  with_run(settings, () => {
    line = count_auto(1_170_000, "--every 10s")[6]
    expect line.starts_with("at 50 s: ") and (rate_in(line) - 2050 * ppb).abs() <= 2 * ppb
  })
}

test "the rate is held through long losses" with scenarios {
  set_time_limit(120s)

  settings = Settings {
    ..modest,
    duration: Span { picos: 20 * second },
    losses: 1,
    loss_length: Span { picos: 7 * second / 10 },
    drift: Drift { parts: -3 * ppm },
  }

  with_run(settings, () => { _ = count_auto(105_000) })
}

test "a weak link is found and followed" with scenarios {
  set_time_limit(120s)

  settings = Settings {
    duration: Span { picos: 4 * second },
    pairs: 1000,
    drift: Drift { parts: 40 * ppb },
  }

  with_run(settings, () => { _ = count_auto(11_700, "--drift-range 100ppb") })
}

test "empty files have no delay" with scenarios {
  with_files([], [], () => {
    result = run_command("count a b --drift auto --drift-range 0.000001ppb")
    expect result.exit_code == 1 and result.stdout == "" and result.stderr.contains("stands")
  })
}

test "a rate that's out of range gets advice that cures it" with scenarios {
  set_time_limit(120s)

  with_run(Settings { drift: Drift { parts: 12 * ppm } }, () => {
    refused = run_command("count a b --drift auto")
    expect refused.exit_code == 3 and refused.stdout == ""
    expect refused.stderr.contains("--drift-range") and not refused.stderr.contains("--delay")
    _ = count_auto(976_798 * 99 / 100, "--drift-range 20ppm")
  })
}

test "a bright link with many losses keeps its pairs" with scenarios {
  set_time_limit(120s)

  with_run(Settings { seed: 90, losses: 1000, duration: Span { picos: 10 * second } }, () => {
    lines = count_auto(2_474_215 * 99 / 100)
    expect lines[0].starts_with("delay: 123.") and rate_in(lines[1]).abs() <= 50 * ppb
  })
}

test "so do shorter runs of it" with scenarios {
  set_time_limit(120s)

  // These are the pairs without --drift.
  (seed, pairs) = each(
    (109, 257_121),
    (365, 235_099),
    (406, 249_302),
    (453, 239_532),
    (485, 244_947),
    (724, 242_468),
    (799, 250_057),
  )
  with_run(Settings { seed, losses: 1000 }, () => { _ = count_auto(pairs * 95 / 100) })
}

test "a long loss just after the first pairs costs no others" with scenarios {
  set_time_limit(120s)

  settings = Settings { losses: 0 }
  a = with_loss(decode(simulated(settings, :a)), 50_000_000, 18_000_000_000)
  with_files(encode(a), simulated(settings, :b), () => { _ = count_auto(982_121 * 95 / 100) })
}

fn with_brightened_run(settings: Settings, early_pairs: PerSecond, time: Int, scene: fn()) {
  streams = Side.all.map(side => encode(dimmed(settings, side, early_pairs, 0, time)))
  with_files(streams[0], streams[1], scene)
}

test "the pairs of a late source are counted, even from long before it's found" with scenarios {
  set_time_limit(120s)

  settings = Settings {
    pairs: 1000,
    noise: 20_000,
    losses: 0,
    duration: Span { picos: 20 * second },
    delay: Span { picos: 3_000_000_000 },
    drift: Drift { parts: 30 * ppb },
  }

  with_brightened_run(settings, 0, 2 * second, () => {
    _ = count_auto(17_895 * 99 / 100, "--range 5ms --bin 1ns")
  })
}

test "a weak link that gets brighter keeps its earlier pairs" with scenarios {
  set_time_limit(120s)

  settings = Settings {
    pairs: 1000,
    noise: 30_000,
    losses: 0,
    duration: Span { picos: 21 * second },
    drift: Drift { parts: 5 * ppm },
  }

  with_brightened_run(settings, 10, 20 * second, () => { _ = count_auto(1245 * 99 / 100) })
}

// The last two tests hold the search and the pilot to their exact answers, so that tidying them
// can't change a digit unnoticed. A change that's meant to find other rates has to update them.

test "a late source on a wandering clock has just this delay and skipped time" with scenarios {
  set_time_limit(120s)

  expected = """
    delay: 2.99983371ms (peak 69, runner-up 6)
    drift: 48.246962ppb
    skipped while searching: 17.018382963075 s
    usable time: 2.978617036937 s
    pairs: 3031

    """
  settings = Settings {
    pairs: 1000,
    noise: 20_000,
    losses: 0,
    duration: Span { picos: 20 * second },
    delay: Span { picos: 3_000_000_000 },
    drift: Drift { parts: 30 * ppb },
    drift_to: Drift { parts: 50 * ppb },
  }

  with_brightened_run(settings, 0, 2 * second, () => {
    result = run_command("count a b --range 5ms --bin 1ns --drift auto")
    expect result.exit_code == 0 and result.stdout.starts_with(expected)
    expect result.stderr == "tagmatch: no delay stands out yet, so time is being skipped\n"
  })
}

test "a wandering clock with offsets has just these rates and totals" with scenarios {
  settings = Settings {
    ..modest,
    duration: Span { picos: 2 * second },
    drift: Drift { parts: -3 * ppm },
    drift_to: Drift { parts: -2900 * ppb },
  }

  with_run(settings, () => {
    expect count_auto(39_123, "--every 1s --offset A1=100ps,B2=-100ps")[..6] == [
      "delay: 123.454ns (peak 456, runner-up 2)",
      "drift: -2.99914655ppm",
      "at 1 s: 19623 pairs in 0.983999999995 s usable, drift -2.948343834ppm",
      "at 2 s: 39123 pairs in 1.955802603829 s usable, drift -2.90091609ppm",
      "usable time: 1.955802603829 s",
      "pairs: 39123",
    ]
  })
}

// These tests run the real main on runs whose pairs may fade.
import random
import server/scenarios { run_command, write_file }
import ./commands { with_files }
import ./helpers { any_long_trial, decode, encode, second, simulated, slipped }
import ./plain
import ./simulator { Settings }
import ./span { Span, seconds }
import ./wire { Event }

fn warning(from: Str, until: Str) -> Text {
  "tagmatch: pairs faded between {from} and {until}: "
    + "a clock may have drifted or slipped, or the source is off\n"
}

fn expect_count(a: [u8], b: [u8], pairs: Int, stderr: Str) {
  with_files(a, b, () => {
    result = run_command("count a b --delay 123.4ns")
    expect result.exit_code == 0 and result.stdout.contains("\npairs: {pairs}\n")
    expect result.stderr == stderr
  })
}

test "a clock that slips or drifts gets a warning" with scenarios {
  set_time_limit(120s)

  (a, b) = (simulated(Settings {}, :a), simulated(Settings {}, :b))
  match each(0..3) {
    0 => expect_count(a, b, 976_797, "")
    1 => expect_count(a, encode(slipped(decode(b), second / 2)), 495_518, warning("0.6 s", "0.8 s"))
    else => {
      fast = decode(b).map(event => Event { ..event, time: event.time + event.time / 100_000_000 })
      expect_count(a, encode(fast), 106_255, warning("0.1 s", "0.2 s"))
    }
  }
}

test "a weak source gets a warning only if a clock slips" with scenarios {
  set_time_limit(120s)

  settings = Settings { duration: Span { picos: 100 * second }, pairs: 100, noise: 100 }
  (a, b) = (simulated(settings, :a), simulated(settings, :b))
  if each(false, true) {
    expect_count(a, encode(slipped(decode(b), 50 * second)), 4988, warning("50.5 s", "51.7 s"))
  } else {
    expect_count(a, b, 9925, "")
  }
}

test "pairs that come by chance don't hide a slip" with scenarios {
  set_time_limit(120s)

  settings = Settings { duration: Span { picos: 4 * second }, pairs: 1000, noise: 1_000_000 }
  (a, b) = (simulated(settings, :a), simulated(settings, :b))
  if each(false, true) {
    expect_count(a, encode(slipped(decode(b), 2 * second)), 9912, warning("2.2 s", "2.5 s"))
  } else {
    expect_count(a, b, 11_890, "")
  }
}

test "long losses get no warning" with scenarios {
  set_time_limit(120s)

  settings = Settings {
    duration: Span { picos: 20 * second },
    pairs: 20_000,
    noise: 30_000,
    losses: 1,
    loss_length: Span { picos: 700_000_000_000 },
  }

  expect_count(simulated(settings, :a), simulated(settings, :b), 106_362, "")
}

test "generated runs get just the warning that the plain rule gives" with scenarios {
  set_time_limit(120s)

  with_files([], [], () => {
    var wrong_seeds = List<Int>(), warnings = 0
    for seed in 0..200 {
      var rng = random.new(seed)
      trial = any_long_trial(edit rng)
      write_file("a", encode(trial.a))
      write_file("b", encode(trial.b))
      options = "--delay {trial.window.delay}ps --window {trial.window.width}ps"
      result = run_command("count a b {options} {["", "--every 70ms"][seed % 2]}")
      expected = plain.faded_block(trial.a, trial.b, trial.window, 0)
        .map(((from, until)) => warning(seconds(from), seconds(until)))
      if result.exit_code != 0 or result.stderr != (expected else "") { wrong_seeds.push(seed) }
      if expected is not none { warnings += 1 }
    }

    expect 50 < warnings < 150
    expect wrong_seeds == []
  })
}

// This doesn't look at the rule. It asks for what a user needs of it.
test "a strong source gets a warning soon after a slip, and never without one" with scenarios {
  set_time_limit(120s)

  with_files([], [], () => {
    for seed in 0..12 {
      var rng = random.new(seed)
      settings = Settings {
        seed,
        duration: Span { picos: 2 * second },
        pairs: rng.between(2000, 20_000),
        noise: rng.below(20_000),
        delay: Span { picos: rng.between(-900_000, 900_000) },
      }

      b = simulated(settings, :b)
      slip = rng.between(second, 3 * second / 2)
      write_file("a", simulated(settings, :a))
      write_file("steady", b)
      write_file("slipped", encode(slipped(decode(b), slip)))
      expect run_command("count a steady").stderr == ""

      message = run_command("count a slipped").stderr
      expect message.starts_with("tagmatch: pairs faded between ") and message.lines().size == 1
      until = message.words().get(7)?.to_float() else panic("expected the block's end")
      expect 0.0 < until - F64(slip) / F64(second) <= 0.4
    }
  })
}

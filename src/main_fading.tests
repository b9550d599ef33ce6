// These tests run the real main on runs whose pairs may fade.
import server/scenarios { CommandResult, run_command }
import ./helpers { decode, encode, simulated, slipped }
import ./main
import ./simulator { Settings }
import ./span { Span }
import ./wire { Event }

const second = 1_000_000_000_000

fn warning(from: Str, until: Str) -> Text {
  "tagmatch: pairs faded between {from} and {until}: "
    + "a clock may have drifted or slipped, or the source is off\n"
}

fn expect_count(a: [u8], b: [u8], pairs: Int, stderr: Str) {
  scenarios.run(main.main, autostart: false, files: [("a", a), ("b", b)], () => {
    result = run_command("count a b --delay 123.4ns")
    expect result.exit_code == 0 and result.stdout.contains("\npairs: {pairs}\n")
    expect result.stderr == stderr
  })
}

test "a clock that slips or drifts gets a warning" with scenarios {
  set_time_limit(120s)

  (a, b) = (simulated(Settings {}, :a), simulated(Settings {}, :b))
  match each(0..3) {
    0 => expect_count(a, b, 976_797, "")
    1 => expect_count(a, encode(slipped(decode(b), second / 2)), 495_518, warning("0.6 s", "0.8 s"))
    else => {
      fast = decode(b).map(event => Event { ..event, time: event.time + event.time / 100_000_000 })
      expect_count(a, encode(fast), 106_255, warning("0.1 s", "0.2 s"))
    }
  }
}

test "a weak source gets a warning only if a clock slips" with scenarios {
  set_time_limit(120s)

  settings = Settings { duration: Span { picos: 100 * second }, pairs: 100, noise: 100 }
  (a, b) = (simulated(settings, :a), simulated(settings, :b))
  if each(false, true) {
    expect_count(a, encode(slipped(decode(b), 50 * second)), 4988, warning("50.5 s", "51.7 s"))
  } else {
    expect_count(a, b, 9925, "")
  }
}

test "pairs that come by chance don't hide a slip" with scenarios {
  set_time_limit(120s)

  settings = Settings { duration: Span { picos: 4 * second }, pairs: 1000, noise: 1_000_000 }
  (a, b) = (simulated(settings, :a), simulated(settings, :b))
  if each(false, true) {
    expect_count(a, encode(slipped(decode(b), 2 * second)), 9912, warning("2.2 s", "2.5 s"))
  } else {
    expect_count(a, b, 11_890, "")
  }
}

test "long losses get no warning" with scenarios {
  set_time_limit(120s)

  settings = Settings {
    duration: Span { picos: 20 * second },
    pairs: 20_000,
    noise: 30_000,
    losses: 1,
    loss_length: Span { picos: 700_000_000_000 },
  }

  expect_count(simulated(settings, :a), simulated(settings, :b), 106_362, "")
}

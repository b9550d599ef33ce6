// These tests run the real main on stations whose cables differ, with no --offset to allow for it.
import server/scenarios
import ./commands { count_at_least, with_files }
import ./helpers { decode, encode, simulated, with_cables }
import ./offsets { Offset }
import ./simulator { Settings }
import ./span { Span }
import ./wire { Event }

const modest = Settings { pairs: 20_000, noise: 30_000, losses: 0 }

fn expect_pairs(a: [u8], b: [u8], options: Str, least: Int) {
  with_files(a, b, () => { _ = count_at_least(least, options) })
}

test "bins that hide two peaks give a delay at one of them, or at both" with scenarios {
  (options, least) = each(
    ("--bin 1ns", 9800),
    ("--bin 2ns", 9800),
    ("--bin 10ns", 9800),
    ("--bin 1ns --window 4ns", 19_900),
  )
  b = with_cables(decode(simulated(modest, :b)), [0, 0, 5000, 5000])
  expect_pairs(simulated(modest, :a), encode(b), options, least)
}

test "--drift auto keeps the one of two equal peaks that wide bins give, or both" with scenarios {
  (options, least) =
    each(("--bin 1ns", 9800), ("--bin 10ns", 9800), ("--bin 1ns --window 4ns", 19_900))
  b = with_cables(decode(simulated(modest, :b)), [0, 0, 5000, 5000])
  expect_pairs(simulated(modest, :a), encode(b), "{options} --drift auto", least)
}

test "--drift auto keeps the higher of two peaks" with scenarios {
  set_time_limit(120s)

  (late, pairs) = each((5000, 99_792), (1500, 99_789))
  settings = Settings { ..modest, duration: Span { picos: 10_000_000_000_000 } }
  var b = List<Event>(), late_clicks = 0
  for event in decode(simulated(settings, :b)) {
    is_late = event.kind is :click(2 | 3)
    late_clicks += Int(is_late)
    if not is_late or late_clicks % 5 != 0 { b.push(event) }
  }

  b = with_cables(b, [0, 0, Offset(late), Offset(late)])
  expect_pairs(simulated(settings, :a), encode(b), "--drift auto", pairs * 99 / 100)
}

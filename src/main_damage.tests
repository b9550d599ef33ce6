// These tests run the real main on streams that are damaged just after a long rollover.
import server/scenarios { run_command, start_command, wait, write_file }
import ./commands { with_files }
import ./helpers { simulated, stream }
import ./simulator { Settings }

test "a dropped byte that makes a long rollover cuts the run off there" with scenarios {
  set_time_limit(120s)

  var a = simulated(Settings {}, :a)
  _ = a.remove(4_000_043)
  with_files(a[..4_000_046], simulated(Settings {}, :b), () => {
    expected = run_command("count a b --every 10ms").stdout
    expect expected.lines().count(line => line.starts_with("at ")) == 99
    expect expected.contains("usable time: 0.495410036076 s\npairs: 496117\n")
    expect expected.contains("\nA        0.505410036076 s ")

    write_file("a", a)
    expect run_command("count a b").stdout.contains("usable time: 0.495410036076 s\n")
    for name in ["a", "-"] {
      result = run_command("count {name} b --every 10ms", input: a)
      expect result.exit_code == 1 and result.stdout == expected
      expect result.stderr.starts_with("tagmatch: {name}: byte 4000056: ")
      expect result.stderr.lines().size == 1
    }

    write_file("a", [])
    counter = start_command("count a b --every 10ms --follow 60s")
    for size in 4_000_040..4_000_070 by 3 {
      write_file("a", a[..size])
      wait(1s)
    }

    expect counter.wait_for_exit(1s) == 1 and counter.stdout() == expected
  })
}

const two_clicks = stream([(10_000, :click(0)), (20_000, :click(0))])
const short_b = stream([(10_000, :click(0)), (100_000, :end)])

// One record of this many rollovers.
fn long_rollover(count: Int) -> List<u8> { [u8(0x90)].list() + u32(count - 1).be_bytes() }

test "the cut takes over an hour of rollovers, and a bad record within 64 bytes" with scenarios {
  (rollovers, good_bytes, bad_bytes, usable_time) = each(
    (13_411_046, 59, 1, "0.00000002"),
    (13_411_046, 60, 1, "0.0000001"),
    (13_411_045, 59, 1, "0.0000001"),
    (13_411_046, 59, 0, "0.0000001"),
  )
  a = two_clicks
    + long_rollover(rollovers)
    + [u8(0x80)].repeat(good_bytes)
    + [u8(0xA0)].repeat(bad_bytes)
  with_files(a, short_b, () => {
    result = run_command("count a b --delay 0ps")
    expect result.exit_code == 1 and result.stderr == run_command("dump a").stderr
    expect result.stdout.starts_with("usable time: {usable_time} s\npairs: 1\n")
  })
}

test "of two long rollovers, the cut is before the first that's near the damage" with scenarios {
  (good_bytes, run) = each(
    (54, "0.00000002"),
    (55, "3600.000248446976"),
    (59, "3600.000248446976"),
    (60, "7200.016603021312"),
  )
  a = two_clicks + long_rollover(13_411_046).repeat(2) + [u8(0x80)].repeat(good_bytes) + [0xA0]
  with_files(a, short_b, () => {
    result = run_command("count a b --delay 0ps")
    expect result.exit_code == 1 and result.stdout.contains("\npairs: 1\n")
    expect result.stdout.lines().any(line => line.words().list().starts_with(["A", run, "s"]))
  })
}

const ends_after_an_hour = two_clicks + long_rollover(13_411_046) + [0x20, 0, 0, 0]

test "a followed file's end stays in doubt until the other run ends, and no longer" with scenarios {
  extra = each([u8(0x80)].list(), [u8(0x40)].list(), List<u8>())
  with_files(ends_after_an_hour, short_b[..short_b.size - 1], () => {
    counter = start_command("count {each("a b", "b a")} --delay 0ps --follow 60s")
    wait(1s)
    write_file("a", ends_after_an_hour + extra)
    write_file("b", short_b)
    (exit_code, usable_time) = if extra.is_empty() { (0, "0.0000001") } else { (1, "0.00000002") }
    expect counter.wait_for_exit(1s) == exit_code
    expect counter.stdout().starts_with("usable time: {usable_time} s\n")
  })
}

test "a file that isn't a stream has no running totals" with scenarios {
  with_files("not a stream", [], () => {
    result = run_command("count a b --delay 0ps --every 10ms")
    expect result.exit_code == 1 and result.stderr.contains("begin")
    expect result.stdout.starts_with("usable time: 0 s\npairs: 0\n")
    expect result.stdout == run_command("count b b --delay 0ps").stdout
  })
}

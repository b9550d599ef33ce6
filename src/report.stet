// What the count command prints.
import unicode
import ./drift { Drift, Parts }
import ./fading { Fade }
import ./histogram { Peak }
import ./matcher { Counts }
import ./span { Span, seconds }
import ./track { Track }
import ./wire { Time }

pub fn delay_found(peak: Peak, start: Time, rate: Parts? = none) -> Text {
  delay = Span { picos: peak.delay }
  var lines = "delay: {delay} (peak {peak.height}, runner-up {peak.runner_up})\n"
  if rate is some(parts) { lines.add("drift: {Drift { parts }}\n") }
  if start == 0 { lines } else { "{lines}skipped while searching: {seconds(start)}\n" }
}

// The advice names only the options that can be given along with the user's.
pub fn no_delay(range: Span, is_auto: Bool) -> Text {
  advice = if is_auto {
    "Try a wider --range or --drift-range, another --bin, or --offset"
  } else {
    "Try a wider --range, another --bin, --offset, --drift or --delay"
  }

  "no delay within {range} of zero stands out. {advice}"
}

pub fn progress(time: i128, counts: Counts, rate: Parts?) -> Text {
  ending = if rate is some(parts) { ", drift {Drift { parts }}" } else { "" }
  "at {seconds(time)}: {counts.pair_count()} pairs in {seconds(counts.usable_time)} usable{ending}\n"
}

pub fn faded(fade: Fade) -> Text {
  "pairs faded between {seconds(fade.from)} and {seconds(fade.until)}: "
    + "a clock may have drifted or slipped, or the source is off"
}

pub fn summary(counts: Counts, a: Track, b: Track) -> Text {
  stations: List<List<Text>> = [
    ["station", "run", "lost", "clicks", "usable clicks"],
    station_row("A", a, counts.usable_a_clicks),
    station_row("B", b, counts.usable_b_clicks),
  ]

  "usable time: {seconds(counts.usable_time)}\npairs: {counts.pair_count()}\n\n"
    + "{pair_table(counts)}\n"
    + unicode.format_table(stations, [:left, :right, :right, :right, :right])
}

fn pair_table(counts: Counts) -> Text {
  var rows: List<List<Text>> = [["pairs", "B0", "B1", "B2", "B3"]]
  for a, row in counts.pairs { rows.push(["A{a}"] + row.map(count => "{count}")) }
  unicode.format_table(rows, [:left, :right, :right, :right, :right])
}

fn station_row(name: Str, track: Track, usable_clicks: Int) -> List<Text> {
  [
    name,
    seconds(track.known_until),
    seconds(track.lost_time),
    "{track.click_count}",
    "{usable_clicks}",
  ]
}

// If the clocks drift, the lags of the pairs lie along a sloping line, against B's raw time, and
// the rest are scattered. This finds the lags near such a line, and where they're thickest.
import ./drift { Parts, max_parts, whole }
import ./lags { Lags, Sample }
import ./span { Picos }

// It has this lag at a raw time of B's.
pub data Line { at: i128, lag: F64, slope: F64 }

pub fn Line.lag_at(self, time: i128) -> F64 { @lag + @slope * F64(time - @at) }

pub fn slope_of(rate: Int) -> F64 { F64(rate) / F64(whole + rate) }

// The nearest rate that there is.
pub fn rate_of(slope: F64) -> Parts {
  (slope / (1.0 - slope) * F64(whole)).round().to_int_clamped(-max_parts, max_parts)
}

// A lag as it's seen from a line: how long after the line's time it came, and how far above the
// line it is.
pub data Point { time: F64, offset: F64 }

// The line through a point, whose slope is this much more.
pub fn Line.through(self, point: Point, tilt: F64) -> Line {
  // An Int would last for only 106 days.
  scale = i128(1) << 62
  high = (point.time / F64(scale)).trunc().to_int() else panic("a point is at some click's time")
  low = (point.time - F64(high * scale)).round().to_int() else panic("that's under the scale")
  Line {
    at: @at + high * scale + low,
    lag: @lag + @slope * point.time + point.offset,
    slope: @slope + tilt,
  }
}

// Adds the lags that are within reach of a line, in order of B's clicks. It stops at the click that
// brings the points to `enough`.
pub fn gather(
  a: Sample,
  b: Sample,
  line: Line,
  reach: F64,
  enough: Size,
  edit points: List<Point>,
) {
  if b.size() == 0 { return }
  (first, last) = (line.lag_at(b.time_at(b.from)), line.lag_at(b.time_at(b.to - 1)))

  // No delay is so long that it doesn't fit.
  lowest = picos_of((min(first, last) - reach).floor()) else return
  highest = picos_of((max(first, last) + reach).ceil()) else return

  // The stations swap their parts here, so block.a has B's times.
  lags.each_block(b, a, Lags { lowest: -highest, span: highest - lowest + 1 }, block => {
    origin = F64(block.origin - line.at)
    var from: Size = 0
    for b_time in block.a {
      if points.size >= enough { break }
      time = origin + F64(b_time)
      room = F64(highest) - (line.lag + line.slope * time)
      earliest = b_time + (room - reach).ceil().to_int_clamped(0, block.span)
      from = lags.skip_before(block.b, from, earliest)
      for a_time in block.b[from..] {
        offset = room - F64(a_time - b_time)
        if offset < -reach { break }
        points.push(Point { time, offset })
      }
    }
  })
}

pub fn picos_of(time: F64) -> Picos? { Picos.of(try time.to_int()) }

// A histogram of the points' offsets from a tilted line. Two bins make a row, and the bins wrap
// around, so that a few points which lie far apart don't need many.
pub type Rows { tilt: F64, bins_per_pico: F64, mask: u64 }

// The offsets are spread over `span`.
pub fn Rows.new(width: F64, tilt: F64, span: F64, point_count: Size) -> Rows {
  bins = (2.0 * span / width).to_int_clamped(0, point_count) + 4
  Rows { tilt, bins_per_pico: 2.0 / width, mask: (u64(1) << bins.bit_width()) - 1 }
}

inline fn Rows.bin_of(self, point: Point) -> Int {
  // Adding 1.5 * 2^52 leaves the nearest whole number in a float's low bits.
  Int(((point.offset - @tilt * point.time) * @bins_per_pico + 6755399441055744.0).bits() & @mask)
}

pub data Row { last_bin: Int, height: Int }

pub fn Rows.highest(self, points: [Point]) -> Row {
  var counts = List.filled(Int(@mask) + 1, u32(0))
  for point in points { counts[@bin_of(point)] += 1 }

  var best = Row { last_bin: 0, height: 0 }, before = Int(counts[counts.size - 1])
  for bin, count in counts {
    if before + count > best.height { best = Row { last_bin: bin, height: before + count } }
    before = count
  }

  best
}

// The median offset of a row's points, which a few that wrapped around into it don't move.
pub fn Rows.middle(self, points: [Point], row: Row) -> F64 {
  require row.height > 0

  var offsets = List<F64>()
  for point in points {
    if (row.last_bin - @bin_of(point)) & Int(@mask) <= 1 {
      offsets.push(point.offset - @tilt * point.time)
    }
  }

  offsets.sort_by(offset => offset)
  offsets[offsets.size / 2]
}

// The points that are within half of a width of a line.
pub data Band { offset: F64, tilt: F64, width: F64 }

pub inline fn Band.above(self, point: Point) -> F64 { point.offset - @offset - @tilt * point.time }
pub inline fn Band.has(self, point: Point) -> Bool { @above(point).abs() <= @width / 2.0 }

// How many points it has, and their mean, whose offset is from the band's middle.
pub fn Band.mean(self, points: [Point]) -> (F64, Point)? {
  var count = 0.0, time = 0.0, offset = 0.0
  for point in points {
    if @has(point) {
      (count, time, offset) = (count + 1.0, time + point.time, offset + @above(point))
    }
  }

  if count == 0.0 { return none }
  (count, Point { time: time / count, offset: offset / count })
}

// How unsure the middle of the pairs is, if only `surplus` of its points are pairs.
pub fn Band.variance(self, count: F64, surplus: F64) -> F64 {
  count * (@width / 4.0 / surplus).powi(2)
}

// Chance gives a count as high as this less than once in e^surprise tries.
pub fn surprise(count: F64, by_chance: F64) -> F64 {
  if count <= by_chance { 0.0 } else { count * (count / by_chance).ln() - (count - by_chance) }
}

// A peak with less than this share of another's pairs is never mistaken for it.
pub const least_second_peak = 0.2

// Whether a row that's clear of the line has pairs too. The points are all those within reach.
pub fn show_second_peak(points: [Point], width: F64, reach: F64, least_surprise: F64) -> Bool {
  own = F64(points.count(point => point.offset.abs() <= width / 2.0))
  others = points.filter(point => point.offset.abs() > width)
  by_chance = F64(others.size) * width / (2.0 * (reach - width))

  // These rows have bins to spare, so that points which wrap around seldom share one.
  height = F64(Rows.new(width, 0.0, 2.0 * reach, 1 << 16).highest(others).height)
  height - by_chance >= least_second_peak * (own - by_chance)
    and surprise(height, by_chance) >= least_surprise + (2.0 * reach / width).ln()
}

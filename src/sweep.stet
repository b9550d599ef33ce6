// Looks for the line that has the most lags along it, by trying every slope in a range. It only
// proposes a line, which has to be checked.
import parallel
import ./lags { Lags, Sample }
import ./lines { Line, Point, Rows }

// These bound the memory and the time that a sweep takes. Work is counted in *steps*, and a step is
// about what it takes to add one lag to a histogram.
pub const max_points = 3 << 20
const max_steps = 400_000_000
pub const steps_to_gather = 8

// A few clicks before a long silence suit any slope, and would otherwise use up all of the steps.
const max_steps_per_click = 1 << 16

// The furthest that a slope may have moved the lags, which keeps them well within an Int.
const max_gain = 1e15

// A group of slopes is split into this many. It's odd, so that one group is in the middle.
const ways = 7

// A line's lag at time 0 is within the range, and the pairs are within half a width of it.
pub data Limits { range: F64, slope: F64, width: F64 }

fn Limits.reach(self, b: Sample) -> F64 {
  @range + 3.0 * @width + @slope * F64(b.time_at(b.to - 1))
}

// Leaves out the steeper slopes, if they'd take too many lags. Returns none if a level line would.
pub fn Limits.narrowed(self, a: Sample, b: Sample) -> Limits? {
  if Limits { ..self, slope: 0.0 }.is_too_wide(a, b) { return none }
  var limits = Limits { ..self, slope: min(@slope, max_gain / F64(b.time_at(b.to - 1) + 1)) }
  while limits.is_too_wide(a, b) { limits.slope /= 2.0 }
  limits
}

fn Limits.is_too_wide(self, a: Sample, b: Sample) -> Bool {
  reach = @reach(b).to_int() else panic("the range and the gain are bounded")
  lags.total_if_over(b, a, Lags { lowest: -reach, span: 2 * reach }, max_points) is not none
}

// Returns none unless a line has many more lags than chance would give. The limits have to be
// narrowed first.
pub fn best_line(a: Sample, b: Sample, limits: Limits, edit steps: Int) -> Line? {
  (first, last) = (b.time_at(b.from), b.time_at(b.to - 1))
  (level, reach) = (Line { at: (first + last) / 2, lag: 0.0, slope: 0.0 }, limits.reach(b))
  var points = List<Point>()
  lines.gather(a, b, level, reach, max_points, edit points)
  steps += steps_to_gather * (b.size() + points.size)

  by_chance = F64(points.size) * limits.width / (2.0 * reach)
  to_beat = (by_chance + 5.0 * by_chance.sqrt() + 16.0).to_int() else panic("it's about a count")
  if points.size <= to_beat { return none }

  // From one slope to the next, the ends of the sample move apart by a width.
  spacing = limits.width / F64(last - first + 1)
  most = (limits.slope / spacing).round().to_int() else panic("the gain is bounded")
  allowed_steps = min(max_steps_per_click * b.size(), max_steps)
  var sweep = Sweep { limits, spacing, most, middle: F64(level.at), height: to_beat, allowed_steps }
  var size = ways
  while size / 2 < most { size *= ways }
  sweep.try_group(edit points, Group { center: 0, size })
  steps += sweep.steps

  best = try sweep.best
  Line { ..level, lag: best.lag, slope: best.slope }
}

// An odd number of slopes in a row, which are counted in spacings.
data Group { center: Int, size: Int }

data Best { lag: F64, slope: F64 }

type Sweep {
  limits: Limits,
  spacing: F64,
  most: Int,    // The steepest slope, in spacings.
  middle: F64,  // The time that the points' times are counted from.
  height: Int,  // What a line has to beat.
  best: Best? = none,
  allowed_steps: Int,
  steps: Int = 0,
}

// Rows that are wide enough for all of a group's slopes show how high any of them can get. Where
// there's little noise, that rules out nearly every group. Slopes near zero are tried first, in
// case the steps run out.
fn Sweep.try_group(edit self, edit all_points: [Point], group: Group) {
  count = @move_to_front(edit all_points, group)
  edit points = all_points[..count]
  size = group.size / ways
  parts = List
    .filled_by(ways, k => Group { center: group.center + (k - ways / 2) * size, size })
    .filter(part => part.center.abs() - size / 2 <= @most)
    .sorted_by(part => part.center.abs())
  all_rows = parts.map(part => @rows_for(part, 2.0 * @reach(group), count))
  highest = if count < 1 << 14 {
    all_rows.map(rows => rows.highest(points))
  } else {
    parallel.map(all_rows, rows => rows.highest(points))
  }

  @steps += all_points.size + parts.size * (count + 64)
  for k, part in parts {
    if highest[k].height <= @height { continue }
    if size == 1 {
      @height = highest[k].height
      @best = Best { lag: all_rows[k].middle(points, highest[k]), slope: @slope(part) }
    } else if @steps < @allowed_steps {
      @try_group(edit points, part)
    }
  }
}

fn Sweep.slope(self, group: Group) -> F64 { F64(group.center) * @spacing }

fn Sweep.rows_for(self, group: Group, span: F64, point_count: Size) -> Rows {
  // A group's lines spread over (size + 1) / 2 widths, and that has to fit in either of two bins.
  widths = if group.size == 1 { 1 } else { group.size + 1 }
  Rows.new(F64(widths) * @limits.width, @slope(group), span, point_count)
}

// How far from the group's middle line the lags of any of its lines can be.
fn Sweep.reach(self, group: Group) -> F64 {
  spread = F64(group.size) * (@spacing * @middle + @limits.width) / 2.0
  @limits.range + @limits.width + spread
}

// Puts the points that are within the group's reach first, and returns how many there are.
fn Sweep.move_to_front(self, edit points: [Point], group: Group) -> Size {
  (slope, reach) = (@slope(group), @reach(group))
  var count: Size = 0
  for at in 0..points.size {
    if (points[at].offset - slope * (@middle + points[at].time)).abs() <= reach {
      points.swap(count, at)
      count += 1
    }
  }

  count
}

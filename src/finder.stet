// Decides when to look for the delay. The tracks hold on to their clicks meanwhile, so that those
// can be paired afterward. Samples end at set counts, and not where a read does, so the same
// streams always give the same delay.
import ./histogram { Histogram, Peak, Search }
import ./lags { Sample }
import ./track { Track }
import ./windows { Width }
import ./wire { Time }

const first_sample_size = 1 << 12
const growth = 4

// This is what bounds the memory that the search takes.
pub const default_max_sample_size = 1 << 20

pub type Finder {
  histogram: Histogram,
  width: Width,  // Of the window that the delay has to be good enough for.
  max_sample_size: Size,
  sample_size: Size,
  pub readonly start: Time = 0,  // What came before this showed no peak, and has been dropped.
}

pub fn Finder.new(
  search: Search,
  width: Width,
  max_sample_size: Size = default_max_sample_size,
) -> Finder {
  // Up to four clicks share a time, so dropping a smaller sample might drop nothing.
  require max_sample_size >= 4

  sample_size = min(first_sample_size, max_sample_size)
  Finder { histogram: Histogram.new(search), width, max_sample_size, sample_size }
}

// Whether the search has dropped nothing of this track but what came before its start.
pub spec fn Finder.is_ahead_of(self, track: Track) -> Bool {
  track.run().is_in_order() and track.has_passed_only(@start)
}

// Tries ever larger samples, as far as they've arrived. If the largest has no peak, as when the
// source isn't on yet, it drops that sample and starts again after it.
pub fn Finder.look(edit self, edit a: Track, edit b: Track) -> Peak? {
  spec was_behind = (old self).is_ahead_of(old a) and (old self).is_ahead_of(old b)
  claim a.is_on_from(old a) and b.is_on_from(old b)
  claim if was_behind { @is_ahead_of(a) and @is_ahead_of(b) }

  while sample_end(a, b, @sample_size) is some(end) {
    invariant if was_behind { @is_ahead_of(a) and @is_ahead_of(b) }

    if @find_peak_before(a, b, end) is some(peak) { return peak }

    if @sample_size < @max_sample_size {
      @sample_size = min(@sample_size * growth, @max_sample_size)
    } else {
      a.skip_to(end)
      b.skip_to(end)
      @start = max(@start, end)
      @histogram.clear()
      @sample_size = min(first_sample_size, @max_sample_size)
    }
  }

  if not (a.has_ended and b.has_ended) { return none }
  @find_peak_before(a, b, i128(max(a.known_until, b.known_until)) + 1)
}

fn Finder.find_peak_before(edit self, a: Track, b: Track, end: i128) -> Peak? {
  a_sample = Sample { clicks: a.clicks, from: 0, to: a.clicks.count_before(end) }
  b_sample = Sample { clicks: b.clicks, from: 0, to: b.clicks.count_before(end) }
  peak = try @histogram.find_peak(a_sample, b_sample)
  @histogram.aim_window(a_sample, b_sample, peak, @width)
}

// A sample ends when either station has had enough clicks, or as many notices, which take room too.
pub fn sample_end(a: Track, b: Track, size: Size) -> Time? {
  ends: List<Time?> = [
    a.clicks.time_at(size),
    b.clicks.time_at(size),
    a.edges.get(size)?.time,
    b.edges.get(size)?.time,
  ]

  end = try ends.filter_map(each_end => each_end).min()
  if end <= track.horizon(a, b, 0) { end } else { none }
}

// A *mark* is a time on A's clock at which counting stops to look at the totals so far.
part of session

// Running totals are due at each multiple of the interval, and a Watch needs the ends of tenths.
data Marks { progress_interval: Interval?, has_tenths: Bool }

// The first mark after the matcher's time, if there's one by `until`.
fn Marks.next(self, matcher: Matcher, a: Track, b: Track, until: i128) -> i128? {
  claim if result is some(mark) { matcher.now < mark <= until }

  due = @progress_interval.map(interval => (matcher.now / interval + 1) * interval)
  limit = min(due else until, until)
  if @has_tenths and next_tenth(matcher, a, b, limit) is some(mark) { return mark }
  if due == limit { due } else { none }
}

// The end of the matcher's tenth, or of a whole row of quiet ones, so that a silence of years takes
// one step. A row stops by `until`, since the matcher may next be stopped there, within a tenth.
fn next_tenth(matcher: Matcher, a: Track, b: Track, until: i128) -> i128? {
  (now, delay) = (matcher.now, matcher.window.delay)
  start = fading.start_of_tenth(now)
  if start + tenth > until { return none }
  if start < now { return start + tenth }
  quiet_until = min(a.quiet_until(now, until), b.quiet_until(now + delay, until + delay) - delay)
  start + max((quiet_until - start) / tenth, 1) * tenth
}

// Turns the totals at each mark into news.
type Reporter {
  progress_interval: Interval?,
  watch: Watch,
  rate: Parts? = none,  // The one that a pilot had chosen, up to the first of the changes.
  changes: Deque<Change> = Deque(),
}

// B's clock is corrected for this rate after this time on A's.
data Change { time: i128, rate: Parts }

fn Reporter.pass_changes(edit self, time: i128) {
  while @changes.first() is some(change) and change.time < time {
    @rate = change.rate
    @changes.pop_front()
  }
}

fn Reporter.marks(self) -> Marks {
  Marks { progress_interval: @progress_interval, has_tenths: not @watch.has_warned }
}

fn Reporter.note<E>(edit self, mark: i128, totals: Counts, tell: fn(News) fails E) {
  if mark % tenth == 0 and @watch.note(mark, totals) is some(fade) { tell(:faded(fade)) }
  if @progress_interval is some(interval) and mark % interval == 0 {
    @pass_changes(mark)
    tell(:progress(mark, totals, @rate))
  }
}

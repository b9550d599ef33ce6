import cli
import io
import system
import ./decoder { Damage, Decoder }
import ./drift { Drift, Parts }
import ./histogram { Search }
import ./offsets { OffsetList }
import ./rate_finder { RateSearch }
import ./report
import ./session { Delay, News, Session, Setup }
import ./simulator { Settings, Simulator }
import ./source { Sources }
import ./span { Span }
import ./wire { Side }

// Counts the photons that two stations saw in pairs.
type Command =
  // count the pairs in two stations' streams
  | count(a: cli.FileOrDash, b: cli.FileOrDash, Options)
  | dump(stream: cli.FileOrDash)  // print a stream's events, with their full times in picoseconds
  | simulate(station: Side, Settings)  // write the stream of simulated station a or b

data Options {
  window: Span = Span { picos: 1000 },  // how far apart a pair's clicks may be, after the delay
  delay: Span?,  // how much later B sees a pair than A does, if you know
  range: Span = Span { picos: 1_000_000 },  // how far from zero to look for the delay
  bin: Span = Span { picos: 100 },  // the width of the histogram's bins
  interval: Span?,  // print the totals so far after each such stretch of A's time
  follow: Span?,  // wait up to this long for more bytes, if a file is unfinished
  drift: DriftOption?,  // how fast B's clock runs against A's, or auto to find and follow that
  drift_range: Drift?,  // how far from zero auto looks for the starting rate (10ppm by default)
  // how late some detectors' clicks are stamped, as in A0=-200ps,B2=1.5ns
  offsets: List<OffsetList>,
}
  where window.picos >= 0, "--window can't be negative",
    0 < bin.picos <= histogram.max_bin, "--bin must be from 1ps to 1ms",
    0 <= range.picos <= histogram.max_bins_each_way * bin.picos,
    "--range must be from 0 to 8000000 bins. To look further, widen --bin",
    (interval?.picos else 1) > 0, "--every must be above zero",
    (follow?.picos else 1) > 0, "--follow must be above zero",
    (drift_range?.parts else 0) >= 0, "--drift-range can't be negative",
    drift_range is none or drift is some(:auto), "--drift-range needs --drift auto",
    delay is none or drift is not some(:auto), "--delay can't be given with --drift auto",
    not OffsetList.joined(offsets).has_repeat(), "--offset names a detector twice"

const default_drift_range = 10 * drift.ppm

type DriftOption = auto | known(Parts)

DriftOption is FromText {
  misfit = "must be auto, or a rate such as 2.5ppm or -10ppb, in steps of 0.000001ppb, up to 100ppm"

  fn read(text: Str) -> DriftOption? {
    if text == "auto" { :auto } else { :known((try Drift.read(text)).parts) }
  }
}

DriftOption is Shown {
  fn text(self) -> Text {
    if self is :known(parts) { "{Drift { parts }}" } else { "auto" }
  }
}

Command is cli.Cli

Options is cli.Cli {
  window as "--window TIME",
  delay as "--delay TIME",
  range as "--range TIME",
  bin as "--bin TIME",
  interval as "--every TIME",
  follow as "--follow TIME",
  drift as "--drift RATE",
  drift_range as "--drift-range RATE",
  offsets as "--offset LIST"
}

const damaged_exit_code = 1
const io_exit_code = 2
const no_delay_exit_code = 3

fn Options.delay_to_use(self) -> Delay {
  if @delay is some(delay) { return :given(delay.picos) }
  delays = Search { range: @range.picos, bin: @bin.picos }
  if @drift is not some(:auto) { return :unknown(delays) }
  :unknown_with_rate(RateSearch { delays, range: @drift_range?.parts else default_drift_range })
}

fn Options.setup(self) -> Setup {
  offset_list = OffsetList.joined(@offsets)
  Setup {
    delay: @delay_to_use(),
    width: @window.picos,
    progress_interval: @interval?.picos,
    rate: if @drift is some(:known(rate)) { rate } else { none },
    a_offsets: offset_list.at(:a),
    b_offsets: offset_list.at(:b),
  }
}

// How long to wait for a followed file to grow.
fn Options.patience(self) -> Duration { (@follow?.picos else 0).ceil_div(1_000_000) * 1us }

fn count_pairs(a: cli.FileOrDash, b: cli.FileOrDash, options: Options) -> u8 {
  // It exits with 0 only if it has read both streams to their ends, and met no damage.
  claim if succeeds and result == 0 {
    Session.feed never failed and last Session.wanted returned none
  }

  if a.path() is none and b.path() is none {
    return cli.report(cli.invalid("tagmatch", "only one stream can come from standard input"))
  }

  var sources = Sources.open(a, b, follows: options.follow is not none)
  var session = Session.new(options.setup()), exit_code: u8 = 0
  while session.wanted() is some(side) {
    piece = sources.next(side, if session.has_both_ends() { 0s } else { options.patience() })
    session.feed(side, piece) catch damage {
      name = if side is :a { a.text() } else { b.text() }
      exit_code = complain(damaged_exit_code, "{name}: {damage}")
    }

    session.catch_up(tell)
    if sources.are_due_for_cores() and session.can_be_shared() {
      session = sources.count_on_cores(session, tell)
    }
  }

  counts = session.counts() else {
    message = report.no_delay(options.range, is_auto: options.drift is some(:auto))
    return complain(if exit_code == 0 { no_delay_exit_code } else { exit_code }, message)
  }

  io.write_stdout(report.summary(counts, session.track(:a), session.track(:b)))
  exit_code
}

fn tell(news: News) {
  match news {
    :still_searching => Log.line("tagmatch: no delay stands out yet, so time is being skipped")
    :found(peak, start, rate) => io.write_stdout(report.delay_found(peak, start, rate))
    :progress(time, counts, rate) => io.write_stdout(report.progress(time, counts, rate))
    :faded(fade) => Log.line("tagmatch: {system.unquoted_line(report.faded(fade))}")
  }
}

fn dump(stream: cli.FileOrDash) -> u8 {
  claim if succeeds and result == 0 { Decoder.feed never failed and Decoder.finish returned _ }

  var reader = io.reader_or_stdin(stream.path()), decoder = Decoder.new()
  io.with_stdout(add => {
    while reader.next() is some(piece) {
      var lines = ""
      decoder.feed(piece, event => lines.add("{event}\n")) catch damage {
        add(lines)
        fail damage
      }

      add(lines)
    }

    decoder.finish()
  }) catch Damage(damage) {
    return complain(damaged_exit_code, "{stream.text()}: {damage}")
  }

  0
}

fn simulate_station(side: Side, settings: Settings) -> u8 {
  var station = Simulator.new(settings, side)
  io.with_stdout(add => while station.next() is some(piece) { add(piece) })
  0
}

fn complain(exit_code: u8, message: Str) -> u8 {
  io.report(exit_code, "tagmatch: {system.unquoted_line(message)}")
}

fn run() -> u8 {
  command = cli.read<Command>("tagmatch", prints_help: false) catch e { return report_usage(e) }
  match command {
    :count(a, b, options) => count_pairs(a, b, options)
    :dump(stream) => dump(stream)
    :simulate(side, settings) => simulate_station(side, settings)
  }
}

// The help is written here, since the library would exit with 101 if it was lost.
fn report_usage(stop: cli.Error) -> u8 {
  if stop.reason is not :help { return cli.report(stop) }
  io.with_stdout(add => for line in stop.help { add("{line.unquoted()}\n") })
  0
}

fn main() -> u8 {
  run() catch e { complain(io_exit_code, e.unquoted()) }
}

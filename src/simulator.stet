// A simulated station. Two stations with the same settings see the two photons of the same pairs,
// so each can run as a process of its own.
import cli
import random { Rng }
import ./drift { Drift }
import ./encoder { Encoder }
import ./skew { Ramp, Skew }
import ./span { Span }
import ./wire { Detector, Event, Kind, Side, Time }

// How many times a second something happens, on average.
pub type PerSecond = Int where 0 <= it <= 1_000_000_000

pub data Settings {
  seed: Int = 1,  // chooses the run
  duration: Span = Span { picos: 1_000_000_000_000 },  // how long the run lasts
  pairs: PerSecond = 1_000_000,  // photon pairs a second
  noise: PerSecond = 1_000_000,  // unrelated clicks a second at each station
  delay: Span = Span { picos: 123_400 },  // how much later B sees a pair than A does
  jitter: Span = Span { picos: 200 },  // the most that a click's time is off by
  losses: PerSecond = 10,  // losses of data a second at each station
  loss_length: Span = Span { picos: 1_000_000_000 },  // how long each loss lasts
  drift: Drift = Drift { parts: 0 },  // how fast B's clock runs against A's
  drift_to: Drift? = none,  // move that rate evenly to this one by the run's end
}
  where duration.picos > 0, "--duration must be above zero",
    0 <= jitter.picos <= 1_000_000_000, "--jitter must be from 0ps to 1ms",
    loss_length.picos > 0, "--loss-length must be above zero"

pub Settings is cli.Cli {
  duration as "--duration TIME",
  delay as "--delay TIME",
  jitter as "--jitter TIME",
  loss_length as "--loss-length TIME",
  drift as "--drift RATE",
  drift_to as "--drift-to RATE"
}

const picos_per_second = 1e12

// Later than any run, and still far from overflowing.
const never_again = 1 << 61

// A click's time and its detector in one number, which sorts as the format asks.
fn tag(time: Int, detector: Int) -> Int { time * wire.detector_count + detector }

pub type Simulator {
  settings: Settings,
  side: Side,
  source: Rng,  // Both stations draw the same numbers from this one.
  local: Rng,
  now: Int = 0,
  next_pair: Int,
  next_noise: Int,
  next_toggle: Int,  // When a loss next begins or ends.
  is_losing: Bool = false,
  tags: List<Int> = [],  // Clicks that aren't written yet.
  encoder: Encoder = Encoder.new(),
  skew: Skew?,  // There's none if the station's clock is true.
}

pub fn Simulator.new(settings: Settings, side: Side) -> Simulator {
  var source = random.stream(settings.seed, 0)
  var local = random.stream(settings.seed, if side is :a { 1 } else { 2 })
  lateness = max(0, if side is :a { -settings.delay.picos } else { settings.delay.picos })
  next_pair = lateness + wait(edit source, settings.pairs)
  next_noise = wait(edit local, settings.noise)
  next_toggle = wait(edit local, settings.losses)
  first = settings.drift.parts
  ramp = Ramp {
    first,
    last: settings.drift_to?.parts else first,
    duration: settings.duration.picos,
  }

  skew = if side is :b and (first != 0 or ramp.last != 0) { some(Skew.new(ramp)) } else { none }
  Simulator { settings, side, source, local, next_pair, next_noise, next_toggle, skew }
}

// Returns the bytes for the counter's next period, or none once the run has ended.
pub fn Simulator.next(edit self) -> List<u8>? {
  end = @settings.duration.picos
  if @now == end { return none }
  @now = min(@now + wire.period, end)

  @detect()
  @tags.sort_by_int(each_tag => each_tag)
  @tags.dedup()
  due = @tags.partition_point(each_tag => each_tag < tag(@now, 0))
  for at in 0..due {
    time = @tags[at] / wire.detector_count
    @toggle_until(time)
    if not @is_losing {
      @write(time, :click(Detector(@tags[at] % wire.detector_count)))
    }
  }

  @tags.remove_range(0, due)
  @toggle_until(@now - 1)
  if @now == end { @write(end, :end) } else { @reach(@now) }
  @encoder.take_bytes()
}

// Adds the clicks of the photons that have arrived by now. Jitter may put them after now.
fn Simulator.detect(edit self) {
  while @next_pair < @now {
    jitter = @local.below(@settings.jitter.picos + 1) + @local.below(@settings.jitter.picos + 1)
    @tags.push(tag(@next_pair + jitter, @entangled_detector()))
    @next_pair += wait(edit @source, @settings.pairs)
  }

  while @next_noise < @now {
    @tags.push(tag(@next_noise, @local.below(wire.detector_count)))
    @next_noise += wait(edit @local, @settings.noise)
  }
}

// Detectors 0 and 1 measure in one basis, and 2 and 3 in another. Each station picks a basis at
// random, and if they pick the same one, they get the same outcome.
fn Simulator.entangled_detector(edit self) -> Int {
  outcomes = @source.below(4)  // A bit for each basis.
  basis = @local.below(2)
  2 * basis + ((outcomes >> basis) & 1)
}

// Writes the notices of the losses that begin or end up to and including this time.
fn Simulator.toggle_until(edit self, time: Int) {
  while @next_toggle <= time {
    @write(@next_toggle, if @is_losing { :resume } else { :loss })
    @is_losing = not @is_losing
    @next_toggle += if @is_losing {
      @settings.loss_length.picos
    } else {
      wait(edit @local, @settings.losses)
    }
  }
}

inline fn Simulator.write(edit self, time: Int, kind: Kind) {
  if edit @skew is some(skew) {
    skew.add(edit @encoder, time, kind)
  } else {
    @encoder.add(Event { time: Time(time), kind })
  }
}

fn Simulator.reach(edit self, time: Int) {
  if edit @skew is some(skew) {
    skew.reach(edit @encoder, time)
  } else {
    @encoder.reach(Time(time))
  }
}

// Draws the picoseconds until the next event of a Poisson process.
fn wait(edit rng: Rng, per_second: PerSecond) -> Int {
  if per_second == 0 { return never_again }
  picos = -(1.0 - rng.float()).ln() * picos_per_second / F64(per_second)
  picos.round().to_int() else panic("the logarithm is at most 37, since a float has 53 bits")
}

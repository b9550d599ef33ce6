// B's corrected clock, for as long as it keeps one rate. A *raw* time is one that B reported.
import ./drift { Parts, whole }
import ./wire { Time }

// At the raw time `from`, it has reached `time` and carry / (whole + rate) of the next picosecond.
// That's carried over when the rate changes, so that the rounding doesn't add up.
pub data DriftClock { rate: Parts, from: Time, time: Time, carry: Int }
  where 0 <= carry < whole + rate

// It starts with nearly a whole picosecond, and so rounds up.
pub fn DriftClock.new(rate: Parts) -> DriftClock {
  DriftClock { rate, from: 0, time: 0, carry: whole + rate - 1 }
}

pub spec fn DriftClock.shows(self, raw: Int) -> Int {
  @time + ((raw - @from) * whole + @carry) / (whole + @rate)
}

pub fn DriftClock.at(self, raw: Time) -> Time {
  require raw >= @from

  claim result == @shows(raw)

  @changed_at(raw, @rate).time
}

type Counter = Int where 0 <= it < wire.period

// Its carry and its rate, roughly, in units of 2^-44 ps.
pub data Hint { carry: Int, rate: Int }

pub fn DriftClock.hint(self) -> Hint {
  divisor = whole + @rate
  Hint {
    carry: Int(i128(@carry) * (1 << 44) / divisor),
    rate: Int(i128(@rate) * (1 << 44) / divisor),
  }
}

// How far it has moved on after a raw time of less than a period. This is much quicker than `at`.
pub inline fn DriftClock.moves_in(self, elapsed: Counter, hint: Hint) -> Int {
  claim result >= 0 and @time + result == @shows(@from + elapsed)

  // Dividing in 128 bits is slow, so this guesses the quotient and checks it.
  divisor = whole + @rate
  guess = elapsed + ((hint.carry - elapsed * hint.rate) >> 44)
  dividend = i128(elapsed) * whole + @carry
  rest = dividend - i128(guess) * divisor
  if not 0 <= rest < divisor { return Int(dividend / divisor) }
  proof division_is_unique(dividend, divisor, guess, rest)
  guess
}

// A clock that goes on from this one's time, at another rate.
pub fn DriftClock.changed_at(self, raw: Time, rate: Parts) -> DriftClock {
  require raw >= @from

  claim result.rate == rate and result.from == raw and result.time == @shows(raw)
  claim if rate == @rate { result.is_on_from(self) }

  // The product is split in two so that it fits.
  (elapsed, divisor) = (raw - @from, whole + @rate)
  rest = elapsed % divisor * whole + @carry
  quotient = elapsed / divisor * whole + rest / divisor
  proof division_is_unique(elapsed * whole + @carry, divisor, quotient, rest % divisor)
  carry = Int(rest % divisor * (whole + rate) / divisor)
  DriftClock { rate, from: raw, time: Time(@time + quotient), carry }
}

// Whether it's an earlier clock with a later start.
pub spec fn DriftClock.is_on_from(self, earlier: DriftClock) -> Bool {
  @rate == earlier.rate
    and @from >= earlier.from
    and (@time - earlier.time) * (whole + @rate) + @carry
      == (@from - earlier.from) * whole + earlier.carry
}

pub proof fn runs_on(earlier: DriftClock, clock: DriftClock, raw: Int) {
  require clock.is_on_from(earlier), raw >= clock.from
  claim clock.shows(raw) == earlier.shows(raw)
}

// With one rate from the start, it shows raw / (1 + rate), rounded up.
pub proof fn divides_and_rounds_up(rate: Parts, raw: Int) {
  require raw >= 0

  one = 1_000_000_000_000_000
  time = DriftClock.new(rate).shows(raw)
  claim (time - 1) * (one + rate) < raw * one <= time * (one + rate)
}

// It never runs backward, and it's within a picosecond of running at its rate.
pub proof fn runs_evenly(clock: DriftClock, raw: Int, later: Int) {
  require clock.from <= raw <= later

  shown = clock.shows(later) - clock.shows(raw)
  divisor = whole + clock.rate
  claim shown >= 0 and clock.shows(clock.from) == clock.time
  claim (shown - 1) * divisor < (later - raw) * whole < (shown + 1) * divisor
}

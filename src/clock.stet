// B's corrected clock, for as long as it keeps one rate. A *raw* time is one that B reported.
import ./drift { Parts, whole }
import ./wire { Time }

// At the raw time `from`, it has reached `time` and carry / (whole + rate) of the next picosecond.
// That's carried over when the rate changes, so that the rounding doesn't add up.
pub data DriftClock { rate: Parts, from: Time, time: Time, carry: Int }
  where 0 <= carry < whole + rate

// It starts with nearly a whole picosecond, and so rounds up.
pub fn DriftClock.new(rate: Parts) -> DriftClock {
  DriftClock { rate, from: 0, time: 0, carry: whole + rate - 1 }
}

pub spec fn DriftClock.shows(self, raw: Int) -> Int {
  @time + ((raw - @from) * whole + @carry) / (whole + @rate)
}

pub inline fn DriftClock.at(self, raw: Time) -> Time {
  require raw >= @from

  claim result == @shows(raw)

  // Dividing in 128 bits is slow, so this guesses the quotient and checks it.
  if Int.of(raw - @from) is some(elapsed) {
    divisor = whole + @rate
    behind = (F64(@carry) - F64(elapsed) * F64(@rate)) / F64(divisor)
    quotient = i128(elapsed) + behind.floor().to_int_clamped(-whole, whole)
    rest = i128(elapsed) * whole + @carry - quotient * divisor
    if 0 <= rest < divisor {
      proof division_is_unique(elapsed * whole + @carry, divisor, quotient, rest)
      return Time(@time + quotient)
    }
  }

  @changed_at(raw, @rate).time
}

// A clock that goes on from this one's time, at another rate.
pub fn DriftClock.changed_at(self, raw: Time, rate: Parts) -> DriftClock {
  require raw >= @from

  claim result.rate == rate and result.from == raw and result.time == @shows(raw)

  // The product is split in two so that it fits.
  (elapsed, divisor) = (raw - @from, whole + @rate)
  rest = elapsed % divisor * whole + @carry
  quotient = elapsed / divisor * whole + rest / divisor
  proof division_is_unique(elapsed * whole + @carry, divisor, quotient, rest % divisor)
  carry = Int(rest % divisor * (whole + rate) / divisor)
  DriftClock { rate, from: raw, time: Time(@time + quotient), carry }
}

// With one rate from the start, it shows raw / (1 + rate), rounded up.
pub proof fn divides_and_rounds_up(rate: Parts, raw: Int) {
  require raw >= 0

  one = 1_000_000_000_000_000
  time = DriftClock.new(rate).shows(raw)
  claim (time - 1) * (one + rate) < raw * one <= time * (one + rate)
}

// It never runs backward, and it's within a picosecond of running at its rate.
pub proof fn runs_evenly(clock: DriftClock, raw: Int, later: Int) {
  require clock.from <= raw <= later

  shown = clock.shows(later) - clock.shows(raw)
  divisor = whole + clock.rate
  claim shown >= 0 and clock.shows(clock.from) == clock.time
  claim (shown - 1) * divisor < (later - raw) * whole < (shown + 1) * divisor
}

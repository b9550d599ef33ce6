// Links and checks for the tests that run whole sessions with --drift auto.
import random
import ./drift { Drift, ppb, ppm }
import ./feeding { measure }
import ./helpers { encode, second }
import ./histogram { Search }
import ./plain
import ./rate_finder { RateSearch }
import ./session { Delay, Setup }
import ./simulator { Settings }
import ./span { Span }
import ./windows { Window }
import ./wire { Event }

pub const auto = Delay.unknown_with_rate(RateSearch {
  delays: Search { range: 1_000_000, bin: 100 },
  range: 10 * ppm,
})

pub const modest = Settings {
  duration: Span { picos: 6 * second },
  pairs: 20_000,
  noise: 30_000,
  losses: 0,
}

// Whether auto counts nearly all that the true delay and rate give, in the time that it calls
// usable.
pub fn keeps_pairs(a: [Event], b: [Event], truth: Settings) -> Bool {
  outcome = measure(Setup { delay: auto, width: 1000 }, encode(a), encode(b))
  [start] = outcome.news.filter_map(item => if item is :found(_, time, _) { time } else { none })
    else return false
  corrected = plain.corrected(b, time => plain.divided(time, truth.drift.parts))
  window = Window { delay: truth.delay.picos, width: 1000 }
  100 * outcome.pairs() >= 97 * plain.counts(a, corrected, window, start, 1 << 124).pair_count()
}

pub fn any_steady_link(edit rng: random.Rng) -> Settings {
  Settings {
    seed: rng.below(1 << 30),
    losses: 0,
    delay: Span { picos: rng.between(-900_000, 900_000) },
    drift: Drift { parts: rng.between(-9000, 9000) * ppb },
  }
}

// How fast B's clock runs against A's, as people write it: 2.5ppm or -10ppb.
import ./span

// A rate is a number of *parts* in this many, so one part is 0.000001ppb.
pub const whole = 1_000_000_000_000_000
pub const ppb = 1_000_000
pub const ppm = 1000 * ppb
pub const max_parts = 100 * ppm

pub type Parts = Int where -max_parts <= it <= max_parts
pub data Drift { parts: Parts }

table Unit | places: Int {
  ppm      | 9
  ppb      | 6
}

pub Drift is Shown {
  fn text(self) -> Text {
    unit: Unit = if @parts.abs() >= ppm { :ppm } else { :ppb }
    "{span.decimal(@parts, unit.places)}{unit.name}"
  }
}

pub Drift is FromText {
  misfit = "must be a rate such as 2.5ppm or -10ppb, in steps of 0.000001ppb, up to 100ppm"

  fn read(text: Str) -> Drift? {
    unit = try Unit.all.first_where(unit => text.ends_with(unit.name))
    parts = try span.read_decimal(try text.strip_suffix(unit.name), unit.places)
    Drift { parts: try Parts.of(parts) }
  }
}

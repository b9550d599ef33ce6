// Lengths of time to the picosecond, as people write them: 250ps, -1.5ns or 2s.

// A million seconds, so that sums of a few options fit in an Int.
const max_picos = 1_000_000_000_000_000_000

pub type Picos = Int where -max_picos <= it <= max_picos
pub data Span { picos: Picos }

table Unit | places: Int {
  s        | 12
  ms       | 9
  us       | 6
  ns       | 3
  ps       | 0
}

pub Span is Shown {
  fn text(self) -> Text {
    unit = Unit.all.first_where(unit => @picos.abs() >= 10.pow(unit.places)) else Unit.ps
    "{decimal(@picos, unit.places)}{unit.name}"
  }
}

pub Span is FromText {
  misfit = "must be whole picoseconds with a unit, such as 250ps or 1.5us, up to 1000000s"

  fn read(text: Str) -> Span? {
    unit = try Unit.all.last_where(unit => text.ends_with(unit.name))
    picos = try read_decimal(text.trim_suffix(unit.name), unit.places)
    Span { picos: try Picos.of(picos) }
  }
}

// Writes a time in seconds, with every digit that it needs.
pub fn seconds(picos: i128) -> Text { "{decimal(picos, Unit.s.places)} s" }

// Reads a number, in units of its last allowed decimal place.
pub fn read_decimal(text: Str, places: Int) -> Int? {
  (whole, after_point) = text.cut('.')
  if whole.to_int() is none { return none }
  fraction = (after_point else "").trim_end_chars("0")
  if fraction.size > places { return none }
  "{whole}{fraction.pad_end(places, '0')}".to_int()
}

pub fn decimal(picos: i128, places: Int) -> Text {
  scale = 10.pow(places)
  sign = if picos < 0 { "-" } else { "" }
  fraction = Int(picos.abs() % scale).zero_pad(places)
  "{sign}{picos.abs() / scale}.{fraction}".without_trailing_zeros()
}

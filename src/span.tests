fn picos_in(text: Str) -> Int? { Span.read(text).map(span => span.picos) }

test "each unit is read exactly" {
  expect picos_in("250ps") == 250
  expect picos_in("-0.5ns") == -500
  expect picos_in("1.5000000us") == 1_500_000
  expect picos_in("3ms") == 3_000_000_000
  expect picos_in("999999.000000000001s") == 999_999_000_000_000_001
}

test "what isn't a whole number of picoseconds in range is refused" {
  text = each("", "5", "ns", "-ns", "1.5ps", "1.-5ns", "1.2.3ns", "1 ns", "1m", "1000001s", "1e9s")
  expect picos_in(text) is none
}

test "a span reads back as it's printed" (span: Span) { expect Span.read("{span}") == span }

test "times are printed exactly" {
  expect "{Span { picos: -123_456 }}" == "-123.456ns"
  expect seconds(0) == "0 s"
  expect seconds(1 << 70) == "1180591620.717411303424 s"
}

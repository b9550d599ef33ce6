test "a rate is read exactly" {
  expect Drift.read("2.5ppm")?.parts == 2_500_000_000
  expect Drift.read("-10ppb")?.parts == -10_000_000
  expect Drift.read("-0.0000010ppb")?.parts == -1
  expect Drift.read("100000ppb")?.parts == max_parts
}

test "what isn't a whole number of parts in range is refused" {
  text =
    each("", "0", "ppm", "5ppt", "1 ppm", "1e1ppm", "1ppmppm", "0.0000005ppb", "-100.000000001ppm")
  expect Drift.read(text) is none
}

test "a rate reads back as it's printed" (rate: Drift) { expect Drift.read("{rate}") == rate }

test "a rate is printed in ppm from 1ppm on" {
  rates: List<Parts> = [0, 1, ppm - 1, ppm, -ppm, 5002 * ppb, max_parts]
  expect rates.map(parts => "{Drift { parts }}")
    == ["0ppb", "0.000001ppb", "999.999999ppb", "1ppm", "-1ppm", "5.002ppm", "100ppm"]
}

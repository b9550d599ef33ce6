import ./helpers { encode, run_of, track_of }

// No two figures are alike, so none can stand in for another.
test "each station's row has its own figures" {
  a_run = run_of([(1, :click(0)), (1, :click(0)), (1, :click(0)), (1, :toggle), (5, :toggle)], 0)
  b_run = run_of(
    [(2, :toggle), (7, :toggle), (1, :toggle), (1, :toggle), (1, :click(0)), (1, :click(0))],
    0,
  )
  (a, b) = (track_of(encode(a_run)), track_of(encode(b_run)))
  lines = summary(Counts { usable_a_clicks: 0, usable_b_clicks: 1 }, a, b)
    .lines()
    .map(line => line.words().list().join(" "))
  expect lines.last_items(2)
    == ["A 0.00000000001 s 0.000000000005 s 3 0", "B 0.000000000014 s 0.000000000008 s 2 1"]
}

test "time that the search skipped is printed with the delay" {
  peak = Peak { delay: -1500, height: 90, runner_up: 4 }
  line = "delay: -1.5ns (peak 90, runner-up 4)\n"
  expect delay_found(peak, 0) == line
  expect delay_found(peak, 250_000_000_000) == "{line}skipped while searching: 0.25 s\n"
}

test "a rate that was found is printed just after the delay, and ends each running total" {
  expect delay_found(Peak { delay: 7, height: 90, runner_up: 4 }, 250_000_000_000, 5_002_000_000)
    == "delay: 7ps (peak 90, runner-up 4)\ndrift: 5.002ppm\nskipped while searching: 0.25 s\n"
  expect progress(1_000_000_000_000, Counts {}, 5_000_001_000)
    == "at 1 s: 0 pairs in 0 s usable, drift 5.000001ppm\n"
}

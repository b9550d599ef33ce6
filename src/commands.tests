// Helpers for the tests that run the real main on a simulated machine.
import server/scenarios { run_command }
import ./helpers { simulated }
import ./main
import ./simulator { Settings }

// Plays a scene on a machine that has these streams, in the files a and b.
pub fn with_files(a: [u8], b: [u8], scene: fn()) {
  scenarios.run(main.main, autostart: false, files: [("a", a), ("b", b)], scene)
}

pub fn with_run(settings: Settings, scene: fn()) {
  with_files(simulated(settings, :a), simulated(settings, :b), scene)
}

// Returns the lines of a count that has to go well, with single spaces between their words.
pub fn count(options: Str) -> List<Text> {
  result = run_command("count a b {options}")
  expect result.exit_code == 0 and result.stderr == ""
  result.stdout.lines().map(line => line.words().list().join(" "))
}

// The same, for a count that has to find at least this many pairs.
pub fn count_at_least(least_pairs: Int, options: Str) -> List<Text> {
  lines = count(options)
  expect lines.filter_map(line => line.strip_prefix("pairs: ")?.to_int())[0] >= least_pairs
  lines
}

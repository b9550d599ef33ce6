import cli
import io
import system
import ./decoder { Damage, Decoder }
import ./simulator { Settings, Side, Simulator }

// Counts the photons that two stations saw in pairs.
type Command =
  | dump(stream: cli.FileOrDash)  // print a stream's events, with their full times in picoseconds
  | simulate(station: Side, Settings)  // write the stream of simulated station a or b

Command is cli.Cli

const damaged_exit_code = 1
const io_exit_code = 2

fn dump(stream: cli.FileOrDash) -> u8 {
  var reader = io.reader_or_stdin(stream.path()), decoder = Decoder.new()
  {
    while reader.next() is some(piece) { decoder.feed(piece, event => Console.print("{event}")) }
    decoder.finish()
  } catch Damage(damage) {
    return report(damaged_exit_code, "{stream.text()}: {damage}")
  }

  0
}

fn simulate_station(side: Side, settings: Settings) -> u8 {
  var station = Simulator.new(settings, side)
  io.with_stdout(add => while station.next() is some(piece) { add(piece) })
  0
}

fn report(exit_code: u8, message: Str) -> u8 {
  io.report(exit_code, "tagmatch: {system.unquoted_line(message)}")
}

fn run(command: Command) -> u8 {
  match command {
    :dump(stream) => dump(stream)
    :simulate(side, settings) => simulate_station(side, settings)
  }
}

fn main() -> u8 {
  command = cli.read<Command>("tagmatch") catch e { return cli.report(e) }
  run(command) catch e { report(io_exit_code, e.unquoted()) }
}

import cli
import io
import ./game { Days, Game }
import ./weathers { Choice }

// The Pipe Smokers' Weather: a card game of drifting clouds, against two giants.
data Options {
  seed: u64?,        // deal the same cards as an earlier game
  days: Days = 3,    // how many days to play
  weather: Choice?,  // each day's weather in turn: calm, gale, fog or downpour
}

Options is cli.Cli {
  seed as "--seed N", days as "--days N", weather as "--weather A,B"
}

fn say(lines: [Text]) {
  for line in lines { Console.print(line) }
}

fn main() -> u8 {
  options = cli.read<Options>("weather") catch e { return cli.report(e) }
  seed = options.seed else u64(Random.below(1_000_000))
  var session = Game.new(seed, options.days, options.weather), input = io.stdin()
  say(["THE PIPE SMOKERS' WEATHER (seed {seed})"])
  say(session.opening())
  while not session.is_over() {
    line = input.read_line() catch e { return io.report(1, "weather: {e}") }

    // When the input ends, the player has left.
    say(session.respond(if line is some(bytes) { bytes.utf8_lossy() } else { "quit" }))
  }

  0
}

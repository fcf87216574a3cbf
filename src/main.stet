// When This Reaches You: reads a command from each line of input, and prints what comes of it.
must only panic explicitly

import cli
import io
import system
import ./command
import ./evening
import ./game { Game }

const program_name = "when-this-reaches-you"

// A text adventure in which you join a family argument from Mars.
data Options {
  evening: evening.Number?,  // play this evening, and not a random one
}

Options is cli.Cli { evening as "-e --evening N" }

fn play(number: evening.Number) {
  (new_game, opening) = Game.start(number)
  io.write_stdout(opening.text())

  var session = new_game, input = io.stdin()
  while not session.is_over() {
    typed = input.read_line().map(line => command.parse(line.utf8_lossy())) else :quit
    io.write_stdout("\n{session.play(typed).text()}")
  }
}

fn main() -> u8 {
  options = cli.read<Options>(program_name) catch e { return cli.report(e) }
  play(options.evening else (1 + Random.below(evening.count))) catch e {
    return io.report(1, "{system.unquoted_line(program_name)}: {e}")
  }

  0
}

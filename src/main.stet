import cli
import io
import ./dig { BeastCount }
import ./game { Game }
import ./puzzle

// Sort a museum's jumbled fossil bones back into the right skeletons.
data Options {
  beasts: BeastCount = 3,  // how many skeletons there are
  seed: u32?,              // play the puzzle with this number, and not a random one
}

Options is cli.Cli { beasts as "--beasts N", seed as "--seed N" }

// A seed that's picked at random is short enough to type again.
const random_seeds = 1_000_000

fn main() -> u8 {
  options = cli.read<Options>("wrong-head") catch e { return cli.report(e) }
  seed = options.seed else u32(Random.below(random_seeds))
  var game = Game(puzzle.generate(seed, options.beasts))
  print(["THE WRONG HEAD  (--beasts {options.beasts} --seed {seed})"])
  print(game.opening())

  var input = io.stdin()
  while not game.is_over {
    read = input.read_line() catch e { return io.report(2, "wrong-head: {e}") }
    line = read else break
    print(game.respond(line.utf8_lossy()))
  }

  0
}

// A blank line sets each answer apart from what the player types next.
fn print(lines: [Text]) {
  for line in lines { Console.print(line) }
  if not lines.is_empty() { Console.print("") }
}

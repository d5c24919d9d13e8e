import cli
import ./dig { BeastCount }
import ./explain
import ./notebook
import ./outline
import ./puzzle

// Sort a museum's jumbled fossil bones back into the right skeletons.
data Options {
  beasts: BeastCount = 3,  // how many skeletons there are
  seed: u32?,              // play the puzzle with this number, and not a random one
}

Options is cli.Cli { beasts as "--beasts N", seed as "--seed N" }

// A seed that's picked at random is short enough to type again.
const random_seeds = 1_000_000

fn main() -> u8 {
  options = cli.read<Options>("wrong-head") catch e { return cli.report(e) }
  seed = options.seed else u32(Random.below(random_seeds))
  made = puzzle.generate(seed, options.beasts)
  Console.print("THE WRONG HEAD")
  for line in notebook.page(made.species) { Console.print(line) }
  for stand in 0..options.beasts {
    for line in outline.skeleton(made, stand) + explain.verdict(made, stand) { Console.print(line) }
  }

  0
}

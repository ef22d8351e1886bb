// The command line of the puzzle maker.
import cli
import ./puzzle { Level, Number }

// Makes puzzles that ask which garden posts a slack hose will press against when it's pulled tight.
// The same number and level always give the same puzzle.
data Options {
  level: Level = :medium,  // how hard the puzzle is
  command: Command,
}

type Command =
  | answer(number: Number)  // print the posts where the tight hose bends, in order

Options is cli.Cli { level as "-l --level", command as "COMMAND" }

fn run(options: Options) {
  match options.command {
    :answer(number) => Console.print(puzzle.make(options.level, number).answer_text())
  }
}

fn main() -> u8 {
  options = cli.read<Options>("hose") catch e { return cli.report(e) }
  run(options)
  0
}

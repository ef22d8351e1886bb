// The command line of the puzzle maker.
import cli
import io
import ./picture
import ./puzzle { Level, Number }

// Makes puzzles that ask which garden posts a slack hose will press against when it's pulled tight.
// The same number and level always give the same puzzle.
data Options {
  level: Level = :medium,  // how hard the puzzle is
  command: Command,
}

type Command =
  | puzzle(number: Number, Output)  // draw the slack hose, as SVG
  | key(number: Number, Output)     // draw the tight hose over it, and mark the touched posts
  | answer(number: Number)          // print the posts where the tight hose bends, in order

data Output {
  out: cli.File?,  // save the picture here, and don't print it
}

Options is cli.Cli { level as "-l --level", command as "COMMAND" }
Output is cli.Cli { out as "-o --out FILE" }

fn Output.write(self, svg: Str) { io.save_or_print(@out?.path(), add => add(svg)) }

fn run(options: Options) {
  match options.command {
    :puzzle(number, output) => {
      made = puzzle.make(options.level, number)
      output.write(picture.puzzle_page(made.level, made.number, made.layout))
    }
    :key(number, output) => output.write(picture.key_page(puzzle.make(options.level, number)))
    :answer(number) => Console.print(puzzle.make(options.level, number).answer_text())
  }
}

fn main() -> u8 {
  options = cli.read<Options>("hose") catch e { return cli.report(e) }
  run(options) catch e { return io.report(1, "hose: {e}") }
  0
}

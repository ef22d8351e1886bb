// The command line of the puzzle maker.
import cli
import io
import ./loose_page
import ./page_files
import ./paging { KeyPlace, Paper }
import ./plan
import ./puzzle { Level, Number }
import ./selection
import ./volume { Volume }

// Makes puzzles that ask which garden posts a slack hose will press against when it's pulled tight.
// The same number and level always give the same puzzle.
data Options {
  level: Level = :medium,  // how hard the puzzle is
  command: Command,
}

type Command =
  | puzzle(number: Number, Output)  // draw the slack hose, as SVG
  | key(number: Number, Output)  // draw the tight hose over it, and mark the touched posts
  | answer(number: Number)  // print the posts where the tight hose bends, in order
  | book(folder: cli.File, Book)  // save many puzzles with their keys, and print their answers
  | volume(plan: cli.File, folder: cli.File, Printing)  // save print-ready pages, as a plan asks

data Output {
  out: cli.File?,  // save the picture here, and don't print it
}

data Book {
  first: Number = 1,     // the number of the first puzzle
  count: BookSize = 10,  // how many puzzles to make
} where count - 1 <= Int.max_value() - first, "the last puzzle's number is too large"

data Printing {
  paper: Paper = :square,  // the size of the pages
  keys: KeyPlace = :back,  // put all the keys at the back, or each chapter's right after it
}

type BookSize = Int where it >= 1

Options is cli.Cli { level as "-l --level", command as "COMMAND" }
Output is cli.Cli { out as "-o --out FILE" }
Book is cli.Cli { count as "-n --count" }
Printing is cli.Cli { paper as "--paper", keys as "--keys" }

fn Output.write(self, svg: Str) { io.save_or_print(@out?.path(), add => add(svg)) }

// Each file's name has the level in it, so one folder can hold all three.
fn save_book(folder: Path, level: Level, book: Book) {
  io.make_folders(folder)
  for i in 0..book.count {
    made = puzzle.make(level, book.first + i)
    name = made.name()
    io.save("{folder}/{name}-puzzle.svg", loose_page.puzzle_page(level, made.number, made.layout))
    io.save("{folder}/{name}-key.svg", loose_page.key_page(made))
    Console.print("{name}: {made.answer_text()}")
  }
}

// Making puzzles can take minutes, so the quick checks come first. The folder is changed last.
fn save_volume(plan_file: Path, folder: Path, printing: Printing) {
  claim before puzzle.make(_, _) {
    any plan.parse(_) returned planned {
      every chapter in planned.chapters { chapter.count <= chapter.to - chapter.from + 1 }
    }
  }

  claim before puzzle.make(_, _) { page_files.check returned _ }
  claim before page_files.save(_, _) { selection.choose returned _ }
  claim before Console.print(_) { page_files.save returned _ }
  claim never uses files except [files.read, page_files.save]

  planned = plan.parse(io.read_text(plan_file))
  plan.check_ranges(planned)
  page_files.check(folder)

  made = Volume(planned, printing.paper, printing.keys)
  page_files.save(made, folder)
  for line in made.listing() { Console.print(line) }
}

fn run(options: Options) {
  match options.command {
    :puzzle(number, output) => {
      made = puzzle.make(options.level, number)
      output.write(loose_page.puzzle_page(made.level, made.number, made.layout))
    }
    :key(number, output) => output.write(loose_page.key_page(puzzle.make(options.level, number)))
    :answer(number) => Console.print(puzzle.make(options.level, number).answer_text())
    :book(folder, book) => save_book(folder.path(), options.level, book)
    :volume(plan_file, folder, printing) => save_volume(plan_file.path(), folder.path(), printing)
  }
}

fn main() -> u8 {
  options = cli.read<Options>("hose") catch e { return cli.report(e) }
  run(options) catch e {
    return match e {
      plan.BadPlan(reason) => io.report(2, "hose: {reason}")
      plan.TooFewNumbers(reason) => io.report(1, "hose: {reason}")
      selection.RanOut(reason) => io.report(1, "hose: {reason}")
      page_files.NotPlainFile(reason) => io.report(1, "hose: {reason}")
      io.Error(reason) => io.report(1, "hose: {reason}")
    }
  }

  0
}

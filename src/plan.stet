// Reads and checks the plan of a volume: its title, and what each chapter wishes for.
import ./puzzle { Level, Number }

pub const max_puzzles = 500
const max_chapters = 12
const max_title_characters = 40
const default_title = "Pull the Hose Tight"

// How many numbers a chapter tries if it has no `to`.
const default_tries = 1000

pub data Plan { title: Text, chapters: List<Chapter> }
  where 1 <= chapters.size <= max_chapters, chapters.sum(chapter => chapter.count) <= max_puzzles

pub type Count = Int where 1 <= it <= max_puzzles

pub data Chapter {
  line: Int,  // Where it is in the plan.
  level: Level,
  count: Count,
  from: Number,
  to: Number,
  bends: Int?,
  needs_decoy: Bool,
} where from <= to

// How many puzzles come before chapter c, which is also the index of its first.
pub spec fn puzzles_before(chapters: [Chapter], c: Int) -> Int {
  chapters[..c].sum(earlier => earlier.count)
}

pub type BadPlan = at_line(Int, Fault) | no_chapters

pub table Fault     | message: LogLine {
  unknown_start     | "a line has to start with title, easy, medium or hard"
  bad_title         | "a title has 1 to 40 characters"
  second_title      | "the plan already has a title"
  bad_count         | "the level has to be followed by a count from 1 to 500"
  unknown_wish      | "only from, to, bends and decoy may follow the count"
  repeated_wish     | "from, to, bends and decoy may each be given only once"
  bad_number        | "from, to and bends each need a whole number from 1 to 9223372036854775807"
  impossible_bends  | "the level never has those bends: easy has 2 or 3, medium 3 to 5, and hard 4 to 7"
  to_below_from     | "to is below from"
  too_many_chapters | "a plan has at most 12 chapters"
  too_many_puzzles  | "a plan has at most 500 puzzles"
}

BadPlan is Shown {
  fn text(self) -> LogLine {
    match self {
      :at_line(line, fault) => "line {line}: {fault.message}"
      :no_chapters => "the plan has no chapters"
    }
  }
}

pub fn parse(text: Str) -> Plan {
  var title: Text? = none, chapters = List<Chapter>()
  for index, untrimmed in text.lines() {
    (line, content) = (index + 1, untrimmed.trim())
    if content.is_empty() or content.starts_with("#") { continue }

    words = content.words().list()
    if words[0] == "title" {
      if title is not none { fail BadPlan.at_line(line, :second_title) }
      title = parse_title(content.trim_prefix("title").trim(), line)
      continue
    }

    chapters.push(parse_chapter(words, line))
    if chapters.size > max_chapters { fail BadPlan.at_line(line, :too_many_chapters) }
    if chapters.sum(chapter => chapter.count) > max_puzzles {
      fail BadPlan.at_line(line, :too_many_puzzles)
    }
  }

  if chapters.is_empty() { fail BadPlan.no_chapters }
  Plan { title: title else default_title, chapters }
}

fn parse_title(title: Str, line: Int) -> Text {
  if not (1 <= title.char_count() <= max_title_characters) {
    fail BadPlan.at_line(line, :bad_title)
  }

  title
}

fn parse_chapter(words: [Str], line: Int) -> Chapter {
  level = Level.from_name(words[0]) else fail BadPlan.at_line(line, :unknown_start)
  wanted = number_at(words, 1) else fail BadPlan.at_line(line, :bad_count)
  count = Count.of(wanted) else fail BadPlan.at_line(line, :too_many_puzzles)

  var numbers = Map<Text, Number>(), needs_decoy = false, at = 2
  while at < words.size {
    wish = words[at]
    match wish {
      "decoy" => {
        if needs_decoy { fail BadPlan.at_line(line, :repeated_wish) }
        needs_decoy = true
        at += 1
      }
      "from" | "to" | "bends" => {
        if numbers.has(wish) { fail BadPlan.at_line(line, :repeated_wish) }
        numbers[wish] = number_at(words, at + 1) else fail BadPlan.at_line(line, :bad_number)
        at += 2
      }
      else => fail BadPlan.at_line(line, :unknown_wish)
    }
  }

  from = numbers.get("from") else 1
  to = numbers.get("to") else last_to_try(from)
  if to < from { fail BadPlan.at_line(line, :to_below_from) }

  bends = numbers.get("bends")
  if bends is some(wished) and not (level.least_bends <= wished <= level.most_bends) {
    fail BadPlan.at_line(line, :impossible_bends)
  }

  Chapter { line, level, count, from, to, bends, needs_decoy }
}

// No puzzle has a number above the largest Int, so there are fewer to try near it.
fn last_to_try(from: Number) -> Number { from + min(default_tries - 1, Int.max_value() - from) }

fn number_at(words: [Str], at: Int) -> Number? {
  word = try words.get(at)
  Number.of(try word.parse_digits(10))
}

pub data TooFewNumbers { line: Int, numbers: Int, wanted: Int }

TooFewNumbers is Shown {
  fn text(self) -> LogLine {
    "line {@line}: the chapter wants {@wanted} puzzles, but its range of numbers only has {@numbers}"
  }
}

// Fails at the first chapter that no choice of puzzles could fill.
pub fn check_ranges(wanted: Plan) {
  claim fails == any chapter in wanted.chapters { chapter.count > chapter.to - chapter.from + 1 }

  for chapter in wanted.chapters {
    numbers = chapter.to - chapter.from + 1
    if chapter.count > numbers {
      fail TooFewNumbers { line: chapter.line, numbers, wanted: chapter.count }
    }
  }
}

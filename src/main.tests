// These tests run the real main on a simulated machine. Those of `volume` are in volume_command/.
import server/scenarios { CommandResult, read_file, run_command }

pub fn with_tool(scene: fn()) { scenarios.run(main, autostart: false, scene) }

fn saved_files() -> List<Text> {
  scenarios.main_host().edit_disk(disk => disk.files.keys()).sorted()
}

test "answer prints the letters of the puzzle that was asked for" with scenarios {
  with_tool(() => {
    medium = puzzle.make(:medium, 3).answer_text()
    easy = puzzle.make(:easy, 3).answer_text()
    expect run_command("answer 3") == CommandResult { stdout: "{medium}\n" }
    expect run_command("answer 3 --level easy") == CommandResult { stdout: "{easy}\n" }
  })
}

test "answer is of a medium puzzle, unless a level is given" with scenarios {
  set_time_limit(180s)
  with_tool(() => {
    expect run_command("answer 7") == CommandResult { stdout: "C, D, G, F\n" }
    expect run_command("answer 5 --level hard") == CommandResult { stdout: "H, F, G, L\n" }
  })
}

test "a wrong command line is refused" with scenarios {
  with_tool(() => {
    result = run_command(each("", "answer", "answer 0", "answer x", "answer 1 --level cruel"))
    expect result.exit_code == 2 and result.stdout == "" and result.stderr != ""
  })
}

test "a picture is printed, or saved by --out" with scenarios {
  with_tool(() => {
    printed = run_command("puzzle 2 -l easy")
    expect printed.exit_code == 0 and printed.stdout.contains("No. 2 · easy")
    expect run_command("puzzle 2 -l easy -o two.svg") == CommandResult {}
    expect read_file("two.svg") == printed.stdout
  })
}

test "a key replaces a file of the same name" with scenarios {
  with_tool(() => {
    scenarios.write_file("key.svg", "an old key\n")
    expect run_command("key 7 -l easy -o key.svg") == CommandResult {}
    expect read_file("key.svg") == run_command("key 7 -l easy").stdout
  })
}

test "a picture that can't be saved is reported" with scenarios {
  with_tool(() => {
    result = run_command("puzzle {each("2 -l easy -o nowhere/two.svg", "7 -o nowhere/puzzle.svg")}")
    expect result.exit_code == 1 and result.stderr.contains("no such file or folder")
    expect result.stderr.contains("nowhere") and result.stdout == "" and saved_files() == []
  })
}

test "key draws the answer, and puzzle doesn't" with scenarios {
  with_tool(() => {
    expect run_command("key 1").stdout.contains(">Answer: C, D, F<")
    expect run_command("puzzle 1").stdout.contains(">Answer:<")
  })
}

test "a book has the same pages and answers as the single commands give" with scenarios {
  with_tool(() => {
    result = run_command("book out/pages --first 9 --count 2 -l easy")
    ninth = run_command("answer 9 -l easy").stdout
    tenth = run_command("answer 10 -l easy").stdout
    expect result == CommandResult { stdout: "easy-009: {ninth}easy-010: {tenth}" }
    expect read_file("out/pages/easy-009-puzzle.svg") == run_command("puzzle 9 -l easy").stdout
    expect read_file("out/pages/easy-010-key.svg") == run_command("key 10 -l easy").stdout
    expect read_file("out/pages/easy-011-key.svg") is none
  })
}

test "a book saves a puzzle and a key for each line that it prints" with scenarios {
  (folder, options, stdout) = each(
    (
      "pages",
      "-l easy",
      """
        easy-001: A, E
        easy-002: F, E
        easy-003: D, F
        easy-004: A, D
        easy-005: A, D
        easy-006: D, C
        easy-007: C, E
        easy-008: C, D
        easy-009: B, D
        easy-010: A, E

        """,
    ),
    (
      "new/pages",
      "--level easy --first 999 --count 3",
      "easy-999: C, E\neasy-1000: B, D\neasy-1001: B, C\n",
    ),
  )

  with_tool(() => {
    expect run_command("book {folder} {options}") == CommandResult { stdout }
    var pages = List<Text>()
    for line in stdout.lines() {
      for kind in ["puzzle", "key"] { pages.push("{folder}/{line.cut(':').0}-{kind}.svg") }
    }

    expect saved_files() == pages.sorted()
  })
}

test "a book can't be empty, or run past the largest number" with scenarios {
  with_tool(() => {
    expect run_command("book out -n 0").exit_code == 2
    too_far = run_command("book pages --first {Int.max_value()} -n 2")
    expect too_far.exit_code == 2 and too_far.stdout == "" and too_far.stderr.contains("large")
    expect saved_files() == []
    expect run_command("book out --first {Int.max_value()} -n 1 -l easy").exit_code == 0
  })
}

test "a book has puzzles 1 to 10 by default, and saving replaces a file" with scenarios {
  with_tool(() => {
    expect run_command("book out -l easy").stdout.lines().map(line => line[..8]).join(" ")
      == "easy-001 easy-002 easy-003 easy-004 easy-005 easy-006 easy-007 easy-008 easy-009 easy-010"
    first_key = read_file("out/easy-001-key.svg")
    expect run_command("key 2 -l easy -o out/easy-001-key.svg") == CommandResult {}
    expect read_file("out/easy-001-key.svg") == read_file("out/easy-002-key.svg")
    expect run_command("book out -l easy -n 1").exit_code == 0
    expect read_file("out/easy-001-key.svg") == first_key
  })
}

test "a book that can't be saved is reported, and prints no answers" with scenarios {
  with_tool(() => {
    scenarios.write_file("out", "a file is in the folder's place")
    result = run_command("book out -l easy -n 1")
    expect result.exit_code == 1 and result.stdout == "" and result.stderr.starts_with("hose: ")
  })
}

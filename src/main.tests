// These tests run the real main on a simulated machine.
import server/scenarios { CommandResult, read_file, run_command }

fn with_tool(scene: fn()) { scenarios.run(main, autostart: false, scene) }

test "answer prints the letters of the puzzle that was asked for" with scenarios {
  with_tool(() => {
    medium = puzzle.make(:medium, 3).answer_text()
    easy = puzzle.make(:easy, 3).answer_text()
    expect run_command("answer 3") == CommandResult { stdout: "{medium}\n" }
    expect run_command("answer 3 --level easy") == CommandResult { stdout: "{easy}\n" }
  })
}

test "a wrong command line is refused" with scenarios {
  with_tool(() => {
    result = run_command(each("", "answer", "answer 0", "answer x", "answer 1 --level cruel"))
    expect result.exit_code == 2 and result.stdout == "" and result.stderr != ""
  })
}

test "a picture is printed, or saved by --out" with scenarios {
  with_tool(() => {
    printed = run_command("puzzle 2 -l easy")
    expect printed.exit_code == 0 and printed.stdout.contains("No. 2 · easy")
    expect run_command("puzzle 2 -l easy -o two.svg") == CommandResult {}
    expect read_file("two.svg") == printed.stdout
  })
}

test "a picture that can't be saved is reported" with scenarios {
  with_tool(() => {
    result = run_command("puzzle 2 -l easy -o nowhere/two.svg")
    expect result.exit_code == 1 and result.stderr.contains("no such file or folder")
  })
}

test "a book has the same pages and answers as the single commands give" with scenarios {
  with_tool(() => {
    result = run_command("book out/pages --first 9 --count 2 -l easy")
    ninth = run_command("answer 9 -l easy").stdout
    tenth = run_command("answer 10 -l easy").stdout
    expect result == CommandResult { stdout: "easy-009: {ninth}easy-010: {tenth}" }
    expect read_file("out/pages/easy-009-puzzle.svg") == run_command("puzzle 9 -l easy").stdout
    expect read_file("out/pages/easy-010-key.svg") == run_command("key 10 -l easy").stdout
    expect read_file("out/pages/easy-011-key.svg") is none
  })
}

test "a book can't be empty, or run past the largest number" with scenarios {
  with_tool(() => {
    expect run_command("book out -n 0").exit_code == 2
    expect run_command("book out --first {Int.max_value()} -n 2").exit_code == 2
    expect run_command("book out --first {Int.max_value()} -n 1 -l easy").exit_code == 0
  })
}

test "key draws the answer, and puzzle doesn't" with scenarios {
  with_tool(() => {
    expect run_command("key 1").stdout.contains(">Answer: C, D, F<")
    expect run_command("puzzle 1").stdout.contains(">Answer:<")
  })
}

test "a book has puzzles 1 to 10 by default, and saving replaces a file" with scenarios {
  with_tool(() => {
    expect run_command("book out -l easy").stdout.lines().map(line => line[..8]).join(" ")
      == "easy-001 easy-002 easy-003 easy-004 easy-005 easy-006 easy-007 easy-008 easy-009 easy-010"
    first_key = read_file("out/easy-001-key.svg")
    expect run_command("key 2 -l easy -o out/easy-001-key.svg") == CommandResult {}
    expect read_file("out/easy-001-key.svg") == read_file("out/easy-002-key.svg")
    expect run_command("book out -l easy -n 1").exit_code == 0
    expect read_file("out/easy-001-key.svg") == first_key
  })
}

test "a book that can't be saved is reported, and prints no answers" with scenarios {
  with_tool(() => {
    scenarios.write_file("out", "a file is in the folder's place")
    result = run_command("book out -l easy -n 1")
    expect result.exit_code == 1 and result.stdout == "" and result.stderr.starts_with("hose: ")
  })
}

fn run_volume(plan_text: Str, options: Str = "") -> CommandResult {
  scenarios.write_file("plan.txt", plan_text)
  run_command("volume plan.txt out {options}")
}

test "a volume of one puzzle has eight pages" with scenarios {
  with_tool(() => {
    result = run_volume("easy 1\n")
    stdout = """
      1: easy-001, page 4, key on page 6: A, E
      8 pages

      """
    expect result == CommandResult { stdout }
  })
}

test "a volume runs through all three levels" with scenarios {
  set_time_limit(180s)
  with_tool(() => {
    result = run_volume(
      "title Tangles & Knots <1>\n\n# A gentle start\neasy 9\nmedium 2 bends 4\nhard 2 from 5\n"
    )
    stdout = """
      1: easy-001, page 4, key on page 18: A, E
      2: easy-002, page 5, key on page 18: F, E
      3: easy-003, page 6, key on page 18: D, F
      4: easy-004, page 7, key on page 18: A, D
      5: easy-006, page 8, key on page 19: D, C
      6: easy-007, page 9, key on page 19: C, E
      7: easy-008, page 10, key on page 19: C, D
      8: easy-009, page 11, key on page 19: B, D
      9: easy-010, page 12, key on page 20: A, E
      10: medium-004, page 13, key on page 20: B, G, H, I
      11: medium-007, page 14, key on page 20: C, D, G, F
      12: hard-005, page 15, key on page 20: H, F, G, L
      13: hard-006, page 16, key on page 21: B, C, H, I
      24 pages

      """
    expect result == CommandResult { stdout }
  })
}

test "a volume on A4 has six keys to a page" with scenarios {
  with_tool(() => {
    result = run_volume("easy 3 from 2\neasy 3 bends 3\neasy 4\n", "--paper a4")
    stdout = """
      1: easy-002, page 4, key on page 14: F, E
      2: easy-003, page 5, key on page 14: D, F
      3: easy-004, page 6, key on page 14: A, D
      4: easy-034, page 7, key on page 14: C, D, F
      5: easy-040, page 8, key on page 14: A, B, E
      6: easy-041, page 9, key on page 14: B, D, E
      7: easy-001, page 10, key on page 15: A, E
      8: easy-006, page 11, key on page 15: D, C
      9: easy-007, page 12, key on page 15: C, E
      10: easy-008, page 13, key on page 15: C, D
      16 pages

      """
    expect result == CommandResult { stdout }
  })
}

test "a volume on letter paper leaves out the worked example, and finds decoys" with scenarios {
  with_tool(() => {
    result = run_volume(
      "easy 3 from 214\nmedium 2 to 49 decoy from 21\neasy 1 decoy from 440\n",
      "--paper letter",
    )
    stdout = """
      1: easy-214, page 4, key on page 10: A, B, C
      2: easy-216, page 5, key on page 10: D, C
      3: easy-217, page 6, key on page 10: C, E
      4: medium-021, page 7, key on page 10: D, H, I
      5: medium-049, page 8, key on page 10: A, B, H
      6: easy-460, page 9, key on page 10: B, D
      12 pages

      """
    expect result == CommandResult { stdout }
  })
}

test "a volume repeats an answer only after five others" with scenarios {
  with_tool(() => {
    result =
      run_volume("easy 1 from 8 to 8\neasy 4 from 1 to 4\neasy 1 from 12\neasy 1 from 14 to 14\n")
    stdout = """
      1: easy-008, page 4, key on page 12: C, D
      2: easy-001, page 5, key on page 12: A, E
      3: easy-002, page 6, key on page 12: F, E
      4: easy-003, page 7, key on page 12: D, F
      5: easy-004, page 8, key on page 13: A, D
      6: easy-015, page 9, key on page 13: B, D
      7: easy-014, page 10, key on page 13: C, D
      16 pages

      """
    expect result == CommandResult { stdout }
  })
}

test "each chapter's keys can come right after it" with scenarios {
  with_tool(() => {
    result = run_volume("easy 5\nmedium 5\n", "--keys chapter")
    stdout = """
      1: easy-001, page 4, key on page 9: A, E
      2: easy-002, page 5, key on page 9: F, E
      3: easy-003, page 6, key on page 9: D, F
      4: easy-004, page 7, key on page 9: A, D
      5: easy-006, page 8, key on page 10: D, C
      6: medium-001, page 11, key on page 16: C, D, F
      7: medium-002, page 12, key on page 16: I, E, D
      8: medium-003, page 13, key on page 16: B, G, F
      9: medium-004, page 14, key on page 16: B, G, H, I
      10: medium-005, page 15, key on page 17: B, E, F
      20 pages

      """
    expect result == CommandResult { stdout }
  })
}

test "keys at the back can be asked for by name" with scenarios {
  with_tool(() => {
    result = run_volume("easy 5\nmedium 5\n", "--keys back")
    stdout = """
      1: easy-001, page 4, key on page 14: A, E
      2: easy-002, page 5, key on page 14: F, E
      3: easy-003, page 6, key on page 14: D, F
      4: easy-004, page 7, key on page 14: A, D
      5: easy-006, page 8, key on page 15: D, C
      6: medium-001, page 9, key on page 15: C, D, F
      7: medium-002, page 10, key on page 15: I, E, D
      8: medium-003, page 11, key on page 15: B, G, F
      9: medium-004, page 12, key on page 16: B, G, H, I
      10: medium-005, page 13, key on page 16: B, E, F
      16 pages

      """
    expect result == CommandResult { stdout }
  })
}

test "a chapter's keys may start on an odd page" with scenarios {
  with_tool(() => {
    result = run_volume("easy 13\n", "--keys chapter")
    stdout = """
      1: easy-001, page 4, key on page 17: A, E
      2: easy-002, page 5, key on page 17: F, E
      3: easy-003, page 6, key on page 17: D, F
      4: easy-004, page 7, key on page 17: A, D
      5: easy-006, page 8, key on page 18: D, C
      6: easy-007, page 9, key on page 18: C, E
      7: easy-008, page 10, key on page 18: C, D
      8: easy-009, page 11, key on page 18: B, D
      9: easy-010, page 12, key on page 19: A, E
      10: easy-011, page 13, key on page 19: A, C
      11: easy-013, page 14, key on page 19: F, E
      12: easy-016, page 15, key on page 19: C, B
      13: easy-017, page 16, key on page 20: D, F
      20 pages

      """
    expect result == CommandResult { stdout }
  })
}

test "keys follow chapters of all three levels on A4" with scenarios {
  set_time_limit(180s)
  with_tool(() => {
    result = run_volume(
      "title Three Lawns\neasy 7\nmedium 3 bends 4\nhard 1 from 5\n",
      "--paper a4 --keys chapter",
    )
    stdout = """
      1: easy-001, page 4, key on page 11: A, E
      2: easy-002, page 5, key on page 11: F, E
      3: easy-003, page 6, key on page 11: D, F
      4: easy-004, page 7, key on page 11: A, D
      5: easy-006, page 8, key on page 11: D, C
      6: easy-007, page 9, key on page 11: C, E
      7: easy-008, page 10, key on page 12: C, D
      8: medium-004, page 13, key on page 16: B, G, H, I
      9: medium-007, page 14, key on page 16: C, D, G, F
      10: medium-008, page 15, key on page 16: D, C, I, F
      11: hard-005, page 17, key on page 18: H, F, G, L
      20 pages

      """
    expect result == CommandResult { stdout }
  })
}

test "keys follow chapters on letter paper" with scenarios {
  with_tool(() => {
    result = run_volume("easy 2\neasy 5\neasy 8\n", "--paper letter --keys chapter")
    stdout = """
      1: easy-001, page 4, key on page 6: A, E
      2: easy-002, page 5, key on page 6: F, E
      3: easy-003, page 7, key on page 12: D, F
      4: easy-004, page 8, key on page 12: A, D
      5: easy-006, page 9, key on page 12: D, C
      6: easy-007, page 10, key on page 12: C, E
      7: easy-008, page 11, key on page 12: C, D
      8: easy-009, page 13, key on page 21: B, D
      9: easy-010, page 14, key on page 21: A, E
      10: easy-011, page 15, key on page 21: A, C
      11: easy-013, page 16, key on page 21: F, E
      12: easy-016, page 17, key on page 21: C, B
      13: easy-017, page 18, key on page 21: D, F
      14: easy-018, page 19, key on page 22: B, D
      15: easy-021, page 20, key on page 22: B, C
      24 pages

      """
    expect result == CommandResult { stdout }
  })
}

test "a short chapter's last puzzle doesn't face its key" with scenarios {
  with_tool(() => {
    result = run_volume("easy 3\n", "--keys chapter")
    stdout = """
      1: easy-001, page 4, key on page 8: A, E
      2: easy-002, page 5, key on page 8: F, E
      3: easy-003, page 6, key on page 8: D, F
      8 pages

      """
    expect result == CommandResult { stdout }
  })
}

test "an unknown place for the keys is a wrong command line" with scenarios {
  with_tool(() => {
    result = run_volume("easy 2\n", "--keys front")
    expect result.exit_code == 2 and result.stdout == "" and result.stderr.contains("--keys")
  })
}

test "a chapter that runs out fails in the same way with keys after it" with scenarios {
  with_tool(() => {
    scenarios.write_file("out/page-001.svg", "old")
    result = run_volume("easy 6\nmedium 2 decoy to 48\n", "--keys chapter")
    expect result.exit_code == 1 and result.stdout == "" and result.stderr.contains("line 2")
    expect read_file("out/page-001.svg") == "old"
  })
}

test "a plan that fails says why, and leaves the folder as it was" with scenarios {
  (plan_text, exit_code, reason) = each(
    (
      "easy 2\n\nmedium 2 decoy to 48\n",
      1,
      "line 3: the chapter ran out of numbers, and found 1 of 2",
    ),
    (
      "# Too many bends for the level\nmedium 2\neasy 2 bends 4\n",
      2,
      "line 3: the level never has",
    ),
    ("easy 2 from 3 from 4\n", 2, "line 1: from, to, bends and decoy may each be given only once"),
    ("easy 2 to 1\neasy 1 from 2 to 1\n", 2, "line 2: to is below from"),
    ("title Nothing\n", 2, "the plan has no chapters"),
  )

  with_tool(() => {
    for page in ["001", "099"] { scenarios.write_file("out/page-{page}.svg", "old") }
    result = run_volume(plan_text)
    expect result.exit_code == exit_code and result.stdout == ""
    expect result.stderr.starts_with("hose: {reason}")
    for page in ["001", "099"] { expect read_file("out/page-{page}.svg") == "old" }
  })
}

test "a plan that can't be read exits with 1, and an unknown paper with 2" with scenarios {
  with_tool(() => {
    missing = run_command("volume plan.txt out")
    expect missing.exit_code == 1 and missing.stdout == "" and missing.stderr.contains("plan.txt")
    expect run_volume("easy 1", "--paper a5").exit_code == 2
  })
}

test "a volume removes a longer one's pages, and touches no other file" with scenarios {
  others = [
    "notes.txt", "page-000.svg", "page-9.svg", "page-0009.svg", "page-649.svg", "page-009.svg.bak",
    "old-page-009.svg", "page-+09.svg", "page-20.svg/in-a-folder",
  ]

  with_tool(() => {
    expect run_volume("easy 5").stdout.ends_with("\n12 pages\n")
    for name in others { scenarios.write_file("out/{name}", "mine") }
    scenarios.write_file("out/page-628.svg", "the last page of the longest with keys at the back")
    scenarios.write_file("out/page-648.svg", "the longest volume's last page")

    expect run_volume("easy 1").exit_code == 0
    made = Volume(plan.parse("easy 1"), :square, :back)
    for page in 1..=8 { expect read_file("out/page-00{page}.svg") == made.page(page) }
    for page in ["009", "010", "011", "012", "628", "648"] {
      expect read_file("out/page-{page}.svg") is none
    }

    for name in others { expect read_file("out/{name}") == "mine" }
  })
}

test "a volume that can't be saved is reported, and prints no puzzles" with scenarios {
  with_tool(() => {
    scenarios.write_file(each("out", "out/page-008.svg/file"), "in the way")
    result = run_volume("easy 1")
    expect result.exit_code == 1 and result.stdout == "" and result.stderr.starts_with("hose: ")
  })
}

// The second runs while the first is paused, before each of its file operations in turn.
test "two runs into one folder end as if one had followed the other" with scenarios {
  set_time_limit(300s)
  with_tool(() => {
    scenarios.write_file("short.txt", "easy 1")
    scenarios.write_file("long.txt", "easy 5 from 2")
    if each(true, false) { scenarios.write_file("out/page-020.svg", "old") }
    scenarios.check_concurrent("volume short.txt out", "volume long.txt out")
  })
}

test "a folder in the place of a longer volume's page is refused, and named" with scenarios {
  with_tool(() => {
    scenarios.write_file("out/page-020.svg/note.txt", "mine\n")
    stderr = "hose: \"out/page-020.svg\": it has a page's name, but isn't a plain file\n"
    expect run_volume("easy 1\n") == CommandResult { exit_code: 1, stderr }
  })
}

// `hard 100` takes minutes, so a test that made it would run out of time.
test "a run that can't succeed is refused at once" with scenarios {
  no_files: List<Text> = []
  (plan_text, folder, files, exit_code, named) = each(
    (
      "medium 2 decoy to 48\neasy 2 from 3 to 4\neasy 3 from 7 to 8\nhard 2 to 1\n",
      "notes.txt",
      ["notes.txt"],
      1,
      "line 3",
    ),
    ("hard 100\neasy 10 from 100 to 105\n", "out", no_files, 1, "line 2"),
    ("easy 10 from 100 to 105\neasy 2 bends 4\n", "out", no_files, 2, "line 2"),
    ("hard 100\n", "notes.txt/pages", ["notes.txt"], 1, "notes.txt"),
    (
      "hard 100\n",
      "out",
      ["out/page-004.svg", "out/page-009.svg/note.txt", "out/page-648.svg/note.txt"],
      1,
      "page-009.svg",
    ),
  )

  with_tool(() => {
    for file in files { scenarios.write_file(file, "mine\n") }
    scenarios.write_file("plan.txt", plan_text)
    result = run_command("volume plan.txt {folder}")
    expect result.exit_code == exit_code and result.stdout == "" and result.stderr.contains(named)
    for file in files { expect read_file(file) == "mine\n" }
  })
}

test "of any mix of faults, the first in order is named, and the disk isn't changed"
    with scenarios {
  bad_line = each("", "easy 1 bends 4")
  (chapters, short_line) = each(
    ("easy 2 from 7 to 8\neasy 1 to 1", ""),
    ("easy 3 from 7 to 8\neasy 2 to 1", "line 2"),
    ("easy 2 from 7 to 8\neasy 2 from {Int.max_value()}", "line 3"),
  )

  (folder, bad_path) = each(
    ("new/out", ""),
    ("plan.txt", "plan.txt"),
    ("plan.txt/new/out", "plan.txt/new/out"),
    ("odd", "odd/page-648.svg"),
  )

  (exit_code, named) = if bad_line != "" {
    (2, "line 4")
  } else {
    (1, if short_line != "" { short_line } else { bad_path })
  }

  if named == "" { return }  // This run has no fault.
  with_tool(() => {
    scenarios.write_file("odd/page-648.svg/note.txt", "mine")
    scenarios.write_file("plan.txt", "hard 400\n{chapters}\n{bad_line}")
    changes = scenarios.main_host().edit_disk(disk => disk.changes_tried)
    result = run_command("volume plan.txt {folder}")
    expect result.exit_code == exit_code and result.stdout == "" and result.stderr.contains(named)
    expect scenarios.main_host().edit_disk(disk => disk.changes_tried) == changes
  })
}

test "chapters that share a wish take its puzzles in order" with scenarios {
  set_time_limit(180s)
  others = ["out/page-649.svg/note.txt", "out/page-20.svg/note.txt"]
  with_tool(() => {
    for file in others { scenarios.write_file(file, "mine\n") }
    scenarios.write_file("out/page-300.svg", "old\n")
    result = run_volume("medium 1 decoy from 590\n".repeat(5))
    stdout = """
      1: medium-604, page 4, key on page 10: F, C, H
      2: medium-608, page 5, key on page 10: B, H, E
      3: medium-661, page 6, key on page 10: E, F, G
      4: medium-671, page 7, key on page 10: C, D, F
      5: medium-674, page 8, key on page 11: B, I, G
      12 pages

      """
    expect result == CommandResult { stdout }
    expect read_file("out/page-300.svg") is none
    for file in others { expect read_file(file) == "mine\n" }
  })
}

test "later chapters take what earlier ones passed over" with scenarios {
  set_time_limit(180s)
  with_tool(() => {
    result = run_volume("""
      easy 5
      easy 1 bends 3
      medium 1 decoy
      easy 3
      medium 2
      medium 1 decoy
      medium 2 bends 4
      easy 2 bends 3
      easy 2 to 14
      """)
    stdout = """
      1: easy-001, page 4, key on page 24: A, E
      2: easy-002, page 5, key on page 24: F, E
      3: easy-003, page 6, key on page 24: D, F
      4: easy-004, page 7, key on page 24: A, D
      5: easy-006, page 8, key on page 25: D, C
      6: easy-034, page 9, key on page 25: C, D, F
      7: medium-021, page 10, key on page 25: D, H, I
      8: easy-007, page 11, key on page 25: C, E
      9: easy-008, page 12, key on page 26: C, D
      10: easy-009, page 13, key on page 26: B, D
      11: medium-002, page 14, key on page 26: I, E, D
      12: medium-003, page 15, key on page 26: B, G, F
      13: medium-049, page 16, key on page 27: A, B, H
      14: medium-004, page 17, key on page 27: B, G, H, I
      15: medium-007, page 18, key on page 27: C, D, G, F
      16: easy-040, page 19, key on page 27: A, B, E
      17: easy-041, page 20, key on page 28: B, D, E
      18: easy-005, page 21, key on page 28: A, D
      19: easy-010, page 22, key on page 28: A, E
      28 pages

      """
    expect result == CommandResult { stdout }
  })
}

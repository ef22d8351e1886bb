// Runs that are refused before they save: the exit code, the message, and which fault is named.
import server/scenarios { CommandResult, read_file, run_command }
import ../main { with_tool }
import ./helpers { run_volume }

test "an unknown place for the keys is a wrong command line" with scenarios {
  with_tool(() => {
    result = run_volume("easy 2\n", "--keys front")
    expect result.exit_code == 2 and result.stdout == "" and result.stderr.contains("--keys")
  })
}

test "a plan that can't be read exits with 1, and an unknown paper with 2" with scenarios {
  with_tool(() => {
    missing = run_command("volume plan.txt out")
    expect missing.exit_code == 1 and missing.stdout == "" and missing.stderr.contains("plan.txt")
    expect run_volume("easy 1", "--paper a5").exit_code == 2
  })
}

test "a plan that fails says why, and leaves the folder as it was" with scenarios {
  (plan_text, exit_code, reason) = each(
    (
      "easy 2\n\nmedium 2 decoy to 48\n",
      1,
      "line 3: the chapter ran out of numbers, and found 1 of 2",
    ),
    (
      "# Too many bends for the level\nmedium 2\neasy 2 bends 4\n",
      2,
      "line 3: the level never has",
    ),
    ("easy 2 from 3 from 4\n", 2, "line 1: from, to, bends and decoy may each be given only once"),
    ("easy 2 to 1\neasy 1 from 2 to 1\n", 2, "line 2: to is below from"),
    ("title Nothing\n", 2, "the plan has no chapters"),
  )

  with_tool(() => {
    for page in ["001", "099"] { scenarios.write_file("out/page-{page}.svg", "old") }
    result = run_volume(plan_text)
    expect result.exit_code == exit_code and result.stdout == ""
    expect result.stderr.starts_with("hose: {reason}")
    for page in ["001", "099"] { expect read_file("out/page-{page}.svg") == "old" }
  })
}

test "a chapter that runs out fails in the same way with keys after it" with scenarios {
  with_tool(() => {
    scenarios.write_file("out/page-001.svg", "old")
    result = run_volume("easy 6\nmedium 2 decoy to 48\n", "--keys chapter")
    expect result.exit_code == 1 and result.stdout == "" and result.stderr.contains("line 2")
    expect read_file("out/page-001.svg") == "old"
  })
}

test "a folder in the place of a longer volume's page is refused, and named" with scenarios {
  with_tool(() => {
    scenarios.write_file("out/page-020.svg/note.txt", "mine\n")
    stderr = "hose: \"out/page-020.svg\": it has a page's name, but isn't a plain file\n"
    expect run_volume("easy 1\n") == CommandResult { exit_code: 1, stderr }
  })
}

test "a file in the folder's place is refused, and so is a folder in a page's" with scenarios {
  with_tool(() => {
    scenarios.write_file(each("out", "out/page-008.svg/file"), "in the way")
    result = run_volume("easy 1")
    expect result.exit_code == 1 and result.stdout == "" and result.stderr.starts_with("hose: ")
  })
}

// `hard 100` takes minutes, so a test that made it would run out of time.
test "a run that can't succeed is refused at once" with scenarios {
  no_files: List<Text> = []
  (plan_text, folder, files, exit_code, named) = each(
    (
      "medium 2 decoy to 48\neasy 2 from 3 to 4\neasy 3 from 7 to 8\nhard 2 to 1\n",
      "notes.txt",
      ["notes.txt"],
      1,
      "line 3",
    ),
    ("hard 100\neasy 10 from 100 to 105\n", "out", no_files, 1, "line 2"),
    ("easy 10 from 100 to 105\neasy 2 bends 4\n", "out", no_files, 2, "line 2"),
    ("hard 100\n", "notes.txt/pages", ["notes.txt"], 1, "notes.txt"),
    (
      "hard 100\n",
      "out",
      ["out/page-004.svg", "out/page-009.svg/note.txt", "out/page-648.svg/note.txt"],
      1,
      "page-009.svg",
    ),
  )

  with_tool(() => {
    for file in files { scenarios.write_file(file, "mine\n") }
    scenarios.write_file("plan.txt", plan_text)
    result = run_command("volume plan.txt {folder}")
    expect result.exit_code == exit_code and result.stdout == "" and result.stderr.contains(named)
    for file in files { expect read_file(file) == "mine\n" }
  })
}

test "of any mix of faults, the first in order is named, and the disk isn't changed"
    with scenarios {
  bad_line = each("", "easy 1 bends 4")
  (chapters, short_line) = each(
    ("easy 2 from 7 to 8\neasy 1 to 1", ""),
    ("easy 3 from 7 to 8\neasy 2 to 1", "line 2"),
    ("easy 2 from 7 to 8\neasy 2 from {Int.max_value()}", "line 3"),
  )

  (folder, bad_path) = each(
    ("new/out", ""),
    ("plan.txt", "plan.txt"),
    ("plan.txt/new/out", "plan.txt/new/out"),
    ("odd", "odd/page-648.svg"),
  )

  (exit_code, named) = if bad_line != "" {
    (2, "line 4")
  } else {
    (1, if short_line != "" { short_line } else { bad_path })
  }

  if named == "" { return }  // This run has no fault.
  with_tool(() => {
    scenarios.write_file("odd/page-648.svg/note.txt", "mine")
    scenarios.write_file("plan.txt", "hard 400\n{chapters}\n{bad_line}")
    changes = scenarios.main_host().edit_disk(disk => disk.changes_tried)
    result = run_command("volume plan.txt {folder}")
    expect result.exit_code == exit_code and result.stdout == "" and result.stderr.contains(named)
    expect scenarios.main_host().edit_disk(disk => disk.changes_tried) == changes
  })
}

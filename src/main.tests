// These tests run the real main on a simulated machine.
import server/scenarios { CommandResult, read_file, run_command }

fn with_tool(scene: fn()) { scenarios.run(main, autostart: false, scene) }

test "answer prints the letters of the puzzle that was asked for" with scenarios {
  with_tool(() => {
    medium = puzzle.make(:medium, 3).answer_text()
    easy = puzzle.make(:easy, 3).answer_text()
    expect run_command("answer 3") == CommandResult { stdout: "{medium}\n" }
    expect run_command("answer 3 --level easy") == CommandResult { stdout: "{easy}\n" }
  })
}

test "a wrong command line is refused" with scenarios {
  with_tool(() => {
    result = run_command(each("", "answer", "answer 0", "answer x", "answer 1 --level cruel"))
    expect result.exit_code == 2 and result.stdout == "" and result.stderr != ""
  })
}

test "a picture is printed, or saved by --out" with scenarios {
  with_tool(() => {
    printed = run_command("puzzle 2 -l easy")
    expect printed.exit_code == 0 and printed.stdout.contains("No. 2 · easy")
    expect run_command("puzzle 2 -l easy -o two.svg") == CommandResult {}
    expect read_file("two.svg") == printed.stdout
  })
}

test "a picture that can't be saved is reported" with scenarios {
  with_tool(() => {
    result = run_command("puzzle 2 -l easy -o nowhere/two.svg")
    expect result.exit_code == 1 and result.stderr.contains("no such file or folder")
  })
}

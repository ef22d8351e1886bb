// These tests run the real main on a simulated machine.
import server/scenarios { CommandResult, run_command }

fn with_tool(scene: fn()) { scenarios.run(main, autostart: false, scene) }

test "answer prints the letters of the puzzle that was asked for" with scenarios {
  with_tool(() => {
    medium = puzzle.make(:medium, 3).answer_text()
    easy = puzzle.make(:easy, 3).answer_text()
    expect run_command("answer 3") == CommandResult { stdout: "{medium}\n" }
    expect run_command("answer 3 --level easy") == CommandResult { stdout: "{easy}\n" }
  })
}

test "a wrong command line is refused" with scenarios {
  with_tool(() => {
    result = run_command(each("", "answer", "answer 0", "answer x", "answer 1 --level cruel"))
    expect result.exit_code == 2 and result.stdout == "" and result.stderr != ""
  })
}

// Which puzzles a volume gets, and in what order.
import server/scenarios { CommandResult, read_file }
import ../main { with_tool }
import ./helpers { run_volume }

test "a volume runs through all three levels" with scenarios {
  set_time_limit(180s)
  with_tool(() => {
    result = run_volume(
      "title Tangles & Knots <1>\n\n# A gentle start\neasy 9\nmedium 2 bends 4\nhard 2 from 5\n"
    )
    stdout = """
      1: easy-001, page 4, key on page 18: A, E
      2: easy-002, page 5, key on page 18: F, E
      3: easy-003, page 6, key on page 18: D, F
      4: easy-004, page 7, key on page 18: A, D
      5: easy-006, page 8, key on page 19: D, C
      6: easy-007, page 9, key on page 19: C, E
      7: easy-008, page 10, key on page 19: C, D
      8: easy-009, page 11, key on page 19: B, D
      9: easy-010, page 12, key on page 20: A, E
      10: medium-004, page 13, key on page 20: B, G, H, I
      11: medium-007, page 14, key on page 20: C, D, G, F
      12: hard-005, page 15, key on page 20: H, F, G, L
      13: hard-006, page 16, key on page 21: B, C, H, I
      24 pages

      """
    expect result == CommandResult { stdout }
  })
}

test "a volume ignores --level, and can take the largest numbers" with scenarios {
  with_tool(() => {
    result = run_volume(
      "  # The last two numbers\n  easy 2 from 9223372036854775806\ntitle Last Lawns #2\n",
      "--level hard",
    )
    stdout = """
      1: easy-9223372036854775806, page 4, key on page 6: A, C
      2: easy-9223372036854775807, page 5, key on page 6: B, D
      8 pages

      """
    expect result == CommandResult { stdout }
  })
}

test "a volume on letter paper leaves out the worked example, and finds decoys" with scenarios {
  with_tool(() => {
    result = run_volume(
      "easy 3 from 214\nmedium 2 to 49 decoy from 21\neasy 1 decoy from 440\n",
      "--paper letter",
    )
    stdout = """
      1: easy-214, page 4, key on page 10: A, B, C
      2: easy-216, page 5, key on page 10: D, C
      3: easy-217, page 6, key on page 10: C, E
      4: medium-021, page 7, key on page 10: D, H, I
      5: medium-049, page 8, key on page 10: A, B, H
      6: easy-460, page 9, key on page 10: B, D
      12 pages

      """
    expect result == CommandResult { stdout }
  })
}

test "a volume repeats an answer only after five others" with scenarios {
  with_tool(() => {
    result =
      run_volume("easy 1 from 8 to 8\neasy 4 from 1 to 4\neasy 1 from 12\neasy 1 from 14 to 14\n")
    stdout = """
      1: easy-008, page 4, key on page 12: C, D
      2: easy-001, page 5, key on page 12: A, E
      3: easy-002, page 6, key on page 12: F, E
      4: easy-003, page 7, key on page 12: D, F
      5: easy-004, page 8, key on page 13: A, D
      6: easy-015, page 9, key on page 13: B, D
      7: easy-014, page 10, key on page 13: C, D
      16 pages

      """
    expect result == CommandResult { stdout }
  })
}

test "chapters that share a wish take its puzzles in order" with scenarios {
  set_time_limit(180s)
  others = ["out/page-649.svg/note.txt", "out/page-20.svg/note.txt"]
  with_tool(() => {
    for file in others { scenarios.write_file(file, "mine\n") }
    scenarios.write_file("out/page-300.svg", "old\n")
    result = run_volume("medium 1 decoy from 590\n".repeat(5))
    stdout = """
      1: medium-604, page 4, key on page 10: F, C, H
      2: medium-608, page 5, key on page 10: B, H, E
      3: medium-661, page 6, key on page 10: E, F, G
      4: medium-671, page 7, key on page 10: C, D, F
      5: medium-674, page 8, key on page 11: B, I, G
      12 pages

      """
    expect result == CommandResult { stdout }
    expect read_file("out/page-300.svg") is none
    for file in others { expect read_file(file) == "mine\n" }
  })
}

test "later chapters take what earlier ones passed over" with scenarios {
  set_time_limit(180s)
  with_tool(() => {
    result = run_volume("""
      easy 5
      easy 1 bends 3
      medium 1 decoy
      easy 3
      medium 2
      medium 1 decoy
      medium 2 bends 4
      easy 2 bends 3
      easy 2 to 14
      """)
    stdout = """
      1: easy-001, page 4, key on page 24: A, E
      2: easy-002, page 5, key on page 24: F, E
      3: easy-003, page 6, key on page 24: D, F
      4: easy-004, page 7, key on page 24: A, D
      5: easy-006, page 8, key on page 25: D, C
      6: easy-034, page 9, key on page 25: C, D, F
      7: medium-021, page 10, key on page 25: D, H, I
      8: easy-007, page 11, key on page 25: C, E
      9: easy-008, page 12, key on page 26: C, D
      10: easy-009, page 13, key on page 26: B, D
      11: medium-002, page 14, key on page 26: I, E, D
      12: medium-003, page 15, key on page 26: B, G, F
      13: medium-049, page 16, key on page 27: A, B, H
      14: medium-004, page 17, key on page 27: B, G, H, I
      15: medium-007, page 18, key on page 27: C, D, G, F
      16: easy-040, page 19, key on page 27: A, B, E
      17: easy-041, page 20, key on page 28: B, D, E
      18: easy-005, page 21, key on page 28: A, D
      19: easy-010, page 22, key on page 28: A, E
      28 pages

      """
    expect result == CommandResult { stdout }
  })
}

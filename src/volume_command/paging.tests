// Which page each puzzle and key gets, on each paper and wherever the keys are.
import server/scenarios { CommandResult }
import ../main { with_tool }
import ./helpers { run_volume }

test "a volume of one puzzle has eight pages" with scenarios {
  with_tool(() => {
    result = run_volume("easy 1\n")
    stdout = """
      1: easy-001, page 4, key on page 6: A, E
      8 pages

      """
    expect result == CommandResult { stdout }
  })
}

test "a volume on A4 has six keys to a page" with scenarios {
  with_tool(() => {
    result = run_volume("easy 3 from 2\neasy 3 bends 3\neasy 4\n", "--paper a4")
    stdout = """
      1: easy-002, page 4, key on page 14: F, E
      2: easy-003, page 5, key on page 14: D, F
      3: easy-004, page 6, key on page 14: A, D
      4: easy-034, page 7, key on page 14: C, D, F
      5: easy-040, page 8, key on page 14: A, B, E
      6: easy-041, page 9, key on page 14: B, D, E
      7: easy-001, page 10, key on page 15: A, E
      8: easy-006, page 11, key on page 15: D, C
      9: easy-007, page 12, key on page 15: C, E
      10: easy-008, page 13, key on page 15: C, D
      16 pages

      """
    expect result == CommandResult { stdout }
  })
}

test "keys at the back can be asked for by name" with scenarios {
  with_tool(() => {
    result = run_volume("easy 5\nmedium 5\n", "--keys back")
    stdout = """
      1: easy-001, page 4, key on page 14: A, E
      2: easy-002, page 5, key on page 14: F, E
      3: easy-003, page 6, key on page 14: D, F
      4: easy-004, page 7, key on page 14: A, D
      5: easy-006, page 8, key on page 15: D, C
      6: medium-001, page 9, key on page 15: C, D, F
      7: medium-002, page 10, key on page 15: I, E, D
      8: medium-003, page 11, key on page 15: B, G, F
      9: medium-004, page 12, key on page 16: B, G, H, I
      10: medium-005, page 13, key on page 16: B, E, F
      16 pages

      """
    expect result == CommandResult { stdout }
  })
}

test "each chapter's keys can come right after it" with scenarios {
  with_tool(() => {
    result = run_volume("easy 5\nmedium 5\n", "--keys chapter")
    stdout = """
      1: easy-001, page 4, key on page 9: A, E
      2: easy-002, page 5, key on page 9: F, E
      3: easy-003, page 6, key on page 9: D, F
      4: easy-004, page 7, key on page 9: A, D
      5: easy-006, page 8, key on page 10: D, C
      6: medium-001, page 11, key on page 16: C, D, F
      7: medium-002, page 12, key on page 16: I, E, D
      8: medium-003, page 13, key on page 16: B, G, F
      9: medium-004, page 14, key on page 16: B, G, H, I
      10: medium-005, page 15, key on page 17: B, E, F
      20 pages

      """
    expect result == CommandResult { stdout }
  })
}

test "a chapter's keys may start on an odd page" with scenarios {
  with_tool(() => {
    result = run_volume("easy 13\n", "--keys chapter")
    stdout = """
      1: easy-001, page 4, key on page 17: A, E
      2: easy-002, page 5, key on page 17: F, E
      3: easy-003, page 6, key on page 17: D, F
      4: easy-004, page 7, key on page 17: A, D
      5: easy-006, page 8, key on page 18: D, C
      6: easy-007, page 9, key on page 18: C, E
      7: easy-008, page 10, key on page 18: C, D
      8: easy-009, page 11, key on page 18: B, D
      9: easy-010, page 12, key on page 19: A, E
      10: easy-011, page 13, key on page 19: A, C
      11: easy-013, page 14, key on page 19: F, E
      12: easy-016, page 15, key on page 19: C, B
      13: easy-017, page 16, key on page 20: D, F
      20 pages

      """
    expect result == CommandResult { stdout }
  })
}

test "a short chapter's last puzzle doesn't face its key" with scenarios {
  with_tool(() => {
    result = run_volume("easy 3\n", "--keys chapter")
    stdout = """
      1: easy-001, page 4, key on page 8: A, E
      2: easy-002, page 5, key on page 8: F, E
      3: easy-003, page 6, key on page 8: D, F
      8 pages

      """
    expect result == CommandResult { stdout }
  })
}

test "keys follow chapters of all three levels on A4" with scenarios {
  set_time_limit(180s)
  with_tool(() => {
    result = run_volume(
      "title Three Lawns\neasy 7\nmedium 3 bends 4\nhard 1 from 5\n",
      "--paper a4 --keys chapter",
    )
    stdout = """
      1: easy-001, page 4, key on page 11: A, E
      2: easy-002, page 5, key on page 11: F, E
      3: easy-003, page 6, key on page 11: D, F
      4: easy-004, page 7, key on page 11: A, D
      5: easy-006, page 8, key on page 11: D, C
      6: easy-007, page 9, key on page 11: C, E
      7: easy-008, page 10, key on page 12: C, D
      8: medium-004, page 13, key on page 16: B, G, H, I
      9: medium-007, page 14, key on page 16: C, D, G, F
      10: medium-008, page 15, key on page 16: D, C, I, F
      11: hard-005, page 17, key on page 18: H, F, G, L
      20 pages

      """
    expect result == CommandResult { stdout }
  })
}

test "keys follow chapters on letter paper" with scenarios {
  with_tool(() => {
    result = run_volume("easy 2\neasy 5\neasy 8\n", "--paper letter --keys chapter")
    stdout = """
      1: easy-001, page 4, key on page 6: A, E
      2: easy-002, page 5, key on page 6: F, E
      3: easy-003, page 7, key on page 12: D, F
      4: easy-004, page 8, key on page 12: A, D
      5: easy-006, page 9, key on page 12: D, C
      6: easy-007, page 10, key on page 12: C, E
      7: easy-008, page 11, key on page 12: C, D
      8: easy-009, page 13, key on page 21: B, D
      9: easy-010, page 14, key on page 21: A, E
      10: easy-011, page 15, key on page 21: A, C
      11: easy-013, page 16, key on page 21: F, E
      12: easy-016, page 17, key on page 21: C, B
      13: easy-017, page 18, key on page 21: D, F
      14: easy-018, page 19, key on page 22: B, D
      15: easy-021, page 20, key on page 22: B, C
      24 pages

      """
    expect result == CommandResult { stdout }
  })
}

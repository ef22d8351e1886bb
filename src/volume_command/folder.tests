// What saving leaves in the folder. src/page_files.tests has failing disks and power cuts.
import server/scenarios { read_file }
import ../main { with_tool }
import ../volume { volume_of }
import ./helpers { run_volume }

test "a volume removes a longer one's pages, and touches no other file" with scenarios {
  others = [
    "notes.txt", "page-000.svg", "page-9.svg", "page-0009.svg", "page-649.svg", "page-009.svg.bak",
    "old-page-009.svg", "page-+09.svg", "page-20.svg/in-a-folder",
  ]

  with_tool(() => {
    expect run_volume("easy 5").stdout.ends_with("\n12 pages\n")
    for name in others { scenarios.write_file("out/{name}", "mine") }
    scenarios.write_file("out/page-628.svg", "the last page of the longest with keys at the back")
    scenarios.write_file("out/page-648.svg", "the longest volume's last page")

    expect run_volume("easy 1").exit_code == 0
    made = volume_of("easy 1")
    for page in 1..=8 { expect read_file("out/page-00{page}.svg") == made.page(page) }
    for page in ["009", "010", "011", "012", "628", "648"] {
      expect read_file("out/page-{page}.svg") is none
    }

    for name in others { expect read_file("out/{name}") == "mine" }
  })
}

test "a volume that can't be saved is reported, and prints no puzzles" with scenarios {
  with_tool(() => {
    scenarios.write_file("out/page-001.svg", "old")
    scenarios.main_host().edit_disk(disk => { disk.max_file_size = 1000 })
    result = run_volume("easy 1")
    expect result.exit_code == 1 and result.stdout == ""
    expect result.stderr.starts_with("hose: ") and result.stderr.contains("out/page-002.svg")

    // Only a run that has begun to save removes this.
    expect read_file("out/page-001.svg") is none
  })
}

// The second runs while the first is paused, before each of its file operations in turn.
test "two runs into one folder end as if one had followed the other" with scenarios {
  set_time_limit(300s)
  with_tool(() => {
    scenarios.write_file("short.txt", "easy 1")
    scenarios.write_file("long.txt", "easy 5 from 2")
    if each(true, false) { scenarios.write_file("out/page-020.svg", "old") }
    scenarios.check_concurrent("volume short.txt out", "volume long.txt out")
  })
}

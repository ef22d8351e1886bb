# Reviews

## 2027-01-09, of commit 2f8092a
One bug, which costs only time. I found no wrong answer, wrong page reference or panic.

### Bug: a wish that several chapters share takes minutes, where seconds would do
- **Input:** `volume plan.txt out`, where the plan is the line `medium 1 decoy` twelve times.
- **Right answer:** about half a minute. The plan `medium 12 decoy` takes 31 s, needs no number past
  846 either, and prints the very same list. README.md says that every number that's tried has to be
  made, but both plans try the same numbers.
- **What it did:** it took 170 s. The list was right.
- **A likelier plan:** `easy 10` and then `medium 3 decoy to 5000`, six times over, took 137 s. As two
  chapters, `easy 60` and `medium 18 decoy to 5000`, it took 38 s and chose the same medium puzzles.
  All four were timed side by side, on four cores.

### For the owner to decide
README.md or NOTES.md names each of these gaps. I tried them, and they could hurt.
1. **A stopped or failed save leaves two volumes mixed.** I stopped one `easy 500` as it replaced
   another. That left 100 new pages among the 628, with the old keys, so the folder looks whole but
   its answers are for other puzzles. Only the exit code and the missing list say so. The next good
   run mends it.
2. **Your own file is removed without a word if it's named like a page.** A page-300.svg of mine went
   when I made an 8-page volume. So did a plan that was saved in the folder as page-009.svg.
3. **An old page that's a symbolic link stays.** With page-020.svg as a link, an 8-page volume exits
   with 0 and leaves it, so printing page-*.svg would include it.
4. **Short chapters cost blank pages with `--keys chapter`.** Twelve chapters of `easy 2` have 11
   blank pages before keys, in 52 pages. This is the open question in NOTES.md.

### What I tried
- Easy and medium 1 to 4,000, and hard 13 to 383, against every check in test/pictures.py. Another
  65,600 easy and medium keys, some with 19-digit numbers, for the answer, arrows and order numbers.
- 60 random plans of up to 12 short chapters, over all papers and both `--keys`, into one folder. Each
  was read back by the checks in test/volumes.py.
- Plans with a byte order mark, CRLF, tabs, control characters, markup, bad UTF-8 and numbers at their
  limits, and plans from a pipe. Wrong command lines, and a full standard output.
- A folder reached through a link, one volume inside another's folder, a hard link, a folder in a
  page's place, and names that are nearly a page's.
- 20 titles, most of them 40 wide letters or signs, measured in a browser in two fonts. None came
  within 10 mm of an edge, though some signs had no font here.
- By eye: the contents, the worked example and its words, puzzles, and half-size keys. Medium 285, whose
  runs overlap the most of the first 4,000, can still be followed.

# Reviews

## 2027-01-09, of commit 2f8092a
One bug, which costs only time. I found no wrong answer, wrong page reference or panic.

### Bug: a wish that several chapters share takes minutes, where seconds would do
- **Input:** `volume plan.txt out`, where the plan is the line `medium 1 decoy` twelve times.
- **Right answer:** about half a minute. The plan `medium 12 decoy` takes 31 s, needs no number past
  846 either, and prints the very same list. README.md says that every number that's tried has to be
  made, but both plans try the same numbers.
- **What it did:** it took 170 s. The list was right.
- **A likelier plan:** `easy 10` and then `medium 3 decoy to 5000`, six times over, took 137 s. As two
  chapters, `easy 60` and `medium 18 decoy to 5000`, it took 38 s and chose the same medium puzzles.
  All four were timed side by side, on four cores.

### For the owner to decide
README.md or NOTES.md names each of these gaps. I tried them, and they could hurt.
1. **A stopped or failed save leaves two volumes mixed.** I stopped one `easy 500` as it replaced
   another. That left 100 new pages among the 628, with the old keys, so the folder looks whole but
   its answers are for other puzzles. Only the exit code and the missing list say so. The next good
   run mends it.
2. **Your own file is removed without a word if it's named like a page.** A page-300.svg of mine went
   when I made an 8-page volume. So did a plan that was saved in the folder as page-009.svg.
3. **An old page that's a symbolic link stays.** With page-020.svg as a link, an 8-page volume exits
   with 0 and leaves it, so printing page-*.svg would include it.
4. **Short chapters cost blank pages with `--keys chapter`.** Twelve chapters of `easy 2` have 11
   blank pages before keys, in 52 pages. This is the open question in NOTES.md.

### What I tried
- Easy and medium 1 to 4,000, and hard 13 to 383, against every check in test/pictures.py. Another
  65,600 easy and medium keys, some with 19-digit numbers, for the answer, arrows and order numbers.
- 60 random plans of up to 12 short chapters, over all papers and both `--keys`, into one folder. Each
  was read back by the checks in test/volumes.py.
- Plans with a byte order mark, CRLF, tabs, control characters, markup, bad UTF-8 and numbers at their
  limits, and plans from a pipe. Wrong command lines, and a full standard output.
- A folder reached through a link, one volume inside another's folder, a hard link, a folder in a
  page's place, and names that are nearly a page's.
- 20 titles, most of them 40 wide letters or signs, measured in a browser in two fonts. None came
  within 10 mm of an edge, though some signs had no font here.
- By eye: the contents, the worked example and its words, puzzles, and half-size keys. Medium 285, whose
  runs overlap the most of the first 4,000, can still be followed.

## 2027-01-09, a second review, of commit 77a6b8a
One more bug, which also costs only time. I found no wrong answer, wrong page reference or panic. The
code hasn't changed since the review above, so its bug and its four gaps are still open.

### Bug: a run that can't succeed works for minutes before it says so
- **Input:** `volume plan.txt out`, with this plan. Its second line wants ten puzzles from six numbers.

      hard 100
      easy 10 from 100 to 105

- **Right answer:** exit 1 and name line 2, at once. No choice of puzzles could fill that chapter.
- **What it did:** it was silent for 144 s, and then exited with 1 and named line 2.
- **Likewise:** with the plan `hard 100` and a plain file given as the folder, it took 144 s to say
  "it isn't a folder". Nothing is kept, so the corrected run takes as long again.

### For the owner to decide
These follow on from the four above.

5. **Two runs into one folder can spoil it, and both report success.** I ran `easy 5 from 2000` while
   `easy 300` was saving. Both exited with 0 and printed their lists, of 12 and 380 pages. The folder
   was left with 226 pages: the short volume, and the long one's from 167 on. Five tries all went this
   way. Neither README.md nor NOTES.md warns of it.
6. **A rare wish can take over 20 minutes, and then fail.** `hard 3 bends 7` was silent for 23 minutes,
   and then ran out of numbers with one puzzle found. README.md warns that it's slow, but not that the
   default 1,000 numbers may be too few. They're also too few for `easy 10 decoy`, which finds 4, and
   for `medium 20 decoy`, which finds 17.
7. **A long title in Hebrew, Arabic, Hindi or Thai is tiny.** Ordinary titles of 34 to 37 characters
   are set at 2.7 to 2.8 mm, which is smaller than the 4.5 mm lines of the contents below them. An
   English one of 40 gets 5.5 mm. NOTES.md allows it, since a long title is set smaller.

### What I tried
- The volume of 500 hard puzzles that the last review left out: `hard 500 from 400`, on letter paper
  with `--keys chapter`. It took 12 minutes. I solved each puzzle again from its page, and checked the
  keys, references and list, and the margins of all 588 pages.
- Hard 5,000 to 5,399, against every check in test/pictures.py.
- 3,000 random plans, against a model written from NOTES.md. They had overlapping `from` and `to`,
  mixed wishes and slips of the pen. 968 made a volume, 308 ran out and 1,724 were refused. All agreed
  on the exit code, and on the puzzles or the faulty line.
- 18,400 keys, for a repeated hose, an order number that could be taken for another post's, and the
  bends as drawn. I looked at hoses that wrap a post more than once. Medium 7113 turns 710° around A,
  and its key shows just one ring, but the answer is right.
- All the lettering on 324 pages of volumes, measured in a browser, on each paper and with both
  `--keys`, and again with only the wide DejaVu fonts. None overlapped, or came within 11 mm of an edge.
- 33 odd folder names for `book` and `volume`, such as `..`, a link and then `..`, and bad UTF-8. `-o`
  to a link, a pipe and a folder. A save that hits a limit on file size. Odd ways to write a number.
  The printed list piped back in as a plan.

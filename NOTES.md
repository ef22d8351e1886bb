# Notes

## Open questions
None.

## Rules that must always hold
1. The tight hose has the same two ends as the slack one.
2. The tight hose never jumps over a post: only windings that undo each other are cancelled.
3. The answer lists exactly the posts where the tight hose bends, in order from the tap.
4. No post is barely grazed, so a careful reader never has to guess. At printed size, the tight hose
   bends by at least 25° at each post that it touches, and misses the others by at least 4 mm.
5. Every hard puzzle has a loop that catches nothing: the hose crosses itself to close a ring around
   at least one post, and the tight hose touches none of the posts in that ring.
6. The slack hose is easy to follow: it's smooth, keeps off the posts, and crosses itself cleanly.
7. A key belongs to its puzzle, and the puzzle doesn't give the answer away.
8. A number and a level always give the same puzzle, so that its key can be made later. Any change
   to how hoses or posts are chosen, or to which layouts are rejected, would break this.
9. Wherever a volume lies open, no numbered puzzle is in view with its own key or answer.
10. Each puzzle appears once in a volume and has exactly one key, and every printed page reference
    is right, wherever the keys are.
11. A volume's puzzle is the very one that its level and number have always given.
12. Without `--keys`, or with `back`, every page and printed line is as it was before that option.
13. However a run ends, a volume's folder never holds pages of two volumes, and has a page-001.svg only
    when the volume there is whole.
14. `volume` never changes a file of yours with another name than a page's, or what a link points to.

## Other rules
- The hose slides freely over itself. A later strand is always drawn on top, so it can't knot.
- The tight hose may cross itself at a shallow angle. In medium 285, two runs overlap for 45 mm.
- The tap is west of every post and the nozzle east of them all, and the hose winds around neither.
- Posts are lettered from west to east, and no post is in an answer twice.
- Every puzzle has posts that the slack hose passes on both sides and the tight one misses: at least
  one if it's easy, two if medium and three if hard. At most one loop is empty.
- At any level, the key shades the shortest loop that catches nothing, if there is one, and names
  all the posts in it. Length is counted in the hose's 1 mm steps, and a tie goes to the first made.
- Each straight run in the key has one arrow, which points along the hose away from the tap. It's at
  the run's middle, or nearer its start if a later run would cover it there.
- Saving replaces a file of the same name. `book` makes its folder, and by default puzzles 1 to 10.
- The exit code is 2 for a wrong command line, and 1 if a file can't be saved or a picture can't be
  printed. It's 101 if an answer can't be printed. A closed pipe stops `book` partway, with 141.

### A volume's plan
- A plan has 1 to 12 chapters, at most 500 puzzles, and at most one title, which may be on any line.
- Spaces around a line are ignored, so a comment may be indented. A `#` later in a line is no comment.
- A title has 1 to 40 characters, counted as Unicode code points.
- Numbers are plain digits. The default `to` stops at the largest number that a puzzle can have.
- `decoy` asks for a loop as in rule 5. `bends` has to be in the level's range in README.md.
- Chapters are filled in order, each trying its numbers upward. A puzzle is skipped if it misses the
  chapter's wishes, is already in the volume, is easy 215, or has the same answer as one of the five
  taken just before it, in any chapter. The worked example's answer doesn't count as one of those.
- `volume` takes its levels from the plan, and ignores `--level`.
- A bad plan exits with 2, and names its first faulty line. Too many chapters or puzzles are the fault
  of the line that goes over. A chapter that runs out of numbers exits with 1, and so does a plan that
  can't be read or isn't UTF-8. None of these prints a puzzle, or makes or changes the folder.

### A volume's pages
- Page 1 has the contents, pages 2 and 3 the worked example, and each puzzle has a page from 4 on.
  Blank pages at the end bring the total to a multiple of four.
- With `--keys back`, the keys start on the first even page after the last puzzle, and the contents
  end with an "Answers" line.
- With `--keys chapter`, a chapter's keys start straight after its last puzzle, or after a blank page
  where rule 9 needs it, as in `easy 3`. The next chapter starts straight after them, so no page of keys
  mixes chapters. A chapter's line in the contents reads "page 4, answers on page 9", and there's no
  "Answers" line.
- `--keys` doesn't change which puzzles are chosen, or their numbers in the volume.
- Keys are half size, and go across the page and then down. Their lettering shrinks by less.
- Nothing comes within 10 mm of an edge, no font is under 2 mm, and no lettering overlaps. The title
  stays on one line, so a long one is set smaller.
- A page shows a puzzle's number in the volume. The number that made it is only in the printed list.

### A volume's folder
- Pages are known by name alone: a plain file from page-001.svg to page-648.svg, which is as far as a
  volume can go with either `--keys`. So a file of your own with such a name is removed too.
- The folder may itself be a link to a folder. It's checked at the start, and again on the run's turn to
  save. One that can't be listed is refused at the start too.
- Every old page is removed before a new one is saved, so a page doesn't keep the old one's permissions.
- A killed run may leave a hidden file such as .page-057.svg.5e8db904708434ff.saving~. That's the
  program's own, and the next save removes it.
- Runs only take turns to save, and make their puzzles side by side. One waits for as long as it takes,
  and says so on standard error after 10 s. Several that wait may go in any order.
- The list is printed once every page is saved. A failed save exits with 1 and prints no list.

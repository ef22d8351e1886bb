# Notes

## Open questions
None.

## Rules that must always hold
1. The tight hose has the same two ends as the slack one, and never jumps over a post: only windings
   that undo each other are cancelled.
2. The answer lists exactly the posts where the tight hose bends, in order from the tap.
3. No post is barely grazed, so a careful reader never has to guess. At printed size, the tight hose
   bends by at least 25° at each post that it touches, and misses the others by at least 4 mm.
4. Every hard puzzle has a loop that catches nothing: the hose crosses itself to close a ring around
   at least one post, and the tight hose touches none of the posts in that ring.
5. The slack hose is easy to follow: it's smooth, keeps off the posts, and crosses itself cleanly.
6. A number and a level always give the same puzzle, alone or in a volume, so that its key can be made
   later. Any change to how hoses or posts are chosen, or to which layouts are rejected, would break this.
7. A puzzle doesn't give its answer away, and wherever a volume lies open, no numbered puzzle is in view
   with its own key or answer.
8. A key belongs to its puzzle. Each puzzle appears once in a volume and has exactly one key, and every
   printed page reference is right, wherever the keys are.
9. However a run ends, a volume's folder never holds pages of two volumes, and has a page-001.svg only
   when the volume there is whole.
10. `volume` never changes a file of yours with another name than a page's, or what a link points to.

## Other rules
These are the ones that neither SPEC.md nor README.md gives.

### Puzzles and loose pages
- The hose slides freely over itself. A later strand is always drawn on top, so it can't knot.
- The tight hose may cross itself at a shallow angle. In medium 285, two runs overlap for 45 mm.
- The tap is west of every post and the nozzle east of them all, and the hose winds around neither.
- Posts are lettered from west to east.
- A key names all the posts in the loop that it shades. To choose that loop, length is counted in the
  hose's 1 mm steps, and a tie goes to the first made.
- Each straight run in the key has one arrow, which points along the hose away from the tap. It's at
  the run's middle, or nearer its start if a later run would cover it there.
- Saving replaces a file of the same name. `book` makes its folder, and by default puzzles 1 to 10.
- The exit code is 2 for a wrong command line, and 1 if a file can't be saved or a picture can't be
  printed. It's 101 if an answer can't be printed. A closed pipe stops `book` partway, with 141.

### A volume's plan
- A plan has at least one chapter, and at most one title, which may be on any line.
- Spaces around a line are ignored, so a comment may be indented. A `#` later in a line is no comment.
- A title has 1 to 40 characters, counted as Unicode code points.
- Numbers are plain digits. The default `to` stops at the largest number that a puzzle can have.
- `bends` has to be in the level's range.
- Chapters are filled in order, each trying its numbers upward.
- The worked example is easy 215. Its answer doesn't count as one of the five before a puzzle, but those
  of an earlier chapter do.
- `volume` takes its levels from the plan, and ignores `--level`.
- The message for a bad plan names its first faulty line. Too many chapters or puzzles are the fault of
  the line that goes over.
- A chapter that runs out of numbers exits with 1, and so does a plan that can't be read or isn't UTF-8.
  Neither prints a puzzle, or makes or changes the folder.

### A volume's pages
- Page 1 has the contents, pages 2 and 3 the worked example, and each puzzle has a page from 4 on.
  The blank pages that round up the total are at the end.
- With `--keys back`, the contents end with an "Answers" line. With `--keys chapter` they have none, and
  a chapter's line reads "page 4, answers on page 9".
- `--keys` doesn't change which puzzles are chosen, or their numbers in the volume.
- Keys go across the page and then down. Their lettering shrinks by less than their lawns do.
- Nothing comes within 10 mm of an edge, no font is under 2 mm, and no lettering overlaps.
- A page shows a puzzle's number in the volume. The number that made it is only in the printed list.

### A volume's folder
- The folder may itself be a link to a folder. It's checked again on the run's turn to save. One that
  can't be listed is refused at the start.
- Every old page is removed before a new one is saved, so a page doesn't keep the old one's permissions.
- A killed run may leave a hidden file such as .page-057.svg.5e8db904708434ff.saving~. That's the
  program's own, and the next save removes it.
- Runs make their puzzles side by side. One waits for its turn to save for as long as it takes, and says
  so on standard error after 10 s. Several that wait may go in any order.
- A failed save exits with 1.

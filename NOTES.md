# Notes

## Open questions
- **What is "a loop that catches nothing"?** An empty curl would meet the words, but fools nobody.
  We take the stronger reading: the hose crosses itself to close a ring around at least one post,
  and the tight hose touches none of the posts in that ring.
- **How near is "barely grazed"?** The spec gives no numbers. At printed size, a layout is rejected
  if the tight hose bends by less than 25° at a post, or misses one by less than 4 mm.
- **May the tight hose cross itself at a shallow angle?** It does now, and in a few keys two runs
  overlap for up to 45 mm, as in medium 285. Rejecting those layouts would break rule 8.

## Rules that must always hold
1. The tight hose has the same two ends as the slack one.
2. The tight hose never jumps over a post: only windings that undo each other are cancelled.
3. The answer lists exactly the posts where the tight hose bends, in order from the tap.
4. No post is barely grazed, so a careful reader never has to guess.
5. Every hard puzzle has a loop that catches nothing.
6. The slack hose is easy to follow: it's smooth, keeps off the posts, and crosses itself cleanly.
7. A key belongs to its puzzle, and the puzzle doesn't give the answer away.
8. A number and a level always give the same puzzle, so that its key can be made later. Any change
   to how hoses or posts are chosen, or to which layouts are rejected, would break this.

## Other rules
- The hose slides freely over itself. A later strand is always drawn on top, so it can't knot.
- The tap is west of every post and the nozzle east of them all, and the hose winds around neither.
- Posts are lettered from west to east, and no post is in an answer twice.
- Every puzzle has posts that the slack hose passes on both sides and the tight one misses: at least
  one if it's easy, two if medium and three if hard. At most one loop is empty.
- At any level, the key shades the shortest loop that catches nothing, if there is one, and names
  all the posts in it. Length is counted in the hose's 1 mm steps, and a tie goes to the first made.
- Each straight run in the key has one arrow, which points along the hose away from the tap. It's at
  the run's middle, or nearer its start if a later run would cover it there.
- Saving replaces a file of the same name. `book` makes its folder, and by default puzzles 1 to 10.
- The exit code is 2 for a wrong command line, and 1 if a file can't be saved or a picture can't be
  printed. It's 101 if an answer can't be printed. A closed pipe stops `book` partway, with 141.

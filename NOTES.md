# Notes

## Open questions
- **What is "a loop that catches nothing"?** An empty curl would meet the words, but fools nobody.
  We take the stronger reading: the hose crosses itself to close a ring around at least one post,
  and the tight hose touches none of the posts in that ring.
- **How near is "barely grazed"?** The spec gives no numbers. At printed size, a layout is rejected
  if the tight hose bends by less than 25° at a post, or misses one by less than 4 mm.

## Rules that must always hold
1. The tight hose has the same two ends as the slack one.
2. The tight hose never jumps over a post: only windings that undo each other are cancelled.
3. The answer lists exactly the posts where the tight hose bends, in order from the tap.
4. No post is barely grazed, so a careful reader never has to guess.
5. Every hard puzzle has a loop that catches nothing.
6. The slack hose is easy to follow: it's smooth, keeps off the posts, and crosses itself cleanly.
7. A key belongs to its puzzle, and the puzzle doesn't give the answer away.

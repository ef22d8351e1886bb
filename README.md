# Pull the Hose Tight

Makes pages for a puzzle book. A slack hose winds among lettered garden posts, and the reader says
which posts it will press against, in order, when it's pulled tight. The key lays the tight hose over
the slack one, and marks those posts. Both are SVG pages of 190 × 172 mm.

    stet build                                       # writes tmp/main
    tmp/main puzzle 7 --level hard -o puzzle.svg     # without -o, it's printed
    tmp/main key 7 --level hard -o key.svg
    tmp/main answer 7 --level hard                   # prints I, K, H, G
    tmp/main book pages --level easy --first 1 -n 20

`book` saves pages/easy-001-puzzle.svg, pages/easy-001-key.svg and so on, and prints the answers.
A number from 1 up and a level always give the same puzzle. A hard one takes about a second.

| Level | Posts | Bends | Loops |
|-|-|-|-|
| easy | 6 | 2 or 3 | any number |
| medium, the default | 9 | 3 to 5 | at least one |
| hard | 12 | 4 to 7 | at least two, and one goes around a post but catches nothing |

## How it works
`hose` lays a smooth random hose, and `scatter` puts posts around it. `passes` records each time the
hose goes above or below a post, and cancels the passes that undo each other. `pull` finds the posts
that catch what's left, and `tight` wraps the hose around them. `puzzle` keeps trying until a layout
is fair and suits the level, and `picture` draws it.

## How sure it is
**Proved**
- Cancelling removes every winding that is undone, however deeply nested, and nothing else.
  Recording the windings is only tested.
- Each straight run that `pull` chooses leaves every post that it skips on the side where the
  cancelled record has it, or exactly in line.
- The tight hose has the same ends as the slack one.

**Checked on every puzzle,** and it's proved that no puzzle skips these checks
- The tight hose, as drawn, has the same windings as the slack one, so it has jumped over no post.
- It turns by at least 25° toward each post in the answer, and its runs clear the others by 4 mm.
- A hard puzzle has a loop with posts in it, and none of them is in the answer.

**Only tested**
- The measuring behind all of that: which side of a line a post is on, angles, gaps, and finding
  loops and what's inside them.
- That the answer is exactly the bends, in order. It's compared with a simulated rubber band on
  3,000 scribbles, and test/pictures.py solves 36 finished puzzles again from their SVG alone.
- That the slack hose is smooth and easy to follow, that the pages show what was solved, and that the
  search for a layout ends.

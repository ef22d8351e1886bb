# Pull the Hose Tight

Makes pages for a puzzle book. A slack hose winds among lettered garden posts, and the reader says
which posts it will press against, in order, when it's pulled tight. The key lays the tight hose over
the slack one, and marks those posts. Both are SVG pages of 190 × 172 mm.

    stet build                                       # writes tmp/main
    tmp/main puzzle 7 --level hard -o puzzle.svg     # without -o, it's printed
    tmp/main key 7 --level hard -o key.svg
    tmp/main answer 7 --level hard                   # prints I, K, H, G
    tmp/main book pages --level easy --first 1 -n 20
    tmp/main volume plan.txt pages --paper a4        # or letter, or square by default
    tmp/main volume plan.txt pages --keys chapter    # or back by default

`book` saves pages/easy-001-puzzle.svg, pages/easy-001-key.svg and so on, and prints the answers.
A number from 1 up and a level always give the same puzzle. A hard one takes about two seconds on
average, and a few take ten or more.

| Level | Posts | Bends | Loops |
|-|-|-|-|
| easy | 6 | 2 or 3 | any number |
| medium, the default | 9 | 3 to 5 | at least one |
| hard | 12 | 4 to 7 | at least two, and one goes around a post but catches nothing |

## A whole volume
`volume` reads a plan, and saves print-ready pages as pages/page-001.svg onward: the contents, a
worked example, a page for each puzzle, and the keys at half size. It then prints a line for each
puzzle. Square paper is 210 × 210 mm.

Saving starts by removing the old volume, and saves page-001.svg last. So however a run ends, the folder
never holds pages of two volumes, and the volume is whole if it has a page-001.svg. After a run that
failed or was stopped, just run it again. Runs on one machine take turns to save into a folder, which
ends up with the volume that was saved last.

Plain files named page-001.svg to page-648.svg count as pages, and other names are left alone. So a
file of your own with a page's name is removed too. If one of those names is a link, a folder or
anything else, `volume` names the lowest and exits with 1.

The keys are all at the back, unless `--keys chapter` puts each chapter's right after it. They then
start on the very next page, with one exception: if the chapter's last puzzle would face its own key,
a blank page comes first. That only happens to a chapter with a single page of keys.

    # Blank lines and comments are ignored, and the title is optional.
    title Garden Tangles
    easy 10
    medium 8 bends 4 from 100
    medium 3 decoy

Each chapter has a level, a count, and any of these wishes:

| Wish | Meaning |
|-|-|
| `from N`, `to N` | The numbers to try, inclusive. By default 1, and `from` plus 999. |
| `bends N` | Exactly that many posts in the answer. |
| `decoy` | Has a loop that catches nothing. |

A plan has up to 12 chapters and 500 puzzles. No puzzle comes twice, and no answer repeats one of the
five before it. Every number that's tried has to be made, so a rare wish is slow at the hard level:
the first hard puzzle with seven bends may be hundreds of numbers on. Chapters share that work, so a plan
takes about as long however it's split. NOTES.md has the other rules.

These are refused at once, in this order, before any puzzle is made or the folder is made or changed:
1. A bad plan, with exit code 2.
2. A chapter whose count is more than the numbers from its `from` to its `to`, with 1.
3. A folder that is a plain file or lies below one, or has a page that isn't a plain file, with 1.

Other failures may show only when they're reached, which can take minutes. A chapter may run out because
too few of its numbers will do, or the folder may turn out to be full or read-only.

## Limits
- The default 1,000 numbers can be too few for a rare wish, and `to` gives more. `easy 10 decoy` finds
  only 4 puzzles, and `medium 20 decoy` finds 17.
- The title stays on one line, so a long one is set smaller. A long title in a script such as Hebrew,
  Arabic, Hindi or Thai is set very small.

## How it works
`hose` lays a smooth random hose, and `scatter` puts posts around it. `passes` records each time the
hose goes above or below a post, and cancels the passes that undo each other. `pull` finds the posts
that catch what's left, and `tight` wraps the hose around them. `puzzle` keeps trying until a layout
is fair and suits the level, and `picture` draws it.

For a volume, `plan` reads the plan, `selection` chooses the puzzles, and `spares` remembers those that
it passes over. `paging` says what goes on each page. `volume` joins those, `sheet` lays out each page,
and `page_files` saves them.

## How sure it is
A hose *passes* a post each time it goes above or below it. Its *windings* are the passes that are left
once those that undo each other are cancelled. The proofs say that a result is right, and not that
there will be one: it's only tested that the program finishes without a panic.

**Proved,** for any posts and any hose. The longer arguments are in src/proofs.
- Every pass of a post is recorded, in order and on its true side. Cancelling removes every pass
  that is undone, however deeply nested, and nothing else.
- Cutting off a corner of the hose changes the windings if a post is inside that corner,
  and doesn't if every post is outside it. That two hoses with the same windings can always be slid
  onto each other is a standard result, which isn't proved here.
- The answer is exactly the bends, in order from the tap. Picture a thin hose that runs straight from
  each post in the answer to the next. It has no post on the wrong side, so no bend is missing. It
  turns around each post in the answer, so none is extra.
- The tight hose has the same ends as the slack one.
- Each place where the slack hose is said to cross itself is real. None is missed, unless it falls
  exactly where two of the hose's 1 mm steps meet. Each loop is the hose from a crossing back to it.
- Drawing a puzzle's page never calls the solver.

**Proved,** for any plan that makes a volume, on any paper and wherever the keys are. This covers which
puzzles are chosen and which pages they're given. Reading the plan and the options, and then drawing,
saving and listing those pages, is only tested.
- Each chapter has as many puzzles as it asks for, at its level, and they meet its wishes. None comes
  twice, is the worked example, or has the answer of one of the five before it.
- Each is the very puzzle that the other commands make from its level and number.
- Each puzzle is given exactly one page, and its key exactly one, and the two never face each other.
  The page numbers worked out for puzzles, keys and the contents are those pages.
- Keys go in order, and at the back they start on the first even page after the puzzles. The total is
  a multiple of four, and at most 648.
- With `--keys chapter`, a chapter's keys start on the page after its last puzzle. A blank page
  comes first only if that puzzle would face its key. The next chapter starts on the page after the
  keys, so no page of keys mixes chapters.
- No puzzle is made until every chapter is known to have as many numbers as its count, and the folder
  has passed its check. What that check refuses, and which fault is named, is only tested.
- No file is changed until every puzzle is chosen, and no puzzle is listed until the save reports
  success. No page is saved or removed before the folder has been locked.

**Checked on every puzzle.** It's proved that no puzzle skips these checks, and that passing them
means what is said here. A layout that fails the first stops the program, and one that fails another
is thrown away.
- The tight hose, as drawn, has the same windings as the slack one, so it has jumped over no post.
- It turns by at least 25° at each post in the answer, measured between the posts' centers. Each
  straight run clears every post by 4 mm, except those at its ends.
- The numbers of posts, bends and loops are as in the table above. No post is in the answer twice,
  and at most one loop is empty.
- Some posts are passed on both sides by the slack hose, and yet aren't in the answer: at least one
  if it's easy, two if medium and three if hard.
- A hard puzzle has a loop with posts in it, and none of them is in the answer. At any level, the
  shortest such loop that was found is the one chosen for the key.

**Only tested**
- That the tight hose's curves hug their posts and clear the others, and that its runs join them
  smoothly.
- That every loop is found, that none crosses itself on the way round, and that each closes at the
  very spot where the hose crosses. The counts of loops, and the choice of the shortest, rely on this.
- That the slack hose is smooth, keeps off the posts and crosses itself cleanly.
- That the pages show what was solved: the letters, the answer, the numbers, the arrows, the shaded
  loop and its note. The later strand is on top at each crossing, and nothing covers a mark.
  test/pictures.py checks 192 finished puzzles from their SVG alone, and solves each again with a
  simulated rubber band. The solver is also compared with a rubber band on 3,000 scribbles.
- That a number keeps its puzzle. test/same_puzzles.py pins the posts, hose and answer of 564 of
  them, though only 12 are hard. A new release of Stet could change them, so run it after one.
- That a plan is read rightly, and that a chapter takes the first puzzles that it may and only runs
  out when it must.
- That a puzzle is made just once, however many chapters try it. Only 2,000 spares of a level are kept
  whole, to save memory, so one beyond those is made once more if it's taken.
- That every page is saved, that a failed save is reported, that a page which isn't a plain file is
  refused, and that other names are left alone.
- That the folder never mixes two volumes, has a page-001.svg only when it's whole, and is mended by
  the next run. A save on a simulated disk is failed at each call, and loses power at each change.
  test/folders.py also kills the real program as it saves.
- That the lock lasts for the whole save, so that two runs end as if one had followed the other.
- That a volume's pages show the right puzzles, keys and references, and keep to the rules for margins,
  fonts and lettering. test/volumes.py reads back seven volumes, two of them with 500 puzzles. It
  estimates the widths of letters, since the fonts are the printer's. A title of rare signs that are
  more than twice as wide as they're high could run into the margin.
- That a volume's bytes don't change. test/volumes.py pins the pages and the list of one plan on each
  paper, with its keys at the back.
- That the options, such as `--paper` and `--keys`, are obeyed, and that the printed answers and the
  volume's list say what was worked out.

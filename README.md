# Pull the Hose Tight

This program makes the pages of a puzzle book. In each puzzle, a slack hose winds among lettered garden
posts, and the reader says which posts it will press against, in order, when its ends are pulled. The
key lays the tight hose over the slack one, and marks those posts.

Its main job is to make a *volume*, which is a whole book of SVG pages that are ready to print. It can
also make single puzzles and keys.

## Make a volume
You describe a volume in a *plan*, which is a text file with a line for each chapter. These commands,
run from the top of the checkout, build the program, write a plan and make its volume.

```sh
stet build
cat > tmp/plan.txt <<'END'
# Blank lines and comments are ignored, and the title is optional.
title Garden Tangles
easy 3
medium 2 bends 4
medium 1 decoy
END
tmp/main volume tmp/plan.txt tmp/pages
```

The last command saves the pages as tmp/pages/page-001.svg onward. They hold the contents, a worked
example, a page for each puzzle, and the keys at half size. Once every page is saved, it prints this
list, which gives each puzzle's level and number, its pages and its answer.

```
1: easy-001, page 4, key on page 10: A, E
2: easy-002, page 5, key on page 10: F, E
3: easy-003, page 6, key on page 10: D, F
4: medium-004, page 7, key on page 10: B, G, H, I
5: medium-007, page 8, key on page 11: C, D, G, F
6: medium-021, page 9, key on page 11: D, H, I
12 pages
```

### Plans
A plan has up to 12 chapters and 500 puzzles. Each chapter's line starts with a level and a count of
puzzles. There are three levels.

| Level | Posts | Bends | Loops |
|-|-|-|-|
| easy | 6 | 2 or 3 | any number |
| medium | 9 | 3 to 5 | at least one |
| hard | 12 | 4 to 7 | at least two, and one goes around a post but catches nothing |

A level and a number from 1 up always give the same puzzle. A chapter tries one number after another,
and takes the first puzzles that meet its *wishes*, which follow the count.

| Wish | Meaning |
|-|-|
| `from N`, `to N` | These are the first and last numbers to try. By default they're 1, and `from` plus 999. |
| `bends N` | The answer has exactly that many posts. |
| `decoy` | The hose has a loop that goes around a post but catches nothing. |

A chapter skips a puzzle that is already in the volume, is the worked example, or has the same answer
as one of the five before it.

### Paper and keys
The pages are 210 × 210 mm, with four keys to a page. With `--paper a4` or `--paper letter`, they have
that size and hold six keys. The default is `--paper square`.

The keys are all at the back by default, which is `--keys back`. With `--keys chapter`, each chapter's
keys start on the very next page after it, with one exception: if the chapter's last puzzle would face
its own key, a blank page comes first. That only happens to a chapter with a single page of keys.

### The folder
A volume replaces the one that's in its folder. Plain files named page-001.svg to page-648.svg count as
pages, since the longest volume has 648, so a file of your own with such a name is removed too. Other
names are left alone.

Saving starts by removing the old volume, and saves page-001.svg last. So however a run ends, the folder
never holds pages of two volumes, and the volume is whole if it has a page-001.svg. After a run that
failed or was stopped, just run it again. Runs on one machine take turns to save into a folder, which
ends up with the volume that was saved last.

### When a run fails
Three faults are refused at once, in this order, before any puzzle is made or the folder is made or
changed.
1. A bad plan exits with 2.
2. A chapter whose count is more than the numbers from its `from` to its `to` exits with 1.
3. A folder that is a plain file, or lies below one, exits with 1. So does one in which a page's name
   belongs to a link, a folder or anything else but a plain file, and the message names the lowest.

Other failures may show only when they're reached, which can take minutes. A chapter may run out because
too few of its numbers will do, or the folder may turn out to be full or read-only.

## Make single puzzles
These commands make loose pages of 190 × 172 mm. Without `--level` the level is medium, and without `-o`
a picture is printed.

```sh
tmp/main puzzle 7 --level hard -o tmp/puzzle.svg
tmp/main key 7 --level hard -o tmp/key.svg
tmp/main answer 7 --level hard
tmp/main book tmp/book --level easy --first 1 -n 20
```

Here `answer` prints I, K, H, G. `book` saves tmp/book/easy-001-puzzle.svg, tmp/book/easy-001-key.svg
and so on, and prints the answers.

## Limits
- The default 1,000 numbers can be too few for a rare wish, and `to` gives more. `easy 10 decoy` finds
  only 4 puzzles, and `medium 20 decoy` finds 17.
- A hard puzzle takes about two seconds to make on average, and a few take ten or more. Every number
  that's tried has to be made, so a rare wish is slow at that level: the first hard puzzle with seven
  bends may be hundreds of numbers on. Chapters share that work, so a plan takes about as long however
  it's split.
- The title stays on one line, so a long one is set smaller. A long title in a script such as Hebrew,
  Arabic, Hindi or Thai is set very small.

NOTES.md has the rules that must always hold, and the finer points that aren't given here.

## What is proved, and what is only tested
In short, it's proved that the answers are right, that a volume's puzzles meet its plan, and that each
puzzle and key is given one page, where the two don't face each other. Reading the plan, drawing the
pages and what a save leaves in the folder are only tested.

The proofs say that a result is right, and not that there will be one: it's only tested that the program
finishes without a panic. `stet prove --thorough` checks the proofs, and
`stet test --thorough --scripts` runs all the tests.

### The answer
A hose *passes* a post each time it goes above or below it. Its *windings* are the passes that are left
once those that undo each other are cancelled.

**These are proved,** for any posts and any hose.
- Every pass of a post is recorded, in order and on its true side. Cancelling removes every pass that is
  undone, however deeply nested, and nothing else.
- Cutting off a corner of the hose changes the windings if a post is inside that corner, and doesn't if
  every post is outside it. That two hoses with the same windings can always be slid onto each other is
  a standard result, which isn't proved here.
- The answer is exactly the bends, in order from the tap. Picture a thin hose that runs straight from
  each post in the answer to the next. It has no post on the wrong side, so no bend is missing. It turns
  around each post in the answer, so none is extra.
- The tight hose has the same ends as the slack one.

**This is checked on every puzzle.** It's proved that no puzzle skips the check, and that passing it
means what is said here. A layout that fails it stops the program.
- The tight hose, as drawn, has the same windings as the slack one, so it has jumped over no post.

**These are only tested.**
- The tight hose's curves hug their posts and clear the others, and its runs join them smoothly.
- The solver agrees with a simulated rubber band on 3,000 scribbles.

### A fair puzzle
**These are proved,** for any posts and any hose.
- Each place where the slack hose is said to cross itself is real. None is missed, unless it falls
  exactly where two of the hose's 1 mm steps meet. Each loop is the hose from a crossing back to it.
- Drawing a puzzle's page never calls the solver.

**These are checked on every puzzle,** with the same proof that none skips them and of what they mean.
A layout that fails one is thrown away.
- The tight hose turns by at least 25° at each post in the answer, measured between the posts' centers.
  Each straight run clears every post by 4 mm, except those at its ends.
- The numbers of posts, bends and loops are as in the table of levels. No post is in the answer twice,
  and at most one loop is empty.
- Some posts are passed on both sides by the slack hose, and yet aren't in the answer: at least one if
  it's easy, two if medium and three if hard.
- A hard puzzle has a loop with posts in it, and none of them is in the answer. At any level, the
  shortest such loop that was found is the one chosen for the key to shade.

**These are only tested.**
- Every loop is found, none crosses itself on the way round, and each closes at the very spot where the
  hose crosses. The counts of loops, and the choice of the shortest, rely on this.
- The slack hose is smooth, keeps off the posts and crosses itself cleanly.
- The pages show what was solved: the letters, the answer, the numbers, the arrows, the shaded loop and
  its note. The later strand is on top at each crossing, and nothing covers a mark. test/pictures.py
  checks 192 finished puzzles from their SVG alone, and solves each again with a rubber band.
- A number keeps its puzzle. test/same_puzzles.py pins the posts, hose and answer of 564 of them, though
  only 12 are hard. A new release of Stet could change them, so run it after one.

### A volume's puzzles and pages
**These are proved,** for any plan that makes a volume, on any paper and wherever the keys are. They
cover which puzzles are chosen and which pages they're given.
- Each chapter has as many puzzles as it asks for, at its level, and they meet its wishes. None comes
  twice, is the worked example, or has the answer of one of the five before it.
- Each is the very puzzle that the other commands make from its level and number.
- Each puzzle is given exactly one page, and its key exactly one, and the two never face each other. The
  page numbers worked out for puzzles, keys and the contents are those pages.
- Keys go in order, and at the back they start on the first even page after the puzzles. The total of
  pages is a multiple of four, and at most 648.
- With `--keys chapter`, a chapter's keys start on the page after its last puzzle. A blank page comes
  first only if that puzzle would face its key. The next chapter starts on the page after the keys, so
  no page of keys mixes chapters.

**These are only tested.**
- A plan is read rightly, and options such as `--paper` and `--keys` are obeyed.
- A chapter takes the first puzzles that it may, and only runs out when it must.
- A puzzle is made just once, however many chapters try it. Of the puzzles that chapters pass over, only
  2,000 of a level are kept whole, to save memory, so one beyond those is made once more if it's taken.
- The pages show the right puzzles, keys and references, and keep to the rules for margins, fonts and
  lettering. test/volumes.py reads back seven volumes, two of them with 500 puzzles. It estimates the
  widths of letters, since the fonts are the printer's. A title of rare signs that are more than twice
  as wide as they're high could run into the margin.
- The volume's list, and the answers that the other commands print, say what was worked out.
- The bytes of the pages and the list are pinned for one plan on each paper, with its keys at the back.

### Saving a volume
**These are proved,** for any plan.
- No puzzle is made until every chapter is known to have as many numbers as its count, and the folder
  has passed its check.
- No file is changed until every puzzle is chosen, and no puzzle is listed until the save reports
  success. No page is saved or removed before the folder has been locked.

**These are only tested.**
- The folder's check refuses what it should, such as a page that isn't a plain file, and the first fault
  in order is the one that's named.
- Every page is saved, a failed save is reported, and other names are left alone.
- The folder never mixes two volumes, has a page-001.svg only when it's whole, and is mended by the next
  run. A save on a simulated disk is failed at each call, and loses power at each change.
  test/folders.py also kills the real program as it saves.
- The lock lasts for the whole save, so two runs end as if one had followed the other.

## Where things are in the code
`hose` lays a smooth random hose, and `scatter` puts posts around it. `passes` records each time the
hose goes above or below a post, and cancels the passes that undo each other. `pull` finds the posts
that catch what's left, and `tight` wraps the hose around them. `puzzle` keeps trying until a layout is
fair and suits the level.

`picture` draws a lawn, `placement` finds room on it for the arrows and order numbers, and `captions`
sets the words below it. `loose_page` and `volume_page` lay out whole pages, in the `page_style` that
they share.

For a volume, `plan` reads the plan, `selection` chooses the puzzles, and `spares` remembers those that
it passes over. `paging` says what goes on each page, and `worked_example` has the puzzle at the front.
`volume` joins those, and `page_files` saves the pages.

Each module's tests are beside it in src, and the longer proofs are in src/proofs. src/main.tests runs
the commands for single puzzles, and src/volume_command runs `volume`, with a file each for choosing,
paging, refusals and the folder. The scripts in test run the built program.

#!/usr/bin/env python3
"""Makes a book with the built program, and solves each puzzle again from its picture alone.

Usage: pictures.py [PUZZLES_PER_LEVEL], with the program's path in $PROGRAM.
Points are complex numbers, in millimetres.
"""
import cmath
import collections
import itertools
import math
import random
import re
import sys

from pages import Page, center, make_book, points

TOUCHING = 4.3  # From the middle of a post to the middle of a hose that touches it.

# From README.md, and not from the program's own table.
Level = collections.namedtuple("Level", "posts bends least_loops least_teases")
LEVELS = {
    "easy": Level(posts=6, bends=[2, 3], least_loops=0, least_teases=1),
    "medium": Level(posts=9, bends=[3, 4, 5], least_loops=1, least_teases=2),
    "hard": Level(posts=12, bends=[4, 5, 6, 7], least_loops=2, least_teases=3),
}


def angle(at, start, end):
    return cmath.phase((end - at) / (start - at))


def cross(a, b, c):
    return ((b - a).conjugate() * (c - a)).imag


def distance(point, a, b):
    share = min(max(((point - a) / (b - a)).real, 0), 1)
    return abs(a + (b - a) * share - point)


def segments(line):
    return list(zip(line, line[1:]))


def crossings(line):
    """Returns the earlier segment's position, the later one's, and the place, for each crossing."""
    pieces = segments(line)
    nudge = 1e-6 + 1e-9j  # So that a crossing at the very end of a segment is found once.
    found = []
    for later, (c, d) in enumerate(segments([at + nudge for at in line])):
        for earlier, (a, b) in enumerate(pieces[: max(later - 1, 0)]):
            if abs(a - c) > abs(b - a) + abs(d - c):
                continue
            if cross(a, b, c) * cross(a, b, d) < 0 and cross(c, d, a) * cross(c, d, b) < 0:
                share = cross(a, b, c) / (cross(a, b, c) - cross(a, b, d))
                found.append((earlier, later, c + (d - c) * share))
    return found


def rubber_band(hose, exact_posts):
    """Lets go of one loose corner after another. Returns each post left, and the turn there."""
    jitter = random.Random(0)  # So that no three points are in line.

    def shake(point):
        return point + complex(jitter.random(), jitter.random()) * 1e-4

    posts = {shake(at): letter for at, letter in exact_posts.items()}
    band = [[shake(at), 0.0] for at in hose]  # Each corner, and the angle swept around it.
    i = 1
    while i < len(band) - 1:
        (a, _), (b, sweep), (c, _) = band[i - 1 : i + 2]
        if b in posts and abs(sweep) > math.pi:
            i += 1
            continue

        del band[i]
        if a == c:
            band[i - 1][1] += band.pop(i)[1]
        else:
            side = cross(a, b, c)
            edges = [(a, b), (b, c), (c, a)]
            inside = [p for p in posts if p not in (a, b, c)
                      and all(cross(u, v, p) * side > 0 for u, v in edges)]
            way = [a]
            while way[-1] != c:
                ahead = c
                for p in inside:
                    if p != way[-1] and cross(way[-1], ahead, p) * side < 0:
                        ahead = p
                way.append(ahead)

            band[i - 1][1] += angle(a, b, way[1])
            band[i][1] += angle(c, way[-2], b)
            shorts = [(q, angle(q, p, r)) for p, q, r in zip(way, way[1:], way[2:])]
            band[i:i] = [[q, short - math.copysign(math.tau, short)] for q, short in shorts]
        i = max(i - 1, 1)

    return [(posts[at], math.degrees(sweep - math.copysign(math.pi, sweep)))
            for at, sweep in band[1:-1]]


Loop = collections.namedtuple("Loop", "ring letters")


def find_loops(page, slack_crossings):
    """Returns each piece of hose that closes a ring, and doesn't cross itself on the way."""
    loops = []
    for earlier, later, place in slack_crossings:
        if sum(earlier <= first and last <= later for first, last, _ in slack_crossings) == 1:
            ring = [place, *page.slack[earlier + 1 : later + 1], place]
            letters = [letter for at, letter in page.posts.items()
                       if abs(sum(angle(at, a, b) for a, b in segments(ring))) > math.pi]
            loops.append(Loop(ring, letters))
    return loops


def is_passed_on_both_sides(post, hose):
    is_above = {a.imag < post.imag for a, b in segments(hose)
                if (a.real < post.real) != (b.real < post.real)}
    return len(is_above) == 2


def check_level(level, puzzle, answer, loops):
    west_to_east = [puzzle.posts[at] for at in sorted(puzzle.posts, key=lambda at: at.real)]
    assert west_to_east == list("ABCDEFGHIJKL"[: level.posts]), "the wrong posts or letters"
    assert len(answer) in level.bends, "too few bends, or too many"
    assert len(set(answer)) == len(answer), "a post is in the answer twice"
    assert len(loops) >= level.least_loops, "too few loops"
    assert sum(not loop.letters for loop in loops) <= 1, "too many empty loops"
    teases = [letter for at, letter in puzzle.posts.items()
              if letter not in answer and is_passed_on_both_sides(at, puzzle.slack)]
    assert len(teases) >= level.least_teases, "too few teases"


def check_shaded_loop(key, decoys):
    notes = [text.text for text in key.root.findall("{*}text") if "loop" in text.text]
    if not decoys:
        assert key.find("decoy") is None and not notes, "no loop should be shaded"
        return

    shortest = min(decoys, key=lambda loop: len(loop.ring))
    assert key.find("decoy") is not None, "a loop that catches nothing isn't shaded"
    shaded = points(key.find("decoy"))
    assert shaded[1:-1] == shortest.ring[1:-1], "the wrong loop is shaded"
    assert shaded[0] == shaded[-1] and abs(shaded[0] - shortest.ring[0]) < 0.02, "it's open"
    letters = ", ".join(shortest.letters)
    assert notes == [f"The shaded loop catches nothing: the hose slips right past {letters}."]


def check_slack_hose_is_easy_to_follow(page, slack_crossings):
    slack, places = page.slack, [place for _, _, place in slack_crossings]
    steps = [b - a for a, b in segments(slack)]
    assert all(abs(cmath.phase(b / a)) < math.radians(7) for a, b in segments(steps)), "a kink"
    assert all(4 < at.real < 176 and 4 < at.imag < 126 for at in slack), "it's off the lawn"
    assert all(slack[0].real < at.real < slack[-1].real for at in slack[1:-1]), "it rounds an end"
    assert all(abs(post - at) > TOUCHING + 2 for post in page.posts for at in slack), "a post is crowded"
    assert all(abs(a - b) > 6 for a, b in itertools.combinations(places, 2)), "crossings are crowded"
    for earlier, later, _ in slack_crossings:
        assert 40 < abs(math.degrees(cmath.phase(steps[later] / steps[earlier]))) < 140, "it's shallow"
    for later, at in enumerate(slack):
        if any(abs(at - other) < 5 for other in slack[: max(later - 20, 0)]):
            assert any(abs(at - place) < 9 for place in places), "strands run side by side"


def check_posts_leave_room(page):
    """The program only measures the straight runs for grazing, so the curves rely on this."""
    for a, b in itertools.combinations([*page.posts, page.slack[0], page.slack[-1]], 2):
        least = 2 * TOUCHING + 4 if a in page.posts and b in page.posts else 2 * TOUCHING
        assert abs(a - b) > least, "there's no room for the hose beside a post"


def check_puzzle_gives_nothing_away(puzzle):
    marks = puzzle.root.findall("*[@class='post']")
    looks = {str([(part.tag, key, value) for part in mark.iter() for key, value in part.items()
                  if key not in ("x", "y", "cx", "cy")]) for mark in marks}
    assert len(looks) == 1 and not puzzle.dark, "some posts stand out"
    assert all(puzzle.find(name) is None for name in ["tight", "decoy", "answer"]), "it's the key"
    words = " ".join(text for part in puzzle.root if part not in marks for text in part.itertext())
    assert not re.search(r"\b[A-L]\b", words), "the text names a post"


def check_numbers(key, answer):
    badges = key.root.findall("*[@class='order']")
    places, tight = [center(badge) for badge in badges], points(key.find("tight"))
    assert [badge[1].text for badge in badges] == [str(i + 1) for i in range(len(answer))]
    for at, letter in zip(places, answer):
        assert key.posts[min(key.posts, key=lambda post: abs(post - at))] == letter, "a wrong number"
        assert all(distance(at, a, b) > 2.1 + 1.3 for a, b in segments(tight)), "it hides the hose"
    assert all(abs(a - b) > 2 * 2.1 for a, b in itertools.combinations(places, 2)), "numbers overlap"


def colors_along(strand, strokes):
    """Lists the colors that a reader meets by following the middle of a short strand."""
    paint = [(a, b, float(stroke.get("stroke-width")) / 200, stroke.get("stroke"))
             for stroke in reversed(strokes) for a, b in segments(points(stroke))
             if abs(a - strand[len(strand) // 2]) < len(strand)]
    walk = [a + (b - a) * tenths / 10 for a, b in segments(strand) for tenths in range(10)]
    seen = (next(color for a, b, reach, color in paint if distance(at, a, b) < reach) for at in walk)
    return [color for color, _ in itertools.groupby(seen)]


def check_later_strand_is_on_top(page, slack_crossings):
    strokes = list(page.find("slack"))
    edge, fill = strokes[0].get("stroke"), strokes[1].get("stroke")
    for earlier, later, _ in slack_crossings:
        over = colors_along(page.slack[later - 3 : later + 5], strokes)
        under = colors_along(page.slack[earlier - 3 : earlier + 5], strokes)
        assert over == [fill], "the later strand is cut, so the hose may look knotted"
        assert under == [fill, edge, fill, edge, fill], "the earlier strand doesn't go under"


def check_tight_hose_can_be_followed(key, answer):
    tight = points(key.find("tight"))
    strokes = key.root.find("*/*[@id='tight']/..")
    arrows = [points(stroke) for stroke in strokes if stroke.get("stroke") == "white"]
    runs = [(a, b) for a, b in segments(tight) if abs(b - a) > 1]
    assert len(arrows) == len(runs) == len(answer) + 1, "each run should have one arrow"
    for (start, end), (wing, tip, other_wing) in zip(runs, arrows):
        assert distance(tip, start, end) < 0.02, "an arrow is off its run"
        pointing = tip - (wing + other_wing) / 2
        assert abs(cmath.phase(pointing / (end - start))) < 0.05, "an arrow points the wrong way"

    # A run is painted last as a wide edge and then a narrower fill, and both go over earlier runs.
    paint = [(a, b, int(stroke.get("stroke-width"))) for stroke in strokes
             if stroke.get("stroke") != "white" for a, b in segments(points(stroke))]

    def last_coats(start, end):
        middle = (start + end) / 2
        return [i for i, (a, b, _) in enumerate(paint) if abs((a + b) / 2 - middle) < 0.02][-2:]

    coats = [i for run in runs for i in last_coats(*run)]
    assert coats == sorted(coats), "an earlier run is on top of a later one"
    assert [paint[i][2] for i in coats] == [260, 190] * len(runs), "a run has no edge"


def discs_and_lines(page):
    """Lists what's painted on the lawn from the bottom up, as its kind, its middle line and its reach."""
    for part in page.root:
        if part.get("class"):
            yield part.get("class"), [center(part)], float(part[0].get("r")) / 100 + 0.25
        elif part.get("transform"):
            x, y = re.findall(r"\d+", part.get("transform"))
            yield "hub", [complex(int(x), int(y)) / 100], 2.4
        for line in part.findall("{*}polyline"):
            kind = "arrow" if line.get("stroke") == "white" else "hose"
            yield kind, points(line), float(line.get("stroke-width")) / 200


def check_no_mark_is_covered(page):
    """Only a hose may have anything painted over it."""
    paint = list(discs_and_lines(page))
    for i, (kind, line, reach) in enumerate(paint):
        if kind == "hose":
            continue
        for later_kind, later, later_reach in paint[i + 1 :]:
            gaps = [abs(at - later[0]) for at in line]
            gaps += [distance(at, a, b) for at in line for a, b in segments(later)]
            assert min(gaps) > reach + later_reach, f"some {kind} is under some {later_kind}"


def check(name, answer):
    puzzle, key = Page(f"book/{name}-puzzle.svg"), Page(f"book/{name}-key.svg")
    posts, slack, tight = puzzle.posts, puzzle.slack, points(key.find("tight"))
    assert (key.posts, key.slack) == (posts, slack), "the key is for another puzzle"
    assert (tight[0], tight[-1]) == (slack[0], slack[-1]), "an end has moved"
    check_puzzle_gives_nothing_away(puzzle)
    check_posts_leave_room(puzzle)

    bends = rubber_band(slack, posts)
    assert answer == [letter for letter, _ in bends], f"the answer should be {bends}"
    assert key.find("answer").text == "Answer: " + ", ".join(answer) and key.dark == set(answer)
    check_numbers(key, answer)

    drawn = rubber_band(tight, posts)
    assert [letter for letter, _ in drawn] == answer, "the tight hose jumped a post"
    assert all(abs(a[1] - b[1]) < 0.01 for a, b in zip(bends, drawn)), "a winding has changed"

    assert all(abs(turn) > 24.99 for _, turn in bends), "the hose barely bends"
    for at, letter in posts.items():
        gap = min(distance(at, a, b) for a, b in zip(tight, tight[1:])) - TOUCHING
        assert abs(gap) < 0.05 if letter in answer else gap > 3.99, f"{letter} is grazed"

    slack_crossings = crossings(slack)
    check_slack_hose_is_easy_to_follow(puzzle, slack_crossings)
    check_later_strand_is_on_top(puzzle, slack_crossings)
    check_later_strand_is_on_top(key, slack_crossings)
    check_tight_hose_can_be_followed(key, answer)
    check_no_mark_is_covered(puzzle)
    check_no_mark_is_covered(key)

    level = name.split("-")[0]
    loops = find_loops(puzzle, slack_crossings)
    decoys = [loop for loop in loops if loop.letters and not set(loop.letters) & set(answer)]
    assert decoys or level != "hard", "every loop is empty, or catches a post"
    check_level(LEVELS[level], puzzle, answer, loops)
    check_shaded_loop(key, decoys)


if __name__ == "__main__":
    # A hard puzzle takes far longer to make than the others.
    for level, count in [("easy", 60), ("medium", 120), ("hard", 12)]:
        for name, answer in make_book(level, 1, int(sys.argv[1]) if sys.argv[1:] else count):
            try:
                check(name, answer)
            except AssertionError:
                print(f"{name} is wrong", file=sys.stderr)
                raise

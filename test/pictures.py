#!/usr/bin/env python3
"""Makes a book with the built program, and solves each puzzle again from its picture alone.

Usage: pictures.py [PUZZLES_PER_LEVEL], with the program's path in $PROGRAM.
Points are complex numbers, in millimetres.
"""
import cmath
import math
import random
import sys

from pages import Page, center, make_book, points

TOUCHING = 4.3  # From the middle of a post to the middle of a hose that touches it.


def angle(at, start, end):
    return cmath.phase((end - at) / (start - at))


def cross(a, b, c):
    return ((b - a).conjugate() * (c - a)).imag


def distance(point, a, b):
    share = min(max(((point - a) / (b - a)).real, 0), 1)
    return abs(a + (b - a) * share - point)


def rubber_band(hose, exact_posts):
    """Lets go of one loose corner after another. Returns each post left, and the turn there."""
    jitter = random.Random(0)  # So that no three points are in line.

    def shake(point):
        return point + complex(jitter.random(), jitter.random()) * 1e-4

    posts = {shake(at): letter for at, letter in exact_posts.items()}
    band = [[shake(at), 0.0] for at in hose]  # Each corner, and the angle swept around it.
    i = 1
    while i < len(band) - 1:
        (a, _), (b, sweep), (c, _) = band[i - 1 : i + 2]
        if b in posts and abs(sweep) > math.pi:
            i += 1
            continue

        del band[i]
        if a == c:
            band[i - 1][1] += band.pop(i)[1]
        else:
            side = cross(a, b, c)
            edges = [(a, b), (b, c), (c, a)]
            inside = [p for p in posts if p not in (a, b, c)
                      and all(cross(u, v, p) * side > 0 for u, v in edges)]
            way = [a]
            while way[-1] != c:
                ahead = c
                for p in inside:
                    if p != way[-1] and cross(way[-1], ahead, p) * side < 0:
                        ahead = p
                way.append(ahead)

            band[i - 1][1] += angle(a, b, way[1])
            band[i][1] += angle(c, way[-2], b)
            shorts = [(q, angle(q, p, r)) for p, q, r in zip(way, way[1:], way[2:])]
            band[i:i] = [[q, short - math.copysign(math.tau, short)] for q, short in shorts]
        i = max(i - 1, 1)

    return [(posts[at], math.degrees(sweep - math.copysign(math.pi, sweep)))
            for at, sweep in band[1:-1]]


def check(name, answer):
    puzzle, key = Page(f"book/{name}-puzzle.svg"), Page(f"book/{name}-key.svg")
    posts, slack, tight = puzzle.posts, puzzle.slack, points(key.find("tight"))
    assert (key.posts, key.slack) == (posts, slack), "the key is for another puzzle"
    assert not puzzle.dark and puzzle.find("tight") is None, "the puzzle gives itself away"
    assert (tight[0], tight[-1]) == (slack[0], slack[-1]), "an end has moved"
    assert all(abs(post - at) > TOUCHING + 2 for post in posts for at in slack), "a post is crowded"

    bends = rubber_band(slack, posts)
    assert answer == [letter for letter, _ in bends], f"the answer should be {bends}"
    assert key.find("answer").text == "Answer: " + ", ".join(answer) and key.dark == set(answer)
    badges = key.root.findall("*[@class='order']")
    numbered = [(badge[1].text, posts[min(posts, key=lambda at: abs(at - center(badge)))])
                for badge in badges]
    assert numbered == [(str(i + 1), letter) for i, letter in enumerate(answer)], "a wrong number"

    drawn = rubber_band(tight, posts)
    assert [letter for letter, _ in drawn] == answer, "the tight hose jumped a post"
    assert all(abs(a[1] - b[1]) < 0.01 for a, b in zip(bends, drawn)), "a winding has changed"

    assert all(abs(turn) > 24.99 for _, turn in bends), "the hose barely bends"
    for at, letter in posts.items():
        gap = min(distance(at, a, b) for a, b in zip(tight, tight[1:])) - TOUCHING
        assert abs(gap) < 0.05 if letter in answer else gap > 3.99, f"{letter} is grazed"

    if name.startswith("hard"):
        ring = points(key.find("decoy"))
        start = slack.index(ring[1])
        end = start + len(ring) - 2
        assert slack[start:end] == ring[1:-1], "the loop isn't part of the hose"
        assert all(distance(ring[0], slack[i - 1], slack[i]) < 0.02 for i in (start, end)), "it's open"
        inside = {letter for at, letter in posts.items()
                  if abs(sum(angle(at, a, b) for a, b in zip(ring, ring[1:]))) > math.pi}
        assert inside and not inside & set(answer), "the loop is empty, or catches a post"


count = int(sys.argv[1]) if len(sys.argv) > 1 else 12
for level in ["easy", "medium", "hard"]:
    for name, answer in make_book(level, 1, count):
        try:
            check(name, answer)
        except AssertionError:
            print(f"{name} is wrong", file=sys.stderr)
            raise

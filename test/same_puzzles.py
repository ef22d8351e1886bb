#!/usr/bin/env python3
"""Checks that each number still gives the puzzle that it always has.

Someone may print a puzzle today and make its key next year. So if this fails, mend the program.
Only renew the digests if the owner has chosen to give up the puzzles that are already printed.
They cover the posts, the slack hose and the answer, and so a page's style is free to change.
"""
import hashlib
import sys

from pages import Page, make_book

LARGEST = 2**63 - 1

# A level, the first number, how many puzzles, and their digest.
PINNED = [
    ("easy", 1, 400, "fd84b99583467dbf"),
    ("medium", 1, 150, "fbcc2f985afc9d06"),
    ("hard", 1, 10, "f9cf45034537b3c4"),
    ("hard", 91, 1, "f5ec8dea3ef0c33f"),  # The first ten have four or five bends. This has six,
    ("hard", 491, 1, "c46c163baaf29206"),  # and this has seven.
    ("easy", LARGEST, 1, "cbf8b62b4dd3a2be"),
    ("medium", 2**32 + 1, 1, "eb8f1397b4685aa8"),
]


def digest(level, first, count):
    total = hashlib.sha256()
    for name, answer in make_book(level, first, count):
        page = Page(f"book/{name}-puzzle.svg")
        places = [f"{at.real:.2f},{at.imag:.2f}" for at in [*page.posts, *page.slack]]
        total.update(" ".join([name, *answer, *page.posts.values(), *places, "\n"]).encode())
    return total.hexdigest()[:16]


changes = [f"{count} {level} from {first}: the digest was {pinned}, and is now {found}"
           for level, first, count, pinned in PINNED
           if (found := digest(level, first, count)) != pinned]
if changes:
    sys.exit("\n".join(changes))

#!/usr/bin/env python3
"""Makes volumes with the built program, up to the largest, and reads every page back.

What each should hold is worked out again from the rules in README.md and NOTES.md, with the loose pages
of `book`. Lengths are in millimetres.
"""
import collections
import functools
import hashlib
import itertools
import os
import pathlib
import re
import xml.etree.ElementTree as xml

from pages import Page, make_book, points
from plans import make_volume

Paper = collections.namedtuple("Paper", "width height keys_per_page")
PAPERS = {"square": Paper(210, 210, 4), "a4": Paper(210, 297, 6), "letter": Paper(215.9, 279.4, 6)}

Chapter = collections.namedtuple("Chapter", "level count first bends decoy", defaults=[1, None, False])
Puzzle = collections.namedtuple("Puzzle", "name level answer page key")


@functools.cache
def loose(level, number):
    [(name, answer)] = make_book(level, number, 1)
    page, key = Page(f"book/{name}-puzzle.svg"), Page(f"book/{name}-key.svg")
    return Puzzle(name, level, ", ".join(answer), page, key)


def choose(chapters):
    taken = []
    for chapter in chapters:
        end = len(taken) + chapter.count
        for number in range(chapter.first, chapter.first + 1000):
            puzzle = loose(chapter.level, number)
            if (chapter.bends in (None, len(puzzle.key.dark))
                    and (puzzle.key.find("decoy") is not None or not chapter.decoy)
                    and puzzle.name not in ["easy-215"] + [other.name for other in taken]
                    and puzzle.answer not in [other.answer for other in taken[-5:]]):
                taken.append(puzzle)
            if len(taken) == end:
                break
    return taken


def make(title, chapters, paper_name, key_place):
    """Saves the pages in out/, and returns the printed list."""
    lines = [f"{c.level} {c.count} from {c.first}" + f" bends {c.bends}" * bool(c.bends) + " decoy" * c.decoy
             for c in chapters]
    options = ["--paper", paper_name] + ["--keys", key_place] * bool(key_place)
    return make_volume("\n".join([f"title {title}", *lines]), options=options)


def tag(element):
    return element.tag.split("}")[1]


def placed(element, origin=0j, scale=0.01):
    """Lists each element with where its origin is on the paper, and the length of its unit."""
    for kind, numbers in re.findall(r"(\w+)\((.*?)\)", element.get("transform", "")):
        if kind == "translate":
            origin += complex(*map(float, numbers.split())) * scale
        else:
            assert kind == "scale"
            scale *= float(numbers)
    yield element, origin, scale
    for child in element:
        yield from placed(child, origin, scale)


def lawn_scales(root):
    return [scale for element, _, scale in placed(root) if element.get("rx")]


def drawing(root):
    """The shapes on a lawn, and its letters and numbers. Only ids and fonts may differ from `book`'s."""
    shapes = [(tag(part), {key: value for key, value in part.items() if key != "id"})
              for part in root.iter() if tag(part) in ("polyline", "polygon", "circle")]
    marks = [(mark[1].text, mark[1].get("fill")) for mark in root.iter() if mark.get("class") in ("post", "order")]
    return shapes, marks, [text for text in words(root) if "shaded" in text]


def words(root):
    return [text.text for text in root.iterfind(".//{*}text")]


Box = collections.namedtuple("Box", "left top right bottom")


def letter_width(letter):
    """No less than Helvetica Bold's, as a share of the font's size."""
    if letter in " ,.:'·fijlrtI":
        return 0.39
    if letter in "mwMW&" or not letter.isascii():
        return 0.95
    return 0.78 if letter.isupper() else 0.62


def text_box(text, origin, scale):
    size = float(text.get("font-size")) * scale
    width = size * sum(map(letter_width, text.text))
    if "Georgia" in text.get("font-family", ""):
        width *= 1.2
    elif text.get("font-weight") != "bold":
        width *= 0.9
    at = origin + complex(float(text.get("x", 0)), float(text.get("y"))) * scale
    left = at.real - width * {"start": 0, "middle": 0.5, "end": 1}[text.get("text-anchor", "start")]
    return Box(left, at.imag - 0.78 * size, left + width, at.imag + 0.22 * size)


def shape_box(shape, origin, scale):
    """Allows 1.5 mm, at full size, for its stroke. A path is a rule or a fitting, so its start will do."""
    x, y, r, width, height = (float(shape.get(key, 0)) for key in ["cx", "cy", "r", "width", "height"])
    if shape.get("points"):
        corners = [at * 100 for at in points(shape)]
    elif shape.get("d"):
        corners = [complex(*map(float, re.findall(r"-?\d+", shape.get("d"))[:2]))]
    else:
        corners = [complex(x - r, y - r), complex(x + r + width, y + r + height)]
    xs, ys = zip(*((at.real, at.imag) for at in (origin + corner * scale for corner in corners)))
    reach = 150 * scale
    return Box(min(xs) - reach, min(ys) - reach, max(xs) + reach, max(ys) + reach)


def overlap(a, b):
    return a.left < b.right and b.left < a.right and a.top < b.bottom and b.top < a.bottom


def check_is_ready_to_print(root, paper, page, is_numbered):
    assert (root.get("width"), root.get("height")) == (f"{paper.width}mm", f"{paper.height}mm")
    assert root.get("viewBox") == f"0 0 {round(paper.width * 100)} {round(paper.height * 100)}"
    ids = [part.get("id") for part in root.iter() if part.get("id")]
    assert len(ids) == len(set(ids)), "an id is used twice"

    parts = [part for child in root[1:] for part in placed(child)]  # The first child is the white paper.
    texts = {part[0]: text_box(*part) for part in parts if tag(part[0]) == "text"}
    shapes = {part[0]: shape_box(*part) for part in parts if tag(part[0]) not in ("text", "g")}
    for box in [*texts.values(), *shapes.values()]:
        room = min(box.left, box.top, paper.width - box.right, paper.height - box.bottom)
        assert room >= 10, f"something on page {page} is near an edge"
    assert all(box.bottom - box.top >= 2 for box in texts.values()), f"a font on page {page} is small"

    lawns = [box for shape, box in shapes.items() if shape.get("rx")]
    for boxes in [texts.values(), lawns]:
        assert not any(overlap(a, b) for a, b in itertools.combinations(boxes, 2)), f"page {page} overlaps"
    captions = [box for text, box in texts.items() if " " in text.text]
    assert not any(overlap(a, b) for a in captions for b in lawns), f"page {page} has words on a lawn"

    number = root.find("*[@id='page-number']")
    assert (number is not None) == is_numbered
    if is_numbered:
        box = texts[number]
        outer_room = paper.width - box.right if page % 2 == 1 else box.left
        assert number.text == str(page) and outer_room < 15 and paper.height - box.bottom < 15


def deal(chapters, paper, key_place):
    """Deals out the pages, one at a time. Returns their kinds, and the page of each puzzle and key."""
    counts = [chapter.count for chapter in chapters]
    dealt, pages, key_pages = ["contents", "example", "example key"], [], []
    for count in counts if key_place == "chapter" else [sum(counts)]:
        for _ in range(count):
            dealt.append("puzzle")
            pages.append(len(dealt))
        groups = [range(count)[i:i + paper.keys_per_page] for i in range(0, count, paper.keys_per_page)]
        next_page_faces_last_puzzle = len(dealt) % 2 == 0
        if next_page_faces_last_puzzle and (key_place != "chapter" or count - 1 in groups[0]):
            dealt.append("blank")
        for group in groups:
            dealt.append("keys")
            key_pages += [len(dealt)] * len(group)
    return dealt + ["blank"] * (-len(dealt) % 4), pages, key_pages


def check_contents(root, title, chapters, key_place, pages, key_pages):
    expected, first = [title], 0
    for i, chapter in enumerate(chapters):
        answers = f", answers on page {key_pages[first]}" * (key_place == "chapter")
        expected += [f"Chapter {i + 1} · {chapter.level}", f"page {pages[first]}{answers}"]
        first += chapter.count
    expected += ["Answers", f"page {key_pages[0]}"] * (key_place != "chapter")
    assert words(root) == expected, "the contents are wrong"


def check_volume(title, chapters, paper_name, key_place=None):
    paper, puzzles = PAPERS[paper_name], choose(chapters)
    printed = make(title, chapters, paper_name, key_place)

    dealt, pages, key_pages = deal(chapters, paper, key_place)
    names = [f"page-{page:03}.svg" for page in range(1, len(dealt) + 1)]
    assert sorted(os.listdir("out")) == names, "the folder has the wrong files"
    roots = {page: xml.parse(f"out/{name}").getroot() for page, name in enumerate(names, 1)}

    check_contents(roots[1], title, chapters, key_place, pages, key_pages)
    assert drawing(roots[2]) == drawing(loose("easy", 215).page.root)
    assert drawing(roots[3]) == drawing(loose("easy", 215).key.root)

    keys = [(page, key) for page, root in roots.items() for key in root.findall("*[@class='key']")]
    assert len(keys) == len(puzzles), "each puzzle should have one key"
    listing = []
    for i, (puzzle, (key_page, key)) in enumerate(zip(puzzles, keys)):
        serial, page = i + 1, pages[i]
        assert key_page == key_pages[i]
        assert key_page // 2 != page // 2, "a puzzle is in view with its key"
        assert drawing(roots[page]) == drawing(puzzle.page.root), f"page {page} has another puzzle"
        assert words(roots[page]) == [f"Puzzle {serial}", puzzle.level, *words(puzzle.page.root)[2:],
                                      f"Key on page {key_page}", str(page)]
        assert drawing(key) == drawing(puzzle.key.root), f"key {serial} is for another puzzle"
        assert words(key)[:2] == [f"Puzzle {serial}, page {page}", f"Answer: {puzzle.answer}"]
        assert (lawn_scales(roots[page]), lawn_scales(key)) == ([0.01], [0.005]), "the wrong size"
        listing.append(f"{serial}: {puzzle.name}, page {page}, key on page {key_page}: {puzzle.answer}")
    assert printed.splitlines() == listing + [f"{len(dealt)} pages"]

    for (page, root), kind in zip(roots.items(), dealt):
        assert (len(root) == 1) == (kind == "blank"), f"page {page} should be {kind}"
        check_is_ready_to_print(root, paper, page, is_numbered=kind not in ("contents", "blank"))


def check_pinned_bytes():
    """Each digest is of the list and the pages, with the keys at the back by default or by name."""
    digests = {"square": "c4daf2da48e739a9", "a4": "771fd77c4467263c", "letter": "e4af1db1acb3b103"}
    chapters = [Chapter("easy", 7), Chapter("medium", 2, first=21)]
    for (paper_name, digest), key_place in itertools.product(digests.items(), [None, "back"]):
        made = make("Pinned", chapters, paper_name, key_place).encode()
        made += b"".join(page.read_bytes() for page in sorted(pathlib.Path("out").iterdir()))
        assert hashlib.sha256(made).hexdigest()[:16] == digest, f"the volume on {paper_name} has changed"


# 12 chapters and 500 puzzles. Rare wishes start near a match, to save time.
LARGEST = [
    Chapter("easy", 150, first=100), Chapter("easy", 20, bends=3), Chapter("easy", 1, first=440, decoy=True),
    Chapter("easy", 130), Chapter("easy", 50, bends=2), Chapter("medium", 80),
    Chapter("medium", 10, bends=4), Chapter("medium", 2, decoy=True), Chapter("medium", 54, first=50),
    Chapter("medium", 1, first=230, bends=5),
    Chapter("hard", 1, first=91, bends=6), Chapter("hard", 1, first=491, bends=7),
]

# With keys after each chapter, this has the most pages that a volume can.
LONGEST = [Chapter("easy", 1), *[Chapter("medium", 2)] * 10, Chapter("easy", 479)]

# They share a folder, so most have a longer one's pages to remove, whichever way it was laid out.
check_volume("W" * 40, LONGEST, "square", "chapter")
assert len(os.listdir("out")) == 648
check_volume("W" * 40, LARGEST, "square")
# Late medium chapters have the widest lines in the contents.
check_volume("Late", [Chapter("easy", 90), *[Chapter("medium", n) for n in [1, 2, 6, 7, 1, 5, 2, 3, 1, 1, 4]]],
             "a4", "chapter")
check_volume("Tangles & <Knots> “é”", [Chapter("medium", 12, first=20), Chapter("easy", 7)], "letter")
check_volume("Ж" * 40, [Chapter("medium", 6, first=21)], "a4")
check_volume("I", [Chapter("easy", 1)] * 12, "letter", "chapter")
check_volume("I", [Chapter("easy", 1)] * 12, "square")
check_pinned_bytes()

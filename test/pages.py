"""Makes a book with the program at $PROGRAM, and reads its pages.

Points are complex numbers, in millimetres.
"""
import os
import subprocess
import xml.etree.ElementTree as xml


def make_book(level, first, count):
    """Saves the pages in book/. Returns each puzzle's name, and the letters of its answer."""
    options = ["--level", level, "--first", str(first), "--count", str(count)]
    command = [os.environ["PROGRAM"], "book", "book", *options]
    lines = subprocess.run(command, check=True, stdout=subprocess.PIPE, text=True).stdout.splitlines()
    assert len(lines) == count
    return [(name, answer.split(", ")) for name, answer in (line.split(": ") for line in lines)]


def points(element):
    pairs = (pair.split(",") for pair in element.get("points").split())
    return [complex(int(x), int(y)) / 100 for x, y in pairs]


def center(mark):
    return complex(int(mark[0].get("cx")), int(mark[0].get("cy"))) / 100


class Page:
    def __init__(self, path):
        self.root = xml.parse(path).getroot()
        marks = self.root.findall("*[@class='post']")
        self.posts = {center(mark): mark[1].text for mark in marks}
        self.dark = {mark[1].text for mark in marks if mark[1].get("fill") == "white"}
        self.slack = points(self.find("slack")[1])

    def find(self, name):
        return self.root.find(f".//*[@id='{name}']")

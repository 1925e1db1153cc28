#!/usr/bin/env python3
"""Prints charts from Chromium, and checks that all that's on the screen is on the paper."""
import random
import re
import zlib
from bisect import bisect_left
from collections import namedtuple
from pathlib import Path

from browser import Browser

LETTER, A4, A3 = (8.5, 11), (8.27, 11.69), (11.69, 16.54)
OPERATOR = re.compile(r"((?:-?[\d.]+ )*)(?:<\w+> )?\b(q|Q|cm|re\nW\* n|re\nf|Tm|Td|Tj)(?=\s)")
ON_SCREEN = """[
  document.documentElement.viewBox.baseVal.width,
  document.documentElement.viewBox.baseVal.height,
  [...document.querySelectorAll("text")].filter(text => text.textContent).map(text => {
    const box = text.getBBox();
    return [text.textContent, text.y.baseVal[0].value, box.x, box.x + box.width];
  }),
]"""

# The part of the chart that a page shows, and the (y, x) of its letters, in the chart's own pixels.
Page = namedtuple("Page", "left top right bottom letters")


def read_pages(pdf, paper):
    for size, number in re.findall(rb"/MediaBox \[0 0 ([\d. ]+)\]\n/Contents (\d+) 0 R", pdf):
        width, height = (float(points) / 72 for points in size.split())
        assert abs(width - paper[1]) < 0.02 > abs(height - paper[0]), f"the page is {width} by {height} inches"
        start = pdf.index(b"stream\n", pdf.index(b"\n%b 0 obj" % number)) + 7
        yield read_page(zlib.decompressobj().decompress(pdf[start:]).decode("latin-1"))


def read_page(commands):
    """Follows a page's drawing commands. Its first clip is the margins, and its first fill the chart's background."""
    saved, transform, clips, fills, letters = [], (1, 1, 0, 0), [], [], []
    for numbers, operator in OPERATOR.findall(commands):
        n = [float(number) for number in numbers.split()]
        if operator == "q":
            saved.append(transform)
        elif operator == "Q":
            transform = saved.pop()
        elif operator == "cm":
            transform = (transform[0] * n[0], transform[1] * n[3], *place(transform, n[4], n[5]))
        elif operator == "re\nW* n":
            clips.append((place(transform, n[0], n[1]), place(transform, n[0] + n[2], n[1] + n[3])))
        elif operator == "re\nf":
            fills.append(transform)
        elif operator == "Tm":
            pen = n[4], n[5]
        elif operator == "Td":
            pen = pen[0] + n[0], pen[1] - n[1]
        else:
            letters.append(place(transform, *pen))

    def in_chart(point):
        across, down, x, y = fills[0]
        return (point[0] - x) / across, (point[1] - y) / down

    return Page(*in_chart(clips[0][0]), *in_chart(clips[0][1]), sorted(in_chart(at)[::-1] for at in letters))


def place(transform, x, y):
    return transform[0] * x + transform[2], transform[1] * y + transform[3]


def check(browser, play, paper):
    """Returns how many pages it takes."""
    browser.show(play)
    width, height, texts = browser.evaluate(ON_SCREEN)
    pages = list(read_pages(browser.print(paper), paper))

    # Each page has the whole width, and goes on from where the last one stopped. Chromium rounds a
    # page up to whole pixels, so this allows half of one. A page is about 1,000 of them across.
    slack, reached = width / 2000, 0
    for page in pages:
        assert abs(page.left) < slack > abs(page.right - width), f"{page.right:.0f} of {width} pixels across"
        assert page.top < reached + slack, f"nothing from {reached:.0f} to {page.top:.0f} pixels down"
        reached = page.bottom

    assert reached > height - slack, f"{reached:.0f} of {height} pixels down"
    for text, y, left, right in texts:
        # Text that a page ends in the middle of has to be on the next page too.
        for page in [page for page in pages if page.top < y and y - 5 < page.bottom] or pages:
            row = page.letters[bisect_left(page.letters, (y - 1,)) : bisect_left(page.letters, (y + 1,))]
            assert any(left - 2 <= x <= right for _, x in row), f"{text} isn't printed"

    return len(pages)


def drawn_play(rng):
    """A chart widens with its play's length and names, and grows taller with its people and problems."""
    seconds = 60 * rng.choice([2, 45, 300])
    doors = [f"{'Far ' * rng.choice([0, 12])}d{door}" for door in range(2)]
    roles = [f"r{role}{'o' * rng.choice([0] * 20 + [300])}" for role in range(rng.choice([1, 12, 40]))]
    lines = [f"doors: {', '.join(doors)}", f"walk {', '.join(doors)}: 0:10", "costume Robe: on 0:05"]
    lines += [f"performer p{performer}: any" for performer in range(rng.choice([1, 4, 60]))]
    lines += [f"roles in Robe: {', '.join(roles)}", f"scene All: {seconds // 60}:00"]
    for role in roles:
        for verb, time in zip(("enter", "exit"), sorted(rng.sample(range(seconds + 1), 2))):
            lines.append(f"{time // 60}:{time % 60:02} {verb} {rng.choice(doors)}: {role}")

    return "\n".join(lines)


with Browser() as browser:
    for paper in LETTER, A4:
        check(browser, (Path(__file__).parent.parent / "examples/nativity.txt").read_text(), paper)

    lengths = [check(browser, drawn_play(random.Random(seed)), (LETTER, A4, A3)[seed % 3]) for seed in range(24)]
    assert min(lengths) == 1 and max(lengths) >= 4, lengths

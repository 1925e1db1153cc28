#!/usr/bin/env python3
"""Checks in Chromium that each arrow on the chart points from the earlier role to the later."""
import random
import re
import sys
import unicodedata

from browser import Browser

# Gives each row and tooltip that has an arrow, as its letters and how far across each is shown. A
# browser may lay out a tooltip from left to right, or in the direction of its first letter.
ROWS = """(() => {
  const svg = document.documentElement;
  const withArrows = tag => [...svg.querySelectorAll(tag)].filter(row => row.textContent.includes("→"));
  const frame = svg.appendChild(document.createElementNS(svg.namespaceURI, "foreignObject"));
  const tips = withArrows("title").flatMap(title => ["ltr", "auto"].map(dir => {
    const tip = frame.appendChild(document.createElementNS("http://www.w3.org/1999/xhtml", "pre"));
    return Object.assign(tip, {dir, textContent: title.textContent});
  }));

  return [...withArrows("text"), ...tips].map(row => [...row.textContent.matchAll(/\\P{Cf}/gu)].map(letter => {
    const range = new Range();
    range.setStart(row.firstChild, letter.index);
    range.setEnd(row.firstChild, letter.index + letter[0].length);
    const box = range.getBoundingClientRect();
    return [letter[0], box.x + box.width / 2];
  }));
})()"""

# The performer, the earlier role, the arrow, the later role and the rest. A row may have just some.
PARTS = re.compile(r"(?:([^:]*): )?([^:]*)(→)(.*?)((?: in\b|: ).*)?")


def check(browser, play):
    """Returns the rows that have an arrow."""
    browser.show(play)
    rows = []
    for letters in browser.evaluate(ROWS):
        row = "".join(letter for letter, _ in letters)
        parts = PARTS.fullmatch(row)
        places = [[x for letter, x in letters[slice(*parts.span(at))] if letter != " "] for at in range(1, 6)]
        edges = [edge for part in places if part for edge in (min(part), max(part))]
        assert edges == sorted(edges), f"this isn't shown from left to right: {row}"
        rows.append(row)

    return rows


def purim(first="מרדכי", second="המן", third="אסתר", performer="Dan", scene="Palace"):
    return f"""
        doors: Left
        costume Robe: on 0:30
        costume Crown: on 0:30
        costume Gown: on 1:30
        roles in Robe: {first}
        roles in Crown: {second}
        roles in Gown: {third}
        optional: {third}
        performer {performer}: any
        scene {scene}: 5:00
          0:00 enter Left: {first}
          1:00 exit Left: {first}
          2:00 enter Left: {second}
          3:00 exit Left: {second}
          4:00 enter Left: {third}
          5:00 exit Left: {third}
        """


def right_to_left_scripts():
    """Returns the letters of each, by Unicode's own tables."""
    scripts = {}
    for letter in map(chr, range(sys.maxunicode + 1)):
        if unicodedata.bidirectional(letter) in ("R", "AL") and unicodedata.category(letter) == "Lo":
            scripts.setdefault((unicodedata.name(letter).split()[0], ord(letter) >> 12), []).append(letter)

    return list(scripts.values())


def drawn_name(letters, rng):
    """A name may begin or end with what has no direction of its own, and be long enough to wrap."""
    words = ["".join(rng.choices(letters, k=4)) for _ in range(rng.choice([1, 1, 2, 9, 14]))]
    return rng.choice(["{}", "{}", "{} 2", "3 {}", "{} ٢", "{} (A)", "({})", "A {}", "{}!"]).format(" ".join(words))


with Browser() as browser:
    assert check(browser, purim()) == [
        "Dan: מרדכי → המן in Palace",
        "Dan: המן → אסתר in Palace needs 1:30 and has 1:00.",
        *["מרדכי → המן: dress 0:30; 0:30 to spare"] * 2,
    ]

    # Each script gets a play to itself, and then they're mixed. Fixing the roles makes a conflict.
    rng, scripts = random.Random(1), right_to_left_scripts()
    mixed = [*scripts[:2], "abcdefg", "абвгдеж", "一二三四五"]
    for choices in [[script] for script in scripts] + [mixed] * 40:
        _, second, third, performer, _ = names = [drawn_name(rng.choice(choices), rng) for _ in range(5)]
        fixes = f"fix {second}: {performer}\nfix {third}: {performer}"
        assert len(check(browser, purim(*names) + fixes)) == 5

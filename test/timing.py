#!/usr/bin/env python3
"""Checks that a play of up to 100 roles takes a few seconds at most."""
import os
import random
import re
import resource
import subprocess


def cast(play):
    """Returns the sheet, and the seconds of processor time that it took."""
    before = resource.getrusage(resource.RUSAGE_CHILDREN).ru_utime
    run = subprocess.run([os.environ["PROGRAM"], "-", "--sheet"], input=play, text=True, capture_output=True, timeout=40)
    assert run.returncode <= 1, run.stderr
    return run.stdout, resource.getrusage(resource.RUSAGE_CHILDREN).ru_utime - before


def cast_in_time(play, searches=10):
    sheet, seconds = cast(play)
    assert seconds < searches * SEARCH, f"{seconds:.1f} s is over {searches * SEARCH:.1f} s: {sheet.splitlines()[1]}"
    return sheet


def numbered(name, count):
    return ", ".join(f"{name} {number}" for number in range(1, count + 1))


def choir(angels, villagers, children, fixes):
    """An angel has no time to walk between the doors, and so has to cross the stage as a villager."""
    host, crowd = numbered("Angel", angels), numbered("Villager", villagers)
    people = [f"performer Child {child}: any" for child in range(1, children + 1)]
    people += [f"fix Angel {angel}: Child {child}" for angel, child in fixes]
    return f"""
        doors: Left, Right
        walk Left, Right: 3:00
        costume Robe: on 0:30
        roles in Robe: {host}, {crowd}
        leads: Angel 1
        scene Fields: 5:00
          0:00 enter Left: {host}
          1:00 exit Left: {host}
          1:30 enter Left: {crowd}
          2:30 exit Right: {crowd}
          3:00 enter Right: {host}
          5:00 exit Right: {host}
        """ + "\n".join(people)


TOM = """
    roles in Robe: Joseph, Crier
    performer Tom: Joseph, Crier
    fix Joseph: Tom
    scene Road: 5:00
      0:00 enter Left: Joseph
      1:00 exit Left: Joseph
      1:30 enter Left: Crier
      2:30 exit Right: Crier
      3:00 enter Right: Joseph
      5:00 exit Right: Joseph
    """


def crowded(rng):
    """Half of the roles are on stage at once with too few children, and the rest are hard to share."""
    host, parts = numbered("Angel", 50), numbered("Part", 50)
    lines = ["doors: A, B, C", "walk A, B: 1:40", "walk A, C: 1:40", "walk B, C: 1:40", "costume Robe: on 0:30"]
    lines += [f"roles in Robe: {host}, {parts}", "scene Fields: 2:00", f"0:00 enter A: {host}", f"1:00 exit A: {host}"]
    for name, count, roles, offers in ("Child", 25, host, 45), ("Adult", 8, parts, 35):
        lines += [f"performer {name} {at}: {', '.join(rng.sample(roles.split(', '), offers))}" for at in range(count)]

    lines.append("scene Town: 50:00")
    for part in parts.split(", "):
        for slot in rng.sample(range(0, 3000, 300), rng.randint(1, 3)):
            start = slot + rng.randint(0, 100)
            for verb, time in ("enter", start), ("exit", start + rng.randint(20, 180)):
                lines.append(f"{time // 60}:{time % 60:02} {verb} {rng.choice('ABC')}: {part}")

    return "\n".join(lines)


def dropped(sheet):
    return re.findall(r"Conflict: (.*) can't be fixed as (.*)", sheet)


# Machines differ, so time is counted in searches that use up their steps, as this one does. It
# takes about 0.7 s.
SEARCH = cast(choir(30, 10, 30, fixes=[]))[1]

sheet = cast_in_time(choir(30, 10, 30, fixes=[(number, number) for number in range(1, 31)]) + TOM)
assert "22 of 42 roles cast" in sheet
assert dropped(sheet) == [(f"Child {number}", f"Angel {number}") for number in range(11, 31)]

# Whatever the choir's size, and even if every angel is fixed to every child, the first to be listed
# get the ways across the stage, and Tom keeps his part.
rng = random.Random(1)
for roles, is_fixed_to_all in (26, False), (100, False), (100, False), (60, True), (100, True):
    villagers = rng.randint(10, roles // 2 - 3)
    angels = roles - 2 - villagers
    children = rng.randint(angels, 99)
    pairs = [(angel, child) for angel in range(1, angels + 1) for child in range(1, children + 1)]
    fixes = [(angel, child) for angel, child in pairs if is_fixed_to_all or angel == child]
    assert dropped(cast_in_time(choir(angels, villagers, children, fixes) + TOM)) == [
        (f"Child {child}", f"Angel {angel}") for angel, child in fixes if not angel == child <= villagers
    ]

# With no fixed assignments, there's just the one search.
for seed in range(3):
    cast_in_time(crowded(random.Random(seed)), searches=5)

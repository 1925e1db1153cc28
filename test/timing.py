#!/usr/bin/env python3
"""Checks that a play of up to 100 roles takes a few seconds at most."""
import os
import re
import resource
import subprocess


def cast(play):
    """Returns the sheet, and the seconds of processor time that it took."""
    before = resource.getrusage(resource.RUSAGE_CHILDREN).ru_utime
    run = subprocess.run([os.environ["PROGRAM"], "-", "--sheet"], input=play, text=True, capture_output=True, timeout=40)
    assert run.returncode <= 1, run.stderr
    return run.stdout, resource.getrusage(resource.RUSAGE_CHILDREN).ru_utime - before


def cast_in_time(play):
    sheet, seconds = cast(play)
    assert seconds < LIMIT, f"{seconds:.1f} s is over {LIMIT:.1f} s: {sheet.splitlines()[1]}"
    return sheet


def numbered(name, count):
    return ", ".join(f"{name} {number}" for number in range(1, count + 1))


def choir(angels, villagers, children, fixes):
    """An angel has no time to walk between the doors, and so has to cross the stage as a villager."""
    host, crowd = numbered("Angel", angels), numbered("Villager", villagers)
    people = [f"performer Child {child}: any" for child in range(1, children + 1)]
    people += [f"fix Angel {angel}: Child {child}" for angel, child in fixes]
    return f"""
        doors: Left, Right
        walk Left, Right: 3:00
        costume Robe: on 0:30
        roles in Robe: {host}, {crowd}
        leads: Angel 1
        scene Fields: 5:00
          0:00 enter Left: {host}
          1:00 exit Left: {host}
          1:30 enter Left: {crowd}
          2:30 exit Right: {crowd}
          3:00 enter Right: {host}
          5:00 exit Right: {host}
        """ + "\n".join(people)


TOM = """
    roles in Robe: Joseph, Crier
    performer Tom: Joseph, Crier
    fix Joseph: Tom
    scene Road: 5:00
      0:00 enter Left: Joseph
      1:00 exit Left: Joseph
      1:30 enter Left: Crier
      2:30 exit Right: Crier
      3:00 enter Right: Joseph
      5:00 exit Right: Joseph
    """


def dropped(sheet):
    return re.findall(r"Conflict: (.*) can't be fixed as (.*)", sheet)


# Machines differ, so time is counted in searches that use up their steps, as this one does. It
# takes about 0.7 s.
LIMIT = 10 * cast(choir(30, 10, 30, fixes=[]))[1]

sheet = cast_in_time(choir(30, 10, 30, fixes=[(number, number) for number in range(1, 31)]) + TOM)
assert "22 of 42 roles cast" in sheet
assert dropped(sheet) == [(f"Child {number}", f"Angel {number}") for number in range(11, 31)]

#!/usr/bin/env python3
"""Casts plays of the spec's size and far beyond, and checks the rules on the SVG that comes out."""
import os
import random
import re
import subprocess
from xml.etree import ElementTree

SVG = "{http://www.w3.org/2000/svg}"
WALKS = {"AB": 90, "AC": 120, "BC": 150}
TIP = re.compile(r"r(\d+): on at (\d+):(\d+) by (.), off at (\d+):(\d+) by (.)")


def clock(seconds):
    return f"{seconds // 60}:{seconds % 60:02}"


def check(roles, performers, minutes):
    rng = random.Random(roles)
    on = [rng.randint(10, 90) for _ in range(roles)]
    off = [rng.randint(5, 40) for _ in range(roles)]
    willing = [rng.sample(range(roles), roles // 2) for _ in range(performers)]
    lines = ["doors: A, B, C", f"scene All: {minutes}:00"]
    lines += [f"walk {a}, {b}: {clock(time)}" for (a, b), time in WALKS.items()]
    for at, offers in enumerate(willing):
        lines.append(f"performer p{at}: " + ", ".join(f"r{role}" for role in offers))

    appearances = []
    for role in range(roles):
        lines.append(f"costume c{role}: on {clock(on[role])}, off {clock(off[role])}")
        lines.append(f"roles in c{role}: r{role}")
        for slot in rng.sample(range(0, minutes * 60, 300), rng.randint(1, 3)):
            start = slot + rng.randint(0, 100)
            end = start + rng.randint(20, 180)
            way_in, way_out = rng.choice("ABC"), rng.choice("ABC")
            lines.append(f"{clock(start)} enter {way_in}: r{role}")
            lines.append(f"{clock(end)} exit {way_out}: r{role}")
            appearances.append((start, end, role, way_in, way_out))

    run = subprocess.run(
        [os.environ["PROGRAM"], "-"], input="\n".join(lines).encode(), capture_output=True, timeout=50
    )
    lanes, uncast = read_lanes(run.stdout)
    assert run.returncode == (1 if uncast else 0), run.stderr
    assert sorted(sum(lanes.values(), uncast)) == sorted(appearances)

    lane_of = {appearance[2]: None for appearance in uncast}
    for performer, track in lanes.items():
        for appearance in track:
            assert lane_of.setdefault(appearance[2], performer) == performer
            assert appearance[2] in willing[performer]

        track.sort()
        for (_, end, before, _, way_out), (start, _, after, way_in, _) in zip(track, track[1:]):
            walk = 0 if way_out == way_in else WALKS["".join(sorted(way_out + way_in))]
            dress = 0 if before == after else off[before] + on[after]
            assert end + walk + dress <= start

    assert len(lanes) == performers


def read_lanes(svg):
    """Returns the segments that follow each performer's name, and the uncast ones."""
    lanes, uncast, performer = {}, [], None
    for element in ElementTree.fromstring(svg):
        if element.get("font-size") == "15" and re.fullmatch(r"p\d+", element.text):
            performer = int(element.text[1:])
        elif element.get("class") in ("role", "uncast"):
            role, m1, s1, way_in, m2, s2, way_out = TIP.match(element.findtext(SVG + "title")).groups()
            appearance = (int(m1) * 60 + int(s1), int(m2) * 60 + int(s2), int(role), way_in, way_out)
            track = uncast if element.get("class") == "uncast" else lanes.setdefault(performer, [])
            track.append(appearance)

    return lanes, uncast


check(roles=24, performers=9, minutes=40)
check(roles=300, performers=9, minutes=60)
check(roles=2000, performers=100, minutes=300)

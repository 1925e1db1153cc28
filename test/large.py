#!/usr/bin/env python3
"""Casts plays of the spec's size and far beyond, and checks the rules on the SVG that comes out."""
import os
import random
import re
import subprocess
from bisect import bisect_right
from xml.etree import ElementTree

SVG = "{http://www.w3.org/2000/svg}"
WALKS = {"AB": 90, "AC": 120, "BC": 150}
TIP = re.compile(r"r(\d+): on at (\d+):(\d+) by (.), off at (\d+):(\d+) by (.)")
CONFLICT = re.compile(r"Conflict: p(\d+) can't be fixed as r(\d+)")
ENTRY = re.compile(r"r(\d+) (?:\(lead\) is uncast|is uncast|is cut)")
ASK = re.compile(r"Ask p(\d+), who hasn't offered but could fit it in\.")
REASON = re.compile(r"  (p\d+): .*?(?: needs (\d+):(\d+) and has (\d+):(\d+))?\.")
LEAD, ORDINARY, OPTIONAL = range(3)
SCENE = 170  # This is shorter than many appearances, so roles stay on across scenes.
INTERVAL = 60  # This is shorter than many changes.


def clock(seconds):
    return f"{seconds // 60}:{seconds % 60:02}"


class Play:
    """A random play with an interval halfway through."""

    def __init__(self, roles, performers, minutes, fixes, has_ranks):
        rng = random.Random(roles)
        self.on = [rng.randint(10, 90) for _ in range(roles)]
        self.off = [rng.randint(5, 40) for _ in range(roles)]
        self.willing = [set(rng.sample(range(roles), roles // 2)) for _ in range(performers)]
        half = minutes * 30
        self.duration = 2 * half + INTERVAL
        self.scene_starts = [*range(0, half, SCENE), half, *range(half + INTERVAL, self.duration, SCENE)]
        self.parts = [[] for _ in range(roles)]
        for role in range(roles):
            for slot in rng.sample(range(0, minutes * 60, 300), rng.randint(1, 3)):
                start = slot + rng.randint(0, 100) + (INTERVAL if slot >= half else 0)
                end = start + rng.randint(20, 180)
                self.parts[role].append((start, end, role, rng.choice("ABC"), rng.choice("ABC")))

        drawn = [(rng.randrange(roles), rng.randrange(performers)) for _ in range(fixes)]
        self.fixes = list(dict.fromkeys(drawn))
        self.ranks = [rng.randrange(3) if has_ranks else ORDINARY for _ in range(roles)]

    def text(self):
        lines = ["doors: A, B, C"]
        lines += [f"walk {a}, {b}: {clock(time)}" for (a, b), time in WALKS.items()]
        for at, offers in enumerate(self.willing):
            lines.append(f"performer p{at}: " + ", ".join(f"r{role}" for role in offers))

        lines += [f"fix r{role}: p{performer}" for role, performer in self.fixes]
        for keyword, rank in ("leads", LEAD), ("optional", OPTIONAL):
            lines += [f"{keyword}: r{role}" for role, its_rank in enumerate(self.ranks) if its_rank == rank]

        starts = self.scene_starts
        scenes = [
            [f"scene s{at}: {clock(end - starts[at])}"] for at, end in enumerate(starts[1:] + [self.duration])
        ]
        for role, part in enumerate(self.parts):
            lines.append(f"costume c{role}: on {clock(self.on[role])}, off {clock(self.off[role])}")
            lines.append(f"roles in c{role}: r{role}")
            for start, end, _, way_in, way_out in part:
                for time, cue in (start, f"enter {way_in}"), (end, f"exit {way_out}"):
                    at = bisect_right(starts, time) - 1
                    scenes[at].append(f"{clock(time - starts[at])} {cue}: r{role}")

        return "\n".join(lines + sum(scenes, []))

    def is_playable(self, track):
        track = sorted(track)
        for (_, end, before, _, way_out), (start, _, after, way_in, _) in zip(track, track[1:]):
            walk = 0 if way_out == way_in else WALKS["".join(sorted(way_out + way_in))]
            dress = 0 if before == after else self.off[before] + self.on[after]
            if end + walk + dress > start:
                return False

        return True

    def fits(self, role, performer, track):
        return role in self.willing[performer] and self.is_playable(track + self.parts[role])


def check(roles, performers, minutes, fixes, has_ranks):
    """Returns the conflicts."""
    play = Play(roles, performers, minutes, fixes, has_ranks)
    run = subprocess.run([os.environ["PROGRAM"], "-"], input=play.text().encode(), capture_output=True, timeout=50)
    lanes, uncast = read_lanes(run.stdout, play.duration)
    conflicts = [(int(role), int(performer)) for performer, role in CONFLICT.findall(run.stderr.decode())]
    missing = sorted({appearance[2] for appearance in uncast}, key=lambda role: (play.ranks[role], role))
    is_needed = any(play.ranks[role] != OPTIONAL for role in missing)
    assert run.returncode == (1 if is_needed or conflicts else 0), run.stderr
    assert sorted(sum(lanes.values(), uncast)) == sorted(sum(play.parts, []))
    assert len(lanes) == performers

    lane_of = {appearance[2]: None for appearance in uncast}
    for performer, track in lanes.items():
        assert play.is_playable(track)
        for appearance in track:
            assert lane_of.setdefault(appearance[2], performer) == performer
            assert appearance[2] in play.willing[performer]

    asked, listed = read_asked(run.stdout), set(play.fixes)
    assert list(asked) == missing
    for role in missing:
        could_add = [performer for performer, track in lanes.items() if play.is_playable(track + play.parts[role])]
        assert not any(role in play.willing[performer] for performer in could_add)
        assert asked[role] == could_add
        for performer, track in lanes.items():
            kept = [on for on in track if play.ranks[on[2]] <= play.ranks[role] or (on[2], performer) in listed]
            assert not play.fits(role, performer, kept)

    assert conflicts == [(role, performer) for role, performer in play.fixes if lane_of[role] != performer]
    assert fixes == 0 or 0 < len(conflicts) < len(play.fixes)

    # No assignment is dropped that could simply have joined the ones kept above it.
    fixed, tracks = set(), [[] for _ in range(performers)]
    for role, performer in play.fixes:
        if lane_of[role] == performer:
            fixed.add(role)
            tracks[performer] += play.parts[role]
        elif role not in fixed and play.fits(role, performer, tracks[performer]):
            assert not all(play.is_playable(track) for at, track in enumerate(tracks) if at != performer)

    return conflicts


def check_nearest(text, limit):
    """Compares the sheet that has a limit on reasons with the one that has them all."""
    full, short = (
        subprocess.run([os.environ["PROGRAM"], "-", "--sheet", *option], input=text, text=True, capture_output=True)
        for option in ([], ["--reasons", str(limit)])
    )
    assert (short.returncode, short.stderr) == (full.returncode, full.stderr)
    assert short.stdout.split("\n\n") == [shortened(section, limit) for section in full.stdout.split("\n\n")]
    assert "reasons aren't shown." in short.stdout


def shortened(section, limit):
    headline, *lines = section.split("\n")
    reasons = [reason for line in lines if (reason := REASON.fullmatch(line))]
    named = {reason[1] for reason in sorted(reasons, key=shortfall)[:limit]}
    kept = [reason[0] for reason in reasons if reason[1] in named]
    if hidden := len(reasons) - len(kept):
        kept.append("  1 reason isn't shown." if hidden == 1 else f"  {hidden:,} reasons aren't shown.")

    return "\n".join([headline, *kept, *lines[len(reasons) :]])


def shortfall(reason):
    if reason[2] is None:
        return float("inf")

    m1, s1, m2, s2 = map(int, reason.groups()[1:])
    return (m1 - m2) * 60 + s1 - s2


def read_asked(svg):
    """Returns whom to ask about each missing role, in the report's order."""
    asked = {}
    for element in ElementTree.fromstring(svg).iter(SVG + "text"):
        if entry := ENTRY.fullmatch(element.text or ""):
            role = int(entry[1])
            asked[role] = []
        elif ask := ASK.fullmatch(element.text or ""):
            asked[role].append(int(ask[1]))

    return asked


def read_lanes(svg, duration):
    """Returns the segments that follow each performer's name, and the uncast ones."""
    root = ElementTree.fromstring(svg)
    scenes = [rect for rect in root.findall(SVG + "rect") if rect.findtext(SVG + "title")]
    left, right = span(scenes[0])[0], span(scenes[-1])[1]
    lanes, uncast, performer, heading_y = {}, [], None, None
    for element in root:
        if element.get("font-size") == "15":
            heading_y = int(element.get("y"))
            performer = int(element.text[1:]) if re.fullmatch(r"p\d+", element.text) else None
        elif element.get("class") in ("role", "uncast"):
            role, m1, s1, way_in, m2, s2, way_out = TIP.match(element.findtext(SVG + "title")).groups()
            appearance = (int(m1) * 60 + int(s1), int(m2) * 60 + int(s2), int(role), way_in, way_out)
            box = element.find(SVG + "rect")
            assert span(box) == tuple(left + time * (right - left) // duration for time in appearance[:2])
            assert 0 < heading_y - int(box.get("y")) < int(box.get("height"))
            assert (performer is None) == (element.get("class") == "uncast")
            track = uncast if performer is None else lanes.setdefault(performer, [])
            track.append(appearance)

    return lanes, uncast


def span(rect):
    return int(rect.get("x")), int(rect.get("x")) + int(rect.get("width"))


for share_fixed in 0, 0.5:
    for roles, performers, minutes in (24, 9, 40), (300, 9, 60), (2000, 100, 300):
        size = roles, performers, minutes, int(roles * share_fixed)
        assert check(*size, has_ranks=True) == check(*size, has_ranks=False)

for roles, performers, minutes in (24, 9, 15), (300, 9, 60), (2000, 100, 300):
    check_nearest(Play(roles, performers, minutes, fixes=roles // 8, has_ranks=True).text(), limit=3)

# With 24 roles, ranks don't make the search stop early.
for performers in range(5, 11):
    for minutes in range(40, 90, 10):
        text = Play(24, performers, minutes, fixes=3, has_ranks=True).text()
        run = subprocess.run([os.environ["PROGRAM"], "-", "--sheet"], input=text, text=True, capture_output=True)
        assert " of 24 roles cast" in run.stdout and "cut short" not in run.stdout, (performers, minutes)

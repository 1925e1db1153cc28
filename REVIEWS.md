# Reviews

## 2027-01-09, at d21b6d7
One small bug, in the chart's text. I found none in the casting, the times or the exit code.

### What I tried
All of it was on the built program.
- 30,000 plays of up to seven roles, with ranks, fixed assignments and long walks, against trying
  every casting. The assignments kept, the roles cast by rank and the exit code always matched. So
  did each missing role's reasons and "Ask" lines, with and without `--reasons`.
- 3,620 plays of 24 to 200 roles that were built from a known full casting, 520 of them with every
  role fixed. All were cast in full, but for the two under "For the owner to decide".
- 520 random plays of 24 to 2,000 roles, for time. The slowest took 7 s.
- Names with markup, emoji, accents, invisible characters and keywords in them. Near-miss lines and
  odd option values. A play that's empty, doubled or cut off, and the program piped into itself.
  Saving through links, over the play and to places that can't be written.
- The example's chart in Chromium, measured for overlapping text, with long names, capitals,
  Cyrillic, Japanese and Hebrew.

### Bug: between two right-to-left names, the arrow points the wrong way
Draw this play, and open the chart in a browser:

    doors: Left
    costume Robe: on 0:30
    costume Crown: on 0:30
    roles in Robe: מרדכי
    roles in Crown: המן
    performer Dan: any
    scene Palace: 5:00
      0:00 enter Left: מרדכי
      1:00 exit Left: מרדכי
      2:00 enter Left: המן
      3:00 exit Left: המן

Dan plays Mordechai (מרדכי) and then Haman (המן), so under "Tightest changes" the arrow should point
at Haman. Chromium shows Haman on the left, then an arrow that points right, and then Mordechai. So
the list gives the change backward, and disagrees with the lane above it. The names are in the right
order in the file, so this shows only once it's displayed.

### For the owner to decide
README.md or NOTES.md allows each of these, but each could hurt a director.

**1. `--reasons N` often shows more than N, and can hide the easiest way to cast a role.** This is
the open question in NOTES.md, and the ticket asked for just N. In 300 random plays of 24 roles,
`--reasons 1` gave two to five reasons for 271 of the 476 missing roles. And with `--reasons 1`, the
play below lists Ann, who needs 5:01 in all, and hides Bob, who needs only 0:05. Keeping just N
would hide him too, since the ticket ranks single changes and not a performer's total.

    doors: Left
    costume Plain: on 0:00
    costume Armor: on 5:00, off 1:00
    roles in Plain: Isaiah, Simeon, Herod
    roles in Armor: Guard
    performer Ann: Isaiah, Simeon, Guard
    performer Bob: Herod, Guard
    fix Isaiah: Ann
    fix Simeon: Ann
    fix Herod: Bob
    scene Court: 10:00
      0:00 enter Left: Isaiah
      1:00 exit Left: Isaiah
      1:00 enter Left: Guard
      2:00 exit Left: Guard
      2:55 enter Left: Herod
      2:59 enter Left: Simeon
      4:00 exit Left: Herod, Simeon

**2. A willing performer can be left with no role, and nothing says that it could be better.** In
the play below, Bob gets nothing, and Ann gets four roles and a change with 0:10 to spare. Adding
`fix Crier: Bob` shows a full casting in which everyone has a part, with at least 0:20 to spare.
That's better by the order in NOTES.md. It's rare: someone was needlessly left out in 5 of the
30,000 small plays, and in none of 3,000 with 24 roles.

    doors: Left, Right
    walk Left, Right: 2:30
    costume Robe: on 0:00
    roles in Robe: Crier, Guard, Star, Herod, Mary
    performer Ann: any
    performer Bob: any
    performer Cy: Star, Mary
    fix Herod: Ann
    scene All: 8:00
      1:20 enter Left: Mary
      2:20 enter Left: Crier
      2:30 exit Right: Crier
      3:00 enter Right: Guard
      3:30 exit Left: Guard
      3:50 enter Left: Crier
      4:20 exit Left: Crier
      4:30 enter Left: Star
      5:00 exit Right: Star
      6:10 enter Right: Herod
      6:20 exit Right: Herod
      7:10 exit Left: Mary

**3. Finding the time that a conflict lists may not settle it.** Rule 8 covers only missing roles.
Here the conflict says "Mary → Herod in All needs 0:30 and has 0:25". With the Crown at `on 0:25`
it's still a conflict, since Ann has to cross the stage as Page, who is on stage with Herod.

    doors: Left, Right
    walk Left, Right: 5:00
    costume Robe: on 0:00
    costume Crown: on 0:30
    roles in Robe: Mary, Page
    roles in Crown: Herod
    performer Ann: any
    fix Mary: Ann
    fix Herod: Ann
    scene All: 9:00
      0:00 enter Left: Mary
      1:00 exit Left: Mary
      1:30 enter Left: Page
      2:00 exit Right: Page
      3:00 enter Right: Mary
      4:00 exit Right: Mary
      4:25 enter Right: Herod
      5:00 exit Right: Herod
      4:40 enter Right: Page
      4:50 exit Right: Page

**4. A play that's changed on its way through a pipe can be saved over.**
`grep -v '^fix' play.txt | doubling - -o play.txt` replaced the play with the chart, with no warning.
Only a file that holds exactly what was read is protected.

**5. Long names in Cyrillic capitals run into each other.** A performer called
АЛЕКСАНДРА ЖУКОВА-ШАЛТЕР covered 19 pixels of the door ГЛАВНЫЙ ВХОД ВЕСТРЫ, or about three letters.
The other kinds of name that I measured were clear.

**6. The search can stop short of a full casting.** Of 100 plays of 60 roles that could be cast in
full, one was left a role short and another two. The report said that the search was cut short.

# Reviews

## 2027-01-09, at d21b6d7
One small bug, in the chart's text. I found none in the casting, the times or the exit code.

### What I tried
All of it was on the built program.
- 30,000 plays of up to seven roles, with ranks, fixed assignments and long walks, against trying
  every casting. The assignments kept, the roles cast by rank and the exit code always matched. So
  did each missing role's reasons and "Ask" lines, with and without `--reasons`.
- 3,620 plays of 24 to 200 roles that were built from a known full casting, 520 of them with every
  role fixed. All were cast in full, but for the two under "For the owner to decide".
- 520 random plays of 24 to 2,000 roles, for time. The slowest took 7 s.
- Names with markup, emoji, accents, invisible characters and keywords in them. Near-miss lines and
  odd option values. A play that's empty, doubled or cut off, and the program piped into itself.
  Saving through links, over the play and to places that can't be written.
- The example's chart in Chromium, measured for overlapping text, with long names, capitals,
  Cyrillic, Japanese and Hebrew.

### Bug: between two right-to-left names, the arrow points the wrong way
Draw this play, and open the chart in a browser:

    doors: Left
    costume Robe: on 0:30
    costume Crown: on 0:30
    roles in Robe: מרדכי
    roles in Crown: המן
    performer Dan: any
    scene Palace: 5:00
      0:00 enter Left: מרדכי
      1:00 exit Left: מרדכי
      2:00 enter Left: המן
      3:00 exit Left: המן

Dan plays Mordechai (מרדכי) and then Haman (המן), so under "Tightest changes" the arrow should point
at Haman. Chromium shows Haman on the left, then an arrow that points right, and then Mordechai. So
the list gives the change backward, and disagrees with the lane above it. The names are in the right
order in the file, so this shows only once it's displayed.

### For the owner to decide
README.md or NOTES.md allows each of these, but each could hurt a director.

**1. `--reasons N` often shows more than N, and can hide the easiest way to cast a role.** This is
the open question in NOTES.md, and the ticket asked for just N. In 300 random plays of 24 roles,
`--reasons 1` gave two to five reasons for 271 of the 476 missing roles. And with `--reasons 1`, the
play below lists Ann, who needs 5:01 in all, and hides Bob, who needs only 0:05. Keeping just N
would hide him too, since the ticket ranks single changes and not a performer's total.

    doors: Left
    costume Plain: on 0:00
    costume Armor: on 5:00, off 1:00
    roles in Plain: Isaiah, Simeon, Herod
    roles in Armor: Guard
    performer Ann: Isaiah, Simeon, Guard
    performer Bob: Herod, Guard
    fix Isaiah: Ann
    fix Simeon: Ann
    fix Herod: Bob
    scene Court: 10:00
      0:00 enter Left: Isaiah
      1:00 exit Left: Isaiah
      1:00 enter Left: Guard
      2:00 exit Left: Guard
      2:55 enter Left: Herod
      2:59 enter Left: Simeon
      4:00 exit Left: Herod, Simeon

**2. A willing performer can be left with no role, and nothing says that it could be better.** In
the play below, Bob gets nothing, and Ann gets four roles and a change with 0:10 to spare. Adding
`fix Crier: Bob` shows a full casting in which everyone has a part, with at least 0:20 to spare.
That's better by the order in NOTES.md. It's rare: someone was needlessly left out in 5 of the
30,000 small plays, and in none of 3,000 with 24 roles.

    doors: Left, Right
    walk Left, Right: 2:30
    costume Robe: on 0:00
    roles in Robe: Crier, Guard, Star, Herod, Mary
    performer Ann: any
    performer Bob: any
    performer Cy: Star, Mary
    fix Herod: Ann
    scene All: 8:00
      1:20 enter Left: Mary
      2:20 enter Left: Crier
      2:30 exit Right: Crier
      3:00 enter Right: Guard
      3:30 exit Left: Guard
      3:50 enter Left: Crier
      4:20 exit Left: Crier
      4:30 enter Left: Star
      5:00 exit Right: Star
      6:10 enter Right: Herod
      6:20 exit Right: Herod
      7:10 exit Left: Mary

**3. Finding the time that a conflict lists may not settle it.** Rule 8 covers only missing roles.
Here the conflict says "Mary → Herod in All needs 0:30 and has 0:25". With the Crown at `on 0:25`
it's still a conflict, since Ann has to cross the stage as Page, who is on stage with Herod.

    doors: Left, Right
    walk Left, Right: 5:00
    costume Robe: on 0:00
    costume Crown: on 0:30
    roles in Robe: Mary, Page
    roles in Crown: Herod
    performer Ann: any
    fix Mary: Ann
    fix Herod: Ann
    scene All: 9:00
      0:00 enter Left: Mary
      1:00 exit Left: Mary
      1:30 enter Left: Page
      2:00 exit Right: Page
      3:00 enter Right: Mary
      4:00 exit Right: Mary
      4:25 enter Right: Herod
      5:00 exit Right: Herod
      4:40 enter Right: Page
      4:50 exit Right: Page

**4. A play that's changed on its way through a pipe can be saved over.**
`grep -v '^fix' play.txt | doubling - -o play.txt` replaced the play with the chart, with no warning.
Only a file that holds exactly what was read is protected.

**5. Long names in Cyrillic capitals run into each other.** A performer called
АЛЕКСАНДРА ЖУКОВА-ШАЛТЕР covered 19 pixels of the door ГЛАВНЫЙ ВХОД ВЕСТРЫ, or about three letters.
The other kinds of name that I measured were clear.

**6. The search can stop short of a full casting.** Of 100 plays of 60 roles that could be cast in
full, one was left a role short and another two. The report said that the search was cut short.

## 2027-01-09, at 1a17c84
Two bugs: the chart is cut off when it's printed, and the search can run far past its stated limit.
I found no wrong casting, time or exit code. I looked where the review above didn't.

### What I tried
All of it was on the built program.
- Printing the chart from Chromium to PDF, on Letter and A4, and looking at the pages.
- 12,000 plays of 9 to 14 roles against an exact solver of my own. In two thirds of them, roles were
  built to rely on each other to cross the stage. Every casting was playable, and the assignments
  kept, the roles cast by rank and the exit code always matched.
- 1,300 plays of 24 to 60 roles with many entrances each, long walks and bad fixed assignments among
  good ones. None panicked, and the slowest took about 4 s.
- Choruses of up to 60 fixed roles that compete for a few ways across the stage.
- Brief walk-ons in a long scene, and a long interval, on the chart.
- A byte order mark, UTF-16, a comment at the end of a line, no performers, no roles, and a sheet
  pasted into its play as comments. A full disk, a play that's replaced during a run, and a run that's
  stopped before it saves.

### Bug 1: a printed chart loses the end of the play
    tmp/main examples/nativity.txt -o tmp/chart.svg
    chromium --headless --print-to-pdf=tmp/chart.pdf tmp/chart.svg

All ten scenes should be on the paper. README.md says to open the chart in a browser, rule 9 is about
reading it on paper, and the ticket in 4400565 says "We pin the chart up backstage".

With Chromium's default settings, the right side is cut off, and no further page has it:

| Paper | What's lost, of 41 minutes |
|-|-|
| Letter, portrait | All after about 26:00. That's Herod's Court, The Gifts and The Temple, and the red badges of the two tightest changes. The cut Guard's lane is empty. |
| Letter, landscape | All of The Temple, so Anna and Simeon never come on. |
| A4, landscape | The last minute or so, with the final exits. |

Nothing warns of it, and since the title, the lanes' lists and the notes do print, the page can pass
for the whole chart. A longer play loses more. With an hour's interval before Herod's Court, Letter
landscape has nothing of the second half. Setting the print scale by hand to 60% in landscape does
get the whole example. I tried no other browser.

### Bug 2: the search can take half a minute, where README.md says "a second or two"
Thirty angels, each fixed to a child, leave by one door and have too little time to walk to the
other. Ten villagers cross the stage meanwhile, so ten of the children can make it.

    A=$(seq -s ', ' -f 'Angel %g' 30); V=$(seq -s ', ' -f 'Villager %g' 10)
    cat > tmp/choir.txt <<END
    doors: Left, Right
    walk Left, Right: 3:00
    costume Robe: on 0:30
    roles in Robe: $A, $V
    leads: Angel 1
    scene Fields: 5:00
      0:00 enter Left: $A
      1:00 exit Left: $A
      1:30 enter Left: $V
      2:30 exit Right: $V
      3:00 enter Right: $A
      5:00 exit Right: $A
    $(for i in $(seq 30); do echo "performer Child $i: any"; echo "fix Angel $i: Child $i"; done)
    END
    time tmp/main tmp/choir.txt --sheet

README.md says that the search stops after a second or two, or three times that for 2,000 roles with
ranks. This play of 40 roles took 22 to 34 s in three runs. Without its `fix` lines it
takes 1.2 s, and casts as many roles. With 14 angels, which makes 24 roles, it took 9 s, and with 60
angels and 12 villagers, 33 s. The casting is right, and I couldn't make it take minutes, so this is
the lesser bug.

### For the owner to decide
README.md or NOTES.md allows each of these, but each could hurt a director.

**1. Changes with nothing to do can crowd out a real quick change.** In the play below, all five
callouts are red and say "nothing to do", as Ann keeps her costume and her door. Her one real change,
3:00 of armor with 0:15 to spare, isn't called out.

    doors: Left
    costume Robe: on 0:30
    costume Armor: on 3:00
    roles in Robe: Page, Guard, Crier, Cook, Maid, Thief
    roles in Armor: Knight
    performer Ann: any
    scene Palace: 40:00
      10:00 enter Left: Page
      10:10 exit Left: Page
      10:20 enter Left: Thief
      10:30 exit Left: Thief
      20:00 enter Left: Guard
      20:10 exit Left: Guard
      20:20 enter Left: Crier
      20:30 exit Left: Crier
      20:40 enter Left: Cook
      20:50 exit Left: Cook
      21:00 enter Left: Maid
      21:10 exit Left: Maid
      30:00 enter Left: Thief
      30:10 exit Left: Thief
      30:20 enter Left: Page
      30:30 exit Left: Page
      33:45 enter Left: Knight
      35:00 exit Left: Knight

**2. A segment's label can be shortened to nothing.** In that play, the Crier's and the Cook's
segments have no label, not even "…". The lane's list does name them. Color is little help on paper,
since the sixth role in a costume gets exactly the first one's, as the Thief gets the Page's.

**3. A conflict can blame the search when no search could help.** In bug 2's play, each of the 20
conflicts says "The search was cut short before it found a way to keep it", and a notice says that
another casting might cover more. None can, since there are only ten villagers. The real trouble, that
the return needs 3:00 and has 2:00, shows only further down, under the uncast roles.

# Notes

## Open questions about the spec
None.

## Rules that must always hold
A role that nobody plays is *missing*. It's *cut* if it's optional, and otherwise *uncast*. A role
*gives way* to one of higher rank, unless it's fixed to its performer.

1. Nobody plays two roles that are on stage together.
2. Each role keeps one performer throughout.
3. Every change allows the stated dressing and walking time.
4. The director's fixed assignments are kept, or reported as conflicting. Ranks never cost one.
5. Nobody is given a role that they aren't willing to play, even if it's fixed to them.
6. Every role is cast or called out. Even if the search stops early, none is missing that a willing
   performer could add to what they have, or could play by giving up all that would give way.
7. The director is never told that a change is short of time when that performer would also be on
   stage in two roles at once. For a missing role, that leaves aside the roles that would give way.
   For a conflict, it leaves aside all but the fixed assignments that are kept above it.
8. If all the time that's listed against a performer is found, they can take the missing role, by
   giving up the roles that would give way.
9. Anyone whom the director is told to ask can play that role with no other change to the casting.
10. With `--reasons`, every reason is either shown or counted, and the option never changes who
    plays what, the lanes, standard error or the exit code.
11. No change with something to do is left out of the callouts for one with nothing to do.
12. Every role's full name can be read in its lane, and all that's on the chart on screen is on the
    paper when it's printed.
13. Saving never destroys a play.

## Other rules

### Reading a play
- Any kind of line break ends a line, even a word processor's soft one.
- Names ignore case. Only the title and a scene's name may have a comma.
- A colon in a name is reported before any other mistake, at the line that declares the name. If no
  line declares it, a line that uses it gets the same message.
- A scene's cues may be listed in any order, but a role that steps out and back in at the same
  moment needs its exit listed first.
- A role that never comes on stage, or never exits, is a mistake in the play.
- A role may be given its rank more than once. An empty list of leads or optional roles, or an
  unknown role in one, is a mistake at its line. So is a role that's both, at the first line that
  makes it so.

### Changes
- Everyone is dressed and at the right door before their first entrance.
- A change that has exactly the time it needs is allowed. It shows as 0:00 to spare.
- A costume is a kind of outfit, and not one garment: two people may wear it at once, and going
  between two roles that share it takes no dressing time.
- A walk takes as long in both directions. Its stated time is used even if going by way of a third
  door would be quicker.
- A role that leaves by one door and returns by another needs the walk too. If there's no time, the
  role is missing, unless its performer can cross the stage as another role in between.

### Casting
- The role of a conflicting assignment goes to anyone else who is willing and free, and the report
  says who.
- Castings that are as good by rank are compared by performers who have a part, then by changes with
  under 3:00 to spare, and then by how evenly appearances are shared. A change of role counts here
  even with nothing to do.
- The search counts its work and not its time, so a play always gets the same chart.
- The fixed assignments share one allowance for finding ways across the stage, and the first to be
  listed have first call on it. Once it's spent, a later one is still kept if a brief search can fit
  it in around the ways that have been found. One that the search gives up on, and that isn't kept,
  is a conflict whose reason is that the search was cut short.

### The report
- If there are leads, the summary says how many are cast.
- The conflicts come first, and then the uncast leads, the uncast ordinary roles and the cut ones,
  each in the play's order. The chart's lanes for missing roles are in the same order.
- A missing role's reasons take each willing performer in the play's order. Someone who would be on
  stage twice at once gets one line, for the overlap that begins first. Anyone else gets a line for
  each change that would be short of time, in time order, even one between other roles. The "Ask"
  lines come last, also in the play's order.
- A conflict that's blamed on a clash gets its lines in the same way, but only for clashes that
  involve its role.
- With `--reasons N`, a performer's further reasons never take the place of one of the N nearest. A
  large count has commas, as in "1,200 reasons aren't shown."
- Of two changes that are equally tight, the one that starts earlier is called out first. If there
  are no callouts, their heading is left out.
- In a play with ranks, the notice that the search was cut short doesn't say by how many roles. The
  notice never changes the exit code.
- Conflicts, uncast roles and that notice are also listed on standard error, unless the sheet is
  being printed. Cut roles aren't, but the notice is even if they're all that's missing.

### The chart
- A lane lists its roles in order of first entrance, and grows taller to hold them. It marks a lead
  "(lead)" or "(lead, fixed)", and so does an uncast lead's own lane.
- A cut role's lane is headed "Cut", and neither it nor its entry below is red.
- Each costume has a hue, with five shades for its roles, so the sixth role looks like the first.
- The problems under the chart are in the sheet's words.
- The chart widens to name performers and doors in full, and for a long word in a lane's list or a
  problem. Labels on segments, scene headings, the title and the list of tightest changes may be
  shortened.
- On the chart and in its tooltips, a change reads from left to right in any script: the performer,
  the earlier role, the arrow and the later role.
- A callout is red with under 1:00 to spare.
- If a lane has more callouts than room for their badges, the tightest get one. The rest are still
  shaded, and listed under the chart. A badge never covers the lane's list of roles.

### Saving
- The output's file is checked once, before the play is looked at for mistakes. If it can't be read,
  it may be a play, so it's left alone and the exit code is 3.
- A `doors:` line protects a file even if other lines aren't UTF-8, and even a sheet, whose title
  may look like one. A file in UTF-16 isn't a play, and isn't protected.

# Notes

## Open questions about the spec
None.

## Rules that must always hold
A role *gives way* to one of higher rank, unless it's fixed to its performer.

1. Nobody plays two roles that are on stage together.
2. Each role keeps one performer throughout.
3. Every change allows the stated dressing and walking time.
4. The director's fixed assignments are kept, or reported as conflicting.
5. Nobody is given a role that they aren't willing to play.
6. No role goes missing: it's cast or it's called out, and it's never left uncast while a willing
   performer could fit it in.
7. The director is never told that a change is short of time when that performer would also be on
   stage in two roles at once, leaving aside roles that would give way. For a conflict, that's all
   but the fixed assignments that are kept above it.
8. If all the time that's listed against a performer is found, they can take the missing role, by
   giving up the roles that would give way.
9. Every role's full name can be read in its lane, on paper.
10. Even if the search stops early, no role is left out when a willing performer could play it by
    giving up all their unfixed roles of lower rank.
11. Ranks never cost the director a fixed assignment.
12. Anyone whom the director is told to ask can play that role with no other change to the casting.
13. `--reasons` never changes who plays what, the lanes, standard error or the exit code.
14. Every reason is either shown or counted.
15. All that's on the chart on screen is on the paper when it's printed.
16. Saving never destroys a play.
17. No change with something to do is left out of the callouts for one with nothing to do.

## Other rules
- Fixing a role doesn't overrule a performer who didn't offer to play it. The assignment is reported
  as conflicting.
- Of two conflicting fixed assignments, the one that's listed first wins. The other role goes to
  anyone else who is willing and free, and the report says who.
- Nobody changes costume while they walk: the times add up.
- A change that has exactly the time it needs is allowed. It shows as 0:00 to spare.
- Everyone is dressed and at the right door before their first entrance.
- A costume is a kind of outfit, and not one garment: two people may wear it at once, and going
  between two roles that share it takes no dressing time.
- A walk takes as long in both directions. Its stated time is used even if going by way of a third
  door would be quicker.
- A role that leaves by one door and returns by another needs the walk too. If there's no time, the
  role is uncast, unless its performer can cross the stage as another role in between.
- A role may be given its rank more than once. An empty list of leads or optional roles, or an
  unknown role in one, is a mistake at its line. So is a role that's both, at the first line that
  makes it so.
- Castings are compared by fixed assignments kept, then leads cast, then ordinary roles cast, then
  optional roles cast, then performers who have a part, then changes with under 3:00 to spare, and
  then how evenly appearances are shared. A change of role counts here even with nothing to do.
- The report says that the search was cut short whenever a casting that's better by rank may have
  been missed. In a play with ranks, it doesn't say by how many roles. That notice doesn't change
  the exit code, and is listed on standard error even if only optional roles are missing.
- The search counts steps, so a play always gets the same chart. If it runs out of them while looking
  for a way across the stage for a fixed role, that assignment is reported as conflicting, and the
  report says that the search was cut short.
- All the fixed assignments share one allowance for that, and the first to be listed have first call
  on it. Once it's spent, a later one is still kept if a brief search can fit it in around the ways
  across the stage that have been found.
- If there are leads, the summary says how many are cast. After the conflicts, the report gives the
  uncast leads, the uncast ordinary roles and the cut optional ones, each in the play's order. The
  chart's lanes for them are in the same order.
- An uncast or cut role's reasons take each willing performer in the play's order, without their
  roles that would give way. If the role is ever on stage with one of the rest, they get one line,
  for the overlap that begins first. Otherwise they get a line for each change that would be short
  of time, in time order, even one between other roles.
- Those reasons end with a line for each performer who hasn't offered the role, but could add it to
  all that they have, in the play's order. Nobody is asked who refused it by `any except`. Each line
  stands alone, so one person may be named for two roles that clash.
- A conflict that's blamed on a clash follows the same two rules, and lists only clashes that involve
  its role. Like any conflict, it's judged against just the fixed assignments that are kept above it.
- With `--reasons N`, a performer's reasons are shown all or none, and their further ones never take
  the place of one of the N nearest. A large count has commas, as in "1,200 reasons aren't shown."
- Performers and doors are always named in full on the chart, which widens to fit them.
- A lane lists all of its roles in full, in order of first entrance, and grows taller to hold them.
  The problems under the chart are in the sheet's words. In both, the chart widens for a long word.
  Labels on segments, scene headings, the title and the list of tightest changes may be shortened.
- On the chart and in its tooltips, a change reads from left to right in any script: the performer,
  the earlier role, the arrow and the later role. The sheet is plain text, with no marks for that.
- A lane's list marks a lead "(lead)" or "(lead, fixed)", and so does an uncast lead's own lane. A
  cut role's lane is headed "Cut", and neither it nor its entry below is red.
- A callout is red with under 1:00 to spare. If there are no callouts, their heading is left out.
- If a lane has more callouts than room for their badges, the tightest get one. The rest are still
  shaded, and listed under the chart. A badge never covers the lane's list of roles.
- Of two changes that are equally tight, the one that starts earlier is called out first.
- A scene's cues may be listed in any order, but a role that steps out and back in at the same moment
  needs its exit listed first.
- Any kind of line break ends a line, even a word processor's soft one.
- Names ignore case. Only the title and a scene's name may have a comma.
- A colon in a name is reported before any other mistake, at the line that declares the name. If no
  line declares it, a line that uses it gets the same message.
- A role that never comes on stage, or never exits, is a mistake in the play.
- Problems are also listed on standard error, unless the sheet is being printed. Cut roles aren't.
- The output's file is checked once, before the play is looked at for mistakes. If it can't be read,
  it may be a play, so it's left alone and the exit code is 3.
- A `doors:` line protects a file even if other lines aren't UTF-8, and even a sheet, whose title
  may look like one. A file in UTF-16 isn't a play, and isn't protected.

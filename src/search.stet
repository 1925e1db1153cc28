// Finds the casting that's best by rank, by branch and bound. Each step picks a role and a
// performer, and tries the casting first with that pair and then without it.
//
// It runs once for each *level*, which is one of the play's ranks along with those above it. What
// one run shows to be the best for its level lets the next cut off far more.
import ./choices { Choices }
import ./draft { Draft }
import ./limits { Limits }
import ./play { Fix, Missing, PerformerId, Play, RoleId }
import ./rivals

pub data Outcome {
  casting: List<PerformerId?>,
  // No casting is better than this by rank. The one above is worse only if the search gave up.
  least_missing: Missing,
  undecided: List<Fix>,  // The search gave up before these could be pinned or ruled out.
}

pub type Search {
  draft: Draft,
  choices: Choices,
  rivals: List<Set<RoleId>>,
  crowds: List<List<List<RoleId>>>,  // For each level.
  best: List<PerformerId?>,          // This is always valid, and keeps every pinned assignment.
  best_missing: Missing,
  good_enough: Missing = [],  // Nothing better is looked for. It has just the levels in this run.
  steps_left: Size = 0,
  looks_left: Int = 0,  // The last step may overdraw it.
  gave_up: Bool = false,
  undecided: List<Fix> = [],
}

pub fn Search.new(play: Play) -> Search {
  all_rivals = rivals.of_each_role(play)
  var choices = Choices.new(play)
  for role, its_rivals in all_rivals {
    if not its_rivals.has(role) { continue }
    for performer in 0..play.performers.size { choices.rule_out(role, performer) }
  }

  draft = Draft.new(play)
  roles = List.filled_by(play.roles.size, role => RoleId(role))
  crowds = draft.ranks.map(rank => {
    rivals.crowds(all_rivals, Set.of(roles.filter(role => play.roles[role].rank.is_below(rank))))
  })

  Search {
    best: draft.casting,
    best_missing: draft.missing,
    draft,
    choices,
    crowds,
    rivals: all_rivals,
  }
}

// Pins the play's fixed assignments in order. They share the looks, so that no number of hopeless
// ones can take long. Each also has a few in reserve, in case those above it use them all up.
// Ranks make no difference to what's pinned.
pub fn Search.pin_fixes(edit self, limits: Limits) {
  @looks_left = limits.looks
  for fix in copy @draft.play.fixes { @pin(fix, limits) }
}

// Makes an assignment part of every later casting, if there's a valid casting that has both it and
// those pinned before it. Otherwise, or if the search gives up first, the castings are left as they
// were.
fn Search.pin(edit self, fix: Fix, limits: Limits) {
  if not @is_open(fix.role) or not @choices.allows(fix.role, fix.performer) { return }
  mark = @choices.mark()
  missing_before = copy @best_missing
  @assign(fix.role, fix.performer)

  // The best so far may lack the assignment, so any casting at all has to beat it. The first
  // that's valid will do, so ranks play no part.
  roles = @rivals.size
  @best_missing = [roles + 1]
  @run(limits.steps_per_fix, good_enough: [roles])
  is_undecided = @gave_up and @best_missing[0] > roles
  if is_undecided and @looks_left < 0 {
    @looks_left = limits.reserve_per_fix(@draft.play.fixes.size)
    @run_with_known_bridges(limits.steps_per_fix, good_enough: [roles])
  }

  if @best_missing[0] <= roles { return }

  if is_undecided { @undecided.push(fix) }
  @draft.release(fix.role)
  @choices.undo(mark)
  @best_missing = missing_before
}

pub fn Search.has_undecided(self) -> Bool { not @undecided.is_empty() }

// Returns the search with all that's pinned so far, for the same play with other ranks.
pub fn Search.reranked(self, play: Play) -> Search {
  from play

  var search = Search.new(play)
  for fix in play.fixes {
    if @draft.casting[fix.role] == fix.performer { search.assign(fix.role, fix.performer) }
  }

  search.best = @best
  search.best_missing = play.missing(@best)
  search.undecided = @undecided
  search
}

// Pins each undecided assignment that this casting keeps. It has to be valid, and to keep all that
// are pinned already.
pub fn Search.adopt(edit self, casting: [PerformerId?]) {
  for fix in copy @undecided {
    if casting[fix.role] == fix.performer { @assign(fix.role, fix.performer) }
  }

  @best = casting
  @best_missing = @draft.play.missing(casting)
}

pub fn Search.find_best(edit self, limits: Limits) -> Outcome {
  @looks_left = limits.looks
  levels = @draft.ranks.size
  var floor: Missing = [], unspent = limits.steps
  for level in 0..levels {
    floor.push(@least_uncast(level))
    share = unspent / (levels - level)
    @run(share, good_enough: floor)
    unspent -= share - @steps_left
    if not @gave_up { floor = @best_missing[..=level] }
  }

  Outcome { casting: @best, least_missing: floor, undecided: @undecided }
}

fn Search.run(edit self, steps: Size, good_enough: [Size]) {
  @steps_left = steps
  @good_enough = good_enough
  @gave_up = false
  @explore()
}

// Leaves the best casting's bridges where they are, to save finding them again.
fn Search.run_with_known_bridges(edit self, steps: Size, good_enough: [Size]) {
  mark = @choices.mark()
  var bridges = List<RoleId>()
  for role, chosen in copy @best {
    if chosen is some(performer) and @is_open(role) and @choices.allows(role, performer) {
      @assign(role, performer)
      bridges.push(role)
    }
  }

  @run(steps, good_enough)
  for role in bridges { @draft.release(role) }
  @choices.undo(mark)
}

fn Search.explore(edit self) {
  mark = @choices.mark()
  while @next_pair() is some((role, performer)) and @spend_step() {
    stand_ins = @stand_ins(performer)
    before = @choices.mark()
    @assign(role, performer)
    @explore()
    @draft.release(role)
    @choices.undo(before)
    for other in stand_ins { @choices.rule_out(role, other) }
  }

  @choices.undo(mark)
}

fn Search.spend_step(edit self) -> Bool {
  if @steps_left == 0 or @looks_left < 0 { @gave_up = true } else { @steps_left -= 1 }
  not @gave_up
}

fn Search.assign(edit self, role: RoleId, performer: PerformerId) {
  @draft.assign(role, performer)
  for rival in @rivals[role] { @choices.rule_out(rival, performer) }
}

// Keeps the draft if it's the best so far, and returns the pair to decide on next. Returns none if
// nothing better can come of this draft.
fn Search.next_pair(edit self) -> (RoleId, PerformerId)? {
  if @gave_up or not @could_improve() { return none }
  var repair: (RoleId, PerformerId)? = none
  for performer in 0..@draft.tracks.size {
    @looks_left -= 1 + @draft.tracks[performer].size
    clash = @draft.first_clash(performer) else continue
    (bridge, looks) =
      rivals.bridge(@draft.play, clash, role => @is_open(role) and @choices.allows(role, performer))
    @looks_left -= looks
    repair = (try bridge, performer)
  }

  if repair is not none { return repair }
  if @draft.missing < @best_missing {
    @best = @draft.casting
    @best_missing = @draft.missing
  }

  role = try @hardest_role()
  (role, @least_missed(role))
}

fn Search.is_open(self, role: RoleId) -> Bool {
  @draft.casting[role] is none and @choices.count(role) > 0
}

fn Search.could_improve(self) -> Bool {
  if @best_missing[..@good_enough.size] <= @good_enough { return false }
  for level, floor in @good_enough {
    // This is so whenever a fixed assignment is being pinned, and saves working out the bound.
    if max(floor, @draft.missing[level]) < @best_missing[level] { return true }
    least = max(floor, @least_uncast(level))
    if least != @best_missing[level] { return least < @best_missing[level] }
  }

  false
}

fn Search.least_uncast(self, level: Size) -> Size {
  @draft.missing[level]
    - @crowds[level].sum(crowd => @choices.most_at_once(crowd.filter(role => @is_open(role))))
}

fn Search.hardest_role(self) -> RoleId? {
  lowest = @draft.ranks[@good_enough.size - 1]
  open = List
    .filled_by(@rivals.size, role => RoleId(role))
    .filter(role => @is_open(role) and not @draft.play.roles[role].rank.is_below(lowest))
  open.min_by(role => (@choices.count(role), -@rivals[role].size))
}

// Returns the performer for a role whom the fewest of its rivals were counting on.
fn Search.least_missed(self, role: RoleId) -> PerformerId {
  performers = List.filled_by(@draft.tracks.size, performer => PerformerId(performer))
  performers.filter(performer => @choices.allows(role, performer)).min_by(performer => {
    @rivals[role].count(rival => @is_open(rival) and @choices.allows(rival, performer))
  }) else panic("an open role has a performer left")
}

// Returns this performer and those who could swap places with them, whom there's no point in
// trying.
fn Search.stand_ins(self, performer: PerformerId) -> List<PerformerId> {
  if not @draft.tracks[performer].is_empty() { return [performer] }
  var found = List<PerformerId>()
  for other, track in @draft.tracks {
    if track.is_empty() and @choices.are_alike(performer, other) { found.push(other) }
  }

  found
}

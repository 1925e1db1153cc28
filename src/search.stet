// Finds the casting that's best by rank, by branch and bound. Each step picks a role and a
// performer, and tries the casting first with that pair and then without it.
//
// It runs once for each *level*, which is one of the play's ranks along with those above it. What
// one run shows to be the best for its level lets the next cut off far more.
import ./choices { Choices }
import ./draft { Draft }
import ./limits { Limits }
import ./play { Fix, MissingCounts, PerformerId, Play, RoleId }
import ./rivals

pub data Outcome {
  casting: List<PerformerId?>,
  // No casting is better than this by rank. The one above is worse only if the search gave up.
  least_missing: MissingCounts,
  undecided: List<Fix>,  // The search gave up before these could be pinned or ruled out.
}

pub type Search {
  draft: Draft,
  choices: Choices,
  rivals: List<Set<RoleId>>,
  crowds: List<List<List<RoleId>>>,  // For each level.
  best: List<PerformerId?>,          // This is always valid, and keeps every pinned assignment.
  best_counts: MissingCounts,
  undecided: List<Fix> = [],
  steps_left: Size = 0,
  looks_left: Int = 0,     // The last step may overdraw it.
  ending: Ending? = none,  // This is set to stop a run early.
}

// What one run is looking for. A floor is a bound that no casting can beat, so a run that reaches
// it stops. It has a count for just the levels that are in the run.
type Goal = any_valid | best_by_rank(floor: MissingCounts)

// `found_one` only ends a run for any valid casting.
type Ending = tried_all | found_one | gave_up

type Pair = (RoleId, PerformerId)

pub fn Search.new(play: Play) -> Search {
  all_rivals = rivals.of_each_role(play)
  var choices = Choices.new(play)
  for role, its_rivals in all_rivals {
    if not its_rivals.has(role) { continue }
    for performer in 0..play.performers.size { choices.rule_out(role, performer) }
  }

  draft = Draft.new(play)
  roles = List.filled_by(play.roles.size, role => RoleId(role))
  crowds = draft.ranks.map(rank => {
    rivals.crowds(all_rivals, Set.of(roles.filter(role => play.roles[role].rank.is_below(rank))))
  })

  Search {
    best: draft.casting,
    best_counts: draft.missing_counts,
    draft,
    choices,
    crowds,
    rivals: all_rivals,
  }
}

// Pins the play's fixed assignments in order. They share the looks, so that no number of hopeless
// ones can take long. Each also has a few in reserve, in case those above it use them all up.
// Ranks make no difference to what's pinned.
pub fn Search.pin_fixes(edit self, limits: Limits) {
  @looks_left = limits.looks
  for fix in copy @draft.play.fixes { @pin(fix, limits) }
}

// Makes an assignment part of every later casting, if there's a valid casting that has both it and
// those pinned before it. Otherwise, or if the search gives up first, the castings are left as they
// were.
fn Search.pin(edit self, fix: Fix, limits: Limits) {
  if not @is_open(fix.role) or not @choices.allows(fix.role, fix.performer) { return }
  mark = @choices.mark()
  @assign(fix.role, fix.performer)
  ending = @find_any_valid(limits)
  if ending is :found_one { return }
  if ending is :gave_up { @undecided.push(fix) }
  @draft.release(fix.role)
  @choices.undo(mark)
}

// Looks for bridges that make the draft valid, and makes the first such casting the best so far.
fn Search.find_any_valid(edit self, limits: Limits) -> Ending {
  ending = @run(:any_valid, limits.steps_per_fix)
  if ending is not :gave_up or @looks_left >= 0 { return ending }
  @looks_left = limits.reserve_per_fix(@draft.play.fixes.size)

  // A failure here rules nothing out, since moving one of those bridges might have worked.
  if @run_with_known_bridges(limits.steps_per_fix) is :found_one { :found_one } else { :gave_up }
}

// Leaves the best casting's bridges where they are, to save finding them again.
fn Search.run_with_known_bridges(edit self, steps: Size) -> Ending {
  mark = @choices.mark()
  var bridges = List<RoleId>()
  for role, chosen in copy @best {
    if chosen is some(performer) and @is_open(role) and @choices.allows(role, performer) {
      @assign(role, performer)
      bridges.push(role)
    }
  }

  ending = @run(:any_valid, steps)
  for role in bridges { @draft.release(role) }
  @choices.undo(mark)
  ending
}

pub fn Search.has_undecided(self) -> Bool { not @undecided.is_empty() }

// Returns the search with all that's pinned so far, for the same play with other ranks.
pub fn Search.reranked(self, play: Play) -> Search {
  from play

  var search = Search.new(play)
  for fix in play.fixes {
    if @draft.casting[fix.role] == fix.performer { search.assign(fix.role, fix.performer) }
  }

  search.best = @best
  search.best_counts = play.missing_counts(@best)
  search.undecided = @undecided
  search
}

// Pins each undecided assignment that this casting keeps. It has to be valid, and to keep all that
// are pinned already.
pub fn Search.adopt(edit self, casting: [PerformerId?]) {
  for fix in copy @undecided {
    if casting[fix.role] == fix.performer { @assign(fix.role, fix.performer) }
  }

  @best = casting
  @best_counts = @draft.play.missing_counts(casting)
}

pub fn Search.find_best(edit self, limits: Limits) -> Outcome {
  @looks_left = limits.looks
  levels = @draft.ranks.size
  var floor: MissingCounts = [], unspent = limits.steps
  for level in 0..levels {
    floor.push(@least_missing_at(level))
    share = unspent / (levels - level)
    ending = @run(:best_by_rank(copy floor), share)
    unspent -= share - @steps_left
    if ending is :tried_all { floor = @best_counts[..=level] }
  }

  Outcome { casting: @best, least_missing: floor, undecided: @undecided }
}

// Leaves the draft and the choices as they were. What it finds is kept as the best so far.
fn Search.run(edit self, goal: Goal, steps: Size) -> Ending {
  @steps_left = steps
  @explore(goal)
  @ending.take() else :tried_all
}

fn Search.explore(edit self, goal: Goal) {
  mark = @choices.mark()
  while @next_pair(goal) is some((role, performer)) and @spend_step() {
    stand_ins = @stand_ins(performer)
    before = @choices.mark()
    @assign(role, performer)
    @explore(goal)
    @draft.release(role)
    @choices.undo(before)
    for other in stand_ins { @choices.rule_out(role, other) }
  }

  @choices.undo(mark)
}

fn Search.spend_step(edit self) -> Bool {
  if @steps_left == 0 or @looks_left < 0 { @ending = :gave_up } else { @steps_left -= 1 }
  @ending is none
}

fn Search.assign(edit self, role: RoleId, performer: PerformerId) {
  @draft.assign(role, performer)
  for rival in @rivals[role] { @choices.rule_out(rival, performer) }
}

// Keeps the draft if it's what the goal wants, and returns the pair to decide on next. Returns none
// if nothing more can come of this draft.
fn Search.next_pair(edit self, goal: Goal) -> Pair? {
  if @ending is not none { return none }
  if goal is :best_by_rank(floor) and not @could_improve(floor) { return none }
  match @check_draft() {
    :hopeless => return none
    :needs_bridge(pair) => return pair
    :valid => {}
  }

  match goal {
    :any_valid => {
      @keep_draft()
      @ending = :found_one
      none
    }
    :best_by_rank(floor) => {
      if @draft.missing_counts < @best_counts { @keep_draft() }
      role = try @hardest_role(level: floor.size - 1)
      (role, @least_missed(role))
    }
  }
}

type Validity = valid | needs_bridge(Pair) | hopeless

// Goes on past a clash that can be bridged, since another performer may have one that can't.
fn Search.check_draft(edit self) -> Validity {
  var validity = Validity.valid
  for performer in 0..@draft.tracks.size {
    @looks_left -= 1 + @draft.tracks[performer].size
    clash = @draft.first_clash(performer) else continue
    (bridge, looks) =
      rivals.bridge(@draft.play, clash, role => @is_open(role) and @choices.allows(role, performer))
    @looks_left -= looks
    validity = :needs_bridge((bridge else return :hopeless, performer))
  }

  validity
}

fn Search.keep_draft(edit self) {
  @best = @draft.casting
  @best_counts = @draft.missing_counts
}

fn Search.is_open(self, role: RoleId) -> Bool {
  @draft.casting[role] is none and @choices.count(role) > 0
}

fn Search.could_improve(self, floors: [Size]) -> Bool {
  if @best_counts[..floors.size] <= floors { return false }
  for level, floor in floors {
    // If the draft is already better, this saves working out the bound.
    if max(floor, @draft.missing_counts[level]) < @best_counts[level] { return true }
    least = max(floor, @least_missing_at(level))
    if least != @best_counts[level] { return least < @best_counts[level] }
  }

  false
}

fn Search.least_missing_at(self, level: Size) -> Size {
  @draft.missing_counts[level]
    - @crowds[level].sum(crowd => @choices.most_at_once(crowd.filter(role => @is_open(role))))
}

fn Search.hardest_role(self, level: Size) -> RoleId? {
  lowest = @draft.ranks[level]
  open = List
    .filled_by(@rivals.size, role => RoleId(role))
    .filter(role => @is_open(role) and not @draft.play.roles[role].rank.is_below(lowest))
  open.min_by(role => (@choices.count(role), -@rivals[role].size))
}

// Returns the performer for a role whom the fewest of its rivals were counting on.
fn Search.least_missed(self, role: RoleId) -> PerformerId {
  performers = List.filled_by(@draft.tracks.size, performer => PerformerId(performer))
  performers.filter(performer => @choices.allows(role, performer)).min_by(performer => {
    @rivals[role].count(rival => @is_open(rival) and @choices.allows(rival, performer))
  }) else panic("an open role has a performer left")
}

// Returns this performer and those who could swap places with them, whom there's no point in
// trying.
fn Search.stand_ins(self, performer: PerformerId) -> List<PerformerId> {
  if not @draft.tracks[performer].is_empty() { return [performer] }
  var found = List<PerformerId>()
  for other, track in @draft.tracks {
    if track.is_empty() and @choices.are_alike(performer, other) { found.push(other) }
  }

  found
}

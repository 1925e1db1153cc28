// Finds the casting that leaves the fewest roles uncast, by branch and bound. Each step picks a
// role and a performer, and tries the casting first with that pair and then without it.
import ./choices { Choices }
import ./draft { Draft }
import ./play { Fix, PerformerId, Play, RoleId }
import ./rivals

pub data Outcome {
  casting: List<PerformerId?>,
  // No casting leaves fewer roles uncast. This one leaves more only if the steps ran out.
  least_uncast: Size,
  undecided: List<Fix>,  // The steps ran out before these could be pinned or ruled out.
}

pub type Search {
  draft: Draft,
  choices: Choices,
  rivals: List<Set<RoleId>>,
  crowds: List<List<RoleId>>,
  best: List<PerformerId?>,  // This is always valid, and keeps every pinned assignment.
  best_uncast: Size,
  good_enough: Size = 0,  // The search stops at a casting that leaves no more than this uncast.
  steps_left: Size = 0,
  gave_up: Bool = false,
  undecided: List<Fix> = [],
}

pub fn Search.new(play: Play) -> Search {
  all_rivals = rivals.of_each_role(play)
  var choices = Choices.new(play)
  for role, its_rivals in all_rivals {
    if not its_rivals.has(role) { continue }
    for performer in 0..play.performers.size { choices.rule_out(role, performer) }
  }

  draft = Draft.new(play)
  Search {
    best: draft.casting,
    best_uncast: draft.uncast,
    draft,
    choices,
    crowds: rivals.crowds(all_rivals),
    rivals: all_rivals,
  }
}

// Makes an assignment part of every later casting, if there's a valid casting that has both it and
// those pinned before it. Otherwise, or if the steps run out first, the castings are left as they
// were.
pub fn Search.pin(edit self, fix: Fix, steps: Size) {
  if not @is_open(fix.role) or not @choices.allows(fix.role, fix.performer) { return }
  mark = @choices.mark()
  uncast_before = @best_uncast
  @assign(fix.role, fix.performer)

  // The best so far may lack the assignment, so any casting at all has to beat it.
  roles = @rivals.size
  @best_uncast = roles + 1
  @run(steps, good_enough: roles)
  if @best_uncast <= roles { return }

  if @gave_up { @undecided.push(fix) }
  @draft.release(fix.role)
  @choices.undo(mark)
  @best_uncast = uncast_before
}

pub fn Search.finish(edit self, steps: Size) -> Outcome {
  floor = @least_uncast()
  @run(steps, good_enough: floor)
  Outcome {
    casting: @best,
    least_uncast: if @gave_up { floor } else { @best_uncast },
    undecided: @undecided,
  }
}

fn Search.run(edit self, steps: Size, good_enough: Size) {
  @steps_left = steps
  @good_enough = good_enough
  @gave_up = false
  @explore()
}

fn Search.explore(edit self) {
  mark = @choices.mark()
  while @next_pair() is some((role, performer)) and @spend_step() {
    stand_ins = @stand_ins(performer)
    before = @choices.mark()
    @assign(role, performer)
    @explore()
    @draft.release(role)
    @choices.undo(before)
    for other in stand_ins { @choices.rule_out(role, other) }
  }

  @choices.undo(mark)
}

fn Search.spend_step(edit self) -> Bool {
  if @steps_left == 0 { @gave_up = true } else { @steps_left -= 1 }
  not @gave_up
}

fn Search.assign(edit self, role: RoleId, performer: PerformerId) {
  @draft.assign(role, performer)
  for rival in @rivals[role] { @choices.rule_out(rival, performer) }
}

// Keeps the draft if it's the best so far, and returns the pair to decide on next. Returns none if
// nothing better can come of this draft.
fn Search.next_pair(edit self) -> (RoleId, PerformerId)? {
  if @gave_up or @best_uncast <= @good_enough or @best_uncast <= @least_uncast() { return none }
  var repair: (RoleId, PerformerId)? = none
  for performer in 0..@draft.tracks.size {
    clash = @draft.first_clash(performer) else continue
    role = try rivals.bridge(
      @draft.play,
      clash,
      role => @is_open(role) and @choices.allows(role, performer),
    )
    repair = (role, performer)
  }

  if repair is not none { return repair }
  if @draft.uncast < @best_uncast {
    @best = @draft.casting
    @best_uncast = @draft.uncast
  }

  role = try @hardest_role()
  (role, @least_missed(role))
}

fn Search.is_open(self, role: RoleId) -> Bool {
  @draft.casting[role] is none and @choices.count(role) > 0
}

fn Search.least_uncast(self) -> Size {
  @draft.uncast - @crowds.sum(crowd => @choices.most_at_once(crowd.filter(role => @is_open(role))))
}

fn Search.hardest_role(self) -> RoleId? {
  open = List.filled_by(@rivals.size, role => RoleId(role)).filter(role => @is_open(role))
  open.min_by(role => (@choices.count(role), -@rivals[role].size))
}

// Returns the performer for a role whom the fewest of its rivals were counting on.
fn Search.least_missed(self, role: RoleId) -> PerformerId {
  performers = List.filled_by(@draft.tracks.size, performer => PerformerId(performer))
  performers.filter(performer => @choices.allows(role, performer)).min_by(performer => {
    @rivals[role].count(rival => @is_open(rival) and @choices.allows(rival, performer))
  }) else panic("an open role has a performer left")
}

// Returns this performer and those who could swap places with them, whom there's no point in
// trying.
fn Search.stand_ins(self, performer: PerformerId) -> List<PerformerId> {
  if not @draft.tracks[performer].is_empty() { return [performer] }
  var found = List<PerformerId>()
  for other, track in @draft.tracks {
    if track.is_empty() and @choices.are_alike(performer, other) { found.push(other) }
  }

  found
}

// Finds the casting that leaves the fewest roles uncast, by branch and bound. Each step picks a
// role and a performer, and tries the casting first with that pair and then without it.
import ./choices { Choices }
import ./draft { Draft }
import ./play { PerformerId, Play, RoleId }
import ./rivals

pub data Outcome {
  casting: List<PerformerId?>,
  // No casting leaves fewer roles uncast. This one leaves more only if the steps ran out.
  least_uncast: Size,
}

pub fn best(play: Play, steps: Size) -> Outcome {
  var search = Search.new(play, steps)
  floor = search.least_uncast()
  search.explore()
  Outcome {
    casting: search.best,
    least_uncast: if search.gave_up { floor } else { search.best_uncast },
  }
}

type Search {
  draft: Draft,
  choices: Choices,
  rivals: List<Set<RoleId>>,
  crowds: List<List<RoleId>>,
  best: List<PerformerId?>,
  best_uncast: Size,
  steps_left: Size,
  gave_up: Bool = false,
}

fn Search.new(play: Play, steps: Size) -> Search {
  all_rivals = rivals.of_each_role(play)
  var choices = Choices.new(play)
  for role, its_rivals in all_rivals {
    if not its_rivals.has(role) { continue }
    for performer in 0..play.performers.size { choices.rule_out(role, performer) }
  }

  draft = Draft.new(play)
  Search {
    best: draft.casting,
    best_uncast: draft.uncast,
    draft,
    choices,
    crowds: rivals.crowds(all_rivals),
    rivals: all_rivals,
    steps_left: steps,
  }
}

fn Search.explore(edit self) {
  mark = @choices.mark()
  while @next_pair() is some((role, performer)) and @spend_step() {
    stand_ins = @stand_ins(performer)
    before = @choices.mark()
    @assign(role, performer)
    @explore()
    @draft.release(role)
    @choices.undo(before)
    for other in stand_ins { @choices.rule_out(role, other) }
  }

  @choices.undo(mark)
}

fn Search.spend_step(edit self) -> Bool {
  if @steps_left == 0 { @gave_up = true } else { @steps_left -= 1 }
  not @gave_up
}

fn Search.assign(edit self, role: RoleId, performer: PerformerId) {
  @draft.assign(role, performer)
  for rival in @rivals[role] { @choices.rule_out(rival, performer) }
}

// Keeps the draft if it's the best so far, and returns the pair to decide on next. Returns none if
// nothing better can come of this draft.
fn Search.next_pair(edit self) -> (RoleId, PerformerId)? {
  if @gave_up or @least_uncast() >= @best_uncast { return none }
  var repair: (RoleId, PerformerId)? = none
  for performer in 0..@draft.tracks.size {
    clash = @draft.first_clash(performer) else continue
    role = try rivals.bridge(
      @draft.play,
      clash,
      role => @is_open(role) and @choices.allows(role, performer),
    )
    repair = (role, performer)
  }

  if repair is not none { return repair }
  if @draft.uncast < @best_uncast {
    @best = @draft.casting
    @best_uncast = @draft.uncast
  }

  role = try @hardest_role()
  (role, @least_missed(role))
}

fn Search.is_open(self, role: RoleId) -> Bool {
  @draft.casting[role] is none and @choices.count(role) > 0
}

fn Search.least_uncast(self) -> Size {
  @draft.uncast - @crowds.sum(crowd => @choices.most_at_once(crowd.filter(role => @is_open(role))))
}

fn Search.hardest_role(self) -> RoleId? {
  open = List.filled_by(@rivals.size, role => RoleId(role)).filter(role => @is_open(role))
  open.min_by(role => (@choices.count(role), -@rivals[role].size))
}

// Returns the performer for a role whom the fewest of its rivals were counting on.
fn Search.least_missed(self, role: RoleId) -> PerformerId {
  performers = List.filled_by(@draft.tracks.size, performer => PerformerId(performer))
  performers.filter(performer => @choices.allows(role, performer)).min_by(performer => {
    @rivals[role].count(rival => @is_open(rival) and @choices.allows(rival, performer))
  }) else panic("an open role has a performer left")
}

// Returns this performer and those who could swap places with them, whom there's no point in
// trying.
fn Search.stand_ins(self, performer: PerformerId) -> List<PerformerId> {
  if not @draft.tracks[performer].is_empty() { return [performer] }
  var found = List<PerformerId>()
  for other, track in @draft.tracks {
    if track.is_empty() and @choices.are_alike(performer, other) { found.push(other) }
  }

  found
}

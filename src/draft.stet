// A casting that's still being worked on, and may have clashes.
import ./changes { Change }
import ./play { Appearance, Fix, MissingCounts, PerformerId, Play, Rank, RoleId }

pub type Draft {
  pub readonly play: read Play,
  pub readonly casting: List<PerformerId?>,
  pub readonly tracks: List<List<Appearance>>,  // What each performer does.
  pub readonly ranks: List<Rank>,
  pub readonly missing_counts: MissingCounts,
  parts: List<List<Appearance>>,  // What each role does.
}

// Starts with no role cast.
pub fn Draft.new(play: Play) -> Draft {
  var parts = List.filled(play.roles.size, List<Appearance>())
  for appearance in play.appearances { parts[appearance.role].push(appearance) }
  casting: List<PerformerId?> = List.filled(play.roles.size, none)
  Draft {
    play,
    tracks: List.filled(play.performers.size, List<Appearance>()),
    ranks: play.ranks(),
    missing_counts: play.missing_counts(casting),
    casting,
    parts,
  }
}

pub fn Draft.of(play: Play, casting: [PerformerId?]) -> Draft {
  var draft = Draft.new(play)
  draft.restore(casting)
  draft
}

pub fn Draft.restore(edit self, casting: [PerformerId?]) {
  for role, chosen in casting {
    if chosen == @casting[role] { continue }
    @release(role)
    if chosen is some(performer) { @assign(role, performer) }
  }
}

pub fn Draft.assign(edit self, role: RoleId, performer: PerformerId) {
  require @casting[role] is none

  @tracks[performer] = @track_with(role, performer)
  @casting[role] = performer
  for level, rank in @ranks {
    if not @play.roles[role].rank.is_below(rank) { @missing_counts[level] -= 1 }
  }
}

pub fn Draft.release(edit self, role: RoleId) {
  performer = @casting[role] else return
  @tracks[performer].retain(appearance => appearance.role != role)
  @casting[role] = none
  for level, rank in @ranks {
    if not @play.roles[role].rank.is_below(rank) { @missing_counts[level] += 1 }
  }
}

fn Draft.track_with(self, role: RoleId, performer: PerformerId) -> List<Appearance> {
  changes.merged(@tracks[performer], @parts[role])
}

pub fn Draft.first_clash(self, performer: PerformerId) -> Change? {
  changes.first_clash(@play, @tracks[performer])
}

// Says whether a performer would take a missing role, and then be on time for everything.
pub fn Draft.fits(self, role: RoleId, performer: PerformerId) -> Bool {
  @play.is_willing(performer, role)
    and changes.first_clash(@play, @track_with(role, performer)) is none
}

// Hands out missing roles, highest rank first, until none fits anywhere, even in place of roles
// that would give way. One pass isn't enough, as a role that crosses the stage can put another
// within reach. Each change makes the casting better by rank, so the passes come to an end.
pub fn Draft.fill(edit self) {
  fixes = Set.of(@play.fixes)
  var roles = List.filled_by(@play.roles.size, role => RoleId(role))
  roles.sort_by(role => Int(@play.roles[role].rank))
  loop {
    before = copy @missing_counts
    for role in roles {
      for performer in 0..@play.performers.size {
        if @casting[role] is none and @fits(role, performer) { @assign(role, performer) }
      }

      for performer in 0..@play.performers.size {
        if @casting[role] is none { @make_way(role, performer, fixes) }
      }
    }

    if @missing_counts == before { return }
  }
}

// Gives a performer a missing role in place of all those that would give way, if that works.
fn Draft.make_way(edit self, role: RoleId, performer: PerformerId, fixes: Set<Fix>) {
  if not @play.is_willing(performer, role) { return }
  given_up = @tracks[performer].filter(held => @play.gives_way(fixes, performer, held.role, role))
  if given_up.is_empty() { return }
  kept = @tracks[performer].filter(held => not @play.gives_way(fixes, performer, held.role, role))

  // One of those may be the bridge that a kept role needs, so the whole track is checked.
  if changes.first_clash(@play, changes.merged(kept, @parts[role])) is not none { return }
  for appearance in given_up { @release(appearance.role) }
  @assign(role, performer)
}

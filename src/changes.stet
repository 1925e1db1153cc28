// The time that one person needs between an exit and their next entrance.
import ./play { Appearance, Fix, PerformerId, Play, RoleId, Seconds }
import ./rules

pub data Change {
  from: Appearance,
  to: Appearance,
  undress: Seconds,
  walk: Seconds,
  dress: Seconds,
}

pub fn Change.between(play: Play, from: Appearance, to: Appearance) -> Change {
  claim rules.is_change(play, result, from, to)
  claim result.needed() == rules.time_needed(play, from, to)
  claim result.spare() == rules.time_to_spare(play, from, to)

  walk = play.doors[from.exit.door].walk_to[to.entrance.door]
  worn = play.roles[from.role].costume
  wanted = play.roles[to.role].costume
  if worn == wanted { return Change { from, to, undress: 0, walk, dress: 0 } }
  Change { from, to, undress: play.costumes[worn].off, walk, dress: play.costumes[wanted].on }
}

// The time off stage, which is negative if the two appearances overlap.
pub fn Change.gap(self) -> Int { @to.entrance.time - @from.exit.time }

pub fn Change.needed(self) -> Size { @undress + @walk + @dress }

pub fn Change.spare(self) -> Int { @gap() - @needed() }

pub fn Change.is_clash(self) -> Bool { @spare() < 0 }

// A clash with a negative gap is put to the director as two roles being on stage together.
pub proof fn negative_gap_is_overlap(play: Play, change: Change, track: [Appearance]) {
  require rules.is_in_order(track), rules.is_change_in(play, change, track)

  claim (change.gap() < 0) == rules.are_on_together(change.from, change.to)
}

pub fn Change.has_something_to_do(self) -> Bool { @needed() > 0 }

pub fn Change.involves(self, role: RoleId) -> Bool { @from.role == role or @to.role == role }

// A *track* is all that one person does on stage, in order of entrance.
pub fn track_of(play: Play, casting: [PerformerId?], performer: PerformerId) -> List<Appearance> {
  claim result == rules.track(play, casting, performer)

  play.appearances.filter(appearance => casting[appearance.role] == performer)
}

pub fn track_with(
  play: Play,
  casting: [PerformerId?],
  performer: PerformerId,
  role: RoleId,
) -> List<Appearance> {
  claim result == rules.track_with(play, casting, performer, role)

  play.appearances.filter(
    appearance => casting[appearance.role] == performer or appearance.role == role
  )
}

// Like `track_with`, but without the roles that would give way to this one.
pub fn track_making_way(
  play: Play,
  fixes: Set<Fix>,
  casting: [PerformerId?],
  performer: PerformerId,
  role: RoleId,
) -> List<Appearance> {
  proved require every fix: Fix { fixes.has(fix) == play.fixes.has(fix) }

  claim result == rules.track_making_way(play, casting, performer, role)

  track_with(play, casting, performer, role)
    .filter(appearance => not play.gives_way(fixes, performer, appearance.role, role))
}

// Returns the track of someone who does all that's in both.
pub fn merged(first: [Appearance], second: [Appearance]) -> List<Appearance> {
  claim is_permutation(result, first + second) and rules.is_in_order(result)

  var track = first + second
  track.sort_by(appearance => appearance.entrance.time)
  track
}

// Only neighbors in a track need time for a change: someone who crosses the stage as one role
// needn't also walk around it.
pub fn along(play: Play, track: [Appearance]) -> List<Change> {
  claim rules.are_changes_along(play, result, track)

  var changes = List<Change>()
  for at in 1..track.size { changes.push(Change.between(play, track[at - 1], track[at])) }
  changes
}

// Returns the first change that there isn't time for, or none if one person can play the track.
pub fn first_clash(play: Play, track: [Appearance]) -> Change? {
  claim (result is none) == rules.is_playable(play, track)
  claim if result is some(clash) { rules.is_clash_in(play, clash, track) }

  for at in 1..track.size {
    change = Change.between(play, track[at - 1], track[at])
    if change.is_clash() { return change }
  }

  none
}

// Returns what keeps one person from playing the track. No amount of time mends an overlap, so if
// it has one, this is just the first. Otherwise it's each change that there isn't time for.
pub fn reasons_for_missing_role(play: Play, track: [Appearance]) -> List<Change> {
  proved require rules.is_in_order(track)

  claim rules.are_reasons_for_missing_role(play, result, track)
  claim result.is_empty() == rules.is_playable(play, track)

  first_overlap_or_all(along(play, track).filter(change => change.is_clash()))
}

// Like `reasons_for_missing_role`, but without the changes between other roles.
pub fn reasons_for_conflict(play: Play, track: [Appearance], role: RoleId) -> List<Change> {
  proved require rules.is_in_order(track), rules.others_are_apart(track, role)

  claim rules.are_reasons_for_conflict(play, result, track, role)
  claim (result.size > 0) == rules.clashes(play, track, role)

  first_overlap_or_all(
    along(play, track).filter(change => change.is_clash() and change.involves(role))
  )
}

fn first_overlap_or_all(take clashes: List<Change>) -> List<Change> {
  if clashes.first_where(clash => clash.gap() < 0) is some(overlap) { [overlap] } else { clashes }
}

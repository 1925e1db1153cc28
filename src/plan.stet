// A finished casting, checked against the rules. Everything that's printed or drawn comes from a
// Plan, so the code that proposes castings needn't be trusted.
part tightest

import ./changes { Change }
import ./conflicts { Conflict }
import ./play { Appearance, Fix, MissingCounts, PerformerId, Play, RoleId }
import ./rules

// Why a willing performer can't take a role, even by giving up those that would give way.
pub data Obstacle { performer: PerformerId, clashes: List<Change> }

// A role that nobody plays. The director is told that it's cut if it's optional, or else uncast.
pub data MissingRole { role: RoleId, obstacles: List<Obstacle>, to_ask: List<PerformerId> }

pub data LaneChange { performer: PerformerId, change: Change }

pub type Plan {
  pub readonly play: Play,
  pub readonly casting: List<PerformerId?>,  // Who plays each role.
  pub readonly missing_roles: List<MissingRole>,
  pub readonly conflicts: List<Conflict>,
  // As far as the search could tell, this might be possible.
  pub readonly least_missing: MissingCounts,
  pub readonly undecided: List<Fix>,  // The search ran out of steps or looks while pinning these.
}
  // Every change allows its dressing and walking time, and everyone is willing.
  claim rules.is_valid(@play, @casting)

  // Each fixed assignment is kept or reported.
  claim every fix in @play.fixes {
    rules.plays(@casting, fix.performer, fix.role)
      or any conflict in @conflicts { conflict.fix == fix }
  }

  // Each conflict is an assignment that wasn't kept, and the reason that's given is true.
  claim every conflict in @conflicts {
    conflicts.is_explained(@play, @casting, @undecided, conflict)
  }

  // Each role is cast or called out.
  claim every role in 0..@casting.size {
    (@casting[role] is none) == any missing in @missing_roles { missing.role == role }
  }

  claim @missing_roles.size == @casting.count(chosen => chosen is none)
  claim every missing in @missing_roles { missing.role < @casting.size }

  // Leads are called out first, and optional roles last.
  claim every at in 1..@missing_roles.size {
    rules.importance(@play, @missing_roles[at - 1].role)
      >= rules.importance(@play, @missing_roles[at].role)
  }

  // No willing performer could fit in a missing role.
  claim every missing in @missing_roles {
    every performer in 0..@play.performers.size {
      not rules.could_add(@play, @casting, performer, missing.role)
    }
  }

  // Nor could they by giving up all their unfixed roles of lower rank.
  claim every missing in @missing_roles {
    every performer in 0..@play.performers.size {
      not rules.could_make_way(@play, @casting, performer, missing.role)
    }
  }

  // The reasons that are given for a missing role are true.
  claim every missing in @missing_roles {
    explains(@play, @casting, missing.role, missing.obstacles)
  }

  // The director is never sent after time that won't get a role cast.
  claim every missing in @missing_roles {
    every obstacle in missing.obstacles {
      is_worth_finding(@play, @casting, missing.role, obstacle)
    }
  }

  // The people to ask are just those who could fit the role in, and neither offered nor refused it.
  claim every missing in @missing_roles {
    are_whom_to_ask(@play, @casting, missing.role, missing.to_ask)
  }

spec fn are_whom_to_ask(
  play: Play,
  casting: [PerformerId?],
  role: RoleId,
  listed: [PerformerId],
) -> Bool {
  (every performer in listed { rules.is_worth_asking(play, casting, performer, role) })
    and (every performer in 0..play.performers.size {
      if rules.is_worth_asking(play, casting, performer, role) { listed.has(performer) }
    })
    and every at in 1..listed.size { listed[at - 1] < listed[at] }
}

// If any time is listed against the performer, it's all that keeps them from the role.
spec fn is_worth_finding(
  play: Play,
  casting: [PerformerId?],
  role: RoleId,
  obstacle: Obstacle,
) -> Bool {
  track = rules.track_making_way(play, casting, obstacle.performer, role)
  if any clash in obstacle.clashes { not rules.are_on_together(clash.from, clash.to) } {
    not rules.has_overlap(track) and every at in 1..track.size {
      rules.has_time_or_is_listed(play, obstacle.clashes, track[at - 1], track[at])
    }
  }
}

// Just the willing performers are listed, each with what would be in their way if they took the
// role.
spec fn explains(play: Play, casting: [PerformerId?], role: RoleId, obstacles: [Obstacle]) -> Bool {
  (every performer in 0..play.performers.size {
    if rules.has_offered(play, performer, role) {
      any obstacle in obstacles { obstacle.performer == performer }
    }
  })
    and every obstacle in obstacles {
      track = rules.track_making_way(play, casting, obstacle.performer, role)
      rules.has_offered(play, obstacle.performer, role)
        and obstacle.clashes.size > 0
        and rules.are_reasons_for_missing_role(play, obstacle.clashes, track)
    }
}

// Panics if the casting breaks a rule, since only a bug could propose such a one.
pub fn Plan.new(
  take play: Play,
  take casting: List<PerformerId?>,
  take least_missing: MissingCounts,
  take undecided: List<Fix> = [],
) -> Plan {
  claim identical(result.play, old play) and result.casting == old casting
  claim result.undecided == old undecided

  if not is_valid(play, casting) { panic("the proposed casting breaks a rule") }
  tracks =
    List.filled_by(play.performers.size, performer => changes.track_of(play, casting, performer))
  fixes = Set.of(play.fixes)
  var missing_roles = List<MissingRole>()
  for role, performer in casting {
    if performer is none {
      missing_roles.push(MissingRole {
        role,
        obstacles: obstacles(play, fixes, casting, role),
        to_ask: whom_to_ask(play, casting, tracks, role),
      })
    }
  }

  missing_roles.sort_by(each => Int(play.roles[each.role].rank))
  Plan {
    conflicts: conflicts.find(play, casting, undecided),
    play,
    casting,
    missing_roles,
    least_missing,
    undecided,
  }
}

pub fn is_valid(play: Play, casting: [PerformerId?]) -> Bool {
  claim result == rules.is_valid(play, casting)

  if casting.size != play.roles.size { return false }
  for role, chosen in casting {
    performer = chosen else continue
    if performer >= play.performers.size or not play.is_willing(performer, role) { return false }
  }

  for performer in 0..play.performers.size {
    if changes.first_clash(play, changes.track_of(play, casting, performer)) is not none {
      return false
    }
  }

  true
}

fn obstacles(play: Play, fixes: Set<Fix>, casting: [PerformerId?], role: RoleId) -> List<Obstacle> {
  proved require every fix: Fix { fixes.has(fix) == play.fixes.has(fix) }

  claim every performer in 0..play.performers.size {
    not rules.could_make_way(play, casting, performer, role)
  }

  claim explains(play, casting, role, result)
  claim every obstacle in result { is_worth_finding(play, casting, role, obstacle) }

  var found = List<Obstacle>()
  for performer in 0..play.performers.size {
    if not play.is_willing(performer, role) { continue }
    track = changes.track_making_way(play, fixes, casting, performer, role)
    clashes = changes.reasons_for_missing_role(play, track)
    if clashes.is_empty() {
      panic("a role was left uncast although someone could make way for it")
    }

    found.push(Obstacle { performer, clashes })
  }

  found
}

// This goes by each performer's track, as going through the whole play for each would be slow.
fn whom_to_ask(
  play: Play,
  casting: [PerformerId?],
  tracks: [List<Appearance>],
  role: RoleId,
) -> List<PerformerId> {
  require casting[role] is none
  proved require tracks.size == play.performers.size
  proved require every performer, track in tracks { track == rules.track(play, casting, performer) }

  claim every performer in 0..play.performers.size {
    not rules.could_add(play, casting, performer, role)
  }

  claim are_whom_to_ask(play, casting, role, result)

  part = play.appearances.filter(appearance => appearance.role == role)
  var found = List<PerformerId>()
  for performer, track in tracks {
    merged = changes.merged(track, part)
    proof rules.merging_decides(play, casting, performer, role, merged)
    if changes.first_clash(play, merged) is not none { continue }
    if play.is_willing(performer, role) {
      panic("a role was left uncast although someone could play it")
    }

    if not play.performers[performer].refused.has(role) { found.push(performer) }
  }

  found
}

pub fn Plan.track(self, performer: PerformerId) -> List<Appearance> {
  claim result == rules.track(@play, @casting, performer)

  // A role keeps one performer: all of its appearances are in that lane, and none in another.
  claim every appearance in @play.appearances {
    result.has(appearance) == rules.plays(@casting, performer, appearance.role)
  }

  // Nobody is on stage twice at once.
  claim every later in 0..result.size {
    every earlier in 0..later { not rules.are_on_together(result[earlier], result[later]) }
  }

  claim rules.is_in_order(result) and rules.is_playable(@play, result)

  track = changes.track_of(@play, @casting, performer)
  proof rules.playable_never_overlaps(@play, track)
  track
}

pub fn Plan.changes(self, performer: PerformerId) -> List<Change> {
  // No change is missing, and each shows the stated undressing, walking and dressing times.
  claim rules.are_changes_along(@play, result, rules.track(@play, @casting, performer))

  // The time that's shown as spare is what's left after those, and is never negative.
  claim every change in result {
    0 <= change.spare() == rules.time_to_spare(@play, change.from, change.to)
  }

  changes.along(@play, @track(performer))
}

// Returns a performer's roles in the order that they first come on.
pub fn Plan.roles_of(self, performer: PerformerId) -> List<RoleId> {
  Set.of(@track(performer).map(appearance => appearance.role)).keys()
}

pub fn Plan.is_fixed(self, role: RoleId) -> Bool { conflicts.is_fixed(@play, @casting, role) }

// Says whether a role is missing, but the play can do without it.
pub fn Plan.is_cut(self, role: RoleId) -> Bool {
  @casting[role] is none and @play.roles[role].rank == :optional
}

// Says whether a casting that's better by rank may have been missed.
pub fn Plan.is_cut_short(self) -> Bool { @play.missing_counts(@casting) > @least_missing }

pub fn Plan.is_complete(self) -> Bool {
  claim result
    == ((every chosen in @casting { chosen is not none })
      and every fix in @play.fixes { rules.plays(@casting, fix.performer, fix.role) })

  @missing_roles.is_empty() and @conflicts.is_empty()
}

// Says whether the play can go on as it's cast, which it can without its optional roles.
pub fn Plan.is_ready(self) -> Bool {
  claim result
    == ((every role, chosen in @casting {
      chosen is not none or @play.roles[role].rank == :optional
    }) and every fix in @play.fixes { rules.plays(@casting, fix.performer, fix.role) })

  @missing_roles.all(missing => @is_cut(missing.role)) and @conflicts.is_empty()
}

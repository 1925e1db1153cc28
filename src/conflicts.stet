// The director's fixed assignments that a casting doesn't keep, and why.
import ./changes { Change }
import ./play { Fix, PerformerId, Play, RoleId }
import ./rules

pub type Reason =
  | unwilling
  | fixed_to(PerformerId)
  | clash(Change)  // With itself, or with another role that's fixed to the same performer.
  | no_bridge      // It works by itself, but not with the bridges that other fixed roles need.

pub data Conflict { fix: Fix, reason: Reason }

pub fn find(play: Play, casting: [PerformerId?]) -> List<Conflict> {
  claim every fix in play.fixes {
    rules.plays(casting, fix.performer, fix.role) or any conflict in result { conflict.fix == fix }
  }

  claim every conflict in result {
    play.fixes.has(conflict.fix)
      and not rules.plays(casting, conflict.fix.performer, conflict.fix.role)
  }

  var found = List<Conflict>()
  for fix in play.fixes {
    if casting[fix.role] != fix.performer {
      found.push(Conflict { fix, reason: reason_for(play, casting, fix) })
    }
  }

  found
}

// Says whether a role has the performer that the director chose for it.
pub fn is_fixed(play: Play, casting: [PerformerId?], role: RoleId) -> Bool {
  play.fixes.any(fix => fix.role == role and casting[role] == fix.performer)
}

fn reason_for(play: Play, casting: [PerformerId?], fix: Fix) -> Reason {
  if not play.is_willing(fix.performer, fix.role) { return :unwilling }
  if casting[fix.role] is some(other) and is_fixed(play, casting, fix.role) {
    return :fixed_to(other)
  }

  track = play.appearances.filter(appearance => {
    role = appearance.role
    role == fix.role or (casting[role] == fix.performer and is_fixed(play, casting, role))
  })

  for change in changes.along(play, track) {
    if change.is_clash() and change.involves(fix.role) { return :clash(change) }
  }

  :no_bridge
}

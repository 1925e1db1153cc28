// The director's fixed assignments that a casting doesn't keep, and why.
import ./changes { Change }
import ./play { Fix, PerformerId, Play, RoleId }
import ./rivals
import ./rules

// The first assignment to be listed wins, so a reason only blames those that are listed above it.
pub type Reason =
  | unwilling
  | fixed_to(PerformerId)
  | clash(Change)  // With itself, or with another role that's fixed to the same performer.
  | no_bridge      // It works by itself, but not with the bridges that other fixed roles need.
  | cut_short      // There might be a way to keep it, but the search ran out of steps.

pub data Conflict { fix: Fix, reason: Reason }

pub fn find(play: Play, casting: [PerformerId?], undecided: [Fix]) -> List<Conflict> {
  claim every fix in play.fixes {
    rules.plays(casting, fix.performer, fix.role) or any conflict in result { conflict.fix == fix }
  }

  claim every conflict in result {
    play.fixes.has(conflict.fix)
      and not rules.plays(casting, conflict.fix.performer, conflict.fix.role)
  }

  var found = List<Conflict>(), fixed: List<PerformerId?> = List.filled(play.roles.size, none)
  for fix in play.fixes {
    if casting[fix.role] == fix.performer {
      fixed[fix.role] = fix.performer
    } else {
      found.push(Conflict { fix, reason: reason_for(play, fixed, undecided, fix) })
    }
  }

  found
}

// Says whether a role has the performer that the director chose for it.
pub fn is_fixed(play: Play, casting: [PerformerId?], role: RoleId) -> Bool {
  play.fixes.any(fix => fix.role == role and casting[role] == fix.performer)
}

// `fixed` is the casting of just the assignments that were kept above this one.
fn reason_for(play: Play, fixed: [PerformerId?], undecided: [Fix], fix: Fix) -> Reason {
  if not play.is_willing(fix.performer, fix.role) { return :unwilling }
  if fixed[fix.role] is some(other) { return :fixed_to(other) }
  if undecided.has(fix) { return :cut_short }
  track = changes.track_with(play, fixed, fix.performer, fix.role)
  clashes =
    changes.along(play, track).filter(change => change.is_clash() and change.involves(fix.role))

  // A clash that a bridge might mend may not be what stands in the way.
  if clashes.first_where(clash => not has_bridge(play, fixed, fix.performer, clash))
      is some(clash) {
    return :clash(clash)
  }

  if clashes.first() is some(clash) { return :clash(clash) }
  :no_bridge
}

fn has_bridge(play: Play, fixed: [PerformerId?], performer: PerformerId, clash: Change) -> Bool {
  rivals.bridge(play, clash, role => fixed[role] is none and play.is_willing(performer, role))
    is not none
}

// The director's fixed assignments that a casting doesn't keep, and why.
import ./changes { Change }
import ./play { Fix, PerformerId, Play, RoleId }
import ./rules

// The first assignment to be listed wins, so a reason only blames those that are listed above it.
pub type Reason =
  | unwilling
  | fixed_to(PerformerId)
  | clashes(List<Change>)  // With itself, or with other roles fixed to the same performer.
  | no_bridge  // It works by itself, but not with the bridges that other fixed roles need.
  | cut_short  // There might be a way to keep it, but the search ran out of steps or looks.

pub data Conflict { fix: Fix, reason: Reason }

// The casting of just the assignments that were kept among the first `count`.
pub spec fn fixed_above(play: Play, casting: [PerformerId?], count: Int) -> [PerformerId?] {
  require 0 <= count <= play.fixes.size
  claim result.size == casting.size

  if count == 0 { return casting.map(_ => none) }
  above = fixed_above(play, casting, count - 1)
  fix = play.fixes[count - 1]
  if rules.plays(casting, fix.performer, fix.role) { with_fix(above, fix) } else { above }
}

pub spec fn with_fix(casting: [PerformerId?], fix: Fix) -> [PerformerId?] {
  if fix.role < casting.size {
    casting.with_item_at(fix.role, some(fix.performer))
  } else {
    casting
  }
}

// What each reason tells the director, given the assignments that were kept above this one.
pub spec fn is_true(
  play: Play,
  fixed: [PerformerId?],
  undecided: [Fix],
  fix: Fix,
  reason: Reason,
) -> Bool {
  match reason {
    :unwilling => not rules.has_offered(play, fix.performer, fix.role)
    :fixed_to(other) => other != fix.performer and rules.plays(fixed, other, fix.role)
    :clashes(listed) => listed.size > 0
      and rules.are_reasons_for_conflict(
        play,
        listed,
        rules.track_with(play, fixed, fix.performer, fix.role),
        fix.role,
      )
    :no_bridge => {
      track = rules.track_with(play, fixed, fix.performer, fix.role)
      rules.has_offered(play, fix.performer, fix.role)
        and not rules.clashes(play, track, fix.role)
        and any performer in 0..play.performers.size {
          not rules.is_playable(play, rules.track(play, with_fix(fixed, fix), performer))
        }
    }
    :cut_short => undecided.has(fix)
  }
}

pub spec fn is_explained(
  play: Play,
  casting: [PerformerId?],
  undecided: [Fix],
  conflict: Conflict,
) -> Bool {
  any at, fix in play.fixes {
    fix == conflict.fix
      and not rules.plays(casting, fix.performer, fix.role)
      and is_true(play, fixed_above(play, casting, at), undecided, fix, conflict.reason)
  }
}

// The director is never told of a conflict where the assignment could simply join those above it.
pub proof fn no_needless_conflict(play: Play, fixed: [PerformerId?], fix: Fix, reason: Reason) {
  require is_true(play, fixed, [], fix, reason)
  require fix.role < fixed.size and fixed[fix.role] is none

  claim not rules.is_valid(play, with_fix(fixed, fix))

  prove rules.track(play, with_fix(fixed, fix), fix.performer)
    == rules.track_with(play, fixed, fix.performer, fix.role)
}

// Panics if an assignment was dropped for no reason, since only a bug could do that.
pub fn find(play: Play, casting: [PerformerId?], undecided: [Fix]) -> List<Conflict> {
  proved require rules.is_valid(play, casting)

  claim every fix in play.fixes {
    rules.plays(casting, fix.performer, fix.role) or any conflict in result { conflict.fix == fix }
  }

  claim every conflict in result { is_explained(play, casting, undecided, conflict) }

  var found = List<Conflict>(), fixed: List<PerformerId?> = List.filled(casting.size, none)
  for at, fix in play.fixes {
    invariant fixed == fixed_above(play, casting, at)
    invariant every role in 0..casting.size { fixed[role] is none or fixed[role] == casting[role] }

    if casting[fix.role] == fix.performer {
      fixed[fix.role] = fix.performer
    } else {
      prove if rules.has_offered(play, fix.performer, fix.role) {
        rules.others_are_apart(rules.track_with(play, fixed, fix.performer, fix.role), fix.role)
      } by {
        rules.only_the_new_role_overlaps(play, casting, fixed, fix.performer, fix.role)
      }

      found.push(Conflict { fix, reason: reason_for(play, fixed, undecided, fix) })
    }
  }

  found
}

// Says whether a role has the performer that the director chose for it.
pub fn is_fixed(play: Play, casting: [PerformerId?], role: RoleId) -> Bool {
  play.fixes.any(fix => fix.role == role and casting[role] == fix.performer)
}

// `fixed` is the casting of just the assignments that were kept above this one.
fn reason_for(play: Play, fixed: [PerformerId?], undecided: [Fix], fix: Fix) -> Reason {
  require fixed[fix.role] != fix.performer
  proved require if rules.has_offered(play, fix.performer, fix.role) {
    rules.others_are_apart(rules.track_with(play, fixed, fix.performer, fix.role), fix.role)
  }

  claim is_true(play, fixed, undecided, fix, result)

  if not play.is_willing(fix.performer, fix.role) { return :unwilling }
  if fixed[fix.role] is some(other) { return :fixed_to(other) }
  if undecided.has(fix) { return :cut_short }
  track = changes.track_with(play, fixed, fix.performer, fix.role)
  clashes = changes.reasons_for_conflict(play, track, fix.role)
  if not clashes.is_empty() { return :clashes(clashes) }
  var tried = copy fixed
  tried[fix.role] = fix.performer
  for performer in 0..play.performers.size {
    if changes.first_clash(play, changes.track_of(play, tried, performer)) is not none {
      return :no_bridge
    }
  }

  panic("a fixed assignment was dropped although it could be kept")
}

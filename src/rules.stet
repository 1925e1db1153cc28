// The spec's rules, as terms for claims. They share no code with the program that they judge.
//
// A term needs a value even for an id that the play doesn't have, hence each `else`. The code
// panics on such an id, so it never gains from those values.
import ./changes { Change }
import ./play { Appearance, PerformerId, Play, RoleId }

// A time is written as minutes, a colon, and two digits of seconds that are under 60.
pub spec fn is_time(text: [u8]) -> Bool {
  colon = text.size - 3
  colon > 0
    and text[colon] == ':'
    and (every at, c in text { at == colon or '0' <= c <= '9' })
    and text[colon + 1] <= '5'
}

pub spec fn seconds_in(time: [u8]) -> Int {
  require is_time(time)

  60 * value_of_digits(time[..time.size - 3], 10) + value_of_digits(time[time.size - 2..], 10)
}

pub spec fn walking_time(play: Play, from: Appearance, to: Appearance) -> Int {
  door = play.doors.get(from.exit.door) else return 0
  door.walk_to.get(to.entrance.door) else 0
}

pub spec fn keeps_costume(play: Play, from: Appearance, to: Appearance) -> Bool {
  before = play.roles.get(from.role) else return true
  after = play.roles.get(to.role) else return true
  before.costume == after.costume
}

pub spec fn undressing_time(play: Play, from: Appearance, to: Appearance) -> Int {
  if keeps_costume(play, from, to) { return 0 }
  play.costumes.get(play.roles[from.role].costume)?.off else 0
}

pub spec fn dressing_time(play: Play, from: Appearance, to: Appearance) -> Int {
  if keeps_costume(play, from, to) { return 0 }
  play.costumes.get(play.roles[to.role].costume)?.on else 0
}

pub spec fn time_needed(play: Play, from: Appearance, to: Appearance) -> Int {
  undressing_time(play, from, to) + walking_time(play, from, to) + dressing_time(play, from, to)
}

pub spec fn time_to_spare(play: Play, from: Appearance, to: Appearance) -> Int {
  to.entrance.time - from.exit.time - time_needed(play, from, to)
}

pub spec fn has_time(play: Play, from: Appearance, to: Appearance) -> Bool {
  from.exit.time + time_needed(play, from, to) <= to.entrance.time
}

// The change goes between these two appearances, and each of its steps takes the stated time.
pub spec fn is_change(play: Play, change: Change, from: Appearance, to: Appearance) -> Bool {
  change.from == from
    and change.to == to
    and change.undress == undressing_time(play, from, to)
    and change.walk == walking_time(play, from, to)
    and change.dress == dressing_time(play, from, to)
}

// There's one change for each two neighbors in the track, in order.
pub spec fn are_changes_along(play: Play, changes: [Change], track: [Appearance]) -> Bool {
  changes.size == max(track.size - 1, 0)
    and every at, change in changes { is_change(play, change, track[at], track[at + 1]) }
}

// There's some undressing, walking or dressing to do.
pub spec fn has_something_to_do(play: Play, from: Appearance, to: Appearance) -> Bool {
  undressing_time(play, from, to) > 0
    or walking_time(play, from, to) > 0
    or dressing_time(play, from, to) > 0
}

// The change is one of those that the track calls for.
pub spec fn is_change_in(play: Play, change: Change, track: [Appearance]) -> Bool {
  any at in 1..track.size { is_change(play, change, track[at - 1], track[at]) }
}

pub spec fn is_playable(play: Play, track: [Appearance]) -> Bool {
  every at in 1..track.size { has_time(play, track[at - 1], track[at]) }
}

// The track calls for this change, and there isn't time for it.
pub spec fn is_clash_in(play: Play, change: Change, track: [Appearance]) -> Bool {
  is_change_in(play, change, track) and not has_time(play, change.from, change.to)
}

// The track has a change to or from this role that there isn't time for.
pub spec fn clashes(play: Play, track: [Appearance], role: RoleId) -> Bool {
  any at in 1..track.size {
    (track[at - 1].role == role or track[at].role == role)
      and not has_time(play, track[at - 1], track[at])
  }
}

pub spec fn is_in_order(appearances: [Appearance]) -> Bool {
  every later in 0..appearances.size {
    every earlier in 0..later {
      appearances[earlier].entrance.time <= appearances[later].entrance.time
    }
  }
}

pub spec fn are_on_together(first: Appearance, second: Appearance) -> Bool {
  first.entrance.time < second.exit.time and second.entrance.time < first.exit.time
}

// Whoever played the track would be on stage twice at once.
pub spec fn has_overlap(track: [Appearance]) -> Bool {
  any later in 0..track.size {
    any earlier in 0..later { are_on_together(track[earlier], track[later]) }
  }
}

// Any overlap in the track involves this role.
pub spec fn others_are_apart(track: [Appearance], role: RoleId) -> Bool {
  every later in 0..track.size {
    every earlier in 0..later {
      track[earlier].role == role
        or track[later].role == role
        or track[earlier].exit.time <= track[later].entrance.time
    }
  }
}

// The change is between two that are on stage together, and no overlap in the track begins sooner.
pub spec fn is_first_overlap(change: Change, track: [Appearance]) -> Bool {
  are_on_together(change.from, change.to) and every later in 0..track.size {
    every earlier in 0..later {
      if are_on_together(track[earlier], track[later]) {
        change.to.entrance.time <= track[later].entrance.time
      }
    }
  }
}

// The list has the change between these two, with its stated times, unless there's time for it.
pub spec fn has_time_or_is_listed(
  play: Play,
  listed: [Change],
  from: Appearance,
  to: Appearance,
) -> Bool {
  has_time(play, from, to) or any change in listed { is_change(play, change, from, to) }
}

// What the director is told of a track with a missing role in it: the overlap that begins first, or
// if there's none, every change that's short of time, once each and in order.
pub spec fn are_reasons_for_missing_role(
  play: Play,
  listed: [Change],
  track: [Appearance],
) -> Bool {
  (every change in listed { is_clash_in(play, change, track) })
    and if has_overlap(track) {
      listed.size == 1 and is_first_overlap(listed[0], track)
    } else {
      (every at in 1..track.size {
        has_time_or_is_listed(play, listed, track[at - 1], track[at])
      })
        and every at in 1..listed.size {
          listed[at - 1].to.entrance.time < listed[at].to.entrance.time
        }
    }
}

// What the director is told of a conflict's role: the overlap that begins first, or if there's
// none, every change to or from the role that's short of time, once each and in order.
pub spec fn are_reasons_for_conflict(
  play: Play,
  listed: [Change],
  track: [Appearance],
  role: RoleId,
) -> Bool {
  (every change in listed {
    is_clash_in(play, change, track) and (change.from.role == role or change.to.role == role)
  })
    and if has_overlap(track) {
      listed.size == 1 and is_first_overlap(listed[0], track)
    } else {
      (every at in 1..track.size {
        if track[at - 1].role == role or track[at].role == role {
          has_time_or_is_listed(play, listed, track[at - 1], track[at])
        }
      })
        and every at in 1..listed.size {
          listed[at - 1].to.entrance.time < listed[at].to.entrance.time
        }
    }
}

// How much more time the change needs, or none if it's an overlap, which no time would mend.
pub spec fn shortfall(clash: Change) -> Int? {
  off_stage = clash.to.entrance.time - clash.from.exit.time
  if off_stage < 0 { none } else { clash.undress + clash.walk + clash.dress - off_stage }
}

// One performer's reason comes nearer to working than another's. The earlier performer wins a tie.
pub spec fn is_nearer(this: Change, whose: Int, that: Change, other: Int) -> Bool {
  if shortfall(this) == shortfall(that) { return whose < other }
  this_short = shortfall(this) else return false
  that_short = shortfall(that) else return true
  this_short < that_short
}

pub spec fn plays(casting: [PerformerId?], performer: Int, role: Int) -> Bool {
  0 <= role < casting.size and casting[role] is some(chosen) and chosen == performer
}

pub spec fn has_offered(play: Play, performer: Int, role: RoleId) -> Bool {
  0 <= performer < play.performers.size and play.performers[performer].willing.has(role)
}

pub spec fn has_refused(play: Play, performer: Int, role: RoleId) -> Bool {
  0 <= performer < play.performers.size and play.performers[performer].refused.has(role)
}

pub spec fn track(play: Play, casting: [PerformerId?], performer: Int) -> [Appearance] {
  play.appearances.filter(appearance => plays(casting, performer, appearance.role))
}

pub spec fn is_valid(play: Play, casting: [PerformerId?]) -> Bool {
  casting.size == play.roles.size
    and (every role in 0..casting.size {
      if casting[role] is some(performer) { has_offered(play, performer, role) }
    })
    and every performer in 0..play.performers.size {
      is_playable(play, track(play, casting, performer))
    }
}

// What a performer would have to do if they took on one more role.
pub spec fn track_with(
  play: Play,
  casting: [PerformerId?],
  performer: Int,
  role: RoleId,
) -> [Appearance] {
  claim is_in_order(result)

  play.appearances.filter(
    appearance => plays(casting, performer, appearance.role) or appearance.role == role
  )
}

pub spec fn importance(play: Play, role: RoleId) -> Int {
  match play.roles.get(role)?.rank else :ordinary {
    :lead => 3
    :ordinary => 2
    :optional => 1
  }
}

// The role that's held isn't fixed to this performer, and ranks below the one that's wanted.
pub spec fn gives_way(play: Play, performer: Int, held: RoleId, wanted: RoleId) -> Bool {
  importance(play, held) < importance(play, wanted)
    and not any fix in play.fixes { fix.role == held and fix.performer == performer }
}

// What a performer would have to do if they took a role, and gave up all that give way to it.
pub spec fn track_making_way(
  play: Play,
  casting: [PerformerId?],
  performer: Int,
  role: RoleId,
) -> [Appearance] {
  claim is_in_order(result)

  track_with(play, casting, performer, role)
    .filter(appearance => not gives_way(play, performer, appearance.role, role))
}

pub spec fn could_make_way(
  play: Play,
  casting: [PerformerId?],
  performer: Int,
  role: RoleId,
) -> Bool {
  has_offered(play, performer, role)
    and is_playable(play, track_making_way(play, casting, performer, role))
}

pub spec fn could_add(play: Play, casting: [PerformerId?], performer: Int, role: RoleId) -> Bool {
  has_offered(play, performer, role)
    and is_playable(play, track_with(play, casting, performer, role))
}

pub spec fn is_worth_asking(
  play: Play,
  casting: [PerformerId?],
  performer: Int,
  role: RoleId,
) -> Bool {
  0 <= performer < play.performers.size
    and not has_offered(play, performer, role)
    and not has_refused(play, performer, role)
    and is_playable(play, track_with(play, casting, performer, role))
}

// If giving someone a missing role would make a valid casting, `could_add` says so.
pub proof fn could_add_misses_nothing(
  play: Play,
  casting: [PerformerId?],
  performer: PerformerId,
  role: RoleId,
) {
  require role < casting.size and casting[role] is none
  require is_valid(play, casting.with_item_at(role, some(performer)))

  claim could_add(play, casting, performer, role)

  prove track(play, casting.with_item_at(role, some(performer)), performer)
    == track_with(play, casting, performer, role)
}

// If someone who's asked says yes, the role is theirs and everyone is still on time.
pub proof fn asking_upsets_nobody(
  play: Play,
  casting: [PerformerId?],
  asked: PerformerId,
  role: RoleId,
  performer: PerformerId,
) {
  require is_valid(play, casting), role < casting.size and casting[role] is none
  require is_worth_asking(play, casting, asked, role), performer < play.performers.size

  claim is_playable(play, track(play, casting.with_item_at(role, some(asked)), performer))

  prove track(play, casting.with_item_at(role, some(asked)), performer)
    == if performer == asked {
      track_with(play, casting, asked, role)
    } else {
      track(play, casting, performer)
    }
}

// `could_add` only tries the appearances in the play's order, and no other order could do better.
pub proof fn only_one_order_is_playable(
  play: Play,
  casting: [PerformerId?],
  performer: Int,
  role: RoleId,
  order: [Appearance],
) {
  require has_offered(play, performer, role), is_playable(play, order)
  require is_permutation(track_with(play, casting, performer, role), order)

  claim could_add(play, casting, performer, role)

  permutation_sorted(
    track_with(play, casting, performer, role),
    order,
    (a, b) => a.entrance.time < b.entrance.time,
  )
}

// Sorting a missing role's appearances in among a performer's tells whether they could add it.
pub proof fn merging_decides(
  play: Play,
  casting: [PerformerId?],
  performer: Int,
  role: RoleId,
  merged: [Appearance],
) {
  spec theirs = track(play, casting, performer)
  spec part = play.appearances.filter(appearance => appearance.role == role)
  spec both = track_with(play, casting, performer, role)

  require not plays(casting, performer, role)
  require is_permutation(merged, theirs + part), is_in_order(merged)

  claim is_playable(play, merged) == is_playable(play, both)

  permutation_transitive(merged, theirs + part, both)
  if is_playable(play, merged) {
    permutation_sorted(both, merged, (a, b) => a.entrance.time < b.entrance.time)
  } else if is_playable(play, both) {
    permutation_sorted(merged, both, (a, b) => a.entrance.time < b.entrance.time)
  }
}

// Time for each change between neighbors keeps every two appearances apart.
pub proof fn playable_never_overlaps(play: Play, appearances: [Appearance]) {
  require is_playable(play, appearances)

  claim every later in 0..appearances.size {
    every earlier in 0..later {
      appearances[earlier].exit.time <= appearances[later].entrance.time
    }
  }

  if appearances.size > 1 {
    last = appearances.size - 1
    playable_never_overlaps(play, appearances[..last])
  }
}

// If someone takes a role on top of some of those that they can play, any overlap involves it.
pub proof fn only_the_new_role_overlaps(
  play: Play,
  casting: [PerformerId?],
  some_of: [PerformerId?],
  performer: Int,
  role: RoleId,
) {
  require is_playable(play, track(play, casting, performer))
  require every other in 0..some_of.size {
    if plays(some_of, performer, other) { plays(casting, performer, other) }
  }

  claim others_are_apart(track_with(play, some_of, performer, role), role)

  playable_never_overlaps(play, track(play, casting, performer))
}

// Trades roles between performers to make a valid casting easier to perform.
import random
import ./changes
import ./conflicts
import ./draft { Draft }
import ./play { MissingCounts, PerformerId, RoleId }

// A change with this many seconds to spare is no strain at all.
const relaxed = 180

// A trade is kept if it's no worse than the casting of this many trades ago. That lets the casting
// get worse for a while, on its way to a better one.
const memory = 100

// Lower is better, and each field only matters when those above it are equal.
data Score {
  missing_counts: MissingCounts,
  idle: Size,   // Performers who have no role.
  strain: Int,  // Squared, so that one frantic change is worse than two brisk ones.
  unevenness: Int,
}

Score is Ordered

fn score(draft: Draft) -> Score {
  var strain = 0
  for track in draft.tracks {
    for change in changes.along(draft.play, track) {
      // It's a strain to become someone else in a hurry, even with nothing to do.
      is_strain = change.has_something_to_do() or change.from.role != change.to.role
      if is_strain and change.spare() < relaxed { strain += (relaxed - change.spare()).pow(2) }
    }
  }

  Score {
    missing_counts: draft.missing_counts,
    idle: draft.tracks.count(track => track.is_empty()),
    strain,
    unevenness: draft.tracks.sum(track => track.size * track.size),
  }
}

// Leaves the draft at the best casting that it came across. Fixed roles stay where they are.
pub fn improve(edit draft: Draft, trades: Size) {
  roles = draft.play.roles.size
  performers = draft.play.performers.size
  if roles == 0 or performers == 0 { return }
  fixed = List.filled_by(roles, role => conflicts.is_fixed(draft.play, draft.casting, role))
  var rng = random.new(1), current = score(draft), recent = List.filled(memory, current)
  var best = copy draft.casting, best_score = current
  for attempt in 0..trades {
    role = rng.below(roles)
    performer = rng.below(performers)
    if fixed[role]
        or draft.casting[role] == performer
        or not draft.play.is_willing(performer, role) {
      continue
    }

    before = copy draft.casting
    outcome: Score? = if trade(edit draft, role, performer, fixed, edit rng) {
      score(draft)
    } else {
      none
    }

    if outcome is some(new) and (new <= current or new <= recent[attempt % memory]) {
      current = new
    } else {
      draft.restore(before)
    }

    recent[attempt % memory] = current
    if current < best_score {
      best = draft.casting
      best_score = current
    }
  }

  draft.restore(best)
}

// Gives a role to a performer, and offers any of theirs that clash with it to the others. Returns
// false if that leaves the draft invalid.
fn trade(
  edit draft: Draft,
  role: RoleId,
  performer: PerformerId,
  fixed: [Bool],
  edit rng: random.Rng,
) -> Bool {
  previous = draft.casting[role]
  draft.release(role)
  draft.assign(role, performer)
  var displaced = List<RoleId>()
  while draft.first_clash(performer) is some(clash) {
    other = if clash.from.role == role { clash.to.role } else { clash.from.role }
    if other == role or fixed[other] { return false }
    draft.release(other)
    displaced.push(other)
  }

  performers = draft.tracks.size
  for other in displaced {
    first = rng.below(performers)
    for offset in 0..performers {
      candidate = (first + offset) % performers
      if draft.fits(other, candidate) {
        draft.assign(other, candidate)
        break
      }
    }
  }

  // The role may have been its last performer's bridge.
  if previous is some(loser) { draft.first_clash(loser) is none } else { true }
}

// Decides who plays what.
import ./comfort
import ./draft { Draft }
import ./plan { Plan }
import ./play { Play }
import ./search { Search }

// The search counts steps and not seconds, so that a play always gets the same casting. Each of
// these is a second or two, in steps times the size of the play.
const search_effort = 800_000_000
const trade_effort = 100_000_000

// Finding bridges makes some steps far slower than others, so it has a limit of its own. This is
// about two seconds, in appearances that are looked at.
const bridge_effort = 720_000_000

pub fn cast(play: Play) -> Plan {
  // The rules are checked against the play as it was given.
  claim identical(result.play, play)

  cast_within(play, step_limit(play), step_limit(play))
}

fn step_limit(play: Play) -> Size {
  size = 1 + play.roles.size * play.performers.size + 4 * play.appearances.size
  play.roles.size + search_effort / size
}

// Enough to try each role with each performer many times over.
fn trade_limit(play: Play) -> Size {
  size = 1 + play.roles.size + play.performers.size + play.appearances.size
  min(200 * play.roles.size * play.performers.size, trade_effort / size)
}

fn cast_within(play: Play, steps_per_fix: Size, steps: Size, effort: Size = bridge_effort) -> Plan {
  claim identical(result.play, play)

  var search = Search.new(play)
  search.pin_fixes(steps_per_fix, effort)

  // An assignment that the search gave up on may still be kept by luck, which ranks mustn't spoil.
  if search.has_undecided() and play.has_ranks() {
    plain = play.without_ranks()
    search.adopt(finish(plain, search.reranked(plain), steps, effort).casting)
  }

  finish(play, search, steps, effort)
}

fn finish(play: Play, take search: Search, steps: Size, effort: Size) -> Plan {
  claim identical(result.play, play)

  outcome = search.finish(steps, effort)
  var draft = Draft.of(play, outcome.casting)
  draft.fill()
  comfort.improve(edit draft, trade_limit(play))
  draft.fill()
  Plan.new(play, draft.casting, outcome.least_missing, outcome.undecided)
}

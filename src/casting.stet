// Decides who plays what.
import ./comfort
import ./draft { Draft }
import ./limits { Limits }
import ./plan { Plan }
import ./play { Play }
import ./search { Search }

pub fn cast(play: Play) -> Plan {
  // The rules are checked against the play as it was given.
  claim identical(result.play, play)

  cast_within(play, Limits.of(play))
}

fn cast_within(play: Play, limits: Limits) -> Plan {
  claim identical(result.play, play)

  var search = Search.new(play)
  search.pin_fixes(limits)

  // An assignment that the search gave up on may still be kept by luck, which ranks mustn't spoil.
  if search.has_undecided() and play.has_ranks() {
    plain = play.without_ranks()
    search.adopt(cast_the_rest(plain, search.reranked(plain), limits).casting)
  }

  cast_the_rest(play, search, limits)
}

// Casts the roles that the search hasn't pinned.
fn cast_the_rest(play: Play, take search: Search, limits: Limits) -> Plan {
  claim identical(result.play, play)

  outcome = search.find_best(limits)
  var draft = Draft.of(play, outcome.casting)
  draft.fill()
  comfort.improve(edit draft, limits.trades)
  draft.fill()
  Plan.new(play, draft.casting, outcome.least_missing, outcome.undecided)
}

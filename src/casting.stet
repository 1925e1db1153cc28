// Decides who plays what.
import ./draft { Draft }
import ./plan { Plan }
import ./play { Play }
import ./search

// The search counts steps and not seconds, so that a play always gets the same casting. This is a
// few seconds' worth, in steps times the size of the play.
const search_effort = 800_000_000

pub fn cast(play: Play) -> Plan {
  size = 1 + play.roles.size * play.performers.size + 4 * play.appearances.size
  cast_within(play, play.roles.size + search_effort / size)
}

fn cast_within(play: Play, steps: Size) -> Plan {
  outcome = search.best(play, steps)
  var draft = Draft.of(play, outcome.casting)
  draft.fill()
  Plan.new(play, draft.casting, outcome.least_uncast)
}

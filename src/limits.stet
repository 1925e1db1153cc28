// How long casting may go on. It's counted and not timed, so that a play always gets the same
// chart.
//
// A *step* of the search tries one role with one performer. Finding bridges makes some steps far
// slower than others, so that's counted as well, in *looks* at an appearance.
import ./play { Play }

pub data Limits {
  steps_per_fix: Size,  // For pinning each fixed assignment.
  steps: Size,          // For finding the best casting after that.
  looks: Size,          // For pinning all of the assignments, and as many again for the casting.
  trades: Size,         // For easing tight changes.
}

// A step or a trade is slower in a larger play, so these are divided by the play's size. Each comes
// to a second or two.
const steps_times_size = 800_000_000
const trades_times_size = 100_000_000

// This is about two seconds, whatever the play's size.
const looks = 720_000_000

pub fn Limits.of(play: Play) -> Limits {
  steps = step_limit(play)
  Limits { steps_per_fix: steps, steps, looks, trades: trade_limit(play) }
}

fn step_limit(play: Play) -> Size {
  size = 1 + play.roles.size * play.performers.size + 4 * play.appearances.size
  play.roles.size + steps_times_size / size
}

// Enough to try each role with each performer many times over.
fn trade_limit(play: Play) -> Size {
  size = 1 + play.roles.size + play.performers.size + play.appearances.size
  min(200 * play.roles.size * play.performers.size, trades_times_size / size)
}

// Returns the extra looks that each of this many fixed assignments gets if the shared ones run out.
// Together they come to an eighth of the shared ones, so that they add only about a quarter of a
// second however many there are. An easy assignment needs far fewer than a hopeless one uses up, so
// a small share will do. Nothing calls for exactly an eighth, but another share would change which
// assignments some plays keep.
pub fn Limits.reserve_per_fix(self, fixes: Size) -> Size {
  require fixes > 0

  @looks / 8 / fixes
}

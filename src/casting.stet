// Decides who plays what.
import ./draft { Draft }
import ./plan { Plan }
import ./play { Play }

pub fn cast(play: Play) -> Plan {
  var draft = Draft.new(play)
  draft.fill()
  Plan.new(play, draft.casting)
}

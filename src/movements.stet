// Terms for proving that cues become movements, and movements become appearances.
part of script

spec fn is_stated(lines: [Line], names: Names, movement: Movement) -> Bool {
  movement.role < names.roles.definitions.size
    and movement.cue.door < names.doors.definitions.size
    and any at in 0..lines.size {
      reading.states_cue(
        lines,
        at,
        names.roles.definitions[movement.role].name,
        movement.direction,
        movement.cue.time,
        names.doors.definitions[movement.cue.door].name,
      )
    }
}

spec fn Register.is_called(self, id: Size, name: Str) -> Bool {
  id < @definitions.size and reading.same_name(@definitions[id].name, name)
}

// Each role that the line names has its movement.
spec fn has_cues_of(lines: [Line], at: Size, names: Names, movements: [Movement]) -> Bool {
  require at < lines.size

  if lines[at].statement is :cue(time, direction, door, roles) {
    every name in roles {
      any movement in movements {
        names.roles.is_called(movement.role, name)
          and movement.direction == direction
          and movement.cue.time == reading.scene_start(lines[..at]) + time
          and names.doors.is_called(movement.cue.door, door)
      }
    }
  } else {
    true
  }
}

spec fn is_end_of(appearance: Appearance, direction: Direction, movement: Movement) -> Bool {
  movement.role == appearance.role
    and movement.direction == direction
    and movement.cue == reading.cue_of(appearance, direction)
}

spec fn is_made_of(appearance: Appearance, movements: [Movement]) -> Bool {
  (any movement in movements { is_end_of(appearance, :enter, movement) })
    and any movement in movements { is_end_of(appearance, :exit, movement) }
}

spec fn is_used(movement: Movement, appearances: [Appearance]) -> Bool {
  any appearance in appearances { is_end_of(appearance, movement.direction, movement) }
}

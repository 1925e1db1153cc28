// Terms for the steps between the statements and the Play. reading_rules.stet says what they add up
// to.
part of script

spec fn is_stated(lines: [Line], names: Names, movement: Movement) -> Bool {
  movement.role < names.roles.definitions.size
    and movement.cue.door < names.doors.definitions.size
    and any at in 0..lines.size {
      reading_rules.states_cue(
        lines,
        at,
        names.roles.definitions[movement.role].name,
        movement.direction,
        movement.cue.time,
        names.doors.definitions[movement.cue.door].name,
      )
    }
}

spec fn Register.is_called(self, id: Size, name: Str) -> Bool {
  id < @definitions.size and reading_rules.same_name(@definitions[id].name, name)
}

// Each role that the line names has its movement.
spec fn has_cues_of(lines: [Line], at: Size, names: Names, movements: [Movement]) -> Bool {
  require at < lines.size

  if lines[at].statement is :cue(time, direction, door, roles) {
    every name in roles {
      any movement in movements {
        names.roles.is_called(movement.role, name)
          and movement.direction == direction
          and movement.cue.time == reading_rules.scene_start(lines[..at]) + time
          and names.doors.is_called(movement.cue.door, door)
      }
    }
  } else {
    true
  }
}

spec fn is_end_of(appearance: Appearance, direction: Direction, movement: Movement) -> Bool {
  movement.role == appearance.role
    and movement.direction == direction
    and movement.cue == reading_rules.cue_of(appearance, direction)
}

spec fn is_made_of(appearance: Appearance, movements: [Movement]) -> Bool {
  (any movement in movements { is_end_of(appearance, :enter, movement) })
    and any movement in movements { is_end_of(appearance, :exit, movement) }
}

spec fn is_used(movement: Movement, appearances: [Appearance]) -> Bool {
  any appearance in appearances { is_end_of(appearance, movement.direction, movement) }
}

spec fn has_walk(line: Line, doors: Register, walks: Map<(Size, Size), Seconds>) -> Bool {
  if line.statement is :walk(first, second, time) {
    every from, start in doors.definitions {
      every to, end in doors.definitions {
        if reading_rules.same_name(start.name, first)
            and reading_rules.same_name(end.name, second) {
          from != to and walks.get((from, to)) == time and walks.get((to, from)) == time
        }
      }
    }
  } else {
    true
  }
}

spec fn are_walks_from(from: Size, times: [Seconds], walks: Map<(Size, Size), Seconds>) -> Bool {
  every to, time in times { from == to or walks.get((from, to)) == time }
}

spec fn are_ranks(lines: [Line], roles: Register, ranks: [Rank]) -> Bool {
  ranks.size == roles.definitions.size and every id, rank in ranks {
    reading_rules.is_rank_of(lines, roles.definitions[id].name, rank)
  }
}

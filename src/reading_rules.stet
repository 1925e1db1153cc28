// The rules for reading a play: what its statements mean, as terms for claims. They share no code
// with script.stet.
import unicode
import ./play { Appearance, Costume, Cue, Door, Fix, Performer, Play, Rank, Role, Scene }
import ./rules
import ./statements { Direction, Line, Offer }

pub spec fn same_name(first: Str, second: Str) -> Bool {
  unicode.name_key(first) == unicode.name_key(second)
}

// The length of all the scenes in these lines.
pub spec fn running_time(lines: [Line]) -> Int {
  lines.sum(line => if line.statement is :scene(_, length) { length } else { 0 })
}

// When the last scene in these lines starts. Scenes run back to back.
pub spec fn scene_start(lines: [Line]) -> Int {
  last = lines.last() else return 0
  above = lines[..lines.size - 1]
  if last.statement is :scene(_, _) { running_time(above) } else { scene_start(above) }
}

// The line at `at` has this role enter or exit at this cue. Its time counts from its scene's start.
pub spec fn states_cue(
  lines: [Line],
  at: Int,
  role: Str,
  direction: Direction,
  time: Int,
  door: Str,
) -> Bool {
  0 <= at < lines.size
    and lines[at].statement is :cue(stated_time, stated_direction, stated_door, roles)
    and time == scene_start(lines[..at]) + stated_time
    and direction == stated_direction
    and same_name(door, stated_door)
    and any name in roles { same_name(role, name) }
}

// The play has a scene for each one that's stated, and each starts when those above it are over.
pub spec fn are_scenes(lines: [Line], scenes: [Scene]) -> Bool {
  scenes.size == scene_count(lines) and every at, line in lines {
    if line.statement is :scene(name, length) {
      position = scene_count(lines[..at])
      position < scenes.size
        and scenes[position].name == name
        and scenes[position].start == running_time(lines[..at])
        and scenes[position].end == running_time(lines[..at]) + length
    }
  }
}

pub spec fn scene_count(lines: [Line]) -> Int {
  lines.count(line => line.statement is :scene(_, _))
}

pub spec fn cue_of(appearance: Appearance, direction: Direction) -> Cue {
  if direction is :enter { appearance.entrance } else { appearance.exit }
}

// Every entrance and exit in the play is one that's stated.
pub spec fn adds_no_cue(lines: [Line], play: Play) -> Bool {
  every appearance in play.appearances {
    every direction: Direction {
      cue = cue_of(appearance, direction)
      appearance.role < play.roles.size and cue.door < play.doors.size and any at in 0..lines.size {
        states_cue(
          lines,
          at,
          play.roles[appearance.role].name,
          direction,
          cue.time,
          play.doors[cue.door].name,
        )
      }
    }
  }
}

// Every entrance and exit that's stated is in the play.
pub spec fn misses_no_cue(lines: [Line], play: Play) -> Bool {
  every at, line in lines {
    if line.statement is :cue(time, direction, door, roles) {
      every name in roles {
        any appearance in play.appearances {
          cue = cue_of(appearance, direction)
          appearance.role < play.roles.size
            and same_name(play.roles[appearance.role].name, name)
            and cue.time == scene_start(lines[..at]) + time
            and cue.door < play.doors.size
            and same_name(play.doors[cue.door].name, door)
        }
      }
    }
  }
}

// No role is on stage twice at once, so each entrance is matched with that role's next exit.
pub spec fn are_paired(appearances: [Appearance]) -> Bool {
  every first in appearances {
    every second in appearances {
      if first.role == second.role and first != second { not rules.are_on_together(first, second) }
    }
  }
}

// A name means just one thing, so the terms here can't be met by a second door or role of that
// name.
pub spec fn are_distinct(names: [Text]) -> Bool {
  every later in 0..names.size {
    every earlier in 0..later { not same_name(names[earlier], names[later]) }
  }
}

pub spec fn is_named(names: [Text], id: Int, name: Str) -> Bool {
  0 <= id < names.size and same_name(names[id], name)
}

// Each walk takes its stated time, in both directions.
pub spec fn has_walks(lines: [Line], doors: [Door]) -> Bool {
  every line in lines {
    if line.statement is :walk(first, second, time) {
      every from, start in doors {
        every to, end in doors {
          if same_name(start.name, first) and same_name(end.name, second) {
            start.walk_to.get(to) == time and end.walk_to.get(from) == time
          }
        }
      }
    }
  }
}

pub spec fn has_costumes(lines: [Line], costumes: [Costume]) -> Bool {
  every line in lines {
    if line.statement is :costume(name, on, off) {
      any costume in costumes {
        costume.name == name and costume.on == on and costume.off == off
      }
    }
  }
}

// Each role wears its stated costume.
pub spec fn has_roles(lines: [Line], costumes: [Text], roles: [Role]) -> Bool {
  every line in lines {
    if line.statement is :roles(costume, names) {
      every name in names {
        any role in roles {
          role.name == name and is_named(costumes, role.costume, costume)
        }
      }
    }
  }
}

pub spec fn gives_rank(line: Line, role: Str, rank: Rank) -> Bool {
  line.statement is :ranked(stated, names)
    and stated == rank
    and any name in names { same_name(role, name) }
}

// The leads and the optional roles are just those that are listed as such.
pub spec fn is_rank_of(lines: [Line], role: Str, rank: Rank) -> Bool {
  (rank == :lead) == (any line in lines { gives_rank(line, role, :lead) })
    and (rank == :optional) == any line in lines { gives_rank(line, role, :optional) }
}

pub spec fn has_ranks(lines: [Line], roles: [Role]) -> Bool {
  every role in roles { is_rank_of(lines, role.name, role.rank) }
}

pub spec fn offers(offer: Offer, role: Str) -> Bool {
  match offer {
    :only(names) => any name in names { same_name(role, name) }
    :any_except(names) => not any name in names { same_name(role, name) }
  }
}

pub spec fn refuses(offer: Offer, role: Str) -> Bool {
  offer is :any_except(names) and any name in names { same_name(role, name) }
}

// Each performer is willing to play just what they offered to, and refuses just their exceptions.
pub spec fn has_offers(lines: [Line], roles: [Text], performers: [Performer]) -> Bool {
  every line in lines {
    if line.statement is :performer(name, offer) {
      any performer in performers {
        performer.name == name and every id, role in roles {
          performer.willing.has(id) == offers(offer, role)
            and performer.refused.has(id) == refuses(offer, role)
        }
      }
    }
  }
}

// No fixed assignment is lost.
pub spec fn has_fixes(lines: [Line], roles: [Text], performers: [Text], fixes: [Fix]) -> Bool {
  every line in lines {
    if line.statement is :fix(role, performer) {
      any fix in fixes {
        is_named(roles, fix.role, role) and is_named(performers, fix.performer, performer)
      }
    }
  }
}

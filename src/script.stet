// Turns the text that a director writes into a Play, or says what's wrong with it.
part script_terms

import unicode
import ./play {
  Appearance, Costume, Cue, Door, Fix, Performer, Play, Rank, Role, RoleId, Scene, Seconds, clock,
}
import ./reading_rules
import ./rules
import ./statements { Direction, Line, Mistake }

pub fn read(text: Str) -> Play { build(statements.read(text)) }

// Each kind of line is read in a pass of its own, so a name may be used above its definition.
fn build(lines: [Line]) -> Play {
  claim if succeeds {
    doors = result.doors.map(door => door.name)
    costumes = result.costumes.map(costume => costume.name)
    roles = result.roles.map(role => role.name)
    performers = result.performers.map(performer => performer.name)
    reading_rules.are_distinct(doors)
      and reading_rules.are_distinct(costumes)
      and reading_rules.are_distinct(roles)
      and reading_rules.are_distinct(performers)
      and reading_rules.has_walks(lines, result.doors)
      and reading_rules.has_costumes(lines, result.costumes)
      and reading_rules.has_roles(lines, costumes, result.roles)
      and reading_rules.has_offers(lines, roles, result.performers)
      and reading_rules.has_fixes(lines, roles, performers, result.fixes)
  }

  claim if succeeds { reading_rules.has_ranks(lines, result.roles) }
  claim if succeeds { reading_rules.are_scenes(lines, result.scenes) }
  claim if succeeds { reading_rules.adds_no_cue(lines, result) }
  claim if succeeds { reading_rules.misses_no_cue(lines, result) }
  claim if succeeds { reading_rules.are_paired(result.appearances) }

  var names = Names {}
  doors = read_doors(lines, edit names)
  costumes = read_costumes(lines, edit names)
  roles = read_roles(lines, edit names)
  performers = read_performers(lines, edit names)
  (scenes, movements) = read_scenes(lines, names)
  appearances = pair_up(movements.sorted_by(movement => movement.cue.time), names.roles)
  if scenes.is_empty() { fail Mistake { line: 1, message: "the play has no scenes" } }
  Play {
    title: read_title(lines),
    doors,
    costumes,
    roles,
    performers,
    scenes,
    appearances,
    fixes: read_fixes(lines, names),
  }
}

data Definition { name: Text, line: Size }

// The names of one kind of thing, whose ids count up in the order of their definitions.
type Register { kind: Text, ids: Map<Text, Size> = Map(), definitions: List<Definition> = [] }
  claim every key, id in @ids {
    id < @definitions.size and unicode.name_key(@definitions[id].name) == key
  }
  claim every id, definition in @definitions { @ids.get(unicode.name_key(definition.name)) == id }

spec fn Register.names(self) -> [Text] {
  claim reading_rules.are_distinct(result)

  @definitions.map(definition => definition.name)
}

type Names {
  doors: Register = Register { kind: "door" },
  costumes: Register = Register { kind: "costume" },
  roles: Register = Register { kind: "role" },
  performers: Register = Register { kind: "performer" },
}

fn Register.define(edit self, name: Str, line: Size) {
  key = unicode.name_key(name)
  if @ids.get(key) is some(id) {
    first = @definitions[id].line
    fail Mistake { line, message: "the {@kind} {name} is already listed on line {first}" }
  }

  @ids[key] = @definitions.size
  @definitions.push(Definition { name, line })
}

fn Register.find(self, name: Str, line: Size) -> Size {
  claim if succeeds {
    result < @definitions.size and reading_rules.same_name(@definitions[result].name, name)
  }

  @ids.get(unicode.name_key(name))
    else fail Mistake { line, message: "no {@kind} is called {name}" }
}

fn read_title(lines: [Line]) -> Text {
  var title: Text? = none
  for line in lines {
    :title(text) = line.statement else continue
    if title is not none {
      fail Mistake { line: line.number, message: "there's already a title" }
    }

    title = text
  }

  title else "Doubling chart"
}

fn read_doors(lines: [Line], edit names: Names) -> List<Door> {
  claim if succeeds { result.map(door => door.name) == names.doors.names() }
  claim if succeeds { reading_rules.has_walks(lines, result) }

  for line in lines {
    :doors(listed) = line.statement else continue
    for name in listed { names.doors.define(name, line.number) }
  }

  walks = read_walks(lines, names.doors)
  var doors = List<Door>()
  for from, door in names.doors.definitions {
    invariant doors.size == from
    invariant every at, done in doors {
      done.name == names.doors.definitions[at].name
        and done.walk_to.size == names.doors.definitions.size
        and are_walks_from(at, done.walk_to, walks)
    }

    var walk_to = List<Seconds>()
    for to, other in names.doors.definitions {
      invariant walk_to.size == to and are_walks_from(from, walk_to, walks)

      // Guessing at a missing walk could send someone on late.
      time = (if from == to { 0 } else { walks.get((from, to)) }) else {
        message =
          "the time between two doors is missing: add `walk {door.name}, {other.name}: 1:00`"
        fail Mistake { line: other.line, message }
      }

      walk_to.push(time)
    }

    doors.push(Door { name: door.name, walk_to })
  }

  doors
}

fn read_walks(lines: [Line], doors: Register) -> Map<(Size, Size), Seconds> {
  claim if succeeds {
    every line in lines { has_walk(line, doors, result) }
  }

  var walks = Map<(Size, Size), Seconds>()
  for Line { number, statement } in lines {
    :walk(from_name, to_name, time) = statement else continue
    from = doors.find(from_name, number)
    to = doors.find(to_name, number)
    if from == to {
      fail Mistake { line: number, message: "a walk needs two different doors" }
    }

    if walks.has((from, to)) {
      fail Mistake { line: number, message: "this walk already has a time" }
    }

    walks[(from, to)] = time
    walks[(to, from)] = time
  }

  walks
}

fn read_costumes(lines: [Line], edit names: Names) -> List<Costume> {
  require names.costumes.definitions.is_empty()

  claim if succeeds {
    result.map(costume => costume.name) == names.costumes.names()
  }

  claim if succeeds { reading_rules.has_costumes(lines, result) }

  var costumes = List<Costume>()
  for line in lines {
    :costume(name, on, off) = line.statement else continue
    names.costumes.define(name, line.number)
    costumes.push(Costume { name, on, off })
  }

  costumes
}

fn read_roles(lines: [Line], edit names: Names) -> List<Role> {
  require names.roles.definitions.is_empty()

  claim if succeeds { result.map(role => role.name) == names.roles.names() }
  claim if succeeds {
    reading_rules.has_roles(lines, names.costumes.names(), result)
  }

  claim if succeeds { reading_rules.has_ranks(lines, result) }

  var roles = List<Role>()
  for line in lines {
    :roles(costume_name, listed) = line.statement else continue
    costume = names.costumes.find(costume_name, line.number)
    for name in listed {
      names.roles.define(name, line.number)
      roles.push(Role { name, costume })
    }
  }

  ranks = read_ranks(lines, names.roles)
  List.filled_by(roles.size, id => Role { ..roles[id], rank: ranks[id] })
}

// Returns the rank of each role.
fn read_ranks(lines: [Line], roles: Register) -> List<Rank> {
  claim if succeeds { are_ranks(lines, roles, result) }

  var ranks = List.filled(roles.definitions.size, Rank.ordinary)
  for at, Line { number, statement } in lines {
    invariant are_ranks(lines[..at], roles, ranks)

    :ranked(rank, listed) = statement else continue
    spec before = ranks
    named = roles.find_all(listed, number)
    for role in named {
      invariant ranks.size == before.size and every id in 0..ranks.size {
        if named.has(id) and not _rest.has(id) {
          ranks[id] == rank and (before[id] == :ordinary or before[id] == rank)
        } else {
          ranks[id] == before[id]
        }
      }

      if ranks[role] != :ordinary and ranks[role] != rank {
        message = "{roles.definitions[role].name} can't be both a lead and optional"
        fail Mistake { line: number, message }
      }

      ranks[role] = rank
    }
  }

  ranks
}

fn read_performers(lines: [Line], edit names: Names) -> List<Performer> {
  require names.performers.definitions.is_empty()

  claim if succeeds {
    result.map(performer => performer.name) == names.performers.names()
  }

  claim if succeeds { reading_rules.has_offers(lines, names.roles.names(), result) }

  var performers = List<Performer>()
  for Line { number, statement } in lines {
    :performer(name, offer) = statement else continue
    names.performers.define(name, number)
    (willing, refused) = match offer {
      :only(listed) => (names.roles.find_all(listed, number), Set<RoleId>())
      :any_except(listed) => {
        everything = Set.of(List.filled_by(names.roles.definitions.size, role => RoleId(role)))
        exceptions = names.roles.find_all(listed, number)
        (everything.difference(exceptions), exceptions)
      }
    }

    performers.push(Performer { name, willing, refused })
  }

  performers
}

fn Register.find_all(self, listed: [Text], line: Size) -> Set<Size> {
  claim if succeeds {
    every id, defined in @names() {
      result.has(id) == any name in listed { reading_rules.same_name(defined, name) }
    }
  }

  var ids = Set<Size>()
  for name in listed { ids.add(@find(name, line)) }
  ids
}

fn read_fixes(lines: [Line], names: Names) -> List<Fix> {
  claim if succeeds {
    reading_rules.has_fixes(lines, names.roles.names(), names.performers.names(), result)
  }

  var fixes = List<Fix>()
  for Line { number, statement } in lines {
    :fix(role, performer) = statement else continue
    fixes.push_unique(Fix {
      role: names.roles.find(role, number),
      performer: names.performers.find(performer, number),
    })
  }

  fixes
}

// One role's entrance or exit, with its time counted from the start of the play.
data Movement { line: Size, role: RoleId, direction: Direction, cue: Cue }

fn read_scenes(lines: [Line], names: Names) -> (List<Scene>, List<Movement>) {
  claim if succeeds { reading_rules.are_scenes(lines, result.0) }
  claim if succeeds {
    every movement in result.1 { is_stated(lines, names, movement) }
  }

  claim if succeeds {
    every at in 0..lines.size { has_cues_of(lines, at, names, result.1) }
  }

  var scenes = List<Scene>(), movements = List<Movement>()
  for at, Line { number, statement } in lines {
    invariant reading_rules.are_scenes(lines[..at], scenes)
    invariant (scenes.last()?.end else 0) == reading_rules.running_time(lines[..at])
    invariant (scenes.last()?.start else 0) == reading_rules.scene_start(lines[..at])
    invariant every movement in movements { is_stated(lines, names, movement) }
    invariant every above in 0..at { has_cues_of(lines, above, names, movements) }

    if statement is :scene(name, length) {
      if length == 0 {
        fail Mistake { line: number, message: "a scene has to take some time" }
      }

      start = scenes.last()?.end else 0
      end = Seconds.of(start + length)
        else fail Mistake { line: number, message: "the play is too long" }
      scenes.push(Scene { name, start, end })
    } else if statement is :cue(time, direction, door, roles) {
      scene = scenes.last()
        else fail Mistake { line: number, message: "a cue has to follow a scene" }
      length = scene.end - scene.start
      if time > length {
        fail Mistake { line: number, message: "{scene.name} is over at {clock(length)}" }
      }

      cue = Cue { time: scene.start + time, door: names.doors.find(door, number) }
      movements.append(roles.map(role => {
        Movement { line: number, role: names.roles.find(role, number), direction, cue }
      }))
    }
  }

  (scenes, movements)
}

// Matches each entrance with the role's next exit, which may be in a later scene.
fn pair_up(movements: [Movement], roles: Register) -> List<Appearance> {
  proved require every later in 0..movements.size {
    every earlier in 0..later { movements[earlier].cue.time <= movements[later].cue.time }
  }

  claim if succeeds {
    rules.is_in_order(result) and reading_rules.are_paired(result)
  }

  claim if succeeds {
    every appearance in result { is_made_of(appearance, movements) }
  }

  claim if succeeds {
    every movement in movements { is_used(movement, result) }
  }

  var on_stage = Map<RoleId, Movement>(), appearances = List<Appearance>()
  for at, movement in movements {
    invariant every id, entered in on_stage {
      entered.role == id
        and id < roles.definitions.size
        and entered.direction is :enter
        and movements.has(entered)
    }

    invariant every id, entered in on_stage {
      every over in appearances { over.role != id or over.exit.time <= entered.cue.time }
    }

    invariant every over in appearances {
      every next in movements[at..] { over.exit.time <= next.cue.time }
    }

    invariant reading_rules.are_paired(appearances)
    invariant every appearance in appearances { is_made_of(appearance, movements) }
    invariant every done in movements[..at] {
      on_stage.get(done.role) == done or is_used(done, appearances)
    }

    Movement { line, role, direction, cue } = movement
    name = roles.definitions[role].name
    match (direction, on_stage.swap_remove(role)) {
      (:enter, none) => on_stage[role] = movement
      (:enter, some(earlier)) => {
        fail Mistake { line, message: "{name} is still on stage, since line {earlier.line}" }
      }
      (:exit, none) => fail Mistake { line, message: "{name} exits without being on stage" }
      (:exit, some(entered)) => {
        if entered.cue.time == cue.time {
          fail Mistake { line, message: "{name} exits at the moment of entering" }
        }

        appearances.push(Appearance { role, entrance: entered.cue, exit: cue })
      }
    }
  }

  seen = Set.of(appearances.map(appearance => appearance.role))
  for role, Definition { name, line } in roles.definitions {
    invariant every id, _ in on_stage { id >= role }

    if on_stage.get(role) is some(entered) {
      fail Mistake { line: entered.line, message: "{name} enters and never exits" }
    }

    if not seen.has(role) {
      fail Mistake { line, message: "{name} never comes on stage" }
    }
  }

  prove every movement in movements { is_used(movement, appearances) }
  appearances.sorted_by(appearance => (appearance.entrance.time, appearance.role))
}

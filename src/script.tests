import random
import ./fixtures { line_breaks }
import ./model { Sketch }

const small = """
  doors: Left, Right
  walk Left, Right: 2:00
  costume Cloak: on 0:30, off 0:10
  roles in Cloak: Ox, Ass
  performer Ann: any except ox
  performer Bob: Ox
  scene Field: 3:00
    2:00 enter Right: Ass
    0:10 enter Left: Ox
    1:00 exit Right: Ox
  scene Stable: 2:00
    0:30 exit Left: ASS
  """

// Returns the complaint about the small play with these lines added, from line 13 on.
fn complaint(more: Str) -> Text {
  _ = read("{small}\n{more}") catch e { return "{e.line}: {e.message}" }
  "accepted"
}

test "cues may be out of order, and a role may stay on into the next scene" {
  expect read(small).appearances == [
    Appearance { role: 0, entrance: Cue { time: 10, door: 0 }, exit: Cue { time: 60, door: 1 } },
    Appearance { role: 1, entrance: Cue { time: 120, door: 1 }, exit: Cue { time: 210, door: 0 } },
  ]
}

test "walks go both ways, and offers become sets of roles" {
  play = read(small)
  expect play.doors.map(door => door.walk_to) == [[0, 120], [120, 0]]
  expect play.costumes == [Costume { name: "Cloak", on: 30, off: 10 }]
  expect play.performers.map(performer => performer.willing.keys()) == [[1], [0]]
  expect play.performers.map(performer => performer.refused.keys()) == [[0], []]
  expect play.scenes.map(scene => (scene.start, scene.end)) == [(0, 180), (180, 300)]
}

test "a name has to be defined once" {
  expect complaint("performer ann: any") == "13: the performer ann is already listed on line 5"
  expect complaint("performer Cy: Camel") == "13: no role is called Camel"
  expect complaint("fix Ox: Cy") == "13: no performer is called Cy"
  expect complaint("roles in Hat: Page") == "13: no costume is called Hat"
  expect complaint("1:00 enter Roof: Ox") == "13: no door is called Roof"
  expect complaint("title: A\ntitle: B") == "14: there's already a title"
}

test "a role is ordinary unless it's ranked, which may be done again" {
  expect read(small).roles.map(role => role.rank) == [:ordinary, :ordinary]
  expect read("leads: ass, Ass\n{small}\noptional: Ox\nleads: Ass").roles.map(role => role.rank)
    == [:optional, :lead]
}

test "a rank needs a known role, and a role has one rank" {
  expect complaint("{each("leads", "optional")}: Ox, Camel") == "13: no role is called Camel"
  expect complaint("leads: Ox\noptional: Ass\nleads: Ox, ass\noptional: Ox")
    == "15: Ass can't be both a lead and optional"
}

test "every pair of doors needs one walking time" {
  expect complaint("doors: Porch\nwalk Porch, Left: 1:00")
    == "13: the time between two doors is missing: add `walk Right, Porch: 1:00`"
  expect complaint("walk Right, Left: 1:00") == "13: this walk already has a time"
  expect complaint("walk Left, Left: 1:00") == "13: a walk needs two different doors"
}

test "entrances and exits have to pair up" {
  expect complaint("0:10 enter Left: Ass") == "13: Ass is still on stage, since line 8"
  expect complaint("1:00 exit Left: Ox") == "13: Ox exits without being on stage"
  expect complaint("1:00 enter Left: Ox") == "13: Ox enters and never exits"
  expect complaint("1:00 enter Left: Ox\n1:00 exit Left: Ox")
    == "14: Ox exits at the moment of entering"
  expect complaint("roles in Cloak: Camel") == "13: Camel never comes on stage"
  expect complaint("0:30 enter Left: Ass\n2:00 exit Left: Ass") == "accepted"
}

test "a cue has to fall inside a scene" {
  expect complaint("2:01 enter Left: Ox") == "13: Stable is over at 2:00"
  expect complaint("scene Blink: 0:00") == "13: a scene has to take some time"
  expect complaint("scene Eternity: 16666666:00") == "13: the play is too long"
  expect read("0:00 enter Left: Ox") fails Mistake { message: "a cue has to follow a scene", .. }
  expect read("") fails Mistake { message: "the play has no scenes", .. }
}

test "a generated play is read just as it was written" (seed: u32) {
  sketch = Sketch.new(seed).ranked().slowed(each(1, 37, 1801))
  play = read(sketch.text())
  expect play.appearances == sketch.stints.sorted_by(stint => (stint.on, stint.role)).map(stint => {
    Appearance {
      role: stint.role,
      entrance: Cue { time: stint.on, door: stint.in_door },
      exit: Cue { time: stint.off, door: stint.out_door },
    }
  })

  expect play.scenes == List.filled_by(sketch.scene_ends.size, at => {
    Scene { name: "s{at}", start: sketch.scene_start(at), end: sketch.scene_ends[at] }
  })

  [a, b, c] = sketch.walks else panic("three doors have three walks")
  expect play.doors.map(door => door.walk_to) == [[0, a, b], [a, 0, c], [b, c, 0]]
  expect play.costumes.map(costume => costume.on) == sketch.on
  expect play.costumes.map(costume => costume.off) == sketch.off
  expect play.roles.map(role => role.costume) == sketch.costume_of
  expect play.roles.map(role => Int(role.rank))
    == List.filled_by(play.roles.size, role => sketch.rank(role))
  expect sketch.willing == play.performers.map(performer => {
    List.filled_by(play.roles.size, role => performer.willing.has(role))
  })

  // A fixed assignment that's repeated counts where it's first listed.
  expect play.fixes.map(fix => (fix.role, fix.performer)) == Set.of(sketch.fixes).keys()
}

test "comments and the kind of line break change nothing, and each line is counted" (seed: u32) {
  plain = "title: Noel\n{Sketch.new(seed).with_crossing().text()}"
  var rng = random.new(seed), lines = List<Text>(), text = ""
  for line in plain.lines() {
    if rng.chance(0.3) { lines.push("# a note") }
    lines.push(line)
  }

  for line in lines { text.add("{line}{line_breaks[rng.below(line_breaks.size)]}") }
  expect read(text) == read(plain)
  line = statements.read("{text}title: End").last()?.number
  expect line == lines.size + 1
}

// Returns the lines of a generated play that has colons in its title and scenes. All but the scenes
// and cues are shuffled in among them, so a name is often used above the line that declares it.
fn shuffled_lines(seed: u32) -> List<Text> {
  text =
    "title: Noel: a pageant\n{Sketch.new(seed).ranked().text()}".replace("scene ", "scene Act 1: ")
  var rng = random.new(seed), lines = List<Text>(), others = List<Text>()
  for line in text.lines() {
    if line.starts_with("scene") or line[0].is_digit() {
      lines.push(line)
    } else {
      others.push(line)
    }
  }

  for line in others { lines.insert(rng.below(lines.size + 1), line) }
  lines
}

// Each is a name that every generated play has, and how the line that declares it begins.
const declared: List<(Text, Text)> = [
  ("d0", "doors"),
  ("d2", "doors"),
  ("c0", "costume"),
  ("r0", "roles"),
  ("p0", "performer"),
]

test "a name with a colon is refused where it's declared, wherever it's used" (seed: u32) {
  lines = shuffled_lines(seed)
  expect read(lines.join("\n")).title == "Noel: a pageant"
  for (name, keyword) in declared {
    at = lines.find_where(line => line.starts_with(keyword) and line.contains(name))
      else panic("it's declared")
    for form in [
      "Year 3: _", "_:x", ":_", "_:", "John 3:16 _", "_ 1:00", "_: on stage", "_: any", "a: b: _",
    ] {
      text = lines.join("\n").replace(name, form.replace("_", name))
      expect mistake_in(text) is some(mistake)
        and mistake.line == at + 1
        and mistake.message.contains("colon")
    }
  }
}

fn mistake_in(text: Str) -> Mistake? {
  _ = read(text) catch e { return e }
  none
}

test "a colon that's left in a name where it's used is pointed out too" {
  line = each(
    "walk Stage: Left, Right: 1:00",
    "walk Left, Stage: Right: 1:00",
    "roles in Act 1: Cloak: Page",
    "performer Cy: Angel: Gabriel",
    "leads: Angel: Gabriel",
    "optional:Ox, Angel: Gabriel",
    "fix Angel: Gabriel: Ann",
    "fix Ox: Year 3: Ann",
    "1:00 enter Stage: Left: Ox",
    "1:00 enter Left: Angel: Gabriel",
  )
  expect complaint(line) == "13: the name of a door, costume, role or performer can't have a colon"
}

import ./play { Costume, Cue, Door, DoorId, Role }

const left = 0
const right = 1
const angel = 0
const shepherd = 1
const drover = 2

// The shepherd and the drover wear the same cloak.
fn chapel() -> Play {
  Play {
    title: "",
    doors: [Door { name: "Left", walk_to: [0, 120] }, Door { name: "Right", walk_to: [120, 0] }],
    costumes: [
      Costume { name: "Wings", on: 90, off: 40 },
      Costume { name: "Cloak", on: 20, off: 10 },
    ],
    roles: [
      Role { name: "Angel", costume: 0 },
      Role { name: "Shepherd", costume: 1 },
      Role { name: "Drover", costume: 1 },
    ],
    performers: [],
    scenes: [],
    appearances: [],
    fixes: [],
  }
}

fn on_stage(role: RoleId, entrance: (Seconds, DoorId), exit: (Seconds, DoorId)) -> Appearance {
  Appearance {
    role,
    entrance: Cue { time: entrance.0, door: entrance.1 },
    exit: Cue { time: exit.0, door: exit.1 },
  }
}

test "a change is undressing, walking and dressing, one after another" {
  track = [on_stage(angel, (0, right), (60, left)), on_stage(shepherd, (250, right), (300, right))]
  [change] = along(chapel(), track) else panic("there's one change")
  expect (change.undress, change.walk, change.dress, change.spare()) == (40, 120, 20, 10)
}

test "exactly enough time will do, and a second less won't" {
  first = on_stage(angel, (0, left), (60, left))
  expect first_clash(chapel(), [first, on_stage(shepherd, (240, right), (300, left))]) is none
  expect first_clash(chapel(), [first, on_stage(shepherd, (239, right), (300, left))]) is not none
}

test "the same costume and door take no time, but can't overlap" {
  first = on_stage(drover, (0, left), (60, left))
  expect first_clash(chapel(), [first, on_stage(shepherd, (60, left), (90, left))]) is none
  expect first_clash(chapel(), [first, on_stage(shepherd, (59, left), (90, left))]) is not none
}

test "a role that comes back by another door has to walk, unless it crosses as someone else" {
  leaves = on_stage(shepherd, (0, left), (60, left))
  crosses = on_stage(drover, (65, left), (80, right))
  returns = on_stage(shepherd, (90, right), (120, right))
  expect first_clash(chapel(), [leaves, returns])?.spare() == -90
  expect first_clash(chapel(), [leaves, crosses, returns]) is none
}

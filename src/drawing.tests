// Checks where things are drawn, on generated plays. It reads the SVG as a person would: the scenes
// give the time axis, a shape belongs to the lane that it lies in, and the rails are the doors.
import random
import ./casting
import ./fixtures { drawn }
import ./lettering { Style }
import ./model { Sketch, Stint, Switch, clock }
import ./script
import ./shapes { Shape, problem_rows, problems_start, shapes_in }
import ./wording

data Lane { top: Int, bottom: Int, shapes: List<Shape> }

fn Lane.with_attribute(self, name: Str, value: Str) -> List<Shape> {
  @shapes.filter(shape => shape.get(name) == value)
}

// Returns the height of the rail that has this door's name beside it.
fn Lane.rail(self, door: Size) -> Int {
  label = @shapes.first_where(shape => shape.text == "d{door}") else panic("each door is named")
  rails = @with_attribute("stroke-dasharray", "2 3").map(rail => rail.y())
  rails.min_by(y => (y - label.y()).abs()) else panic("a lane has rails")
}

data Picture {
  sketch: Sketch,
  casting: List<Size?>,
  width: Int,
  scenes: List<Shape>,
  lanes: List<Lane>,
}

// `renamed` has pairs of a name in the sketch and the name to use for it.
fn Picture.of(take sketch: Sketch, tightest: Size, renamed: [(Text, Text)] = []) -> Picture {
  var text = sketch.text()
  for (name, longer) in renamed { text = text.replace(name, longer) }
  plan = casting.cast(script.read(text))
  shapes = shapes_in(drawn(plan, tightest))
  scenes = shapes.filter(shape => shape.tag == "rect" and shape.text.starts_with("s"))
  dividers = shapes.filter(shape => shape.get("stroke") == "#d9d0bf").map(line => line.y())
  edges = dividers + [scenes[0].y() + scenes[0].int("height")]
  lanes = List.filled_by(dividers.size, at => {
    inside = shapes.filter(shape => edges[at] <= shape.y() < edges[at + 1])
    Lane { top: edges[at], bottom: edges[at + 1], shapes: inside }
  })

  Picture { sketch, casting: plan.casting, width: shapes[0].int("width"), scenes, lanes }
}

fn Picture.x(self, time: Int) -> Int {
  left = @scenes[0].span().0
  right = @scenes[@scenes.size - 1].span().1
  left + time * (right - left) / @sketch.duration()
}

// These paces give the narrowest chart, a wider one, and the widest. Half of the plays have ranks.
fn paced(seed: u32) -> Sketch {
  sketch = Sketch.new(seed).with_crossing().slowed(each(1, 60, 301))
  if seed % 2 == 0 { sketch } else { sketch.ranked() }
}

fn Sketch.heading_for(self, missing: Size) -> Text {
  if @optional.has(missing) { "Cut" } else { "Uncast" }
}

test "each scene, and each appearance in its own lane, is drawn at its times and doors" (
  seed: u32,
) {
  picture = Picture.of(paced(seed), 5)
  sketch = picture.sketch
  expect picture.scenes.map(scene => (scene.text, scene.span()))
    == List.filled_by(sketch.scene_ends.size, at => {
      ("s{at}", (picture.x(sketch.scene_start(at)), picture.x(sketch.scene_ends[at])))
    })

  var expected = List<(Text, Text, List<Stint>)>()
  for performer in 0..sketch.willing.size {
    expected.push(("p{performer}", "role", sketch.track(picture.casting, performer)))
  }

  for role in sketch.left_out(picture.casting) {
    expected.push(
      (sketch.heading_for(role), "uncast", sketch.stints.filter(stint => stint.role == role))
    )
  }

  expect picture.lanes.size == expected.size
  for at, (heading, group, track) in expected {
    lane = picture.lanes[at]
    expect lane.with_attribute("font-size", "15").map(shape => shape.text) == [heading]
    expect lane.rail(0) < lane.rail(1) < lane.rail(2)
    boxes = lane.with_attribute("rx", "5")
    expect boxes.map(box => box.span())
      == track.map(stint => (picture.x(stint.on), picture.x(stint.off)))
    for box in boxes {
      expect box.group == group
      expect box.y() < lane.rail(0) and lane.rail(2) < box.y() + box.int("height") < lane.bottom
    }

    expect lane.with_attribute("r", "3").map(dot => (dot.int("cx"), dot.y()))
      == track.flat_map(stint => {
        dots: List<(Int, Int)> = [
          (picture.x(stint.on), lane.rail(stint.in_door)),
          (picture.x(stint.off), lane.rail(stint.out_door)),
        ]
        dots
      })
  }
}

// Gives each of p0, p1, ... or d0, d1, ... a name of any length, which only its end tells apart.
fn longer_names(letter: Str, count: Size, edit rng: random.Rng) -> List<(Text, Text)> {
  List.filled_by(count, at => ("{letter}{at}", "{"Wide ".repeat(rng.below(8))}{letter}{at}"))
}

test "a lane names its performer and its doors in full, clear of each other" (seed: u32) {
  sketch = paced(seed)
  var rng = random.new(seed)
  performers = longer_names("p", sketch.willing.size, edit rng)
  doors = longer_names("d", 3, edit rng)
  picture = Picture.of(sketch, 5, performers + doors)
  expect picture.x(sketch.duration()) < picture.width
  headings = performers.map(performer => performer.1)
    + sketch.left_out(picture.casting).map(role => sketch.heading_for(role))
  for at, lane in picture.lanes {
    [heading] = lane.with_attribute("font-size", "15") else panic("a lane has one heading")
    expect heading.text == headings[at]
    labels = lane.with_attribute("text-anchor", "end")
    expect labels.map(label => label.text) == doors.map(door => door.1)
    for label in labels {
      heading_end = heading.int("x") + Style.heading.width(heading.text)
      expect heading_end < label.int("x") - Style.faint.width(label.text)
      expect label.int("x") < picture.x(0)
    }
  }
}

// Each is a letter and its true width in Helvetica or Arial, in thousandths of the font's size.
const letters: List<(Text, Int)> = [
  ("i", 222),
  ("o", 556),
  ("O", 778),
  ("Ж", 923),
  ("W", 944),
  ("@", 1015),
]

// Gives each of r0, r1, ... a name of any number of words, or of one word of any length.
fn role_names(count: Size, edit rng: random.Rng) -> List<(Text, Text)> {
  longer_names("r", count, edit rng).map(((name, longer)) => {
    word = letters[rng.below(letters.size)].0.repeat(rng.between(60, 200))
    shorter = "o".repeat(rng.below(60))
    (name, rng.choice([longer, longer, longer, "{word}{name}", "{shorter}{name}"]) else longer)
  })
}

// The chart's own estimate is a little low for some letters, which adds up in a long word.
fn Shape.right(self, style: Style) -> Int {
  truly = letters.sum(((letter, width)) => @text.count(letter) * width) * style.size / 1000
  @int("x") + max(style.width(@text), truly)
}

table mark(is_lead: Bool, is_fixed: Bool) -> Str {
  false | false => ""
  false | true  => " (fixed)"
  true  | false => " (lead)"
  true  | true  => " (lead, fixed)"
}

fn expect_lists(picture: Picture, names: [Text]) {
  Picture { sketch, casting: chosen, .. } = picture
  var lists = List.filled_by(sketch.willing.size, performer => {
    roles = Set.of(sketch.track(chosen, performer).map(stint => stint.role)).keys().map(role => {
      "{names[role]}{mark(sketch.leads.has(role), sketch.fixes.has((role, performer)))}"
    })

    if roles.is_empty() { "no role" } else { roles.join(", ") }
  })

  for role in sketch.left_out(chosen) {
    lists.push("{names[role]}{mark(sketch.leads.has(role), false)}")
  }

  expect picture.lanes.size == lists.size
  for at, lane in picture.lanes {
    [heading] = lane.with_attribute("font-size", "15") else panic("a lane has one heading")
    rows = lane.with_attribute("font-size", "10").filter(row => row.get("x") == heading.get("x"))
    expect rows.map(row => row.text).join(" ") == lists[at]
    doors = lane.with_attribute("text-anchor", "end")
    var above = heading.y()
    for row in rows {
      expect above + 12 <= row.y() <= lane.bottom - 4
      for door in doors {
        expect row.right(:faint) < door.int("x") - Style.faint.width(door.text)
      }

      for box in lane.shapes.filter(shape => shape.tag == "rect" and shape.y() > lane.top) {
        is_level = box.y() < row.y() + 3 and row.y() - 10 < box.y() + box.int("height")
        expect not is_level or row.right(:faint) < box.int("x")
      }

      above = row.y()
    }

    for door in doors { expect door.int("x") < picture.x(0) }
    for shade in lane.shapes.filter(shape => shape.tag == "rect" and shape.y() == lane.top) {
      expect shade.int("height") == lane.bottom - lane.top
    }
  }
}

test "a lane lists all of its roles in full, clear of all else" (seed: u32) {
  sketch = paced(seed)
  var rng = random.new(seed)
  roles = role_names(sketch.costume_of.size, edit rng)
  others = longer_names("p", sketch.willing.size, edit rng) + longer_names("d", 3, edit rng)
  expect_lists(Picture.of(sketch, 99, roles + each(others, [])), roles.map(role => role.1))
}

// One performer plays a role for a second at each of these times, and has a second's walk after it.
fn walk_ons(entrances: [Size], end: Size) -> Sketch {
  count = entrances.size
  Sketch {
    ..Sketch.new(0),
    walks: [1, 1, 1],
    costume_of: List.filled(count, 0),
    willing: [List.filled(count, true)],
    stints: List.filled_by(count, role => {
      Stint { role, on: entrances[role], off: entrances[role] + 1, in_door: 0, out_door: 1 }
    }),
    fixes: [],
    scene_ends: [end],
  }
}

test "a lane lists any number of roles" (count: u8) {
  // They come on in the opposite order to the one that they're listed in. A second performer has
  // none.
  var sketch = walk_ons(List.filled_by(count, role => Size(600 - 2 * role)), end: 800)
  sketch.willing.push(List.filled(count, false))
  expect_lists(Picture.of(sketch, each(5, 99)), List.filled_by(count, role => "r{role}"))
}

test "the problems are printed on the page in the sheet's words, however long the names" (
  seed: u32,
) {
  sketch = paced(seed)
  var rng = random.new(seed), text = sketch.text()
  for (name, longer) in role_names(sketch.costume_of.size, edit rng) {
    text = text.replace(name, longer)
  }

  plan = casting.cast(script.read(text))
  reason_limit: Size? = each(none, 1)
  shapes = shapes_in(drawn(plan, each(0, 5), reason_limit))
  rows = problem_rows(shapes)
  if not plan.is_complete() {
    problems = wording.problems(plan, reason_limit)
      .map(problem => "{problem.headline} {problem.reasons.join(" ")}")
    expect rows.map(row => row.text).join(" ") == problems.join(" ")
  }

  for row in rows {
    expect row.right(if row.get("font-weight") == "bold" { :alarm } else { :body })
      < shapes[0].int("width")
  }
}

test "a limit on reasons changes nothing that's drawn before the problems" (seed: u32) {
  plan = casting.cast(script.read(paced(seed).text()))
  limits: List<Size?> = [none, 0, 1]
  drawings = limits.map(limit => {
    shapes = shapes_in(drawn(plan, 5, limit))

    // The page itself may be smaller.
    page = shapes.find_where(shape => shape.tag == "rect") else panic("there's a background")
    copy shapes[page + 1..problems_start(shapes)]
  })

  expect drawings.all(drawing => drawing == drawings[0])
}

fn Shape.is_red(self) -> Bool {
  [@get("fill"), @get("stroke"), @outline].any(color => color == "#c62f25" or color == "#b3261e")
}

test "an uncast role's lane and entry are red, and a cut one's aren't" (seed: u32) {
  sketch = Sketch.new(seed).with_crossing().ranked()
  picture = Picture.of(sketch, 5)
  shapes = shapes_in(drawn(casting.cast(script.read(sketch.text()))))
  for at, role in sketch.left_out(picture.casting) {
    lane = picture.lanes[sketch.willing.size + at]
    boxes = lane.shapes.filter(shape => shape.tag == "rect" or shape.tag == "circle")
    entry = shapes.last_where(
      shape => shape.text.starts_with("r{role} ") and shape.get("font-weight") == "bold"
    ) else panic("it has an entry")
    if sketch.optional.has(role) {
      expect entry.text == "r{role} is cut" and not entry.is_red()
      expect not lane.shapes.any(shape => shape.is_red())
    } else {
      expect entry.is_red() and boxes.all(shape => shape.is_red())
    }
  }
}

// The legs of a curve are told apart by the width of their lines.
const hop = "3"
const walk = "2.5"
const wait = "1.25"

test "each curve undresses, walks, dresses and waits, from the exit to the next entrance" (
  seed: u32,
) {
  picture = Picture.of(paced(seed), 5)
  for performer, lane in picture.lanes {
    var legs = List<(((Int, Int), (Int, Int)), Text)>(), hop_colors = List<Text>()
    segments = lane.with_attribute("rx", "5")
    for at, switch in picture.sketch.switches(picture.casting, performer) {
      Switch { from, to, undress, walk: walking, dress, .. } = switch
      leaving = lane.rail(from.out_door)
      arriving = lane.rail(to.in_door)
      start = (picture.x(from.off), leaving)
      undressed = (picture.x(from.off + undress), leaving)
      arrived = (picture.x(from.off + undress + walking), arriving)
      dressed = (picture.x(from.off + undress + walking + dress), arriving)
      end = (picture.x(to.on), arriving)
      legs.push(((start, undressed), hop))
      legs.push(((undressed, arrived), walk))
      legs.push(((arrived, dressed), hop))
      legs.push(((dressed, end), wait))
      if undress > 0 { hop_colors.push(segments[at].outline) }
      if dress > 0 { hop_colors.push(segments[at + 1].outline) }
    }

    paths = lane.shapes.filter(shape => shape.group == "change" and shape.tag == "path")
    expect paths.map(leg => (leg.ends(), leg.get("stroke-width"))).sorted()
      == legs.filter((((from, to), _)) => from != to).sorted()
    expect lane.with_attribute("stroke-width", hop).map(leg => leg.get("stroke")) == hop_colors
  }
}

fn expect_callouts(picture: Picture, tightest: Size) {
  called_out = picture.sketch.tightest(picture.casting).first_items(tightest)
  for performer, lane in picture.lanes {
    var shading = List<((Int, Int), Text)>(), labels = List<(Int, Text, Text)>()
    for at, switch in called_out {
      if switch.performer != performer { continue }
      left = picture.x(switch.from.off)
      right = picture.x(switch.to.on)
      color = if switch.spare < 60 { "#c62f25" } else { "#9a6a08" }
      shading.push(((left - 4, right + 4), color))
      labels.push(((left + right) / 2, "#{at + 1} · {clock(switch.spare)} spare", color))
    }

    expect lane.with_attribute("rx", "7").map(shade => (shade.span(), shade.get("fill"))) == shading

    // Follow each line from the middle of a change down to its badge.
    badges = lane.with_attribute("rx", "8")
    texts = lane.with_attribute("font-size", "11")
    pointers =
      lane.shapes.filter(shape => shape.tag == "path" and shape.get("stroke-width") == "1.5")
    expect pointers.size == badges.size == texts.size
    expect labels.sorted()
      == pointers
        .map(pointer => {
          ((from, _), (to, _)) = pointer.ends()
          badge = badges.first_where(badge => badge.span().0 < to < badge.span().1)
            else panic("it ends at a badge")
          text = texts.first_where(text => text.int("x") == to) else panic("a badge has its text")
          (from, text.text, badge.get("fill"))
        })
        .sorted()

    edges = [0] + badges.flat_map(badge => [badge.span().0, badge.span().1]) + [picture.width]
    expect edges.is_sorted()
  }
}

test "the tightest changes are shaded and labeled where they happen" (seed: u32) {
  tightest = each(1, 99)
  expect_callouts(Picture.of(paced(seed), tightest), tightest)
}

test "a lane with more callouts than it has room for labels the tightest" {
  // One performer has 19 changes, each with a second more to spare than the last.
  entrances = List.filled_by(20, role => Size(3 * role + role * (role - 1) / 2))
  picture = Picture.of(walk_ons(entrances, end: 240), 19)
  lane = picture.lanes[0]
  expect lane.with_attribute("rx", "7").size == 19
  expect lane.with_attribute("rx", "8")
    .all(badge => badge.span().0 >= 0 and badge.span().1 <= picture.width)
  expect lane.with_attribute("font-size", "11").map(text => text.text)
    == List.filled_by(12, at => "#{at + 1} · {clock(at + 1)} spare")
}

test "a full row of badges doesn't cover the end of the list of roles" {
  lane = Picture.of(walk_ons(List.filled_by(24, role => Size(2 * role)), end: 48), 99).lanes[0]
  row = lane.shapes.first_where(shape => shape.text.ends_with("r22, r23")) else panic("it's listed")
  badges = lane.with_attribute("rx", "8")
  expect badges.size >= 10 and badges.all(badge => badge.span().0 > row.right(:faint))
}

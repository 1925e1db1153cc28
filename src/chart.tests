import ./casting
import ./fixtures { drawn, ox_and_lamb, stage, staged, trio }
import ./model { Sketch }
import ./script
import ./shapes { printed }
import ./sheet

const pair = "{trio}\nperformer Ann: Angel, Shepherd\nperformer Bob: Ox"

fn chart_of(lines: Str) -> Text { drawn(casting.cast(staged(lines))) }

// The play takes 20:00 over 1,100 pixels, from x = 250. Lanes are 84 high, from y = 144.
test "a segment is drawn at its time, in its performer's lane" {
  svg = chart_of(pair)
  expect svg.contains(`<rect x="470" y="162" width="55" height="42"`)
  expect svg.contains(`<rect x="250" y="246" width="82" height="42"`)
}

test "a change undresses at the door it left by, walks, dresses and waits" {
  svg = chart_of(pair)
  expect svg.count("class='change'") == 1
  expect svg.contains("M305 172C305 159 332 159 332 172")
  expect svg.contains("M332 172C387 172 387 193 442 193")
  expect svg.contains("M442 193C442 183 460 183 460 193")
  expect svg.contains("M460 193H470")
}

test "callouts, conflicts and uncast roles are spelled out" {
  svg = chart_of("{trio}\nperformer Ann: any\nfix Angel: Ann\nfix Ox: Ann")
  expect svg.contains(">Angel (fixed), Shepherd<")
  expect svg.contains(">Ann: Angel → Shepherd in Night<")
  expect svg.contains(">3:00 off stage: undress 0:30, walk Left to Right 2:00, dress 0:20<")
  expect svg.contains("be fixed as Ox<") and svg.contains(">Ox is uncast<")
}

test "a walk-on at the very end keeps its whole name" {
  walk_on = "roles in Cloak: Latecomer\n19:55 enter Left: Latecomer\n20:00 exit Left: Latecomer"
  expect chart_of("{walk_on}\nperformer Ann: any").count(">Latecomer</text>") == 2
}

test "doors and performers whose names begin alike can be told apart" {
  people = pair.replace("Ann", "Sunday school child 1").replace("Bob", "Sunday school child 2")
  text = "{stage}\n{people}".replace("Left", "Downstage Left").replace("Right", "Downstage Right")
  svg = drawn(casting.cast(script.read(text)))
  expect svg.count(">Downstage Left</text>") == 2 and svg.count(">Downstage Right</text>") == 2
  expect svg.contains(">Sunday school child 1<") and svg.contains(">Sunday school child 2<")
}

test "a run of walk-ons is listed in full under its performer's name" {
  play = """
    title: Walk-ons
    doors: Left
    costume Smock: on 0:10
    roles in Smock: Villager with a Lantern, Villager with a Basket, Villager with a Goose, Villager with a Drum, Villager with a Loaf, Narrator
    performer Ann: any except Narrator
    performer Bob: Narrator
    scene The Procession: 40:00
    0:00 enter Left: Narrator
    5:00 enter Left: Villager with a Lantern
    5:30 exit Left: Villager with a Lantern
    6:00 enter Left: Villager with a Basket
    6:30 exit Left: Villager with a Basket
    7:00 enter Left: Villager with a Goose
    7:30 exit Left: Villager with a Goose
    8:00 enter Left: Villager with a Drum
    8:30 exit Left: Villager with a Drum
    9:00 enter Left: Villager with a Loaf
    9:30 exit Left: Villager with a Loaf
    40:00 exit Left: Narrator
    """
  villagers = ["Lantern", "Basket", "Goose", "Drum", "Loaf"].map(prop => "Villager with a {prop}")
  expect printed(drawn(casting.cast(script.read(play))))
    .contains(" Ann {villagers.join(", ")} Left ")
}

test "a name that's one long word is printed in full, in its lane and in the reasons" {
  ox = "O{"x".repeat(200)}"
  words = printed(chart_of("{trio}\nperformer Ann: any\nfix Angel: Ann".replace("Ox", ox)))
  expect words.contains(" Uncast {ox} Left ")
  expect words.contains(" {ox} is uncast Ann: Angel and {ox} are on stage together in Night. ")
}

test "only the chart marks which way an arrow runs, and only beside right-to-left names" {
  mark = "\u{200e}"
  hebrew = casting.cast(staged(pair.replace("Angel", "מרדכי").replace("Shepherd", "המן")))
  expect drawn(hebrew).contains("מרדכי {mark}→{mark} המן")
  expect sheet.write(hebrew, 5, wording.problems(hebrew))
    .contains(" for Ann: מרדכי → המן in Night\n")
  expect not chart_of(pair.replace("Angel", "Ангел")).contains(mark)
}

test "names are escaped" {
  svg = chart_of("title: <Tom> & Co\n{pair.replace("Ox", "</title><b>")}")
  expect svg.contains("&lt;Tom&gt; &amp; Co") and not svg.contains("<b>")
}

test "each appearance is drawn once, as cast or uncast" (seed: u32) {
  plan = casting.cast(script.read(Sketch.new(seed).text()))
  svg = drawn(plan)
  expect svg.count(`class="role"`) + svg.count(`class="uncast"`) == plan.play.appearances.size
  expect svg.count(`class="role"`)
    == plan.play.appearances.count(appearance => plan.casting[appearance.role] is not none)
}

test "the chart spells out every problem and callout, and marks just the fixed roles" (seed: u32) {
  sketch = Sketch.new(seed).with_crossing()
  plan = casting.cast(script.read(sketch.text()))
  words = printed(drawn(plan, 3))
  for problem in wording.problems(plan) {
    expect words.contains(" {problem.headline} {problem.reasons.join(" ")} ")
  }

  for at, tight in plan.tightest(3) {
    badge = "#{at + 1} · {clock(tight.change.spare())} spare"
    expect words.contains(" {badge} {wording.whose_change(plan.play, tight)} ")
  }

  for role, chosen in plan.casting {
    expect words.contains(" r{role} (fixed)")
      == (chosen is some(performer) and sketch.fixes.has((role, performer)))
  }

  expect words.contains("Every role is cast") == wording.problems(plan).is_empty()
}

test "a damaged play is refused or drawn, and never crashes" (position: u16, new_byte: u8?) {
  var bytes = copy "title: Noel\n{stage}\n{pair}\nperformer Cy: any except Ox\nfix Ox: Bob".bytes
  at = Int(position) % bytes.size
  if new_byte is some(byte) { bytes[at] = byte } else { bytes.truncate(at) }
  play = script.read(bytes.utf8_lossy()) catch _ { return }
  expect drawn(casting.cast(play)).ends_with("</svg>\n")
}

test "cut roles have their own lanes, and the chart doesn't say that every role is cast" {
  words = printed(drawn(casting.cast(script.read(ox_and_lamb))))
  expect words.contains(" 2 of 4 roles cast among 2 performers ")
  expect words.contains(" Cut Ox Left ") and words.contains(" Cut Lamb Left ")
  expect words.contains(
    " To sort out Ox is cut Dev: Ox → Maid in Stable needs 0:35 and has 0:30. Lamb is cut "
  )
  expect not words.contains("Every role is cast") and not words.contains("Uncast")
}

test "leads are marked in their lanes, and counted in the summary" {
  words =
    printed(chart_of("{trio}\nperformer Ann: any\nfix Angel: Ann\nleads: Angel, Ox, Shepherd"))
  expect words.contains(" 2 of 3 roles cast among 1 performer, including 2 of 3 leads ")
  expect words.contains(" Ann Angel (lead, fixed), Shepherd (lead) Left ")
  expect words.contains(" Uncast Ox (lead) Left ")
}

import ./casting
import ./model { Sketch, Stint, Switch, gaps }
import ./script

fn Sketch.stint_line(self, stint: Stint) -> Text {
  times = "{clock(stint.on).pad_start(6)} {clock(stint.off).pad_start(6)}"
  "{times}  r{stint.role} in s{@scene_at(stint.on)}, d{stint.in_door} to d{stint.out_door}"
}

fn Sketch.running_order(self, chosen: [Size?], performer: Size) -> Text {
  first = @track(chosen, performer).first() else return "p{performer}\n  no role"
  var lines: List<Text> = ["p{performer}", @stint_line(first)]
  for Switch { from, to, undress, walk, dress, spare, .. } in @switches(chosen, performer) {
    var steps = List<Text>()
    if undress > 0 { steps.push("undress {clock(undress)}") }
    if walk > 0 {
      steps.push("walk d{from.out_door} to d{to.in_door} {clock(walk)}")
    }

    if dress > 0 { steps.push("dress {clock(dress)}") }
    if not steps.is_empty() {
      lines.push("{" ".repeat(17)}({steps.join(", ")}; {clock(spare)} to spare)")
    }

    lines.push(@stint_line(to))
  }

  lines.join("\n")
}

fn Sketch.place(self, switch: Switch) -> Text {
  Switch { from, to, .. } = switch
  roles = if from.role == to.role { "r{to.role}'s return" } else { "r{from.role} → r{to.role}" }
  "{roles} in s{@scene_at(to.on)}"
}

fn Sketch.why_uncast(self, chosen: [Size?], role: Size) -> Text {
  var lines: List<Text> = ["r{role} is uncast"], tried = copy chosen
  for performer, offers in @willing {
    if not offers[role] { continue }
    tried[role] = performer
    late = @switches(tried, performer).first_where(switch => switch.spare < 0)
      else panic("nobody can fit it in")
    Switch { from, to, undress, walk, dress, .. } = late
    reason = if to.on < from.off {
      "r{from.role} and r{to.role} are on stage together in s{@scene_at(to.on)}"
    } else {
      "{@place(late)} needs {clock(undress + walk + dress)} and has {clock(to.on - from.off)}"
    }

    lines.push("  p{performer}: {reason}.")
  }

  if lines.size == 1 { lines.push("  Nobody is willing to play it.") }
  lines.join("\n")
}

test "the sheet says what the model does" (seed: u32) {
  sketch = Sketch.new(seed).with_crossing().slowed(each(1, 37))
  plan = casting.cast(script.read(sketch.text()))
  chosen = plan.casting
  roles = chosen.size.with_noun("role", "roles")
  performers = sketch.willing.size.with_noun("performer", "performers")
  var expected: List<Text> = [
    "Doubling chart\n{chosen.size - gaps(chosen)} of {roles} cast among {performers}",
  ]
  for performer in 0..sketch.willing.size { expected.push(sketch.running_order(chosen, performer)) }
  tightest = sketch.tightest(chosen).first_items(3).map(switch => {
    "\n  {clock(switch.spare)} to spare for p{switch.performer}: {sketch.place(switch)}"
  })

  if not tightest.is_empty() { expected.push("Tightest changes{tightest.join("")}") }
  for (role, performer) in Set.of(sketch.fixes) {
    if chosen[role] != performer {
      expected.push("Conflict: p{performer} can't be fixed as r{role}")
    }
  }

  for role, performer in chosen {
    if performer is none { expected.push(sketch.why_uncast(chosen, role)) }
  }

  // casting.tests has the wording of each kind of conflict.
  sections = write(plan, 3).trim_end().split_text("\n\n").map(section => {
    copy if section.starts_with("Conflict") { section.cut('\n').0 } else { section }
  })

  expect sections == expected
}

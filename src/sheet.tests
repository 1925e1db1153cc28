import random
import ./casting
import ./model { Sketch, Stint, Switch, gaps }
import ./script

fn Sketch.stint_line(self, stint: Stint) -> Text {
  times = "{clock(stint.on).pad_start(6)} {clock(stint.off).pad_start(6)}"
  "{times}  r{stint.role} in s{@scene_at(stint.on)}, d{stint.in_door} to d{stint.out_door}"
}

fn Sketch.running_order(self, chosen: [Size?], performer: Size) -> Text {
  first = @track(chosen, performer).first() else return "p{performer}\n  no role"
  var lines: List<Text> = ["p{performer}", @stint_line(first)]
  for Switch { from, to, undress, walk, dress, spare, .. } in @switches(chosen, performer) {
    var steps = List<Text>()
    if undress > 0 { steps.push("undress {clock(undress)}") }
    if walk > 0 {
      steps.push("walk d{from.out_door} to d{to.in_door} {clock(walk)}")
    }

    if dress > 0 { steps.push("dress {clock(dress)}") }
    if not steps.is_empty() {
      lines.push("{" ".repeat(17)}({steps.join(", ")}; {clock(spare)} to spare)")
    }

    lines.push(@stint_line(to))
  }

  lines.join("\n")
}

fn Sketch.place(self, switch: Switch) -> Text {
  Switch { from, to, .. } = switch
  roles = if from.role == to.role { "r{to.role}'s return" } else { "r{from.role} → r{to.role}" }
  "{roles} in s{@scene_at(to.on)}"
}

// Watches the stage a second at a time, for the role and another of the performer's at once.
fn Sketch.first_overlap(self, tried: [Size?], performer: Size, role: Size) -> Text? {
  for second in 0..@duration() {
    on_stage = @track(tried, performer).filter(stint => stint.on <= second < stint.off)
    if on_stage.size > 1 and on_stage.any(stint => stint.role == role) {
      roles = on_stage.map(stint => "r{stint.role}").join(" and ")
      return "{roles} are on stage together in s{@scene_at(second)}."
    }
  }

  none
}

// Returns what keeps a performer from taking a role on top of those that they have. A conflict
// leaves out the changes between other roles.
fn Sketch.in_the_way(
  self,
  chosen: [Size?],
  performer: Size,
  role: Size,
  is_conflict: Bool,
) -> List<Text> {
  var tried = copy chosen
  tried[role] = performer
  if @first_overlap(tried, performer, role) is some(overlap) { return [overlap] }
  var lines = List<Text>()
  for switch in @switches(tried, performer) {
    Switch { from, to, undress, walk, dress, spare, .. } = switch
    if spare < 0 and (not is_conflict or from.role == role or to.role == role) {
      needed = clock(undress + walk + dress)
      lines.push("{@place(switch)} needs {needed} and has {clock(to.on - from.off)}.")
    }
  }

  lines
}

// Reads how short of time a change is from its words. An overlap has no such time.
fn shortfall(reason: Str) -> Int? {
  (_, some(times)) = reason.trim_suffix(".").cut_text(" needs ") else return none
  (needed, some(given)) = times.cut_text(" and has ") else panic("it gives both times")
  seconds(needed) - seconds(given)
}

fn seconds(time: Str) -> Int {
  parts = time.split(':').filter_map(part => part.to_int())
  60 * parts[0] + parts[1]
}

fn is_nearer(reasons: [Text], this: Int, that: Int) -> Bool {
  match (shortfall(reasons[this]), shortfall(reasons[that])) {
    (some(a), some(b)) if a != b => a < b
    (some(_), none) => true
    (none, some(_)) => false
    else => this < that
  }
}

// Keeps the nearest reasons and the same performers' others, and counts the rest.
fn nearest_lines(reasons: [Text], limit: Size) -> List<Text> {
  var named = Set<Text>()
  for at, reason in reasons {
    var nearer = 0
    for other in 0..reasons.size {
      if is_nearer(reasons, other, at) { nearer += 1 }
    }

    if nearer < limit { named.add(reason.cut(':').0) }
  }

  kept = reasons.filter(reason => named.has(reason.cut(':').0))
  match reasons.size - kept.size {
    0 => kept
    1 => kept + ["1 reason isn't shown."]
    else => kept + ["{reasons.size - kept.size} reasons aren't shown."]
  }
}

fn Sketch.why_uncast(self, chosen: [Size?], role: Size, reason_limit: Size?) -> Text {
  fate = ["(lead) is uncast", "is uncast", "is cut"][@rank(role)]
  var lines = List<Text>()
  for performer, offers in @willing {
    if not offers[role] { continue }
    reasons = @in_the_way(@giving_way(chosen, performer, role), performer, role, is_conflict: false)
    if reasons.is_empty() { panic("nobody can fit it in") }
    for reason in reasons { lines.push("p{performer}: {reason}") }
  }

  if lines.is_empty() {
    lines.push("Nobody is willing to play it.")
  } else if reason_limit is some(limit) {
    lines = nearest_lines(lines, limit)
  }

  for performer, offers in @willing {
    if not offers[role]
        and @lists_offers(performer)
        and @could_be_talked_into(chosen, performer, role) {
      lines.push("Ask p{performer}, who hasn't offered but could fit it in.")
    }
  }

  "r{role} {fate}\n  " + lines.join("\n  ")
}

// `kept` is the casting of just the fixed assignments that were kept above this one.
fn Sketch.why_not_fixed(self, kept: [Size?], performer: Size, role: Size) -> List<Text> {
  if not @willing[performer][role] { return ["p{performer} hasn't offered to play it."] }
  if kept[role] is some(other) { return ["It's also fixed to p{other}."] }
  reasons = @in_the_way(kept, performer, role, is_conflict: true)
  if not reasons.is_empty() { return reasons }
  ["No way was found to keep it and get other fixed roles across the stage in time."]
}

fn Sketch.conflicts(self, chosen: [Size?]) -> List<Text> {
  var sections = List<Text>(), kept: List<Size?> = List.filled(chosen.size, none)
  for (role, performer) in Set.of(@fixes) {
    if chosen[role] == performer {
      kept[role] = performer
      continue
    }

    var lines: List<Text> = ["Conflict: p{performer} can't be fixed as r{role}"]
    lines.append(@why_not_fixed(kept, performer, role))
    if chosen[role] is some(other) { lines.push("p{other} plays it instead.") }
    sections.push(lines.join("\n  "))
  }

  sections
}

fn expect_sheet(sketch: Sketch) {
  plan = casting.cast(script.read(sketch.text()))
  chosen = plan.casting
  roles = chosen.size.with_noun("role", "roles")
  performers = sketch.willing.size.with_noun("performer", "performers")
  leads = sketch.leads.size.with_noun("lead", "leads")
  leads_cast = sketch.leads.count(role => chosen[role] is not none)
  ending = if sketch.leads.is_empty() { "" } else { ", including {leads_cast} of {leads}" }
  var expected: List<Text> = [
    "Doubling chart\n{chosen.size - gaps(chosen)} of {roles} cast among {performers}{ending}",
  ]
  for performer in 0..sketch.willing.size { expected.push(sketch.running_order(chosen, performer)) }
  tightest = sketch.tightest(chosen).first_items(3).map(switch => {
    "\n  {clock(switch.spare)} to spare for p{switch.performer}: {sketch.place(switch)}"
  })

  if not tightest.is_empty() { expected.push("Tightest changes{tightest.join("")}") }
  expected.append(sketch.conflicts(chosen))
  limits: List<Size?> = [none, 0, 1, 2, 3]
  for limit in limits {
    missing = sketch.left_out(chosen).map(role => sketch.why_uncast(chosen, role, limit))
    written = write(plan, 3, wording.problems(plan, limit))
    expect written.trim_end().split_text("\n\n").map(section => copy section) == expected + missing
  }
}

test "the sheet says what the model does" (seed: u32) {
  sketch = Sketch.new(seed).with_crossing().slowed(each(1, 37))
  expect_sheet(each(sketch, sketch.ranked()))
}

// Few small plays have a bridge that would give way, so this goes through many.
test "the sheet gives the model's reasons in plays with ranks" {
  var between_others = 0
  for seed in 0..500 {
    sketch = Sketch.new(u32(seed)).with_crossing().ranked()
    expect_sheet(sketch)
    for missing in casting.cast(script.read(sketch.text())).missing_roles {
      clashes = missing.obstacles.flat_map(obstacle => obstacle.clashes)
      between_others += clashes.count(clash => not clash.involves(missing.role))
    }
  }

  expect between_others >= 5
}

// Few small plays have a conflict with several clashes, so this goes through many.
test "the sheet gives the model's reasons when one performer is fixed to every role" {
  for seed in 0..500 {
    sketch = Sketch.new(u32(seed))
    expect_sheet(Sketch {
      ..sketch,
      fixes: List.filled_by(sketch.costume_of.size, role => (Size(role), 0)),
    })
  }
}

test "the sheet names the model's people to ask when few roles are offered" {
  var asked = 0
  for seed in 0..500 {
    sketch = Sketch.new(u32(seed)).with_crossing()
    var rng = random.new(seed)
    shy = Sketch { ..sketch, willing: sketch.willing.map(row => row.map(_ => rng.chance(0.4))) }
    expect_sheet(shy)
    asked += casting.cast(script.read(shy.text())).missing_roles.sum(missing => missing.to_ask.size)
  }

  expect asked >= 100
}

// Few small plays have a performer with several short changes, so this goes through many.
test "with a limit, no performer's time is listed in part, and no reason is lost" {
  var shortened = 0, over_limit = 0
  for seed in 0..500 {
    plan = casting.cast(script.read(Sketch.new(u32(seed)).with_crossing().text()))
    for limit in 0..4 {
      limited = wording.problems(plan, limit)
      for at, problem in wording.problems(plan) {
        all = problem.reasons.filter(line => line.cut(' ').0.ends_with(":"))
        shown = limited[at].reasons.filter(line => all.has(line))
        hidden = limited[at].reasons.filter_map(line => line.cut(' ').0.to_int()).sum()
        expect shown.size + hidden == all.size
        expect shown == all.filter(line => shown.any(other => other.cut(':').0 == line.cut(':').0))
        if hidden > 0 and limit > 0 { shortened += 1 }
        if shown.size > limit { over_limit += 1 }
      }
    }
  }

  expect shortened >= 100 and over_limit >= 20
}

// The sentences that the cast sheet and the chart share.
import ./changes { Change }
import ./conflicts { Conflict }
import ./nearest
import ./plan { LaneChange, MissingRole, Plan }
import ./play { Cue, Play, Seconds, clock }

// Something that the director has to sort out, or if it's a cut role, just to know of.
pub data Problem { headline: Text, reasons: List<Text>, is_cut: Bool = false }

// With a `reason_limit`, each missing role gets just its nearest reasons.
pub fn problems(plan: Plan, reason_limit: Size? = none) -> List<Problem> {
  var found = plan.conflicts.map(conflict => conflict_problem(plan, conflict))
  for missing in plan.missing_roles { found.push(missing_problem(plan, missing, reason_limit)) }

  if plan.is_cut_short() {
    reason = "There were too many castings to try. Another might cover {possible_gain(plan)}."
    found.push(Problem { headline: "The search was cut short", reasons: [reason] })
  }

  found
}

fn possible_gain(plan: Plan) -> Text {
  if plan.play.has_ranks() { return "more roles, or more important ones" }
  "up to {(plan.missing_roles.size - plan.least_missing[0]).with_noun("more role", "more roles")}"
}

pub fn summary(plan: Plan) -> Text {
  play = plan.play
  cast = play.roles.size - plan.missing_roles.size
  roles = play.roles.size.with_noun("role", "roles")
  performers = play.performers.size.with_noun("performer", "performers")
  overall = "{cast.with_commas()} of {roles} cast among {performers}"
  leads = play.roles.count(role => role.rank == :lead)
  if leads == 0 { return overall }
  leads_cast = leads - plan.missing_roles.count(missing => play.roles[missing.role].rank == :lead)
  "{overall}, including {leads_cast.with_commas()} of {leads.with_noun("lead", "leads")}"
}

fn conflict_problem(plan: Plan, conflict: Conflict) -> Problem {
  play = plan.play
  role = play.roles[conflict.fix.role].name
  performer = play.performers[conflict.fix.performer].name
  var reasons: List<Text> = match conflict.reason {
    :unwilling => ["{performer} hasn't offered to play it."]
    :fixed_to(other) => ["It's also fixed to {play.performers[other].name}."]
    :clashes(listed) => listed.map(change => "{clash(play, change)}.")
    :no_bridge => [
      "No way was found to keep it and get other fixed roles across the stage in time.",
    ]
    :cut_short => ["The search was cut short before it found a way to keep it."]
  }

  if plan.casting[conflict.fix.role] is some(other) {
    reasons.push("{play.performers[other].name} plays it instead.")
  }

  Problem { headline: "Conflict: {performer} can't be fixed as {role}", reasons }
}

fn missing_problem(plan: Plan, missing: MissingRole, reason_limit: Size?) -> Problem {
  play = plan.play
  role = play.roles[missing.role]
  is_cut = plan.is_cut(missing.role)
  name = if role.rank == :lead { "{role.name} (lead)" } else { role.name }
  headline = if is_cut { "{name} is cut" } else { "{name} is uncast" }
  shown = if reason_limit is some(limit) {
    nearest.pick(missing.obstacles, limit)
  } else {
    missing.obstacles
  }

  var reasons = shown.flat_map(obstacle => {
    performer = play.performers[obstacle.performer].name
    obstacle.clashes.map(change => "{performer}: {clash(play, change)}.")
  })

  hidden = missing.obstacles.sum(obstacle => obstacle.clashes.size) - reasons.size
  if hidden > 0 {
    reasons.push("{hidden.with_noun("reason isn't", "reasons aren't")} shown.")
  }

  if missing.obstacles.is_empty() { reasons.push("Nobody is willing to play it.") }
  for performer in missing.to_ask {
    reasons.push("Ask {play.performers[performer].name}, who hasn't offered but could fit it in.")
  }

  Problem { headline, reasons, is_cut }
}

fn clash(play: Play, change: Change) -> Text {
  scene = scene_at(play, change.to.entrance.time)
  if change.gap() >= 0 {
    times = "needs {clock(change.needed())} and has {clock(change.gap())}"
    return "{route(play, change)} in {scene} {times}"
  }

  first = play.roles[change.from.role].name
  second = play.roles[change.to.role].name
  "{first} and {second} are on stage together in {scene}"
}

pub fn route(play: Play, change: Change) -> Text {
  from = play.roles[change.from.role].name
  if change.from.role == change.to.role { return "{from}'s return" }
  "{from} → {play.roles[change.to.role].name}"
}

pub fn whose_change(play: Play, tight: LaneChange) -> Text {
  scene = scene_at(play, tight.change.to.entrance.time)
  "{play.performers[tight.performer].name}: {route(play, tight.change)} in {scene}"
}

// Lists what has to be done in a change, in order.
pub fn steps(play: Play, change: Change) -> Text {
  var parts = List<Text>()
  if change.undress > 0 { parts.push("undress {clock(change.undress)}") }
  if change.walk > 0 {
    doors = "{door(play, change.from.exit)} to {door(play, change.to.entrance)}"
    parts.push("walk {doors} {clock(change.walk)}")
  }

  if change.dress > 0 { parts.push("dress {clock(change.dress)}") }
  if parts.is_empty() { "nothing to do" } else { parts.join(", ") }
}

pub fn door(play: Play, cue: Cue) -> Text { play.doors[cue.door].name }

// Names the scene in which someone enters at this time.
pub fn scene_at(play: Play, time: Seconds) -> Text {
  scene = play.scenes.first_where(scene => time < scene.end) else panic("an entrance is in a scene")
  scene.name
}

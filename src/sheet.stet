// The plan as plain text, with a running order for each performer.
import ./plan { Plan }
import ./play { Appearance, PerformerId, Play, clock }
import ./wording { Problem }

pub fn write(plan: Plan, tightest: Size, problems: [Problem]) -> Text {
  var sections: List<Text> = ["{plan.play.title}\n{wording.summary(plan)}\n"]
  for performer in 0..plan.play.performers.size { sections.push(running_order(plan, performer)) }
  tight_lines = plan.tightest(tightest).map(tight => {
    "  {clock(tight.change.spare())} to spare for {wording.whose_change(plan.play, tight)}\n"
  })

  if not tight_lines.is_empty() { sections.push("Tightest changes\n" + tight_lines.join("")) }
  for problem in problems {
    sections.push("{problem.headline}\n" + problem.reasons.map(reason => "  {reason}\n").join(""))
  }

  sections.join("\n")
}

fn running_order(plan: Plan, performer: PerformerId) -> Text {
  play = plan.play
  var text = "{play.performers[performer].name}\n"
  track = plan.track(performer)
  first = track.first() else return text + "  no role\n"
  text.add(appearance_line(play, first))
  for change in plan.changes(performer) {
    if change.has_something_to_do() {
      text.add(
        "{" ".repeat(17)}({wording.steps(play, change)}; {clock(change.spare())} to spare)\n"
      )
    }

    text.add(appearance_line(play, change.to))
  }

  text
}

fn appearance_line(play: Play, appearance: Appearance) -> Text {
  Appearance { role, entrance, exit } = appearance
  times = "{clock(entrance.time).pad_start(6)} {clock(exit.time).pad_start(6)}"
  doors = "{wording.door(play, entrance)} to {wording.door(play, exit)}"
  "{times}  {play.roles[role].name} in {wording.scene_at(play, entrance.time)}, {doors}\n"
}

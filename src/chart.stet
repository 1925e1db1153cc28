// The plan as an SVG picture.
import markup
import ./callouts { Callout }
import ./curves
import ./footer
import ./lanes { Grid, Lane, margin }
import ./lettering { Style }
import ./palette
import ./plan { Plan }
import ./play { PerformerId, Play, RoleId, clock }
import ./segments
import ./wording { Problem }

const scenes_top = 92
const lanes_top = 144

// A browser cuts off whatever is wider than the paper, but carries height on to further pages.
// Chromium's own margins aren't whole pixels, which loses a sliver between one page and the next.
const print_style: Html = """
  <style>
  @page \{ size: landscape; margin: 38px }
  @media print \{ :root \{ width: 100%; height: auto } }
  </style>
  """

pub fn draw(plan: Plan, tightest: Size, problems: [Problem]) -> Text {
  play = plan.play
  role_lists = List.filled_by(play.performers.size, performer => role_list(plan, performer))
  grid =
    Grid.new(play, role_lists + plan.missing_roles.map(missing => marked_name(plan, missing.role)))
  var called_out = List<Callout>()
  for at, tight in plan.tightest(tightest) { called_out.push(Callout { number: at + 1, tight }) }

  var parts = List<Html>(), top = lanes_top
  for performer, roles in role_lists {
    lane = Lane.new(grid, top, roles)
    parts.append(performer_lane(plan, lane, performer, called_out))
    top += lane.height()
  }

  for missing in plan.missing_roles {
    lane = Lane.new(grid, top, marked_name(plan, missing.role))
    parts.append(missing_lane(plan, lane, missing.role))
    top += lane.height()
  }

  (notes, corner) = footer.draw(plan, grid, called_out, problems, top)
  width = max(grid.width(), corner.x + margin)
  document(plan, width, corner.y + margin, scene_bands(play, grid, top) + parts + notes)
}

fn role_list(plan: Plan, performer: PerformerId) -> Text {
  roles = plan.roles_of(performer).map(role => marked_name(plan, role))
  if roles.is_empty() { "no role" } else { roles.join(", ") }
}

fn marked_name(plan: Plan, role: RoleId) -> Text {
  name = plan.play.roles[role].name
  var marks = List<Text>()
  if plan.play.roles[role].rank == :lead { marks.push("lead") }
  if plan.is_fixed(role) { marks.push("fixed") }
  if marks.is_empty() { name } else { "{name} ({marks.join(", ")})" }
}

fn performer_lane(
  plan: Plan,
  lane: Lane,
  performer: PerformerId,
  called_out: [Callout],
) -> List<Html> {
  theirs = called_out.filter(callout => callout.tight.performer == performer)
  var parts = lane.frame(plan.play, plan.play.performers[performer].name)
  for callout in theirs { parts.push(callout.highlight(lane)) }
  for change in plan.changes(performer) { parts.push(curves.draw(plan.play, lane, change)) }
  parts + segments.draw(plan, lane, plan.track(performer)) + callouts.badges(lane, theirs)
}

fn missing_lane(plan: Plan, lane: Lane, role: RoleId) -> List<Html> {
  play = plan.play
  width = lane.grid.width() - 2 * margin + 10
  height = lane.height()
  color = palette.missing(plan, role)
  shade: Html = """
    <rect x="{margin - 10}" y="{lane.top}" width="{width}" height="{height}" fill="{color}" opacity="0.09"/>
    <rect x="{margin - 14}" y="{lane.top}" width="4" height="{height}" fill="{color}"/>

    """
  var parts: List<Html> = [shade]
  parts.append(lane.frame(play, if plan.is_cut(role) { "Cut" } else { "Uncast" }))
  parts + segments.draw(plan, lane, play.appearances.filter(appearance => appearance.role == role))
}

fn document(plan: Plan, width: Int, height: Int, parts: [Html]) -> Text {
  title = Style.title.shorten(plan.play.title, width - 2 * margin)
  svg: Html = """
    <svg xmlns="http://www.w3.org/2000/svg" width="{width}" height="{height}" viewBox="0 0 {width} {height}" font-family="Helvetica, Arial, sans-serif">
    <title>{plan.play.title}</title>
    {print_style}
    <rect width="{width}" height="{height}" fill="#fffdf8"/>
    {Style.title.draw(title, margin, 50)}{Style.body.draw(wording.summary(plan), margin, 72)}{parts}</svg>

    """
  svg.xml()
}

fn scene_bands(play: Play, grid: Grid, bottom: Int) -> List<Html> {
  var parts = List<Html>()
  for at, scene in play.scenes {
    x = grid.x(scene.start)
    width = grid.x(scene.end) - x
    shade: Literal = if at % 2 == 0 { "#f6f0e3" } else { "#fbf8f0" }
    parts.push("""
      <rect x="{x}" y="{scenes_top}" width="{width}" height="{bottom - scenes_top}" fill="{shade}"><title>{scene.name}</title></rect>

      """)
    for row, text in Style.label.fit(scene.name, width - 8, 2) {
      parts.push(Style.label.draw(text, x + 5, scenes_top + 17 + 14 * row))
    }

    start = clock(scene.start)
    if Style.faint.width(start) <= width - 8 {
      parts.push(Style.faint.draw(start, x + 5, lanes_top - 6))
    }
  }

  parts
}

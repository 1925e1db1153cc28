// The boxes in a lane that show when each role is on stage, and their labels.
import colors
import markup
import ./lanes { Lane }
import ./lettering { Style }
import ./palette
import ./plan { Plan }
import ./play { Appearance, Cue, Play, clock }
import ./wording

pub fn draw(plan: Plan, lane: Lane, track: [Appearance]) -> List<Html> {
  track.map(appearance => segment(plan, lane, appearance)) + labels(plan.play, lane, track)
}

fn segment(plan: Plan, lane: Lane, appearance: Appearance) -> Html {
  play = plan.play
  Appearance { role, entrance, exit } = appearance
  is_cast = plan.casting[role] is not none
  x = lane.grid.x(entrance.time)
  width = max(lane.grid.x(exit.time) - x, 1)
  outline = if is_cast { palette.outline(play, role) } else { palette.missing(plan, role) }
  fill = if is_cast { palette.fill(play, role) } else { colors.rgb(255, 255, 255) }
  class: Literal = if is_cast { "role" } else { "uncast" }
  dashes: Literal = if is_cast { "none" } else { "5 3" }
  tip = "{play.roles[role].name}: on at {cue_text(play, entrance)}, off at {cue_text(play, exit)}"
  """
    <g class="{class}" stroke="{outline}"><title>{tip}</title>
    <rect x="{x}" y="{lane.segment_top()}" width="{width}" height="{lane.grid.segment_height}" rx="5" fill="{fill}" stroke-dasharray="{dashes}"/>
    <circle cx="{x}" cy="{lane.rail(entrance.door)}" r="3" fill="#fff" stroke-width="1.5"/>
    <circle cx="{x + width}" cy="{lane.rail(exit.door)}" r="3" fill="#fff" stroke-width="1.5"/></g>

    """
}

fn cue_text(play: Play, cue: Cue) -> Text { "{clock(cue.time)} by {wording.door(play, cue)}" }

// A name that's too wide goes above its segment. Working backward shows how far it may run.
fn labels(play: Play, lane: Lane, track: [Appearance]) -> List<Html> {
  var parts = List<Html>(), limit = lane.grid.width() - 4
  for at, appearance in reverse track {
    if label_inside(play, lane, appearance) is some(label) {
      parts.extend(label)
      continue
    }

    previous_exit = if at == 0 { 0 } else { track[at - 1].exit.time }
    (label, left) = label_above(play, lane, appearance, previous_exit, limit)
    parts.push(label)
    limit = left - 4
  }

  parts
}

// Returns the label and its left edge. To end by the limit, it may start up to halfway back to the
// previous exit, and is then shortened, if need be to nothing.
fn label_above(
  play: Play,
  lane: Lane,
  appearance: Appearance,
  previous_exit: Int,
  limit: Int,
) -> (Html, Int) {
  name = play.roles[appearance.role].name
  start = lane.grid.x(appearance.entrance.time)
  halfway_back = (lane.grid.x(previous_exit) + start) / 2
  left = (limit - Style.label.width(name)).clamp(halfway_back, start)
  (Style.label.draw(Style.label.shorten(name, limit - left), left, lane.segment_top() - 4), left)
}

// Returns the role's name, with its costume if there's room, or none if the name doesn't fit.
fn label_inside(play: Play, lane: Lane, appearance: Appearance) -> List<Html>? {
  left = lane.grid.x(appearance.entrance.time)
  right = lane.grid.x(appearance.exit.time)
  room = right - left - 10
  role = play.roles[appearance.role]
  var rows = Style.label.wrap(role.name, room).map(row => (Style.label, row))
  if rows.size > 2 or rows.any(((style, row)) => style.width(row) > room) { return none }
  costume = play.costumes[role.costume].name
  if Style.small.width(costume) <= room { rows.push((Style.small, costume)) }
  first = lane.segment_top() + (lane.grid.segment_height - 12 * rows.size) / 2 + 10
  var parts = List<Html>()
  for at, (style, row) in rows {
    parts.push(style.draw(row, (left + right) / 2, first + 12 * at, :middle))
  }

  parts
}

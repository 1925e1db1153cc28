// One row of the chart. Time runs across it, and each door has a rail along it, so the height at
// which a segment begins or ends shows the side of the stage.
import colors
import markup
import ./lettering { Style }
import ./palette
import ./plan { Plan }
import ./play { Appearance, Cue, Play, Seconds, clock }
import ./wording

pub const margin = 32

// Above a lane's segments there's room for labels that don't fit inside, and below for callouts.
const headroom = 18
const footroom = 24

// A lane's caption starts this far down, under its heading.
const caption_top = 43
const caption_row_height = 13

// The sizes that all lanes share, in pixels.
pub data Grid {
  name_width: Int,
  time_left: Int,
  time_width: Int,
  duration: Seconds,
  doors: Size,
  segment_height: Int,
}

pub fn Grid.new(play: Play, captions: [Text]) -> Grid {
  duration = (play.scenes.last() else panic("a play has a scene")).end

  // Performers and doors are named in full, since two names may differ only at the end.
  name_width = column_width(:heading, play.performers.map(performer => performer.name), 156)
  door_width = column_width(:faint, play.doors.map(door => door.name), 50)
  caption_width =
    captions.map(caption => Style.faint.room_for(caption, name_width)).max() else name_width
  Grid {
    name_width,
    time_left: margin + caption_width + 4 + door_width + 8,
    time_width: (duration * 33 / 60).clamp(1100, 4400),
    duration,
    doors: play.doors.size,
    segment_height: max(42, 14 * play.doors.size),
  }
}

fn column_width(style: Style, names: [Text], at_least: Int) -> Int {
  max(at_least, names.map(name => style.width(name)).max() else 0)
}

pub fn Grid.x(self, time: Int) -> Int { @time_left + time * @time_width / @duration }

pub fn Grid.width(self) -> Int { @time_left + @time_width + margin }

// The caption lists the lane's roles, in rows.
pub data Lane { grid: Grid, top: Int, caption: List<Text> }

pub fn Lane.new(grid: Grid, top: Int, caption: Str) -> Lane {
  // `fit` packs its last row a little tighter than `wrap`, which may save a fourth.
  rows = Style.faint.fit(caption, grid.name_width, 3)
  is_whole = rows.join(" ") == caption
  Lane {
    grid,
    top,
    caption: if is_whole { rows } else { Style.faint.wrap(caption, grid.name_width) },
  }
}

pub fn Lane.height(self) -> Int {
  max(headroom + @grid.segment_height + footroom, caption_top + caption_row_height * @caption.size)
}

pub fn Lane.segment_top(self) -> Int { @top + headroom }

pub fn Lane.segment_bottom(self) -> Int { @segment_top() + @grid.segment_height }

fn Lane.caption_y(self, row: Size) -> Int { @top + caption_top + caption_row_height * row }

// Returns where the space under the segments starts, which is past any of the caption's rows there.
pub fn Lane.footroom_left(self) -> Int {
  var left = 0
  for at, row in @caption {
    if @caption_y(at) < @segment_bottom() { continue }
    width = Style.faint.width(row)
    left = max(left, if width > @grid.name_width { @grid.time_left } else { margin + width + 1 })
  }

  left
}

pub fn Lane.rail(self, door: Size) -> Int {
  @segment_top() + (2 * door + 1) * @grid.segment_height / (2 * @grid.doors)
}

// Draws the line above the lane, its rails, and the name and caption at its left.
pub fn Lane.frame(self, play: Play, name: Str) -> List<Html> {
  left = @grid.time_left
  right = @grid.x(@grid.duration)
  var parts: List<Html> = ["<path d='M{margin} {@top}H{right}' stroke='#d9d0bf'/>\n"]
  parts.push(Style.heading.draw(name, margin, @top + 27))
  for at, row in @caption { parts.push(Style.faint.draw(row, margin, @caption_y(at))) }

  for door, place in play.doors {
    y = @rail(door)
    parts.push("<path d='M{left} {y}H{right}' stroke='#e6dfd0' stroke-dasharray='2 3'/>\n")
    parts.push(Style.faint.draw(place.name, left - 8, y + 3, :end))
  }

  parts
}

pub fn Lane.segments(self, plan: Plan, track: [Appearance]) -> List<Html> {
  play = plan.play
  var parts = List<Html>()
  for appearance in track { parts.push(@segment(plan, appearance)) }

  // A name that's too wide goes above its segment. Working backward shows how far it may run.
  var limit = @grid.width() - 4
  for at, appearance in reverse track {
    if @label_inside(play, appearance) is some(label) {
      parts.extend(label)
      continue
    }

    // If it's short of room, it may start up to halfway back to the previous segment.
    name = play.roles[appearance.role].name
    start = @grid.x(appearance.entrance.time)
    previous_end = @grid.x(if at == 0 { 0 } else { track[at - 1].exit.time })
    x = (limit - Style.label.width(name)).clamp((previous_end + start) / 2, start)
    parts.push(Style.label.draw(Style.label.shorten(name, limit - x), x, @segment_top() - 4))
    limit = x - 4
  }

  parts
}

fn Lane.segment(self, plan: Plan, appearance: Appearance) -> Html {
  play = plan.play
  Appearance { role, entrance, exit } = appearance
  is_cast = plan.casting[role] is not none
  x = @grid.x(entrance.time)
  width = max(@grid.x(exit.time) - x, 1)
  outline = if is_cast { palette.outline(play, role) } else { palette.missing(plan, role) }
  fill = if is_cast { palette.fill(play, role) } else { colors.rgb(255, 255, 255) }
  class: Literal = if is_cast { "role" } else { "uncast" }
  dashes: Literal = if is_cast { "none" } else { "5 3" }
  tip = "{play.roles[role].name}: on at {cue_text(play, entrance)}, off at {cue_text(play, exit)}"
  """
    <g class="{class}" stroke="{outline}"><title>{tip}</title>
    <rect x="{x}" y="{@segment_top()}" width="{width}" height="{@grid.segment_height}" rx="5" fill="{fill}" stroke-dasharray="{dashes}"/>
    <circle cx="{x}" cy="{@rail(entrance.door)}" r="3" fill="#fff" stroke-width="1.5"/>
    <circle cx="{x + width}" cy="{@rail(exit.door)}" r="3" fill="#fff" stroke-width="1.5"/></g>

    """
}

fn cue_text(play: Play, cue: Cue) -> Text { "{clock(cue.time)} by {wording.door(play, cue)}" }

// Returns the role's name, with its costume if there's room, or none if the name doesn't fit.
fn Lane.label_inside(self, play: Play, appearance: Appearance) -> List<Html>? {
  left = @grid.x(appearance.entrance.time)
  right = @grid.x(appearance.exit.time)
  room = right - left - 10
  role = play.roles[appearance.role]
  var rows = Style.label.wrap(role.name, room).map(row => (Style.label, row))
  if rows.size > 2 or rows.any(((style, row)) => style.width(row) > room) { return none }
  costume = play.costumes[role.costume].name
  if Style.small.width(costume) <= room { rows.push((Style.small, costume)) }
  first = @segment_top() + (@grid.segment_height - 12 * rows.size) / 2 + 10
  var parts = List<Html>()
  for at, (style, row) in rows {
    parts.push(style.draw(row, (left + right) / 2, first + 12 * at, :middle))
  }

  parts
}

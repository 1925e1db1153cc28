// One row of the chart. Time runs across it, and each door has a rail along it, so the height at
// which a segment begins or ends shows the side of the stage.
import markup
import ./lettering { Style }
import ./play { Play, Seconds }

pub const margin = 32

// Above a lane's segments there's room for labels that don't fit inside, and below for callouts.
const headroom = 18
const footroom = 24

// A lane's caption starts this far down, under its heading.
const caption_top = 43
const caption_row_height = 13

// Time is drawn at this scale, except that a short play is stretched and a long one is squeezed. So
// it holds for plays from about 33 minutes to two and a quarter hours.
const pixels_per_minute = 33
const min_time_width = 1100
const max_time_width = 4400

// Left of the times is a column for headings and captions, and then one for the doors.
const min_wrap_width = 156
const gap_before_doors = 4
const min_door_width = 50
const gap_after_doors = 8

// A segment is tall enough for a label of three rows, and for each door's name beside its rail.
const min_segment_height = 42
const height_per_door = 14

// The sizes that all lanes share, in pixels.
pub data Grid {
  wrap_width: Int,  // Captions are wrapped to this.
  time_left: Int,
  time_width: Int,
  duration: Seconds,
  doors: Size,
  segment_height: Int,
}

pub fn Grid.new(play: Play, captions: [Text]) -> Grid {
  duration = (play.scenes.last() else panic("a play has a scene")).end

  // Performers and doors are named in full, since two names may differ only at the end.
  wrap_width =
    column_width(:heading, play.performers.map(performer => performer.name), min_wrap_width)
  door_width = column_width(:faint, play.doors.map(door => door.name), min_door_width)

  // A word that's too long to wrap makes the column wider. The other rows don't spread into that
  // room, since a text's estimated width is only safe for a short row (see `Style.room_for`).
  first_column_width =
    captions.map(caption => Style.faint.room_for(caption, wrap_width)).max() else wrap_width
  Grid {
    wrap_width,
    time_left: margin + first_column_width + gap_before_doors + door_width + gap_after_doors,
    time_width: (duration * pixels_per_minute / 60).clamp(min_time_width, max_time_width),
    duration,
    doors: play.doors.size,
    segment_height: max(min_segment_height, height_per_door * play.doors.size),
  }
}

fn column_width(style: Style, names: [Text], at_least: Int) -> Int {
  max(at_least, names.map(name => style.width(name)).max() else 0)
}

pub fn Grid.x(self, time: Int) -> Int { @time_left + time * @time_width / @duration }

pub fn Grid.width(self) -> Int { @time_left + @time_width + margin }

// The caption lists the lane's roles, in rows.
pub data Lane { grid: Grid, top: Int, caption: List<Text> }

pub fn Lane.new(grid: Grid, top: Int, caption: Str) -> Lane {
  // `fit` packs its last row a little tighter than `wrap`, which may save a fourth.
  rows = Style.faint.fit(caption, grid.wrap_width, 3)
  is_whole = rows.join(" ") == caption
  Lane {
    grid,
    top,
    caption: if is_whole { rows } else { Style.faint.wrap(caption, grid.wrap_width) },
  }
}

pub fn Lane.height(self) -> Int {
  max(headroom + @grid.segment_height + footroom, caption_top + caption_row_height * @caption.size)
}

pub fn Lane.segment_top(self) -> Int { @top + headroom }

pub fn Lane.segment_bottom(self) -> Int { @segment_top() + @grid.segment_height }

fn Lane.caption_y(self, row: Size) -> Int { @top + caption_top + caption_row_height * row }

// Returns where the space under the segments starts, which is past any of the caption's rows there.
pub fn Lane.footroom_left(self) -> Int {
  var left = 0
  for at, row in @caption {
    if @caption_y(at) < @segment_bottom() { continue }
    width = Style.faint.width(row)
    left = max(left, if width > @grid.wrap_width { @grid.time_left } else { margin + width + 1 })
  }

  left
}

pub fn Lane.rail(self, door: Size) -> Int {
  @segment_top() + (2 * door + 1) * @grid.segment_height / (2 * @grid.doors)
}

// Draws the line above the lane, its rails, and the name and caption at its left.
pub fn Lane.frame(self, play: Play, name: Str) -> List<Html> {
  left = @grid.time_left
  right = @grid.x(@grid.duration)
  var parts: List<Html> = ["<path d='M{margin} {@top}H{right}' stroke='#d9d0bf'/>\n"]
  parts.push(Style.heading.draw(name, margin, @top + 27))
  for at, row in @caption { parts.push(Style.faint.draw(row, margin, @caption_y(at))) }

  for door, place in play.doors {
    y = @rail(door)
    parts.push("<path d='M{left} {y}H{right}' stroke='#e6dfd0' stroke-dasharray='2 3'/>\n")
    parts.push(Style.faint.draw(place.name, left - gap_after_doors, y + 3, :end))
  }

  parts
}

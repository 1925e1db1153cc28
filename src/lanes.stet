// One row of the chart. Time runs across it, and each door has a rail along it, so the height at
// which a segment begins or ends shows the side of the stage.
import markup
import ./lettering { Style }
import ./play { Play, Seconds }

pub const margin = 32

// Above a lane's segments there's room for labels that don't fit inside, and below for callouts.
const headroom = 18
const footroom = 24

// A lane's caption starts this far down, under its heading.
const caption_top = 43
const caption_row_height = 13

// The sizes that all lanes share, in pixels.
pub data Grid {
  name_width: Int,
  time_left: Int,
  time_width: Int,
  duration: Seconds,
  doors: Size,
  segment_height: Int,
}

pub fn Grid.new(play: Play, captions: [Text]) -> Grid {
  duration = (play.scenes.last() else panic("a play has a scene")).end

  // Performers and doors are named in full, since two names may differ only at the end.
  name_width = column_width(:heading, play.performers.map(performer => performer.name), 156)
  door_width = column_width(:faint, play.doors.map(door => door.name), 50)
  caption_width =
    captions.map(caption => Style.faint.room_for(caption, name_width)).max() else name_width
  Grid {
    name_width,
    time_left: margin + caption_width + 4 + door_width + 8,
    time_width: (duration * 33 / 60).clamp(1100, 4400),
    duration,
    doors: play.doors.size,
    segment_height: max(42, 14 * play.doors.size),
  }
}

fn column_width(style: Style, names: [Text], at_least: Int) -> Int {
  max(at_least, names.map(name => style.width(name)).max() else 0)
}

pub fn Grid.x(self, time: Int) -> Int { @time_left + time * @time_width / @duration }

pub fn Grid.width(self) -> Int { @time_left + @time_width + margin }

// The caption lists the lane's roles, in rows.
pub data Lane { grid: Grid, top: Int, caption: List<Text> }

pub fn Lane.new(grid: Grid, top: Int, caption: Str) -> Lane {
  // `fit` packs its last row a little tighter than `wrap`, which may save a fourth.
  rows = Style.faint.fit(caption, grid.name_width, 3)
  is_whole = rows.join(" ") == caption
  Lane {
    grid,
    top,
    caption: if is_whole { rows } else { Style.faint.wrap(caption, grid.name_width) },
  }
}

pub fn Lane.height(self) -> Int {
  max(headroom + @grid.segment_height + footroom, caption_top + caption_row_height * @caption.size)
}

pub fn Lane.segment_top(self) -> Int { @top + headroom }

pub fn Lane.segment_bottom(self) -> Int { @segment_top() + @grid.segment_height }

fn Lane.caption_y(self, row: Size) -> Int { @top + caption_top + caption_row_height * row }

// Returns where the space under the segments starts, which is past any of the caption's rows there.
pub fn Lane.footroom_left(self) -> Int {
  var left = 0
  for at, row in @caption {
    if @caption_y(at) < @segment_bottom() { continue }
    width = Style.faint.width(row)
    left = max(left, if width > @grid.name_width { @grid.time_left } else { margin + width + 1 })
  }

  left
}

pub fn Lane.rail(self, door: Size) -> Int {
  @segment_top() + (2 * door + 1) * @grid.segment_height / (2 * @grid.doors)
}

// Draws the line above the lane, its rails, and the name and caption at its left.
pub fn Lane.frame(self, play: Play, name: Str) -> List<Html> {
  left = @grid.time_left
  right = @grid.x(@grid.duration)
  var parts: List<Html> = ["<path d='M{margin} {@top}H{right}' stroke='#d9d0bf'/>\n"]
  parts.push(Style.heading.draw(name, margin, @top + 27))
  for at, row in @caption { parts.push(Style.faint.draw(row, margin, @caption_y(at))) }

  for door, place in play.doors {
    y = @rail(door)
    parts.push("<path d='M{left} {y}H{right}' stroke='#e6dfd0' stroke-dasharray='2 3'/>\n")
    parts.push(Style.faint.draw(place.name, left - 8, y + 3, :end))
  }

  parts
}

// Marks the tightest changes in their lanes.
import colors { Color }
import markup
import ./lanes { Lane }
import ./lettering { Style }
import ./palette
import ./plan { LaneChange }
import ./play { clock }

// A change with fewer seconds than this to spare is shown in red.
const alarming = 60

pub data Callout { number: Size, tight: LaneChange }

fn Callout.color(self) -> Color {
  if @tight.change.spare() < alarming { palette.red } else { palette.amber }
}

// Shades the time off stage. This goes behind the curves.
pub fn Callout.highlight(self, lane: Lane) -> Html {
  left = lane.grid.x(@tight.change.from.exit.time) - 4
  width = lane.grid.x(@tight.change.to.entrance.time) + 4 - left
  height = lane.grid.segment_height + 10
  "<rect x='{left}' y='{lane.segment_top() - 5}' width='{width}' height='{height}' rx='7' fill='{@color()}' opacity='0.16'/>\n"
}

fn Callout.text(self) -> Text { "#{@number} · {clock(@tight.change.spare())} spare" }

pub fn Callout.width(self) -> Int { Style.badge.width(@text()) + 14 }

pub fn Callout.badge(self, left: Int, top: Int) -> Html {
  text = Style.badge.draw(@text(), left + @width() / 2, top + 12, :middle)
  "<rect x='{left}' y='{top}' width='{@width()}' height='16' rx='8' fill='{@color()}'/>{text}"
}

fn Callout.middle(self, lane: Lane) -> Int {
  (lane.grid.x(@tight.change.from.exit.time) + lane.grid.x(@tight.change.to.entrance.time)) / 2
}

// Hangs a badge under each of a lane's callouts, with a line back to its change. They're given
// tightest first, so if the lane runs out of room, it's the loosest that go without.
pub fn badges(lane: Lane, callouts: [Callout]) -> List<Html> {
  start = lane.footroom_left()
  limit = lane.grid.width() - 4
  in_order = that_fit(callouts, limit - start).sorted_by(callout => callout.middle(lane))
  lefts = spread(in_order.map(callout => (callout.middle(lane), callout.width())), start, limit)
  var lines = List<Html>(), labels = List<Html>()
  top = lane.segment_bottom() + 6
  for at, callout in in_order {
    path = "M{callout.middle(lane)} {top - 7}L{lefts[at] + callout.width() / 2} {top + 2}"
    lines.push("<path d='{path}' stroke='{callout.color()}' stroke-width='1.5'/>")
    labels.push(callout.badge(lefts[at], top))
  }

  lines + labels
}

fn that_fit(callouts: [Callout], room: Int) -> [Callout] {
  var used = 0
  for at, callout in callouts {
    if used + callout.width() > room { return callouts[..at] }
    used += callout.width() + 4
  }

  callouts
}

// Takes the middle and width of each badge, from left to right, and returns left edges at which
// none overlaps the next, and all are between the start and the limit.
fn spread(badges: [(Int, Int)], start: Int, limit: Int) -> List<Int> {
  var lefts = List<Int>(), free_from = start
  for (middle, width) in badges {
    left = max(middle - width / 2, free_from)
    lefts.push(left)
    free_from = left + width + 4
  }

  var free_until = limit
  for at, (_, width) in reverse badges {
    lefts[at] = min(lefts[at], free_until - width)
    free_until = lefts[at] - 4
  }

  lefts
}

expect spread([(100, 40), (300, 40)], 0, 500) == [80, 280]
expect spread([(100, 40), (110, 40)], 0, 500) == [80, 124]
expect spread([(480, 40), (490, 40)], 0, 500) == [416, 460]
expect spread([(100, 40), (300, 40)], 90, 500) == [90, 280]

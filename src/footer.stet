// What goes under the lanes: a key to the curves, and the callouts and problems in words.
import colors
import markup
import ./callouts { Callout }
import ./curves { Point }
import ./lanes { Grid, margin }
import ./lettering { Style }
import ./plan { Plan }
import ./play { Play, clock }
import ./wording { Problem }

const row_height = 16

// A column of text that grows downward.
type Column {
  left: Int,
  width: Int,
  bottom: Int,
  overhang: Int = 0,  // How far a long word runs past the width.
  parts: List<Html> = [],
}

fn Column.heading(edit self, text: Str) {
  @parts.push(Style.heading.draw(text, @left, @bottom + 15))
  @bottom += 26
}

fn Column.row(edit self, style: Style, text: Str, indent: Int) {
  @parts.push(style.draw(lettering.with_arrow_forward(text), @left + indent, @bottom + 12))
  @bottom += row_height
}

// Shortens any word that's too wide, to keep clear of the next column.
fn Column.paragraph(edit self, style: Style, text: Str, indent: Int = 0) {
  room = @width - indent
  for row in style.wrap(text, room) { @row(style, style.shorten(row, room), indent) }
}

fn Column.whole_paragraph(edit self, style: Style, text: Str, indent: Int = 0) {
  room = @width - indent
  for row in style.wrap(text, room) { @row(style, row, indent) }
  @overhang = max(@overhang, style.room_for(text, room) - room)
}

// Returns the drawing and its bottom right corner.
pub fn draw(
  plan: Plan,
  grid: Grid,
  called_out: [Callout],
  problems: [Problem],
  top: Int,
) -> (List<Html>, Point) {
  width = min((grid.width() - 3 * margin) / 2, 680)
  var left = Column { left: margin, width, bottom: top + 48 }
  list_callouts(edit left, plan.play, called_out)
  var right = Column {
    left: if called_out.is_empty() { margin } else { 2 * margin + width },
    width,
    bottom: top + 48,
  }

  list_problems(edit right, plan, problems)
  corner = Point { x: right.left + width + right.overhang, y: max(left.bottom, right.bottom) }
  (key(grid.time_left, top + 24) + left.parts + right.parts, corner)
}

fn list_callouts(edit column: Column, play: Play, called_out: [Callout]) {
  widest = called_out.map(callout => callout.width()).max() else return
  column.heading("Tightest changes")
  for callout in called_out {
    change = callout.tight.change
    column.parts.push(callout.badge(column.left, column.bottom))
    column.paragraph(:label, wording.whose_change(play, callout.tight), widest + 12)
    details = "{clock(change.gap())} off stage: {wording.steps(play, change)}"
    column.paragraph(:body, details, widest + 12)
    column.bottom += 8
  }
}

fn list_problems(edit column: Column, plan: Plan, problems: [Problem]) {
  column.heading("To sort out")
  if plan.is_complete() {
    column.paragraph(:body, "Nothing. Every role is cast, with no conflicts.")
  }

  for problem in problems {
    column.whole_paragraph(if problem.is_cut { :label } else { :alarm }, problem.headline)
    for reason in problem.reasons { column.whole_paragraph(:body, reason, 12) }
    column.bottom += 8
  }
}

fn key(left: Int, y: Int) -> List<Html> {
  var parts = List<Html>(), x = left
  for leg in Leg.all {
    parts.push(leg.sample(x, y))
    parts.push(Style.body.draw(leg.meaning, x + 44, y + 4))
    x += 72 + Style.body.width(leg.meaning)
  }

  parts + [Style.body.draw("The height of each dot and line shows the door.", x, y + 4)]
}

table Leg | meaning: Str {
  hop     | "taking off or putting on a costume, in its color"
  walk    | "walking around to another door"
  wait    | "time to spare"
}

fn Leg.sample(self, x: Int, y: Int) -> Html {
  match self {
    :hop =>
      curves.hop(Point { x, y: y + 5 }, Point { x: x + 34, y: y + 5 }, colors.rgb(132, 92, 168))
    :walk => curves.walk(Point { x, y: y - 6 }, Point { x: x + 36, y: y + 6 })
    :wait => curves.wait(Point { x, y }, Point { x: x + 36, y })
  }
}

// The path from an exit to the next entrance. Each leg is as long as the time that it takes: a hop
// for undressing, a swing to another rail for the walk, a hop for dressing, and then the wait.
import colors { Color }
import markup
import ./changes { Change }
import ./lanes { Lane }
import ./lettering
import ./palette
import ./play { Play, clock }
import ./wording

pub data Point { x: Int, y: Int }

// Where each leg ends.
data Route { start: Point, undressed: Point, arrived: Point, dressed: Point, end: Point }

fn route(lane: Lane, change: Change) -> Route {
  exit = change.from.exit
  entrance = change.to.entrance
  leaving = lane.rail(exit.door)
  arriving = lane.rail(entrance.door)
  Route {
    start: Point { x: lane.grid.x(exit.time), y: leaving },
    undressed: Point { x: lane.grid.x(exit.time + change.undress), y: leaving },
    arrived: Point { x: lane.grid.x(exit.time + change.undress + change.walk), y: arriving },
    dressed: Point { x: lane.grid.x(exit.time + change.needed()), y: arriving },
    end: Point { x: lane.grid.x(entrance.time), y: arriving },
  }
}

pub fn draw(play: Play, lane: Lane, change: Change) -> Html {
  Route { start, undressed, arrived, dressed, end } = route(lane, change)
  legs: List<Html> = [
    wait(dressed, end),
    walk(undressed, arrived),
    hop(start, undressed, palette.outline(play, change.from.role)),
    hop(arrived, dressed, palette.outline(play, change.to.role)),
  ]
  tip =
    "{wording.route(play, change)}: {wording.steps(play, change)}; {clock(change.spare())} to spare"
  "<g class='change'><title>{lettering.with_arrow_forward(tip)}</title>{legs}</g>\n"
}

pub fn hop(from: Point, to: Point, color: Color) -> Html {
  if from == to { return "" }
  peak = from.y - min(4 + (to.x - from.x) / 3, 14)
  path = "M{from.x} {from.y}C{from.x} {peak} {to.x} {peak} {to.x} {to.y}"
  "<path d='{path}' fill='none' stroke='{color}' stroke-width='3' stroke-linecap='round'/>"
}

pub fn walk(from: Point, to: Point) -> Html {
  if from == to { return "" }
  middle = (from.x + to.x) / 2
  path = "M{from.x} {from.y}C{middle} {from.y} {middle} {to.y} {to.x} {to.y}"
  "<path d='{path}' fill='none' stroke='#3d372e' stroke-width='2.5' stroke-dasharray='5 3'/>"
}

pub fn wait(from: Point, to: Point) -> Html {
  if from == to { return "" }
  "<path d='M{from.x} {from.y}H{to.x}' stroke='#9b917f' stroke-width='1.25'/>"
}

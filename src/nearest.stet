// Picks the reasons for a missing role that come nearest to working.
import ./changes { Change }
import ./plan { Obstacle }

// Less is nearer. It's whether the reason is an overlap, how short of time it is if not, and the
// position of its obstacle.
type Distance = (Bool, Int, Int)

fn distance(clash: Change, at: Int) -> Distance {
  if clash.gap() < 0 { (true, 0, at) } else { (false, -clash.spare(), at) }
}

// Returns the obstacles that have one of the `count` nearest reasons, in their order. Each is kept
// whole, even if that makes more than `count` reasons, since finding only some of a performer's
// time wouldn't get the role cast.
pub fn pick(obstacles: [Obstacle], count: Size) -> List<Obstacle> {
  var distances = List<Distance>()
  for at, obstacle in obstacles {
    distances.append(obstacle.clashes.map(clash => distance(clash, at)))
  }

  distances.sort()
  chosen = Set.of(distances.first_items(count).map(each => each.2))
  var kept = List<Obstacle>()
  for at, obstacle in obstacles {
    if chosen.has(at) { kept.push(obstacle) }
  }

  kept
}

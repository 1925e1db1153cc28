// Picks the reasons for a missing role that come nearest to working.
import ./changes { Change }
import ./plan { Obstacle }
import ./play { PerformerId }
import ./rules

// Less is nearer. It's whether the reason is an overlap, how short of time it is if not, and whose
// it is, since reasons are printed in the performers' order.
type Distance = (Bool, Int, PerformerId)

fn distance(clash: Change, performer: PerformerId) -> Distance {
  if clash.gap() < 0 { (true, 0, performer) } else { (false, -clash.spare(), performer) }
}

// Returns the obstacles that have one of the `count` nearest reasons, in their order. Each is kept
// whole, even if that makes more than `count` reasons, since finding only some of a performer's
// time wouldn't get the role cast.
pub fn pick(obstacles: [Obstacle], count: Size) -> List<Obstacle> {
  claim result == obstacles.filter(obstacle => any clash in obstacle.clashes {
    reasons_nearer_than(obstacles, clash, obstacle.performer) < count
  })

  // The director is never shown just some of the time that a performer needs.
  claim every obstacle in result { obstacles.has(obstacle) }

  distances = all_distances(obstacles)
  farthest = cutoff(distances, count) else return []
  prove every obstacle in obstacles {
    every clash in obstacle.clashes {
      (distance(clash, obstacle.performer) <= farthest)
        == (reasons_nearer_than(obstacles, clash, obstacle.performer) < count)
    }
  }

  obstacles.filter(
    obstacle => obstacle.clashes.any(clash => distance(clash, obstacle.performer) <= farthest)
  )
}

fn all_distances(obstacles: [Obstacle]) -> List<Distance> {
  claim every obstacle in obstacles {
    every clash in obstacle.clashes { result.has(distance(clash, obstacle.performer)) }
  }

  claim every clash: Change {
    every performer: PerformerId {
      result.count(other => other < distance(clash, performer))
        == reasons_nearer_than(obstacles, clash, performer)
    }
  }

  var all = List<Distance>()
  for obstacle in obstacles {
    all.append(obstacle.clashes.map(clash => distance(clash, obstacle.performer)))
  }

  all
}

// Returns the farthest of the `count` nearest distances.
fn cutoff(distances: [Distance], count: Size) -> Distance? {
  claim every each in distances {
    (result is some(farthest) and each <= farthest)
      == (distances.count(other => other < each) < count)
  }

  distances.sorted().first_items(count).last()
}

spec fn reasons_nearer_than(obstacles: [Obstacle], clash: Change, performer: PerformerId) -> Int {
  obstacles.sum(
    other => other.clashes.count(
      theirs => rules.is_nearer(theirs, other.performer, clash, performer)
    )
  )
}

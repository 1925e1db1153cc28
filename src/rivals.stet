// Which roles can never be played by one person.
//
// Too little time between two roles doesn't settle that, since a third role may take the performer
// across the stage faster than they could walk around it. Such a role is a *bridge*.
import ./changes { Change }
import ./play { Appearance, Play, RoleId, Seconds }

// Returns the rivals of each role. A role that nobody could play is its own rival.
pub fn of_each_role(play: Play) -> List<Set<RoleId>> {
  worst_case = longest_change(play)
  var rivals = List.filled(play.roles.size, Set<RoleId>()), uncounted = 0
  for at, from in play.appearances {
    safe_after = from.exit.time + worst_case
    routes = routes_from(play, from, safe_after, edit uncounted, _ => true)
    for to in play.appearances[at + 1..] {
      if to.entrance.time >= safe_after { break }
      if routes.has(to) { continue }
      rivals[from.role].add(to.role)
      rivals[to.role].add(from.role)
    }
  }

  rivals
}

// Splits the roles that aren't ignored into groups whose members are all rivals. A group that
// outnumbers its performers shows that roles must go uncast, so the largest are formed first.
pub fn crowds(rivals: [Set<RoleId>], ignored: Set<RoleId>) -> List<List<RoleId>> {
  var overlapping = List<List<RoleId>>(), covered = copy ignored
  for seed in 0..rivals.size {
    if covered.has(seed) { continue }
    crowd = crowd_around(seed, rivals, ignored)
    covered.extend(crowd)
    overlapping.push(crowd)
  }

  var found = List<List<RoleId>>(), placed = copy ignored
  for seed in overlapping.sorted_by(crowd => -crowd.size).flat_map(crowd => crowd) {
    if placed.has(seed) { continue }
    crowd = crowd_around(seed, rivals, placed)
    placed.extend(crowd)
    found.push(crowd)
  }

  found
}

fn crowd_around(seed: RoleId, rivals: [Set<RoleId>], placed: Set<RoleId>) -> List<RoleId> {
  candidates = rivals[seed].keys().filter(role => role != seed and not placed.has(role))
  ranked = candidates.map(role => (-candidates.count(other => rivals[role].has(other)), role))
  var crowd: List<RoleId> = [seed]
  for (_, role) in ranked.sorted() {
    if crowd.all(member => rivals[role].has(member)) { crowd.push(role) }
  }

  crowd
}

// Returns the first of a chain of usable roles that would mend a clash, or none if there's none.
// The effort goes up by one for each appearance that's looked at.
pub fn bridge(
  play: Play,
  clash: Change,
  edit effort: Int,
  is_usable: fn(RoleId) -> Bool,
) -> RoleId? {
  routes = routes_from(play, clash.from, clash.to.entrance.time, edit effort, is_usable)
  first_role_toward(play, routes, clash.to, edit effort)
}

// Making the map of routes, and storing each, take about as long as looking at this many.
const map_effort = 10
const route_effort = 4

// Maps each appearance that someone could get to after `from` to the first role on the way there.
fn routes_from(
  play: Play,
  from: Appearance,
  until: Int,
  edit effort: Int,
  is_usable: fn(RoleId) -> Bool,
) -> Map<Appearance, RoleId> {
  var routes = Map<Appearance, RoleId>()
  start = play.appearances.partition_point(next => next.entrance.time < from.exit.time)
  for next in play.appearances[start..] {
    if next.entrance.time >= until { break }
    effort += 1
    if not is_usable(next.role) { continue }
    if not Change.between(play, from, next).is_clash() {
      routes[next] = next.role
    } else if first_role_toward(play, routes, next, edit effort) is some(first) {
      routes[next] = first
    }
  }

  effort += map_effort + route_effort * routes.size
  routes
}

fn first_role_toward(
  play: Play,
  routes: Map<Appearance, RoleId>,
  next: Appearance,
  edit effort: Int,
) -> RoleId? {
  for end, first in routes {
    effort += 1
    if not Change.between(play, end, next).is_clash() { return first }
  }

  none
}

fn longest_change(play: Play) -> Int {
  longest(play.costumes.map(costume => costume.off))
    + longest(play.doors.flat_map(door => door.walk_to))
    + longest(play.costumes.map(costume => costume.on))
}

fn longest(times: [Seconds]) -> Seconds { times.max() else 0 }

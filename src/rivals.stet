// Which roles can never be played by one person.
//
// Too little time between two roles doesn't settle that, since a third role may take the performer
// across the stage faster than they could walk around it. Such a role is a *bridge*.
import ./changes { Change }
import ./play { Appearance, Play, RoleId, Seconds }

// Returns the rivals of each role. A role that nobody could play is its own rival.
pub fn of_each_role(play: Play) -> List<Set<RoleId>> {
  worst_case = longest_change(play)
  var rivals = List.filled(play.roles.size, Set<RoleId>())
  for at, from in play.appearances {
    safe_after = from.exit.time + worst_case
    routes = Routes.after(play, from, safe_after, _ => true)
    for to in play.appearances[at + 1..] {
      if to.entrance.time >= safe_after { break }
      if routes.first_roles.has(to) { continue }
      rivals[from.role].add(to.role)
      rivals[to.role].add(from.role)
    }
  }

  rivals
}

// Splits the roles that aren't ignored into groups whose members are all rivals. A group that
// outnumbers its performers shows that some must be left out, so the largest are formed first.
pub fn crowds(rivals: [Set<RoleId>], ignored: Set<RoleId>) -> List<List<RoleId>> {
  var overlapping = List<List<RoleId>>(), covered = copy ignored
  for seed in 0..rivals.size {
    if covered.has(seed) { continue }
    crowd = crowd_around(seed, rivals, ignored)
    covered.extend(crowd)
    overlapping.push(crowd)
  }

  var found = List<List<RoleId>>(), placed = copy ignored
  for seed in overlapping.sorted_by(crowd => -crowd.size).flat_map(crowd => crowd) {
    if placed.has(seed) { continue }
    crowd = crowd_around(seed, rivals, placed)
    placed.extend(crowd)
    found.push(crowd)
  }

  found
}

fn crowd_around(seed: RoleId, rivals: [Set<RoleId>], placed: Set<RoleId>) -> List<RoleId> {
  candidates = rivals[seed].keys().filter(role => role != seed and not placed.has(role))
  ranked = candidates.map(role => (-candidates.count(other => rivals[role].has(other)), role))
  var crowd: List<RoleId> = [seed]
  for (_, role) in ranked.sorted() {
    if crowd.all(member => rivals[role].has(member)) { crowd.push(role) }
  }

  crowd
}

// Returns the first of a chain of usable roles that would mend a clash, if there is one, and how
// many looks it took to find out.
pub fn bridge(play: Play, clash: Change, is_usable: fn(RoleId) -> Bool) -> (RoleId?, Int) {
  var routes = Routes.after(play, clash.from, clash.to.entrance.time, is_usable)
  role = routes.first_role_toward(play, clash.to)
  (role, routes.looks)
}

// Where someone could get to after an appearance.
type Routes {
  first_roles: Map<Appearance, RoleId> = Map(),  // The first role on the way to each appearance.
  looks: Int,                                    // What these have cost so far.
}

// Making the map of routes, and storing each, take about as long as this many looks.
const looks_per_map = 10
const looks_per_route = 4

fn Routes.after(play: Play, from: Appearance, until: Int, is_usable: fn(RoleId) -> Bool) -> Routes {
  start = play.appearances.partition_point(next => next.entrance.time < from.exit.time)
  later = play.appearances[start..]
  in_reach = later[..later.partition_point(next => next.entrance.time < until)]
  var routes = Routes { looks: looks_per_map + in_reach.size }
  for next in in_reach {
    if not is_usable(next.role) { continue }
    if not Change.between(play, from, next).is_clash() {
      routes.first_roles[next] = next.role
    } else if routes.first_role_toward(play, next) is some(first) {
      routes.first_roles[next] = first
    }
  }

  routes.looks += looks_per_route * routes.first_roles.size
  routes
}

fn Routes.first_role_toward(edit self, play: Play, next: Appearance) -> RoleId? {
  for end, first in @first_roles {
    @looks += 1
    if not Change.between(play, end, next).is_clash() { return first }
  }

  none
}

fn longest_change(play: Play) -> Int {
  longest(play.costumes.map(costume => costume.off))
    + longest(play.doors.flat_map(door => door.walk_to))
    + longest(play.costumes.map(costume => costume.on))
}

fn longest(times: [Seconds]) -> Seconds { times.max() else 0 }

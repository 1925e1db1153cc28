// Small generated plays, and a slow, obvious reading of the spec that shares no code with the
// program.
import random

pub data Stint { role: Size, on: Size, off: Size, in_door: Size, out_door: Size }

pub data Sketch {
  walks: List<Size>,  // The walk between two different doors a and b is at a + b - 1.
  on: List<Size>,
  off: List<Size>,
  costume_of: List<Size>,
  willing: List<List<Bool>>,  // By performer, and then by role.
  stints: List<Stint>,
  fixes: List<(Size, Size)>,  // A role and a performer.
  leads: List<Size> = [],
  optional: List<Size> = [],
  scene_ends: List<Size>,
  layout: u32,  // Chooses among the ways to write the same play.
}

// Times are only a few seconds, so that ties and near misses are common. Walks are long beside the
// stints, so that crossing the stage often matters.
pub fn Sketch.new(seed: u32) -> Sketch {
  var rng = random.new(seed), stints = List<Stint>()
  roles = rng.between(1, 6)
  for role in 0..roles {
    var time = rng.below(14)
    for _ in 0..rng.between(1, 2) {
      off = time + rng.between(1, 2)
      stints.push(Stint { role, on: time, off, in_door: rng.below(3), out_door: rng.below(3) })
      time = off + rng.below(10)
    }
  }

  performers = rng.between(1, 3)
  Sketch {
    walks: List.filled_by(3, _ => Size(rng.below(8))),
    on: List.filled_by(2, _ => Size(rng.below(3))),
    off: List.filled_by(2, _ => Size(rng.below(2))),
    costume_of: List.filled_by(roles, _ => Size(rng.below(2))),
    willing: List.filled_by(performers, _ => List.filled_by(roles, _ => rng.chance(0.8))),
    stints,
    fixes: List.filled_by(rng.below(5), _ => (Size(rng.below(roles)), Size(rng.below(performers)))),
    scene_ends: scene_ends(edit rng),
    layout: seed,
  }
}

// Scenes range from the whole play to a second or two, and many of the short ones have no cues.
fn scene_ends(edit rng: random.Rng) -> List<Size> {
  chance = rng.choice([0.05, 0.3, 0.5, 0.7]) else 0.0
  var ends = List<Size>()
  for time in 1..26 {
    if rng.chance(chance) { ends.push(time) }
  }

  ends + [60]
}

// Returns the same play at a slower pace, so that its times run to minutes or hours.
pub fn Sketch.slowed(self, factor: Size) -> Sketch {
  Sketch {
    ..self,
    walks: @walks.map(time => Size(time * factor)),
    on: @on.map(time => Size(time * factor)),
    off: @off.map(time => Size(time * factor)),
    stints: @stints.map(stint => Stint { ..stint, on: stint.on * factor, off: stint.off * factor }),
    scene_ends: @scene_ends.map(time => Size(time * factor)),
  }
}

// Returns the play with two more roles. The first is fixed to someone before any other, and has no
// time to walk between its doors, so it needs a bridge. The second may be fixed to anyone. A play
// that would then have too many castings to try is left as it is.
pub fn Sketch.with_crossing(self) -> Sketch {
  if @costume_of.size > 4 { return self }
  var rng = random.stream(@layout, 1)
  guard = @costume_of.size
  page = guard + 1
  at = rng.below(14)
  var fixes = copy @fixes
  fixes.insert(rng.below(fixes.size + 1), (page, Size(rng.below(@willing.size))))
  Sketch {
    ..self,
    walks: [7, @walks[1], @walks[2]],
    costume_of: @costume_of + [0, 0],
    willing: @willing.map(row => row + [true, true]),
    stints: @stints + [
      Stint { role: guard, on: at, off: at + 1, in_door: 0, out_door: 0 },
      Stint { role: page, on: at + 2, off: at + 3, in_door: 0, out_door: 1 },
      Stint { role: guard, on: at + 5, off: at + 6, in_door: 1, out_door: 1 },
    ],
    fixes: [(guard, 0)] + fixes,
  }
}

// Returns the play with a rank drawn for each role.
pub fn Sketch.ranked(self) -> Sketch {
  var rng = random.stream(@layout, 2), leads = List<Size>(), optional = List<Size>()
  for role in 0..@costume_of.size {
    match rng.below(3) {
      0 => leads.push(role)
      1 => optional.push(role)
      else => {}
    }
  }

  Sketch { ..self, leads, optional }
}

// This is 0 for a lead, 1 for an ordinary role and 2 for an optional one.
pub fn Sketch.rank(self, role: Size) -> Int {
  if @leads.has(role) { 0 } else if @optional.has(role) { 2 } else { 1 }
}

pub fn Sketch.duration(self) -> Size { @scene_ends[@scene_ends.size - 1] }

pub fn Sketch.scene_start(self, scene: Size) -> Size {
  if scene == 0 { 0 } else { @scene_ends[scene - 1] }
}

// Returns the scene that the second after this time belongs to.
pub fn Sketch.scene_at(self, time: Size) -> Size { @scene_ends.count(end => end <= time) }

pub fn clock(time: Int) -> Text { "{time / 60}:{time % 60 / 10}{time % 10}" }

pub fn Sketch.text(self) -> Text {
  var rng = random.new(@layout), lines: List<Text> = ["doors: d0, d1, d2"]
  for (a, b) in [(0, 1), (0, 2), (1, 2)] {
    pair = if rng.chance(0.5) { "d{a}, d{b}" } else { "d{b}, d{a}" }
    lines.push("walk {pair}: {clock(@walks[a + b - 1])}")
  }

  for at, on in @on {
    lines.push("costume c{at}: on {clock(on)}, off {clock(@off[at])}")
  }

  for role, costume in @costume_of { lines.push("roles in c{costume}: r{role}") }
  for performer in 0..@willing.size { lines.push("performer p{performer}: {@offer(performer)}") }
  for (role, performer) in @fixes { lines.push("fix r{role}: p{performer}") }
  for role in @leads { lines.push("leads: r{role}") }
  if not @optional.is_empty() {
    lines.push("optional: {@optional.map(role => "r{role}").join(", ")}")
  }

  scenes = @scene_lines(edit rng)
  (if rng.chance(0.5) { lines + scenes } else { scenes + lines }).join("\n")
}

// Says whether a performer lists the roles that they offer, and so refuses none.
pub fn Sketch.lists_offers(self, performer: Size) -> Bool {
  var rng = random.stream(@layout, 3 + performer)
  @willing[performer].has(true) and rng.chance(0.5)
}

fn Sketch.offer(self, performer: Size) -> Text {
  var offered = List<Text>(), refused = List<Text>()
  for role, is_willing in @willing[performer] {
    if is_willing { offered.push("r{role}") } else { refused.push("r{role}") }
  }

  if @lists_offers(performer) { return offered.join(", ") }
  if refused.is_empty() { "any" } else { "any except {refused.join(", ")}" }
}

// Writes each scene with its cues in no particular order. A cue that falls between two scenes may
// be written in either, but a role that steps out and straight back in has its exit written first.
fn Sketch.scene_lines(self, edit rng: random.Rng) -> List<Text> {
  var cues = List<(Size, Int, Text)>(), ranks = Map<(Size, Size), Int>()
  closing = rng.choice([[], ["exit"], ["enter", "exit"]]) else []
  for Stint { role, on, off, in_door, out_door } in @stints {
    for (time, verb, door) in [(on, "enter", in_door), (off, "exit", out_door)] {
      scene = @scene_at(if closing.has(verb) { max(time - 1, 0) } else { time })
      rank = ranks.get_or_insert((role, time), rng.below(100))
      cues.push((scene, rank, "{clock(time - @scene_start(scene))} {verb} d{door}: r{role}"))
    }
  }

  cues.sort_by(cue => cue.1)
  var lines = List<Text>()
  for scene, end in @scene_ends {
    lines.push("scene s{scene}: {clock(end - @scene_start(scene))}")
    lines.append(cues.filter(cue => cue.0 == scene).map(cue => cue.2))
  }

  lines
}

// Acts out one performer's evening, a second at a time.
pub fn Sketch.can_play(self, casting: [Size?], performer: Size) -> Bool {
  var last: Stint? = none
  for second in 0..@duration() {
    for stint in @stints {
      if stint.on != second or casting[stint.role] != performer { continue }
      if not @willing[performer][stint.role] { return false }
      if last is some(before) {
        var ready = before.off
        if before.out_door != stint.in_door { ready += @walks[before.out_door + stint.in_door - 1] }
        if @costume_of[before.role] != @costume_of[stint.role] {
          ready += @off[@costume_of[before.role]] + @on[@costume_of[stint.role]]
        }

        if ready > second { return false }
      }

      last = stint
    }
  }

  true
}

// Says whether the casting would work as it is if this performer agreed to take the role too.
pub fn Sketch.could_be_talked_into(self, casting: [Size?], performer: Size, role: Size) -> Bool {
  var agreed = copy self, tried = copy casting
  agreed.willing[performer][role] = true
  tried[role] = performer
  agreed.can_play(tried, performer)
}

// Returns the casting without this performer's unfixed roles that rank below the one that's wanted.
pub fn Sketch.giving_way(self, casting: [Size?], performer: Size, wanted: Size) -> List<Size?> {
  var left = copy casting
  for role, chosen in casting {
    if chosen != performer or @fixes.has((role, performer)) { continue }
    if @rank(role) > @rank(wanted) { left[role] = none }
  }

  left
}

// Returns every casting that keeps the rules, and each fixed assignment that can be kept along with
// the earlier ones.
pub fn Sketch.castings(self) -> List<List<Size?>> {
  var all: List<List<Size?>> = [[]]
  options: List<Size?> = List.filled_by(@willing.size + 1, at => Size.of(at - 1))
  for _ in @costume_of {
    all = all.flat_map(start => options.map(option => start + [option]))
  }

  for performer in 0..@willing.size { all.retain(casting => @can_play(casting, performer)) }
  for (role, performer) in @fixes {
    keeping = all.filter(casting => casting[role] == performer)
    if not keeping.is_empty() { all = keeping }
  }

  all
}

// What a performer does between one stint and their next.
pub data Switch {
  performer: Size,
  from: Stint,
  to: Stint,
  undress: Int,
  walk: Int,
  dress: Int,
  spare: Int,
}

pub fn Sketch.track(self, casting: [Size?], performer: Size) -> List<Stint> {
  @stints.filter(stint => casting[stint.role] == performer).sorted_by(stint => stint.on)
}

pub fn Sketch.switches(self, casting: [Size?], performer: Size) -> List<Switch> {
  track = @track(casting, performer)
  List.filled_by(max(track.size - 1, 0), at => {
    from = track[at]
    to = track[at + 1]
    worn = @costume_of[from.role]
    wanted = @costume_of[to.role]
    undress = if worn == wanted { 0 } else { @off[worn] }
    dress = if worn == wanted { 0 } else { @on[wanted] }
    walk = if from.out_door == to.in_door { 0 } else { @walks[from.out_door + to.in_door - 1] }
    Switch {
      performer,
      from,
      to,
      undress,
      walk,
      dress,
      spare: to.on - from.off - undress - walk - dress,
    }
  })
}

// Returns everything that could be called out, tightest first, and the earlier of two that tie.
pub fn Sketch.tightest(self, casting: [Size?]) -> List<Switch> {
  var all = List<Switch>()
  for performer in 0..@willing.size { all.append(@switches(casting, performer)) }
  all.retain(switch => switch.undress + switch.walk + switch.dress > 0)
  all.sorted_by(switch => (switch.spare, switch.from.off))
}

pub fn gaps(casting: [Size?]) -> Size { casting.count(performer => performer is none) }

// Counts the uncast leads, ordinary roles and optional roles. Less is better.
pub fn Sketch.gaps_by_rank(self, casting: [Size?]) -> List<Size> {
  var counts: List<Size> = [0, 0, 0]
  for role, performer in casting {
    if performer is none { counts[@rank(role)] += 1 }
  }

  counts
}

// Returns the uncast leads, then the uncast ordinary roles, and then the cut ones.
pub fn Sketch.left_out(self, casting: [Size?]) -> List<Size> {
  var roles = List<Size>()
  for rank in 0..3 {
    for role, performer in casting {
      if performer is none and @rank(role) == rank { roles.push(role) }
    }
  }

  roles
}

test "the plays have roles that stay on across scenes, and changes that span an interval" {
  sketches = List.filled_by(100, seed => Sketch.new(u32(seed)))
  expect sketches.count(sketch => sketch.has_role_that_stays_on()) >= 20
  expect sketches.count(sketch => sketch.has_change_across_an_interval()) >= 20
}

fn Sketch.has_role_that_stays_on(self) -> Bool {
  @stints.any(stint => @scene_at(stint.on) != @scene_at(stint.off - 1))
}

fn Sketch.has_change_across_an_interval(self) -> Bool {
  best = @castings().min_by(casting => gaps(casting)) else panic("casting nobody is always valid")
  for scene, end in @scene_ends {
    before = @stints.filter(stint => stint.off < @scene_start(scene))
    after = @stints.filter(stint => stint.on > end)
    if before.size + after.size < @stints.size { continue }
    leaving = before.filter_map(stint => best[stint.role])
    if after.filter_map(stint => best[stint.role]).any(performer => leaving.has(performer)) {
      return true
    }
  }

  false
}

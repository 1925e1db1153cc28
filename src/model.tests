// Small generated plays, and a slow, obvious reading of the spec that shares no code with the
// program.
import random
import ./play { clock }

pub data Stint { role: Size, on: Size, off: Size, in_door: Size, out_door: Size }

pub data Sketch {
  walks: List<Size>,  // The walk between two different doors a and b is at a + b - 1.
  on: List<Size>,
  off: List<Size>,
  costume_of: List<Size>,
  willing: List<List<Bool>>,  // By performer, and then by role.
  stints: List<Stint>,
  fixes: List<(Size, Size)>,  // A role and a performer.
}

// Times are only a few seconds, so that ties and near misses are common. Walks are long beside the
// stints, so that crossing the stage often matters.
pub fn Sketch.new(seed: u32) -> Sketch {
  var rng = random.new(seed), stints = List<Stint>()
  roles = rng.between(1, 6)
  for role in 0..roles {
    var time = rng.below(14)
    for _ in 0..rng.between(1, 2) {
      off = time + rng.between(1, 2)
      stints.push(Stint { role, on: time, off, in_door: rng.below(3), out_door: rng.below(3) })
      time = off + rng.below(10)
    }
  }

  performers = rng.between(1, 3)
  Sketch {
    walks: List.filled_by(3, _ => Size(rng.below(8))),
    on: List.filled_by(2, _ => Size(rng.below(3))),
    off: List.filled_by(2, _ => Size(rng.below(2))),
    costume_of: List.filled_by(roles, _ => Size(rng.below(2))),
    willing: List.filled_by(performers, _ => List.filled_by(roles, _ => rng.chance(0.8))),
    stints,
    fixes: List.filled_by(rng.below(5), _ => (Size(rng.below(roles)), Size(rng.below(performers)))),
  }
}

pub fn Sketch.text(self) -> Text {
  var lines: List<Text> = ["doors: d0, d1, d2", "scene All: 1:00"]
  for at, pair in ["d0, d1", "d0, d2", "d1, d2"] { lines.push("walk {pair}: {clock(@walks[at])}") }
  for at, on in @on {
    lines.push("costume c{at}: on {clock(on)}, off {clock(@off[at])}")
  }

  for role, costume in @costume_of { lines.push("roles in c{costume}: r{role}") }
  for performer, row in @willing {
    var refused = List<Text>()
    for role, is_willing in row {
      if not is_willing { refused.push("r{role}") }
    }

    except = if refused.is_empty() { "" } else { " except {refused.join(", ")}" }
    lines.push("performer p{performer}: any{except}")
  }

  for stint in @stints {
    lines.push("{clock(stint.on)} enter d{stint.in_door}: r{stint.role}")
    lines.push("{clock(stint.off)} exit d{stint.out_door}: r{stint.role}")
  }

  for (role, performer) in @fixes { lines.push("fix r{role}: p{performer}") }
  lines.join("\n")
}

// Acts out one performer's evening, a second at a time.
fn Sketch.can_play(self, casting: [Size?], performer: Size) -> Bool {
  var last: Stint? = none
  for second in 0..60 {
    for stint in @stints {
      if stint.on != second or casting[stint.role] != performer { continue }
      if not @willing[performer][stint.role] { return false }
      if last is some(before) {
        var ready = before.off
        if before.out_door != stint.in_door { ready += @walks[before.out_door + stint.in_door - 1] }
        if @costume_of[before.role] != @costume_of[stint.role] {
          ready += @off[@costume_of[before.role]] + @on[@costume_of[stint.role]]
        }

        if ready > second { return false }
      }

      last = stint
    }
  }

  true
}

// Returns every casting that keeps the rules, and each fixed assignment that can be kept along with
// the earlier ones.
pub fn Sketch.castings(self) -> List<List<Size?>> {
  var all: List<List<Size?>> = [[]]
  options: List<Size?> = List.filled_by(@willing.size + 1, at => Size.of(at - 1))
  for _ in @costume_of {
    all = all.flat_map(start => options.map(option => start + [option]))
  }

  for performer in 0..@willing.size { all.retain(casting => @can_play(casting, performer)) }
  for (role, performer) in @fixes {
    keeping = all.filter(casting => casting[role] == performer)
    if not keeping.is_empty() { all = keeping }
  }

  all
}

pub fn gaps(casting: [Size?]) -> Size { casting.count(performer => performer is none) }

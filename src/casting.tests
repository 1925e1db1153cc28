import ./conflicts { Conflict, Reason }
import ./fixtures { crossing, staged, trio }
import ./model { Sketch, gaps }
import ./play { Fix }
import ./script
import ./wording

test "the casting is one of the best that the model finds" (seed: u32) {
  plain = each(Sketch.new(seed), Sketch.new(seed).with_crossing())
  sketch = each(plain, plain.ranked())
  plan = cast(script.read(sketch.text()))
  castings = sketch.castings()
  expect castings.has(plan.casting)
  expect castings.map(casting => sketch.gaps_by_rank(casting)).min()
    == sketch.gaps_by_rank(plan.casting)
  expect gaps(plan.casting) == plan.missing_roles.size
  expect plan.least_missing == plan.play.missing_counts(plan.casting)
  expect Set.of(plan.conflicts.map(conflict => (conflict.fix.role, conflict.fix.performer)))
    == Set.of(sketch.fixes.filter(((role, performer)) => plan.casting[role] != performer))
}

test "a search that's cut short is still valid, and claims no more than is true" (seed: u32) {
  sketch = Sketch.new(seed)
  play = script.read(sketch.text())
  plan = cast_within(play, Limits { ..Limits.of(play), steps: each(0, 2) })
  castings = sketch.castings()
  expect castings.has(plan.casting)
  expect castings.all(casting => gaps(casting) >= plan.least_missing[0])
}

test "whenever a casting that's better by rank was missed, the report says so" {
  set_time_limit(120s)
  var missed = 0
  for seed in 0..1000 {
    sketch = Sketch.new(u32(seed)).with_crossing().ranked()
    play = script.read(sketch.text())
    castings = sketch.castings()
    best = castings.map(casting => sketch.gaps_by_rank(casting)).min()
    for steps in [0, 3, 6, 12] {
      limits = Limits { ..Limits.of(play), steps }
      var search = Search.new(play)
      search.pin_fixes(limits)
      outcome = search.find_best(limits)
      expect castings.all(casting => play.missing_counts(casting) >= outcome.least_missing)

      // With no trading, the casting is often short of the best.
      var draft = Draft.of(play, outcome.casting)
      draft.fill()
      expect castings.has(draft.casting)
      if sketch.gaps_by_rank(draft.casting) == best { continue }
      missed += 1
      plan = Plan.new(play, draft.casting, outcome.least_missing)
      expect wording.problems(plan).last()?.headline == "The search was cut short"
      expect wording.problems(plan, 0).last() == wording.problems(plan).last()
    }
  }

  expect missed >= 50
}

test "however early the search stops, no role is left out that lesser ones could make way for" {
  set_time_limit(120s)
  for seed in 0..1000 {
    sketch = Sketch.new(u32(seed)).with_crossing().ranked()
    play = script.read(sketch.text())

    // Filling alone has to see to it, from any casting that's valid.
    castings = sketch.castings()
    var draft = Draft.of(play, castings[seed % castings.size])
    draft.fill()
    limits = Limits { ..Limits.of(play), steps: seed % 7 }
    for casting in [draft.casting, cast_within(play, limits).casting] {
      expect castings.has(casting)
      for role, chosen in casting {
        if chosen is not none { continue }
        for performer in 0..sketch.willing.size {
          var tried = sketch.giving_way(casting, performer, role)
          tried[role] = performer
          expect not sketch.can_play(tried, performer)
        }
      }
    }
  }
}

const one_long_or_two_short = """
  roles in Cloak: Narrator, Ox, Ass
  performer Ann: any
  0:00 enter Left: Narrator, Ox
  1:00 exit Left: Ox
  2:00 enter Left: Ass
  3:00 exit Left: Narrator, Ass
  """

test "a role is given up if that gets two others cast" {
  expect cast(staged(one_long_or_two_short)).casting == [none, 0, 0]
}

test "the director is told when the search was cut short" {
  plan = Plan.new(staged(one_long_or_two_short), [0, none, none], [1])
  expect wording.problems(plan).last()?.reasons
    == ["There were too many castings to try. Another might cover up to 1 more role."]
}

test "a lead outweighs any number of ordinary roles, and an ordinary role any optional ones" {
  ranks = each("leads: Narrator", "optional: Ox, Ass")
  expect cast(staged("{one_long_or_two_short}\n{ranks}")).casting == [0, none, none]
}

test "with ranks, a search that was cut short may have missed more important roles" {
  play = staged(
    "{one_long_or_two_short}\n{each("leads: Narrator, Ox, Ass", "optional: Narrator, Ox, Ass")}"
  )
  expect wording.problems(Plan.new(play, [0, none, none], [1])).last()?.reasons == [
    "There were too many castings to try. Another might cover more roles, or more important ones.",
  ]
}

test "a role that needs a bridge goes to someone who will play that too" {
  play = staged("{crossing}\nperformer Ann: Guard\nperformer Bob: Page\nperformer Cy: any")
  expect cast(play).casting == [2, 2]
}

test "a play may have no performers" { expect cast(staged(crossing)).missing_roles.size == 2 }

test "a fixed assignment is kept even if it costs roles" {
  expect cast(staged("{one_long_or_two_short}\nfix Narrator: Ann")).casting == [0, none, none]
}

test "a fixed role gets the bridge that it needs" {
  plan = cast(staged("{crossing}\nperformer Ann: any\nperformer Bob: any\nfix Guard: Bob"))
  expect plan.casting == [1, 1] and plan.is_complete()
}

fn first_problem(lines: Str) -> Text {
  problem = wording.problems(cast(staged(lines)))[0]
  "{problem.headline}. {problem.reasons.join(" ")}"
}

test "each kind of conflict is explained" {
  pair = "{trio}\nperformer Ann: any\nperformer Bob: Ox"
  expect first_problem("{pair}\nfix Angel: Bob")
    == "Conflict: Bob can't be fixed as Angel. Bob hasn't offered to play it. Ann plays it instead."
  expect first_problem("{pair}\nfix Ox: Bob\nfix Ox: Ann")
    == "Conflict: Ann can't be fixed as Ox. It's also fixed to Bob. Bob plays it instead."
  expect first_problem("{pair}\nfix Ox: Ann\nfix Angel: Ann")
    == "Conflict: Ann can't be fixed as Angel. Angel and Ox are on stage together in Night."
  expect first_problem("{crossing}\nperformer Ann: Guard\nfix Guard: Ann")
    == "Conflict: Ann can't be fixed as Guard. Guard's return in Night needs 2:00 and has 0:30."
}

test "a fixed role can't take away the bridge that an earlier one needs" {
  people = "performer Ann: any\nperformer Bob: any\nfix Guard: Ann\nfix Page: Bob"
  plan = cast(staged("{crossing}\n{people}"))
  expect plan.conflicts.map(conflict => conflict.reason) == [:no_bridge]
  expect wording.problems(plan)[0].reasons == [
    "No way was found to keep it and get other fixed roles across the stage in time.",
    "Ann plays it instead.",
  ]
}

test "a conflict is blamed on the assignment that won, and not on one listed below it" {
  people = "{trio}\nperformer Ann: any\nperformer Bob: any"
  expect first_problem("{people}\nfix Angel: Ann\nfix Ox: Ann\nfix Ox: Bob")
    == "Conflict: Ann can't be fixed as Ox. Angel and Ox are on stage together in Night. Bob plays it instead."
}

test "a conflict is blamed on its overlap, and not on a return that's short of time" {
  ox = "roles in Cloak: Ox\n1:45 enter Left: Ox\n3:00 exit Left: Ox"
  expect first_problem("{crossing}\n{ox}\nperformer Ann: any\nfix Ox: Ann\nfix Guard: Ann")
    == "Conflict: Ann can't be fixed as Guard. Guard and Ox are on stage together in Night."
}

test "a conflict has the same reason whatever is fixed below it" (seed: u32) {
  sketch = each(Sketch.new(seed), Sketch.new(seed).with_crossing())
  conflicts = cast(script.read(sketch.text())).conflicts
  for count in 0..sketch.fixes.size {
    shorter = Sketch { ..sketch, fixes: sketch.fixes[..count] }
    expected = cast(script.read(shorter.text())).conflicts
    expect conflicts.first_items(expected.size) == expected
  }
}

test "an assignment that the search gave up on isn't blamed on a clash" {
  play = staged("{crossing}\nperformer Ann: any\nperformer Bob: any\nfix Guard: Bob")
  limits = Limits { ..Limits.of(play), steps_per_fix: 0, steps: 9 }
  expect wording.problems(cast_within(play, limits))[0].reasons
    == ["The search was cut short before it found a way to keep it.", "Ann plays it instead."]
}

fn Limits.with_no_steps(self) -> Limits { Limits { ..self, steps_per_fix: 0, steps: 0 } }

test "unless the search was cut short, no casting could settle a conflict" {
  set_time_limit(120s)
  var reasons = List<Reason>()
  for seed in 0..2000 {
    sketch = Sketch.new(u32(seed)).with_crossing()
    play = script.read(sketch.text())
    var limits = Limits.of(play)
    if seed % 3 == 0 { limits = limits.with_no_steps() }
    if seed % 3 == 1 and seed > 1000 { limits.looks = 0 }
    plan = cast_within(play, limits)
    for Conflict { fix, reason } in plan.conflicts {
      reasons.push(reason)
      if reason is :cut_short {
        expect limits.steps == 0 or limits.looks == 0
        continue
      }

      dropped = (fix.role, fix.performer)
      above = sketch.fixes[..sketch.fixes.find(dropped) else 0]
      kept = above.filter(((role, performer)) => plan.casting[role] == performer)
      castings = Sketch { ..sketch, fixes: kept }.castings()
      expect castings.all(casting => casting[fix.role] != fix.performer)
    }
  }

  expect reasons.has(:no_bridge) and reasons.has(:cut_short)
}

fn kept_fixes(plan: Plan) -> Set<Fix> {
  Set.of(plan.play.fixes.filter(fix => plan.casting[fix.role] == fix.performer))
}

test "ranks never cost a fixed assignment, even one that the search gave up on" {
  set_time_limit(120s)
  for seed in 0..1000 {
    sketch = Sketch.new(u32(seed)).with_crossing()
    plain = script.read(sketch.text())
    ranked = script.read(sketch.ranked().text())
    for limits in [Limits.of(plain).with_no_steps(), Limits.of(plain)] {
      expect kept_fixes(cast_within(ranked, limits)).has_all(kept_fixes(cast_within(plain, limits)))
    }
  }
}

// Each child is fixed to an angel, who has to cross the stage as a villager. The last two to be
// fixed offer just the villagers that the others try first. Then comes Tom, whose way is free.
fn choir(angels: Size, villagers: Size) -> Text {
  names = List.filled_by(angels, at => "Angel {at}").join(", ")
  crowd = List.filled_by(villagers, at => "Villager {at}").join(", ")
  children = List.filled_by(angels, at => {
    offer = if at < 2 { "Angel {at}, Villager 0, Villager 1" } else { "any except Guard, Page" }
    "performer Child {at}: {offer}"
  })

  fixes = List.filled_by(angels, at => "fix Angel {at}: Child {at}").reversed()
  """
    roles in Cloak: {names}, {crowd}
    5:00 enter Left: {names}
    6:00 exit Left: {names}
    6:05 enter Left: {crowd}
    6:20 exit Right: {crowd}
    6:30 enter Right: {names}
    7:00 exit Right: {names}
    {(children + fixes).join("\n")}
    {crossing}
    performer Una: Guard, Page
    performer Tom: Guard, Page
    fix Guard: Tom
    """
}

test "however many looks earlier assignments use up, a later one that's easy is kept" {
  play = staged(choir(each(6, 9), 6))
  for looks in 20_000..200_000 by 9000 {
    expect kept_fixes(cast_within(play, Limits { ..Limits.of(play), steps: 0, looks }))
      .has(play.fixes.last() else panic("Tom is fixed"))
  }
}

test "an assignment may use nearly all of the looks, however many are listed below it" {
  lambs = List.filled_by(50, at => {
    "roles in Cloak: Lamb {at}\n9:00 enter Left: Lamb {at}\n9:30 exit Left: Lamb {at}\nfix Lamb {at}: Una"
  })

  play = staged("{choir(6, 6)}\n{lambs.join("\n")}")
  undecided = [100_000, 0].map(looks => {
    cast_within(play, Limits { ..Limits.of(play), steps: 0, looks }).undecided
  })

  expect undecided[0].is_empty() and not undecided[1].is_empty()
}

test "ranks never cost a fixed assignment, wherever the looks run out" {
  set_time_limit(120s)
  plain = staged(choir(7, 5))
  ranked = staged("{choir(7, 5)}\n{each("leads: Angel 6", "optional: Guard, Villager 0")}")
  for looks in 0..30_000 by 1000 {
    limits = Limits { ..Limits.of(plain), steps: 99, looks }
    expect kept_fixes(cast_within(ranked, limits)).has_all(kept_fixes(cast_within(plain, limits)))
  }
}

// Few small plays make the search take back a choice, so this goes through many.
test "the search itself finds the best casting, with no help from trading" {
  set_time_limit(120s)
  for seed in 0..3000 {
    plain = Sketch { ..Sketch.new(u32(seed)), fixes: [] }
    castings = plain.castings()
    for sketch in [plain, plain.ranked()] {
      play = script.read(sketch.text())
      var search = Search.new(play)
      outcome = search.find_best(Limits.of(play))
      expect castings.has(outcome.casting)
      expect castings.map(casting => sketch.gaps_by_rank(casting)).min()
        == sketch.gaps_by_rank(outcome.casting)
    }
  }
}

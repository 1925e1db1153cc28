import ./fixtures { crossing, staged, trio }

const ann: PerformerId = 0
const bob: PerformerId = 1

fn two_performers() -> Play { staged("{trio}\nperformer Ann: any\nperformer Bob: Ox") }

test "a casting is valid if everyone is willing and on time" {
  expect is_valid(two_performers(), [ann, bob, ann])
  expect is_valid(two_performers(), [none, none, none])
}

test "overlaps, unwilling or unknown performers and missing roles are refused" {
  expect not is_valid(two_performers(), [ann, ann, none])
  expect not is_valid(two_performers(), [ann, bob, bob])
  expect not is_valid(two_performers(), [ann, 2, ann])
  expect not is_valid(two_performers(), [ann, bob])
}

test "a role may be playable only along with another" {
  play = staged("{crossing}\nperformer Ann: any")
  expect is_valid(play, [ann, ann])
  expect not is_valid(play, [ann, none])
}

test "an uncast role comes with what stops each willing performer" {
  plan = Plan.new(staged("{trio}\nperformer Ann: any\nperformer Bob: Angel"), [ann, none, ann], [1])
  expect plan.roles_of(ann) == [0, 2]
  expect plan.changes(ann).map(change => change.spare()) == [10]
  expect plan.missing_roles.map(missing => missing.role) == [1]
  [obstacle] = plan.missing_roles[0].obstacles else panic("only Ann is willing")
  expect obstacle.performer == ann and obstacle.clashes.map(clash => clash.gap()) == [-60]
}

test "the tightest changes come first, and stepping out and back in isn't one" {
  returns =
    "5:01 enter Right: Shepherd\n6:00 exit Left: Shepherd\n3:35 enter Left: Ox\n3:50 exit Left: Ox"
  play = staged("{trio}\n{returns}\nperformer Ann: any\nperformer Bob: Ox")
  plan = Plan.new(play, [ann, bob, ann], [0])
  expect plan.tightest(9).map(tight => (tight.performer, tight.change.spare()))
    == [(bob, 5), (ann, 10)]
  expect plan.tightest(1).map(tight => tight.performer) == [bob]
}

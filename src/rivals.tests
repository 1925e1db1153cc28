import ./fixtures { crossing, staged, trio }

fn rivals_in(lines: Str) -> List<List<RoleId>> {
  of_each_role(staged(lines)).map(rivals => rivals.keys().sorted())
}

test "roles are rivals if they overlap or leave too little time" {
  expect rivals_in(trio) == [[1], [0], []]
  expect rivals_in(trio.replace("4:00 enter", "3:49 enter")) == [[1, 2], [0], [0]]
}

test "a role is its own rival if no bridge gets it to its next entrance" {
  expect rivals_in(crossing) == [[], []]
  expect rivals_in(crossing.replace("1:20 exit Right", "1:20 exit Left")) == [[0, 1], [0]]
}

test "a bridge has to be usable" {
  play = staged(crossing)
  clash = Change.between(play, play.appearances[0], play.appearances[2])
  expect bridge(play, clash, _ => true).0 == 1
  expect bridge(play, clash, role => role != 1).0 is none
}

expect crowds(of_each_role(staged(trio)), Set()) == [[0, 1], [2]]
expect crowds(of_each_role(staged(trio)), Set.of([0])) == [[1], [2]]

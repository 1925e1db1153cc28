import ./statements

test "each kind's example is a line of that kind, and can be read" {
  kind = each(Kind.all)
  parts = Parts.of(kind.example)
  expect parts.kind == kind and parts.subject.is_empty() != kind.has_subject
  expect statements.read(kind.example).size == 1
}

test "a line is split after its keyword, and at the next colon" {
  walk = Parts.of("\u{a0}WALK\tLeft, Right : 2:30 ")
  expect walk.kind == :walk and walk.subject == "Left, Right" and walk.body == " 2:30"
  cue = Parts.of("0:30 enter Left:Ox")
  expect cue.keyword == "0:30" and cue.subject == "enter Left" and cue.body == "Ox"
  expect Parts.of("doors").body is none
}

test "other words aren't keywords" {
  expect Parts.of(each("", ": doors", "doorstep: Left", "cue enter Left: Ox")).kind is none
}

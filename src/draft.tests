import ./fixtures { crossing, staged, trio }

test "a performer's track follows what's assigned and released" {
  play = staged("{trio}\nperformer Ann: any")
  var draft = Draft.new(play)
  draft.assign(2, 0)
  draft.assign(1, 0)
  expect draft.tracks[0].map(appearance => appearance.role) == [1, 2]
  expect not draft.fits(0, 0)
  draft.release(1)
  expect draft.fits(0, 0) and draft.missing_counts == [2]
}

test "filling comes back for a role that another has put within reach" {
  play = staged("{crossing}\nperformer Ann: any")
  var draft = Draft.new(play)
  draft.fill()
  expect draft.missing_counts == [0]
}

test "filling puts a lead in place of lesser roles, and casts those again where they fit" {
  play = staged("{trio}\nleads: Angel\nperformer Ann: any\nperformer Bob: Ox")
  var draft = Draft.of(play, [none, 0, 0])
  draft.fill()
  expect draft.casting == [0, 1, 0]
}

test "neither a fixed role nor its bridge makes way for a lead" {
  king = "roles in Cloak: King\nleads: King\n1:05 enter Left: King\n1:10 exit Left: King"
  play = staged("{crossing}\n{king}\nperformer Ann: any\nfix {each("Guard", "Page")}: Ann")
  var draft = Draft.of(play, [0, 0, none])
  draft.fill()
  expect draft.casting == [0, 0, none]
}

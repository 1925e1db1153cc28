import ./fixtures { crossing, staged, trio }

test "a performer's track follows what's assigned and released" {
  play = staged("{trio}\nperformer Ann: any")
  var draft = Draft.new(play)
  draft.assign(2, 0)
  draft.assign(1, 0)
  expect draft.tracks[0].map(appearance => appearance.role) == [1, 2]
  expect not draft.fits(0, 0)
  draft.release(1)
  expect draft.fits(0, 0) and draft.missing == [2]
}

test "filling comes back for a role that another has put within reach" {
  play = staged("{crossing}\nperformer Ann: any")
  var draft = Draft.new(play)
  draft.fill()
  expect draft.missing == [0]
}

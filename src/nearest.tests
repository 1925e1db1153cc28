import ./play { Appearance, Cue, Seconds }

// A change that needs 2:00 and has this long, or an overlap if that's negative.
fn clash(gap: Int) -> Change {
  Change { from: stint(0, 600), to: stint(600 + gap, 900), undress: 0, walk: 120, dress: 0 }
}

fn stint(on: Seconds, off: Seconds) -> Appearance {
  Appearance { role: 0, entrance: Cue { time: on, door: 0 }, exit: Cue { time: off, door: 0 } }
}

// Takes the gaps of each performer's clashes, and returns the performers who are picked.
fn picked(gaps: [List<Int>], count: Size) -> List<Size> {
  obstacles = List.filled_by(gaps.size, performer => {
    Obstacle { performer, clashes: gaps[performer].map(gap => clash(gap)) }
  })

  kept = pick(obstacles, count)
  for obstacle in kept { expect obstacle == obstacles[obstacle.performer] }
  kept.map(obstacle => obstacle.performer)
}

test "the changes that are short by least are kept, in their order" {
  expect picked([[100], [10], [119]], 1) == [2]
  expect picked([[100], [10], [119]], 2) == [0, 2]
}

test "a change with no time at all is nearer than the briefest overlap" {
  expect picked([[-1], [0]], 1) == [1]
}

test "of two overlaps or two equally short changes, the first is nearer" {
  expect picked([[-500], [-1]], 1) == [0]
  expect picked([[-1], [60], [60]], 1) == [1]
}

test "there may be none to keep, or fewer than are asked for" {
  expect picked([[60], [-1]], 0) == []
  expect picked([[60], [-1]], 9) == [0, 1]
  expect picked([], 9) == []
}

test "a performer's other changes come along, without pushing out a nearer reason" {
  expect picked([[10, 119], [100], [50]], 1) == [0]
  expect picked([[10, 119], [100], [50]], 2) == [0, 1]
}

test "each of a performer's changes counts as a reason" {
  expect picked([[118, 119], [100]], 2) == [0]
  expect picked([[118, 119], [100]], 3) == [0, 1]
}

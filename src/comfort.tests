import ./fixtures { crossing, staged, trio }

fn improved(lines: Str, start: [PerformerId?]) -> List<PerformerId?> {
  play = staged(lines)
  var draft = Draft.of(play, start)
  improve(edit draft, 500)
  draft.casting
}

test "a tight change is traded for an easy one" {
  expect improved("{trio}\nperformer Ann: Angel, Shepherd\nperformer Bob: any", [0, 1, 0])
    == [0, 1, 1]
}

test "a hurried change of role is traded away, even if it has nothing to do" {
  play = """
    roles in Cloak: Ox, Ass, Lamb
    performer Ann: Ox, Ass
    performer Bob: Ass, Lamb
    0:00 enter Left: Ox
    1:00 exit Left: Ox
    1:10 enter Left: Ass
    2:00 exit Left: Ass
    9:00 enter Left: Lamb
    9:30 exit Left: Lamb
    """
  expect improved(play, [0, 0, 1]) == [0, 1, 1]
}

test "a fixed role stays put, however tight it is" {
  people = "performer Ann: Angel, Shepherd\nperformer Bob: Ox, Shepherd\nfix Shepherd: Ann"
  expect improved("{trio}\n{people}", [0, 1, 0]) == [0, 1, 0]
}

test "someone with no role is given one" {
  people = "performer Ann: Angel\nperformer Bob: any\nperformer Cy: Shepherd"
  expect improved("{trio}\n{people}", [0, 1, 1]) == [0, 1, 2]
}

test "a bridge isn't traded away" {
  expect improved("{crossing}\nperformer Ann: any\nperformer Bob: Page", [0, 0]) == [0, 0]
}

test "a lead isn't traded for an easier evening" {
  expect improved("{trio}\nperformer Ann: any\nleads: Angel", [0, none, 0]) == [0, none, 0]
}

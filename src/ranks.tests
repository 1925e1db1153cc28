// Whole sheets for plays in which ranks decide who plays what.
import ./fixtures { ox_and_lamb, sheet_of }

test "a lead is cast in place of two walk-ons" {
  play = """
    doors: Left
    costume Smock: on 0:30, off 0:15
    roles in Smock: Messenger, Servant, Ruth
    leads: Ruth
    performer Bea: any
    scene Moab: 8:00
      0:00 enter Left: Ruth
      1:00 enter Left: Messenger
      1:10 exit Left: Messenger
      6:00 enter Left: Servant
      6:20 exit Left: Servant
      8:00 exit Left: Ruth
    """
  expect sheet_of(play) == """
    Doubling chart
    1 of 3 roles cast among 1 performer, including 1 of 1 lead

    Bea
      0:00   8:00  Ruth in Moab, Left to Left

    Messenger is uncast
      Bea: Ruth and Messenger are on stage together in Moab.

    Servant is uncast
      Bea: Ruth and Servant are on stage together in Moab.

    """
}

test "optional roles are cut to cast ordinary ones" {
  expect sheet_of(ox_and_lamb) == """
    Doubling chart
    2 of 4 roles cast among 2 performers

    Dev
      1:30   5:00  Maid in Stable, Left to Left

    Eve
      1:30   5:00  Innkeeper in Stable, Left to Left

    Ox is cut
      Dev: Ox → Maid in Stable needs 0:35 and has 0:30.

    Lamb is cut
      Dev: Maid → Lamb in Stable needs 0:55 and has 0:30.

    """
}

test "a fixed walk-on keeps its performer from a lead" {
  play = """
    doors: Left
    costume Fur: on 0:45, off 0:15
    costume Mantle: on 1:00, off 0:30
    roles in Fur: Star, Lamb, Donkey
    roles in Mantle: Mary
    leads: Mary
    optional: Star, Lamb, Donkey
    performer Poppy: Lamb, Mary
    performer Dev: Donkey
    fix Lamb: Poppy
    fix Star: Dev
    scene Stable: 9:00
      0:00 enter Left: Mary
      1:00 enter Left: Lamb
      2:00 enter Left: Donkey
      3:00 exit Left: Lamb, Donkey
      4:00 exit Left: Mary
      8:00 enter Left: Star
      9:00 exit Left: Star
    """
  expect sheet_of(play) == """
    Doubling chart
    2 of 4 roles cast among 2 performers, including 0 of 1 lead

    Poppy
      1:00   3:00  Lamb in Stable, Left to Left

    Dev
      2:00   3:00  Donkey in Stable, Left to Left

    Conflict: Dev can't be fixed as Star
      Dev hasn't offered to play it.

    Mary (lead) is uncast
      Poppy: Mary and Lamb are on stage together in Stable.

    Star is cut
      Nobody is willing to play it.
      Ask Poppy, who hasn't offered but could fit it in.
      Ask Dev, who hasn't offered but could fit it in.

    """
}

// Whole sheets for plays in which several things keep a performer from a role.
import ./casting
import ./script
import ./sheet

fn sheet_of(play: Str) -> Text { sheet.write(casting.cast(script.read(play)), 5) }

test "an overlap is given in place of an earlier shortfall" {
  play = """
    doors: Left, Right
    walk Left, Right: 1:30
    costume Sheepskin: on 0:30, off 0:15
    costume Tabard: on 0:20, off 0:10
    costume Crown: on 1:30, off 0:30
    roles in Sheepskin: Shepherd
    roles in Tabard: Guard
    roles in Crown: Balthazar
    performer Sam: any
    fix Shepherd: Sam
    fix Balthazar: Sam
    scene Fields: 3:00
      0:00 enter Left: Shepherd
      2:00 exit Right: Shepherd
    scene Court: 3:00
      0:15 enter Left: Guard
    scene Gifts: 4:00
      0:25 enter Left: Balthazar
      1:30 exit Left: Guard
      4:00 exit Left: Balthazar
    """
  expect sheet_of(play) == """
    Doubling chart
    2 of 3 roles cast among 1 performer

    Sam
      0:00   2:00  Shepherd in Fields, Left to Right
                     (undress 0:15, walk Right to Left 1:30, dress 1:30; 1:10 to spare)
      6:25  10:00  Balthazar in Gifts, Left to Left

    Tightest changes
      1:10 to spare for Sam: Shepherd → Balthazar in Gifts

    Guard is uncast
      Sam: Guard and Balthazar are on stage together in Gifts.

    """
}

test "each change that's short of time is listed, performer by performer" {
  play = """
    doors: Left
    costume Wings: on 1:00, off 0:30
    costume Cloak: on 0:20, off 0:10
    roles in Wings: Gabriel
    roles in Cloak: Isaiah, Simeon, Narrator
    performer Ann: Isaiah, Gabriel, Simeon
    performer Bob: Narrator, Gabriel
    fix Isaiah: Ann
    fix Simeon: Ann
    fix Narrator: Bob
    scene Prophecy: 2:00
      0:00 enter Left: Isaiah, Narrator
      2:00 exit Left: Isaiah
    scene Annunciation: 3:00
      0:40 enter Left: Gabriel
      3:00 exit Left: Gabriel
    scene Temple: 2:00
      0:49 enter Left: Simeon
      2:00 exit Left: Simeon, Narrator
    """
  expect sheet_of(play) == """
    Doubling chart
    3 of 4 roles cast among 2 performers

    Ann
      0:00   2:00  Isaiah in Prophecy, Left to Left
      5:49   7:00  Simeon in Temple, Left to Left

    Bob
      0:00   7:00  Narrator in Prophecy, Left to Left

    Gabriel is uncast
      Ann: Isaiah → Gabriel in Annunciation needs 1:10 and has 0:40.
      Ann: Gabriel → Simeon in Temple needs 0:50 and has 0:49.
      Bob: Narrator and Gabriel are on stage together in Annunciation.

    """

  // Finding Ann's one second wouldn't get Gabriel cast, so her other change is shown with it.
  expect sheet.write(casting.cast(script.read(play)), 5, reason_limit: 1).ends_with("""
    Gabriel is uncast
      Ann: Isaiah → Gabriel in Annunciation needs 1:10 and has 0:40.
      Ann: Gabriel → Simeon in Temple needs 0:50 and has 0:49.
      1 reason isn't shown.

    """)
}

test "an uncast role's own return is listed too" {
  play = """
    doors: Left, Right
    walk Left, Right: 2:00
    costume Fur: on 0:45, off 0:15
    costume Cloak: on 0:15, off 0:15
    roles in Fur: Donkey
    roles in Cloak: Crier, Anna
    performer Dev: any
    fix Crier: Dev
    fix Anna: Dev
    scene Decree: 2:00
      0:00 enter Left: Crier
      1:00 exit Left: Crier
    scene Road: 2:00
      0:00 enter Left: Donkey
      1:00 exit Left: Donkey
    scene Inn: 2:00
      0:00 enter Right: Donkey
      2:00 exit Left: Donkey
    scene Temple: 2:00
      0:00 enter Left: Anna
      2:00 exit Left: Anna
    """
  expect sheet_of(play) == """
    Doubling chart
    2 of 3 roles cast among 1 performer

    Dev
      0:00   1:00  Crier in Decree, Left to Left
      6:00   8:00  Anna in Temple, Left to Left

    Donkey is uncast
      Dev: Donkey's return in Inn needs 2:00 and has 1:00.
      Dev: Donkey → Anna in Temple needs 0:30 and has 0:00.

    """
}

test "a conflict gives its overlap in place of an earlier shortfall" {
  play = """
    doors: Left
    costume Cloak: on 1:00
    costume Crown: on 1:00
    roles in Cloak: Shepherd
    roles in Crown: Herod, Caspar
    performer Ann: any
    performer Bob: Shepherd
    fix Herod: Ann
    fix Caspar: Ann
    fix Shepherd: Ann
    scene One: 10:00
    0:00 enter Left: Herod
    1:00 exit Left: Herod
    1:30 enter Left: Shepherd
    5:00 enter Left: Caspar
    6:00 exit Left: Caspar, Shepherd
    """
  expect sheet_of(play) == """
    Doubling chart
    3 of 3 roles cast among 2 performers

    Ann
      0:00   1:00  Herod in One, Left to Left
      5:00   6:00  Caspar in One, Left to Left

    Bob
      1:30   6:00  Shepherd in One, Left to Left

    Conflict: Ann can't be fixed as Shepherd
      Shepherd and Caspar are on stage together in One.
      Bob plays it instead.

    """
}

test "a conflict lists each change that's short of time" {
  play = """
    doors: Left
    costume Cloak: on 1:00
    costume Crown: on 1:00
    roles in Cloak: Shepherd
    roles in Crown: Herod, Caspar
    performer Ann: any
    performer Bob: Shepherd
    fix Herod: Ann
    fix Caspar: Ann
    fix Shepherd: Ann
    scene One: 10:00
    0:00 enter Left: Herod
    1:00 exit Left: Herod
    1:30 enter Left: Shepherd
    5:00 exit Left: Shepherd
    5:00 enter Left: Caspar
    6:00 exit Left: Caspar
    """
  expect sheet_of(play) == """
    Doubling chart
    3 of 3 roles cast among 2 performers

    Ann
      0:00   1:00  Herod in One, Left to Left
      5:00   6:00  Caspar in One, Left to Left

    Bob
      1:30   5:00  Shepherd in One, Left to Left

    Conflict: Ann can't be fixed as Shepherd
      Herod → Shepherd in One needs 1:00 and has 0:30.
      Shepherd → Caspar in One needs 1:00 and has 0:00.
      Bob plays it instead.

    """
}

test "someone who has just enough time is asked, unless they refused the role" {
  play = """
    doors: Left
    costume Tabard: on 0:20, off 0:10
    costume Robe: on 1:00, off 0:20
    roles in Tabard: Guard
    roles in Robe: Herod, Caesar, Isaiah
    performer Walter: Herod, Guard
    performer Tom: Caesar
    performer Sam: Isaiah
    performer Priya: any except Guard, Herod, Caesar, Isaiah
    fix Herod: Walter
    scene Decree: 2:00
      0:00 enter Left: Caesar, Isaiah
      1:20 exit Left: Caesar
      1:21 exit Left: Isaiah
    scene Court: 3:00
      0:00 enter Left: Guard
      0:30 enter Left: Herod
      3:00 exit Left: Guard, Herod
    """
  expect sheet_of(play) == """
    Doubling chart
    3 of 4 roles cast among 4 performers

    Walter
      2:30   5:00  Herod in Court, Left to Left

    Tom
      0:00   1:20  Caesar in Decree, Left to Left

    Sam
      0:00   1:21  Isaiah in Decree, Left to Left

    Priya
      no role

    Guard is uncast
      Walter: Guard and Herod are on stage together in Court.
      Ask Tom, who hasn't offered but could fit it in.

    """
}

test "a lead is cast in place of two walk-ons" {
  play = """
    doors: Left
    costume Smock: on 0:30, off 0:15
    roles in Smock: Messenger, Servant, Ruth
    leads: Ruth
    performer Bea: any
    scene Moab: 8:00
      0:00 enter Left: Ruth
      1:00 enter Left: Messenger
      1:10 exit Left: Messenger
      6:00 enter Left: Servant
      6:20 exit Left: Servant
      8:00 exit Left: Ruth
    """
  expect sheet_of(play) == """
    Doubling chart
    1 of 3 roles cast among 1 performer, including 1 of 1 lead

    Bea
      0:00   8:00  Ruth in Moab, Left to Left

    Messenger is uncast
      Bea: Ruth and Messenger are on stage together in Moab.

    Servant is uncast
      Bea: Ruth and Servant are on stage together in Moab.

    """
}

test "optional roles are cut to cast ordinary ones" {
  play = """
    optional: Lamb
    doors: Left
    costume Fur: on 0:45, off 0:15
    costume Apron: on 0:20, off 0:10
    roles in Fur: Ox, Lamb
    roles in Apron: Innkeeper
    performer Dev: any
    performer Eve: Innkeeper
    optional: Ox, Lamb
    roles in Apron: Maid
    scene Stable: 7:00
      0:00 enter Left: Ox
      1:00 exit Left: Ox
      1:30 enter Left: Innkeeper, Maid
      5:00 exit Left: Innkeeper, Maid
      5:30 enter Left: Lamb
      7:00 exit Left: Lamb
    """
  expect sheet_of(play) == """
    Doubling chart
    2 of 4 roles cast among 2 performers

    Dev
      1:30   5:00  Maid in Stable, Left to Left

    Eve
      1:30   5:00  Innkeeper in Stable, Left to Left

    Ox is cut
      Dev: Ox → Maid in Stable needs 0:35 and has 0:30.

    Lamb is cut
      Dev: Maid → Lamb in Stable needs 0:55 and has 0:30.

    """
}

test "a fixed walk-on keeps its performer from a lead" {
  play = """
    doors: Left
    costume Fur: on 0:45, off 0:15
    costume Mantle: on 1:00, off 0:30
    roles in Fur: Star, Lamb, Donkey
    roles in Mantle: Mary
    leads: Mary
    optional: Star, Lamb, Donkey
    performer Poppy: Lamb, Mary
    performer Dev: Donkey
    fix Lamb: Poppy
    fix Star: Dev
    scene Stable: 9:00
      0:00 enter Left: Mary
      1:00 enter Left: Lamb
      2:00 enter Left: Donkey
      3:00 exit Left: Lamb, Donkey
      4:00 exit Left: Mary
      8:00 enter Left: Star
      9:00 exit Left: Star
    """
  expect sheet_of(play) == """
    Doubling chart
    2 of 4 roles cast among 2 performers, including 0 of 1 lead

    Poppy
      1:00   3:00  Lamb in Stable, Left to Left

    Dev
      2:00   3:00  Donkey in Stable, Left to Left

    Conflict: Dev can't be fixed as Star
      Dev hasn't offered to play it.

    Mary (lead) is uncast
      Poppy: Mary and Lamb are on stage together in Stable.

    Star is cut
      Nobody is willing to play it.
      Ask Poppy, who hasn't offered but could fit it in.
      Ask Dev, who hasn't offered but could fit it in.

    """
}

test "a role that would give way isn't blamed" {
  play = """
    doors: Left
    costume Smock: on 0:30, off 0:15
    costume Gown: on 1:00, off 0:30
    roles in Smock: Messenger, Ruth
    roles in Gown: Naomi
    leads: Ruth, Naomi
    performer Bea: any
    scene Field: 4:00
      0:00 enter Left: Ruth
      1:00 enter Left: Messenger
      1:10 exit Left: Messenger
      4:00 exit Left: Ruth
    scene Gate: 3:00
      1:00 enter Left: Naomi
      3:00 exit Left: Naomi
    """
  expect sheet_of(play) == """
    Doubling chart
    2 of 3 roles cast among 1 performer, including 1 of 2 leads

    Bea
      1:00   1:10  Messenger in Field, Left to Left
                     (undress 0:15, dress 1:00; 2:35 to spare)
      5:00   7:00  Naomi in Gate, Left to Left

    Tightest changes
      2:35 to spare for Bea: Messenger → Naomi in Gate

    Ruth (lead) is uncast
      Bea: Ruth → Naomi in Gate needs 1:15 and has 1:00.

    """
}

test "a change between other roles is listed if its bridge would give way" {
  play = """
    doors: Left, Right
    walk Left, Right: 3:00
    costume Cloak: on 0:30
    roles in Cloak: Beggar, Joseph, Crier, Isaiah
    leads: Joseph, Isaiah
    optional: Crier
    performer Tom: any
    fix Joseph: Tom
    scene Road: 4:00
      0:00 enter Left: Joseph
      1:00 exit Left: Joseph
      1:20 enter Left: Crier
      2:00 exit Right: Crier
      3:00 enter Right: Joseph
      3:10 enter Right: Beggar
      4:00 exit Right: Joseph, Beggar
    scene Prophecy: 3:00
      1:30 enter Right: Crier
      2:00 enter Right: Isaiah
      3:00 exit Right: Crier, Isaiah
    """
  expect sheet_of(play) == """
    Doubling chart
    2 of 4 roles cast among 1 performer, including 1 of 2 leads

    Tom
      0:00   1:00  Joseph in Road, Left to Left
      1:20   2:00  Crier in Road, Left to Right
      3:00   4:00  Joseph in Road, Right to Right
      5:30   7:00  Crier in Prophecy, Right to Right

    Isaiah (lead) is uncast
      Tom: Joseph's return in Road needs 3:00 and has 2:00.

    Beggar is uncast
      Tom: Joseph and Beggar are on stage together in Road.

    """
}

test "changes with nothing to do don't hide the real quick change" {
  play = """
    doors: Left
    costume Robe: on 0:30
    costume Armor: on 3:00
    roles in Robe: Page, Guard, Crier, Cook, Maid, Thief
    roles in Armor: Knight
    performer Ann: any
    scene Palace: 40:00
      10:00 enter Left: Page
      10:10 exit Left: Page
      10:20 enter Left: Thief
      10:30 exit Left: Thief
      20:00 enter Left: Guard
      20:10 exit Left: Guard
      20:20 enter Left: Crier
      20:30 exit Left: Crier
      20:40 enter Left: Cook
      20:50 exit Left: Cook
      21:00 enter Left: Maid
      21:10 exit Left: Maid
      30:00 enter Left: Thief
      30:10 exit Left: Thief
      30:20 enter Left: Page
      30:30 exit Left: Page
      33:45 enter Left: Knight
      35:00 exit Left: Knight
    """
  expect sheet_of(play) == """
    Doubling chart
    7 of 7 roles cast among 1 performer

    Ann
     10:00  10:10  Page in Palace, Left to Left
     10:20  10:30  Thief in Palace, Left to Left
     20:00  20:10  Guard in Palace, Left to Left
     20:20  20:30  Crier in Palace, Left to Left
     20:40  20:50  Cook in Palace, Left to Left
     21:00  21:10  Maid in Palace, Left to Left
     30:00  30:10  Thief in Palace, Left to Left
     30:20  30:30  Page in Palace, Left to Left
                     (dress 3:00; 0:15 to spare)
     33:45  35:00  Knight in Palace, Left to Left

    Tightest changes
      0:15 to spare for Ann: Page → Knight in Palace

    """
}

test "a walk alone is called out, but costumes that take no time aren't" {
  play = """
    doors: Left, Right
    walk Left, Right: 1:00
    costume Robe: on 0:30
    costume Apron: on 0:00
    costume Shawl: on 0:00
    roles in Apron: Cook
    roles in Shawl: Beggar
    roles in Robe: Page, Guard
    performer Ann: Cook, Beggar
    performer Bob: Page, Guard
    scene Market: 6:00
      0:00 enter Left: Cook, Page
      1:00 exit Left: Cook, Page
      1:00 enter Left: Beggar
      2:00 exit Left: Beggar
      2:20 enter Right: Guard
      3:00 exit Right: Guard
      4:40 enter Left: Guard
      5:00 exit Left: Guard
    """
  expect sheet.write(casting.cast(script.read(play)), tightest: 2) == """
    Doubling chart
    4 of 4 roles cast among 2 performers

    Ann
      0:00   1:00  Cook in Market, Left to Left
      1:00   2:00  Beggar in Market, Left to Left

    Bob
      0:00   1:00  Page in Market, Left to Left
                     (walk Left to Right 1:00; 0:20 to spare)
      2:20   3:00  Guard in Market, Right to Right
                     (walk Right to Left 1:00; 0:40 to spare)
      4:40   5:00  Guard in Market, Left to Left

    Tightest changes
      0:20 to spare for Bob: Page → Guard in Market
      0:40 to spare for Bob: Guard's return in Market

    """
}

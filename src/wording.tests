// Whole sheets that say what keeps a performer from a role, and whom to ask.
import server/scenarios
import ./command { expect_printed }
import ./fixtures { sheet_of }

test "an overlap is given in place of an earlier shortfall" {
  play = """
    doors: Left, Right
    walk Left, Right: 1:30
    costume Sheepskin: on 0:30, off 0:15
    costume Tabard: on 0:20, off 0:10
    costume Crown: on 1:30, off 0:30
    roles in Sheepskin: Shepherd
    roles in Tabard: Guard
    roles in Crown: Balthazar
    performer Sam: any
    fix Shepherd: Sam
    fix Balthazar: Sam
    scene Fields: 3:00
      0:00 enter Left: Shepherd
      2:00 exit Right: Shepherd
    scene Court: 3:00
      0:15 enter Left: Guard
    scene Gifts: 4:00
      0:25 enter Left: Balthazar
      1:30 exit Left: Guard
      4:00 exit Left: Balthazar
    """
  expect sheet_of(play) == """
    Doubling chart
    2 of 3 roles cast among 1 performer

    Sam
      0:00   2:00  Shepherd in Fields, Left to Right
                     (undress 0:15, walk Right to Left 1:30, dress 1:30; 1:10 to spare)
      6:25  10:00  Balthazar in Gifts, Left to Left

    Tightest changes
      1:10 to spare for Sam: Shepherd → Balthazar in Gifts

    Guard is uncast
      Sam: Guard and Balthazar are on stage together in Gifts.

    """
}

test "each change that's short of time is listed, performer by performer" {
  play = """
    doors: Left
    costume Wings: on 1:00, off 0:30
    costume Cloak: on 0:20, off 0:10
    roles in Wings: Gabriel
    roles in Cloak: Isaiah, Simeon, Narrator
    performer Ann: Isaiah, Gabriel, Simeon
    performer Bob: Narrator, Gabriel
    fix Isaiah: Ann
    fix Simeon: Ann
    fix Narrator: Bob
    scene Prophecy: 2:00
      0:00 enter Left: Isaiah, Narrator
      2:00 exit Left: Isaiah
    scene Annunciation: 3:00
      0:40 enter Left: Gabriel
      3:00 exit Left: Gabriel
    scene Temple: 2:00
      0:49 enter Left: Simeon
      2:00 exit Left: Simeon, Narrator
    """
  expect sheet_of(play) == """
    Doubling chart
    3 of 4 roles cast among 2 performers

    Ann
      0:00   2:00  Isaiah in Prophecy, Left to Left
      5:49   7:00  Simeon in Temple, Left to Left

    Bob
      0:00   7:00  Narrator in Prophecy, Left to Left

    Gabriel is uncast
      Ann: Isaiah → Gabriel in Annunciation needs 1:10 and has 0:40.
      Ann: Gabriel → Simeon in Temple needs 0:50 and has 0:49.
      Bob: Narrator and Gabriel are on stage together in Annunciation.

    """

  // Finding Ann's one second wouldn't get Gabriel cast, so her other change is shown with it.
  expect sheet_of(play, reason_limit: 1).ends_with("""
    Gabriel is uncast
      Ann: Isaiah → Gabriel in Annunciation needs 1:10 and has 0:40.
      Ann: Gabriel → Simeon in Temple needs 0:50 and has 0:49.
      1 reason isn't shown.

    """)
}

test "an uncast role's own return is listed too" {
  play = """
    doors: Left, Right
    walk Left, Right: 2:00
    costume Fur: on 0:45, off 0:15
    costume Cloak: on 0:15, off 0:15
    roles in Fur: Donkey
    roles in Cloak: Crier, Anna
    performer Dev: any
    fix Crier: Dev
    fix Anna: Dev
    scene Decree: 2:00
      0:00 enter Left: Crier
      1:00 exit Left: Crier
    scene Road: 2:00
      0:00 enter Left: Donkey
      1:00 exit Left: Donkey
    scene Inn: 2:00
      0:00 enter Right: Donkey
      2:00 exit Left: Donkey
    scene Temple: 2:00
      0:00 enter Left: Anna
      2:00 exit Left: Anna
    """
  expect sheet_of(play) == """
    Doubling chart
    2 of 3 roles cast among 1 performer

    Dev
      0:00   1:00  Crier in Decree, Left to Left
      6:00   8:00  Anna in Temple, Left to Left

    Donkey is uncast
      Dev: Donkey's return in Inn needs 2:00 and has 1:00.
      Dev: Donkey → Anna in Temple needs 0:30 and has 0:00.

    """
}

test "a conflict gives its overlap in place of an earlier shortfall" {
  play = """
    doors: Left
    costume Cloak: on 1:00
    costume Crown: on 1:00
    roles in Cloak: Shepherd
    roles in Crown: Herod, Caspar
    performer Ann: any
    performer Bob: Shepherd
    fix Herod: Ann
    fix Caspar: Ann
    fix Shepherd: Ann
    scene One: 10:00
    0:00 enter Left: Herod
    1:00 exit Left: Herod
    1:30 enter Left: Shepherd
    5:00 enter Left: Caspar
    6:00 exit Left: Caspar, Shepherd
    """
  expect sheet_of(play) == """
    Doubling chart
    3 of 3 roles cast among 2 performers

    Ann
      0:00   1:00  Herod in One, Left to Left
      5:00   6:00  Caspar in One, Left to Left

    Bob
      1:30   6:00  Shepherd in One, Left to Left

    Conflict: Ann can't be fixed as Shepherd
      Shepherd and Caspar are on stage together in One.
      Bob plays it instead.

    """
}

test "a conflict lists each change that's short of time" {
  play = """
    doors: Left
    costume Cloak: on 1:00
    costume Crown: on 1:00
    roles in Cloak: Shepherd
    roles in Crown: Herod, Caspar
    performer Ann: any
    performer Bob: Shepherd
    fix Herod: Ann
    fix Caspar: Ann
    fix Shepherd: Ann
    scene One: 10:00
    0:00 enter Left: Herod
    1:00 exit Left: Herod
    1:30 enter Left: Shepherd
    5:00 exit Left: Shepherd
    5:00 enter Left: Caspar
    6:00 exit Left: Caspar
    """
  expect sheet_of(play) == """
    Doubling chart
    3 of 3 roles cast among 2 performers

    Ann
      0:00   1:00  Herod in One, Left to Left
      5:00   6:00  Caspar in One, Left to Left

    Bob
      1:30   5:00  Shepherd in One, Left to Left

    Conflict: Ann can't be fixed as Shepherd
      Herod → Shepherd in One needs 1:00 and has 0:30.
      Shepherd → Caspar in One needs 1:00 and has 0:00.
      Bob plays it instead.

    """
}

test "a conflict may be over a bridge, or over a role that's fixed twice" with scenarios {
  play = """
    doors: Left, Right
    walk Left, Right: 2:00
    costume Cloak: on 0:20
    roles in Cloak: Guard, Page
    performer Ann: any
    performer Bob: any
    fix Guard: Ann
    fix Page: Bob
    fix Guard: Bob
    scene Gate: 3:00
      0:00 enter Left: Guard
      1:00 exit Left: Guard
      1:05 enter Left: Page
      1:20 exit Right: Page
      1:30 enter Right: Guard
      3:00 exit Right: Guard
    """
  sheet = """
    Doubling chart
    2 of 2 roles cast among 2 performers

    Ann
      0:00   1:00  Guard in Gate, Left to Left
      1:05   1:20  Page in Gate, Left to Right
      1:30   3:00  Guard in Gate, Right to Right

    Bob
      no role

    Conflict: Bob can't be fixed as Page
      No way was found to keep it and get other fixed roles across the stage in time.
      Ann plays it instead.

    Conflict: Bob can't be fixed as Guard
      It's also fixed to Ann.
      Ann plays it instead.

    """
  expect_printed(play, "--sheet", 1, sheet)
}

test "someone who has just enough time is asked, unless they refused the role" {
  play = """
    doors: Left
    costume Tabard: on 0:20, off 0:10
    costume Robe: on 1:00, off 0:20
    roles in Tabard: Guard
    roles in Robe: Herod, Caesar, Isaiah
    performer Walter: Herod, Guard
    performer Tom: Caesar
    performer Sam: Isaiah
    performer Priya: any except Guard, Herod, Caesar, Isaiah
    fix Herod: Walter
    scene Decree: 2:00
      0:00 enter Left: Caesar, Isaiah
      1:20 exit Left: Caesar
      1:21 exit Left: Isaiah
    scene Court: 3:00
      0:00 enter Left: Guard
      0:30 enter Left: Herod
      3:00 exit Left: Guard, Herod
    """
  expect sheet_of(play) == """
    Doubling chart
    3 of 4 roles cast among 4 performers

    Walter
      2:30   5:00  Herod in Court, Left to Left

    Tom
      0:00   1:20  Caesar in Decree, Left to Left

    Sam
      0:00   1:21  Isaiah in Decree, Left to Left

    Priya
      no role

    Guard is uncast
      Walter: Guard and Herod are on stage together in Court.
      Ask Tom, who hasn't offered but could fit it in.

    """
}

test "a role that would give way isn't blamed" {
  play = """
    doors: Left
    costume Smock: on 0:30, off 0:15
    costume Gown: on 1:00, off 0:30
    roles in Smock: Messenger, Ruth
    roles in Gown: Naomi
    leads: Ruth, Naomi
    performer Bea: any
    scene Field: 4:00
      0:00 enter Left: Ruth
      1:00 enter Left: Messenger
      1:10 exit Left: Messenger
      4:00 exit Left: Ruth
    scene Gate: 3:00
      1:00 enter Left: Naomi
      3:00 exit Left: Naomi
    """
  expect sheet_of(play) == """
    Doubling chart
    2 of 3 roles cast among 1 performer, including 1 of 2 leads

    Bea
      1:00   1:10  Messenger in Field, Left to Left
                     (undress 0:15, dress 1:00; 2:35 to spare)
      5:00   7:00  Naomi in Gate, Left to Left

    Tightest changes
      2:35 to spare for Bea: Messenger → Naomi in Gate

    Ruth (lead) is uncast
      Bea: Ruth → Naomi in Gate needs 1:15 and has 1:00.

    """
}

test "a change between other roles is listed if its bridge would give way" {
  play = """
    doors: Left, Right
    walk Left, Right: 3:00
    costume Cloak: on 0:30
    roles in Cloak: Beggar, Joseph, Crier, Isaiah
    leads: Joseph, Isaiah
    optional: Crier
    performer Tom: any
    fix Joseph: Tom
    scene Road: 4:00
      0:00 enter Left: Joseph
      1:00 exit Left: Joseph
      1:20 enter Left: Crier
      2:00 exit Right: Crier
      3:00 enter Right: Joseph
      3:10 enter Right: Beggar
      4:00 exit Right: Joseph, Beggar
    scene Prophecy: 3:00
      1:30 enter Right: Crier
      2:00 enter Right: Isaiah
      3:00 exit Right: Crier, Isaiah
    """
  expect sheet_of(play) == """
    Doubling chart
    2 of 4 roles cast among 1 performer, including 1 of 2 leads

    Tom
      0:00   1:00  Joseph in Road, Left to Left
      1:20   2:00  Crier in Road, Left to Right
      3:00   4:00  Joseph in Road, Right to Right
      5:30   7:00  Crier in Prophecy, Right to Right

    Isaiah (lead) is uncast
      Tom: Joseph's return in Road needs 3:00 and has 2:00.

    Beggar is uncast
      Tom: Joseph and Beggar are on stage together in Road.

    """
}

// Whole sheets for plays in which several things keep a performer from a role.
import ./casting
import ./script
import ./sheet

fn sheet_of(play: Str) -> Text { sheet.write(casting.cast(script.read(play)), 5) }

test "an overlap is given in place of an earlier shortfall" {
  play = """
    doors: Left, Right
    walk Left, Right: 1:30
    costume Sheepskin: on 0:30, off 0:15
    costume Tabard: on 0:20, off 0:10
    costume Crown: on 1:30, off 0:30
    roles in Sheepskin: Shepherd
    roles in Tabard: Guard
    roles in Crown: Balthazar
    performer Sam: any
    fix Shepherd: Sam
    fix Balthazar: Sam
    scene Fields: 3:00
      0:00 enter Left: Shepherd
      2:00 exit Right: Shepherd
    scene Court: 3:00
      0:15 enter Left: Guard
    scene Gifts: 4:00
      0:25 enter Left: Balthazar
      1:30 exit Left: Guard
      4:00 exit Left: Balthazar
    """
  expect sheet_of(play) == """
    Doubling chart
    2 of 3 roles cast among 1 performer

    Sam
      0:00   2:00  Shepherd in Fields, Left to Right
                     (undress 0:15, walk Right to Left 1:30, dress 1:30; 1:10 to spare)
      6:25  10:00  Balthazar in Gifts, Left to Left

    Tightest changes
      1:10 to spare for Sam: Shepherd → Balthazar in Gifts

    Guard is uncast
      Sam: Guard and Balthazar are on stage together in Gifts.

    """
}

test "each change that's short of time is listed, performer by performer" {
  play = """
    doors: Left
    costume Wings: on 1:00, off 0:30
    costume Cloak: on 0:20, off 0:10
    roles in Wings: Gabriel
    roles in Cloak: Isaiah, Simeon, Narrator
    performer Ann: Isaiah, Gabriel, Simeon
    performer Bob: Narrator, Gabriel
    fix Isaiah: Ann
    fix Simeon: Ann
    fix Narrator: Bob
    scene Prophecy: 2:00
      0:00 enter Left: Isaiah, Narrator
      2:00 exit Left: Isaiah
    scene Annunciation: 3:00
      0:40 enter Left: Gabriel
      3:00 exit Left: Gabriel
    scene Temple: 2:00
      0:49 enter Left: Simeon
      2:00 exit Left: Simeon, Narrator
    """
  expect sheet_of(play) == """
    Doubling chart
    3 of 4 roles cast among 2 performers

    Ann
      0:00   2:00  Isaiah in Prophecy, Left to Left
      5:49   7:00  Simeon in Temple, Left to Left

    Bob
      0:00   7:00  Narrator in Prophecy, Left to Left

    Tightest changes
      3:49 to spare for Ann: Isaiah → Simeon in Temple

    Gabriel is uncast
      Ann: Isaiah → Gabriel in Annunciation needs 1:10 and has 0:40.
      Ann: Gabriel → Simeon in Temple needs 0:50 and has 0:49.
      Bob: Narrator and Gabriel are on stage together in Annunciation.

    """
}

test "an uncast role's own return is listed too" {
  play = """
    doors: Left, Right
    walk Left, Right: 2:00
    costume Fur: on 0:45, off 0:15
    costume Cloak: on 0:15, off 0:15
    roles in Fur: Donkey
    roles in Cloak: Crier, Anna
    performer Dev: any
    fix Crier: Dev
    fix Anna: Dev
    scene Decree: 2:00
      0:00 enter Left: Crier
      1:00 exit Left: Crier
    scene Road: 2:00
      0:00 enter Left: Donkey
      1:00 exit Left: Donkey
    scene Inn: 2:00
      0:00 enter Right: Donkey
      2:00 exit Left: Donkey
    scene Temple: 2:00
      0:00 enter Left: Anna
      2:00 exit Left: Anna
    """
  expect sheet_of(play) == """
    Doubling chart
    2 of 3 roles cast among 1 performer

    Dev
      0:00   1:00  Crier in Decree, Left to Left
      6:00   8:00  Anna in Temple, Left to Left

    Tightest changes
      5:00 to spare for Dev: Crier → Anna in Temple

    Donkey is uncast
      Dev: Donkey's return in Inn needs 2:00 and has 1:00.
      Dev: Donkey → Anna in Temple needs 0:30 and has 0:00.

    """
}

test "a conflict gives its overlap in place of an earlier shortfall" {
  play = """
    doors: Left
    costume Cloak: on 1:00
    costume Crown: on 1:00
    roles in Cloak: Shepherd
    roles in Crown: Herod, Caspar
    performer Ann: any
    performer Bob: Shepherd
    fix Herod: Ann
    fix Caspar: Ann
    fix Shepherd: Ann
    scene One: 10:00
    0:00 enter Left: Herod
    1:00 exit Left: Herod
    1:30 enter Left: Shepherd
    5:00 enter Left: Caspar
    6:00 exit Left: Caspar, Shepherd
    """
  expect sheet_of(play) == """
    Doubling chart
    3 of 3 roles cast among 2 performers

    Ann
      0:00   1:00  Herod in One, Left to Left
      5:00   6:00  Caspar in One, Left to Left

    Bob
      1:30   6:00  Shepherd in One, Left to Left

    Tightest changes
      4:00 to spare for Ann: Herod → Caspar in One

    Conflict: Ann can't be fixed as Shepherd
      Shepherd and Caspar are on stage together in One.
      Bob plays it instead.

    """
}

test "a conflict lists each change that's short of time" {
  play = """
    doors: Left
    costume Cloak: on 1:00
    costume Crown: on 1:00
    roles in Cloak: Shepherd
    roles in Crown: Herod, Caspar
    performer Ann: any
    performer Bob: Shepherd
    fix Herod: Ann
    fix Caspar: Ann
    fix Shepherd: Ann
    scene One: 10:00
    0:00 enter Left: Herod
    1:00 exit Left: Herod
    1:30 enter Left: Shepherd
    5:00 exit Left: Shepherd
    5:00 enter Left: Caspar
    6:00 exit Left: Caspar
    """
  expect sheet_of(play) == """
    Doubling chart
    3 of 3 roles cast among 2 performers

    Ann
      0:00   1:00  Herod in One, Left to Left
      5:00   6:00  Caspar in One, Left to Left

    Bob
      1:30   5:00  Shepherd in One, Left to Left

    Tightest changes
      4:00 to spare for Ann: Herod → Caspar in One

    Conflict: Ann can't be fixed as Shepherd
      Herod → Shepherd in One needs 1:00 and has 0:30.
      Shepherd → Caspar in One needs 1:00 and has 0:00.
      Bob plays it instead.

    """
}

test "someone who has just enough time is asked, unless they refused the role" {
  play = """
    doors: Left
    costume Tabard: on 0:20, off 0:10
    costume Robe: on 1:00, off 0:20
    roles in Tabard: Guard
    roles in Robe: Herod, Caesar, Isaiah
    performer Walter: Herod, Guard
    performer Tom: Caesar
    performer Sam: Isaiah
    performer Priya: any except Guard, Herod, Caesar, Isaiah
    fix Herod: Walter
    scene Decree: 2:00
      0:00 enter Left: Caesar, Isaiah
      1:20 exit Left: Caesar
      1:21 exit Left: Isaiah
    scene Court: 3:00
      0:00 enter Left: Guard
      0:30 enter Left: Herod
      3:00 exit Left: Guard, Herod
    """
  expect sheet_of(play) == """
    Doubling chart
    3 of 4 roles cast among 4 performers

    Walter
      2:30   5:00  Herod in Court, Left to Left

    Tom
      0:00   1:20  Caesar in Decree, Left to Left

    Sam
      0:00   1:21  Isaiah in Decree, Left to Left

    Priya
      no role

    Guard is uncast
      Walter: Guard and Herod are on stage together in Court.
      Ask Tom, who hasn't offered but could fit it in.

    """
}

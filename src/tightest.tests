// Whole sheets that show which changes are called out.
import server/scenarios
import ./command { expect_printed }
import ./fixtures { sheet_of }

test "changes with nothing to do don't hide the real quick change" {
  play = """
    doors: Left
    costume Robe: on 0:30
    costume Armor: on 3:00
    roles in Robe: Page, Guard, Crier, Cook, Maid, Thief
    roles in Armor: Knight
    performer Ann: any
    scene Palace: 40:00
      10:00 enter Left: Page
      10:10 exit Left: Page
      10:20 enter Left: Thief
      10:30 exit Left: Thief
      20:00 enter Left: Guard
      20:10 exit Left: Guard
      20:20 enter Left: Crier
      20:30 exit Left: Crier
      20:40 enter Left: Cook
      20:50 exit Left: Cook
      21:00 enter Left: Maid
      21:10 exit Left: Maid
      30:00 enter Left: Thief
      30:10 exit Left: Thief
      30:20 enter Left: Page
      30:30 exit Left: Page
      33:45 enter Left: Knight
      35:00 exit Left: Knight
    """
  expect sheet_of(play) == """
    Doubling chart
    7 of 7 roles cast among 1 performer

    Ann
     10:00  10:10  Page in Palace, Left to Left
     10:20  10:30  Thief in Palace, Left to Left
     20:00  20:10  Guard in Palace, Left to Left
     20:20  20:30  Crier in Palace, Left to Left
     20:40  20:50  Cook in Palace, Left to Left
     21:00  21:10  Maid in Palace, Left to Left
     30:00  30:10  Thief in Palace, Left to Left
     30:20  30:30  Page in Palace, Left to Left
                     (dress 3:00; 0:15 to spare)
     33:45  35:00  Knight in Palace, Left to Left

    Tightest changes
      0:15 to spare for Ann: Page → Knight in Palace

    """
}

test "a walk alone is called out, but costumes that take no time aren't" {
  play = """
    doors: Left, Right
    walk Left, Right: 1:00
    costume Robe: on 0:30
    costume Apron: on 0:00
    costume Shawl: on 0:00
    roles in Apron: Cook
    roles in Shawl: Beggar
    roles in Robe: Page, Guard
    performer Ann: Cook, Beggar
    performer Bob: Page, Guard
    scene Market: 6:00
      0:00 enter Left: Cook, Page
      1:00 exit Left: Cook, Page
      1:00 enter Left: Beggar
      2:00 exit Left: Beggar
      2:20 enter Right: Guard
      3:00 exit Right: Guard
      4:40 enter Left: Guard
      5:00 exit Left: Guard
    """
  expect sheet_of(play, tightest: 2) == """
    Doubling chart
    4 of 4 roles cast among 2 performers

    Ann
      0:00   1:00  Cook in Market, Left to Left
      1:00   2:00  Beggar in Market, Left to Left

    Bob
      0:00   1:00  Page in Market, Left to Left
                     (walk Left to Right 1:00; 0:20 to spare)
      2:20   3:00  Guard in Market, Right to Right
                     (walk Right to Left 1:00; 0:40 to spare)
      4:40   5:00  Guard in Market, Left to Left

    Tightest changes
      0:20 to spare for Bob: Page → Guard in Market
      0:40 to spare for Bob: Guard's return in Market

    """
}

test "of two changes that are as tight, the one that starts earlier is called out" with scenarios {
  play = """
    doors: Left
    costume Fur: on 0:45, off 0:15
    costume Crown: on 1:00
    roles in Fur: Ox, Lamb
    roles in Crown: Caspar, Herod
    performer Ann: Ox, Caspar
    performer Bob: Lamb, Herod
    scene Stable: 6:00
      0:00 enter Left: Ox, Lamb
      1:00 exit Left: Lamb
      2:00 exit Left: Ox
      2:45 enter Left: Herod
      3:45 enter Left: Caspar
      6:00 exit Left: Herod, Caspar
    """
  sheet = """
    Doubling chart
    4 of 4 roles cast among 2 performers

    Ann
      0:00   2:00  Ox in Stable, Left to Left
                     (undress 0:15, dress 1:00; 0:30 to spare)
      3:45   6:00  Caspar in Stable, Left to Left

    Bob
      0:00   1:00  Lamb in Stable, Left to Left
                     (undress 0:15, dress 1:00; 0:30 to spare)
      2:45   6:00  Herod in Stable, Left to Left

    Tightest changes
      0:30 to spare for Bob: Lamb → Herod in Stable

    """
  expect_printed(play, "--sheet --tightest 1", 0, sheet)
}

// The --reasons option, through the real main. nearest.tests tries the choice of reasons alone.
import server/scenarios { CommandResult, read_file, run_command }
import ./command { expect_printed, on_empty_machine, refused, with_play }
import ./model { Sketch }
import ./shapes { problem_rows, shapes_in }

// Walter is on stage with the Guard. Tom is 0:30 short of time for him, Sam 0:05 and Dev 0:20.
const court = """
  doors: Left
  costume Tabard: on 0:20, off 0:10
  costume Robe: on 1:00, off 0:20
  roles in Tabard: Guard
  roles in Robe: Herod, Caesar, Isaiah, Simeon, Anna
  leads: Herod, Caesar, Isaiah, Simeon
  performer Walter: Herod, Guard
  performer Tom: Caesar, Guard
  performer Sam: Isaiah, Guard
  performer Dev: Simeon, Guard
  performer Grace: Anna
  scene Decree: 2:00
    0:00 enter Left: Caesar, Isaiah
    1:25 exit Left: Isaiah
    1:50 exit Left: Caesar
  scene Court: 3:00
    0:00 enter Left: Guard
    0:30 enter Left: Herod
    3:00 exit Left: Guard, Herod
  scene Temple: 4:00
    0:50 enter Left: Simeon
    2:00 enter Left: Anna
    4:00 exit Left: Simeon, Anna
  """

const court_running_orders = """
  Doubling chart
  5 of 6 roles cast among 5 performers, including 4 of 4 leads

  Walter
    2:30   5:00  Herod in Court, Left to Left

  Tom
    0:00   1:50  Caesar in Decree, Left to Left

  Sam
    0:00   1:25  Isaiah in Decree, Left to Left

  Dev
    5:50   9:00  Simeon in Temple, Left to Left

  Grace
    7:00   9:00  Anna in Temple, Left to Left


  """

test "the nearest reasons are kept in their order, and the rest are counted" with scenarios {
  problem = """
    Guard is uncast
      Sam: Isaiah → Guard in Court needs 0:40 and has 0:35.
      Dev: Guard → Simeon in Temple needs 1:10 and has 0:50.
      2 reasons aren't shown.
      Ask Grace, who hasn't offered but could fit it in.

    """
  expect_printed(court, "--sheet --reasons 2", 1, court_running_orders + problem)
}

test "an overlap is the first reason to be left out" with scenarios {
  problem = """
    Guard is uncast
      Tom: Caesar → Guard in Court needs 0:40 and has 0:10.
      Sam: Isaiah → Guard in Court needs 0:40 and has 0:35.
      Dev: Guard → Simeon in Temple needs 1:10 and has 0:50.
      1 reason isn't shown.
      Ask Grace, who hasn't offered but could fit it in.

    """
  expect_printed(court, "--sheet --reasons 3", 1, court_running_orders + problem)
}

test "nothing is counted if every reason is shown" with scenarios {
  problem = """
    Guard is uncast
      Walter: Guard and Herod are on stage together in Court.
      Tom: Caesar → Guard in Court needs 0:40 and has 0:10.
      Sam: Isaiah → Guard in Court needs 0:40 and has 0:35.
      Dev: Guard → Simeon in Temple needs 1:10 and has 0:50.
      Ask Grace, who hasn't offered but could fit it in.

    """
  expect_printed(court, "--sheet --reasons 4", 1, court_running_orders + problem)
}

test "of two reasons that are as near, each cut role keeps the first" with scenarios {
  play = """
    doors: Left
    costume Fur: on 0:45, off 0:15
    costume Apron: on 0:20, off 0:10
    costume Wings: on 1:30, off 0:45
    roles in Fur: Ox, Lamb
    roles in Apron: Maid, Innkeeper
    roles in Wings: Gabriel
    optional: Ox, Lamb
    performer Eve: Maid, Ox, Lamb
    performer Bob: Gabriel, Ox, Lamb
    performer Ann: Innkeeper, Ox, Lamb
    scene Stable: 8:00
      0:00 enter Left: Ox
      0:30 enter Left: Maid
      1:00 exit Left: Ox
      1:25 enter Left: Innkeeper
      2:35 enter Left: Gabriel
      5:00 enter Left: Lamb
      8:00 exit Left: Maid, Innkeeper, Gabriel, Lamb
    """
  sheet = """
    Doubling chart
    3 of 5 roles cast among 3 performers

    Eve
      0:30   8:00  Maid in Stable, Left to Left

    Bob
      2:35   8:00  Gabriel in Stable, Left to Left

    Ann
      1:25   8:00  Innkeeper in Stable, Left to Left

    Ox is cut
      Bob: Ox → Gabriel in Stable needs 1:45 and has 1:35.
      2 reasons aren't shown.

    Lamb is cut
      Eve: Maid and Lamb are on stage together in Stable.
      2 reasons aren't shown.

    """
  expect_printed(play, "--sheet --reasons 1", 0, sheet)
}

test "with no reasons, conflicts and the other lines are still shown in full" with scenarios {
  play = """
    doors: Left
    costume Robe: on 1:00, off 0:20
    costume Tabard: on 0:20, off 0:10
    roles in Robe: Herod
    roles in Tabard: Crier, Guard, Star
    leads: Guard
    optional: Star
    performer Walter: Herod, Crier, Guard
    performer Dev: Crier
    fix Herod: Walter
    fix Crier: Walter
    scene Court: 9:00
      0:00 enter Left: Crier
      1:00 exit Left: Crier
      2:00 enter Left: Herod
      3:00 enter Left: Guard
      4:00 exit Left: Herod, Guard
      8:00 enter Left: Star
      9:00 exit Left: Star
    """
  sheet = """
    Doubling chart
    2 of 4 roles cast among 2 performers, including 0 of 1 lead

    Walter
      2:00   4:00  Herod in Court, Left to Left

    Dev
      0:00   1:00  Crier in Court, Left to Left

    Conflict: Walter can't be fixed as Crier
      Crier → Herod in Court needs 1:10 and has 1:00.
      Dev plays it instead.

    Guard (lead) is uncast
      1 reason isn't shown.
      Ask Dev, who hasn't offered but could fit it in.

    Star is cut
      Nobody is willing to play it.
      Ask Walter, who hasn't offered but could fit it in.
      Ask Dev, who hasn't offered but could fit it in.

    """
  expect_printed(play, "--sheet --reasons 0", 1, sheet)
}

test "a performer's reasons are shown all or none, even if that makes too many" with scenarios {
  play = """
    doors: Left
    costume Robe: on 0:20
    costume Cloak: on 0:30
    costume Armor: on 1:00, off 0:30
    roles in Robe: Isaiah, Herod
    roles in Cloak: Simeon
    roles in Armor: Guard
    leads: Isaiah, Simeon, Herod
    performer Ann: Isaiah, Simeon, Guard
    performer Bob: Herod, Guard
    scene Court: 6:00
      0:00 enter Left: Isaiah
      1:00 exit Left: Isaiah
      1:30 enter Left: Guard
      2:00 enter Left: Herod
      3:00 exit Left: Guard, Herod
      3:59 enter Left: Simeon
      5:00 exit Left: Simeon
    """
  sheet = """
    Doubling chart
    3 of 4 roles cast among 2 performers, including 3 of 3 leads

    Ann
      0:00   1:00  Isaiah in Court, Left to Left
                     (dress 0:30; 2:29 to spare)
      3:59   5:00  Simeon in Court, Left to Left

    Bob
      2:00   3:00  Herod in Court, Left to Left

    Tightest changes
      2:29 to spare for Ann: Isaiah → Simeon in Court

    Guard is uncast
      Ann: Isaiah → Guard in Court needs 1:00 and has 0:30.
      Ann: Guard → Simeon in Court needs 1:00 and has 0:59.
      1 reason isn't shown.

    """
  expect_printed(play, "--sheet --reasons 1", 1, sheet)
}

test "the chart lists just the nearest reasons too" with scenarios {
  with_play(court, () => {
    expect run_command("play -o chart.svg --reasons 2") == refused(1, "Guard is uncast")
    svg = read_file("chart.svg") else panic("it was saved")
    expect problem_rows(shapes_in(svg)).map(row => row.text) == [
      "Guard is uncast",
      "Sam: Isaiah → Guard in Court needs 0:40 and has 0:35.",
      "Dev: Guard → Simeon in Temple needs 1:10 and has 0:50.",
      "2 reasons aren't shown.",
      "Ask Grace, who hasn't offered but could fit it in.",
    ]
  })
}

test "the number of reasons has to be a whole number, as for the tightest changes" with scenarios {
  with_play(court, () => {
    value = each("few", "-1", "1.5", "99999999999999999999", "")
    result = run_command("play --sheet --reasons {value}")
    message = run_command("play --sheet --tightest {value}").stderr.replace("tightest", "reasons")
    expect result == CommandResult { exit_code: 2, stderr: message }
    expect message.contains("--reasons")
  })
}

test "the help mentions --reasons" with scenarios {
  on_empty_machine(() => { expect run_command("--help").stdout.contains("--reasons N") })
}

test "--reasons changes neither the casting, standard error nor the exit code" (seed: u32)
    with scenarios {
  with_play(Sketch.new(seed).with_crossing().ranked().text(), () => {
    option = "--reasons {seed % 3}"
    expect run_command("play -o chart.svg {option}") == run_command("play -o chart.svg")
    expect without_reasons(run_command("play --sheet {option}"))
      == without_reasons(run_command("play --sheet"))
  })
}

fn without_reasons(result: CommandResult) -> CommandResult {
  lines = result.stdout.lines().filter(line => {
    not line.ends_with("t shown.") and not (line.starts_with("  p") and line.get(4) == ':')
  })

  CommandResult { ..result, stdout: lines.join("\n") }
}

// These tests run the real main on a simulated machine.
import file_details
import random
import server/scenarios { CommandResult, read_file, read_file_bytes, run_command, write_file }
import ./fixtures { line_breaks, stage, trio }
import ./model { Sketch }
import ./shapes { problem_rows, shapes_in }

fn with_cast(performers: Str, scene: fn()) {
  scenarios.run(main, autostart: false, () => {
    write_file("play", "{stage}\n{trio}\n{performers}")
    scene()
  })
}

const pair = "performer Ann: Angel, Shepherd\nperformer Bob: Ox"

const pair_sheet = """
  Doubling chart
  3 of 3 roles cast among 2 performers

  Ann
    0:00   1:00  Angel in Night, Left to Left
                   (undress 0:30, walk Left to Right 2:00, dress 0:20; 0:10 to spare)
    4:00   5:00  Shepherd in Night, Right to Right

  Bob
    0:00   1:30  Ox in Night, Left to Right

  Tightest changes
    0:10 to spare for Ann: Angel → Shepherd in Night

  """

test "the sheet is printed or saved" with scenarios {
  with_cast(pair, () => {
    expect run_command("play --sheet") == CommandResult { stdout: pair_sheet }
    expect run_command("- --sheet", input: "{stage}\n{trio}\n{pair}").stdout == pair_sheet
    expect run_command("play --sheet -o sheet") == CommandResult {}
    expect read_file("sheet") == pair_sheet
  })
}

test "the chart is printed or saved" with scenarios {
  with_cast(pair, () => {
    printed = run_command("play").stdout
    expect printed.starts_with("<svg ") and printed.ends_with("</svg>\n")
    expect run_command("play -o chart.svg") == CommandResult {}
    expect read_file("chart.svg") == printed
    expect printed.contains("#1 · 0:10 spare")
    expect not run_command("play --tightest 0").stdout.contains("#1 ·")
  })
}

test "an uncast role is explained, and the exit code is 1" with scenarios {
  with_cast("performer Ann: Angel, Ox", () => {
    result = run_command("play --sheet")
    expect result.exit_code == 1
    expect result.stdout.contains(
      " is uncast\n  Ann: Angel and Ox are on stage together in Night.\n"
    )
    expect result.stdout.contains("Shepherd is uncast\n  Nobody is willing to play it.\n")
  })
}

test "a conflict is also reported on standard error" with scenarios {
  with_cast("{pair}\nfix Ox: Ann", () => {
    expect run_command("play -o chart.svg") == refused(1, "Conflict: Ann can't be fixed as Ox")
  })
}

fn refused(exit_code: u8, message: Str) -> CommandResult {
  CommandResult { exit_code, stderr: "doubling: {message}\n" }
}

test "bad input exits with 2, and output that can't be saved with 3" with scenarios {
  with_cast(pair, () => {
    write_file("binary", [0xff])
    expect run_command("gone") == refused(2, "gone: no such file or folder")
    expect run_command("binary") == refused(2, "binary isn't UTF-8 text")
    expect run_command("-", input: "\nperformer Ann: Ox") == refused(2, "-:2: no role is called Ox")
    expect run_command("play -o ./play") == refused(2, "the output would overwrite the play")
    expect run_command("play -o gone/sheet") == refused(3, "gone/sheet: no such file or folder")
  })
}

test "a play that comes from standard input isn't saved over" with scenarios {
  with_cast(pair, () => {
    play = "{stage}\n{trio}\n{pair}"
    expect run_command("- -o play", input: play)
      == refused(2, "the output would overwrite the play")
    expect read_file("play") == play
  })
}

const stable = """
  doors: Left
  costume Robe: on 0:30
  roles in Robe: Mary
  performer Ann: any
  performer Bea: any
  fix Mary: Bea
  scene Stable: 2:00
    0:00 enter Left: Mary
    2:00 exit Left: Mary

  """

const would_overwrite = refused(2, "the output would overwrite the play")

test "a play that's changed on its way through a pipe isn't saved over" with scenarios {
  with_cast(pair, () => {
    write_file("play.txt", stable)
    expect run_command("- -o play.txt", input: stable.replace("fix Mary: Bea\n", ""))
      == would_overwrite
    expect read_file("play.txt") == stable
  })
}

test "another play isn't saved over, even an unfinished one" with scenarios {
  draft = """
    # Next year's, not finished.
    title: Epiphany
      Doors: Left, Right
    roles in Crown: Caspar

    """
  with_cast(pair, () => {
    write_file("play.txt", stable)
    write_file("draft.txt", draft)
    expect run_command("play.txt --sheet -o draft.txt") == would_overwrite
    expect read_file("draft.txt") == draft
  })
}

const spaces: List<Text> = ["", "", " ", "   ", "\t", "\u{a0}", "\u{3000}"]

// Writes a `doors:` line in any case and spacing that a play allows.
fn doors_line(names: Str, edit rng: random.Rng) -> Text {
  keyword = rng.choice(["doors", "Doors", "DOORS", "dOoRs"]) else "doors"
  gaps = List.filled_by(3, _ => spaces[rng.below(spaces.size)])
  "{gaps[0]}{keyword}{gaps[1]}:{gaps[2]}{names}"
}

// These only look like `doors:` lines.
const look_alikes: List<Text> = [
  "# doors: Left",
  "title: doors: Left",
  "indoors: Left",
  "doorstep: Left",
  "doors open: 7:00",
  "do ors: Left",
  "doors",
  ": doors",
]

// Returns some of a play's lines, with any line breaks, and perhaps with what no play may have.
fn draft_with(doors: Text?, edit rng: random.Rng) -> List<u8> {
  others = Sketch.new(u32(rng.below(1000))).text().lines().map(line => copy line) + look_alikes
  share = rng.choice([0.0, 0.3, 1.0]) else 1.0
  var lines = List<List<u8>>()
  for line in others {
    if rng.chance(share) and not line.starts_with("doors:") { lines.push(copy line.bytes) }
  }

  if rng.chance(0.3) { lines.push(concat(["title: No", [0xeb], "l"])) }  // This is Latin-1.
  if rng.chance(0.3) { lines.push(concat(["fix A: B: \u{1b}"])) }
  if doors is some(line) { lines.insert(rng.below(lines.size + 1), copy line.bytes) }
  var draft = concat([if rng.chance(0.3) { "\u{feff}" } else { "" }])
  for at, line in lines {
    draft.extend(line)
    if at < lines.size - 1 or rng.chance(0.5) {
      draft.extend(line_breaks[rng.below(line_breaks.size)])
    }
  }

  draft
}

test "a file is replaced just if it has no doors line, whatever else is in it" (seed: u32)
    with scenarios {
  with_cast(pair, () => {
    var rng = random.new(seed)
    play = stable.replace("doors: Left", doors_line("Left", edit rng))
    command = ["- -o out", "- --sheet -o out", "play -o out", "play --sheet -o out"][seed % 4]
    unfinished = doors_line(rng.choice(["", "Left", "Left,", "A: B"]) else "", edit rng)
    for kept in [copy play.bytes, draft_with(unfinished, edit rng)] {
      write_file("out", kept)
      expect run_command(command, input: stable) == would_overwrite
      expect read_file_bytes("out") == kept
    }

    printed = run_command(command.trim_suffix(" -o out"), input: play).stdout
    for replaced in [draft_with(none, edit rng), copy printed.bytes] {
      write_file("out", replaced)
      expect run_command(command, input: play) == CommandResult {}
      expect read_file("out") == printed
    }
  })
}

test "a copy of what was read isn't saved over, even if it has no doors line" with scenarios {
  with_cast(pair, () => {
    draft = each("title: Epiphany\n", "scene Interval: 9:00\n", "")
    write_file("draft", draft)
    expect run_command("{each("draft", "-")} -o draft", input: draft) == would_overwrite
    expect read_file("draft") == draft
  })
}

test "a file that can't be read isn't saved over, since it may be a play" with scenarios {
  with_cast(pair, () => {
    write_file("locked", stable)
    scenarios.main_host().edit_disk(disk => {
      with Fs, Disk, FileInfo, FileControl = edit disk {
        file_details.chmod("locked", 0o200) catch _ { panic("the file is ours") }
      }
    })

    expect run_command("play -o locked") == refused(3, "locked: access is denied")
  })
}

test "an output in a folder that's shut isn't a mistake in the input" with scenarios {
  with_cast(pair, () => {
    write_file("shut/chart", "old")
    scenarios.main_host().edit_disk(disk => { disk.denied = ["shut", "shut/chart"] })
    expect run_command("play -o shut/chart") == refused(3, "shut/chart: access is denied")
  })
}

test "whatever keeps the output from being saved, the exit code is 3" with scenarios {
  with_cast(pair, () => {
    write_file("folder/chart", "old")
    write_file("shut", "old")
    scenarios.main_host().edit_disk(disk => {
      disk.denied = ["shut"]
      disk.free_bytes = 0
    })

    out = each("gone/chart", "play/chart", "folder", "shut", "no-room", "long".repeat(99))
    result = run_command("{each("play", "-")} -o {out}", input: "{stage}\n{trio}\n{pair}")
    expect result.exit_code == 3
    expect result.stderr.starts_with("doubling: {out}: ")
  })
}

test "a colon in a name is refused at the line that declares it" with scenarios {
  performer = """
    doors: Left
    costume Cloak: on 0:30
    roles in Cloak: Mary
    performer Year 3: Ann: any
    scene Act 1: Dawn: 2:00
      0:00 enter Left: Mary
      1:00 exit Left: Mary
    """
  role = """
    doors: Left
    costume Cloak: on 0:30
    roles in Cloak: Angel: Gabriel
    performer Ann: any
    scene Act 1: Dawn: 2:00
      0:00 enter Left: Angel: Gabriel
      1:00 exit Left: Angel: Gabriel
    """
  message = "the name of a door, costume, role or performer can't have a colon"
  with_cast(pair, () => {
    expect run_command("- --sheet", input: performer) == refused(2, "-:4: {message}")
    expect run_command("- --sheet", input: role) == refused(2, "-:3: {message}")
  })
}

test "a role that's both a lead and optional is refused" with scenarios {
  play = """
    doors: Left
    costume Cloak: on 0:30
    roles in Cloak: Mary, Lamb
    leads: Mary
    optional: Lamb, mary
    performer Ann: any
    scene Stable: 2:00
      0:00 enter Left: Mary, Lamb
      1:00 exit Left: Mary, Lamb
    """
  with_cast(pair, () => {
    expect run_command("- --sheet", input: play)
      == refused(2, "-:5: Mary can't be both a lead and optional")
  })
}

test "a cut role isn't listed on standard error, and the exit code is 0" with scenarios {
  with_cast("performer Ann: any\noptional: Ox", () => {
    expect run_command("play --sheet -o sheet") == CommandResult {}
    expect (read_file("sheet") else "").contains("\nOx is cut\n")
    expect run_command("play -o chart.svg") == CommandResult {}
  })
}

test "beside a cut role, an uncast one or a conflict still exits with 1" with scenarios {
  (lines, problem) = each(
    ("leads: Shepherd", "Shepherd (lead) is uncast"),
    ("", "Shepherd is uncast"),
    ("optional: Shepherd\nfix Shepherd: Ann", "Conflict: Ann can't be fixed as Shepherd"),
  )
  with_cast("performer Ann: Angel, Ox\noptional: Ox\n{lines}", () => {
    expect run_command("play -o chart.svg") == refused(1, problem)
  })
}

// Walter is on stage with the Guard. Tom is 0:30 short of time for him, Sam 0:05 and Dev 0:20.
const court = """
  doors: Left
  costume Tabard: on 0:20, off 0:10
  costume Robe: on 1:00, off 0:20
  roles in Tabard: Guard
  roles in Robe: Herod, Caesar, Isaiah, Simeon, Anna
  leads: Herod, Caesar, Isaiah, Simeon
  performer Walter: Herod, Guard
  performer Tom: Caesar, Guard
  performer Sam: Isaiah, Guard
  performer Dev: Simeon, Guard
  performer Grace: Anna
  scene Decree: 2:00
    0:00 enter Left: Caesar, Isaiah
    1:25 exit Left: Isaiah
    1:50 exit Left: Caesar
  scene Court: 3:00
    0:00 enter Left: Guard
    0:30 enter Left: Herod
    3:00 exit Left: Guard, Herod
  scene Temple: 4:00
    0:50 enter Left: Simeon
    2:00 enter Left: Anna
    4:00 exit Left: Simeon, Anna
  """

const court_running_orders = """
  Doubling chart
  5 of 6 roles cast among 5 performers, including 4 of 4 leads

  Walter
    2:30   5:00  Herod in Court, Left to Left

  Tom
    0:00   1:50  Caesar in Decree, Left to Left

  Sam
    0:00   1:25  Isaiah in Decree, Left to Left

  Dev
    5:50   9:00  Simeon in Temple, Left to Left

  Grace
    7:00   9:00  Anna in Temple, Left to Left


  """

fn expect_limited_sheet(play: Str, limit: Size, exit_code: u8, sheet: Str) {
  with_cast(pair, () => {
    write_file("play", play)
    expect run_command("play --sheet --reasons {limit}")
      == CommandResult { exit_code, stdout: sheet }
  })
}

test "the nearest reasons are kept in their order, and the rest are counted" with scenarios {
  problem = """
    Guard is uncast
      Sam: Isaiah → Guard in Court needs 0:40 and has 0:35.
      Dev: Guard → Simeon in Temple needs 1:10 and has 0:50.
      2 reasons aren't shown.
      Ask Grace, who hasn't offered but could fit it in.

    """
  expect_limited_sheet(court, 2, 1, court_running_orders + problem)
}

test "an overlap is the first reason to be left out" with scenarios {
  problem = """
    Guard is uncast
      Tom: Caesar → Guard in Court needs 0:40 and has 0:10.
      Sam: Isaiah → Guard in Court needs 0:40 and has 0:35.
      Dev: Guard → Simeon in Temple needs 1:10 and has 0:50.
      1 reason isn't shown.
      Ask Grace, who hasn't offered but could fit it in.

    """
  expect_limited_sheet(court, 3, 1, court_running_orders + problem)
}

test "nothing is counted if every reason is shown" with scenarios {
  problem = """
    Guard is uncast
      Walter: Guard and Herod are on stage together in Court.
      Tom: Caesar → Guard in Court needs 0:40 and has 0:10.
      Sam: Isaiah → Guard in Court needs 0:40 and has 0:35.
      Dev: Guard → Simeon in Temple needs 1:10 and has 0:50.
      Ask Grace, who hasn't offered but could fit it in.

    """
  expect_limited_sheet(court, 4, 1, court_running_orders + problem)
}

test "of two reasons that are as near, each cut role keeps the first" with scenarios {
  play = """
    doors: Left
    costume Fur: on 0:45, off 0:15
    costume Apron: on 0:20, off 0:10
    costume Wings: on 1:30, off 0:45
    roles in Fur: Ox, Lamb
    roles in Apron: Maid, Innkeeper
    roles in Wings: Gabriel
    optional: Ox, Lamb
    performer Eve: Maid, Ox, Lamb
    performer Bob: Gabriel, Ox, Lamb
    performer Ann: Innkeeper, Ox, Lamb
    scene Stable: 8:00
      0:00 enter Left: Ox
      0:30 enter Left: Maid
      1:00 exit Left: Ox
      1:25 enter Left: Innkeeper
      2:35 enter Left: Gabriel
      5:00 enter Left: Lamb
      8:00 exit Left: Maid, Innkeeper, Gabriel, Lamb
    """
  sheet = """
    Doubling chart
    3 of 5 roles cast among 3 performers

    Eve
      0:30   8:00  Maid in Stable, Left to Left

    Bob
      2:35   8:00  Gabriel in Stable, Left to Left

    Ann
      1:25   8:00  Innkeeper in Stable, Left to Left

    Ox is cut
      Bob: Ox → Gabriel in Stable needs 1:45 and has 1:35.
      2 reasons aren't shown.

    Lamb is cut
      Eve: Maid and Lamb are on stage together in Stable.
      2 reasons aren't shown.

    """
  expect_limited_sheet(play, 1, 0, sheet)
}

test "with no reasons, conflicts and the other lines are still shown in full" with scenarios {
  play = """
    doors: Left
    costume Robe: on 1:00, off 0:20
    costume Tabard: on 0:20, off 0:10
    roles in Robe: Herod
    roles in Tabard: Crier, Guard, Star
    leads: Guard
    optional: Star
    performer Walter: Herod, Crier, Guard
    performer Dev: Crier
    fix Herod: Walter
    fix Crier: Walter
    scene Court: 9:00
      0:00 enter Left: Crier
      1:00 exit Left: Crier
      2:00 enter Left: Herod
      3:00 enter Left: Guard
      4:00 exit Left: Herod, Guard
      8:00 enter Left: Star
      9:00 exit Left: Star
    """
  sheet = """
    Doubling chart
    2 of 4 roles cast among 2 performers, including 0 of 1 lead

    Walter
      2:00   4:00  Herod in Court, Left to Left

    Dev
      0:00   1:00  Crier in Court, Left to Left

    Conflict: Walter can't be fixed as Crier
      Crier → Herod in Court needs 1:10 and has 1:00.
      Dev plays it instead.

    Guard (lead) is uncast
      1 reason isn't shown.
      Ask Dev, who hasn't offered but could fit it in.

    Star is cut
      Nobody is willing to play it.
      Ask Walter, who hasn't offered but could fit it in.
      Ask Dev, who hasn't offered but could fit it in.

    """
  expect_limited_sheet(play, 0, 1, sheet)
}

test "a performer's reasons are shown all or none, even if that makes too many" with scenarios {
  play = """
    doors: Left
    costume Robe: on 0:20
    costume Cloak: on 0:30
    costume Armor: on 1:00, off 0:30
    roles in Robe: Isaiah, Herod
    roles in Cloak: Simeon
    roles in Armor: Guard
    leads: Isaiah, Simeon, Herod
    performer Ann: Isaiah, Simeon, Guard
    performer Bob: Herod, Guard
    scene Court: 6:00
      0:00 enter Left: Isaiah
      1:00 exit Left: Isaiah
      1:30 enter Left: Guard
      2:00 enter Left: Herod
      3:00 exit Left: Guard, Herod
      3:59 enter Left: Simeon
      5:00 exit Left: Simeon
    """
  sheet = """
    Doubling chart
    3 of 4 roles cast among 2 performers, including 3 of 3 leads

    Ann
      0:00   1:00  Isaiah in Court, Left to Left
                     (dress 0:30; 2:29 to spare)
      3:59   5:00  Simeon in Court, Left to Left

    Bob
      2:00   3:00  Herod in Court, Left to Left

    Tightest changes
      2:29 to spare for Ann: Isaiah → Simeon in Court

    Guard is uncast
      Ann: Isaiah → Guard in Court needs 1:00 and has 0:30.
      Ann: Guard → Simeon in Court needs 1:00 and has 0:59.
      1 reason isn't shown.

    """
  expect_limited_sheet(play, 1, 1, sheet)
}

test "the chart lists just the nearest reasons too" with scenarios {
  with_cast(pair, () => {
    write_file("play", court)
    expect run_command("play -o chart.svg --reasons 2") == refused(1, "Guard is uncast")
    svg = read_file("chart.svg") else panic("it was saved")
    expect problem_rows(shapes_in(svg)).map(row => row.text) == [
      "Guard is uncast",
      "Sam: Isaiah → Guard in Court needs 0:40 and has 0:35.",
      "Dev: Guard → Simeon in Temple needs 1:10 and has 0:50.",
      "2 reasons aren't shown.",
      "Ask Grace, who hasn't offered but could fit it in.",
    ]
  })
}

test "the number of reasons has to be a whole number, as for the tightest changes" with scenarios {
  with_cast(pair, () => {
    write_file("play", court)
    value = each("few", "-1", "1.5", "99999999999999999999", "")
    result = run_command("play --sheet --reasons {value}")
    message = run_command("play --sheet --tightest {value}").stderr.replace("tightest", "reasons")
    expect result == CommandResult { exit_code: 2, stderr: message }
    expect message.contains("--reasons")
  })
}

test "the help mentions --reasons" with scenarios {
  with_cast(pair, () => { expect run_command("--help").stdout.contains("--reasons N") })
}

test "--reasons changes neither the casting, standard error nor the exit code" (seed: u32)
    with scenarios {
  with_cast(pair, () => {
    write_file("play", Sketch.new(seed).with_crossing().ranked().text())
    option = "--reasons {seed % 3}"
    expect run_command("play -o chart.svg {option}") == run_command("play -o chart.svg")
    expect without_reasons(run_command("play --sheet {option}"))
      == without_reasons(run_command("play --sheet"))
  })
}

fn without_reasons(result: CommandResult) -> CommandResult {
  lines = result.stdout.lines().filter(line => {
    not line.ends_with("t shown.") and not (line.starts_with("  p") and line.get(4) == ':')
  })

  CommandResult { ..result, stdout: lines.join("\n") }
}

// What the command prints, where it prints it, and what it exits with.
import server/scenarios { CommandResult, read_file, run_command, write_file }
import ./command { expect_printed, on_empty_machine, pair, refused, trio_play, with_play }
import ./fixtures { short_nativity }

const pair_sheet = """
  Doubling chart
  3 of 3 roles cast among 2 performers

  Ann
    0:00   1:00  Angel in Night, Left to Left
                   (undress 0:30, walk Left to Right 2:00, dress 0:20; 0:10 to spare)
    4:00   5:00  Shepherd in Night, Right to Right

  Bob
    0:00   1:30  Ox in Night, Left to Right

  Tightest changes
    0:10 to spare for Ann: Angel → Shepherd in Night

  """

test "the sheet is printed or saved" with scenarios {
  with_play(trio_play(pair), () => {
    expect run_command("play --sheet") == CommandResult { stdout: pair_sheet }
    expect run_command("- --sheet", input: trio_play(pair)).stdout == pair_sheet
    expect run_command("play --sheet -o sheet") == CommandResult {}
    expect read_file("sheet") == pair_sheet
  })
}

test "a play with every kind of line is cast, and the callouts can be left out" with scenarios {
  sheet = """
    A Very Short Nativity
    3 of 3 roles cast among 2 performers, including 1 of 1 lead

    Ann
      0:00   7:00  Mary in Annunciation, Left to Right

    Bob
      0:00   1:00  Gabriel in Annunciation, Left to Left
                     (undress 0:30, walk Left to Right 2:00, dress 0:20; 0:10 to spare)
      4:00   7:00  Shepherd in The Stable, Right to Right

    """
  on_empty_machine(() => {
    expect run_command("- --sheet --tightest 0", input: short_nativity)
      == CommandResult { stdout: sheet }
  })
}

test "a play is taken as it's stated, in any case and with any order of cues" with scenarios {
  play = """
    # The way round by the organ is quicker, but the stated walk counts.
    doors: Vestry, Porch, Organ
    walk Porch, Vestry: 3:00
    walk Vestry, Organ: 0:30
    walk Organ, Porch: 0:30
    costume Wings: on 1:00, off 0:30
    costume Cloak: on 0:30
    roles in Wings: Gabriel
    roles in cloak: Shepherd
    performer Ann: any
    scene Dream: 2:00
      0:00 enter Vestry: Gabriel
    scene Dawn: 1:00
      0:30 exit vestry: GABRIEL
    scene Interval: 3:00
    scene Fields: 2:00
      2:00 exit Organ: Shepherd
      0:30 enter Porch: shepherd
    """
  sheet = """
    Doubling chart
    2 of 2 roles cast among 1 performer

    Ann
      0:00   2:30  Gabriel in Dream, Vestry to Vestry
                     (undress 0:30, walk Vestry to Porch 3:00, dress 0:30; 0:00 to spare)
      6:30   8:00  Shepherd in Fields, Porch to Organ

    Tightest changes
      0:00 to spare for Ann: Gabriel → Shepherd in Fields

    """
  expect_printed(play.replace("\n", "\r\n"), "--sheet", 0, sheet)
}

test "the chart is printed or saved" with scenarios {
  with_play(trio_play(pair), () => {
    printed = run_command("play").stdout
    expect printed.starts_with("<svg ") and printed.ends_with("</svg>\n")
    expect run_command("play -o chart.svg") == CommandResult {}
    expect read_file("chart.svg") == printed
    expect printed.contains("#1 · 0:10 spare")
    expect not run_command("play --tightest 0").stdout.contains("#1 ·")
  })
}

test "an uncast role is explained, and the exit code is 1" with scenarios {
  with_play(trio_play("performer Ann: Angel, Ox"), () => {
    result = run_command("play --sheet")
    expect result.exit_code == 1
    expect result.stdout.contains(
      " is uncast\n  Ann: Angel and Ox are on stage together in Night.\n"
    )
    expect result.stdout.contains("Shepherd is uncast\n  Nobody is willing to play it.\n")
  })
}

test "a conflict is also reported on standard error" with scenarios {
  with_play(trio_play("{pair}\nfix Ox: Ann"), () => {
    expect run_command("play -o chart.svg") == refused(1, "Conflict: Ann can't be fixed as Ox")
  })
}

test "bad input exits with 2, and output that can't be saved with 3" with scenarios {
  with_play(trio_play(pair), () => {
    write_file("binary", [0xff])
    expect run_command("gone") == refused(2, "gone: no such file or folder")
    expect run_command("binary") == refused(2, "binary isn't UTF-8 text")
    expect run_command("-", input: "\nperformer Ann: Ox") == refused(2, "-:2: no role is called Ox")
    expect run_command("play -o ./play") == refused(2, "the output would overwrite the play")
    expect run_command("play -o gone/sheet") == refused(3, "gone/sheet: no such file or folder")
  })
}

const colon_message = "the name of a door, costume, role or performer can't have a colon"

test "a colon in a name is refused at the line that declares it" with scenarios {
  performer = """
    doors: Left
    costume Cloak: on 0:30
    roles in Cloak: Mary
    performer Year 3: Ann: any
    scene Act 1: Dawn: 2:00
      0:00 enter Left: Mary
      1:00 exit Left: Mary
    """
  role = """
    doors: Left
    costume Cloak: on 0:30
    roles in Cloak: Angel: Gabriel
    performer Ann: any
    scene Act 1: Dawn: 2:00
      0:00 enter Left: Angel: Gabriel
      1:00 exit Left: Angel: Gabriel
    """
  on_empty_machine(() => {
    expect run_command("- --sheet", input: performer) == refused(2, "-:4: {colon_message}")
    expect run_command("- --sheet", input: role) == refused(2, "-:3: {colon_message}")
  })
}

test "a colon in a name is blamed on its declaration, even if a use comes first" with scenarios {
  play = """
    doors: Left
    roles in Act 1: Cloak: Mary
    performer Ann: any
    costume Act 1: Cloak: on 0:30
    scene Act 1: Dawn: 2:00
      0:00 enter Left: Mary
      2:00 exit Left: Mary
    """
  with_play(play, () => {
    expect run_command("play --sheet") == refused(2, "play:4: {colon_message}")
  })
}

test "a walk that's missing is named" with scenarios {
  with_play(
    short_nativity.replace(
      "doors: Left, Right",
      "doors: Left, Right, Porch\nwalk Porch, Left: 1:00",
    ),
    () => {
      message = "the time between two doors is missing: add `walk Right, Porch: 1:00`"
      expect run_command("play --sheet") == refused(2, "play:2: {message}")
    },
  )
}

test "a role that's both a lead and optional is refused" with scenarios {
  play = """
    doors: Left
    costume Cloak: on 0:30
    roles in Cloak: Mary, Lamb
    leads: Mary
    optional: Lamb, mary
    performer Ann: any
    scene Stable: 2:00
      0:00 enter Left: Mary, Lamb
      1:00 exit Left: Mary, Lamb
    """
  on_empty_machine(() => {
    expect run_command("- --sheet", input: play)
      == refused(2, "-:5: Mary can't be both a lead and optional")
  })
}

test "a cut role isn't listed on standard error, and the exit code is 0" with scenarios {
  with_play(trio_play("performer Ann: any\noptional: Ox"), () => {
    expect run_command("play --sheet -o sheet") == CommandResult {}
    expect (read_file("sheet") else "").contains("\nOx is cut\n")
    expect run_command("play -o chart.svg") == CommandResult {}
  })
}

test "beside a cut role, an uncast one or a conflict still exits with 1" with scenarios {
  (lines, problem) = each(
    ("leads: Shepherd", "Shepherd (lead) is uncast"),
    ("", "Shepherd is uncast"),
    ("optional: Shepherd\nfix Shepherd: Ann", "Conflict: Ann can't be fixed as Shepherd"),
  )
  with_play(trio_play("performer Ann: Angel, Ox\noptional: Ox\n{lines}"), () => {
    expect run_command("play -o chart.svg") == refused(1, problem)
  })
}

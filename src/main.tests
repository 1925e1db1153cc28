// What the command prints, where it prints it, and what it exits with.
import server/scenarios { CommandResult, read_file, run_command, write_file }
import ./command { on_empty_machine, pair, refused, trio_play, with_play }

const pair_sheet = """
  Doubling chart
  3 of 3 roles cast among 2 performers

  Ann
    0:00   1:00  Angel in Night, Left to Left
                   (undress 0:30, walk Left to Right 2:00, dress 0:20; 0:10 to spare)
    4:00   5:00  Shepherd in Night, Right to Right

  Bob
    0:00   1:30  Ox in Night, Left to Right

  Tightest changes
    0:10 to spare for Ann: Angel → Shepherd in Night

  """

test "the sheet is printed or saved" with scenarios {
  with_play(trio_play(pair), () => {
    expect run_command("play --sheet") == CommandResult { stdout: pair_sheet }
    expect run_command("- --sheet", input: trio_play(pair)).stdout == pair_sheet
    expect run_command("play --sheet -o sheet") == CommandResult {}
    expect read_file("sheet") == pair_sheet
  })
}

test "the chart is printed or saved" with scenarios {
  with_play(trio_play(pair), () => {
    printed = run_command("play").stdout
    expect printed.starts_with("<svg ") and printed.ends_with("</svg>\n")
    expect run_command("play -o chart.svg") == CommandResult {}
    expect read_file("chart.svg") == printed
    expect printed.contains("#1 · 0:10 spare")
    expect not run_command("play --tightest 0").stdout.contains("#1 ·")
  })
}

test "an uncast role is explained, and the exit code is 1" with scenarios {
  with_play(trio_play("performer Ann: Angel, Ox"), () => {
    result = run_command("play --sheet")
    expect result.exit_code == 1
    expect result.stdout.contains(
      " is uncast\n  Ann: Angel and Ox are on stage together in Night.\n"
    )
    expect result.stdout.contains("Shepherd is uncast\n  Nobody is willing to play it.\n")
  })
}

test "a conflict is also reported on standard error" with scenarios {
  with_play(trio_play("{pair}\nfix Ox: Ann"), () => {
    expect run_command("play -o chart.svg") == refused(1, "Conflict: Ann can't be fixed as Ox")
  })
}

test "bad input exits with 2, and output that can't be saved with 3" with scenarios {
  with_play(trio_play(pair), () => {
    write_file("binary", [0xff])
    expect run_command("gone") == refused(2, "gone: no such file or folder")
    expect run_command("binary") == refused(2, "binary isn't UTF-8 text")
    expect run_command("-", input: "\nperformer Ann: Ox") == refused(2, "-:2: no role is called Ox")
    expect run_command("play -o ./play") == refused(2, "the output would overwrite the play")
    expect run_command("play -o gone/sheet") == refused(3, "gone/sheet: no such file or folder")
  })
}

test "a colon in a name is refused at the line that declares it" with scenarios {
  performer = """
    doors: Left
    costume Cloak: on 0:30
    roles in Cloak: Mary
    performer Year 3: Ann: any
    scene Act 1: Dawn: 2:00
      0:00 enter Left: Mary
      1:00 exit Left: Mary
    """
  role = """
    doors: Left
    costume Cloak: on 0:30
    roles in Cloak: Angel: Gabriel
    performer Ann: any
    scene Act 1: Dawn: 2:00
      0:00 enter Left: Angel: Gabriel
      1:00 exit Left: Angel: Gabriel
    """
  message = "the name of a door, costume, role or performer can't have a colon"
  on_empty_machine(() => {
    expect run_command("- --sheet", input: performer) == refused(2, "-:4: {message}")
    expect run_command("- --sheet", input: role) == refused(2, "-:3: {message}")
  })
}

test "a role that's both a lead and optional is refused" with scenarios {
  play = """
    doors: Left
    costume Cloak: on 0:30
    roles in Cloak: Mary, Lamb
    leads: Mary
    optional: Lamb, mary
    performer Ann: any
    scene Stable: 2:00
      0:00 enter Left: Mary, Lamb
      1:00 exit Left: Mary, Lamb
    """
  on_empty_machine(() => {
    expect run_command("- --sheet", input: play)
      == refused(2, "-:5: Mary can't be both a lead and optional")
  })
}

test "a cut role isn't listed on standard error, and the exit code is 0" with scenarios {
  with_play(trio_play("performer Ann: any\noptional: Ox"), () => {
    expect run_command("play --sheet -o sheet") == CommandResult {}
    expect (read_file("sheet") else "").contains("\nOx is cut\n")
    expect run_command("play -o chart.svg") == CommandResult {}
  })
}

test "beside a cut role, an uncast one or a conflict still exits with 1" with scenarios {
  (lines, problem) = each(
    ("leads: Shepherd", "Shepherd (lead) is uncast"),
    ("", "Shepherd is uncast"),
    ("optional: Shepherd\nfix Shepherd: Ann", "Conflict: Ann can't be fixed as Shepherd"),
  )
  with_play(trio_play("performer Ann: Angel, Ox\noptional: Ox\n{lines}"), () => {
    expect run_command("play -o chart.svg") == refused(1, problem)
  })
}

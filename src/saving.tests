// What -o may replace, and what happens if it can't save.
import file_details
import random
import server/scenarios { CommandResult, read_file, read_file_bytes, run_command, write_file }
import ./command { on_empty_machine, pair, refused, trio_play, with_play }
import ./fixtures { line_breaks, sheet_of, short_nativity }
import ./model { Sketch }

const would_overwrite = refused(2, "the output would overwrite the play")

test "a play that comes from standard input isn't saved over" with scenarios {
  with_play(trio_play(pair), () => {
    play = trio_play(pair)
    expect run_command("- -o play", input: play) == would_overwrite
    expect read_file("play") == play
  })
}

const stable = """
  doors: Left
  costume Robe: on 0:30
  roles in Robe: Mary
  performer Ann: any
  performer Bea: any
  fix Mary: Bea
  scene Stable: 2:00
    0:00 enter Left: Mary
    2:00 exit Left: Mary

  """

test "a play that's changed on its way through a pipe isn't saved over" with scenarios {
  on_empty_machine(() => {
    write_file("play.txt", stable)
    expect run_command("- -o play.txt", input: stable.replace("fix Mary: Bea\n", ""))
      == would_overwrite
    expect read_file("play.txt") == stable
  })
}

test "another play isn't saved over, even an unfinished one" with scenarios {
  draft = """
    # Next year's, not finished.
    title: Epiphany
      Doors: Left, Right
    roles in Crown: Caspar

    """
  on_empty_machine(() => {
    write_file("play.txt", stable)
    write_file("draft.txt", draft)
    expect run_command("play.txt --sheet -o draft.txt") == would_overwrite
    expect read_file("draft.txt") == draft
  })
}

const spaces: List<Text> = ["", "", " ", "   ", "\t", "\u{a0}", "\u{3000}"]

// Writes a `doors:` line in any case and spacing that a play allows.
fn doors_line(names: Str, edit rng: random.Rng) -> Text {
  keyword = rng.choice(["doors", "Doors", "DOORS", "dOoRs"]) else "doors"
  gaps = List.filled_by(3, _ => spaces[rng.below(spaces.size)])
  "{gaps[0]}{keyword}{gaps[1]}:{gaps[2]}{names}"
}

// These only look like `doors:` lines.
const look_alikes: List<Text> = [
  "# doors: Left",
  "title: doors: Left",
  "indoors: Left",
  "doorstep: Left",
  "doors open: 7:00",
  "do ors: Left",
  "doors",
  ": doors",
]

// Returns some of a play's lines, with any line breaks, and perhaps with what no play may have.
fn draft_with(doors: Text?, edit rng: random.Rng) -> List<u8> {
  others = Sketch.new(u32(rng.below(1000))).text().lines().map(line => copy line) + look_alikes
  share = rng.choice([0.0, 0.3, 1.0]) else 1.0
  var lines = List<List<u8>>()
  for line in others {
    if rng.chance(share) and not line.starts_with("doors:") { lines.push(copy line.bytes) }
  }

  if rng.chance(0.3) { lines.push(concat(["title: No", [0xeb], "l"])) }  // This is Latin-1.
  if rng.chance(0.3) { lines.push(concat(["fix A: B: \u{1b}"])) }
  if doors is some(line) { lines.insert(rng.below(lines.size + 1), copy line.bytes) }
  var draft = concat([if rng.chance(0.3) { "\u{feff}" } else { "" }])
  for at, line in lines {
    draft.extend(line)
    if at < lines.size - 1 or rng.chance(0.5) {
      draft.extend(line_breaks[rng.below(line_breaks.size)])
    }
  }

  draft
}

test "a file is replaced just if it has no doors line, whatever else is in it" (seed: u32)
    with scenarios {
  with_play(trio_play(pair), () => {
    var rng = random.new(seed)
    play = stable.replace("doors: Left", doors_line("Left", edit rng))
    command = ["- -o out", "- --sheet -o out", "play -o out", "play --sheet -o out"][seed % 4]
    unfinished = doors_line(rng.choice(["", "Left", "Left,", "A: B"]) else "", edit rng)
    for kept in [copy play.bytes, draft_with(unfinished, edit rng)] {
      write_file("out", kept)
      expect run_command(command, input: stable) == would_overwrite
      expect read_file_bytes("out") == kept
    }

    printed = run_command(command.trim_suffix(" -o out"), input: play).stdout
    for replaced in [draft_with(none, edit rng), copy printed.bytes] {
      write_file("out", replaced)
      expect run_command(command, input: play) == CommandResult {}
      expect read_file("out") == printed
    }
  })
}

test "notes that only mention doors are replaced" with scenarios {
  with_play(short_nativity, () => {
    write_file("notes.txt", "# doors: Left\ndoors open: 7:00\nindoors: if it rains\n")
    expect run_command("play --sheet -o notes.txt") == CommandResult {}
    expect read_file("notes.txt") == sheet_of(short_nativity)
  })
}

test "a copy of what was read isn't saved over, even if it has no doors line" with scenarios {
  on_empty_machine(() => {
    draft = each("title: Epiphany\n", "scene Interval: 9:00\n", "")
    write_file("draft", draft)
    expect run_command("{each("draft", "-")} -o draft", input: draft) == would_overwrite
    expect read_file("draft") == draft
  })
}

test "a file that can't be read isn't saved over, since it may be a play" with scenarios {
  with_play(trio_play(pair), () => {
    write_file("locked", stable)
    scenarios.main_host().edit_disk(disk => {
      with Fs, Disk, FileInfo, FileControl = edit disk {
        file_details.chmod("locked", 0o200) catch _ { panic("the file is ours") }
      }
    })

    expect run_command("play -o locked") == refused(3, "locked: access is denied")
  })
}

test "an output in a folder that's shut isn't a mistake in the input" with scenarios {
  with_play(trio_play(pair), () => {
    write_file("shut/chart", "old")
    scenarios.main_host().edit_disk(disk => { disk.denied = ["shut", "shut/chart"] })
    expect run_command("play -o shut/chart") == refused(3, "shut/chart: access is denied")
  })
}

test "an output in a folder that's missing is named" with scenarios {
  with_play(short_nativity, () => {
    expect run_command("play -o gone/chart.svg")
      == refused(3, "gone/chart.svg: no such file or folder")
  })
}

test "whatever keeps the output from being saved, the exit code is 3" with scenarios {
  with_play(trio_play(pair), () => {
    write_file("folder/chart", "old")
    write_file("shut", "old")
    scenarios.main_host().edit_disk(disk => {
      disk.denied = ["shut"]
      disk.free_bytes = 0
    })

    out = each("gone/chart", "play/chart", "folder", "shut", "no-room", "long".repeat(99))
    result = run_command("{each("play", "-")} -o {out}", input: trio_play(pair))
    expect result.exit_code == 3
    expect result.stderr.starts_with("doubling: {out}: ")
  })
}

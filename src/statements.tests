import ./play { clock }

fn only_statement(text: Str) -> Statement {
  [line] = read(text) else panic("expected one statement")
  line.statement
}

fn complaint(text: Str) -> Text {
  _ = read(text) catch e { return e.message }
  "accepted"
}

test "each kind of line" {
  expect only_statement("title: Noel: a pageant") == :title("Noel: a pageant")
  expect only_statement("doors: Left,Side  door") == :doors(["Left", "Side door"])
  expect only_statement("walk Left, Right: 2:30") == :walk("Left", "Right", 150)
  expect only_statement("costume Red cloak: on 1:00, off 0:05") == :costume("Red cloak", 60, 5)
  expect only_statement("costume Hat: on 0:10") == :costume("Hat", 10, 0)
  expect only_statement("roles in Hat: Guard #1, Page") == :roles("Hat", ["Guard #1", "Page"])
  expect only_statement("leads: Ruth, Boaz") == :ranked(:lead, ["Ruth", "Boaz"])
  expect only_statement("Optional :Lamb") == :ranked(:optional, ["Lamb"])
  expect only_statement("performer Ann: Mary") == :performer("Ann", :only(["Mary"]))
  expect only_statement("performer Ann: any") == :performer("Ann", :any_except([]))
  expect only_statement("performer Ann: any except Ox") == :performer("Ann", :any_except(["Ox"]))
  expect only_statement("fix Mary: Ann") == :fix("Mary", "Ann")
  expect only_statement("Scene Act 1: Dawn, cold: 4:00") == :scene("Act 1: Dawn, cold", 240)
  expect only_statement("\t0:30 exit Left: Ox, Ass ") == :cue(30, :exit, "Left", ["Ox", "Ass"])
}

test "comments, blank lines and a byte-order mark are skipped, but counted" {
  expect read("\u{feff}# notes\r\n\r\ntitle: Noel\r\n").map(line => line.number) == [3]
  expect read("# notes\n\nwat") fails Mistake { line: 3, .. }
}

test "a comment ends at a soft line break" {
  expect read("# Ann asked for this\u{2028}fix Mary: Ann")
    == [Line { number: 2, statement: :fix("Mary", "Ann") }]
}

test "a malformed line is shown its proper form" {
  line = each(
    "title:",
    "doors:",
    "doors: A,,B",
    "walk A: 1:00",
    "costume Hat: 1:00",
    "costume : on 1:00",
    "costume Hat: on 1:00, off 0:10, on 0:20",
    "roles: Ox",
    "leads:",
    "leads Ruth",
    "leads Ruth: Ann",
    "optional:",
    "optional: Ox,",
    "performer Ann",
    "performer A, B: any",
    "fix Mary: Ann, Bob",
    "scene 4:00",
    "scene : 4:00",
    "0:30",
    "0:30 enter: Ox",
    "0:30 dance Left: Ox",
    "costume: Hat: on 1:00",
    "performer: Ann: any",
    "fix: Mary: Ann",
    "0:30 enter: Left: Ox",
  )
  expect complaint(line).starts_with("expected a line like")
}

test "a time is minutes and two digits of seconds" {
  time = each("", "90", "1:5", "1:60", "-1:00", "1:-1", "1:00:00", "1.5")
  expect complaint("walk A, B: {time}").starts_with("expected minutes and seconds")
}

expect complaint("walk A, B: 999999999999999999:00") == "999999999999999999:00 is too long a time"

expect complaint("Wat now: 1:00")
  == `no line begins with "Wat"; use title, doors, walk, costume, roles, leads, optional, performer, fix, scene or a time`

expect complaint("title: \u{1b}[2J") == "the line has a control character"

test "a time reads back as it's printed" (time: Seconds) { expect read_time(clock(time)) == time }

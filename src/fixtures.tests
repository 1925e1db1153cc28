// Small plays for the other tests, and short ways to their sheets and charts.
import ./casting
import ./chart
import ./plan { Plan }
import ./play { Play }
import ./script
import ./sheet
import ./wording

// A building with two doors and two costumes, to which a test adds people and cues.
pub const stage = """
  doors: Left, Right
  walk Left, Right: 2:00
  costume Cloak: on 0:20, off 0:10
  costume Wings: on 1:00, off 0:30
  scene Night: 20:00
  """

pub fn staged(lines: Str) -> Play { script.read("{stage}\n{lines}") }

pub fn sheet_of(play: Str, tightest: Size = 5, reason_limit: Size? = none) -> Text {
  plan = casting.cast(script.read(play))
  sheet.write(plan, tightest, wording.problems(plan, reason_limit))
}

pub fn drawn(plan: Plan, tightest: Size = 5, reason_limit: Size? = none) -> Text {
  chart.draw(plan, tightest, wording.problems(plan, reason_limit))
}

// The Ox is on with the Angel, who has 0:10 to spare for becoming the Shepherd.
pub const trio = """
  roles in Wings: Angel
  roles in Cloak: Ox, Shepherd
  0:00 enter Left: Angel, Ox
  1:00 exit Left: Angel
  1:30 exit Right: Ox
  4:00 enter Right: Shepherd
  5:00 exit Right: Shepherd
  """

// The Guard has no time to walk around, so whoever plays him must cross the stage as the Page.
pub const crossing = """
  roles in Cloak: Guard, Page
  0:00 enter Left: Guard
  1:00 exit Left: Guard
  1:05 enter Left: Page
  1:20 exit Right: Page
  1:30 enter Right: Guard
  2:00 exit Right: Guard
  """

// A whole play, in which Dev is too busy as the Maid for the optional Ox and Lamb.
pub const ox_and_lamb = """
  optional: Lamb
  doors: Left
  costume Fur: on 0:45, off 0:15
  costume Apron: on 0:20, off 0:10
  roles in Fur: Ox, Lamb
  roles in Apron: Innkeeper
  performer Dev: any
  performer Eve: Innkeeper
  optional: Ox, Lamb
  roles in Apron: Maid
  scene Stable: 7:00
    0:00 enter Left: Ox
    1:00 exit Left: Ox
    1:30 enter Left: Innkeeper, Maid
    5:00 exit Left: Innkeeper, Maid
    5:30 enter Left: Lamb
    7:00 exit Left: Lamb
  """

// A whole play, with every kind of line.
pub const short_nativity = """
  title: A Very Short Nativity
  doors: Left, Right
  walk Left, Right: 2:00
  costume Wings: on 1:00, off 0:30
  costume Cloak: on 0:20
  roles in Wings: Gabriel
  roles in Cloak: Mary, Shepherd
  leads: Mary
  optional: Shepherd
  performer Ann: Mary, Gabriel
  performer Bob: any except Mary
  fix Mary: Ann
  scene Annunciation: 3:00
    0:00 enter Left: Mary, Gabriel
    1:00 exit Left: Gabriel
  scene The Stable: 4:00
    1:00 enter Right: Shepherd
    4:00 exit Right: Mary, Shepherd
  """

// These are all that Unicode says must end a line.
pub const line_breaks: List<Text> = [
  "\n",
  "\r\n",
  "\r",
  "\u{b}",
  "\u{c}",
  "\u{85}",
  "\u{2028}",
  "\u{2029}",
]

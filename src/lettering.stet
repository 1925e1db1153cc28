// Text for the chart. An SVG can't measure its own text, so widths are estimated, on the wide side.
import markup
import unicode
import unicode/wrapping

pub table Style | size: Int | weight: Literal | color: Literal {
  title         | 28        | "bold"          | "#2b2620"
  heading       | 15        | "bold"          | "#2b2620"
  label         | 12        | "bold"          | "#2b2620"
  body          | 12        | "normal"        | "#5c5448"
  small         | 10        | "normal"        | "#4a443a"
  faint         | 10        | "normal"        | "#857b6b"
  alarm         | 12        | "bold"          | "#b3261e"
  badge         | 11        | "bold"          | "#ffffff"
}

pub type Anchor = start | middle | end

pub fn Style.draw(self, text: Str, x: Int, y: Int, anchor: Anchor = :start) -> Html {
  """
    <text x="{x}" y="{y}" font-size="{@size}" font-weight="{@weight}" fill="{@color}" text-anchor="{anchor.name}">{text}</text>

    """
}

// A browser sets neighboring right-to-left names as one run, and so turns a change such as
// "Dan: A → B" around. Invisible marks keep the performer, the roles and the arrow in that order.
pub fn with_arrow_forward(text: Str) -> Text {
  (before, some(after)) = text.cut_text("→") else return text
  if not text.chars.any(is_right_to_left) { return text }
  mark = "\u{200e}"
  mark + before.replace(":", "{mark}:") + "→{after}".replace("→", "{mark}→{mark}")
}

// These are the blocks that Unicode sets aside for such scripts.
fn is_right_to_left(c: Char) -> Bool {
  c is '\u{590}'..='\u{8ff}' | '\u{fb1d}'..='\u{fdff}' | '\u{fe70}'..='\u{feff}'
    | '\u{10800}'..='\u{10fff}' | '\u{1e800}'..='\u{1efff}'
}

pub fn Style.width(self, text: Str) -> Int {
  var hundredths = 0
  for c in text.chars { hundredths += char_width(c) }
  (hundredths * @size * (if @weight == "bold" { 107 } else { 100 })).ceil_div(10_000)
}

// In hundredths of the font's size.
fn char_width(c: Char) -> Int {
  match c {
    ' ' | 'i' | 'j' | 'l' | 'I' | '.' | ',' | ':' | '\'' | 'f' | 't' => 29
    'r' | '(' | ')' | '-' => 35
    'm' | 'w' | 'M' | 'W' | '@' | '→' | '…' => 95
    'A'..='Z' | '&' => 73
    ' '..='~' => 56
    else => 62 * unicode.char_width(c)
  }
}

// Returns the room that's sure to hold a text's rows, which is more than was asked for if it has a
// word that's wider. The estimate is only safe for small letters, and its error would add up.
pub fn Style.room_for(self, text: Str, room: Int) -> Int {
  var needed = room
  for word in text.words() {
    if @width(word) <= room { continue }
    unsure = word.char_list().count(c => c is not 'a'..='z')
    needed = max(needed, @width(word) + unsure * @size / 2)
  }

  needed
}

// A word that's wider than the room gets a row to itself, and overflows it.
pub fn Style.wrap(self, text: Str, room: Int) -> List<Text> {
  wrapping.at_spaces(text, F64(room), row => F64(@width(row)))
}

// Shortens text to fit, with an ellipsis, or to nothing if not even a letter would.
pub fn Style.shorten(self, text: Str, room: Int) -> Text {
  if @width(text) <= room { return text }
  var kept = ""
  for letter in unicode.graphemes(text) {
    if @width("{kept}{letter}…") > room { break }
    kept.add(letter)
  }

  if kept.is_empty() { "" } else { "{kept.trim_end()}…" }
}

// Wraps text into a box, and shortens what doesn't fit.
pub fn Style.fit(self, text: Str, room: Int, max_rows: Size) -> List<Text> {
  require max_rows > 0

  var rows = @wrap(text, room)
  if rows.size > max_rows {
    rest = rows.split_off(max_rows - 1)
    rows.push(rest.join(" "))
  }

  rows.map(row => @shorten(row, room))
}

expect Style.body.shorten("Balthazar", 200) == "Balthazar"
expect Style.body.shorten("Balthazar", 40) == "Balt…"
expect Style.body.shorten("Balthazar", 5) == ""
expect Style.body.fit("Old Shepherd of the hills", 60, 2) == ["Old", "Shepher…"]

test "shortened text fits" (text: Text, room: u8) {
  expect Style.label.width(Style.label.shorten(text, room)) <= room
}

// Text for the chart. An SVG can't measure its own text, so widths are estimated, on the wide side.
import markup
import unicode
import unicode/wrapping

pub table Style | size: Int | weight: Literal | color: Literal {
  title         | 28        | "bold"          | "#2b2620"
  heading       | 15        | "bold"          | "#2b2620"
  label         | 12        | "bold"          | "#2b2620"
  body          | 12        | "normal"        | "#5c5448"
  small         | 10        | "normal"        | "#4a443a"
  faint         | 10        | "normal"        | "#857b6b"
  alarm         | 12        | "bold"          | "#b3261e"
  badge         | 11        | "bold"          | "#ffffff"
}

pub type Anchor = start | middle | end

pub fn Style.draw(self, text: Str, x: Int, y: Int, anchor: Anchor = :start) -> Html {
  """
    <text x="{x}" y="{y}" font-size="{@size}" font-weight="{@weight}" fill="{@color}" text-anchor="{anchor.name}">{text}</text>

    """
}

pub fn Style.width(self, text: Str) -> Int {
  var hundredths = 0
  for c in text.chars { hundredths += char_width(c) }
  (hundredths * @size * (if @weight == "bold" { 107 } else { 100 })).ceil_div(10_000)
}

// In hundredths of the font's size.
fn char_width(c: Char) -> Int {
  match c {
    ' ' | 'i' | 'j' | 'l' | 'I' | '.' | ',' | ':' | '\'' | 'f' | 't' => 29
    'r' | '(' | ')' | '-' => 35
    'm' | 'w' | 'M' | 'W' | '@' | '→' | '…' => 95
    'A'..='Z' | '&' => 73
    ' '..='~' => 56
    else => 62 * unicode.char_width(c)
  }
}

// Returns the room that's sure to hold a text's rows, which is more than was asked for if it has a
// word that's wider. The estimate is only safe for small letters, and its error would add up.
pub fn Style.room_for(self, text: Str, room: Int) -> Int {
  var needed = room
  for word in text.words() {
    if @width(word) <= room { continue }
    unsure = word.char_list().count(c => c is not 'a'..='z')
    needed = max(needed, @width(word) + unsure * @size / 2)
  }

  needed
}

// A word that's wider than the room gets a row to itself, and overflows it.
pub fn Style.wrap(self, text: Str, room: Int) -> List<Text> {
  wrapping.at_spaces(text, F64(room), row => F64(@width(row)))
}

// Shortens text to fit, with an ellipsis, or to nothing if not even a letter would.
pub fn Style.shorten(self, text: Str, room: Int) -> Text {
  if @width(text) <= room { return text }
  var kept = ""
  for letter in unicode.graphemes(text) {
    if @width("{kept}{letter}…") > room { break }
    kept.add(letter)
  }

  if kept.is_empty() { "" } else { "{kept.trim_end()}…" }
}

// Wraps text into a box, and shortens what doesn't fit.
pub fn Style.fit(self, text: Str, room: Int, max_rows: Size) -> List<Text> {
  require max_rows > 0

  var rows = @wrap(text, room)
  if rows.size > max_rows {
    rest = rows.split_off(max_rows - 1)
    rows.push(rest.join(" "))
  }

  rows.map(row => @shorten(row, room))
}

expect Style.body.shorten("Balthazar", 200) == "Balthazar"
expect Style.body.shorten("Balthazar", 40) == "Balt…"
expect Style.body.shorten("Balthazar", 5) == ""
expect Style.body.fit("Old Shepherd of the hills", 60, 2) == ["Old", "Shepher…"]

test "shortened text fits" (text: Text, room: u8) {
  expect Style.label.width(Style.label.shorten(text, room)) <= room
}

// Splits a play's file into statements. What the names in them refer to is left to script.stet.
import unicode
import ./play { Rank, Seconds }
import ./rules

// Something that the director has to correct.
pub data Mistake { line: Size, message: Text }

pub type Direction = enter | exit

pub type Statement =
  | title(Text)
  | doors(List<Text>)
  | walk(from: Text, to: Text, time: Seconds)
  | costume(name: Text, on: Seconds, off: Seconds)
  | roles(costume: Text, names: List<Text>)
  | ranked(rank: Rank, roles: List<Text>)
  | performer(name: Text, offer: Offer)
  | fix(role: Text, performer: Text)
  | scene(name: Text, length: Seconds)
  | cue(time: Seconds, direction: Direction, door: Text, roles: List<Text>)

pub type Offer = only(List<Text>) | any_except(List<Text>)

pub data Line { number: Size, statement: Statement }

pub fn read(text: Str) -> List<Line> {
  var written = List<(Size, Text)>()
  for index, raw in with_plain_breaks(text).lines() {
    line = unicode.words(raw).join(" ")
    if not line.is_empty() and not line.starts_with("#") { written.push((index + 1, line)) }
  }

  refuse_colons(written)
  var lines = List<Line>()
  for (number, line) in written {
    statement = read_statement(line) catch e { fail Mistake { line: number, message: e.message } }
    lines.push(Line { number, statement })
  }

  lines
}

// Says whether a text has a `doors:` line, whatever is wrong with that line or the others.
pub fn has_doors_line(text: Str) -> Bool {
  with_plain_breaks(text).lines().any(line => {
    (head, body) = line.cut(':')
    body is not none and unicode.trim(head).equals_no_case_ascii("doors")
  })
}

// A kind of line only uses names that the kinds above it declare.
type Naming = doors | costume | roles | performer | other

// A colon in a name makes every line that has the name split in the wrong place. This blames the
// line that declares it, even if one that uses it comes first.
fn refuse_colons(lines: [(Size, Text)]) {
  found = lines.filter_map(((number, line)) => colon_in_name(line).map(kind => (Int(kind), number)))
  (_, line) = found.min() else return
  fail Mistake {
    line,
    message: "the name of a door, costume, role or performer can't have a colon",
  }
}

// Returns the kind of line, if it has a colon that isn't part of its form or of a time.
fn colon_in_name(line: Str) -> Naming? {
  if line.count(":") > 1 {
    head = line.cut(':').0.trim().lower_ascii()
    if head == "doors" { return :doors }
    if head == "leads" or head == "optional" { return :other }
  }

  (first_word, some(rest)) = line.cut(' ') else return none
  body = try rest.cut(':').1
  match first_word.lower_ascii()[..] {
    "costume" if body.contains(": on ") or body.contains(":on ") => :costume
    "roles" if body.has(':') => :roles
    "performer" if body.has(':') => :performer
    "walk" if body.cut_last(' ').0.ends_with(":") => :other
    "fix" if body.has(':') => :other
    _ if line[0].is_digit() and (rest.cut(' ').1 else "").count(":") > 1 => :other
    else => none
  }
}

// Text from a word processor may have other line breaks than LF, which look just the same.
fn with_plain_breaks(text: Str) -> Text {
  var plain = text.replace("\r\n", "\n")
  for other in ["\r", "\u{b}", "\u{c}", "\u{85}", "\u{2028}", "\u{2029}"] {
    plain = plain.replace(other, "\n")
  }

  plain
}

type Malformed { message: Text }

fn expected(form: Str) -> Malformed { Malformed { message: "expected a line like `{form}`" } }

fn read_statement(line: Str) -> Statement {
  if line.chars.any(c => c.is_unsafe_to_print()) {
    fail Malformed { message: "the line has a control character" }
  }

  if line[0].is_digit() { return read_cue(line) }
  (head, after_colon) = line.cut(':')
  (keyword, after_keyword) = head.trim().cut(' ')
  subject = after_keyword else ""
  body = (after_colon else "").trim()
  match keyword.lower_ascii()[..] {
    "title" if subject.is_empty() and not body.is_empty() => :title(body)
    "title" => fail expected("title: The Nativity")
    "doors" if subject.is_empty() => :doors(names(body) else fail expected("doors: Left, Right"))
    "doors" => fail expected("doors: Left, Right")
    "walk" => {
      some([from, to]) = names(subject) else fail expected("walk Left, Right: 2:30")
      :walk(from, to, read_time(body))
    }
    "costume" => read_costume(subject, body)
    "roles" => {
      (some(costume), some(roles)) = (subject.strip_prefix("in "), names(body))
        else fail expected("roles in Cloak: Old Shepherd, Young Shepherd")

      :roles(costume, roles)
    }
    "leads" if subject.is_empty() and names(body) is some(roles) => :ranked(:lead, roles)
    "leads" => fail expected("leads: Mary, Joseph")
    "optional" if subject.is_empty() and names(body) is some(roles) => :ranked(:optional, roles)
    "optional" => fail expected("optional: Ox, Lamb")
    "performer" => {
      (some([name]), some(offer)) =
        (names(subject), read_offer(body)) else fail expected("performer Ann: Mary, Gabriel")

      :performer(name, offer)
    }
    "fix" => {
      (some([role]), some([performer])) =
        (names(subject), names(body)) else fail expected("fix Mary: Ann")
      :fix(role, performer)
    }
    "scene" => read_scene(line[keyword.size..])
    else => fail Malformed { message: "no line begins with \"{keyword}\"; {line_kinds}" }
  }
}

const line_kinds =
  "use title, doors, walk, costume, roles, leads, optional, performer, fix, scene or a time"

// Returns the names in a list that's separated by commas, or none if one is blank.
fn names(list: Str) -> List<Text>? {
  parts: List<Text> = list.split(',').map(part => copy part.trim())
  if parts.any(part => part.is_empty()) { none } else { parts }
}

fn read_time(text: Str) -> Seconds {
  claim succeeds == (rules.is_time(text.bytes) and rules.seconds_in(text.bytes) <= 1_000_000_000)
  claim if succeeds { result == rules.seconds_in(text.bytes) }

  (minute_digits, second_digits) = text.cut(':')
  if minute_digits.parse_digits(10) is some(minutes)
      and second_digits is some(digits)
      and digits.size == 2
      and digits.parse_digits(10) is some(seconds)
      and seconds < 60 {
    total = Int.of(i128(minutes) * 60 + i128(seconds)) else fail too_long(text)
    return Seconds.of(total) else fail too_long(text)
  }

  fail Malformed { message: "expected minutes and seconds, like 2:30, but found \"{text}\"" }
}

fn too_long(time: Str) -> Malformed { Malformed { message: "{time} is too long a time" } }

fn read_costume(subject: Str, body: Str) -> Statement {
  malformed = expected("costume Cloak: on 1:00, off 0:30")
  (some([name]), some(times)) = (names(subject), names(body)) else fail malformed
  on = times[0].strip_prefix("on ") else fail malformed
  if times.size == 1 { return :costume(name, read_time(on), 0) }
  [_, second] = times else fail malformed
  off = second.strip_prefix("off ") else fail malformed
  :costume(name, read_time(on), read_time(off))
}

fn read_offer(body: Str) -> Offer? {
  if body == "any" { return :any_except([]) }
  if body.strip_prefix("any except ") is some(rest) { return :any_except(try names(rest)) }
  :only(try names(body))
}

// A scene's name may have colons of its own, so the length is found from the end.
fn read_scene(rest: Str) -> Statement {
  (start, length) = rest.cut_last(' ')
  if start.strip_suffix(":") is some(name) and not name.is_blank() and length is some(time) {
    return :scene(name.trim(), read_time(time))
  }

  fail expected("scene The Stable: 4:00")
}

fn read_cue(line: Str) -> Statement {
  malformed = expected("0:30 enter Left: Mary, Joseph")
  (time, some(rest)) = line.cut(' ') else fail malformed
  (head, some(body)) = rest.cut(':') else fail malformed
  (verb, some(door)) = head.trim().cut(' ') else fail malformed
  direction = Direction.from_name(verb.lower_ascii()) else fail malformed
  :cue(read_time(time), direction, door, names(body) else fail malformed)
}

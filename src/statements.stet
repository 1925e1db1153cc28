// Splits a play's file into statements. What the names in them refer to is left to script.stet.
import unicode
import ./forms { Kind, Parts }
import ./play { Rank, Seconds }
import ./rules

// Something that the director has to correct.
pub data Mistake { line: Size, message: Text }

pub type Direction = enter | exit

pub type Statement =
  | title(Text)
  | doors(List<Text>)
  | walk(from: Text, to: Text, time: Seconds)
  | costume(name: Text, on: Seconds, off: Seconds)
  | roles(costume: Text, names: List<Text>)
  | ranked(rank: Rank, roles: List<Text>)
  | performer(name: Text, offer: Offer)
  | fix(role: Text, performer: Text)
  | scene(name: Text, length: Seconds)
  | cue(time: Seconds, direction: Direction, door: Text, roles: List<Text>)

pub type Offer = only(List<Text>) | any_except(List<Text>)

pub data Line { number: Size, statement: Statement }

pub fn read(text: Str) -> List<Line> {
  var written = List<(Size, Text)>()
  for index, raw in with_plain_breaks(text).lines() {
    line = unicode.words(raw).join(" ")
    if not line.is_empty() and not line.starts_with("#") { written.push((index + 1, line)) }
  }

  refuse_colons(written)
  var lines = List<Line>()
  for (number, line) in written {
    statement = read_statement(line) catch e { fail Mistake { line: number, message: e.message } }
    lines.push(Line { number, statement })
  }

  lines
}

// Says whether a text has a `doors:` line, whatever is wrong with that line or the others.
pub fn has_doors_line(text: Str) -> Bool {
  with_plain_breaks(text).lines().any(line => {
    // This only saves splitting every line of a large chart.
    if not unicode.trim(line).starts_with_no_case_ascii(Kind.doors.name) { return false }
    parts = Parts.of(line)
    parts.kind == :doors and parts.subject.is_empty() and parts.body is not none
  })
}

// This blames the line that declares the name, even if one that uses it comes first.
fn refuse_colons(lines: [(Size, Text)]) {
  found = lines.filter_map(((number, line)) => {
    parts = Parts.of(line)
    if parts.has_colon_in_name() { (try parts.kind?.blame_order, number) } else { none }
  })

  (_, line) = found.min() else return
  fail Mistake {
    line,
    message: "the name of a door, costume, role or performer can't have a colon",
  }
}

// Text from a word processor may have other line breaks than LF, which look just the same.
fn with_plain_breaks(text: Str) -> Text {
  var plain = text.replace("\r\n", "\n")
  for other in ["\r", "\u{b}", "\u{c}", "\u{85}", "\u{2028}", "\u{2029}"] {
    plain = plain.replace(other, "\n")
  }

  plain
}

type Malformed { message: Text }

fn expected(kind: Kind) -> Malformed {
  Malformed { message: "expected a line like `{kind.example}`" }
}

fn unknown(keyword: Str) -> Malformed {
  keywords = forms.named_kinds.map(kind => kind.name).join(", ")
  Malformed { message: "no line begins with \"{keyword}\"; use {keywords} or a time" }
}

fn read_statement(line: Str) -> Statement {
  if line.chars.any(c => c.is_unsafe_to_print()) {
    fail Malformed { message: "the line has a control character" }
  }

  parts = Parts.of(line)
  kind = parts.kind else fail unknown(parts.keyword)
  subject = parts.subject
  body = (parts.body else "").trim()
  if not kind.has_subject and not subject.is_empty() { fail expected(kind) }
  match kind {
    :title => if body.is_empty() { fail expected(kind) } else { :title(body) }
    :doors => :doors(names(body) else fail expected(kind))
    :walk => {
      some([from, to]) = names(subject) else fail expected(kind)
      :walk(from, to, read_time(body))
    }
    :costume => read_costume(subject, body)
    :roles => {
      costume = subject.strip_prefix("in ") else fail expected(kind)
      :roles(costume, names(body) else fail expected(kind))
    }
    :leads => :ranked(:lead, names(body) else fail expected(kind))
    :optional => :ranked(:optional, names(body) else fail expected(kind))
    :performer => {
      some([name]) = names(subject) else fail expected(kind)
      :performer(name, read_offer(body) else fail expected(kind))
    }
    :fix => {
      (some([role]), some([performer])) = (names(subject), names(body)) else fail expected(kind)
      :fix(role, performer)
    }
    :scene => read_scene(parts.rest)
    :cue => read_cue(parts)
  }
}

// Returns the names in a list that's separated by commas, or none if one is blank.
fn names(list: Str) -> List<Text>? {
  parts: List<Text> = list.split(',').map(part => copy part.trim())
  if parts.any(part => part.is_empty()) { none } else { parts }
}

fn read_time(text: Str) -> Seconds {
  claim succeeds == (rules.is_time(text.bytes) and rules.seconds_in(text.bytes) <= 1_000_000_000)
  claim if succeeds { result == rules.seconds_in(text.bytes) }

  (minute_digits, second_digits) = text.cut(':')
  if minute_digits.parse_digits(10) is some(minutes)
      and second_digits is some(digits)
      and digits.size == 2
      and digits.parse_digits(10) is some(seconds)
      and seconds < 60 {
    total = Int.of(i128(minutes) * 60 + i128(seconds)) else fail too_long(text)
    return Seconds.of(total) else fail too_long(text)
  }

  fail Malformed { message: "expected minutes and seconds, like 2:30, but found \"{text}\"" }
}

fn too_long(time: Str) -> Malformed { Malformed { message: "{time} is too long a time" } }

fn read_costume(subject: Str, body: Str) -> Statement {
  malformed = expected(:costume)
  (some([name]), some(times)) = (names(subject), names(body)) else fail malformed
  on = times[0].strip_prefix("on ") else fail malformed
  if times.size == 1 { return :costume(name, read_time(on), 0) }
  [_, second] = times else fail malformed
  off = second.strip_prefix("off ") else fail malformed
  :costume(name, read_time(on), read_time(off))
}

fn read_offer(body: Str) -> Offer? {
  if body == "any" { return :any_except([]) }
  if body.strip_prefix("any except ") is some(rest) { return :any_except(try names(rest)) }
  :only(try names(body))
}

// A scene's name may have colons of its own, so the length is found from the end.
fn read_scene(rest: Str) -> Statement {
  (start, length) = rest.cut_last(' ')
  if start.strip_suffix(":") is some(name) and not name.is_blank() and length is some(time) {
    return :scene(name.trim(), read_time(time))
  }

  fail expected(:scene)
}

fn read_cue(parts: Parts) -> Statement {
  ((verb, some(door)), some(body)) = (parts.subject.cut(' '), parts.body) else fail expected(:cue)
  direction = Direction.from_name(verb.lower_ascii()) else fail expected(:cue)
  :cue(read_time(parts.keyword), direction, door, names(body) else fail expected(:cue))
}

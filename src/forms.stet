// The kinds of line that a play has, and how a line splits into parts. A new kind needs a row here,
// and the compiler then asks for its arm in each match.
import unicode

// A line begins with its kind's name, except for a cue, which begins with its time.
//
// A colon in a name makes every line that has the name split in the wrong place, and it's the line
// that declares it that should be blamed. So the lowest `blame_order` is blamed first, and a kind
// only uses names that are declared by kinds with a lower one.
pub table Kind | has_subject: Bool | blame_order: Int | example: Str {
  title        | false             | 4                | "title: The Nativity"
  doors        | false             | 0                | "doors: Left, Right"
  walk         | true              | 4                | "walk Left, Right: 2:30"
  costume      | true              | 1                | "costume Cloak: on 1:00, off 0:30"
  roles        | true              | 2                | "roles in Cloak: Old Shepherd, Young Shepherd"
  leads        | false             | 4                | "leads: Mary, Joseph"
  optional     | false             | 4                | "optional: Ox, Lamb"
  performer    | true              | 3                | "performer Ann: Mary, Gabriel"
  fix          | true              | 4                | "fix Mary: Ann"
  scene        | true              | 4                | "scene The Stable: 4:00"
  cue          | true              | 4                | "0:30 enter Left: Mary, Joseph"
}

// These are the kinds that begin with their names.
pub const named_kinds: List<Kind> = Kind.all.filter(kind => kind != :cue)

// A line's form is `keyword subject: body`, in which a cue's keyword is its time.
pub data Parts {
  kind: Kind?,  // This is none if the keyword is unknown.
  keyword: Str,
  rest: Str,  // All that follows the keyword, just as it's written.
  subject: Str,
  body: Str?,  // All that follows the colon, just as it's written, or none if there's no colon.
}

// The line may have any spacing, and needn't make sense.
pub fn Parts.of(written: Str) -> Parts {
  line = unicode.trim(written)
  is_cue = line.get(0) is some(first) and first.is_digit()
  var size = 0
  for c in line.chars {
    if c.is_space() or (c == ':' and not is_cue) { break }
    size += c.utf8_size()
  }

  keyword = line[..size]
  rest = line[size..]
  (subject, body) = rest.cut(':')
  kind: Kind? = if is_cue {
    :cue
  } else {
    named_kinds.first_where(kind => keyword.equals_no_case_ascii(kind.name))
  }

  Parts { kind, keyword, rest, subject: unicode.trim(subject), body }
}

// Says whether the line has a colon that's neither part of its form nor of a time. Its words have
// to be one space apart.
pub fn Parts.has_colon_in_name(self) -> Bool {
  (some(kind), some(body)) = (@kind, @body) else return false

  // A line such as `fix: Mary: Ann` or `leads Ruth: Ann: Bob` is better shown its proper form.
  begins_well = if kind.has_subject { @rest.starts_with(" ") } else { @subject.is_empty() }
  if not begins_well { return false }

  // The line was split at its first colon. So wherever the name is, the body is left with a colon
  // too many, which is either the name's or the form's own.
  match kind {
    :title | :scene => false  // These may have colons.
    :doors | :roles | :leads | :optional | :performer | :fix => body.has(':')

    // These have times in their bodies, and so look for the form's own colon. A costume's comes
    // just before "on", and a walk's just before its time, which is the last word.
    :costume => body.contains(": on ") or body.contains(":on ")
    :walk => body.cut_last(' ').0.ends_with(":")

    // This skips the verb, since `0:30 enter: Left: Ox` is better shown its proper form too.
    :cue => (@rest.trim_start().cut(' ').1 else "").count(":") > 1
  }
}

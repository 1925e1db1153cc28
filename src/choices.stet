// Who is still in the running for each role, as a search narrows it down.
import ./play { PerformerId, Play, RoleId }

pub type Choices {
  allowed: List<List<Bool>>,  // By role, and then by performer.
  counts: List<Size>,
  history: List<(RoleId, PerformerId)> = [],  // What has been ruled out, for `undo`.
}

// Starts with everyone who is willing.
pub fn Choices.new(play: Play) -> Choices {
  allowed = List.filled_by(play.roles.size, role => {
    play.performers.map(performer => performer.willing.has(role))
  })

  Choices { counts: allowed.map(row => row.count(is_allowed => is_allowed)), allowed }
}

pub fn Choices.allows(self, role: RoleId, performer: PerformerId) -> Bool {
  @allowed[role][performer]
}

pub fn Choices.count(self, role: RoleId) -> Size { @counts[role] }

pub fn Choices.rule_out(edit self, role: RoleId, performer: PerformerId) {
  if not @allowed[role][performer] { return }
  @allowed[role][performer] = false
  @counts[role] -= 1
  @history.push((role, performer))
}

pub fn Choices.mark(self) -> Size { @history.size }

// Brings back everything that was ruled out since the mark.
pub fn Choices.undo(edit self, mark: Size) {
  for (role, performer) in @history.split_off(mark) {
    @allowed[role][performer] = true
    @counts[role] += 1
  }
}

pub fn Choices.are_alike(self, first: PerformerId, second: PerformerId) -> Bool {
  first == second or @allowed.all(row => row[first] == row[second])
}

// Returns how many of these roles could be cast if each needed a performer of its own. That's a
// maximum matching, found by augmenting paths.
pub fn Choices.most_at_once(self, roles: [RoleId]) -> Size {
  first = roles.first() else return 0
  performers = @allowed[first].size
  var held: List<RoleId?> = List.filled(performers, none), asked = List.filled(performers, false)
  var matched: Size = 0
  for role in roles {
    // Until someone is moved, those who couldn't make room for one role can't for the next.
    if not @make_room(role, edit held, edit asked) { continue }
    matched += 1
    for edit was_asked in asked { was_asked = false }
  }

  matched
}

fn Choices.make_room(self, role: RoleId, edit held: [RoleId?], edit asked: [Bool]) -> Bool {
  for performer, is_allowed in @allowed[role] {
    if is_allowed and held[performer] is none {
      held[performer] = role
      return true
    }
  }

  for performer, is_allowed in @allowed[role] {
    if not is_allowed or asked[performer] { continue }
    asked[performer] = true
    if held[performer] is some(other) and @make_room(other, edit held, edit asked) {
      held[performer] = role
      return true
    }
  }

  false
}

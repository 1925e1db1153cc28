// What the director knows before casting: the building, the people and the running order.
import ./rules

// A length of time, or a time since the play began. The bound only keeps sums from overflowing.
pub type Seconds = Int where 0 <= it <= 1_000_000_000

// Each is a position in one of the Play's lists.
pub type DoorId = Size
pub type CostumeId = Size
pub type RoleId = Size
pub type PerformerId = Size

// The highest comes first.
pub type Rank = lead | ordinary | optional

pub fn Rank.is_below(self, other: Rank) -> Bool { Int(self) > Int(other) }

pub data Door { name: Text, walk_to: List<Seconds> }
pub data Costume { name: Text, on: Seconds, off: Seconds }
pub data Role { name: Text, costume: CostumeId, rank: Rank = :ordinary }
pub data Performer { name: Text, willing: Set<RoleId>, refused: Set<RoleId> }
pub data Scene { name: Text, start: Seconds, end: Seconds }
pub data Fix { role: RoleId, performer: PerformerId }

// An entrance or an exit.
pub data Cue { time: Seconds, door: DoorId }

// One unbroken stretch that a role spends on stage.
pub data Appearance { role: RoleId, entrance: Cue, exit: Cue } where entrance.time < exit.time

pub data Play {
  title: Text,
  doors: List<Door>,
  costumes: List<Costume>,
  roles: List<Role>,
  performers: List<Performer>,
  scenes: List<Scene>,
  appearances: List<Appearance>,
  fixes: List<Fix>,
}
  where every at in 1..appearances.size {
    appearances[at - 1].entrance.time <= appearances[at].entrance.time
  }

pub fn Play.is_willing(self, performer: PerformerId, role: RoleId) -> Bool {
  @performers[performer].willing.has(role)
}

// Returns the ranks that the play's roles have, highest first.
pub fn Play.ranks(self) -> List<Rank> {
  Rank.all.filter(rank => @roles.any(role => role.rank == rank))
}

pub fn Play.has_ranks(self) -> Bool { @roles.any(role => role.rank != :ordinary) }

pub fn Play.without_ranks(self) -> Play {
  Play { ..self, roles: @roles.map(role => Role { ..role, rank: :ordinary }) }
}

// Says whether a performer would give up a role that they hold for the one that's wanted. `fixes`
// are the play's own, in a set for speed.
pub fn Play.gives_way(
  self,
  fixes: Set<Fix>,
  performer: PerformerId,
  held: RoleId,
  wanted: RoleId,
) -> Bool {
  @roles[held].rank.is_below(@roles[wanted].rank) and not fixes.has(Fix { role: held, performer })
}

// For each of a play's ranks, how many roles of that rank or higher are missing. Of two castings,
// the one whose list is less is better by rank.
pub type MissingCounts = List<Size>

pub fn Play.missing_counts(self, casting: [PerformerId?]) -> MissingCounts {
  var left_out = List<Rank>()
  for role, chosen in casting {
    if chosen is none { left_out.push(@roles[role].rank) }
  }

  @ranks().map(lowest => left_out.count(rank => not rank.is_below(lowest)))
}

// Formats a time as minutes and seconds.
pub fn clock(seconds: Size) -> Text {
  claim rules.is_time(result.bytes) and rules.seconds_in(result.bytes) == seconds

  "{seconds / 60}:{(seconds % 60).zero_pad(2)}"
}

expect clock(0) == "0:00"
expect clock(3725) == "62:05"

// Picks the changes to call out.
part of plan

// Returns the changes with the least time to spare, tightest first.
pub fn Plan.tightest(self, count: Size) -> List<LaneChange> {
  claim result.size <= count

  // Each is a change that its performer really makes, and has something to do.
  claim every tight in result { @could_call_out(tight) }

  // The tightest comes first, and none is called out twice.
  claim every later in 0..result.size {
    every earlier in 0..later {
      result[earlier] != result[later] and @spare(result[earlier]) <= @spare(result[later])
    }
  }

  // A change is left out only if the list is full of ones that are at least as tight.
  claim every other: LaneChange {
    if @could_call_out(other) and not result.has(other) {
      result.size == count and every tight in result { @spare(tight) <= @spare(other) }
    }
  }

  var all = @callout_candidates()
  all.sort_by(each => (each.change.spare(), each.change.from.exit.time))
  all.truncate(count)
  all
}

spec fn Plan.could_call_out(self, candidate: LaneChange) -> Bool {
  candidate.performer < @play.performers.size
    and rules.is_change_in(
      @play,
      candidate.change,
      rules.track(@play, @casting, candidate.performer),
    )
    and rules.has_something_to_do(@play, candidate.change.from, candidate.change.to)
}

spec fn Plan.spare(self, tight: LaneChange) -> Int {
  rules.time_to_spare(@play, tight.change.from, tight.change.to)
}

spec fn has_no_repeats(changes: [LaneChange]) -> Bool {
  every later in 0..changes.size {
    every earlier in 0..later { changes[earlier] != changes[later] }
  }
}

fn Plan.callout_candidates(self) -> List<LaneChange> {
  claim every other: LaneChange { result.has(other) == @could_call_out(other) }
  claim has_no_repeats(result)

  var all = List<LaneChange>()
  for performer in 0..@play.performers.size {
    invariant every other: LaneChange {
      all.has(other) == (other.performer < performer and @could_call_out(other))
    }

    all.append(@callout_candidates_of(performer))
  }

  all
}

fn Plan.callout_candidates_of(self, performer: PerformerId) -> List<LaneChange> {
  require performer < @play.performers.size

  claim every other: LaneChange {
    result.has(other) == (other.performer == performer and @could_call_out(other))
  }

  claim has_no_repeats(result)

  all = @changes(performer)
  spec track = rules.track(@play, @casting, performer)
  proof rules.playable_never_overlaps(@play, track)
  prove every later in 0..all.size {
    every earlier in 0..later { all[earlier] != all[later] }
  }

  prove every change: Change { all.has(change) == rules.is_change_in(@play, change, track) }
  candidates = all.filter(change => change.has_something_to_do())

  prove every other: LaneChange {
    if other.performer == performer and @could_call_out(other) { candidates.has(other.change) }
  }

  candidates.map(change => LaneChange { performer, change })
}

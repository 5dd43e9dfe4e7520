// Why the survivors of a copy are those of the unfinished candidates.

part of pruner

// Some finish and some don't, and those that do are valid.
spec fn can_finish(candidates: Candidates, finishing: [u32]) -> Bool {
  0 < finishing.size < candidates.scores.size
    and are_positions(finishing, candidates.scores.size)
    and every at in finishing {
      not candidates.scores[at].is_nan() and candidates.parents[at] < candidates.parent_count
    }
}

proof fn positions_are_spread(positions: [u32], count: Int) {
  require count >= 0, are_positions(positions, count)
  claim positions.size <= count
  claim every j, at in positions {
    j <= at <= count - positions.size + j and every i in 0..j { positions[i] - i <= at - j }
  }

  prove every j in 0..positions.size {
    every i in 0..j { positions[i] - i <= positions[j] - j }
  }
}

// Sinking them.

spec fn are_sunk(scores: [F32], finishing: [u32], sunk: [F32]) -> Bool {
  sunk.size == scores.size and every at, score in sunk {
    identical(score, if is_listed(at, finishing) { -F32.infinity() } else { scores[at] })
  }
}

proof fn sinking_changes_nothing(
  candidates: Candidates,
  finishing: [u32],
  sunk: Candidates,
  chosen: [u32],
  count: Int,
  width: Int,
  cap: Int,
) {
  require are_sunk(candidates.scores, finishing, sunk.scores),
    sunk.are_valid(),
    candidates.are_valid()
  require sunk.states == candidates.states, sunk.parents == candidates.parents
  require are_chosen(sunk, [], chosen, width, cap), 0 <= count <= chosen.size
  require every rank, at in chosen { (sunk.scores[at] > -F32.infinity()) == (rank < count) }
  claim if count == width or every score in candidates.scores { score != -F32.infinity() } {
    are_chosen(candidates, finishing, chosen[..count], width, cap)
  }
}

// Copying the others.

// The position in the whole step of the unfinished candidate that has `at` others before it.
spec fn place_of(at: Int, finishing: [u32]) -> Int {
  claim at <= result <= at + finishing.size

  last = finishing.last() else return at
  if last < at + finishing.size {
    at + finishing.size
  } else {
    place_of(at, finishing[..finishing.size - 1])
  }
}

// Each unfinished candidate has one place among the others, and they keep their order.
proof fn places_are_unfinished(finishing: [u32], count: Int) {
  require count >= 0, are_positions(finishing, count)
  claim every at in 0..count - finishing.size {
    not is_listed(place_of(at, finishing), finishing)
      and every earlier in 0..at { place_of(earlier, finishing) < place_of(at, finishing) }
  }

  claim every place in 0..count {
    is_listed(place, finishing)
      or any at in 0..count - finishing.size { place_of(at, finishing) == place }
  }

  decreases finishing.size

  positions_are_spread(finishing, count)
  if finishing.last() is some(last) {
    earlier = finishing[..finishing.size - 1]
    places_are_unfinished(earlier, last)

    // The last one only moves those after it. An importer's shorter search needs to be told.
    prove every at in 0..last - earlier.size { place_of(at, finishing) == place_of(at, earlier) }
    prove every place in 0..last {
      is_listed(place, finishing)
        or any at in 0..last - earlier.size { place_of(at, finishing) == place }
    } by {
      prove is_listed(place, earlier)
        or any at in 0..last - earlier.size { place_of(at, earlier) == place }
    }

    prove every place in last + 1..count {
      any at in 0..count - finishing.size { place_of(at, finishing) == place }
    } by {
      prove place_of(place - finishing.size, finishing) == place
    }
  } else {
    // With none, each keeps its place.
    prove every place in 0..count {
      any at in 0..count { place_of(at, finishing) == place }
    } by {
      prove place_of(place, finishing) == place
    }
  }
}

spec fn are_others(candidates: Candidates, finishing: [u32], others: Candidates) -> Bool {
  others.scores.size == candidates.scores.size - finishing.size
    and others.parent_count == candidates.parent_count
    and every at in 0..others.scores.size {
      place = place_of(at, finishing)
      identical(others.scores[at], candidates.scores[place])
        and others.states[at] == candidates.states[place]
        and others.parents[at] == candidates.parents[place]
    }
}

proof fn copying_changes_nothing(
  candidates: Candidates,
  finishing: [u32],
  others: Candidates,
  among_others: [u32],
  chosen: [u32],
  width: Int,
  cap: Int,
) {
  require can_finish(candidates, finishing), are_others(candidates, finishing, others)
  require others.are_survivors(among_others, width, cap)
  require chosen.size == among_others.size,
    every rank, at in among_others { chosen[rank] == place_of(at, finishing) }
  claim candidates.are_valid() and are_chosen(candidates, finishing, chosen, width, cap)

  survivors_meet_model(others, among_others, width, cap)
  places_are_unfinished(finishing, candidates.scores.size)

  Candidates { scores, states, parents, .. } = candidates
  whole = model.Step { scores, states, parents, finishing }
  part = model.Step {
    scores: others.scores,
    states: others.states,
    parents: others.parents,
    finishing: [],
  }

  (outer, inner) = (chosen.map(at => Int(at)), among_others.map(at => Int(at)))
  prove every parent: u32 {
    whole.child_count(outer, parent) == part.child_count(inner, parent)
  }

  prove every a in 0..others.scores.size {
    every b in 0..others.scores.size {
      part.beats(a, b) == whole.beats(place_of(a, finishing), place_of(b, finishing))
    }
  }

  prove every at in 0..others.scores.size {
    part.is_best_for_state(at) == whole.is_best_for_state(place_of(at, finishing))
  }

  prove every at in 0..others.scores.size {
    if part.has_no_room(at, inner, width, cap) {
      whole.has_no_room(place_of(at, finishing), outer, width, cap)
    }
  }
}

// Chooses the survivors of a step in which some candidates finish, and some don't.
//
// The quick way is to copy just the scores, and sink those of the finishing ones to minus infinity.
// That's right unless another at minus infinity could survive. The other way is to copy the whole
// step without them, which takes about four times as long.

part of pruner

inline fn Pruner.select_unfinished(
  edit self,
  candidates: Candidates,
  finishing: [u32],
  width: Int,
  cap: Int,
) fails Invalid {
  proved require can_finish(candidates, finishing) and width > 0 and cap > 0
  claim if fails problem { candidates.is_first_fault(problem) }
  claim if succeeds {
    candidates.are_valid() and are_chosen(candidates, finishing, @ranked, width, cap)
  }

  @copy_room.use(candidates.scores.size)
  var spare = replace(edit @spare, Spare {})
  is_chosen = not (cap < width and finishers_spoil_families(candidates, finishing.size, cap))
    and @try_sinking(candidates, finishing, width, cap, edit spare.scores)
  if not is_chosen {
    @select_from_copy(candidates, finishing, width, cap, edit spare)
  }

  @spare = spare
}

// Room for a copy of a step.
type Spare { scores: List<F32> = [], states: List<u64> = [], parents: List<u32> = [] }

// Guesses whether the shortcut in families.stet only fits the step without its finishing ones, as
// where each parent has an extra candidate that ends a word.
fn finishers_spoil_families(candidates: Candidates, finishing_count: Size, cap: Int) -> Bool {
  Candidates { scores, states, parents, parent_count } = candidates
  left = scores.size - finishing_count
  if not families.may_fit(
    Candidates {
      scores: scores[..left],
      states: states[..left],
      parents: parents[..left],
      parent_count,
    },
    cap,
  ) {
    return false
  }

  last = scores.size / parent_count - 1
  parents[last] != parents[0] or states[last] != states[0] +% u64(last)
}

// Returns whether it chose the survivors.
fn Pruner.try_sinking(
  edit self,
  candidates: Candidates,
  finishing: [u32],
  width: Int,
  cap: Int,
  edit scores: List<F32>,
) -> Bool fails Invalid {
  proved require can_finish(candidates, finishing) and width > 0 and cap > 0
  claim if fails problem { candidates.is_first_fault(problem) }
  claim if succeeds { candidates.are_valid() }
  claim if succeeds and result { are_chosen(candidates, finishing, @ranked, width, cap) }

  scores.clear()
  scores.extend(candidates.scores)
  for done, at in finishing {
    invariant are_sunk(candidates.scores, finishing[..done], scores)

    scores[at] = -F32.infinity()
  }

  sunk = Candidates { ..candidates, scores }
  @select_from_all(sunk, width, cap)
  proof survivors_meet_model(sunk, @ranked, width, cap)

  spec with_sunk = @ranked
  @ranked.truncate(@ranked.partition_point(at => scores[at] > -F32.infinity()))
  proof sinking_changes_nothing(candidates, finishing, sunk, with_sunk, @ranked.size, width, cap)
  @ranked.size == width or not has_minus_infinity(candidates.scores)
}

simd fn has_minus_infinity(scores: [F32]) -> Bool {
  claim result or every score in scores { score != -F32.infinity() }

  scores.count(score => score == -F32.infinity()) > 0
}

fn Pruner.select_from_copy(
  edit self,
  candidates: Candidates,
  finishing: [u32],
  width: Int,
  cap: Int,
  edit spare: Spare,
) fails Invalid {
  proved require can_finish(candidates, finishing) and width > 0 and cap > 0
  claim if fails problem { candidates.is_first_fault(problem) }
  claim if succeeds {
    candidates.are_valid() and are_chosen(candidates, finishing, @ranked, width, cap)
  }

  copy_except(candidates.scores, finishing, edit spare.scores)
  copy_except(candidates.states, finishing, edit spare.states)
  copy_except(candidates.parents, finishing, edit spare.parents)
  others = Candidates {
    scores: spare.scores,
    states: spare.states,
    parents: spare.parents,
    parent_count: candidates.parent_count,
  }

  // The refusal has to name the candidate by its place in the whole step.
  @select_from_all(others, width, cap) catch _ { candidates.check() }
  spec among_others = @ranked
  for edit at in @ranked { at = position_among_all(at, finishing) }
  proof copying_changes_nothing(candidates, finishing, others, among_others, @ranked, width, cap)
}

fn copy_except<T: Plain + Copy>(all: [T], left_out: [u32], edit rest: List<T>) {
  proved require are_positions(left_out, all.size)
  claim rest.size == all.size - left_out.size
  claim every at, item in rest { identical(item, all[place_of(at, left_out)]) }

  rest.clear()
  var from: Size = 0
  for at in left_out {
    rest.extend(all[from..at])
    from = at + 1
  }

  rest.extend(all[from..])
}

// Turns a position among the unfinished candidates into one among them all. The nth that finishes
// has `finishing[n] - n` unfinished ones before it.
fn position_among_all(at: u32, finishing: [u32]) -> u32 {
  proved require finishing.size > 0
    and are_positions(finishing, max_candidates)
    and at < max_candidates
  claim result == place_of(at, finishing)

  proof positions_are_spread(finishing, max_candidates)
  var low: Size = 0, span = finishing.size
  while span > 1 {
    invariant span >= 1
      and low + span <= finishing.size
      and (low == 0 or finishing[low] <= at + low)
    invariant low + span == finishing.size
      or every n in low + span..finishing.size { finishing[n] > at + n }

    half = span / 2
    low += if finishing[low + half] <= at + low + half { half } else { 0 }
    span -= half
  }

  passed = low + Int(finishing[low] <= at + low)
  u32(at + passed)
}

// The lemmas that `Beam.advance` uses.

part of beam

import ./survivors { beam_ends_if_all_finish, only_members_matter, survivors_fit_trail }

// What the pruner chose fits the trail, and is right for the finishing positions as the caller gave
// them.
proof fn chosen_fit_step(
  candidates: Candidates,
  positions: [u32],
  finishing: [u32],
  chosen: [u32],
  width: Int,
  cap: Int,
) {
  spec count = candidates.scores.size
  spec step = model.Step {
    scores: candidates.scores,
    states: candidates.states,
    parents: candidates.parents,
    finishing,
  }

  require candidates.are_valid(), pruner.are_positions(positions, count), width > 0, cap > 0
  require pruner.are_chosen(candidates, positions, chosen, width, cap)
  require every at in positions { finishing.has(at) }, every at in finishing { positions.has(at) }

  claim chosen.all_distinct(at => at)
    and every at in chosen { at < count and not positions.has(at) }
  claim chosen.size + positions.size <= count
  claim pruner.are_chosen(candidates, finishing, chosen, width, cap)
  claim (chosen.size == 0) == step.is_last()

  survivors_fit_trail(candidates, positions, chosen, width, cap)

  // The pruner was given the positions sorted, and without their repeats.
  only_members_matter(candidates, positions, finishing, chosen, width, cap)
  beam_ends_if_all_finish(step, chosen.map(at => Int(at)), width, cap)
}

proof fn survivors_do_no_harm(survivors: [Survivor], step: model.Step, width: Int, cap: Int) {
  require step.has_survivors(arrivals(survivors), width, cap),
    step.scores.all(score => not score.is_nan())
  require every survivor in survivors {
    is_candidate(survivor, step.scores, step.states, step.parents)
  }

  claim every survivor in survivors {
    is_best_for_state(survivor, step.scores, step.states, step.finishing)
      and survivors.count(other => other.state == survivor.state) == 1
      and survivors.count(other => other.parent == survivor.parent) <= cap
  }

  chosen = arrivals(survivors)

  prove every parent: u32 {
    survivors.count(other => other.parent == parent) == step.child_count(chosen, parent)
  }
}

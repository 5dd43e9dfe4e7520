// The lemmas that `Beam.advance` uses.

part of beam

proof fn survivors_do_no_harm(survivors: [Survivor], step: model.Step, width: Int, cap: Int) {
  require step.has_survivors(arrivals(survivors), width, cap),
    step.scores.all(score => not score.is_nan())
  require every survivor in survivors {
    is_candidate(survivor, step.scores, step.states, step.parents)
  }

  claim every survivor in survivors {
    is_best_for_state(survivor, step.scores, step.states, step.finishing)
      and survivors.count(other => other.state == survivor.state) == 1
      and survivors.count(other => other.parent == survivor.parent) <= cap
  }

  chosen = arrivals(survivors)

  prove every parent: u32 {
    survivors.count(other => other.parent == parent) == step.child_count(chosen, parent)
  }
}

// What follows from the definition of the results.

import ../finish { Finish, are_in_time_order, are_results, is_among, outranks }
import ../model { Step }

spec fn is_history(finished: [Finish]) -> Bool {
  are_in_time_order(finished) and every one in finished { not one.step.score.is_nan() }
}

// Only one list has the results.
pub proof fn results_are_unique(finished: [Finish], a: [Finish], b: [Finish], wanted: Int) {
  require is_history(finished), are_results(a, finished, wanted), are_results(b, finished, wanted)
  claim identical(a, b)

  agree_from(finished, a, b, wanted, 0)
}

proof fn agree_from(finished: [Finish], a: [Finish], b: [Finish], wanted: Int, rank: Int) {
  require is_history(finished), are_results(a, finished, wanted), are_results(b, finished, wanted)
  require 0 <= rank <= min(a.size, b.size), every k in 0..rank { identical(a[k], b[k]) }
  decreases a.size - rank
  claim identical(a, b)

  if rank < a.size { next_is_no_worse(finished, a, b, wanted, rank) }
  if rank < b.size { next_is_no_worse(finished, b, a, wanted, rank) }
  if rank < a.size { agree_from(finished, a, b, wanted, rank + 1) }
}

proof fn next_is_no_worse(finished: [Finish], a: [Finish], b: [Finish], wanted: Int, rank: Int) {
  require is_history(finished), are_results(a, finished, wanted), are_results(b, finished, wanted)
  require 0 <= rank < a.size, rank <= b.size, every k in 0..rank { identical(a[k], b[k]) }
  claim rank < b.size and not outranks(a[rank], b[rank])
}

// Going down all that have finished, as if they were one step with no cap, gives the results.
pub proof fn plain_sort_gives_results(
  finished: [Finish],
  scores: [F32],
  states: [u64],
  chosen: [Int],
  wanted: Int,
) {
  require is_history(finished), scores.size == finished.size, states.size == finished.size
  require every at, one in finished {
    identical(scores[at], one.step.score) and states[at] == one.step.state
  }

  spec step = Step { scores, states, parents: scores.map(_ => u32(0)), finishing: [] }

  require step.has_survivors(chosen, wanted, wanted)

  claim are_results(chosen.map(at => finished[at]), finished, wanted)

  prove every at in 0..scores.size {
    any best in 0..scores.size {
      step.is_best_for_state(best) and states[best] == states[at] and not step.beats(at, best)
    }
  } by {
    state_has_best(step, at, scores.size)
  }
}

proof fn state_has_best(step: Step, at: Int, count: Int) {
  require step.scores.all(score => not score.is_nan()),
    0 <= at < step.scores.size,
    0 <= count <= step.scores.size
  decreases count
  claim any best in 0..step.scores.size {
    step.states[best] == step.states[at] and every other in 0..count {
      other == best or step.states[other] != step.states[at] or step.beats(best, other)
    }
  }

  if count > 0 { state_has_best(step, at, count - 1) }
}

pub proof fn lower_scores_change_nothing(
  before: [Finish],
  after: [Finish],
  results: [Finish],
  wanted: Int,
) {
  require is_history(after), before.size <= after.size, identical(after[..before.size], before)
  require are_results(results, before, wanted), results.size == wanted > 0
  require every at in before.size..after.size {
    after[at].step.score <= results[wanted - 1].step.score
  }

  claim are_results(results, after, wanted)
}

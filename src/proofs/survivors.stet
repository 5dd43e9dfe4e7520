// From the pruner's terms, which are keys, to the caller's, which are scores.

import ../model { Step }
import ../pruner { are_chosen, are_positions }
import ../rules { Candidates, is_listed, keys_follow_scores }

pub proof fn survivors_meet_model(candidates: Candidates, chosen: [u32], width: Int, cap: Int) {
  spec step = Step {
    scores: candidates.scores,
    states: candidates.states,
    parents: candidates.parents,
    finishing: [],
  }

  spec arrivals = chosen.map(at => Int(at))

  require candidates.are_survivors(chosen, width, cap)

  claim step.has_survivors(arrivals, width, cap)

  count = candidates.scores.size
  prove every a in 0..count {
    every b in 0..count { step.beats(a, b) == (candidates.key(a) > candidates.key(b)) }
  } by {
    keys_follow_scores(candidates, a, b)
    keys_follow_scores(candidates, b, a)
  }

  prove every at in 0..count {
    if candidates.is_shut_out(at, chosen, width, cap) { step.has_no_room(at, arrivals, width, cap) }
  }
}

// What the trail needs to know of them.
pub proof fn survivors_fit_trail(
  candidates: Candidates,
  finishing: [u32],
  chosen: [u32],
  width: Int,
  cap: Int,
) {
  spec count = candidates.scores.size

  require candidates.are_valid(), are_positions(finishing, count), width > 0, cap > 0
  require are_chosen(candidates, finishing, chosen, width, cap)

  claim chosen.all_distinct(at => at)
    and every at in chosen { at < count and not finishing.has(at) }
  claim chosen.size + finishing.size <= count

  pigeonhole_in_range(chosen + finishing, at => Int(at), 0, count)
}

// If one candidate is unfinished, so is one that beats all those among the first `count`.
proof fn some_is_best(step: Step, at: Int, count: Int) {
  require step.scores.all(score => not score.is_nan())
  require 0 <= at < step.scores.size, not step.finishes(at), 0 <= count <= step.scores.size
  decreases count
  claim any best in 0..step.scores.size {
    not step.finishes(best) and every other in 0..count {
      other == best or step.finishes(other) or step.beats(best, other)
    }
  }

  if count > 0 { some_is_best(step, at, count - 1) }
}

pub proof fn beam_ends_if_all_finish(step: Step, chosen: [Int], width: Int, cap: Int) {
  require step.scores.all(score => not score.is_nan()), width > 0, cap > 0
  require step.has_survivors(chosen, width, cap)
  claim (chosen.size == 0) == step.is_last()

  prove every at in 0..step.scores.size { step.finishes(at) or chosen.size > 0 } by {
    if not step.finishes(at) { some_is_best(step, at, step.scores.size) }
  }
}

// Neither the order of the finishing positions matters, nor their repeats.
pub proof fn only_members_matter(
  candidates: Candidates,
  a: [u32],
  b: [u32],
  chosen: [u32],
  width: Int,
  cap: Int,
) {
  require are_chosen(candidates, a, chosen, width, cap)
  require every at in a { b.has(at) }, every at in b { a.has(at) }
  claim are_chosen(candidates, b, chosen, width, cap)
}

// From the pruner's terms, which are keys, to the caller's, which are scores.

import ../model { Step }
import ../rules { Candidates, is_listed, keys_follow_scores }

pub proof fn survivors_meet_model(candidates: Candidates, chosen: [u32], width: Int, cap: Int) {
  spec step = Step {
    scores: candidates.scores,
    states: candidates.states,
    parents: candidates.parents,
    finishing: [],
  }

  spec arrivals = chosen.map(at => Int(at))

  require candidates.are_survivors(chosen, width, cap)

  claim step.has_survivors(arrivals, width, cap)

  count = candidates.scores.size
  prove every a in 0..count {
    every b in 0..count { step.beats(a, b) == (candidates.key(a) > candidates.key(b)) }
  } by {
    keys_follow_scores(candidates, a, b)
    keys_follow_scores(candidates, b, a)
  }

  prove every at in 0..count {
    if candidates.is_shut_out(at, chosen, width, cap) { step.has_no_room(at, arrivals, width, cap) }
  }
}

// What the trail needs to know of them.
pub proof fn survivors_fit_trail(candidates: Candidates, chosen: [u32], width: Int, cap: Int) {
  require candidates.are_survivors(chosen, width, cap),
    candidates.scores.size > 0,
    width > 0,
    cap > 0
  claim 0 < chosen.size <= candidates.scores.size
  claim chosen.all_distinct(at => candidates.states[at])

  rules.state_has_best(candidates, 0)
  rules.each_is_listed_once(candidates, chosen)
}

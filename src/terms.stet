// The terms in which the claims in beam.stet are written. Your own claims can use the `pub` ones.

part of beam

// The chain of candidates that led to each survivor. The claims of `new` and `advance` say what
// these are, and those of the other calls say that they return them.
pub spec fn Beam.chains(self) -> [List<Survivor>] { @trail.paths }

// Every candidate that has finished, with the chain that led to it. The claims of `new` and
// `advance` say what these are.
pub spec fn Beam.finished(self) -> [Finish] { @kept_results.finished }

// Those that are the results. The claims of Results say which.
pub spec fn Beam.ranking(self) -> [Finish] { @kept_results.ranked.items }

pub spec fn Beam.result_chains(self) -> [List<Survivor>] { @ranking().map(one => one.path) }

pub spec fn Beam.wanted(self) -> Int { @kept_results.wanted }

pub spec fn Beam.has_limits(self, width: Int, cap: Int?) -> Bool { @width == width and @cap == cap }

spec fn arrivals(survivors: [Survivor]) -> [Int] {
  survivors.map(survivor => Int(survivor.arrival))
}

spec fn is_candidate(survivor: Survivor, scores: [F32], states: [u64], parents: [u32]) -> Bool {
  at = survivor.arrival
  at < min(scores.size, min(states.size, parents.size)) and identical(survivor, Survivor {
    score: scores[at],
    state: states[at],
    parent: parents[at],
    arrival: at,
  })
}

// They're the candidates at the `finishing` positions, once each.
spec fn are_finishes(
  finishes: [Finish],
  chains: [List<Survivor>],
  scores: [F32],
  states: [u64],
  parents: [u32],
  finishing: [u32],
) -> Bool {
  finish.are_in_time_order(finishes)
    and (every at in finishing {
      any one in finishes { one.step.arrival == at }
    })
    and every one in finishes {
      finishing.has(one.step.arrival)
        and is_candidate(one.step, scores, states, parents)
        and one.step.parent < chains.size
        and identical(one.path, chains[one.step.parent] + [one.step])
        and one.depth == one.path.size
    }
}

spec fn is_valid_step(
  scores: [F32],
  states: [u64],
  parents: [u32],
  finishing: [u32],
  beam_size: Int,
) -> Bool {
  beam_size > 0
    and 1 <= scores.size < 1 << 31
    and states.size == scores.size
    and parents.size == scores.size
    and scores.all(score => not score.is_nan())
    and parents.all(parent => parent < beam_size)
    and finishing.all(at => at < scores.size)
}

spec fn is_reason(
  refusal: Refusal,
  scores: [F32],
  states: [u64],
  parents: [u32],
  finishing: [u32],
  beam_size: Int,
) -> Bool {
  if beam_size == 0 { return refusal is :ended }

  match refusal {
    :ended => false
    :sizes_differ => states.size != scores.size or parents.size != scores.size
    :no_candidates => scores.size == 0
    :too_many_candidates => scores.size >= 1 << 31
    :score_is_nan(at) => are_valid_before(at, scores, parents, beam_size) and scores[at].is_nan()
    :unknown_parent(at) =>
      are_valid_before(at, scores, parents, beam_size) and parents[at] >= beam_size
    :unknown_position(at) => is_valid_step(scores, states, parents, [], beam_size)
      and finishing.first_where(listed => listed >= scores.size) is some(first)
      and first == at
  }
}

spec fn are_valid_before(end: Int, scores: [F32], parents: [u32], beam_size: Int) -> Bool {
  0 <= end < min(scores.size, parents.size)
    and every at in 0..end { not scores[at].is_nan() and parents[at] < beam_size }
}

spec fn is_best_for_state(
  survivor: Survivor,
  scores: [F32],
  states: [u64],
  finishing: [u32],
) -> Bool {
  not finishing.has(survivor.arrival) and every at, score in scores {
    if states.get(at) == survivor.state and finishing.all(position => position != at) {
      score < survivor.score or (score == survivor.score and at >= survivor.arrival)
    }
  }
}

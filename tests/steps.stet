// A step's candidates, and the small helpers that the tests and the benchmarks share.

import ../beam { Beam, Survivor }

pub data Step { scores: List<F32> = [], states: List<u64> = [], parents: List<u32> = [] }

pub fn Step.resize(edit self, size: Size) {
  @scores.grow_to(size, 0.0)
  @scores.truncate(size)
  @states.grow_to(size, 0)
  @states.truncate(size)
  @parents.grow_to(size, 0)
  @parents.truncate(size)
}

pub fn Step.clear(edit self) { @resize(0) }

pub fn Step.add(edit self, score: Int, state: Int, parent: Int) {
  @scores.push(F32(score))
  @states.push(u64(state))
  @parents.push(u32(parent))
}

pub fn states_of(steps: [Survivor]) -> List<u64> { steps.map(step => step.state) }

pub fn arrivals_of(steps: [Survivor]) -> List<Int> { steps.map(step => Int(step.arrival)) }

pub fn survivor_paths(search: Beam) -> List<List<u64>> {
  search.best_paths(Int.max_value()).map(path => states_of(path))
}

pub fn result_states(search: Beam, rank: Int) -> List<u64> {
  states_of(search.result_path(rank) else panic("a result has no path"))
}

pub fn scored_results(search: Beam) -> List<(F32, List<u64>)> {
  results = search.results()
  List.filled_by(results.size, rank => (results[rank].score, result_states(search, rank)))
}

// Takes a step in which each candidate is written as a score, a state and a parent.
pub fn pass(edit search: Beam, candidates: [(F32, u64, u32)], finishing: [u32]) {
  search.advance(
    candidates.map(c => c.0),
    candidates.map(c => c.1),
    candidates.map(c => c.2),
    finishing,
  )
}

// Takes a step with a candidate for each of these parents. They all tie, and each has a state of
// its own.
pub fn take_tied_step(edit search: Beam, parents: [u32]) {
  states = List.filled_by(parents.size, at => u64(at))
  search.advance(List.filled(parents.size, F32(0)), states, parents)
}

// Returns the parents of `count` candidates, of which each parent has this many in a row.
pub fn grouped_parents(count: Int, children: Int) -> List<u32> {
  List.filled_by(count, at => u32(at / children))
}

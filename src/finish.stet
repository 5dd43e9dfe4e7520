// A candidate that finished, and what it means to be a search's results.

import ./survivor { Survivor }

pub data Finish {
  step: Survivor,
  // The number of steps in its path. With its arrival, this tells it from every other.
  depth: Size,
  // Its whole path, which only the proofs have.
  path: ProofOnly<List<Survivor>>,
}

pub fn Finish.is_earlier_than(self, other: Finish) -> Bool {
  @depth < other.depth or (@depth == other.depth and @step.arrival < other.step.arrival)
}

pub fn Finish.is_same_as(self, other: Finish) -> Bool {
  @depth == other.depth and @step.arrival == other.step.arrival
}

// The claims are written in these terms, which use none of the code.

// `finished` has every candidate that ever finished.
pub spec fn are_results(results: [Finish], finished: [Finish], wanted: Int) -> Bool {
  // They're in order, and each is the best for its state.
  (every rank, result in results {
    is_among(result, finished)
      and (every earlier in 0..rank { outranks(results[earlier], result) })
      and every other in finished {
        other.step.state != result.step.state or identical(other, result) or outranks(result, other)
      }
  })
    and results.size <= wanted
    // A state is only left out if better ones have taken the room.
    and every other in finished {
      (any result in results { result.step.state == other.step.state })
        or (results.size == wanted and every result in results { outranks(result, other) })
    }
}

// Some state has finished and isn't a result's.
pub spec fn leaves_out_state(results: [Finish], finished: [Finish]) -> Bool {
  any other in finished {
    every result in results { result.step.state != other.step.state }
  }
}

pub spec fn outranks(a: Finish, b: Finish) -> Bool {
  a.step.score > b.step.score or (a.step.score == b.step.score and came_first(a, b))
}

pub spec fn came_first(a: Finish, b: Finish) -> Bool {
  a.depth < b.depth or (a.depth == b.depth and a.step.arrival < b.step.arrival)
}

pub spec fn is_among(finish: Finish, finishes: [Finish]) -> Bool {
  any other in finishes { identical(other, finish) }
}

pub spec fn are_in_time_order(finishes: [Finish]) -> Bool {
  every j, finish in finishes {
    every i in 0..j { came_first(finishes[i], finish) }
  }
}

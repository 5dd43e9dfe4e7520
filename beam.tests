// Small examples of searches in which no candidate finishes.

import ./tests/steps { arrivals_of, states_of, survivor_paths }

test "a search begins with one survivor and no steps" {
  search = Beam.new(3, start: 42)
  expect search.survivors() == [Survivor { score: 0.0, state: 42, parent: 0, arrival: 0 }]
  expect search.settled().is_empty() and search.best_path().is_empty()
  expect search.path(1) is none and search.path(-1) is none and search.best_paths(5).size == 1
}

test "each state's best candidate survives, and a tie goes to the first to arrive" {
  var search = Beam.new(3)
  search.advance([1.0, 2.0, 2.0, 2.0, 1.0, 1.0], [5, 6, 5, 6, 7, 8], [0, 0, 0, 0, 0, 0])
  expect arrivals_of(search.survivors()) == [1, 2, 4]
}

test "the two zeros tie, and infinities are ordinary scores" {
  var search = Beam.new(9)
  search.advance([-F32.infinity(), -0.0, 0.0, F32.infinity()], [1, 2, 3, u64.max_value()], [0; 4])
  expect arrivals_of(search.survivors()) == [3, 1, 2, 0]
  expect search.survivors()[1].score.bits() == 0x8000_0000
}

test "the cap leaves room for a weaker parent's children" {
  var search = Beam.new(4, cap: 2)
  search.advance([3.0, 2.0, 1.0], [1, 2, 3], [0, 0, 0])
  expect states_of(search.survivors()) == [1, 2]

  search.advance([9.0, 8.0, 7.0, 1.0], [4, 5, 6, 7], [0, 0, 0, 1])
  expect states_of(search.survivors()) == [4, 5, 7]
}

test "a state whose best candidate is over the cap gets no second chance" {
  var search = Beam.new(4, cap: 2)
  search.advance([3.0, 2.0], [1, 2], [0, 0])
  search.advance([9.0, 8.0, 7.0, 6.0, 1.0], [4, 5, 6, 6, 7], [0, 0, 0, 1, 1])
  expect states_of(search.survivors()) == [4, 5, 7]
}

test "a path that was behind can win, and is settled only then" {
  var search = Beam.new(2)
  search.advance([-1.0, -2.0], [10, 11], [0, 0])
  search.advance([-5.0, -3.0], [20, 21], [0, 1])
  expect search.best_paths(9).map(path => states_of(path)) == [[11, 21], [10, 20]]
  expect search.settled().is_empty()

  search.advance([-4.0, -4.5, -6.0], [30, 31, 32], [0, 0, 1])
  expect states_of(search.settled()) == [11, 21] and states_of(search.best_path()) == [11, 21, 30]
}

test "a state can come back in a later step, as can the start's" {
  var search = Beam.new(2, start: 5, cap: 9)
  search.advance([-1.0, -2.0, -3.0], [5, 6, 7], [0, 0, 0])
  search.advance([-3.0, -3.0], [6, 5], [0, 1])
  expect survivor_paths(search) == [[5, 6], [6, 5]]
  expect search.settled().is_empty() and search.best_paths(0).is_empty()

  search.advance([-4.0], [5], [1])
  expect survivor_paths(search) == [[6, 5, 5]]
  expect states_of(search.settled()) == [6, 5, 5]
}

test "a step that's refused changes nothing, and the search can go on" {
  var search = Beam.new(2)
  search.advance([1.0, 2.0], [1, 2], [0, 0])
  paths = search.best_paths(2)

  expect search.advance([], [], []) fails :no_candidates
  expect search.advance([1.0], [1, 2], [0]) fails :sizes_differ
  expect search.advance([1.0], [1], []) fails :sizes_differ
  expect search.advance([1.0, F32.nan()], [3, 4], [0, 0]) fails :score_is_nan(1)
  expect search.advance([1.0, 1.0, 0.0], [3, 4, 5], [0, 1, 2]) fails :unknown_parent(2)
  expect search.best_paths(2) == paths and search.settled().is_empty()

  search.advance([0.0], [3], [1])
  expect states_of(search.settled()) == [1, 3]
}

expect "{Refusal.unknown_parent(4)}" == "the parent of candidate 4 isn't in the beam"

// Two parents have 32 children each, and the best child of both has the same state. The first
// parent takes all of the second one's states but the last.
test "a state survives once when two long families overlap at states near 2^63" {
  var search = Beam.new(4, cap: 2)
  search.advance([1.0, 0.0], [1, 2], [0, 0])

  var scores = List.filled_by(64, at => F32(-at))
  (scores[1], scores[32]) = (9.0, 8.0)
  states = List.filled_by(64, at => (u64(1) << 63) + u64(at / 32 + at % 32))
  search.advance(scores, states, List.filled_by(64, at => u32(at / 32)))
  expect arrivals_of(search.survivors()) == [1, 0, 63]
}

test "the widest beam there is can be asked for all its paths" {
  width = Int.max_value()
  var search = Beam.new(width)
  search.advance([1.0, 2.0], [1, 2], [0, 0])
  expect search.best_paths(width).map(path => states_of(path)) == [[2], [1]]
}

// Searches in which candidates finish, as a caller sees them.

import ../beam { Beam, ChangeRefusal, Refusal, Survivor }
import ./steps { states_of }

// Each candidate is a score, a state and a parent.
fn Beam.pass(edit self, candidates: [(F32, u64, u32)], finishing: [u32]) {
  @advance(candidates.map(c => c.0), candidates.map(c => c.1), candidates.map(c => c.2), finishing)
}

fn Beam.survivor_paths(self) -> List<List<u64>> { @best_paths(99).map(path => states_of(path)) }

fn Beam.scored_results(self) -> List<(F32, List<u64>)> {
  results = @results()
  List.filled_by(results.size, rank => {
    (results[rank].score, states_of(@result_path(rank) else panic("a result has no path")))
  })
}

test "results come, are displaced, hold back the settled steps and decide them at the end" {
  var search = Beam.new(2, results_wanted: 2)
  search.pass([(-1.0, 7, 0), (-2.0, 9, 0), (-3.0, 8, 0)], [1])
  expect search.survivors().map(step => (step.state, step.arrival)) == [(7, 0), (8, 2)]
  expect search.scored_results() == [(-2.0, [9])] and search.results()[0].arrival == 1
  expect search.settled().is_empty() and not search.can_stop()

  search.pass([(-1.5, 4, 0), (-2.5, 5, 0), (-2.0, 6, 0), (-2.0, 9, 0)], [2, 3])
  expect search.survivor_paths() == [[7, 4], [7, 5]]
  expect search.scored_results() == [(-2.0, [9]), (-2.0, [7, 6])]
  expect search.settled().is_empty() and not search.can_stop()

  search.pass([(-1.75, 9, 0), (-3.0, 1, 0), (-3.5, 2, 0)], [0])
  expect search.pass([(-1.0, 3, 0), (-4.0, 5, 0)], [0, 5, 2]) fails :unknown_position(5)
  expect search.pass([(-1.0, 3, 0), (F32.nan(), 5, 0)], [5, 1]) fails :score_is_nan(1)
  expect search.survivor_paths() == [[7, 4, 1], [7, 4, 2]]
  expect search.scored_results() == [(-1.75, [7, 4, 9]), (-2.0, [7, 6])]
  expect states_of(search.settled()) == [7] and search.can_stop()
  expect search.result_unsettled(0) is some(rest) and states_of(rest) == [4, 9]

  search.pass([(-1.875, 3, 1), (-9.0, 5, 0)], [0, 1])
  expect search.survivors().is_empty() and search.best_path().is_empty() and search.can_stop()
  expect search.survivor_paths() == [] and search.path(0) is none and search.unsettled(0) is none
  expect search.scored_results() == [(-1.75, [7, 4, 9]), (-1.875, [7, 4, 2, 3])]
  expect states_of(search.settled()) == [7, 4]
  expect search.pass([], []) fails :ended
  expect search.pass([(0.0, 1, 0)], []) fails :ended
  expect search.advance([F32.nan()], [], [9], [9]) fails :ended
}

test "a finishing candidate counts once, isn't capped, and takes no state from a survivor" {
  var search = Beam.new(3, cap: 1, results_wanted: 3)
  search.pass([(-1.0, 5, 0), (-2.0, 6, 0), (-3.0, 5, 0), (-4.0, 7, 0)], [1, 0, 1])
  expect search.scored_results() == [(-1.0, [5]), (-2.0, [6])]
  expect search.survivors() == [Survivor { score: -3.0, state: 5, parent: 0, arrival: 2 }]
  expect search.settled().is_empty() and not search.can_stop()
}

test "a finishing candidate takes no place or state from one at minus infinity" {
  var search = Beam.new(3, cap: each(none, 2))
  search.pass([(5.0, 1, 0), (5.0, 2, 0), (-F32.infinity(), 1, 0), (0.0, 3, 0)], [0, 1])
  expect search.survivors().map(step => step.arrival) == [3, 2]
}

test "a lone result at minus infinity ends the search, and is all settled" {
  var search = Beam.new(2)
  search.pass([(-F32.infinity(), 4, 0)], [0])
  expect search.can_stop() and search.scored_results() == [(-F32.infinity(), [4])]
  expect states_of(search.settled()) == [4] and search.result_unsettled(0) == some([])

  rank = each(1, -1)
  expect search.result_path(rank) is none and search.result_unsettled(rank) is none
}

test "an old result that outlasts the survivors is settled at the end" {
  var search = Beam.new(2)
  search.pass([(0.0, 1, 0)], [])
  search.pass([(0.0, 2, 0), (0.0, 3, 0)], [1])
  for _ in 0..40 { search.pass([(0.0, 2, 0)], []) }
  expect states_of(search.settled()) == [1]

  search.pass([(-1.0, 4, 0)], [0])
  expect states_of(search.settled()) == [1, 3] and search.scored_results() == [(0.0, [1, 3])]
}

test "a result keeps the zero that it was given, and a survivor that ties with it lets a caller stop" {
  var search = Beam.new(2)
  search.pass([(-0.0, 1, 0), (0.0, 2, 0), (0.0, 3, 0)], [1, 0])
  expect search.results()[0].score.bits() == 0x8000_0000 and search.can_stop()

  search.pass([(1.0, 4, 0)], [])
  expect not search.can_stop()
}

test "a bad position is the last reason to refuse a step" {
  var search = Beam.new(2)
  expect search.advance([1.0], [1, 2], [0], [7]) fails :sizes_differ
  expect search.pass([], [7]) fails :no_candidates
  expect search.pass([(1.0, 1, 0), (1.0, 2, 1)], [7]) fails :unknown_parent(1)
  expect search.pass([(1.0, 1, 0), (1.0, 2, 1)], [0, 1]) fails :unknown_parent(1)
  expect search.pass([(1.0, 1, 0), (1.0, 2, 0)], [0, 2]) fails :unknown_position(2)
  expect search.results().is_empty() and search.survivor_paths() == [[]]
}

test "a lower number of results drops the worst, settles steps at once, and holds for later steps" {
  var search = Beam.new(2, results_wanted: 3)
  search.pass([(-1.0, 7, 0), (-5.0, 9, 0), (-3.0, 8, 0)], [1])
  search.pass([(-1.5, 4, 0), (-2.5, 5, 0), (-2.0, 6, 0)], [2])
  search.pass([(-1.75, 3, 0), (-3.0, 1, 0), (-3.5, 2, 0)], [0])
  expect search.scored_results() == [(-1.75, [7, 4, 3]), (-2.0, [7, 6]), (-5.0, [9])]
  expect search.results_wanted() == 3 and search.settled().is_empty() and not search.can_stop()

  search.set_results_wanted(2)
  expect search.scored_results() == [(-1.75, [7, 4, 3]), (-2.0, [7, 6])]
  expect states_of(search.settled()) == [7] and search.can_stop()

  // The second time, it's the same number.
  for _ in 0..2 {
    search.set_results_wanted(1)
    expect search.set_results_wanted(0) fails :below_one
    expect search.set_results_wanted(-1) fails :below_one
    expect search.results_wanted() == 1 and search.scored_results() == [(-1.75, [7, 4, 3])]
    expect search.result_path(1) is none and search.result_unsettled(1) is none
    expect states_of(search.settled()) == [7, 4] and search.can_stop()
    expect search.result_unsettled(0) is some(rest) and states_of(rest) == [3]
    expect search.survivor_paths() == [[7, 4, 1], [7, 4, 2]]
  }

  search.pass([(-1.5, 6, 1), (-4.0, 1, 1), (-1.625, 9, 0)], [0, 2])
  expect search.scored_results() == [(-1.5, [7, 4, 2, 6])]
  expect search.survivor_paths() == [[7, 4, 2, 1]] and states_of(search.settled()) == [7, 4, 2]
}

test "a higher number makes room, though a worse way to a result's state was turned away" {
  var search = Beam.new(1)
  search.pass([(-1.0, 5, 0), (-2.0, 6, 0), (-1.5, 5, 0)], [0, 2])
  expect search.results_wanted() == 1 and search.can_stop()

  search.set_results_wanted(2)
  expect search.scored_results() == [(-1.0, [5])] and not search.can_stop()

  search.pass([(-3.0, 7, 0), (-4.0, 8, 0)], [0])
  expect search.scored_results() == [(-1.0, [5]), (-3.0, [6, 7])] and search.can_stop()
}

test "a lower number after the end settles more steps, and doesn't reopen the search" {
  var search = Beam.new(2, results_wanted: 2)
  search.pass([(-1.0, 7, 0), (-2.0, 8, 0)], [])
  search.pass([(-3.0, 4, 1), (-3.0, 5, 0)], [0, 1])
  expect search.scored_results() == [(-3.0, [8, 4]), (-3.0, [7, 5])] and search.settled().is_empty()

  search.set_results_wanted(1)
  expect search.scored_results() == [(-3.0, [8, 4])] and states_of(search.settled()) == [8, 4]
  expect search.pass([(0.0, 1, 0)], []) fails :ended
}

test "a huge number can be set before the first step, and lowered to fit the results" {
  var search = Beam.new(1)
  search.set_results_wanted(each(1_000_000_000_000, Int.max_value()))
  search.pass([(-3.0, 1, 0), (-1.0, 2, 0), (-2.0, 3, 0), (-4.0, 4, 0)], [0, 1, 2])
  expect search.scored_results() == [(-1.0, [2]), (-2.0, [3]), (-3.0, [1])]
  expect not search.can_stop()

  search.set_results_wanted(3)
  expect search.scored_results() == [(-1.0, [2]), (-2.0, [3]), (-3.0, [1])] and search.can_stop()

  // None was dropped, so it can go back up.
  search.set_results_wanted(4)
  expect search.results_wanted() == 4 and not search.can_stop()
}

// With room for two, state 8 would have to be the second result.
test "a higher number is refused once a state has been turned away, displaced or dropped" {
  (wanted, finishing) = each((1, [u32(0), 1]), (1, [u32(1), 2]), (2, [u32(0), 1]))
  var search = Beam.new(1, results_wanted: wanted)
  search.pass([(-1.0, 7, 0), (-2.0, 8, 0), (-1.0, 7, 0)], finishing)
  search.set_results_wanted(1)

  expect search.set_results_wanted(2) fails :results_left_out
  expect search.set_results_wanted(Int.min_value()) fails :below_one
  expect search.results_wanted() == 1 and search.scored_results() == [(-1.0, [7])]
  expect search.can_stop()
}

test "a copy of a search goes its own way" {
  var search = Beam.new(2, results_wanted: 2)
  search.pass([(-1.0, 7, 0), (-2.0, 8, 0), (-3.0, 9, 0)], [2])
  var other = copy search
  other.pass([(-4.0, 5, 1)], [0])
  search.set_results_wanted(1)
  search.pass([(-2.0, 4, 0), (-2.5, 6, 0)], [1])

  expect search.survivor_paths() == [[7, 4]] and search.scored_results() == [(-2.5, [7, 6])]
  expect states_of(search.settled()) == [7] and not search.can_stop()
  expect other.survivors().is_empty() and other.results_wanted() == 2
  expect other.scored_results() == [(-3.0, [9]), (-4.0, [8, 5])] and other.settled().is_empty()
}

test "a state can come back in a later step, as can the start's" {
  var search = Beam.new(2, start: 5, cap: 9)
  search.pass([(-1.0, 5, 0), (-2.0, 6, 0), (-3.0, 7, 0)], [])
  search.pass([(-3.0, 6, 0), (-3.0, 5, 1)], [])
  expect search.survivor_paths() == [[5, 6], [6, 5]] and search.settled().is_empty()
  expect search.best_paths(0).is_empty()

  search.pass([(-4.0, 5, 1)], [])
  expect search.survivor_paths() == [[6, 5, 5]] and states_of(search.settled()) == [6, 5, 5]
}

test "a result and a survivor with the same state don't agree on that step" {
  var search = Beam.new(1)
  search.pass([(-1.0, 5, 0), (-1.0, 5, 0)], [1])
  expect search.survivor_paths() == [[5]] and search.scored_results() == [(-1.0, [5])]
  expect search.survivors()[0].arrival == 0 and search.results()[0].arrival == 1
  expect search.settled().is_empty()

  search.pass([(-0.5, 5, 0), (-2.0, 6, 0)], [0])
  expect search.scored_results() == [(-0.5, [5, 5])] and search.survivor_paths() == [[5, 6]]
  expect search.settled().map(step => (step.state, step.arrival)) == [(5, 0)]
}

// Returns the words with which the step is refused.
fn Beam.refusal_of(
  edit self,
  scores: [F32],
  states: [u64],
  parents: [u32],
  finishing: [u32],
) -> Text {
  @advance(scores, states, parents, finishing) catch refusal { return "{refusal}" }
  "it was accepted"
}

test "nothing finishes in a step that's refused, so the number can still be raised" {
  var search = Beam.new(1)
  search.pass([(-1.0, 5, 0), (-2.0, 6, 0)], [0])
  expect search.refusal_of([0.0, F32.nan()], [7, 8], [0, 0], [0])
    == "the score of candidate 1 is NaN"
  expect search.refusal_of([], [], [], []) == "the step has no candidates"
  expect search.refusal_of([0.0], [7, 8], [0], [])
    == "the scores, states and parents differ in number"

  search.set_results_wanted(2)
  expect search.scored_results() == [(-1.0, [5])] and not search.can_stop()
}

test "a higher number after the end is accepted, and doesn't reopen the search" {
  var search = Beam.new(1)
  search.pass([(-2.0, 5, 0), (-1.0, 5, 0)], [0, 1])
  search.set_results_wanted(3)
  expect search.scored_results() == [(-1.0, [5])] and search.results()[0].arrival == 1
  expect states_of(search.settled()) == [5] and search.can_stop()
  expect search.pass([(0.0, 1, 0)], []) fails :ended
}

test "a result at infinity keeps its place against a later one, which is left out" {
  top = F32.infinity()
  var search = Beam.new(1)
  search.pass([(top, 5, 0), (top, 6, 0)], [1])
  expect search.can_stop()

  search.pass([(top, 7, 0), (top, 8, 0)], [0])
  expect search.scored_results() == [(top, [6])] and search.survivor_paths() == [[5, 8]]
  expect search.settled().is_empty()
  expect search.set_results_wanted(2) fails :results_left_out
}

test "dropping a far longer result after the end leaves the others their paths" {
  var search = Beam.new(1, results_wanted: 3)
  search.pass([(0.0, 1, 0)], [])
  search.pass([(0.0, 2, 0), (-1.0, 7, 0)], [1])
  search.pass([(0.0, 3, 0), (-2.0, 8, 0)], [1])
  for _ in 0..40 { search.pass([(0.0, 4, 0)], []) }
  search.pass([(-3.0, 9, 0)], [0])
  expect search.result_path(2)?.size == 44

  search.set_results_wanted(2)
  expect search.scored_results() == [(-1.0, [1, 7]), (-2.0, [1, 2, 8])]
  expect states_of(search.settled()) == [1]
  expect search.result_unsettled(0) is some(rest) and states_of(rest) == [7]
  expect search.result_unsettled(1) is some(rest) and states_of(rest) == [2, 8]

  search.set_results_wanted(1)
  expect states_of(search.settled()) == [1, 7]
  expect search.set_results_wanted(2) fails :results_left_out
  expect search.pass([(0.0, 1, 0)], []) fails :ended
}

expect "{ChangeRefusal.below_one}" == "at least one result has to be wanted"

expect "{ChangeRefusal.results_left_out}"
  == "there can't be more results, since some have already been left out"

expect "{Refusal.ended}" == "the search has ended"
expect "{Refusal.unknown_position(5)}" == "there's no candidate 5 to finish"

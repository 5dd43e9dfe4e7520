// Small examples of searches in which candidates finish.

import ../beam { Beam, Refusal, Survivor }
import ./steps { pass, scored_results, states_of, survivor_paths }

test "results come, are displaced, hold back the settled steps and decide them at the end" {
  var search = Beam.new(2, results_wanted: 2)
  pass(edit search, [(-1.0, 7, 0), (-2.0, 9, 0), (-3.0, 8, 0)], [1])
  expect search.survivors().map(step => (step.state, step.arrival)) == [(7, 0), (8, 2)]
  expect scored_results(search) == [(-2.0, [9])] and search.results()[0].arrival == 1
  expect search.settled().is_empty() and not search.can_stop()

  pass(edit search, [(-1.5, 4, 0), (-2.5, 5, 0), (-2.0, 6, 0), (-2.0, 9, 0)], [2, 3])
  expect survivor_paths(search) == [[7, 4], [7, 5]]
  expect scored_results(search) == [(-2.0, [9]), (-2.0, [7, 6])]
  expect search.settled().is_empty() and not search.can_stop()

  pass(edit search, [(-1.75, 9, 0), (-3.0, 1, 0), (-3.5, 2, 0)], [0])
  expect pass(edit search, [(-1.0, 3, 0), (-4.0, 5, 0)], [0, 5, 2]) fails :unknown_position(5)
  expect pass(edit search, [(-1.0, 3, 0), (F32.nan(), 5, 0)], [5, 1]) fails :score_is_nan(1)
  expect survivor_paths(search) == [[7, 4, 1], [7, 4, 2]]
  expect scored_results(search) == [(-1.75, [7, 4, 9]), (-2.0, [7, 6])]
  expect states_of(search.settled()) == [7] and search.can_stop()
  expect search.result_unsettled(0) is some(rest) and states_of(rest) == [4, 9]

  pass(edit search, [(-1.875, 3, 1), (-9.0, 5, 0)], [0, 1])
  expect search.survivors().is_empty() and search.best_path().is_empty() and search.can_stop()
  expect survivor_paths(search) == [] and search.path(0) is none and search.unsettled(0) is none
  expect scored_results(search) == [(-1.75, [7, 4, 9]), (-1.875, [7, 4, 2, 3])]
  expect states_of(search.settled()) == [7, 4]
  expect pass(edit search, [], []) fails :ended
  expect pass(edit search, [(0.0, 1, 0)], []) fails :ended
  expect search.advance([F32.nan()], [], [9], [9]) fails :ended
}

test "a finishing candidate counts once, isn't capped, and takes no state from a survivor" {
  var search = Beam.new(3, cap: 1, results_wanted: 3)
  pass(edit search, [(-1.0, 5, 0), (-2.0, 6, 0), (-3.0, 5, 0), (-4.0, 7, 0)], [1, 0, 1])
  expect scored_results(search) == [(-1.0, [5]), (-2.0, [6])]
  expect search.survivors() == [Survivor { score: -3.0, state: 5, parent: 0, arrival: 2 }]
  expect search.settled().is_empty() and not search.can_stop()
}

test "a finishing candidate takes no place or state from one at minus infinity" {
  var search = Beam.new(3, cap: each(none, 2))
  pass(edit search, [(5.0, 1, 0), (5.0, 2, 0), (-F32.infinity(), 1, 0), (0.0, 3, 0)], [0, 1])
  expect search.survivors().map(step => step.arrival) == [3, 2]
}

test "a lone result at minus infinity ends the search, and is all settled" {
  var search = Beam.new(2)
  pass(edit search, [(-F32.infinity(), 4, 0)], [0])
  expect search.can_stop() and scored_results(search) == [(-F32.infinity(), [4])]
  expect states_of(search.settled()) == [4] and search.result_unsettled(0) == some([])

  rank = each(1, -1)
  expect search.result_path(rank) is none and search.result_unsettled(rank) is none
}

test "an old result that outlasts the survivors is settled at the end" {
  var search = Beam.new(2)
  pass(edit search, [(0.0, 1, 0)], [])
  pass(edit search, [(0.0, 2, 0), (0.0, 3, 0)], [1])
  for _ in 0..40 { pass(edit search, [(0.0, 2, 0)], []) }
  expect states_of(search.settled()) == [1]

  pass(edit search, [(-1.0, 4, 0)], [0])
  expect states_of(search.settled()) == [1, 3] and scored_results(search) == [(0.0, [1, 3])]
}

test "a result keeps the zero that it was given, and a survivor that ties with it lets a caller stop" {
  var search = Beam.new(2)
  pass(edit search, [(-0.0, 1, 0), (0.0, 2, 0), (0.0, 3, 0)], [1, 0])
  expect search.results()[0].score.bits() == 0x8000_0000 and search.can_stop()

  pass(edit search, [(1.0, 4, 0)], [])
  expect not search.can_stop()
}

test "a bad position is the last reason to refuse a step" {
  var search = Beam.new(2)
  expect search.advance([1.0], [1, 2], [0], [7]) fails :sizes_differ
  expect pass(edit search, [], [7]) fails :no_candidates
  expect pass(edit search, [(1.0, 1, 0), (1.0, 2, 1)], [7]) fails :unknown_parent(1)
  expect pass(edit search, [(1.0, 1, 0), (1.0, 2, 1)], [0, 1]) fails :unknown_parent(1)
  expect pass(edit search, [(1.0, 1, 0), (1.0, 2, 0)], [0, 2]) fails :unknown_position(2)
  expect search.results().is_empty() and survivor_paths(search) == [[]]
}

test "a result and a survivor with the same state don't agree on that step" {
  var search = Beam.new(1)
  pass(edit search, [(-1.0, 5, 0), (-1.0, 5, 0)], [1])
  expect survivor_paths(search) == [[5]] and scored_results(search) == [(-1.0, [5])]
  expect search.survivors()[0].arrival == 0 and search.results()[0].arrival == 1
  expect search.settled().is_empty()

  pass(edit search, [(-0.5, 5, 0), (-2.0, 6, 0)], [0])
  expect scored_results(search) == [(-0.5, [5, 5])] and survivor_paths(search) == [[5, 6]]
  expect search.settled().map(step => (step.state, step.arrival)) == [(5, 0)]
}

expect "{Refusal.ended}" == "the search has ended"
expect "{Refusal.unknown_position(5)}" == "there's no candidate 5 to finish"

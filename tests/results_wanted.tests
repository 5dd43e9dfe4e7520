// Small examples of changing the number of results.

import ../beam { Beam, ChangeRefusal }
import ./steps { pass, scored_results, states_of, survivor_paths }

test "a lower number of results drops the worst, settles steps at once, and holds for later steps" {
  var search = Beam.new(2, results_wanted: 3)
  pass(edit search, [(-1.0, 7, 0), (-5.0, 9, 0), (-3.0, 8, 0)], [1])
  pass(edit search, [(-1.5, 4, 0), (-2.5, 5, 0), (-2.0, 6, 0)], [2])
  pass(edit search, [(-1.75, 3, 0), (-3.0, 1, 0), (-3.5, 2, 0)], [0])
  expect scored_results(search) == [(-1.75, [7, 4, 3]), (-2.0, [7, 6]), (-5.0, [9])]
  expect search.results_wanted() == 3 and search.settled().is_empty() and not search.can_stop()

  search.set_results_wanted(2)
  expect scored_results(search) == [(-1.75, [7, 4, 3]), (-2.0, [7, 6])]
  expect states_of(search.settled()) == [7] and search.can_stop()

  // The second time, it's the same number.
  for _ in 0..2 {
    search.set_results_wanted(1)
    expect search.set_results_wanted(0) fails :below_one
    expect search.set_results_wanted(-1) fails :below_one
    expect search.results_wanted() == 1 and scored_results(search) == [(-1.75, [7, 4, 3])]
    expect search.result_path(1) is none and search.result_unsettled(1) is none
    expect states_of(search.settled()) == [7, 4] and search.can_stop()
    expect search.result_unsettled(0) is some(rest) and states_of(rest) == [3]
    expect survivor_paths(search) == [[7, 4, 1], [7, 4, 2]]
  }

  pass(edit search, [(-1.5, 6, 1), (-4.0, 1, 1), (-1.625, 9, 0)], [0, 2])
  expect scored_results(search) == [(-1.5, [7, 4, 2, 6])]
  expect survivor_paths(search) == [[7, 4, 2, 1]] and states_of(search.settled()) == [7, 4, 2]
}

test "a lower number after the end settles more steps, and doesn't reopen the search" {
  var search = Beam.new(2, results_wanted: 2)
  pass(edit search, [(-1.0, 7, 0), (-2.0, 8, 0)], [])
  pass(edit search, [(-3.0, 4, 1), (-3.0, 5, 0)], [0, 1])
  expect scored_results(search) == [(-3.0, [8, 4]), (-3.0, [7, 5])] and search.settled().is_empty()

  search.set_results_wanted(1)
  expect scored_results(search) == [(-3.0, [8, 4])] and states_of(search.settled()) == [8, 4]
  expect pass(edit search, [(0.0, 1, 0)], []) fails :ended
}

test "dropping a far longer result after the end leaves the others their paths" {
  var search = Beam.new(1, results_wanted: 3)
  pass(edit search, [(0.0, 1, 0)], [])
  pass(edit search, [(0.0, 2, 0), (-1.0, 7, 0)], [1])
  pass(edit search, [(0.0, 3, 0), (-2.0, 8, 0)], [1])
  for _ in 0..40 { pass(edit search, [(0.0, 4, 0)], []) }
  pass(edit search, [(-3.0, 9, 0)], [0])
  expect search.result_path(2)?.size == 44

  search.set_results_wanted(2)
  expect scored_results(search) == [(-1.0, [1, 7]), (-2.0, [1, 2, 8])]
  expect states_of(search.settled()) == [1]
  expect search.result_unsettled(0) is some(rest) and states_of(rest) == [7]
  expect search.result_unsettled(1) is some(rest) and states_of(rest) == [2, 8]

  search.set_results_wanted(1)
  expect states_of(search.settled()) == [1, 7]
  expect search.set_results_wanted(2) fails :results_left_out
  expect pass(edit search, [(0.0, 1, 0)], []) fails :ended
}

test "a higher number makes room, though a worse way to a result's state was turned away" {
  var search = Beam.new(1)
  pass(edit search, [(-1.0, 5, 0), (-2.0, 6, 0), (-1.5, 5, 0)], [0, 2])
  expect search.results_wanted() == 1 and search.can_stop()

  search.set_results_wanted(2)
  expect scored_results(search) == [(-1.0, [5])] and not search.can_stop()

  pass(edit search, [(-3.0, 7, 0), (-4.0, 8, 0)], [0])
  expect scored_results(search) == [(-1.0, [5]), (-3.0, [6, 7])] and search.can_stop()
}

test "a higher number after the end is accepted, and doesn't reopen the search" {
  var search = Beam.new(1)
  pass(edit search, [(-2.0, 5, 0), (-1.0, 5, 0)], [0, 1])
  search.set_results_wanted(3)
  expect scored_results(search) == [(-1.0, [5])] and search.results()[0].arrival == 1
  expect states_of(search.settled()) == [5] and search.can_stop()
  expect pass(edit search, [(0.0, 1, 0)], []) fails :ended
}

test "a huge number can be set before the first step, and lowered to fit the results" {
  var search = Beam.new(1)
  search.set_results_wanted(each(1_000_000_000_000, Int.max_value()))
  pass(edit search, [(-3.0, 1, 0), (-1.0, 2, 0), (-2.0, 3, 0), (-4.0, 4, 0)], [0, 1, 2])
  expect scored_results(search) == [(-1.0, [2]), (-2.0, [3]), (-3.0, [1])]
  expect not search.can_stop()

  search.set_results_wanted(3)
  expect scored_results(search) == [(-1.0, [2]), (-2.0, [3]), (-3.0, [1])] and search.can_stop()

  // None was dropped, so it can go back up.
  search.set_results_wanted(4)
  expect search.results_wanted() == 4 and not search.can_stop()
}

// With room for two, state 8 would have to be the second result.
test "a higher number is refused once a state has been turned away, displaced or dropped" {
  (wanted, finishing) = each((1, [u32(0), 1]), (1, [u32(1), 2]), (2, [u32(0), 1]))
  var search = Beam.new(1, results_wanted: wanted)
  pass(edit search, [(-1.0, 7, 0), (-2.0, 8, 0), (-1.0, 7, 0)], finishing)
  search.set_results_wanted(1)

  expect search.set_results_wanted(2) fails :results_left_out
  expect search.set_results_wanted(Int.min_value()) fails :below_one
  expect search.results_wanted() == 1 and scored_results(search) == [(-1.0, [7])]
  expect search.can_stop()
}

test "a result at infinity keeps its place against a later one, which is left out" {
  top = F32.infinity()
  var search = Beam.new(1)
  pass(edit search, [(top, 5, 0), (top, 6, 0)], [1])
  expect search.can_stop()

  pass(edit search, [(top, 7, 0), (top, 8, 0)], [0])
  expect scored_results(search) == [(top, [6])] and survivor_paths(search) == [[5, 8]]
  expect search.settled().is_empty()
  expect search.set_results_wanted(2) fails :results_left_out
}

// Returns the words with which the step is refused.
fn Beam.refusal_of(
  edit self,
  scores: [F32],
  states: [u64],
  parents: [u32],
  finishing: [u32],
) -> Text {
  @advance(scores, states, parents, finishing) catch refusal { return "{refusal}" }
  "it was accepted"
}

test "nothing finishes in a step that's refused, so the number can still be raised" {
  var search = Beam.new(1)
  pass(edit search, [(-1.0, 5, 0), (-2.0, 6, 0)], [0])
  expect search.refusal_of([0.0, F32.nan()], [7, 8], [0, 0], [0])
    == "the score of candidate 1 is NaN"
  expect search.refusal_of([], [], [], []) == "the step has no candidates"
  expect search.refusal_of([0.0], [7, 8], [0], [])
    == "the scores, states and parents differ in number"

  search.set_results_wanted(2)
  expect scored_results(search) == [(-1.0, [5])] and not search.can_stop()
}

test "a copy of a search goes its own way" {
  var search = Beam.new(2, results_wanted: 2)
  pass(edit search, [(-1.0, 7, 0), (-2.0, 8, 0), (-3.0, 9, 0)], [2])
  var other = copy search
  pass(edit other, [(-4.0, 5, 1)], [0])
  search.set_results_wanted(1)
  pass(edit search, [(-2.0, 4, 0), (-2.5, 6, 0)], [1])

  expect survivor_paths(search) == [[7, 4]] and scored_results(search) == [(-2.5, [7, 6])]
  expect states_of(search.settled()) == [7] and not search.can_stop()
  expect other.survivors().is_empty() and other.results_wanted() == 2
  expect scored_results(other) == [(-3.0, [9]), (-4.0, [8, 5])] and other.settled().is_empty()
}

expect "{ChangeRefusal.below_one}" == "at least one result has to be wanted"

expect "{ChangeRefusal.results_left_out}"
  == "there can't be more results, since some have already been left out"

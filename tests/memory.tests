// How much memory a search holds, and that it gives back a peak. These measure a copy of the
// search. test/memory.sh measures a running program, on far larger searches.

import random
import sim
import ../beam { Beam }
import ./samples { Scores, Shape, States, sample }
import ./steps { take_tied_step }

// A copy has each of the search's lists, though not their spare capacity.
fn bytes_held(search: Beam) -> Int {
  var copies = List<Beam>()
  sim.bytes_allocated(() => copies.push(search))
}

// The first parent is far ahead, and has all of the second one's states.
fn Beam.take_stolen_step(edit self, count: Int) {
  take_tied_step(edit self, [0, 0])
  parents = List.filled_by(count, at => u32(at % 2))
  @advance(parents.map(parent => -F32(parent)), List.filled_by(count, at => u64(at / 2)), parents)
}

test "the memory of a step that ranks every candidate isn't kept for the rest of the search" {
  var search = Beam.new(64, cap: 16)
  search.take_stolen_step(50_000)
  for _ in 0..2 { take_tied_step(edit search, [0, 0]) }
  expect bytes_held(search) < 500_000
}

test "a search gives back what it took for one large step, of any shape" {
  shape = Shape { scores: each(Scores.all), states: each(States.all), parents: :interleaved }
  var rng = random.new(6), search = Beam.new(16, cap: each(none, 4))
  take_tied_step(edit search, [0, 0, 0])

  // The third parent has no children, so it never reaches its cap.
  step = sample(edit rng, shape, 20_000, 2)
  search.advance(step.scores, step.states, step.parents)

  for _ in 0..2 { take_tied_step(edit search, [0, 0]) }
  expect bytes_held(search) < 250_000
}

test "a search gives back what it took for a long dispute, once that's settled" {
  (width, steps) = each((2, 40_000), (300, 400), (9000, 12))
  var search = Beam.new(width)
  take_tied_step(edit search, List.filled(width, u32(0)))
  each_its_own = List.filled_by(width, rank => u32(rank))
  for _ in 0..steps { take_tied_step(edit search, each_its_own) }
  expect search.settled().is_empty()

  // The settled steps have to stay, and the next steps may be as wide as these were.
  for _ in 0..16 { take_tied_step(edit search, [0]) }
  expect bytes_held(search) < 24 * search.settled().size + 150 * width + 100_000
}

// The sizes are on each side of a power of two, where a table doubles.
test "a huge step that ranks every candidate takes at most 40 bytes for each" {
  count = each(520_000, 530_000)
  var search = Beam.new(64, cap: 16)
  search.take_stolen_step(count)
  expect bytes_held(search) <= 40 * count
}

test "wanting a huge number of results takes no memory until they come" {
  var search = Beam.new(2, results_wanted: Int.max_value())
  search.advance([0.0, 0.0], [1, 2], [0, 0], finishing: [1])
  expect bytes_held(search) < 10_000 and not search.can_stop()
}

test "results that keep being displaced leave nothing behind, though an old one holds on" {
  steps = 20_000
  var search = Beam.new(1, results_wanted: 3)
  search.advance([0.0, 1e9], [1, 2], [0, 0], finishing: [1])
  for n in 0..steps {
    search.advance([0.0, F32(n), F32(n)], [1, 3, u64(4 + n)], [0, 0, 0], finishing: [1, 2])
  }

  // Each step has one node on a path, a bound for its row, and a place in the sweep's list.
  expect search.settled().is_empty() and bytes_held(search) < 40 * steps + 10_000
}

test "a search gives back a result's long path once it's displaced" {
  (steps, is_at_end) = (40_000, each(false, true))
  var search = Beam.new(2)
  take_tied_step(edit search, [0, 0])
  for _ in 0..steps { take_tied_step(edit search, [0, 1]) }
  search.advance([0.0, 0.0], [1, 2], [0, 1], finishing: [1])
  for _ in 0..40 { take_tied_step(edit search, [0]) }
  expect search.settled().is_empty()

  if is_at_end {
    search.advance([1.0], [2], [0], finishing: [0])
  } else {
    search.advance([0.0, 1.0], [1, 2], [0, 0], finishing: [1])
    for _ in 0..16 { take_tied_step(edit search, [0]) }
  }

  expect search.settled().size > steps and bytes_held(search) < 24 * steps + 100_000
}

test "a search gives back what it took for a large step in which many finished" {
  (count, stride) = (200_000, each(1, 2, 1000))
  var search = Beam.new(4, results_wanted: 4)
  search.advance(
    List.filled_by(count, at => F32(at)),
    List.filled_by(count, at => u64(at)),
    List.filled(count, u32(0)),
    List.filled_by(count / stride, n => u32(n * stride)),
  )

  if stride > 1 { take_tied_step(edit search, [0, 0]) }
  expect bytes_held(search) < 100_000
}

test "a search gives back a result's long path once it's dropped" {
  (steps, is_at_end) = (40_000, each(false, true))
  var search = Beam.new(2, results_wanted: 2)
  take_tied_step(edit search, [0, 0])
  for _ in 0..steps { take_tied_step(edit search, [0, 1]) }
  finishing: List<u32> = if is_at_end { [0, 1, 2] } else { [0, 1] }
  search.advance([1.0, 0.0, 0.0], [1, 2, 1], [0, 1, 0], finishing)
  expect search.settled().is_empty()

  search.set_results_wanted(1)
  expect search.settled().size > steps
  if not is_at_end {
    for _ in 0..16 { take_tied_step(edit search, [0]) }
  }

  expect bytes_held(search) < 24 * steps + 100_000
}

test "a search gives back what it took for many results, once they're dropped" {
  set_time_limit(120s)
  (count, is_at_end) = (70_000, each(false, true))
  var search = Beam.new(1, results_wanted: count)
  search.advance(
    List.filled_by(count, at => F32(-at)),
    List.filled_by(count, at => u64(at)),
    List.filled(count, u32(0)),
    List.filled_by(if is_at_end { count } else { count - 1 }, at => u32(at)),
  )

  search.set_results_wanted(2)
  if not is_at_end {
    for _ in 0..16 { take_tied_step(edit search, [0]) }
  }

  expect search.results().size == 2 and bytes_held(search) < 100_000
}

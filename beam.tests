import random
import sim
import ./tests/plain
import ./tests/samples { Finishing, Scores, Shape, States, sample }
import ./tests/searches { Layout, Reader, Route }
import ./tests/steps { Step, arrivals_of, states_of, take_tied_step }

test "a search begins with one survivor and no steps" {
  search = Beam.new(3, start: 42)
  expect search.survivors() == [Survivor { score: 0.0, state: 42, parent: 0, arrival: 0 }]
  expect search.settled().is_empty() and search.best_path().is_empty()
  expect search.path(1) is none and search.path(-1) is none and search.best_paths(5).size == 1
}

test "each state's best candidate survives, and a tie goes to the first to arrive" {
  var search = Beam.new(3)
  search.advance([1.0, 2.0, 2.0, 2.0, 1.0, 1.0], [5, 6, 5, 6, 7, 8], [0, 0, 0, 0, 0, 0])
  expect arrivals_of(search.survivors()) == [1, 2, 4]
}

test "the two zeros tie, and infinities are ordinary scores" {
  var search = Beam.new(9)
  search.advance([-F32.infinity(), -0.0, 0.0, F32.infinity()], [1, 2, 3, u64.max_value()], [0; 4])
  expect arrivals_of(search.survivors()) == [3, 1, 2, 0]
  expect search.survivors()[1].score.bits() == 0x8000_0000
}

test "the cap leaves room for a weaker parent's children" {
  var search = Beam.new(4, cap: 2)
  search.advance([3.0, 2.0, 1.0], [1, 2, 3], [0, 0, 0])
  expect states_of(search.survivors()) == [1, 2]

  search.advance([9.0, 8.0, 7.0, 1.0], [4, 5, 6, 7], [0, 0, 0, 1])
  expect states_of(search.survivors()) == [4, 5, 7]
}

test "a state whose best candidate is over the cap gets no second chance" {
  var search = Beam.new(4, cap: 2)
  search.advance([3.0, 2.0], [1, 2], [0, 0])
  search.advance([9.0, 8.0, 7.0, 6.0, 1.0], [4, 5, 6, 6, 7], [0, 0, 0, 1, 1])
  expect states_of(search.survivors()) == [4, 5, 7]
}

test "a path that was behind can win, and is settled only then" {
  var search = Beam.new(2)
  search.advance([-1.0, -2.0], [10, 11], [0, 0])
  search.advance([-5.0, -3.0], [20, 21], [0, 1])
  expect search.best_paths(9).map(path => states_of(path)) == [[11, 21], [10, 20]]
  expect search.settled().is_empty()

  search.advance([-4.0, -4.5, -6.0], [30, 31, 32], [0, 0, 1])
  expect states_of(search.settled()) == [11, 21] and states_of(search.best_path()) == [11, 21, 30]
}

test "a step that's refused changes nothing, and the search can go on" {
  var search = Beam.new(2)
  search.advance([1.0, 2.0], [1, 2], [0, 0])
  paths = search.best_paths(2)

  expect search.advance([], [], []) fails :no_candidates
  expect search.advance([1.0], [1, 2], [0]) fails :sizes_differ
  expect search.advance([1.0], [1], []) fails :sizes_differ
  expect search.advance([1.0, F32.nan()], [3, 4], [0, 0]) fails :score_is_nan(1)
  expect search.advance([1.0, 1.0, 0.0], [3, 4, 5], [0, 1, 2]) fails :unknown_parent(2)
  expect search.best_paths(2) == paths and search.settled().is_empty()

  search.advance([0.0], [3], [1])
  expect states_of(search.settled()) == [1, 3]
}

expect "{Refusal.unknown_parent(4)}" == "the parent of candidate 4 isn't in the beam"

type Width = Int where 1 <= it <= 40
type Cap = Int where 1 <= it <= 5
type Count = Int where 1 <= it <= 300

test "a whole search agrees with the plain version" (
  seed: u32,
  width: Width,
  cap: Cap?,
  steps: List<(Shape, Count)>,
) {
  var rng = random.new(seed), search = Beam.new(width, cap: cap), paths: List<List<Survivor>> = [[]]
  for (shape, count) in steps {
    announced = copy search.settled()
    step = sample(edit rng, shape, count, paths.size)
    search.advance(step.scores, step.states, step.parents)

    expected = plain.survivors(step.scores, step.states, step.parents, width, cap)
      .map(at => Survivor {
        score: step.scores[at],
        state: step.states[at],
        parent: step.parents[at],
        arrival: u32(at),
      })

    paths = expected.map(survivor => paths[survivor.parent] + [survivor])
    expect search.survivors() == expected[..]
    expect search.best_paths(width) == paths and search.best_path() == paths[0]

    var agreed = paths[0][..]
    for rank, path in paths {
      expect search.path(rank) == path
      expect search.unsettled(rank) == copy path[search.settled().size..]
      agreed = agreed.common_prefix(path)
    }

    expect search.settled() == agreed and search.settled().starts_with(announced)
  }
}

// A search that keeps a whole copy of every path that ever finished.
type PlainSearch { paths: List<List<Survivor>> = [[]], finished: List<List<Survivor>> = [] }

fn last_of(path: [Survivor]) -> Survivor { path[path.size - 1] }

fn PlainSearch.advance(edit self, step: Step, finishing: [u32], width: Int, cap: Int?) {
  Step { scores, states, parents } = step
  extended = List.filled_by(scores.size, at => {
    @paths[parents[at]]
      + [Survivor { score: scores[at], state: states[at], parent: parents[at], arrival: u32(at) }]
  })

  @paths = plain.survivors(scores, states, parents, width, cap, finishing).map(at => extended[at])
  for at, path in extended {
    if finishing.has(u32(at)) { @finished.push(path) }
  }
}

fn PlainSearch.results(self, wanted: Int) -> List<List<Survivor>> {
  ends = @finished.map(path => last_of(path))
  plain.results(ends.map(end => end.score), states_of(ends), wanted).map(at => @finished[at])
}

fn PlainSearch.check(self, search: Beam, wanted: Int) {
  results = @results(wanted)
  expect search.results_wanted() == wanted
  expect search.best_paths(Int.max_value()) == @paths
  expect search.results() == results.map(path => last_of(path))
  for rank, path in results {
    expect search.result_path(rank) == path
    expect search.result_unsettled(rank) == copy path[search.settled().size..]
  }

  all = @paths + results
  var agreed = all[0][..]
  for path in all { agreed = agreed.common_prefix(path) }
  expect search.settled() == agreed and search.result_path(results.size) is none
  expect search.can_stop()
    == (@paths.is_empty()
      or (results.size == wanted
        and last_of(@paths[0]).score <= last_of(results[wanted - 1]).score))
}

// Asks for a number near the present one. It's refused if it would need a result that's gone.
fn PlainSearch.try_change(self, edit search: Beam, edit wanted: Int, edit rng: random.Rng) {
  count = wanted + rng.between(-3, 4)
  announced = copy search.settled()
  if count < 1 {
    expect search.set_results_wanted(count) fails :below_one
  } else if @results(count).size > @results(wanted).size {
    expect search.set_results_wanted(count) fails :results_left_out
  } else {
    search.set_results_wanted(count)
    wanted = count
  }

  @check(search, wanted)
  expect search.settled().starts_with(announced)
}

// A drift makes later steps' scores better or worse, so that results are displaced or last.
fn check_finishing(seed: u32, cap: Cap?, shape: Shape, kinds: [Finishing], is_changing: Bool) {
  var rng = random.new(seed), expected = PlainSearch {}
  (width, first_wanted, drift) = (rng.between(1, 6), rng.between(1, 8), rng.between(-1, 2))
  var search = Beam.new(width, cap: cap, results_wanted: first_wanted), wanted = first_wanted
  for done in 0..=3 * kinds.size {
    while is_changing and rng.below(3) == 0 {
      expected.try_change(edit search, edit wanted, edit rng)
    }

    count = rng.between(1, 16)
    var step = sample(edit rng, shape, count, expected.paths.size)
    for edit score in step.scores { score += F32(drift * done) / 4.0 }

    var finishing = if kinds.get(done / 3) is some(kind) {
      kind.positions(edit rng, count)
    } else {
      List.filled_by(count, at => u32(at))
    }

    finishing += copy finishing.first_items(rng.below(3))
    rng.shuffle(edit finishing)

    refused = finishing + [u32(count)]
    expect search.advance(step.scores, step.states, step.parents, refused) fails :unknown_position(
      _
    )
    search.advance(step.scores, step.states, step.parents, finishing)
    expected.advance(step, finishing, width, cap)
    expected.check(search, wanted)
    if expected.paths.is_empty() { break }
  }

  while is_changing and rng.below(4) > 0 { expected.try_change(edit search, edit wanted, edit rng) }

  expect search.advance([0.0], [0], [0]) fails :ended
}

test "a whole search in which candidates finish agrees with the plain version" (
  seed: u32,
  cap: Cap?,
  shape: Shape,
  kinds: List<Finishing>,
) {
  set_time_limit(120s)
  check_finishing(seed, cap, shape, kinds, is_changing: false)
}

test "a whole search that changes its number of results agrees with the plain version" (
  seed: u32,
  cap: Cap?,
  shape: Shape,
  kinds: List<Finishing>,
) {
  set_time_limit(120s)
  check_finishing(seed, cap, shape, kinds, is_changing: true)
}

fn check_search(take search: Beam, steps: Int, extend: fn([Survivor], edit Step)) {
  var step = Step {}
  for _ in 0..steps {
    extend(search.survivors(), edit step)
    search.advance(step.scores, step.states, step.parents)
    expected = plain.survivors(step.scores, step.states, step.parents, search.width, search.cap)
    expect arrivals_of(search.survivors()) == expected
  }
}

test "a handwriting reader agrees with the plain version" {
  var reader = Reader.new(2)
  check_search(Beam.new(24, cap: each(none, 4)), 10, (survivors, edit step) => {
    reader.extend(survivors, edit step)
  })
}

test "a handwriting reader agrees with the plain version, wherever its finishing candidates are" {
  set_time_limit(120s)
  var reader = Reader.new(2), rng = random.new(7), step = Step {}
  caps: List<Int?> = [none, 4]
  for layout in Layout.all {
    for cap in caps {
      var search = Beam.new(12, cap: cap)
      for _ in 0..6 {
        reader.extend(search.survivors(), edit step)
        finishing = layout.apply(edit step, edit rng)
        search.advance(step.scores, step.states, step.parents, finishing)
        expected = plain.survivors(step.scores, step.states, step.parents, 12, cap, finishing)
        expect arrivals_of(search.survivors()) == expected
      }
    }
  }
}

test "a route finder agrees with the plain version" {
  route = Route { terrain: 7, row: 250, column: 250, goal_row: 900, goal_column: 100 }
  check_search(Beam.new(200, route.start(), each(none, 3)), 20, (survivors, edit step) => {
    route.extend(survivors, edit step)
  })
}

// Two parents have 32 children each, and the best child of both has the same state. The first
// parent takes all of the second one's states but the last.
test "a state survives once when two long families overlap at states near 2^63" {
  var search = Beam.new(4, cap: 2)
  search.advance([1.0, 0.0], [1, 2], [0, 0])

  var scores = List.filled_by(64, at => F32(-at))
  (scores[1], scores[32]) = (9.0, 8.0)
  states = List.filled_by(64, at => (u64(1) << 63) + u64(at / 32 + at % 32))
  search.advance(scores, states, List.filled_by(64, at => u32(at / 32)))
  expect arrivals_of(search.survivors()) == [1, 0, 63]
}

test "the widest beam there is can be asked for all its paths" {
  width = Int.max_value()
  var search = Beam.new(width)
  search.advance([1.0, 2.0], [1, 2], [0, 0])
  expect search.best_paths(width).map(path => states_of(path)) == [[2], [1]]
}

// A copy has each of the search's lists, though not their spare capacity.
fn bytes_held(search: Beam) -> Int {
  var copies = List<Beam>()
  sim.bytes_allocated(() => copies.push(search))
}

// The first parent is far ahead, and has all of the second one's states.
fn Beam.take_stolen_step(edit self, count: Int) {
  take_tied_step(edit self, [0, 0])
  parents = List.filled_by(count, at => u32(at % 2))
  @advance(parents.map(parent => -F32(parent)), List.filled_by(count, at => u64(at / 2)), parents)
}

test "the memory of a step that ranks every candidate isn't kept for the rest of the search" {
  var search = Beam.new(64, cap: 16)
  search.take_stolen_step(50_000)
  for _ in 0..2 { take_tied_step(edit search, [0, 0]) }
  expect bytes_held(search) < 500_000
}

test "a search gives back what it took for one large step, of any shape" {
  shape = Shape { scores: each(Scores.all), states: each(States.all), parents: :interleaved }
  var rng = random.new(6), search = Beam.new(16, cap: each(none, 4))
  take_tied_step(edit search, [0, 0, 0])

  // The third parent has no children, so it never reaches its cap.
  step = sample(edit rng, shape, 20_000, 2)
  search.advance(step.scores, step.states, step.parents)

  for _ in 0..2 { take_tied_step(edit search, [0, 0]) }
  expect bytes_held(search) < 250_000
}

test "a search gives back what it took for a long dispute, once that's settled" {
  (width, steps) = each((2, 40_000), (300, 400), (9000, 12))
  var search = Beam.new(width)
  take_tied_step(edit search, List.filled(width, u32(0)))
  each_its_own = List.filled_by(width, rank => u32(rank))
  for _ in 0..steps { take_tied_step(edit search, each_its_own) }
  expect search.settled().is_empty()

  // The settled steps have to stay, and the next steps may be as wide as these were.
  for _ in 0..16 { take_tied_step(edit search, [0]) }
  expect bytes_held(search) < 24 * search.settled().size + 150 * width + 100_000
}

// The sizes are on each side of a power of two, where a table doubles.
test "a huge step that ranks every candidate takes at most 40 bytes for each" {
  count = each(520_000, 530_000)
  var search = Beam.new(64, cap: 16)
  search.take_stolen_step(count)
  expect bytes_held(search) <= 40 * count
}

test "wanting a huge number of results takes no memory until they come" {
  var search = Beam.new(2, results_wanted: Int.max_value())
  search.advance([0.0, 0.0], [1, 2], [0, 0], finishing: [1])
  expect bytes_held(search) < 10_000 and not search.can_stop()
}

test "results that keep being displaced leave nothing behind, though an old one holds on" {
  steps = 20_000
  var search = Beam.new(1, results_wanted: 3)
  search.advance([0.0, 1e9], [1, 2], [0, 0], finishing: [1])
  for n in 0..steps {
    search.advance([0.0, F32(n), F32(n)], [1, 3, u64(4 + n)], [0, 0, 0], finishing: [1, 2])
  }

  // Each step has one node on a path, a bound for its row, and a place in the sweep's list.
  expect search.settled().is_empty() and bytes_held(search) < 40 * steps + 10_000
}

test "a search gives back a result's long path once it's displaced" {
  (steps, is_at_end) = (40_000, each(false, true))
  var search = Beam.new(2)
  take_tied_step(edit search, [0, 0])
  for _ in 0..steps { take_tied_step(edit search, [0, 1]) }
  search.advance([0.0, 0.0], [1, 2], [0, 1], finishing: [1])
  for _ in 0..40 { take_tied_step(edit search, [0]) }
  expect search.settled().is_empty()

  if is_at_end {
    search.advance([1.0], [2], [0], finishing: [0])
  } else {
    search.advance([0.0, 1.0], [1, 2], [0, 0], finishing: [1])
    for _ in 0..16 { take_tied_step(edit search, [0]) }
  }

  expect search.settled().size > steps and bytes_held(search) < 24 * steps + 100_000
}

test "a search gives back what it took for a large step in which many finished" {
  (count, stride) = (200_000, each(1, 2, 1000))
  var search = Beam.new(4, results_wanted: 4)
  search.advance(
    List.filled_by(count, at => F32(at)),
    List.filled_by(count, at => u64(at)),
    List.filled(count, u32(0)),
    List.filled_by(count / stride, n => u32(n * stride)),
  )

  if stride > 1 { take_tied_step(edit search, [0, 0]) }
  expect bytes_held(search) < 100_000
}

test "a search gives back a result's long path once it's dropped" {
  (steps, is_at_end) = (40_000, each(false, true))
  var search = Beam.new(2, results_wanted: 2)
  take_tied_step(edit search, [0, 0])
  for _ in 0..steps { take_tied_step(edit search, [0, 1]) }
  finishing: List<u32> = if is_at_end { [0, 1, 2] } else { [0, 1] }
  search.advance([1.0, 0.0, 0.0], [1, 2, 1], [0, 1, 0], finishing)
  expect search.settled().is_empty()

  search.set_results_wanted(1)
  expect search.settled().size > steps
  if not is_at_end {
    for _ in 0..16 { take_tied_step(edit search, [0]) }
  }

  expect bytes_held(search) < 24 * steps + 100_000
}

test "a search gives back what it took for many results, once they're dropped" {
  set_time_limit(120s)
  (count, is_at_end) = (70_000, each(false, true))
  var search = Beam.new(1, results_wanted: count)
  search.advance(
    List.filled_by(count, at => F32(-at)),
    List.filled_by(count, at => u64(at)),
    List.filled(count, u32(0)),
    List.filled_by(if is_at_end { count } else { count - 1 }, at => u32(at)),
  )

  search.set_results_wanted(2)
  if not is_at_end {
    for _ in 0..16 { take_tied_step(edit search, [0]) }
  }

  expect search.results().size == 2 and bytes_held(search) < 100_000
}

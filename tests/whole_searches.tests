// Whole searches, compared at every step with the plain version in plain.stet.

import random
import ../beam { Beam, Survivor }
import ./plain
import ./samples { Finishing, Shape, sample }
import ./searches { Layout, Reader, Route }
import ./steps { Step, arrivals_of, states_of }

type Width = Int where 1 <= it <= 40
type Cap = Int where 1 <= it <= 5
type Count = Int where 1 <= it <= 300

test "a whole search agrees with the plain version" (
  seed: u32,
  width: Width,
  cap: Cap?,
  steps: List<(Shape, Count)>,
) {
  var rng = random.new(seed), search = Beam.new(width, cap: cap), paths: List<List<Survivor>> = [[]]
  for (shape, count) in steps {
    announced = copy search.settled()
    step = sample(edit rng, shape, count, paths.size)
    search.advance(step.scores, step.states, step.parents)

    expected = plain.survivors(step.scores, step.states, step.parents, width, cap)
      .map(at => Survivor {
        score: step.scores[at],
        state: step.states[at],
        parent: step.parents[at],
        arrival: u32(at),
      })

    paths = expected.map(survivor => paths[survivor.parent] + [survivor])
    expect search.survivors() == expected[..]
    expect search.best_paths(width) == paths and search.best_path() == paths[0]

    var agreed = paths[0][..]
    for rank, path in paths {
      expect search.path(rank) == path
      expect search.unsettled(rank) == copy path[search.settled().size..]
      agreed = agreed.common_prefix(path)
    }

    expect search.settled() == agreed and search.settled().starts_with(announced)
  }
}

// A search that keeps a whole copy of every path that ever finished.
type PlainSearch { paths: List<List<Survivor>> = [[]], finished: List<List<Survivor>> = [] }

fn last_of(path: [Survivor]) -> Survivor { path[path.size - 1] }

fn PlainSearch.advance(edit self, step: Step, finishing: [u32], width: Int, cap: Int?) {
  Step { scores, states, parents } = step
  extended = List.filled_by(scores.size, at => {
    @paths[parents[at]]
      + [Survivor { score: scores[at], state: states[at], parent: parents[at], arrival: u32(at) }]
  })

  @paths = plain.survivors(scores, states, parents, width, cap, finishing).map(at => extended[at])
  for at, path in extended {
    if finishing.has(u32(at)) { @finished.push(path) }
  }
}

fn PlainSearch.results(self, wanted: Int) -> List<List<Survivor>> {
  ends = @finished.map(path => last_of(path))
  plain.results(ends.map(end => end.score), states_of(ends), wanted).map(at => @finished[at])
}

fn PlainSearch.check(self, search: Beam, wanted: Int) {
  results = @results(wanted)
  expect search.results_wanted() == wanted
  expect search.best_paths(Int.max_value()) == @paths
  expect search.results() == results.map(path => last_of(path))
  for rank, path in results {
    expect search.result_path(rank) == path
    expect search.result_unsettled(rank) == copy path[search.settled().size..]
  }

  all = @paths + results
  var agreed = all[0][..]
  for path in all { agreed = agreed.common_prefix(path) }
  expect search.settled() == agreed and search.result_path(results.size) is none
  expect search.can_stop()
    == (@paths.is_empty()
      or (results.size == wanted
        and last_of(@paths[0]).score <= last_of(results[wanted - 1]).score))
}

// Asks for a number near the present one. It's refused if it would need a result that's gone.
fn PlainSearch.try_change(self, edit search: Beam, edit wanted: Int, edit rng: random.Rng) {
  count = wanted + rng.between(-3, 4)
  announced = copy search.settled()
  if count < 1 {
    expect search.set_results_wanted(count) fails :below_one
  } else if @results(count).size > @results(wanted).size {
    expect search.set_results_wanted(count) fails :results_left_out
  } else {
    search.set_results_wanted(count)
    wanted = count
  }

  @check(search, wanted)
  expect search.settled().starts_with(announced)
}

// A drift makes later steps' scores better or worse, so that results are displaced or last.
fn check_finishing(seed: u32, cap: Cap?, shape: Shape, kinds: [Finishing], is_changing: Bool) {
  var rng = random.new(seed), expected = PlainSearch {}
  (width, first_wanted, drift) = (rng.between(1, 6), rng.between(1, 8), rng.between(-1, 2))
  var search = Beam.new(width, cap: cap, results_wanted: first_wanted), wanted = first_wanted
  for done in 0..=3 * kinds.size {
    while is_changing and rng.below(3) == 0 {
      expected.try_change(edit search, edit wanted, edit rng)
    }

    count = rng.between(1, 16)
    var step = sample(edit rng, shape, count, expected.paths.size)
    for edit score in step.scores { score += F32(drift * done) / 4.0 }

    var finishing = if kinds.get(done / 3) is some(kind) {
      kind.positions(edit rng, count)
    } else {
      List.filled_by(count, at => u32(at))
    }

    finishing += copy finishing.first_items(rng.below(3))
    rng.shuffle(edit finishing)

    refused = finishing + [u32(count)]
    expect search.advance(step.scores, step.states, step.parents, refused) fails :unknown_position(
      _
    )
    search.advance(step.scores, step.states, step.parents, finishing)
    expected.advance(step, finishing, width, cap)
    expected.check(search, wanted)
    if expected.paths.is_empty() { break }
  }

  while is_changing and rng.below(4) > 0 { expected.try_change(edit search, edit wanted, edit rng) }

  expect search.advance([0.0], [0], [0]) fails :ended
}

test "a whole search in which candidates finish agrees with the plain version" (
  seed: u32,
  cap: Cap?,
  shape: Shape,
  kinds: List<Finishing>,
) {
  set_time_limit(120s)
  check_finishing(seed, cap, shape, kinds, is_changing: false)
}

test "a whole search that changes its number of results agrees with the plain version" (
  seed: u32,
  cap: Cap?,
  shape: Shape,
  kinds: List<Finishing>,
) {
  set_time_limit(120s)
  check_finishing(seed, cap, shape, kinds, is_changing: true)
}

fn check_search(width: Int, start: u64, cap: Int?, steps: Int, extend: fn([Survivor], edit Step)) {
  var search = Beam.new(width, start, cap), step = Step {}
  for _ in 0..steps {
    extend(search.survivors(), edit step)
    search.advance(step.scores, step.states, step.parents)
    expected = plain.survivors(step.scores, step.states, step.parents, width, cap)
    expect arrivals_of(search.survivors()) == expected
  }
}

test "a handwriting reader agrees with the plain version" {
  var reader = Reader.new(2)
  check_search(width: 24, start: 0, cap: each(none, 4), steps: 10, (survivors, edit step) => {
    reader.extend(survivors, edit step)
  })
}

test "a handwriting reader agrees with the plain version, wherever its finishing candidates are" {
  set_time_limit(120s)
  var reader = Reader.new(2), rng = random.new(7), step = Step {}
  caps: List<Int?> = [none, 4]
  for layout in Layout.all {
    for cap in caps {
      var search = Beam.new(12, cap: cap)
      for _ in 0..6 {
        reader.extend(search.survivors(), edit step)
        finishing = layout.apply(edit step, edit rng)
        search.advance(step.scores, step.states, step.parents, finishing)
        expected = plain.survivors(step.scores, step.states, step.parents, 12, cap, finishing)
        expect arrivals_of(search.survivors()) == expected
      }
    }
  }
}

test "a route finder agrees with the plain version" {
  route = Route { terrain: 7, row: 250, column: 250, goal_row: 900, goal_column: 100 }
  check_search(
    width: 200,
    start: route.start(),
    cap: each(none, 3),
    steps: 20,
    (survivors, edit step) => { route.extend(survivors, edit step) },
  )
}

// Times dropping results one by one, and fails if that's over its limit or gives a wrong answer.

import beam { Beam }
import random
import ../tests/lanes { Lanes }
import ../tests/steps { result_states, states_of }

data WrongAnswer { name: Text, wanted: Int }
data TooSlow { name: Text, limit: Duration, left: Int }

// Lowers the number of results one at a time to 1, and checks the search after each call. It fails
// as soon as the time is up, since a slow drop could go on for days.
fn drop_each(name: Str, edit search: Beam, limit: Duration, is_right: fn(Beam) -> Bool) {
  start = Clock.monotonic()
  for count in reverse 1..search.results_wanted() {
    search.set_results_wanted(count)
    if not is_right(search) { fail WrongAnswer { name, wanted: count } }
    if Clock.monotonic() - start > limit { fail TooSlow { name, limit, left: count } }
  }

  print_time(name, Clock.monotonic() - start)
}

fn print_time(name: Str, time: Duration) {
  Console.print("{time.float_seconds().to_fixed(3)} s  {name}")
}

fn result_paths(search: Beam) -> List<List<u64>> {
  List.filled_by(search.results().size, rank => result_states(search, rank))
}

const step_count = 50_000

// One candidate finishes at each step, and its score is the step's number times `slope`.
fn finish_at_each_step(slope: Int) -> Beam {
  var search = Beam.new(1, results_wanted: step_count)
  for n in 1..=step_count {
    search.advance([F32(slope * n), F32(slope * n)], [0, u64(n)], [0, 0], finishing: [1])
  }

  search.advance([F32(-step_count - 1)], [0], [0], finishing: [0])
  search
}

fn time_falling_scores() {
  var search = finish_at_each_step(-1)
  drop_each("The best finished first", edit search, 1s, now => match now.results_wanted() {
    1 => result_paths(now) == [[1]]
      and now.results()[0].score == -1.0
      and states_of(now.settled()) == [1]
    2 => result_paths(now) == [[1], [0, 2]] and now.settled().is_empty()
    else => now.settled().is_empty()
  })
}

fn time_rising_scores() {
  var search = finish_at_each_step(1)
  path = List.filled(step_count - 1, u64(0)) + [u64(step_count)]
  drop_each("The best finished last", edit search, 1s, now => match now.results_wanted() {
    1 => result_paths(now) == [path] and states_of(now.settled()) == path
    count => now.settled().size == step_count - count and now.settled().last()?.state == 0
  })
}

fn time_long_shared_path() {
  var search = Beam.new(1, results_wanted: 1000)
  search.advance([0.0, 0.0], [0, 1], [0, 0], finishing: [1])
  for _ in 0..1_000_000 { search.advance([0.0], [0], [0]) }
  search.advance(
    List.filled_by(999, at => F32(-at - 1)),
    List.filled_by(999, at => u64(at + 2)),
    List.filled(999, u32(0)),
    List.filled_by(999, at => u32(at)),
  )

  drop_each("All but the best share a million steps", edit search, 1s, now => {
    now.results_wanted() > 1 or (result_paths(now) == [[1]] and states_of(now.settled()) == [1])
  })
}

fn time_wide_beam() {
  width = 400_000
  var search = Beam.new(width, results_wanted: width)
  search.advance(
    List.filled_by(2 * width, at => F32(-at)),
    List.filled_by(2 * width, at => u64(at)),
    List.filled(2 * width, u32(0)),
    List.filled_by(width, n => u32(2 * n)),
  )

  odd_states = List.filled_by(width, n => u64(2 * n + 1))
  drop_each("The beam is 400,000 wide", edit search, 2s, now => {
    now.settled().is_empty()
      and (now.results_wanted() > 1
        or (result_paths(now) == [[0]] and states_of(now.survivors()) == odd_states))
  })
}

// Each of a million steps has a result, which is the best so far. Half are dropped before the end,
// and the rest after it.
fn time_million_results() {
  (name, count, limit) = ("A million, across the end", 1_000_000, 20s)
  var search = Beam.new(1, results_wanted: Int.max_value())
  search.advance([0.0, 0.0], [1, 2], [0, 0], finishing: [1])
  for n in 2..=count {
    search.advance([0.0, F32(n)], [1, u64(n + 1)], [0, 0], finishing: [1])
  }

  start = Clock.monotonic()
  for wanted in reverse 1..count {
    search.set_results_wanted(wanted)
    if wanted == count / 2 { search.advance([0.0], [0], [0], finishing: [0]) }
  }

  time = Clock.monotonic() - start
  if search.results().size != 1 or search.result_path(0) != some(copy search.settled()) {
    fail WrongAnswer { name, wanted: 1 }
  }

  if time >= limit { fail TooSlow { name, limit, left: 1 } }
  print_time(name, time)
}

// One by one may take a few times as long as all at once, and a little more for each call. The last
// part of the limit allows for a busy machine.
fn compare_with_one_drop(name: Str, take search: Beam) {
  var at_once = copy search
  start = Clock.monotonic()
  at_once.set_results_wanted(1)
  limit = (Clock.monotonic() - start) * 10 + 5us * search.results_wanted() + 250ms
  drop_each(name, edit search, limit, now => {
    now.results_wanted() > 1
      or (now.results() == at_once.results() and now.settled() == at_once.settled())
  })
}

fn time_drawn_search(seed: Int) {
  var rng = random.new(seed)
  shape = Lanes.draw(edit rng, 1_000_000)
  var search = shape.run(edit rng)
  compare_with_one_drop("{shape}", search)
  lanes.end(edit search, edit rng)
  compare_with_one_drop("{shape}, ended", search)
}

fn main() {
  time_rising_scores()
  time_falling_scores()
  time_long_shared_path()
  time_wide_beam()
  time_million_results()
  for seed in 0..40 { time_drawn_search(seed) }
}

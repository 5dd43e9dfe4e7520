// Times searches in which candidates finish, and fails if one is over its limit or has a wrong
// answer.

import beam { Beam, Survivor }
import random
import ../tests/plain
import ../tests/searches { Layout, Reader }
import ../tests/steps { Step, arrivals_of, result_states }

// Returns the microseconds that a step of bench/load.stet's reader takes.
fn read_line(edit reader: Reader, layout: Layout, cap: Int?, wanted: Int) -> F64 {
  var search = Beam.new(256, cap: cap, results_wanted: wanted), rng = random.new(2)
  var step = Step {}, time = 0s
  for n in 0..300 {
    reader.extend(search.survivors(), edit step)
    var finishing = layout.apply(edit step, edit rng)
    rng.shuffle(edit finishing)
    start = Clock.monotonic()
    search.advance(step.scores, step.states, step.parents, finishing)
    time += Clock.monotonic() - start

    if n == 150 {
      expected = plain.survivors(step.scores, step.states, step.parents, 256, cap, finishing)
      if arrivals_of(search.survivors()) != expected { panic("the survivors are wrong") }
    }
  }

  time.float_seconds() * 1e6 / 300.0
}

// The layouts take turns, so that a change in the machine's load slows them all alike.
fn time_readers(cap: Int?, wanted: Int) -> Bool {
  var reader = Reader.new(1), times = List.filled(Layout.all.size, List<F64>())
  for _ in 0..21 {
    for layout in Layout.all {
      times[Int(layout)].push(read_line(edit reader, layout, cap, wanted))
    }
  }

  Console.print(
    "The reader, with {if cap is some(most) { "cap {most}" } else { "no cap" }} and {wanted} wanted"
  )
  var is_within = true
  for layout in Layout.all {
    ratio = median(List.filled_by(times[0].size, n => times[Int(layout)][n] / times[0][n]))
    Console.print(
      "  {layout.name.pad_end(20)}{median(times[Int(layout)]).to_fixed(1).pad_start(6)} us  {ratio.to_fixed(2)}x"
    )
    limit = if cap is not none and layout is :any_letter { 4.0 } else { 3.0 }
    if ratio > limit { is_within = false }
  }

  is_within
}

fn median(numbers: [F64]) -> F64 { numbers.sorted()[numbers.size / 2] }

const long_count = 1_000_000

// Takes a million steps of width 1, each with one candidate that finishes, after a first step whose
// result has the score 0. Returns the search, and whether it kept its pace.
fn run_long(
  name: Str,
  wanted: Int,
  max_seconds: F64,
  finisher: fn(Int) -> (F32, u64),
) -> (Beam, Bool) {
  var search = Beam.new(1, results_wanted: wanted), times = List<F64>(), start = Clock.monotonic()
  search.advance([0.0, 0.0], [1, 2], [0, 0], finishing: [1])
  for n in 2..=long_count {
    (score, state) = finisher(n)
    search.advance([0.0, score], [1, state], [0, 0], finishing: [1])
    if n % (long_count / 10) == 0 {
      times.push((Clock.monotonic() - start).float_seconds())
      start = Clock.monotonic()
    }
  }

  // If a step's time grew with the path, the last three tenths would take over five times as long.
  growth = median(times[7..]) / median(times[..3])
  Console.print(
    "  {name.pad_end(38)}{times.sum().to_fixed(2)} s  {growth.to_fixed(2)}x from start to end"
  )
  (search, times.sum() < max_seconds and growth < 3.0)
}

fn time_long_searches() -> Bool {
  Console.print("A million steps")
  (held, is_held_quick) =
    run_long("one result holds all back", 2, 3.0, n => (F32(n - 2_000_000), 3))
  is_right = held.results().map(step => step.score) == [0.0, -1_000_000.0]
    and result_states(held, 0) == [2]
    and result_states(held, 1) == List.filled(long_count - 1, u64(1)) + [3]
    and held.settled().is_empty()

  (sliding, is_sliding_quick) =
    run_long("the oldest of 10,000 is displaced", 10_000, 20.0, n => (F32(n), u64(n)))
  (all, is_all_quick) = run_long(
    "all are wanted, and each is the best",
    Int.max_value(),
    40.0,
    n => (F32(n), u64(n + 1)),
  )
  if not is_right
      or sliding.settled().size != long_count - 10_000
      or all.results().size != long_count {
    panic("a long search has the wrong results")
  }

  is_held_quick and is_sliding_quick and is_all_quick
}

// Two million candidates finish at once, and are all wanted.
fn check_huge_step() {
  count = 2_000_000
  var rng = random.new(3), search = Beam.new(1, results_wanted: Int.max_value())
  scores = List.filled_by(count, _ => F32(rng.normal()))
  states = List.filled_by(count, _ => u64(rng.below(count)))
  start = Clock.monotonic()
  search.advance(scores, states, List.filled(count, u32(0)), List.filled_by(count, at => u32(at)))
  Console.print(
    "One step of {count.with_commas()}: {(Clock.monotonic() - start).float_seconds().to_fixed(2)} s"
  )

  for rank, at in plain.results(scores, states, count) {
    if search.result_path(rank)
        != some([Survivor { score: scores[at], state: states[at], parent: 0, arrival: u32(at) }]) {
      panic("a huge step has the wrong results")
    }
  }
}

fn main() -> u8 {
  check_huge_step()
  var is_within = time_long_searches()
  caps: List<Int?> = [none, 4]
  for cap in caps {
    for wanted in [1, 100, 1000] {
      if not time_readers(cap, wanted) { is_within = false }
    }
  }

  if is_within { 0 } else { 1 }
}

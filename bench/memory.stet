// Runs the search with the name and seed that it's given, and fails if the program then has more
// memory resident than it should, or the search has a wrong answer. With no arguments, it lists
// them.
//
// Each search needs a process of its own, and Linux's /proc.

import beam { Beam }
import io
import random
import ../tests/lanes { Lanes }
import ../tests/samples { Finishing, Parents, Scores, Shape, States, sample }
import ../tests/steps { grouped_parents, states_of, take_tied_step }

data WrongAnswer { name: Text }
data TooLarge { name: Text, bytes: Int, limit: Int }

const megabyte = 1_000_000
const long_count = 10_000_000

fn resident_bytes() -> Int {
  status = io.read_text("/proc/self/status")
  line = status.lines().first_where(one => one.starts_with("VmRSS:")) else panic("there's no VmRSS")
  1024 * (line.words().get(1)?.to_int() else panic("VmRSS isn't a number"))
}

// It reads the search after measuring, so that the search is sure to be held until then.
fn check(name: Str, search: Beam, limit: Int, is_right: fn(Beam) -> Bool) {
  bytes = resident_bytes()
  if not is_right(search) { fail WrongAnswer { name } }
  if bytes >= limit { fail TooLarge { name, bytes, limit } }

  Console.print("{bytes / megabyte} MB of {limit / megabyte}".pad_end(18) + name)
}

fn check_settled_dispute(name: Str) {
  var search = Beam.new(2)
  search.advance([0.0, 0.0], [1, 2], [0, 0])
  for _ in 0..long_count { search.advance([0.0, 0.0], [1, 2], [0, 1]) }
  for _ in 0..17 { search.advance([0.0], [1], [0]) }
  check(name, search, 300 * megabyte, now => now.settled().size == long_count + 18)
}

// State 3 finishes at once. Then a step with these parents is repeated, and the survivor `winner`
// goes on alone to a worse finish.
fn outlast_first_result(wanted: Int, parents: [u32], winner: u32) -> Beam {
  var search = Beam.new(2, results_wanted: wanted)
  search.advance([0.0, 0.0, 0.0], [1, 2, 3], [0, 0, 0], finishing: [2])
  for _ in 0..long_count { search.advance([0.0, 0.0], [1, 2], parents) }
  search.advance([0.0], [1], [winner])
  search.advance([-1.0], [4], [0], finishing: [0])
  search
}

fn check_lone_result(name: Str, search: Beam) {
  check(name, search, 10 * megabyte, now => {
    now.results().size == 1
      and now.result_path(0) == some(copy now.settled())
      and states_of(now.settled()) == [3]
  })
}

fn check_lowering(name: Str) {
  var search = outlast_first_result(2, [0, 1], 0)
  check(name, search, 850 * megabyte, now => {
    now.result_path(1)?.size == long_count + 3 and now.settled().is_empty()
  })

  search.set_results_wanted(1)
  check_lone_result(name, search)
}

fn check_empty_places(name: Str, width: Int) {
  var search = Beam.new(width)
  search.advance(
    List.filled_by(long_count, at => F32(-at)),
    List.filled_by(long_count, at => u64(at)),
    List.filled(long_count, u32(0)),
  )

  for _ in 0..1000 { search.advance([0.0], [0], [0]) }
  check(name, search, 10 * megabyte, now => now.settled().size == 1001)
}

// Stet's runtime keeps up to about 60 MB of freed blocks for the program to reuse, which no package
// can prevent. It returns them to the system when it's asked for a far larger block.
fn release_freed_blocks() {
  var block = List<u8>()
  block.reserve(200 * megabyte)

  // The compiler would leave out a block that had no use.
  block.extend(io.read("/proc/self/status"))
  if not block.contains("VmRSS:") { panic("there's no VmRSS") }
}

// An ended search may hold what PERFORMANCE.md gives for the results that it still has, however
// many it had before, and however long or wide it was.
fn check_ended_search(seed: Int) {
  var rng = random.new(seed)
  shape = Lanes.draw(edit rng, 2_000_000)
  var search = shape.run(edit rng), count = shape.result_count
  lanes.end(edit search, edit rng)
  while count > 0 {
    search.set_results_wanted(count)
    settled = search.settled().size
    unsettled = shape.steps_behind(search.results()) - settled
    limit = 24 * settled + 3 * 28 * unsettled + 200 * count + 10 * megabyte
    release_freed_blocks()
    check("{count} results of {shape}", search, limit, now => now.results().size == count)
    count = count * 3 / 4
  }
}

// The beam grows by steps of one shape, until two of them have had millions of candidates.
fn take_large_steps(edit search: Beam, edit rng: random.Rng, shape: Shape, kind: Finishing) {
  most = 3_000_000
  var large_count = 0, wanted = 32
  while large_count < 2 {
    parent_count = search.survivors().size
    count = parent_count * max(min(wanted, most) / parent_count, 1)
    step = sample(edit rng, shape, count, parent_count)
    search.advance(step.scores, step.states, step.parents, kind.positions(edit rng, count))
    if wanted >= most { large_count += 1 }
    wanted *= 8
  }
}

// What large steps took is all given back within 32 small ones, whatever their shape.
fn check_narrowed_search(seed: Int) {
  var rng = random.new(seed)
  shape = Shape {
    scores: Scores.all[seed % Scores.all.size],
    states: States.all[rng.below(States.all.size)],
    parents: Parents.all[rng.below(Parents.all.size)],
  }

  cap: Int? = if rng.chance(0.5) { none } else { rng.between(6, 10) }
  kind: Finishing = if rng.chance(0.75) { :nobody } else { :few }
  var search = Beam.new(if seed % 2 == 0 { Int.max_value() } else { 1_000_000 }, cap: cap)
  take_large_steps(edit search, edit rng, shape, kind)
  for _ in 0..32 { search.advance([0.0], [0], [0]) }
  release_freed_blocks()
  check("{shape}, cap {cap else 0}, {kind} finishing", search, 5 * megabyte, now => {
    now.survivors().size == 1
  })
}

// The drawn searches are too small for the shortcut for families to take much.
fn check_large_families(name: Str) {
  var search = Beam.new(Int.max_value(), cap: 8)
  for _ in 0..7 {
    take_tied_step(edit search, grouped_parents(32 * search.survivors().size, 32))
  }

  for _ in 0..32 { search.advance([0.0], [0], [0]) }
  release_freed_blocks()
  check(name, search, 5 * megabyte, now => now.settled().size == 39)
}

// The step is packed, so no scan needs room, and the cap leaves few survivors.
fn check_packed_step(name: Str) {
  var search = Beam.new(Int.max_value(), cap: 16)
  take_tied_step(edit search, List.filled(long_count, u32(0)))
  for _ in 0..2 { search.advance([0.0], [0], [0]) }
  release_freed_blocks()
  check(name, search, 5 * megabyte, now => now.settled().size == 3)
}

// An early result keeps a million steps unsettled, and then one step is wide.
fn check_peak_in_dispute(name: Str, children: Int) {
  steps = 1_000_000
  var search = Beam.new(Int.max_value())
  search.advance([0.0, 0.0], [0, 1], [0, 0], finishing: [1])
  for _ in 0..steps { search.advance([0.0], [0], [0]) }
  take_tied_step(edit search, List.filled(children, u32(0)))
  for _ in 0..32 { search.advance([0.0], [0], [0]) }
  release_freed_blocks()
  check(
    "{name}, {children} wide",
    search,
    3 * 28 * steps + 5 * megabyte,
    now => now.settled().is_empty(),
  )
}

table Case        | runs: Int {
  settled_dispute | 1
  first_wins      | 1
  second_wins     | 1
  no_dispute      | 1
  lowered         | 1
  largest_width   | 1
  unused_width    | 1
  ended           | 30
  narrowed        | 28
  large_families  | 1
  peak_in_dispute | 4
  packed_step     | 1
}

fn main() {
  [name, number] = Env.args().map(argument => argument.utf8_lossy()) else {
    for case in Case.all {
      for run in 0..case.runs { Console.print("{case.name} {run}") }
    }

    return
  }

  seed = number.to_int() else panic("the seed isn't a number")
  match Case.from_name(name) else panic("no search has that name") {
    :settled_dispute => check_settled_dispute(name)
    :first_wins => check_lone_result(name, outlast_first_result(1, [0, 1], 0))
    :second_wins => check_lone_result(name, outlast_first_result(1, [0, 1], 1))
    :no_dispute => check_lone_result(name, outlast_first_result(1, [0, 0], 0))
    :lowered => check_lowering(name)
    :largest_width => check_empty_places(name, Int.max_value())
    :unused_width => check_empty_places(name, long_count)
    :ended => check_ended_search(seed)
    :narrowed => check_narrowed_search(seed)
    :large_families => check_large_families(name)
    :peak_in_dispute => check_peak_in_dispute(name, 500_000 << seed)
    :packed_step => check_packed_step(name)
  }
}

import random
import ../tests/steps { Step, states_of }

const origin = Survivor { score: 0.0, state: 0, parent: 0, arrival: 0 }

// State 21 is candidate 1 of the second step.
fn state_at(depth: Int, arrival: Int) -> Int { 10 * depth + arrival }

// Gives each of these parents a child. The last `result_count` become results, which it returns,
// and the rest survive.
fn Trail.advance(
  edit self,
  parents: [Int],
  result_count: Int = 0,
  displaced: [Finish] = [],
) -> List<Finish> {
  var step = Step {}
  for at, parent in parents { step.add(0, state_at(@depth + 1, at), parent) }
  candidates = Candidates {
    scores: step.scores,
    states: step.states,
    parents: step.parents,
    parent_count: u32(@survivor_count),
  }

  positions = List.filled_by(parents.size, at => u32(at))
  count = parents.size - result_count
  finishes = positions[count..].map(at => @finish_at(candidates, at))
  @extend(candidates, positions[..count], finishes, displaced)
  finishes
}

fn Trail.node_count(self) -> Int { @start_of(@depth + 1) }

// A trail beside a whole copy of each path.
type Checked {
  trail: Trail = Trail.new(origin),
  paths: List<List<Survivor>> = [[]],
  results: List<(Finish, List<Survivor>)> = [],
}

fn Checked.advance(edit self, parents: [Int], result_count: Int = 0, displaced: [Finish] = []) {
  finishes = @trail.advance(parents, result_count, displaced)
  extended = List.filled_by(parents.size, at => {
    path = @paths[parents[at]]
    state = u64(state_at(path.size + 1, at))
    path + [Survivor { score: 0.0, state, parent: u32(parents[at]), arrival: u32(at) }]
  })

  count = parents.size - result_count
  @results.retain(((one, _)) => not displaced.any(loser => loser.is_same_as(one)))
  for k, new in finishes { @results.push((new, extended[count + k])) }
  @paths = copy extended[..count]
}

// Drops some of the results, or none, but never all.
fn Checked.drop_some(edit self, edit rng: random.Rng) {
  rng.shuffle(edit @results)
  dropped = @results.split_off(rng.between(1, @results.size))
  @trail.drop_results(dropped.map(((one, _)) => one), best: @results[0].0)
}

fn Checked.check(self) {
  settled = @trail.settled()
  expect @trail.survivors() == @paths.map(path => path[path.size - 1])[..]
  for rank, path in @paths {
    expect @trail.path(rank) == path and @trail.unsettled(rank)[..] == path[settled.size..]
  }

  for (one, path) in @results {
    expect @trail.result_path(one) == path
      and @trail.result_unsettled(one)[..] == path[settled.size..]
  }

  all = @paths + @results.map(((_, path)) => path)
  var agreed = all[0][..], disputed = Set<(Int, u64)>(), swept = copy @trail
  for path in all { agreed = agreed.common_prefix(path) }
  expect settled == agreed

  // The last row stays, even if it's settled.
  for path in all {
    for depth in min(agreed.size, @trail.depth - 1)..path.size {
      disputed.add((depth, path[depth].state))
    }
  }

  swept.sweep(@trail.depth)
  expect swept.node_count() == disputed.size and swept.endings.list.size == @results.size

  // After the end, no row is kept without a node.
  if @paths.is_empty() and @trail.loose.count == 0 {
    expect @trail.bounds.size <= disputed.size + 2
  }

  // After the end, it knows what that sweep would free. A lone result's last node may be either.
  if @paths.is_empty() and @results.size > 1 {
    dropped = @trail.endings.list.size - @results.size
    expect @trail.loose.count == @trail.node_count() - disputed.size + nodes_per_ending * dropped
  }
}

test "a step is settled when the last survivor that disputes it drops out" {
  var trail = Trail.new(origin)
  _ = trail.advance([0, 0])
  _ = trail.advance([1, 0])
  _ = trail.advance([0, 0, 1])
  expect trail.settled().is_empty() and states_of(trail.unsettled(1)) == [11, 20, 31]

  _ = trail.advance([1, 0])
  expect states_of(trail.settled()) == [11, 20] and states_of(trail.unsettled(0)) == [31, 40]

  _ = trail.advance([1])
  expect states_of(trail.settled()) == [11, 20, 30, 41, 50] and trail.unsettled(0).is_empty()
}

// Each beam is its first survivor's choice of parent, and then the choices of the others.
test "it agrees with a whole copy of each path, and a full sweep keeps no other node" (
  beams: List<(u8, List<u8>)>,
) {
  var checked = Checked {}
  for (first, others) in beams {
    choices: List<u8> = [first] + others.first_items(4)
    parents = choices.map(choice => Int(choice) % checked.paths.size)
    checked.advance(parents)
    checked.check()
  }
}

// A survivor's parent is one of its neighbors, so the paths stay apart through many sweeps.
test "it agrees with a whole copy of each path in long disputes" {
  (width, steps) = each((3, 150), (12, 150), (70, 40))
  var rng = random.new(8), checked = Checked {}
  for _ in 0..steps {
    parents = List.filled_by(width + rng.below(2), rank => {
      (rank + rng.below(3) - 1).clamp(0, checked.paths.size - 1)
    })

    checked.advance(parents)
    checked.check()
  }
}

test "a long search reuses its nodes" {
  var trail = Trail.new(origin)
  for _ in 0..10_000 { _ = trail.advance([0, 0, 0]) }
  expect trail.settled().size == 9_999 and trail.nodes.size <= 3 * (steps_per_sweep(3) + 1)
}

test "a dispute of 100,000 steps is settled by one" {
  var trail = Trail.new(origin)
  _ = trail.advance([0, 0])
  for _ in 1..100_000 { _ = trail.advance([0, 1]) }
  expect trail.settled().is_empty()

  _ = trail.advance([1])
  second_line = List.filled_by(100_000, done => u64(state_at(done + 1, 1)))
  expect states_of(trail.settled()) == second_line + [u64(state_at(100_001, 0))]
}

test "a long dispute keeps few more nodes than are on its paths" {
  var trail = Trail.new(origin)
  _ = trail.advance([0, 0])
  for _ in 0..3000 { _ = trail.advance([0, 1, 0, 1, 0]) }
  expect trail.settled().is_empty() and trail.nodes.size <= 2 * 3000 + 100
}

expect [1, 2048, 2049, 8192, 1 << 30].map(width => steps_per_sweep(width)) == [16, 16, 8, 4, 2]

type Few = Int where 1 <= it <= 5

test "it keeps the paths of results until they're displaced or dropped, and to the end" (
  seed: u32,
  width: Few,
  wanted: Few,
  rarity: Few,
  is_dropping: Bool,
) {
  set_time_limit(120s)
  var rng = random.new(seed), checked = Checked {}
  for left in reverse 0..rng.between(1, 70) {
    count = if left == 0 { 0 } else { rng.between(1, width) }
    is_due = rng.below(rarity * rarity) == 0 or (left == 0 and checked.results.is_empty())
    added = if is_due { rng.between(1, wanted) } else { 0 }
    parents = List.filled_by(count + added, at => (at + rng.below(2)) % checked.paths.size)

    var held = checked.results.map(((one, _)) => one)
    rng.shuffle(edit held)
    checked.advance(parents, added, held.first_items(max(held.size + added - wanted, 0)))
    checked.check()
    while is_dropping and checked.results.size > 1 and (left == 0 or rng.below(4) == 0) {
      checked.drop_some(edit rng)
      checked.check()
    }
  }
}

test "after the end, dropping results one by one leaves at most twice the nodes that are needed" {
  var checked = Checked {}
  checked.advance(List.filled(12, 0))

  // A line finishes at each step, and the others go on.
  for count in reverse 0..12 {
    checked.advance(List.filled_by(count + 1, rank => rank), result_count: 1)
  }

  if each(false, true) { checked.results.reverse() }
  while checked.results.size > 1 {
    (last, _) = checked.results.remove(checked.results.size - 1)
    checked.trail.drop_results([last], best: checked.results[0].0)
    checked.check()
    expect checked.trail.node_count() <= 2 * checked.results.sum(((_, path)) => path.size)
  }
}

import random
import ../tests/steps { states_of }

fn step(parent: Int, state: Int) -> Survivor {
  Survivor { score: 0.0, state: u64(state), parent: u32(parent), arrival: u32(state) }
}

fn Trail.add(edit self, next: [Survivor]) {
  (scores, states, parents) =
    (next.map(one => one.score), states_of(next), next.map(one => one.parent))
  candidates = Candidates { scores, states, parents, parent_count: u32(@survivor_count) }
  @extend(candidates, List.filled_by(next.size, at => u32(at)), [], [])
}

fn Trail.node_count(self) -> Int { @start_of(@depth + 1) }

test "a step is settled when the last survivor that disputes it drops out" {
  var trail = Trail.new(step(0, 0))
  trail.add([step(0, 1), step(0, 2)])
  trail.add([step(1, 3), step(0, 4)])
  trail.add([step(0, 5), step(0, 6), step(1, 7)])
  expect trail.settled().is_empty() and states_of(trail.unsettled(1)) == [2, 3, 6]

  trail.add([step(1, 8), step(0, 9)])
  expect states_of(trail.settled()) == [2, 3] and states_of(trail.unsettled(0)) == [6, 8]

  trail.add([step(1, 10)])
  expect states_of(trail.settled()) == [2, 3, 5, 9, 10] and trail.unsettled(0).is_empty()
}

// Takes a step in the trail and in a whole copy of each path, and compares the two.
fn Trail.check_step(edit self, edit paths: List<List<Survivor>>, parents: [Int]) {
  next = List.filled_by(parents.size, rank => step(parents[rank], rank))
  paths = next.map(survivor => paths[survivor.parent] + [survivor])
  @add(next)

  var agreed = paths[0][..]
  for rank, path in paths {
    expect @path(rank) == path and @unsettled(rank)[..] == path[@settled().size..]
    agreed = agreed.common_prefix(path)
  }

  expect @settled() == agreed and @survivors() == next[..]

  var disputed = Set<(Int, u64)>(), swept = copy self
  for path in paths {
    for depth in agreed.size..path.size { disputed.add((depth, path[depth].state)) }
  }

  // The beam stays, even if it's settled.
  swept.sweep(@depth)
  expect swept.node_count() == max(disputed.size, 1)
}

// Each beam is its first survivor's choice of parent, and then the choices of the others.
test "it agrees with a whole copy of each path, and a full sweep keeps no other node" (
  beams: List<(u8, List<u8>)>,
) {
  var trail = Trail.new(step(0, 0)), paths: List<List<Survivor>> = [[]]
  for (first, others) in beams {
    choices: List<u8> = [first] + others.first_items(4)
    parents = choices.map(choice => Int(choice) % paths.size)
    trail.check_step(edit paths, parents)
  }
}

// A survivor's parent is one of its neighbors, so the paths stay apart through many sweeps.
test "it agrees with a whole copy of each path in long disputes" {
  (width, steps) = each((3, 150), (12, 150), (70, 40))
  var rng = random.new(8), trail = Trail.new(step(0, 0)), paths: List<List<Survivor>> = [[]]
  for _ in 0..steps {
    parents = List.filled_by(width + rng.below(2), rank => {
      (rank + rng.below(3) - 1).clamp(0, paths.size - 1)
    })

    trail.check_step(edit paths, parents)
  }
}

test "a long search reuses its nodes" {
  var trail = Trail.new(step(0, 0))
  for _ in 0..10_000 { trail.add([step(0, 1), step(0, 2), step(0, 3)]) }
  expect trail.settled().size == 9_999 and trail.nodes.size <= 3 * (steps_per_sweep(3) + 1)
}

test "a dispute of 100,000 steps is settled by one" {
  var trail = Trail.new(step(0, 0))
  trail.add([step(0, 1), step(0, 2)])
  for _ in 1..100_000 { trail.add([step(0, 1), step(1, 2)]) }
  expect trail.settled().is_empty()

  trail.add([step(1, 2)])
  expect states_of(trail.settled()) == List.filled(100_001, u64(2))
}

test "a long dispute keeps few more nodes than are on its paths" {
  var trail = Trail.new(step(0, 0))
  trail.add([step(0, 0), step(0, 1)])
  for _ in 0..3000 {
    trail.add([step(0, 0), step(1, 1), step(0, 2), step(1, 3), step(0, 4)])
  }

  expect trail.settled().is_empty() and trail.nodes.size <= 2 * 3000 + 100
}

expect [1, 2048, 2049, 8192, 1 << 30].map(width => steps_per_sweep(width)) == [16, 16, 8, 4, 2]

// A trail beside a whole copy of each path. A node's state is its arrival.
type Checked {
  trail: Trail = Trail.new(step(0, 0)),
  paths: List<List<Survivor>> = [[]],
  results: List<(Finish, List<Survivor>)> = [],
}

// The first `count` of the children survive, and the rest become results.
fn Checked.advance(edit self, parents: [Int], count: Int, displaced: [Finish]) {
  next = List.filled_by(parents.size, at => step(parents[at], at))
  (scores, states, links) =
    (next.map(one => one.score), states_of(next), next.map(one => one.parent))
  candidates = Candidates { scores, states, parents: links, parent_count: u32(@paths.size) }
  positions = List.filled_by(next.size, at => u32(at))
  finishes = positions[count..].map(at => @trail.finish_at(candidates, at))
  @trail.extend(candidates, positions[..count], finishes, displaced)

  @results.retain(((one, _)) => not displaced.any(loser => loser.is_same_as(one)))
  for new in finishes { @results.push((new, @paths[new.step.parent] + [new.step])) }
  @paths = next[..count].map(one => @paths[one.parent] + [one])
}

// Drops some of the results, or none, but never all.
fn Checked.drop_some(edit self, edit rng: random.Rng) {
  rng.shuffle(edit @results)
  dropped = @results.split_off(rng.between(1, @results.size))
  @trail.drop_results(dropped.map(((one, _)) => one), best: @results[0].0)
}

fn Checked.check(self) {
  settled = @trail.settled()
  for rank, path in @paths { expect @trail.path(rank) == path }
  for (one, path) in @results {
    expect @trail.result_path(one) == path
      and @trail.result_unsettled(one)[..] == path[settled.size..]
  }

  all = @paths + @results.map(((_, path)) => path)
  var agreed = all[0][..], disputed = Set<(Int, u64)>(), swept = copy @trail
  for path in all { agreed = agreed.common_prefix(path) }
  expect settled == agreed

  // The last row stays, even if it's settled.
  for path in all {
    for depth in min(agreed.size, @trail.depth - 1)..path.size {
      disputed.add((depth, path[depth].state))
    }
  }

  swept.sweep(@trail.depth)
  expect swept.node_count() == disputed.size and swept.endings.list.size == @results.size

  // After the end, no row is kept without a node.
  if @paths.is_empty() and @trail.loose.count == 0 {
    expect @trail.bounds.size <= disputed.size + 2
  }

  // After the end, it knows what that sweep would free. A lone result's last node may be either.
  if @paths.is_empty() and @results.size > 1 {
    dropped = @trail.endings.list.size - @results.size
    expect @trail.loose.count == @trail.node_count() - disputed.size + nodes_per_ending * dropped
  }
}

type Few = Int where 1 <= it <= 5

test "it keeps the paths of results until they're displaced or dropped, and to the end" (
  seed: u32,
  width: Few,
  wanted: Few,
  rarity: Few,
  is_dropping: Bool,
) {
  set_time_limit(120s)
  var rng = random.new(seed), checked = Checked {}
  for left in reverse 0..rng.between(1, 70) {
    count = if left == 0 { 0 } else { rng.between(1, width) }
    is_due = rng.below(rarity * rarity) == 0 or (left == 0 and checked.results.is_empty())
    added = if is_due { rng.between(1, wanted) } else { 0 }
    parents = List.filled_by(count + added, at => (at + rng.below(2)) % checked.paths.size)

    var held = checked.results.map(((one, _)) => one)
    rng.shuffle(edit held)
    checked.advance(parents, count, held.first_items(max(held.size + added - wanted, 0)))
    checked.check()
    while is_dropping and checked.results.size > 1 and (left == 0 or rng.below(4) == 0) {
      checked.drop_some(edit rng)
      checked.check()
    }
  }
}

test "after the end, dropping results one by one leaves at most twice the nodes that are needed" {
  var checked = Checked {}
  checked.advance(List.filled(12, 0), 12, [])

  // A line finishes at each step, and the others go on.
  for count in reverse 0..12 {
    checked.advance(List.filled_by(count + 1, rank => rank), count, [])
  }

  if each(false, true) { checked.results.reverse() }
  while checked.results.size > 1 {
    (last, _) = checked.results.remove(checked.results.size - 1)
    checked.trail.drop_results([last], best: checked.results[0].0)
    checked.check()
    expect checked.trail.node_count() <= 2 * checked.results.sum(((_, path)) => path.size)
  }
}

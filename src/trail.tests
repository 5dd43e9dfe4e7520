fn step(parent: Int, state: Int) -> Survivor {
  Survivor { score: 0.0, state: u64(state), parent: u32(parent), arrival: 0 }
}

fn states_of(steps: [Survivor]) -> List<u64> { steps.map(each_step => each_step.state) }

test "a step is settled when the last survivor that disputes it drops out" {
  var trail = Trail.new(step(0, 0))
  trail.extend([step(0, 1), step(0, 2)])
  trail.extend([step(1, 3), step(0, 4)])
  trail.extend([step(0, 5), step(0, 6), step(1, 7)])
  expect trail.settled.is_empty() and states_of(trail.unsettled(1)) == [2, 3, 6]

  trail.extend([step(1, 8), step(0, 9)])
  expect states_of(trail.settled) == [2, 3] and states_of(trail.unsettled(0)) == [6, 8]

  trail.extend([step(1, 10)])
  expect states_of(trail.settled) == [2, 3, 5, 9, 10] and trail.unsettled(0).is_empty()
}

// Each beam is its first survivor's choice of parent, and then the choices of the others.
test "it agrees with a whole copy of each path, and keeps no other node" (
  beams: List<(u8, List<u8>)>,
) {
  var trail = Trail.new(step(0, 0)), paths: List<List<Survivor>> = [[]]
  for (first, others) in beams {
    choices: List<u8> = [first] + others.first_items(4)
    next = List.filled_by(choices.size, rank => step(Int(choices[rank]) % paths.size, rank))
    paths = next.map(survivor => paths[survivor.parent] + [survivor])
    trail.extend(next)

    var agreed = paths[0][..]
    for rank, path in paths {
      expect trail.settled + trail.unsettled(rank) == path
      agreed = agreed.common_prefix(path)
    }

    expect trail.settled[..] == agreed

    var disputed = Set<(Int, u64)>()
    for path in paths {
      for depth in agreed.size..path.size { disputed.add((depth, path[depth].state)) }
    }

    expect trail.nodes.size - trail.free.size == 1 + disputed.size
  }
}

test "a long search reuses its nodes" {
  var trail = Trail.new(step(0, 0))
  for _ in 0..10_000 { trail.extend([step(0, 1), step(0, 2), step(0, 3)]) }
  expect trail.settled.size == 9_999 and trail.nodes.size <= 7
}

test "a dispute of 100,000 steps is settled by one" {
  var trail = Trail.new(step(0, 0))
  trail.extend([step(0, 1), step(0, 2)])
  for _ in 1..100_000 { trail.extend([step(0, 1), step(1, 2)]) }
  expect trail.settled.is_empty()

  trail.extend([step(1, 2)])
  expect states_of(trail.settled) == List.filled(100_001, u64(2))
}

import random
import ../tests/plain
import ../tests/samples { Finishing, Parents, Scores, Shape, States, sample }
import ../tests/steps { Step }

fn Pruner.arrivals(
  edit self,
  step: Step,
  parent_count: Int,
  width: Int,
  cap: Int?,
  finishing: [u32] = [],
) -> List<Int> {
  Step { scores, states, parents } = step
  candidates = Candidates { scores, states, parents, parent_count: u32(parent_count) }
  @select(candidates, finishing, width, cap else width)
  @ranked.map(arrival => Int(arrival))
}

fn Pruner.check(edit self, step: Step, parent_count: Int, width: Int, cap: Int?) {
  expected = plain.survivors(step.scores, step.states, step.parents, width, cap)
  expect @arrivals(step, parent_count, width, cap) == expected
}

type Count = Int where 1 <= it <= 1500
type Limit = Int where 1 <= it <= 200

test "it agrees with the plain version" (seed: u32, shape: Shape, count: Count, width: Limit) {
  var rng = random.new(seed), pruner = Pruner.new(4)
  pruner.check(sample(edit rng, shape, count, 7), 7, width, none)
}

test "it agrees with the plain version under a cap" (seed: u32, shape: Shape) {
  var rng = random.new(seed), pruner = Pruner.new(4)
  (parent_count, width) = (rng.between(1, 30), rng.between(2, 60))
  step = sample(edit rng, shape, rng.between(1, 1500), parent_count)
  for cap in [1, 2, rng.between(1, width)] { pruner.check(step, parent_count, width, cap) }
}

test "one pruner agrees with the plain version on steps of each shape and of changing sizes" {
  shape = Shape { scores: each(Scores.all), states: each(States.all), parents: each(Parents.all) }
  limits = [(1000, 1), (1, 5), (2000, 100), (65, 64), (700, 9), (300, Int.max_value())]
  var rng = random.new(4), pruner = Pruner.new(4)
  for (count, width) in limits {
    step = sample(edit rng, shape, count, 7)
    pruner.check(step, 7, width, none)
    pruner.check(step, 7, width, 2)
  }
}

// Parent 0 comes last, and takes the states of all but the two worst candidates. It can keep only
// one. The larger sizes take more scans, and the last makes the cutoff rise in each.
test "candidates below the cutoff come back when a full parent takes the leaders' states" {
  (size, parent_count) = (each(5, 12, 200, 500, 30_000), each(5, 50))
  var step = Step {}, pruner = Pruner.new(4)
  for state in 0..size { step.add(-state, state, 1 + state % parent_count) }
  for state in 0..size - 2 { step.add(9999 - state, state, 0) }
  expect pruner.arrivals(step, 1 + parent_count, 4, 1) == [size, size - 2, size - 1]
}

test "a candidate that's far over its parent's cap still takes its state from a leader" {
  var step = Step {}, pruner = Pruner.new(4)
  for state in 0..640 { step.add(1000 - state, state, 0) }
  step.add(1000 - 600, 600, 1)  // This ties with the other candidate for its state, but is later.
  step.add(1, 9999, 1)
  expect pruner.arrivals(step, 2, 4, 1) == [0, 641]

  step.parents[641] = 0
  expect pruner.arrivals(step, 2, 4, 1) == [0]
}

test "the first invalid candidate is reported, even among those far below the cutoff" {
  cap: Int? = each(none, 1)
  shape = Shape { scores: :falling, states: :distinct, parents: :grouped }
  var rng = random.new(5), pruner = Pruner.new(4), step = sample(edit rng, shape, 1000, 7)
  step.scores[999] = F32.nan()
  expect pruner.arrivals(step, 7, 3, cap) fails :score_is_nan(999)
  step.parents[700] = 7
  expect pruner.arrivals(step, 7, 3, cap) fails :unknown_parent(700)
  step.scores[500] = F32.nan()
  expect pruner.arrivals(step, 7, 3, cap) fails :score_is_nan(500)
}

// The families' states count up from few or many places, or are scrambled, so that each outcome of
// that shortcut comes up.
test "it agrees with the plain version on long families under a cap" (seed: u32, scores: Scores) {
  var rng = random.new(seed), pruner = Pruner.new(4)
  (parent_count, size, places) = (rng.between(1, 9), rng.between(32, 80), 1 << rng.below(14))
  shape = Shape { scores, states: :same_for_each_parent, parents: :grouped }
  var step = sample(edit rng, shape, parent_count * size, parent_count)
  turn = 40 * rng.below(2)
  for family in 0..parent_count {
    first = u64(rng.below(places))
    for edit state in step.states.chunk(family, size) { state = (state + first).rotate_left(turn) }
  }

  pruner.check(step, parent_count, rng.between(2, 30), rng.between(1, 8))
}

fn check_wide_beams(seed: u32) {
  var rng = random.new(seed), pruner = Pruner.new(300)
  for _ in 0..3 {
    shape = Shape {
      scores: Scores.all[rng.below(Scores.all.size)],
      states: States.all[rng.below(States.all.size)],
      parents: Parents.all[rng.below(Parents.all.size)],
    }

    step = sample(edit rng, shape, rng.between(1024, 1400), 150)
    pruner.check(step, 150, rng.between(50, 400), if rng.below(2) == 0 { none } else { 2 })
  }
}

test "one pruner agrees with the plain version on wide beams, which may be packed" (seed: u32) {
  check_wide_beams(seed)
}

test "a packed step's spills may fill their list" { check_wide_beams(3_953_287_910) }

// The second parent's children are all worse than the first's. In the last case there's a third
// parent with none, which never reaches its cap.
test "a step that can't fill the beam merges few of its candidates" {
  (parent_count, with_children) = each((1, 1), (2, 2), (3, 2))
  shape = Shape { scores: :by_parent, states: :distinct, parents: each(Parents.all) }
  var rng = random.new(19), pruner = Pruner.new(64)
  pruner.check(sample(edit rng, shape, 20_000, with_children), parent_count, 64, 16)
  expect pruner.pool.size < 8000
}

// Parent 0 is far ahead, and takes the states of the first few of parent 1's children.
test "a parent's spares stand in for children that lose their states, until they run out" {
  (stolen, width) = (each(0..20), each(3, 4, 5))
  var step = Step {}, pruner = Pruner.new(width)
  for child in 0..300 { step.add(9999 - child, child, 0) }
  for child in 0..100 {
    step.add(-child, if child < stolen { child } else { 1000 + child }, 1)
  }

  step.add(each(-17, -999), 5000, 2)
  pruner.check(step, 3, width, 2)
}

test "a candidate after the last whole family isn't missed" {
  var step = Step {}, pruner = Pruner.new(4)
  for at in 0..64 { step.add(-at, at, at / 32) }
  step.add(9, 64, 1)
  expect pruner.arrivals(step, 2, 4, 2) == [64, 0, 1, 32]
}

// No floor can tell these apart, so the pool fills and the cutoff rises, as far as it can.
test "steps whose scores are nearly all infinite agree with the plain version" {
  (most, last) = each((-F32.infinity(), F32(0)), (F32.infinity(), F32.infinity()))
  var step = Step {}, pruner = Pruner.new(4)
  for at in 0..3000 { step.add(0, at % 2500, at / 750) }
  step.scores.fill(most)
  step.scores[2999] = last
  pruner.check(step, 4, 4, each(none, 1, 2))
}

test "it agrees with the plain version when some finish" (
  seed: u32,
  shape: Shape,
  kind: Finishing,
) {
  var rng = random.new(seed), pruner = Pruner.new(4)
  (parent_count, width) = (rng.between(1, 8), rng.between(1, 60))
  step = sample(edit rng, shape, rng.between(1, 400), parent_count)
  finishing = kind.positions(edit rng, step.scores.size)
  caps: List<Int?> = [none, 1, 3]
  for cap in caps {
    expect pruner.arrivals(step, parent_count, width, cap, finishing)
      == plain.survivors(step.scores, step.states, step.parents, width, cap, finishing)
  }
}

test "the first invalid candidate is named by its place in the whole step, even if it finishes" {
  cap: Int? = each(none, 1)
  shape = Shape { scores: :falling, states: each(States.all), parents: :grouped }
  var rng = random.new(5), pruner = Pruner.new(4), step = sample(edit rng, shape, 202, 2)
  finishing: List<u32> = [50, 150]
  step.scores[190] = F32.nan()
  expect pruner.arrivals(step, 2, 3, cap, finishing) fails :score_is_nan(190)
  step.parents[150] = 2
  expect pruner.arrivals(step, 2, 3, cap, finishing) fails :unknown_parent(150)
  step.parents[70] = 2
  expect pruner.arrivals(step, 2, 3, cap, finishing) fails :unknown_parent(70)
  step.scores[50] = F32.nan()
  expect pruner.arrivals(step, 2, 3, cap, finishing) fails :score_is_nan(50)
}

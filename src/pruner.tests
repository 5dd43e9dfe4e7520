import random
import ./keys { arrival_of }
import ../tests/plain
import ../tests/samples { Parents, Sample, Scores, Shape, States, sample }

fn Pruner.arrivals(edit self, step: Sample, parent_count: Int, width: Int) -> List<Int> {
  Sample { scores, states, parents } = step
  candidates = Candidates { scores, states, parents, parent_count: u32(parent_count) }
  @select(candidates, width)
  @chosen().map(key => Int(arrival_of(key)))
}

fn Pruner.check(edit self, step: Sample, parent_count: Int, width: Int) {
  expect @arrivals(step, parent_count, width) == plain.survivors(step.scores, step.states, width)
}

type Count = Int where 1 <= it <= 1500
type Limit = Int where 1 <= it <= 200

test "it agrees with the plain version" (seed: u32, shape: Shape, count: Count, width: Limit) {
  var rng = random.new(seed), pruner = Pruner.new()
  pruner.check(sample(edit rng, shape, count, 7), 7, width)
}

test "one pruner agrees with the plain version on steps of each shape and of changing sizes" {
  shape = Shape { scores: each(Scores.all), states: each(States.all), parents: :grouped }
  var rng = random.new(4), pruner = Pruner.new()
  for (count, width) in [
    (1000, 1),
    (1, 5),
    (2000, 100),
    (65, 64),
    (700, 9),
    (300, Int.max_value()),
  ] {
    pruner.check(sample(edit rng, shape, count, 7), 7, width)
  }
}

test "the first invalid candidate is reported, even among those far below the cutoff" {
  var rng = random.new(5), pruner = Pruner.new()
  var step =
    sample(edit rng, Shape { scores: :falling, states: :distinct, parents: :grouped }, 1000, 7)
  step.scores[999] = F32.nan()
  expect pruner.arrivals(step, 7, 3) fails :score_is_nan(999)
  step.parents[700] = 7
  expect pruner.arrivals(step, 7, 3) fails :unknown_parent(700)
  step.scores[500] = F32.nan()
  expect pruner.arrivals(step, 7, 3) fails :score_is_nan(500)
}

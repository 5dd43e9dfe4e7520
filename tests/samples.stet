// Makes steps of many shapes, for the tests that compare the package with the plain version.

import random
import ./steps { Step }

pub type Scores = scattered | few_values | rising | falling | all_equal | extreme | by_parent
pub type States = distinct | mostly_distinct | crowded | same_for_each_parent
pub type Parents = grouped | interleaved | shuffled

pub data Shape { scores: Scores, states: States, parents: Parents }

const extremes: List<F32> = [
  -F32.infinity(),
  F32.min_value(),
  -0.0,
  0.0,
  F32.from_bits(1),
  F32.infinity(),
]

pub fn sample(edit rng: random.Rng, shape: Shape, count: Int, parent_count: Int) -> Step {
  children = count.ceil_div(parent_count)
  var made = Step {}
  for i in 0..count {
    (parent, child) = match shape.parents {
      :grouped => (i / children, i % children)
      :interleaved => (i % parent_count, i / parent_count)
      :shuffled => (rng.below(parent_count), rng.below(children))
    }

    score = match shape.scores {
      :scattered => F32(rng.normal())
      :few_values => F32(rng.below(5) - 2)
      :rising => F32(i)
      :falling => F32(-i)
      :all_equal => F32(-1)
      :extreme => extremes[rng.below(extremes.size)]
      :by_parent => F32(rng.float() - F64(parent))
    }

    state = match shape.states {
      :distinct => i
      :mostly_distinct => rng.below(2 * count)
      :crowded => rng.below(1 + count / 8)
      :same_for_each_parent => child
    }

    made.scores.push(score)
    made.states.push(u64(state))
    made.parents.push(u32(parent))
  }

  made
}

// How many of a step's candidates finish.
pub type Finishing = nobody | one | few | half | all_but_one

// Returns their positions, in increasing order.
pub fn Finishing.positions(self, edit rng: random.Rng, count: Int) -> List<u32> {
  odd_one = rng.below(count)
  var positions = List<u32>()
  for at in 0..count {
    finishes = match self {
      :nobody => false
      :one => at == odd_one
      :few => rng.below(12) == 0
      :half => rng.below(2) == 0
      :all_but_one => at != odd_one
    }

    if finishes { positions.push(u32(at)) }
  }

  positions
}

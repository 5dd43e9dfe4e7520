// Searches of any length and width, with results anywhere along them, for the scripts that measure
// time and memory.

import random
import ../beam { Beam, Survivor }
import ./steps { Step }

// Which results are the best.
pub type Order = earliest | latest | mixed

// The search has one survivor for `trunk` steps, and then for `length` steps it has `width`, which
// each keep to a lane of their own.
pub data Lanes {
  trunk: Int,
  width: Int,
  length: Int,
  // They finish at an even rate until the step `last_finish`, each from a lane picked at random.
  result_count: Int,
  last_finish: Int,
  order: Order,
}

// Draws a search with at most `size` steps in its trunk, and as many in all of its lanes.
pub fn Lanes.draw(edit rng: random.Rng, size: Int) -> Lanes {
  (trunk, width) = (draw_size(edit rng, size), draw_size(edit rng, size / 2))
  length = size / width
  Lanes {
    trunk,
    width,
    length,
    result_count: 1 + draw_size(edit rng, size / 10),
    last_finish: draw_size(edit rng, trunk + length),
    order: Order.all[rng.below(Order.all.size)],
  }
}

// It's often the most, and otherwise as likely to have any number of digits.
fn draw_size(edit rng: random.Rng, most: Int) -> Int {
  if rng.chance(0.3) { most } else { F64(most).pow(rng.float()).to_int_clamped(1, most) }
}

// A result's state is its number, from the earliest on.
fn Lanes.depth_of(self, state: Int) -> Int {
  @last_finish - (@result_count - 1 - state) * @last_finish / @result_count
}

// Takes all the steps, and doesn't end the search.
pub fn Lanes.run(self, edit rng: random.Rng) -> Beam {
  var search = Beam.new(@width, results_wanted: @result_count), step = Step {}, state = 0
  for depth in 1..=@trunk + @length {
    parent_count = search.survivors().size
    step.clear()
    for lane in 0..if depth <= @trunk { 1 } else { @width } {
      step.add(0, lane, lane % parent_count)
    }

    var finishing = List<u32>()
    while state < @result_count and @depth_of(state) == depth {
      score = match @order {
        :earliest => -state
        :latest => state
        :mixed => rng.below(@result_count)
      }

      finishing.push(u32(step.scores.size))
      step.add(score, state, rng.below(parent_count))
      state += 1
    }

    search.advance(step.scores, step.states, step.parents, finishing)
  }

  search
}

// Counts the steps that are on these results' paths, once each.
pub fn Lanes.steps_behind(self, results: [Survivor]) -> Int {
  var in_trunk = 0, in_lanes = List.filled(@width, 0)
  for result in results {
    parent_depth = @depth_of(Int(result.state)) - 1
    in_trunk = max(in_trunk, min(parent_depth, @trunk))
    in_lanes[result.parent] = max(in_lanes[result.parent], parent_depth - @trunk)
  }

  in_trunk + in_lanes.sum() + results.size
}

// Lets one lane outlast the others, and then finish too poorly to be a result.
pub fn end(edit search: Beam, edit rng: random.Rng) {
  search.advance([0.0], [0], [u32(rng.below(search.survivors().size))])
  search.advance([-F32.infinity()], [0], [0], finishing: [0])
}

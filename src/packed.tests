import random
import ../tests/plain
import ../tests/samples { Shape, sample }
import ../tests/steps { Step }

// Returns whether the step fit. If so, it has to give the plain ranking, down to the floor.
fn Packer.fits(edit self, step: Step, floor: F32) -> Bool {
  Step { scores, states, parents } = step
  var ranked: List<u32> = [7, 7, 7]
  fit = @rank(Candidates { scores, states, parents, parent_count: 5 }, floor, edit ranked)
  expect @table.all(word => word == empty)
  if fit {
    expected = plain.survivors(scores, states, parents, scores.size, none)
    expect ranked == expected.filter(at => scores[at] >= floor).map(at => u32(at))
  }

  fit
}

// The scores are whole numbers, and the states are cells of a grid, counted from `origin`.
fn grid_step(edit rng: random.Rng, count: Int, origin: u64) -> Step {
  Step {
    scores: List.filled_by(count, _ => F32(-1000 - rng.below(40))),
    states: List.filled_by(count, _ => origin + u64((rng.below(20) << 32) + rng.below(20))),
    parents: List.filled_by(count, _ => u32(rng.below(5))),
  }
}

test "a step on a grid fits, however small a table the step before left" (seed: u32) {
  var rng = random.new(seed), packer = Packer { state_count: rng.below(500) }
  for origin in [u64(0), u64.max_value() - (20 << 32)] {
    step = grid_step(edit rng, rng.between(16, 1200), origin)
    expect packer.fits(step, F32(-1045.0 + 50.0 * rng.float()))
  }
}

test "a step of any shape gives the plain ranking, or doesn't fit" (seed: u32, shape: Shape) {
  var rng = random.new(seed), packer = Packer.new()
  step = sample(edit rng, shape, rng.between(16, 700), 5)
  for floor in [-F32.infinity(), step.scores[0], step.scores[9]] { _ = packer.fits(step, floor) }
}

test "states fit only while no two can have the same hash" {
  var rng = random.new(14), packer = Packer.new(), step = grid_step(edit rng, 100, 0)
  step.scores.fill(-1.0)
  step.states.fill(5)

  // The arrivals take 7 bits, and the scores none.
  at = each(0, 50, 99)
  step.states[at] = 5 + (1 << 57) - 1
  expect packer.fits(step, -1.0)
  step.states[at] += 1
  expect not packer.fits(step, -1.0)
}

test "scores fit only while a short key has 32 bits" {
  var rng = random.new(15), packer = Packer.new(), step = grid_step(edit rng, 100, 0)
  step.states = step.states.map(state => state % 20)
  step.scores = List.filled_by(100, at => F32.from_bits(u32(1000 + at % 2)))
  step.scores[99] = F32.from_bits(1000 + (1 << 25) - 1)
  expect packer.fits(step, -1.0)
  step.scores[99] = F32.from_bits(1000 + (1 << 25))
  expect not packer.fits(step, -1.0)
}

test "a step with an invalid candidate doesn't fit, wherever it is" {
  var rng = random.new(16), packer = Packer.new(), step = grid_step(edit rng, 40, 0)
  at = each(0..40)
  if each(true, false) { step.scores[at] = -F32.nan() } else { step.parents[at] = 5 }
  expect not packer.fits(step, -1010.0)
}

test "states that are too far apart don't fit, whichever batches they're in" {
  var rng = random.new(20), packer = Packer.new(), step = grid_step(edit rng, 1100, 0)
  step.scores.fill(-1.0)
  step.states.fill(1 << 62)
  step.states[each(0, 600, 1099)] = each(0, 1 << 63)
  expect not packer.fits(step, -1.0)
}

// Its hash and its score are both 0, so only its arrival tells its word from an empty one.
test "the last candidate isn't lost when their number is a power of two" {
  count = each(16, 64, 1024)
  var rng = random.new(21), packer = Packer.new(), step = grid_step(edit rng, count, 0)
  step.scores.fill(-1.0)
  step.states = List.filled_by(count, at => u64(count - 1 - at))
  expect packer.fits(step, -1.0)
}

test "a NaN doesn't fit among infinities, though its level is near theirs" {
  var rng = random.new(22), packer = Packer.new(), step = grid_step(edit rng, 40, 0)
  step.scores.fill(F32.infinity())
  expect packer.fits(step, F32.infinity())
  step.scores[each(0, 39)] = F32.nan()
  expect not packer.fits(step, F32.infinity())
}

expect remix % 2 == 1

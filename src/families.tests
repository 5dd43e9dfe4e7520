import random
import ./keys { arrival_of }
import ../tests/plain
import ../tests/steps { Step }

const family_count = 6

// Each family's states begin at one of three numbers, and it's no better than the one before.
fn fitting_step(edit rng: random.Rng, size: Int, lowest: u64) -> Step {
  var step = Step {}
  fits = List.filled_by(3 * size, _ => F32(rng.below(40)))
  for family in 0..family_count {
    first = rng.below(3) * size
    for child in 0..size {
      step.scores.push(fits[first + child] - F32(family / 2))
      step.states.push(lowest +% u64(first + child))
      step.parents.push(u32(family))
    }
  }

  step
}

// Returns what was found, which has to give the plain survivors. If it wasn't merged, those are the
// ones that there'd be if every state were different.
fn find(step: Step, cap: Int) -> Found {
  Step { scores, states, parents } = step
  candidates = Candidates { scores, states, parents, parent_count: family_count }
  var families = Families.new(), pool = List<u32>(), best = List<SortKey>()
  found = families.find_best(candidates, cap, edit pool, edit best)
  if found is :nothing { return found }

  var kept = List<Int>()
  for key in best.sorted_by(key => -key) {
    at = arrival_of(key)
    if kept.count(other => parents[other] == parents[at]) < cap { kept.push(at) }
  }

  as_seen = if found is :merged { states } else { List.filled_by(states.size, at => u64(at)) }
  expect kept == plain.survivors(scores, as_seen, parents, scores.size, cap)
  found
}

test "a step that fits gives the plain version's survivors" (seed: u32) {
  var rng = random.new(seed)
  step = fitting_step(edit rng, rng.between(min_family_size, 140), u64(rng.below(2)) << 63)
  expect find(step, rng.between(1, max_cap)) == :merged
}

test "a step with one thing changed gives the right keys, or none" (seed: u32) {
  var rng = random.new(seed)
  size = rng.between(min_family_size, 70)
  var step = fitting_step(edit rng, size, 0)
  at = rng.below(step.scores.size)
  match rng.below(4) {
    0 => step.scores[at] = 99.0
    1 => step.states[at] = u64(rng.below(3 * size))
    2 => step.parents[at] = u32(rng.below(family_count))
    else => {
      shift = u64(rng.below(2 * size))
      for edit state in step.states.chunk(at / size, size) { state += shift }
    }
  }

  _ = find(step, rng.between(1, max_cap))
}

test "any one state or parent that's out of place is noticed, and so is any NaN" {
  var rng = random.new(10), step = fitting_step(edit rng, 35, 0)
  at = each(0..step.scores.size)
  fault = each(0..3)
  match fault {
    0 => step.scores[at] = F32.nan()
    1 => step.states[at] ^= 1 << 63
    else => step.parents[at] ^= 1
  }

  expect find(step, 2) == if fault == 1 { Found.unmerged } else { Found.nothing }
}

test "families that share one state aren't taken as merged, even by wrapping around" {
  var rng = random.new(11), step = fitting_step(edit rng, 32, 0)
  for at, edit state in step.states { state = u64(at) }
  expect find(step, 2) == :merged

  first: u64 = each(159, u64.max_value() - 30, u64.max_value())
  for at, edit state in step.states[160..] { state = first +% u64(at) }
  expect find(step, 2) == :unmerged
}

test "a parent that isn't in the beam doesn't fit" {
  var rng = random.new(12), step = fitting_step(edit rng, 32, 0)
  step.parents[32..64].fill(family_count)
  expect find(step, 2) == :nothing
}

test "a step doesn't fit if too many tie" {
  var rng = random.new(13), step = fitting_step(edit rng, 200, 0)
  step.scores.fill(1.0)
  expect find(step, 2) == :nothing
}

// The sort of the families can't tell very wide states apart by their last bits, so it may leave
// two in either order. The last two here share from one state to all of them, or just miss.
test "two families are taken as merged only if they share no state, or all of them" {
  first: u64 = each(1000, 1 << 59, 1 << 63, (1 << 63) + 15, u64.max_value() - 65)
  offset = each(-33..=33)
  var rng = random.new(17), step = fitting_step(edit rng, 32, 0)
  for at, edit state in step.states { state = u64(at) }
  for child in 0..32 {
    step.states[128 + child] = first + u64(child)
    step.states[160 + child] = first +% u64.wrap(offset + child)
    step.scores[160 + child] = step.scores[128 + child] - 1.0
  }

  expect find(step, 2) == if 0 < offset.abs() < 32 { Found.unmerged } else { Found.merged }
}

test "a family that repeats another's states is left out only if it's nowhere better" {
  size = each(32, 35)
  var rng = random.new(18), step = fitting_step(edit rng, size, 0)
  for at, edit state in step.states { state = u64(at % size) }
  for at, edit score in step.scores { score = F32(at % size) }
  expect find(step, 2) == :merged

  step.scores[each(1, family_count - 1) * size + each(0..size)] += 0.5
  expect find(step, 2) == :unmerged
}

// Discards the candidates that are below a floor, 64 at a time. Nearly all of a large step's
// candidates get no further than this.

import masks
import ./keys { max_candidates }

const block_size = 64

// One step's candidates. Each parent should be less than `parent_count`, and no score should be
// NaN, but neither has been checked yet.
pub data Candidates { scores: [F32], states: [u64], parents: [u32], parent_count: u32 }
  where states.size == scores.size and parents.size == scores.size and scores.size <= max_candidates

// Replaces `passed` with the positions of the candidates that reach the floor, in order, starting
// at `from`. It stops soon after it has found `wanted` of them, and returns where to resume.
//
// A block whose candidates all have one parent is held to that parent's floor too, if it has one.
//
// An invalid candidate always passes, so checking those that pass is as good as checking them all.
pub simd fn sift(
  candidates: Candidates,
  from: Size,
  floor: F32,
  parent_floors: [F32],
  wanted: Size,
  edit passed: List<u32>,
) -> Size {
  require from <= candidates.scores.size, wanted > 0

  Candidates { scores, parents, parent_count, .. } = candidates
  passed.clear()
  var at = from
  while at + block_size <= scores.size {
    bar = block_floor(parents[at..at + block_size], floor, parent_floors)
    var mask = masks.bitmask_x64(k => passes(scores[at + k], parents[at + k], bar, parent_count))
    while mask != 0 {
      passed.push(u32(at + masks.first_set_bit(mask)))
      mask = masks.clear_first_set_bit(mask)
    }

    at += block_size
    if passed.size >= wanted { return at }
  }

  for rest in at..scores.size {
    if passes(scores[rest], parents[rest], floor, parent_count) { passed.push(u32(rest)) }
  }

  scores.size
}

inline fn block_floor(parents: [u32], floor: F32, parent_floors: [F32]) -> F32 {
  require parents.size == block_size

  first = parents[0]
  parent_floor = parent_floors.get(first) else return floor
  is_higher = parent_floor > floor and masks.bitmask_x64(k => parents[k] != first) == 0
  if is_higher { parent_floor } else { floor }
}

// `score >= floor` would discard a NaN.
inline fn passes(score: F32, parent: u32, floor: F32, parent_count: u32) -> Bool {
  (not score < floor) | (parent >= parent_count)
}

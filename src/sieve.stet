// Discards the candidates that are below a floor, 64 at a time. Nearly all of a large step's
// candidates get no further than this.

import masks
import ./keys { max_candidates }

const block_size = 64

// One step's candidates. Each parent should be less than `parent_count`, and no score should be
// NaN, but neither has been checked yet.
pub data Candidates { scores: [F32], states: [u64], parents: [u32], parent_count: u32 }
  where states.size == scores.size and parents.size == scores.size and scores.size <= max_candidates

// Replaces `passed` with the positions of the candidates that reach the floor, in order, starting
// at `from`. It stops soon after it has found `wanted` of them, and returns where to resume.
//
// The first and last parents of each block are held to their own floors too, if there are any. That
// covers the whole block when parents come in long runs, with no lookup for each candidate.
//
// An invalid candidate always passes, so checking those that pass is as good as checking them all.
pub simd fn sift(
  candidates: Candidates,
  from: Size,
  floor: F32,
  parent_floors: [F32],
  wanted: Size,
  edit passed: List<u32>,
) -> Size {
  require from <= candidates.scores.size, wanted > 0

  Candidates { scores, parents, parent_count, .. } = candidates
  passed.clear()
  var at = from
  while at + block_size <= scores.size {
    (block_scores, block_parents) = (scores[at..at + block_size], parents[at..at + block_size])
    var mask = sift_block(block_scores, block_parents, parent_count, floor, parent_floors)
    while mask != 0 {
      passed.push(u32(at + masks.first_set_bit(mask)))
      mask = masks.clear_first_set_bit(mask)
    }

    at += block_size
    if passed.size >= wanted { return at }
  }

  for rest in at..scores.size {
    if passes(scores[rest], parents[rest], floor, parent_count) { passed.push(u32(rest)) }
  }

  scores.size
}

// Returns a bit for each candidate of a block that passes.
inline fn sift_block(
  scores: [F32],
  parents: [u32],
  parent_count: u32,
  floor: F32,
  parent_floors: [F32],
) -> u64 {
  require scores.size == block_size, parents.size == block_size

  if parent_floors.is_empty() {
    return masks.bitmask_x64(k => passes(scores[k], parents[k], floor, parent_count))
  }

  (first, last) = (parents[0], parents[block_size - 1])
  first_floor = max(floor, parent_floors.get(first) else floor)
  last_floor = max(floor, parent_floors.get(last) else floor)
  masks.bitmask_x64(k => {
    parent = parents[k]
    other_floor = if parent == last { last_floor } else { floor }
    passes(scores[k], parent, if parent == first { first_floor } else { other_floor }, parent_count)
  })
}

// `score >= floor` would discard a NaN.
inline fn passes(score: F32, parent: u32, floor: F32, parent_count: u32) -> Bool {
  (not score < floor) | (parent >= parent_count)
}

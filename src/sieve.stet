// Discards the candidates that are below a floor, 64 at a time. Nearly all of a large
// step's candidates get no further than this.

import ./compaction
import ./keys { max_candidates }
import ./rows { load }

pub const block_size = 64

// One step's candidates. Each parent should be less than `parent_count`, and no score should be
// NaN, but neither has been checked yet.
pub data Candidates { scores: [F32], states: [u64], parents: [u32], parent_count: u32 }
  where states.size == scores.size and parents.size == scores.size and scores.size <= max_candidates

// A candidate that can't be ranked, by its position.
pub type Invalid = score_is_nan(Int) | unknown_parent(Int)

// Fails on the first candidate that's invalid.
pub fn Candidates.check(self) fails Invalid {
  for at, score in @scores {
    if score.is_nan() { fail :score_is_nan(at) }
    if @parents[at] >= @parent_count { fail :unknown_parent(at) }
  }
}

// Stores in `passed` the positions of the candidates from `from` on that reach the floor. It stops
// when there's no room for another block, and returns where to resume and how many passed.
//
// It checks the parents as it goes. A NaN always passes, so it's enough to look for one among those
// that do.
pub simd fn sift(candidates: Candidates, from: Size, floor: F32, edit passed: [u32]) -> (Size, Size)
    fails Invalid {
  require from <= candidates.scores.size

  Candidates { scores, parents, .. } = candidates
  var at = from, count: Size = 0, highest = [u32(0); 16]
  while at + block_size <= scores.size and count + block_size <= passed.size {
    (block_scores, block_parents) = (scores[at..at + block_size], parents[at..at + block_size])
    for row in 0..4 {
      these = load<u32, 16>(block_parents, 16 * row)
      for k in 0..16 { highest[k] = max(highest[k], these[k]) }
    }

    mask = compaction.mask_of(k => not block_scores[k] < floor)
    count += compaction.store_positions(edit passed[count..count + block_size], u32(at), mask)
    at += block_size
  }

  var highest_parent: u32 = 0
  for k in 0..16 { highest_parent = max(highest_parent, highest[k]) }
  if count + block_size <= passed.size {
    for rest in at..scores.size {
      highest_parent = max(highest_parent, parents[rest])
      passed[count] = u32(rest)
      count += Int(not scores[rest] < floor)
    }

    at = scores.size
  }

  if highest_parent >= candidates.parent_count { candidates.check() }
  (at, count)
}

// Discards the candidates that are below a floor, 64 at a time. Nearly all of a large
// step's candidates get no further than this.

import ./compaction
import ./rows { load }
import ./rules { Candidates, Invalid }

pub const block_size = 64

// Stores in `passed` the positions of the candidates from `from` on that reach the floor. It stops
// when there's no room for another block, and returns where to resume and how many passed.
//
// It checks the parents as it goes. A NaN always passes, so it's enough to look for one among those
// that do.
pub simd fn sift(candidates: Candidates, from: Size, floor: F32, edit passed: [u32]) -> (Size, Size)
    fails Invalid {
  require from <= candidates.scores.size
  claim if fails problem { candidates.is_first_fault(problem) }
  claim if succeeds {
    from <= result.0 <= candidates.scores.size and result.1 <= result.0 - from
  }

  claim if succeeds {
    lists_passed(candidates.scores, floor, from, result.0, passed, result.1)
  }

  claim if succeeds {
    every at in from..result.0 { candidates.parents[at] < candidates.parent_count }
  }

  claim if succeeds and passed.size >= block_size and from < candidates.scores.size {
    result.0 > from
  }

  Candidates { scores, parents, .. } = candidates
  var at = from, count: Size = 0, highest = [u32(0); 16]
  while at + block_size <= scores.size and count + block_size <= passed.size {
    invariant every done in from..at {
      any k in 0..16 { parents[done] <= highest[k] }
    }

    (block_scores, block_parents) = (scores[at..at + block_size], parents[at..at + block_size])
    raise_to(edit highest, block_parents)
    mask = compaction.mask_of(k => not block_scores[k] < floor)
    added = compaction.store_positions(edit passed[count..count + block_size], u32(at), mask)
    prove every next in from..at + block_size {
      scores[next] < floor or any i in 0..count + added { passed[i] == next }
    } by {
      if next >= at {
        prove has_bit(mask, next - at)
        prove any i in 0..added { passed[count + i] == next }
      }
    }

    count += added
    at += block_size
  }

  var highest_parent: u32 = 0
  for k in 0..16 {
    invariant every lane in 0..k { highest[lane] <= highest_parent }

    highest_parent = max(highest_parent, highest[k])
  }

  if count + block_size <= passed.size {
    for rest in at..scores.size {
      highest_parent = max(highest_parent, parents[rest])
      passed[count] = u32(rest)
      count += Int(not scores[rest] < floor)
    }

    at = scores.size
  }

  if highest_parent >= candidates.parent_count { candidates.check() }
  (at, count)
}

inline fn raise_to(edit highest: [u32; 16], block: [u32]) {
  require block.size == block_size
  claim every k in 0..16 { highest[k] >= (old highest)[k] }
  claim every at, number in block { number <= highest[at % 16] }

  for row in 0..4 {
    these = load<u32, 16>(block, 16 * row)
    for k in 0..16 { highest[k] = max(highest[k], these[k]) }
  }
}

// The first `count` of `passed` are the positions in from..to that aren't below the floor.
pub spec fn lists_passed(
  scores: [F32],
  floor: F32,
  from: Int,
  to: Int,
  passed: [u32],
  count: Int,
) -> Bool {
  0 <= from
    and to <= scores.size
    and 0 <= count <= passed.size
    and (every i in 0..count { from <= passed[i] < to and not scores[passed[i]] < floor })
    and every at in from..to {
      scores[at] < floor or any i in 0..count { passed[i] == at }
    }
}

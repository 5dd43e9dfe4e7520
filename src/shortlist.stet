// Keeps the best few candidates of each parent, whatever their states.
//
// It's for a step in which the cap turns away so many of the best that one cutoff for all the
// parents would let most of the step through. Here each parent has a floor of its own.

import ./keys { SortKey, arrival_in, arrival_of, key_of, no_key }
import ./network
import ./rules { Candidates, filter_is_distinct, key_is_made }

// At least this many of a parent's keys are added between one sort of them and the next.
const min_batch = 32

// Replaces `best` with the keys of each parent's best `quota`, best first. It returns a floor for
// each parent, which those reach and the rest don't.
pub fn gather(candidates: Candidates, quota: Size, edit best: List<SortKey>) -> List<SortKey> {
  require quota > 0
  proved require candidates.are_valid()
  claim result.size == candidates.parent_count
    and network.descends(best)
    and best.all_distinct(key => key)
  claim every key in best {
    candidates.is_key(key) and key >= result[candidates.parent(arrival_in(key))]
  }

  claim every at, parent in candidates.parents {
    best.has(candidates.key(at)) or candidates.key(at) < result[parent]
  }

  Candidates { scores, parents, .. } = candidates
  var floors = List.filled(candidates.parent_count, no_key)
  var families = List.filled(candidates.parent_count, List<SortKey>())
  best.clear()
  for at, score in scores {
    invariant floors.size == candidates.parent_count and families.size == floors.size
    invariant every family in families { family.all(key => key >= no_key) }
    invariant best.all_distinct(key => key)
      and every key in best { candidates.is_key(key) and arrival_in(key) < at }
    invariant every seen in 0..at {
      best.has(candidates.key(seen)) or candidates.key(seen) < floors[parents[seen]]
    }

    proof key_is_made(candidates, at)
    key = key_of(score, u32(at))
    edit floor = floors[parents[at]]
    if key >= floor {
      best.push(key)
      edit family = families[parents[at]]
      family.push(key)
      if family.size >= 2 * quota + min_batch { floor = max(floor, cut(edit family, quota)) }
    }
  }

  spec first_floors = floors
  for parent in 0..floors.size {
    invariant floors.size == first_floors.size and families.size == floors.size
    invariant every family in families { family.all(key => key >= no_key) }
    invariant every k, floor in floors { floor >= first_floors[k] }

    if families[parent].size > quota {
      floors[parent] = max(floors[parent], cut(edit families[parent], quota))
    }
  }

  best.retain(key => key >= floors[parents[arrival_of(key)]])
  best.shrink_to_fit()  // If the scores rise, it has held them all.
  spec kept = best
  prove kept.all_distinct(key => key)
  network.sort(edit best)
  proof permutation_has_same_items(best, kept)
  proof permutation_distinct(best, kept, key => key)
  floors
}

// Keeps the greatest `quota` of the keys, and returns the least of those.
fn cut(edit keys: List<SortKey>, quota: Size) -> SortKey {
  require 0 < quota < keys.size
  proved require keys.all(key => key >= no_key)
  claim keys.all(key => key >= no_key)

  network.sort(edit keys)
  keys.truncate(quota)
  keys[quota - 1]
}

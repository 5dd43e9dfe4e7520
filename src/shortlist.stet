// Keeps the best few candidates of each parent, whatever their states.
//
// It's for a step in which the cap turns away so many of the best that one cutoff for all the
// parents would let most of the step through. Here each parent has a floor of its own.

import ./keys { SortKey, arrival_of, key_of, no_key }
import ./network
import ./rules { Candidates }

// At least this many of a parent's keys are added between one sort of them and the next.
const min_batch = 32

// Replaces `best` with the keys of each parent's best `quota`, best first. It returns a floor for
// each parent, which those reach and the rest don't. The candidates have to be valid.
pub fn gather(candidates: Candidates, quota: Size, edit best: List<SortKey>) -> List<SortKey> {
  require quota > 0

  Candidates { scores, parents, .. } = candidates
  var floors = List.filled(candidates.parent_count, no_key)
  var families = List.filled(candidates.parent_count, List<SortKey>())
  best.clear()
  for at, score in scores {
    key = key_of(score, u32(at))
    edit floor = floors[parents[at]]
    if key >= floor {
      best.push(key)
      edit family = families[parents[at]]
      family.push(key)
      if family.size >= 2 * quota + min_batch { floor = max(floor, cut(edit family, quota)) }
    }
  }

  for parent, edit floor in floors {
    if families[parent].size > quota { floor = max(floor, cut(edit families[parent], quota)) }
  }

  best.retain(key => key >= floors[parents[arrival_of(key)]])
  network.sort(edit best)
  floors
}

// Keeps the greatest `quota` of the keys, and returns the least of those.
fn cut(edit keys: List<SortKey>, quota: Size) -> SortKey {
  require 0 < quota < keys.size

  network.sort(edit keys)
  keys.truncate(quota)
  keys[quota - 1]
}

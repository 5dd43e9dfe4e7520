// Gives each parent a floor before a capped scan begins.
//
// Callers usually pass a parent's candidates together, so they've all gone by before a ranking can
// give that parent a cutoff. This deals them into 16 lanes and takes the best of each. At least n
// of them are then as good as the nth best lane, so the parent's best n all reach that score.

import ./sieve { Candidates }

const lanes = 16

// A longer run is only sampled, since the scan's own rankings soon overtake this floor.
const max_sample = 1024

type Row = [F32; lanes]

// Calls `found` with a parent and a score that at least `room` of its candidates reach, for the
// parents whose candidates come in long enough runs.
pub simd fn find_floors(candidates: Candidates, room: Size, found: fn(u32, F32)) {
  if room > lanes { return }

  Candidates { scores, parents, .. } = candidates
  var at: Size = 0
  while at + 2 * lanes <= scores.size {
    parent = parents[at + lanes - 1]
    if parents[at + 2 * lanes - 1] != parent {
      at += lanes
      continue
    }

    // A row at either end of the run has other parents' candidates too.
    var best = [-F32.infinity(); lanes]
    end = min(at + max_sample, scores.size)
    while at + lanes <= end {
      for k in 0..lanes {
        score = scores[at + k]
        best[k] = if (parents[at + k] == parent) & (score > best[k]) { score } else { best[k] }
      }

      if parents[at + lanes - 1] != parent { break }
      at += lanes
    }

    found(parent, nth_greatest(best, u32(room)))
    while at + max_sample <= scores.size and parents[at + max_sample - 1] == parent {
      at += max_sample
    }
  }
}

// The greatest is the first.
inline fn nth_greatest(row: Row, n: u32) -> F32 {
  var as_great = [u32(0); lanes]
  for other in row {
    for k in 0..lanes {
      as_great[k] += if other >= row[k] { 1 } else { 0 }
    }
  }

  var nth = -F32.infinity()
  for k in 0..lanes {
    value = if as_great[k] >= n { row[k] } else { -F32.infinity() }
    nth = if value > nth { value } else { nth }
  }

  nth
}

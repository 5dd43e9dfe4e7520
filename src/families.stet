// A shortcut for a capped step in which each parent has a long run of children, or family.
//
// A cap can leave the beam's cutoff very low, or leave the beam short, and then a scan has to merge
// most of the step. But only a few of each family can survive, and if the families have one size,
// those are easy to find. That leaves the question of whether they're the best for their states.
// They are if the states in each family count up, and any two families have either:
// - no state in common, or
// - the same states, with the earlier family at least as good for every one, so that the later one
//   can be left out.
//
// That's what comes of a state that's the last few symbols read, and it's quick to check.

import masks
import ./compaction
import ./keys { SortKey, level_of, no_key }
import ./network
import ./rows { each_row, load, resize }
import ./rules { Candidates }
import ./sieve { block_size }

const lanes = 16

// With smaller families or a larger cap, too much of the step would be sorted.
const min_family_size = 32
const max_cap = 8

type Levels = [u32; lanes]

// Nothing in it carries over from one step to the next, apart from its memory.
pub type Families {
  // Each family's first state.
  firsts: List<u64> = [],
  order: List<SortKey> = [],
  // Where each family begins that's the earliest with its states, and its best score in each lane.
  leading: List<u32> = [],
  peaks: List<Levels> = [],
  // Where each of the others begins, and the last before it with the same states.
  repeats: List<(u32, u32)> = [],
}

pub fn Families.new() -> Families { Families {} }

// Says whether a step of this size is worth trying.
pub fn may_fit(candidates: Candidates, cap: Int) -> Bool {
  (count, parent_count) = (candidates.scores.size, Int(candidates.parent_count))
  1 <= cap <= max_cap
    and count >= max(parent_count * min_family_size, block_size)
    and count % parent_count == 0
}

// What `find_best` left in its list.
pub type Found =
  // Keys that are each the best for their state, and include each parent's best `cap` of those.
  | merged
  // Keys that include each parent's best `cap`, whatever their states.
  | unmerged
  // Nothing of use, because the step doesn't fit or has an invalid candidate.
  | nothing

// Replaces `best` with the keys of a few of each family, in no particular order.
pub fn Families.find_best(
  edit self,
  candidates: Candidates,
  cap: Int,
  edit pool: List<u32>,
  edit best: List<SortKey>,
) -> Found {
  require may_fit(candidates, cap)
  claim if result is not :nothing {
    candidates.are_valid() and candidates.is_enough(best, cap, result is :merged)
  }

  size = candidates.scores.size / candidates.parent_count
  resize(edit @firsts, candidates.parent_count, 0)
  counts_up = check_runs(candidates, size, edit @firsts) else return :nothing
  is_merged = counts_up and @match_families(size) and are_beaten(candidates.scores, @repeats, size)
  if not is_merged {
    resize(edit @leading, candidates.parent_count, 0)
    for family, edit start in @leading { start = u32(family * size) }
  }

  @peaks.grow_to(@leading.size, [0; lanes])
  pool.grow_to(min_family_size * @leading.size + block_size, 0)
  count = sift(candidates.scores, @leading, size, cap, edit @peaks[..@leading.size], edit pool)
    else return :nothing

  resize(edit best, count, no_key)
  if not keys.make_keys(candidates.scores, pool[..count], edit best) { return :nothing }
  if is_merged { :merged } else { :unmerged }
}

// Returns none unless each run of `size` candidates has one parent, which is in the beam. Otherwise
// says whether the states in each count up, perhaps past the greatest and around to 0. It stores
// each run's first state.
simd fn check_runs(candidates: Candidates, size: Size, edit firsts: [u64]) -> Bool? {
  require size >= lanes

  may_count_up = candidates.states[1] == candidates.states[0] +% 1
  var parent_faults = [u32(0); lanes], state_faults = [u64(0); 8], highest: u32 = 0, start: Size = 0
  for edit first in firsts {
    parents = candidates.parents[start..start + size]
    states = candidates.states[start..start + size]
    (parent, first_state) = (parents[0], states[0])
    each_row<lanes>(size, at => {
      row = load<u32, lanes>(parents, at)
      for k in 0..lanes { parent_faults[k] |= row[k] ^ parent }
      if not may_count_up { return }

      (low, high) = (load<u64, 8>(states, at), load<u64, 8>(states, at + 8))
      base = first_state +% u64(at)
      for k in 0..8 {
        state_faults[k] |= ((low[k] -% u64(k)) ^ base) | ((high[k] -% u64(k + 8)) ^ base)
      }
    })

    first = first_state
    highest = max(highest, parent)
    start += size
  }

  if masks.bitmask_x16(k => parent_faults[k] != 0) != 0 { return none }
  if highest >= candidates.parent_count { return none }

  may_count_up and compaction.nonzero_lanes(state_faults) == 0
}

// Divides the families into `leading` and `repeats`. Returns false if two overlap in part, or if
// one wraps around.
fn Families.match_families(edit self, size: Size) -> Bool {
  count = @firsts.size
  resize(edit @order, count, no_key)
  index_mask = make_order(@firsts, edit @order)
  network.sort(edit @order)
  resize(edit @leading, count, 0)
  resize(edit @repeats, count, (0, 0))
  leading_count =
    divide(@order, index_mask, @firsts, size, edit @leading, edit @repeats) else return false

  @leading.truncate(leading_count)
  @repeats.truncate(count - leading_count)
  true
}

// Makes keys that sort the families by first state, and then by arrival, and returns the bits that
// hold a family's number, inverted. Very wide states lose their last bits here. If that puts two in
// the wrong order, they're taken to overlap.
simd fn make_order(firsts: [u64], edit order: [SortKey]) -> Int {
  require order.size == firsts.size

  var all: u64 = 0
  for first in firsts { all |= first }

  index_bits = firsts.size.bit_width()
  dropped = max(all.bit_width() + index_bits - 63, 0)
  index_mask = (1 << index_bits) - 1
  for family, first in firsts {
    order[family] = Int.wrap((first >> dropped) <<% index_bits) | (~family & index_mask)
  }

  index_mask
}

// Returns how many are leading. Which are is hard to predict, so both stores are always made.
simd fn divide(
  order: [SortKey],
  index_mask: Int,
  firsts: [u64],
  size: Size,
  edit leading: [u32],
  edit repeats: [(u32, u32)],
) -> Size? {
  require size < 1 << 31, 0 <= index_mask < 1 << 32

  var leading_count: Size = 0, above = u64.max_value(), previous = u32.max_value(), faults = 0
  for seen, key in order {
    family = ~key & index_mask
    (first, start) = (firsts[family], u32(family * size))
    leading[leading_count] = start
    repeats[seen - leading_count] = (start, previous)
    leading_count += Int(first != above)
    faults |= Int(first > above) | Int((above -% first) -% 1 < u64(size) -% 1)
    faults |= Int(first == above) & Int(start <= previous)
    (above, previous) = (first, start)
  }

  if faults == 0 { leading_count } else { none }
}

// Says whether the first family of each pair is nowhere better than the second, and has no NaN.
simd fn are_beaten(scores: [F32], pairs: [(u32, u32)], size: Size) -> Bool {
  require size >= lanes

  var faults = [u32(0); lanes]
  for (later, earlier) in pairs {
    (these, better) = (scores[later..later + size], scores[earlier..earlier + size])
    each_row<lanes>(size, at => {
      (a, b) = (load<F32, lanes>(these, at), load<F32, lanes>(better, at))
      for k in 0..lanes {
        faults[k] = if a[k] <= b[k] { faults[k] } else { 1 }
      }
    })
  }

  masks.bitmask_x16(k => faults[k] != 0) == 0
}

// Stores the positions of each family's best `cap`, a few more, and any NaN. Returns how many there
// are, or none if so many tie that they don't fit.
//
// It deals a family into lanes, and takes the best of each. At least n of the family are as good as
// the nth best lane, so its best n all reach that score.
simd fn sift(
  scores: [F32],
  starts: [u32],
  size: Size,
  cap: Int,
  edit peaks: [Levels],
  edit passed: [u32],
) -> Size? {
  require 1 <= cap <= max_cap, block_size <= scores.size < 1 << 31, peaks.size == starts.size

  for n, start in starts { peaks[n] = peaks_of(scores[start..start + size]) }
  for edit row in peaks { row = network.sorted_row(row) }

  var count: Size = 0
  for n, start in starts {
    (floor, end) = (F32.from_ordered_bits(peaks[n][cap - 1]), start + size)
    var at = Int(start)
    while at < end {
      if count + block_size > passed.size { return none }

      // A block stays inside the step, so it may begin early as well as end late.
      from = min(at, scores.size - block_size)
      block = scores[from..from + block_size]
      mask = (compaction.mask_of(k => not block[k] < floor) >> (at - from))
        & (u64.max_value() >> max(at + block_size - end, 0))

      count += compaction.store_positions(edit passed[count..count + block_size], u32(at), mask)
      at += block_size
    }
  }

  count
}

// It leaves out a last row that isn't whole, and any NaN.
inline fn peaks_of(scores: [F32]) -> Levels {
  var peaks = [-F32.infinity(); lanes], at: Size = 0
  while at + lanes <= scores.size {
    row = load<F32, lanes>(scores, at)
    for k in 0..lanes {
      peaks[k] = if row[k] > peaks[k] { row[k] } else { peaks[k] }
    }

    at += lanes
  }

  var levels = [u32(0); lanes]
  for k in 0..lanes { levels[k] = level_of(peaks[k]) }
  levels
}

// A shortcut for a capped step in which each parent has a long run of children, or family.
//
// A cap can leave the beam's cutoff very low, or leave the beam short, and then a scan has to merge
// most of the step. But only a few of each family can survive, and if the families have one size,
// those are easy to find. That leaves the question of whether they're the best for their states.
// They are if the states in each family count up, and any two families have either:
// - no state in common, or
// - the same states, with the earlier family at least as good for every one, so that the later one
//   can be left out.
//
// That's what comes of a state that's the last few symbols read, and it's quick to check.

part proofs/families

import masks
import ./compaction
import ./keys { SortKey, arrival_in, level_of, no_key }
import ./network
import ./rows { each_row, load, resize }
import ./rules { Candidates, is_listed, key_is_made, keys_follow_scores }
import ./sieve { block_size }

const lanes = 16

// With smaller families or a larger cap, too much of the step would be sorted.
const min_family_size = 32
const max_cap = 8

type Levels = [u32; lanes]

// Nothing in it carries over from one step to the next, apart from its memory.
pub type Families {
  // Each family's first state.
  firsts: List<u64> = [],
  order: List<SortKey> = [],
  // Where each family begins that's the earliest with its states, and its best score in each lane.
  leading: List<u32> = [],
  peaks: List<Levels> = [],
  // Where each of the others begins, and the last before it with the same states.
  repeats: List<(u32, u32)> = [],
}

pub fn Families.new() -> Families { Families {} }

// Says whether a step of this size is worth trying.
pub fn may_fit(candidates: Candidates, cap: Int) -> Bool {
  (count, parent_count) = (candidates.scores.size, Int(candidates.parent_count))
  1 <= cap <= max_cap
    and parent_count > 0
    and count >= max(parent_count * min_family_size, block_size)
    and count % parent_count == 0
}

// What `find_best` left in its list.
pub type Found =
  // Keys that are each the best for their state, and include each parent's best `cap` of those.
  | merged
  // Keys that include each parent's best `cap`, whatever their states.
  | unmerged
  // Nothing of use, because the step doesn't fit or has an invalid candidate.
  | nothing

// Replaces `best` with the keys of a few of each family, in no particular order.
pub fn Families.find_best(
  edit self,
  candidates: Candidates,
  cap: Int,
  edit pool: List<u32>,
  edit best: List<SortKey>,
) -> Found {
  require may_fit(candidates, cap)
  claim if result is not :nothing {
    candidates.are_valid() and candidates.is_enough(best, cap, result is :merged)
  }

  size = candidates.scores.size / candidates.parent_count

  resize(edit @firsts, candidates.parent_count, 0)
  counts_up = check_runs(candidates, size, edit @firsts) else return :nothing
  is_merged = counts_up and @match_families(size) and are_beaten(candidates.scores, @repeats, size)
  if not is_merged { list_all(edit @leading, candidates.parent_count, size) }

  proof starts_are_families(candidates, size, @firsts, @leading)
  @peaks.grow_to(@leading.size, [0; lanes])
  pool.grow_to(min_family_size * @leading.size + block_size, 0)
  count = sift(candidates.scores, @leading, size, cap, edit @peaks[..@leading.size], edit pool)
    else return :nothing

  resize(edit best, count, no_key)
  if not keys.make_keys(candidates.scores, pool[..count], edit best) { return :nothing }

  proof sifted_is_enough(candidates, @leading, size, cap, pool[..count], best)
  proof if is_merged {
    leading_are_best(candidates, size, @firsts, @leading, @repeats)
  } else {
    all_are_leading(candidates, size, @firsts, @leading)
  }

  if is_merged { :merged } else { :unmerged }
}

inline fn list_all(edit starts: List<u32>, count: Size, size: Size) {
  proved require size > 0 and start_of(count, size) < 1 << 31
  claim starts.size == count and are_starts(starts, count, size)
  claim every family, start in starts { start == start_of(family, size) }

  resize(edit starts, count, 0)
  for family, edit start in starts { start = u32(family * size) }
}

// Returns none unless each run of `size` candidates has one parent, which is in the beam. Otherwise
// says whether the states in each count up, perhaps past the greatest and around to 0. It stores
// each run's first state.
simd fn check_runs(candidates: Candidates, size: Size, edit firsts: [u64]) -> Bool? {
  require size >= lanes
  proved require firsts.size > 0 and start_of(firsts.size, size) == candidates.scores.size
  claim if result is some(counts_up) {
    every family, first in firsts {
      is_family(candidates, start_of(family, size), size)
        and (not counts_up or are_counting(candidates.states, start_of(family, size), size, first))
    }
  }

  may_count_up = candidates.states[1] == candidates.states[0] +% 1
  var parent_faults = [u32(0); lanes], state_faults = [u64(0); 8], highest: u32 = 0, start: Size = 0
  for family in 0..firsts.size {
    invariant start == start_of(family, size)
    invariant every done in 0..family { candidates.parents[start_of(done, size)] <= highest }
    invariant if are_clear(parent_faults[..]) {
      every done in 0..family { are_alike(candidates.parents, start_of(done, size), size) }
    }

    invariant if may_count_up and are_clear(state_faults[..]) {
      every done in 0..family {
        are_counting(candidates.states, start_of(done, size), size, firsts[done])
      }
    }

    parents = candidates.parents[start..start + size]
    states = candidates.states[start..start + size]
    check_run(parents, states, may_count_up, edit parent_faults, edit state_faults)

    firsts[family] = states[0]
    highest = max(highest, parents[0])
    start += size
  }

  if masks.bitmask_x16(k => parent_faults[k] != 0) != 0 { return none }
  if highest >= candidates.parent_count { return none }

  may_count_up and compaction.nonzero_lanes(state_faults) == 0
}

// Sets some bit of the faults if the parents differ, or if the states don't count up.
inline fn check_run(
  parents: [u32],
  states: [u64],
  may_count_up: Bool,
  edit parent_faults: [u32; lanes],
  edit state_faults: [u64; 8],
) {
  proved require parents.size >= lanes and states.size == parents.size
  claim if are_clear(parent_faults[..]) {
    are_clear((old parent_faults)[..]) and are_alike(parents, 0, parents.size)
  }

  claim if may_count_up and are_clear(state_faults[..]) {
    are_clear((old state_faults)[..]) and are_counting(states, 0, states.size, states[0])
  }

  (parent, first_state) = (parents[0], states[0])
  spec var checked = 0
  each_row<lanes>(parents.size, at => {
    invariant at <= checked <= parents.size
    invariant if are_clear(parent_faults[..]) {
      are_clear((old parent_faults)[..]) and are_alike(parents, 0, checked)
    }

    invariant if may_count_up and are_clear(state_faults[..]) {
      are_clear((old state_faults)[..]) and are_counting(states, 0, checked, first_state)
    }

    note_others(edit parent_faults, parents, at, parent)
    if may_count_up { note_gaps(edit state_faults, states, at, first_state) }
    spec checked = at + lanes
  })
}

inline fn note_others(edit faults: [u32; lanes], parents: [u32], at: Size, parent: u32) {
  proved require at + lanes <= parents.size
  claim if are_clear(faults[..]) {
    are_clear((old faults)[..]) and every k in at..at + lanes { parents[k] == parent }
  }

  row = load<u32, lanes>(parents, at)
  for k in 0..lanes { faults[k] |= row[k] ^ parent }
}

inline fn note_gaps(edit faults: [u64; 8], states: [u64], at: Size, first: u64) {
  proved require at + lanes <= states.size
  claim if are_clear(faults[..]) {
    are_clear((old faults)[..]) and every k in at..at + lanes { states[k] == first +% u64(k) }
  }

  (low, high) = (load<u64, 8>(states, at), load<u64, 8>(states, at + 8))
  base = first +% u64(at)
  for k in 0..8 {
    faults[k] |= ((low[k] -% u64(k)) ^ base) | ((high[k] -% u64(k + 8)) ^ base)
  }

  prove every k in 0..8 {
    if faults[k] == 0 {
      (old faults)[k] == 0 and low[k] -% u64(k) == base and high[k] -% u64(k + 8) == base
    }
  }

  prove if are_clear(faults[..]) {
    every k in at..at + lanes { states[k] -% u64(k - at) == base }
  }
}

// Divides the families into `leading` and `repeats`. Returns false if two overlap in part, or if
// one wraps around.
fn Families.match_families(edit self, size: Size) -> Bool {
  proved require size > 0 and @firsts.size > 0 and start_of(@firsts.size, size) < 1 << 31
  claim if result {
    is_division(@firsts, size, @leading, @repeats) and are_starts(@leading, @firsts.size, size)
  }

  claim if result {
    every (later, earlier) in @repeats {
      earlier < later and later + size <= start_of(@firsts.size, size)
    }
  }

  count = @firsts.size
  resize(edit @order, count, no_key)
  index_mask = make_order(@firsts, edit @order)
  network.sort(edit @order)
  resize(edit @leading, count, 0)
  resize(edit @repeats, count, (0, 0))
  leading_count =
    divide(@order, index_mask, @firsts, size, edit @leading, edit @repeats) else return false

  @leading.truncate(leading_count)
  @repeats.truncate(count - leading_count)
  true
}

// Makes keys that sort the families by first state, and then by arrival, and returns the bits that
// hold a family's number, inverted. Very wide states lose their last bits here. If that puts two in
// the wrong order, they're taken to overlap.
simd fn make_order(firsts: [u64], edit order: [SortKey]) -> Int {
  require order.size == firsts.size
  proved require firsts.size < 1 << 31
  claim 0 <= result < 1 << 32
    and every family, key in order { key >= no_key and ~key & result == family }

  var all: u64 = 0
  for first in firsts { all |= first }

  index_bits = firsts.size.bit_width()
  dropped = max(all.bit_width() + index_bits - 63, 0)
  index_mask = (1 << index_bits) - 1
  for family, first in firsts {
    proof order_has_family(first, all, family, index_bits, dropped)
    order[family] = Int.wrap((first >> dropped) <<% index_bits) | (~family & index_mask)
  }

  index_mask
}

// Returns how many are leading. Which are is hard to predict, so both stores are always made.
simd fn divide(
  order: [SortKey],
  index_mask: Int,
  firsts: [u64],
  size: Size,
  edit leading: [u32],
  edit repeats: [(u32, u32)],
) -> Size? {
  require size < 1 << 31, 0 <= index_mask < 1 << 32
  proved require size > 0 and start_of(firsts.size, size) < 1 << 31
  proved require order.size == firsts.size
    and leading.size == order.size
    and repeats.size == order.size
  proved require every key in order { 0 <= ~key & index_mask < firsts.size }
  proved require every family in 0..firsts.size {
    any key in order { ~key & index_mask == family }
  }

  claim if result is some(count) {
    count <= order.size
      and is_division(firsts, size, leading[..count], repeats[..order.size - count])
  }

  var leading_count: Size = 0, above = u64.max_value(), previous = u32.max_value(), faults = 0
  for seen, key in order {
    invariant if seen == 0 {
      above == u64.max_value() and previous == u32.max_value()
    } else {
      is_start(previous, firsts.size, size) and first_at(firsts, size, previous) == above
    }

    invariant if faults == 0 {
      are_leading(firsts, size, leading[..leading_count])
        and are_repeats(firsts, size, repeats[..seen - leading_count])
    }

    invariant if faults == 0 {
      every k in 0..leading_count { first_at(firsts, size, leading[k]) >= above }
    }

    invariant every done in 0..seen {
      is_placed(
        start_of(~order[done] & index_mask, size),
        leading[..leading_count],
        repeats[..seen - leading_count],
      )
    }

    family = ~key & index_mask
    (first, start) = (firsts[family], u32(family * size))
    proof start_has_family(family, firsts.size, size)
    leading[leading_count] = start
    repeats[seen - leading_count] = (start, previous)
    leading_count += Int(first != above)
    faults |= Int(first > above) | Int((above -% first) -% 1 < u64(size) -% 1)
    faults |= Int(first == above) & Int(start <= previous)

    (above, previous) = (first, start)
  }

  if faults == 0 { leading_count } else { none }
}

// Says whether the first family of each pair is nowhere better than the second, and has no NaN.
simd fn are_beaten(scores: [F32], pairs: [(u32, u32)], size: Size) -> Bool {
  require size >= lanes
  proved require every (later, earlier) in pairs { earlier < later and later + size <= scores.size }
  claim if result {
    every (later, earlier) in pairs { is_beaten(scores, later, earlier, size) }
  }

  var faults = [u32(0); lanes]
  for done, (later, earlier) in pairs {
    invariant if are_clear(faults[..]) {
      every k in 0..done { is_beaten(scores, pairs[k].0, pairs[k].1, size) }
    }

    (these, better) = (scores[later..later + size], scores[earlier..earlier + size])
    note_better(edit faults, these, better)
  }

  masks.bitmask_x16(k => faults[k] != 0) == 0
}

inline fn note_better(edit faults: [u32; lanes], these: [F32], better: [F32]) {
  proved require these.size >= lanes and better.size == these.size
  claim if are_clear(faults[..]) {
    are_clear((old faults)[..]) and every k, score in these { score <= better[k] }
  }

  spec var checked = 0
  each_row<lanes>(these.size, at => {
    invariant at <= checked <= these.size
    invariant if are_clear(faults[..]) {
      are_clear((old faults)[..]) and every k in 0..checked { these[k] <= better[k] }
    }

    (a, b) = (load<F32, lanes>(these, at), load<F32, lanes>(better, at))
    for k in 0..lanes {
      faults[k] = if a[k] <= b[k] { faults[k] } else { 1 }
    }

    spec checked = at + lanes
  })
}

// Stores the positions of each family's best `cap`, a few more, and any NaN. Returns how many there
// are, or none if so many tie that they don't fit.
//
// It deals a family into lanes, and takes the best of each. At least n of the family are as good as
// the nth best lane, so its best n all reach that score. The proof doesn't rely on that, since it's
// as quick to count them.
simd fn sift(
  scores: [F32],
  starts: [u32],
  size: Size,
  cap: Int,
  edit peaks: [Levels],
  edit passed: [u32],
) -> Size? {
  require 1 <= cap <= max_cap, block_size <= scores.size < 1 << 31, peaks.size == starts.size
  proved require are_apart(starts, size, scores.size)
  claim if result is some(count) {
    count <= passed.size and is_sifted(scores, starts, size, cap, passed[..count])
  }

  for n, start in starts { peaks[n] = peaks_of(scores[start..start + size]) }
  for edit row in peaks { row = network.sorted_row(row) }

  var count: Size = 0
  for n, start in starts {
    invariant count <= passed.size and is_sifted(scores, starts[..n], size, cap, passed[..count])

    spec before = passed[..count]
    floor = F32.from_ordered_bits(peaks[n][cap - 1])
    end = try sift_family(scores, start, start + size, floor, edit passed, count)
    if end - count < cap { return none }

    prove passed[..end] == before + passed[count..end]
    count = end
  }

  count
}

// Stores the positions in start..end that reach the floor, after the `held` that `passed` has.
inline fn sift_family(
  scores: [F32],
  start: Size,
  end: Size,
  floor: F32,
  edit passed: [u32],
  held: Size,
) -> Size? {
  proved require start <= end <= scores.size
    and block_size <= scores.size < 1 << 31
    and held <= passed.size
  claim every k in 0..held { passed[k] == (old passed)[k] }
  claim if result is some(count) {
    held <= count <= passed.size and lists_reaching(scores, floor, start, end, passed[held..count])
  }

  var at = start, count = held
  while at < end {
    if count + block_size > passed.size { return none }

    spec before = passed[held..count]
    mask = mask_reaching(scores, at, end, floor)
    added = compaction.store_positions(edit passed[count..count + block_size], u32(at), mask)
    proof block_is_listed(
      scores,
      floor,
      start,
      at,
      end,
      before,
      passed[count..count + block_size],
      added,
      mask,
    )
    count += added
    at += block_size
  }

  count
}

// A block stays inside the step, so it may begin early as well as end late.
inline fn mask_reaching(scores: [F32], at: Size, end: Size, floor: F32) -> u64 {
  proved require at < end <= scores.size and block_size <= scores.size
  claim every k in 0..64 {
    has_bit(result, k) == (at + k < end and not scores[at + k] < floor)
  }

  from = min(at, scores.size - block_size)
  block = scores[from..from + block_size]
  whole = compaction.mask_of(k => not block[k] < floor)
  (early, late) = (at - from, max(at + block_size - end, 0))
  (whole >> early) & (u64.max_value() >> late)
}

// It leaves out a last row that isn't whole, and any NaN.
inline fn peaks_of(scores: [F32]) -> Levels {
  var peaks = [-F32.infinity(); lanes], at: Size = 0
  while at + lanes <= scores.size {
    row = load<F32, lanes>(scores, at)
    for k in 0..lanes {
      peaks[k] = if row[k] > peaks[k] { row[k] } else { peaks[k] }
    }

    at += lanes
  }

  var levels = [u32(0); lanes]
  for k in 0..lanes { levels[k] = level_of(peaks[k]) }
  levels
}

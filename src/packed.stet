// A shortcut for a step in which many candidates reach the floor, so that merging them is most of
// the work.
//
// If the states and the scores each lie in a narrow enough range, as on a grid with whole-number
// costs, a candidate fits in one word with nothing lost. From the top, a word has a hash that no
// other state in the range has, and then a short key: the score, and the arrival, inverted.
//
// A word's top bits pick its slot, which keeps the greatest word that it's given. So one comparison
// merges two candidates with the same state. Of two with different states, the lesser is spilled,
// as the rest of its state's will be, and the spills go through a further round with a new hash.

part proofs/packed

import masks
import ./compaction
import ./keys { level_of }
import ./mixing { golden_multiplier, remix }
import ./network
import ./rows { each_row, load, store }
import ./rules { Candidates, filter_is_distinct, is_listed, keys_follow_scores }

// This many words stay in the nearest cache from one loop to the next.
const batch_size = 512

// At least this many. More would spill less, but miss the cache more.
const slots_per_state = 2

// No candidate's word is 0, since there's room for one more arrival than the step has.
const empty: u64 = 0

// How a step's short keys are made. A score is its level, without the `shift` low bits that all the
// levels share, less `base`.
type Layout { arrival_bits: Int, key_bits: Int, shift: Int, base: u32 }
  where 1 <= arrival_bits <= 31 and arrival_bits <= key_bits <= 32 and 0 <= shift <= 31

fn Layout.last_arrival(self) -> u32 { (u32(1) << @arrival_bits) - 1 }

fn Layout.key_mask(self) -> u64 { (u64(1) << @key_bits) - 1 }

pub type Packer {
  // How many states the last call found, by which the next one sizes its table.
  state_count: Size = 1024,
  // This changes whenever it spills much. On a grid, one that spills nothing is soon found.
  multiplier: u64 = golden_multiplier,
  // Every slot is empty between rounds.
  table: List<u64> = [],
  spills: List<u64> = [],
}
  claim @multiplier % 2 == 1 and is_clear(@table)

pub fn Packer.new() -> Packer { Packer {} }

// Replaces `ranked` with the arrival of each state's best among the candidates that reach the
// floor, best first. Returns false if the step doesn't fit, or has an invalid candidate.
pub simd fn Packer.rank(
  edit self,
  candidates: Candidates,
  floor: F32,
  edit ranked: List<u32>,
) -> Bool {
  require candidates.scores.size >= 16
  claim if result {
    candidates.are_valid()
      and candidates.is_opening(ranked)
      and candidates.goes_down_to(ranked, floor)
  }

  layout = choose_layout(candidates, floor) else return false
  count = candidates.scores.size
  slot_bits = make_room(edit @table, min(@state_count, count))
  var words = [empty; batch_size + 16], rivals = [empty; batch_size]
  var lowest = u64.max_value(), highest: u64 = 0, spilled: Size = 0
  spec var seen: [u64] = []
  for start in 0..count by batch_size {
    invariant spilled <= min(@spills.size, start) and @table.size >= 1 << slot_bits
    invariant every at in 0..min(start, count) { lowest <= candidates.states[at] <= highest }

    (size, low, high) = pack(candidates, start, floor, layout, @multiplier, edit words)
    (lowest, highest) = (min(lowest, low), max(highest, high))
    spilled = enter(
      words[..size],
      layout,
      slot_bits,
      edit @table,
      edit rivals[..size],
      edit @spills,
      spilled,
      proof_only(seen),
    )
    spec seen = seen + words[..size]
  }

  spec filled = @table
  prove lowest <= candidates.states[0] <= highest
  proof packed_are_words(candidates, floor, layout, @multiplier, seen)
  found = harvest(edit @table, slot_bits, layout, edit ranked, 0)
  if (highest - lowest) >> (64 - layout.key_bits) != 0 { return false }

  proof packed_are_pending(candidates, floor, layout, @multiplier, lowest, highest, seen)
  proof round_finds_best(
    candidates,
    floor,
    layout,
    slot_bits,
    [],
    seen,
    filled,
    @spills[..spilled],
    ranked[..found],
  )
  if spilled > count / 256 { @multiplier *%= remix }

  @state_count = run_rounds(
    candidates,
    floor,
    layout,
    edit @table,
    edit @spills,
    spilled,
    edit ranked,
    found,
    edit words,
    edit rivals,
  )
  ranked.truncate(@state_count)
  spec unsorted = ranked
  network.sort_short(edit ranked)
  spec sorted = ranked
  last_arrival = layout.last_arrival()
  for edit key in ranked { key = ~key & last_arrival }
  proof found_are_ranked(candidates, floor, layout, unsorted, sorted, ranked)
  true
}

// Puts the spills through further rounds until there are none, and returns the new number found.
inline fn run_rounds(
  candidates: Candidates,
  floor: F32,
  layout: Layout,
  edit table: List<u64>,
  edit spills: List<u64>,
  first_spilled: Size,
  edit short_keys: List<u32>,
  first_found: Size,
  edit words: [u64; batch_size + 16],
  edit rivals: [u64; batch_size],
) -> Size {
  proved require is_clear(table)
    and fits(candidates, floor, layout)
    and first_spilled <= spills.size
    and first_spilled < 1 << 32
    and first_found <= short_keys.size
  proved require are_pending(
    candidates,
    floor,
    layout,
    short_keys[..first_found],
    spills[..first_spilled],
  )
  proved require every spill in spills[..first_spilled] { spill != empty }
  claim is_clear(table)
    and result <= short_keys.size
    and are_pending(candidates, floor, layout, short_keys[..result], [])

  var spilled = first_spilled, found = first_found
  while spilled > 0 {
    invariant every spill in spills[..spilled] { spill != empty }
    decreases candidates.scores.size - found

    spec known = short_keys[..found]
    spec left = spills[..spilled]
    slot_bits = make_room(edit table, spilled)
    total = spilled.round_up(8)
    spills.truncate(spilled)
    spills.grow_to(total, empty)
    spec seen = spills.map(spill => rehashed(spill, layout))
    proof rehashed_are_pending(candidates, floor, layout, known, left, spills, seen)
    spilled = run_round(layout, slot_bits, edit table, edit spills, edit words, edit rivals)
    spec filled = table
    found = harvest(edit table, slot_bits, layout, edit short_keys, found)
    proof round_finds_best(
      candidates,
      floor,
      layout,
      slot_bits,
      known,
      seen,
      filled,
      spills[..spilled],
      short_keys[..found],
    )
  }

  found
}

// Gives the spills to their new slots, and returns how many spill again. Those take the place of
// the ones that it has already read.
inline fn run_round(
  layout: Layout,
  slot_bits: Int,
  edit table: [u64],
  edit spills: List<u64>,
  edit words: [u64; batch_size + 16],
  edit rivals: [u64; batch_size],
) -> Size {
  spec seen = (old spills).map(spill => rehashed(spill, layout))

  proved require 4 <= slot_bits <= 31
    and table.size >= 1 << slot_bits
    and is_clear(table)
    and spills.size % 8 == 0
  claim result <= old spills.size
    and result <= spills.size
    and is_round(seen, table, spills[..result], layout, slot_bits)

  total = spills.size
  var spilled: Size = 0
  for start in 0..total by batch_size {
    invariant spills.size == total and spilled <= min(start, total) and start % 8 == 0
    invariant every at in start..total { spills[at] == (old spills)[at] }

    size = min(batch_size, total - start)
    rehash(spills[start..start + size], layout, edit words[..size])
    spilled = enter(
      words[..size],
      layout,
      slot_bits,
      edit table,
      edit rivals[..size],
      edit spills,
      spilled,
      proof_only(seen[..start]),
    )
  }

  spilled
}

// Makes the table large enough for this many states, and returns how many bits pick a slot.
fn make_room(edit table: List<u64>, state_count: Size) -> Int {
  claim 4 <= result <= 31 and table.size >= 1 << result
  claim if is_clear(old table) { is_clear(table) }

  slot_bits = (slots_per_state * state_count).bit_width().clamp(4, 31)
  table.grow_to(1 << slot_bits, empty)
  slot_bits
}

// Gives whole rows of words to their slots, and returns the new number of spills. `seen` is the
// words that the round has had so far.
inline fn enter(
  words: [u64],
  layout: Layout,
  slot_bits: Int,
  edit table: [u64],
  edit rivals: [u64],
  edit spills: List<u64>,
  spilled: Size,
  seen: ProofOnly<List<u64>>,
) -> Size {
  proved require rivals.size == words.size and words.size % 8 == 0 and spilled <= spills.size
  proved require is_round(seen, table, spills[..spilled], layout, slot_bits)
  claim spilled <= result <= spilled + words.size and result <= spills.size
  claim is_round(seen + words, table, spills[..result], layout, slot_bits)
  claim spills.size <= max(old spills.size, spilled + words.size) and spills.size >= old spills.size
  claim every at in spilled + words.size..old spills.size { spills[at] == (old spills)[at] }

  spec earlier = spills[..spilled]
  offer(
    words,
    64 - slot_bits,
    edit table,
    edit rivals,
    proof_only(layout),
    seen,
    proof_only(earlier),
  )
  if not has_spill(words, rivals, layout) {
    proof none_are_lost(words, rivals, layout, words.size)
    return spilled
  }

  spills.grow_to(spilled + words.size, empty)
  spec grown = spills
  var count = spilled
  for at in 0..words.size - 7 by 8 {
    invariant at % 8 == 0
      and at <= words.size
      and spilled <= count <= spilled + at
      and spills.size == grown.size
    invariant spills[..count] == earlier + lost(words, rivals, layout, at)
    invariant every k in spilled + at..spills.size { spills[k] == grown[k] }

    row = spills_of(words, rivals, at, layout)
    mask = compaction.nonzero_lanes(row)
    proof row_is_lost(words, rivals, layout, at, row[..], mask, 8)
    count = compaction.append_lanes(edit spills, count, row, mask)
  }

  count
}

// Checks the candidates, and returns none if one is invalid or their keys need over 32 bits.
simd fn choose_layout(candidates: Candidates, floor: F32) -> Layout? {
  require candidates.scores.size >= 16
  claim if result is some(layout) { fits(candidates, floor, layout) }

  Candidates { scores, parents, .. } = candidates
  first = level_of(scores[0])
  var lows = [first; 16], highs = [first; 16], differences = [u32(0); 16], tops = [u32(0); 16]
  spec var checked = 0
  each_row<16>(scores.size, at => {
    invariant at <= checked <= scores.size
    invariant every done in 0..checked {
      any k in 0..16 {
        bounds(
          lows[k],
          highs[k],
          differences[k],
          tops[k],
          first,
          level_of(scores[done]),
          parents[done],
        )
      }
    }

    spec (were_lows, were_highs, were_differences, were_tops) = (lows, highs, differences, tops)
    (row, these_parents) = (load<F32, 16>(scores, at), load<u32, 16>(parents, at))
    for k in 0..16 {
      level = level_of(row[k])
      lows[k] = min(lows[k], level)
      highs[k] = max(highs[k], level)
      differences[k] |= level ^ first
      tops[k] = max(tops[k], these_parents[k])
    }

    prove every k in 0..16 {
      lows[k] == min(were_lows[k], level_of(scores[at + k]))
        and highs[k] == max(were_highs[k], level_of(scores[at + k]))
        and differences[k] == were_differences[k] | (level_of(scores[at + k]) ^ first)
        and tops[k] == max(were_tops[k], parents[at + k])
    }

    prove every k in 0..16 {
      differences[k].trailing_zeros() == min(
        were_differences[k].trailing_zeros(),
        (level_of(scores[at + k]) ^ first).trailing_zeros(),
      )
    } by {
      zeros_of_both(were_differences[k], level_of(scores[at + k]) ^ first)
    }

    prove every done in at..at + 16 {
      bounds(
        lows[done - at],
        highs[done - at],
        differences[done - at],
        tops[done - at],
        first,
        level_of(scores[done]),
        parents[done],
      )
    }

    spec checked = at + 16
  })

  var low = first, high = first, different: u32 = 0, highest_parent: u32 = 0
  for k in 0..16 {
    invariant low <= high and every lane in 0..k {
      low <= lows[lane]
        and highs[lane] <= high
        and tops[lane] <= highest_parent
        and different.trailing_zeros() <= differences[lane].trailing_zeros()
    }

    low = min(low, lows[k])
    high = max(high, highs[k])
    different |= differences[k]
    highest_parent = max(highest_parent, tops[k])
  }

  prove every at, score in scores {
    bounds(low, high, different, highest_parent, first, level_of(score), parents[at])
  }

  // A NaN's level is above infinity's.
  if high > level_of(F32.infinity()) or highest_parent >= candidates.parent_count { return none }

  shift = min(different.trailing_zeros(), 31)
  base = level_of(floor).clamp(low, high) >> shift
  arrival_bits = scores.size.bit_width()
  key_bits = arrival_bits + ((high >> shift) - base).bit_width()
  if key_bits > 32 { return none }

  layout = Layout { arrival_bits, key_bits, shift, base }
  prove every score in scores {
    not score.is_nan() and layout.holds(level_of(score), first, score >= floor)
  } by {
    keys.levels_are_in_order(score, floor)
    shifts_keep_order(level_of(floor).clamp(low, high), level_of(score), shift)
    shifts_keep_order(level_of(score), high, shift)
  }

  layout
}

// Stores the words of a batch's candidates that reach the floor, and pads them to whole rows.
// Returns how many words that makes, and the batch's lowest and highest states.
simd fn pack(
  candidates: Candidates,
  start: Size,
  floor: F32,
  layout: Layout,
  multiplier: u64,
  edit words: [u64; batch_size + 16],
) -> (Size, u64, u64) {
  spec last = min(start + batch_size, candidates.scores.size)

  require candidates.scores.size >= 16, start < candidates.scores.size
  claim result.0 <= batch_size and result.0 % 8 == 0
  claim are_packed(candidates, floor, layout, multiplier, start, last, words[..result.0])
  claim every at in start..last { result.1 <= candidates.states[at] <= result.2 }

  Candidates { scores, states, .. } = candidates
  (end, factor) = (min(start + batch_size, scores.size), multiplier <<% layout.key_bits)
  var count: Size = 0, lows = [u64.max_value(); 8], highs = [u64(0); 8]

  // A candidate that's in two rows only gives its slot the same word again.
  first = min(start, end - 16)
  spec var done = 0
  each_row<16>(end - first, offset => {
    invariant done - 16 < offset <= done and done % 16 == 0 and count <= done < end - first

    at = first + offset
    row = load<F32, 16>(scores, at)
    mask = masks.bitmask_x16(k => row[k] >= floor)
    short_keys = short_keys_of(row, at, layout)
    prove every k in 0..16 {
      identical(row[k], scores[at + k])
        and has_bit(mask, k) == (scores[at + k] >= floor)
        and short_keys[k] == short_key(candidates, layout, at + k)
    }

    for half in 0..2 {
      invariant count <= done + 8 * half
      invariant are_packed(
        candidates,
        floor,
        layout,
        multiplier,
        first,
        max(first + done, at + 8 * half),
        words[..count],
      )
      invariant are_spanned(states, first, max(first + done, at + 8 * half), lows, highs)

      spec (from, before) = (at + 8 * half, words[..count])
      these = load<u64, 8>(states, at + 8 * half)
      widen(edit lows, edit highs, these)
      var packed = [empty; 8]
      for k in 0..8 {
        packed[k] = (these[k] *% factor) | u64(short_keys[8 * half + k])
      }

      wanted = u8.wrap(mask >> (8 * half))
      proof row_is_packed(candidates, floor, layout, multiplier, from, packed[..], wanted)
      proof packing_goes_on(
        candidates,
        floor,
        layout,
        multiplier,
        first,
        max(first + done, from),
        from,
        from + 8,
        before,
        compaction.picked(packed[..], wanted, 8),
      )
      count = compaction.append_lanes(edit words, count, packed, wanted)
    }

    spec done = offset + 16
  })

  var low = u64.max_value(), high: u64 = 0
  for k in 0..8 {
    invariant every lane in 0..k { low <= lows[lane] and highs[lane] <= high }

    low = min(low, lows[k])
    high = max(high, highs[k])
  }

  spec unpadded = words[..count]
  store(edit words, count, [empty; 8])
  proof padding_changes_nothing(
    candidates,
    floor,
    layout,
    multiplier,
    first,
    start,
    end,
    unpadded,
    words[..count.round_up(8)],
  )
  (count.round_up(8), low, high)
}

// The lanes below the floor may wrap.
inline fn short_keys_of(row: [F32; 16], at: Size, layout: Layout) -> [u32; 16] {
  proved require at < 1 << 31
  claim every k in 0..16 { result[k] == layout.short_key(level_of(row[k]), u32(at + k)) }

  first_arrival = layout.last_arrival() -% u32(at)
  var short_keys = [u32(0); 16]
  for k in 0..16 {
    score = (level_of(row[k]) >> layout.shift) -% layout.base
    short_keys[k] = (score <<% layout.arrival_bits) | (first_arrival -% u32(k))
  }

  short_keys
}

inline fn widen(edit lows: [u64; 8], edit highs: [u64; 8], row: [u64; 8]) {
  claim every k in 0..8 {
    lows[k] == min((old lows)[k], row[k]) and highs[k] == max((old highs)[k], row[k])
  }

  for k in 0..8 {
    lows[k] = min(lows[k], row[k])
    highs[k] = max(highs[k], row[k])
  }
}

// Stores what each word's slot held before it.
simd fn offer(
  words: [u64],
  shift: Int,
  edit table: [u64],
  edit rivals: [u64],
  layout: ProofOnly<Layout>,
  seen: ProofOnly<List<u64>>,
  spills: ProofOnly<List<u64>>,
) {
  require rivals.size == words.size, 0 <= shift < 64, u64.max_value() >> shift < table.size
  proved require words.size % 8 == 0 and is_round(seen, table, spills, layout, 64 - shift)
  claim is_round(
    seen + words,
    table,
    spills + lost(words, rivals, layout, words.size),
    layout,
    64 - shift,
  )

  for at in 0..words.size - 7 by 8 {
    invariant at % 8 == 0 and at <= words.size

    for k in 0..8 {
      spec (was, were_rivals) = (table, rivals)
      word = words[at + k]
      edit slot = table[word >> shift]
      rival = slot
      rivals[at + k] = rival
      slot = max(rival, word)
      proof offering_goes_on(
        seen,
        words,
        at + k,
        spills,
        was,
        table,
        were_rivals,
        rivals,
        layout,
        64 - shift,
      )
    }
  }
}

inline fn has_spill(words: [u64], rivals: [u64], layout: Layout) -> Bool {
  proved require rivals.size == words.size and words.size % 8 == 0
  claim result or every at, word in words { spill_of(word, rivals[at], layout) == empty }

  var all = [empty; 8]
  for at in 0..words.size - 7 by 8 {
    invariant at % 8 == 0 and at <= words.size
    invariant if is_clear(all[..]) {
      every done in 0..at { spill_of(words[done], rivals[done], layout) == empty }
    }

    row = spills_of(words, rivals, at, layout)
    for k in 0..8 { all[k] |= row[k] }
  }

  compaction.nonzero_lanes(all) != 0
}

// A lane is empty if the word or its rival was, or if the two have the same state.
inline fn spills_of(words: [u64], rivals: [u64], at: Size, layout: Layout) -> [u64; 8] {
  proved require at + 8 <= words.size and rivals.size == words.size
  claim every k in 0..8 { result[k] == spill_of(words[at + k], rivals[at + k], layout) }

  (a, b) = (load<u64, 8>(words, at), load<u64, 8>(rivals, at))
  var row = [empty; 8]
  for k in 0..8 {
    row[k] = if (a[k] ^ b[k]) > layout.key_mask() { min(a[k], b[k]) } else { empty }
  }

  prove every k in 0..8 { row[k] == spill_of(a[k], b[k], layout) } by {
    words_compare(a[k], b[k], layout, 4)
  }

  row
}

inline fn rehash(spills: [u64], layout: Layout, edit words: [u64]) {
  proved require words.size == spills.size
  claim every at, spill in spills { words[at] == rehashed(spill, layout) }

  key_mask = layout.key_mask()
  for at, spill in spills {
    words[at] = ((spill & ~key_mask) *% remix) | (spill & key_mask)
  }
}

// Empties the table, adds its short keys after the first `found`, and returns the new number.
simd fn harvest(
  edit table: [u64],
  slot_bits: Int,
  layout: Layout,
  edit short_keys: List<u32>,
  found: Size,
) -> Size {
  proved require 4 <= slot_bits <= 31 and table.size >= 1 << slot_bits and found <= short_keys.size
  proved require every slot in 1 << slot_bits..table.size { table[slot] == empty }
  claim is_clear(table) and result <= short_keys.size
  claim short_keys[..result] == (old short_keys)[..found] + harvested(old table, layout)

  size = 1 << slot_bits
  prove size % 8 == 0
  var count = found
  for start in 0..size by batch_size {
    invariant start % 8 == 0
      and is_harvested(
        old table,
        table,
        min(start, size),
        layout,
        (old short_keys)[..found],
        short_keys,
        count,
      )

    short_keys.grow_to(count + batch_size, 0)
    spec held = count
    edit out = short_keys[..]
    for at in start..min(start + batch_size, size) by 8 {
      invariant at % 8 == 0 and at <= min(start + batch_size, size) and count <= held + at - start
      invariant is_harvested(old table, table, at, layout, (old short_keys)[..found], out, count)

      row = load<u64, 8>(table, at)
      store(edit table, at, [empty; 8])
      var short = [u32(0); 8]
      for k in 0..8 { short[k] = u32.wrap(row[k] & layout.key_mask()) }
      mask = compaction.nonzero_lanes(row)
      proof row_is_harvested(old table, layout, at, short[..], mask, 8)
      count = compaction.append_lanes(edit out, count, short, mask)
    }
  }

  proof empty_slots_add_nothing(old table, layout, size)
  count
}

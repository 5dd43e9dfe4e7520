// A shortcut for a step in which many candidates reach the floor, so that merging them is most of
// the work.
//
// If the states and the scores each lie in a narrow enough range, as on a grid with whole-number
// costs, a candidate fits in one word with nothing lost. From the top, a word has a hash that no
// other state in the range has, and then a short key: the score, and the arrival, inverted.
//
// A word's top bits pick its slot, which keeps the greatest word that it's given. So one comparison
// merges two candidates with the same state. Of two with different states, the lesser is spilled,
// as the rest of its state's will be, and the spills go through a further round with a new hash.

import masks
import ./compaction
import ./keys { level_of }
import ./network
import ./rows { each_row, load, store }
import ./rules { Candidates }

// This many words stay in the nearest cache from one loop to the next.
const batch_size = 512

// At least this many. More would spill less, but miss the cache more.
const slots_per_state = 2

// No candidate's word is 0, since there's room for one more arrival than the step has.
const empty: u64 = 0

// Any odd multiplier keeps different states apart. This one turns each into another.
const remix: u64 = 0xd134_2543_de82_ef95

// How a step's short keys are made. A score is its level, without the `shift` low bits that all the
// levels share, less `base`.
type Layout { arrival_bits: Int, key_bits: Int, shift: Int, base: u32 }
  where 1 <= arrival_bits <= 31 and arrival_bits <= key_bits <= 32 and 0 <= shift <= 31

fn Layout.last_arrival(self) -> u32 { (u32(1) << @arrival_bits) - 1 }

fn Layout.key_mask(self) -> u64 { (u64(1) << @key_bits) - 1 }

pub type Packer {
  // How many states the last call found, by which the next one sizes its table.
  state_count: Size = 1024,
  // This changes whenever it spills much. On a grid, one that spills nothing is soon found.
  multiplier: u64 = 0x9e37_79b9_7f4a_7c15,
  // Every slot is empty between rounds.
  table: List<u64> = [],
  spills: List<u64> = [],
}

pub fn Packer.new() -> Packer { Packer {} }

// Replaces `ranked` with the arrival of each state's best among the candidates that reach the
// floor, best first. Returns false if the step doesn't fit, or has an invalid candidate.
pub simd fn Packer.rank(
  edit self,
  candidates: Candidates,
  floor: F32,
  edit ranked: List<u32>,
) -> Bool {
  require candidates.scores.size >= 16
  claim if result {
    candidates.are_valid()
      and candidates.is_opening(ranked)
      and candidates.goes_down_to(ranked, floor)
  }

  layout = choose_layout(candidates, floor) else return false
  count = candidates.scores.size
  var slot_bits = @make_room(min(@state_count, count))
  var words = [empty; batch_size + 16], rivals = [empty; batch_size]
  var lowest = u64.max_value(), highest: u64 = 0, spilled: Size = 0
  for start in 0..count by batch_size {
    (size, low, high) = pack(candidates, start, floor, layout, @multiplier, edit words)
    (lowest, highest) = (min(lowest, low), max(highest, high))
    spilled = @enter(words[..size], layout, slot_bits, edit rivals[..size], spilled)
  }

  var found = harvest(edit @table[..1 << slot_bits], layout, edit ranked, 0)
  if (highest - lowest) >> (64 - layout.key_bits) != 0 { return false }
  if spilled > count / 256 { @multiplier *%= remix }

  // A round's spills take the place of those that it has already read.
  while spilled > 0 {
    slot_bits = @make_room(spilled)
    total = spilled.round_up(8)
    @spills.truncate(spilled)
    @spills.grow_to(total, empty)
    spilled = 0
    for start in 0..total by batch_size {
      size = min(batch_size, total - start)
      rehash(@spills[start..start + size], layout, edit words[..size])
      spilled = @enter(words[..size], layout, slot_bits, edit rivals[..size], spilled)
    }

    found = harvest(edit @table[..1 << slot_bits], layout, edit ranked, found)
  }

  @state_count = found
  ranked.truncate(found)
  network.sort_short(edit ranked)
  last_arrival = layout.last_arrival()
  for edit key in ranked { key = ~key & last_arrival }
  true
}

// Makes the table large enough for this many states, and returns how many bits pick a slot.
fn Packer.make_room(edit self, state_count: Size) -> Int {
  slot_bits = (slots_per_state * state_count).bit_width().clamp(4, 31)
  @table.grow_to(1 << slot_bits, empty)
  slot_bits
}

// Gives whole rows of words to their slots, and returns the new number of spills.
inline fn Packer.enter(
  edit self,
  words: [u64],
  layout: Layout,
  slot_bits: Int,
  edit rivals: [u64],
  spilled: Size,
) -> Size {
  offer(words, 64 - slot_bits, edit @table, edit rivals)
  if not has_spill(words, rivals, layout) { return spilled }

  @spills.grow_to(spilled + words.size, empty)
  var count = spilled
  for at in 0..words.size - 7 by 8 {
    row = spills_of(words, rivals, at, layout)
    count = compaction.append_lanes(edit @spills, count, row, compaction.nonzero_lanes(row))
  }

  count
}

// Checks the candidates, and returns none if one is invalid or their keys need over 32 bits.
simd fn choose_layout(candidates: Candidates, floor: F32) -> Layout? {
  require candidates.scores.size >= 16

  Candidates { scores, parents, .. } = candidates
  first = level_of(scores[0])
  var lows = [first; 16], highs = [first; 16], differences = [u32(0); 16], tops = [u32(0); 16]
  each_row<16>(scores.size, at => {
    (row, these_parents) = (load<F32, 16>(scores, at), load<u32, 16>(parents, at))
    for k in 0..16 {
      level = level_of(row[k])
      lows[k] = min(lows[k], level)
      highs[k] = max(highs[k], level)
      differences[k] |= level ^ first
      tops[k] = max(tops[k], these_parents[k])
    }
  })

  var low = first, high = first, different: u32 = 0, highest_parent: u32 = 0
  for k in 0..16 {
    low = min(low, lows[k])
    high = max(high, highs[k])
    different |= differences[k]
    highest_parent = max(highest_parent, tops[k])
  }

  // A NaN's level is above infinity's.
  if high > level_of(F32.infinity()) or highest_parent >= candidates.parent_count { return none }

  shift = min(different.trailing_zeros(), 31)
  base = level_of(floor).clamp(low, high) >> shift
  arrival_bits = scores.size.bit_width()
  key_bits = arrival_bits + ((high >> shift) - base).bit_width()
  if key_bits <= 32 { Layout { arrival_bits, key_bits, shift, base } } else { none }
}

// Stores the words of a batch's candidates that reach the floor, and pads them to whole rows.
// Returns how many words that makes, and the batch's lowest and highest states.
simd fn pack(
  candidates: Candidates,
  start: Size,
  floor: F32,
  layout: Layout,
  multiplier: u64,
  edit words: [u64; batch_size + 16],
) -> (Size, u64, u64) {
  require candidates.scores.size >= 16, start < candidates.scores.size

  Candidates { scores, states, .. } = candidates
  (end, factor) = (min(start + batch_size, scores.size), multiplier <<% layout.key_bits)
  var count: Size = 0, lows = [u64.max_value(); 8], highs = [u64(0); 8]

  // A candidate that's in two rows only gives its slot the same word again.
  first = min(start, end - 16)
  each_row<16>(end - first, offset => {
    at = first + offset
    row = load<F32, 16>(scores, at)
    mask = masks.bitmask_x16(k => row[k] >= floor)

    // The lanes below the floor may wrap.
    first_arrival = layout.last_arrival() -% u32(at)
    var short_keys = [u32(0); 16]
    for k in 0..16 {
      score = (level_of(row[k]) >> layout.shift) -% layout.base
      short_keys[k] = (score <<% layout.arrival_bits) | (first_arrival -% u32(k))
    }

    for half in 0..2 {
      var packed = load<u64, 8>(states, at + 8 * half)
      for k in 0..8 {
        lows[k] = min(lows[k], packed[k])
        highs[k] = max(highs[k], packed[k])
        packed[k] = (packed[k] *% factor) | u64(short_keys[8 * half + k])
      }

      count = compaction.append_lanes(edit words, count, packed, u8.wrap(mask >> (8 * half)))
    }
  })

  var low = u64.max_value(), high: u64 = 0
  for k in 0..8 {
    low = min(low, lows[k])
    high = max(high, highs[k])
  }

  store(edit words, count, [empty; 8])
  (count.round_up(8), low, high)
}

// Stores what each word's slot held before it.
simd fn offer(words: [u64], shift: Int, edit table: [u64], edit rivals: [u64]) {
  require rivals.size == words.size, 0 <= shift < 64, u64.max_value() >> shift < table.size

  for at in 0..words.size - 7 by 8 {
    for k in 0..8 {
      word = words[at + k]
      edit slot = table[word >> shift]
      rival = slot
      rivals[at + k] = rival
      slot = max(rival, word)
    }
  }
}

inline fn has_spill(words: [u64], rivals: [u64], layout: Layout) -> Bool {
  var all = [empty; 8]
  for at in 0..words.size - 7 by 8 {
    row = spills_of(words, rivals, at, layout)
    for k in 0..8 { all[k] |= row[k] }
  }

  compaction.nonzero_lanes(all) != 0
}

// A lane is empty if the word or its rival was, or if the two have the same state.
inline fn spills_of(words: [u64], rivals: [u64], at: Size, layout: Layout) -> [u64; 8] {
  (a, b) = (load<u64, 8>(words, at), load<u64, 8>(rivals, at))
  var row = [empty; 8]
  for k in 0..8 {
    row[k] = if (a[k] ^ b[k]) > layout.key_mask() { min(a[k], b[k]) } else { empty }
  }

  row
}

inline fn rehash(spills: [u64], layout: Layout, edit words: [u64]) {
  key_mask = layout.key_mask()
  for at, spill in spills {
    words[at] = ((spill & ~key_mask) *% remix) | (spill & key_mask)
  }
}

// Empties the table, adds its short keys after the first `found`, and returns the new number.
simd fn harvest(
  edit table: [u64],
  layout: Layout,
  edit short_keys: List<u32>,
  found: Size,
) -> Size {
  var count = found
  for start in 0..table.size by batch_size {
    short_keys.grow_to(count + batch_size, 0)
    edit slots = table[start..min(start + batch_size, table.size)]
    edit out = short_keys[..]
    for at in 0..slots.size - 7 by 8 {
      row = load<u64, 8>(slots, at)
      store(edit slots, at, [empty; 8])
      var short = [u32(0); 8]
      for k in 0..8 { short[k] = u32.wrap(row[k] & layout.key_mask()) }
      count = compaction.append_lanes(edit out, count, short, compaction.nonzero_lanes(row))
    }
  }

  count
}

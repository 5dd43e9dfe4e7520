// Why the words lose nothing, and why the rounds find each state's best.

part of packed

// Short keys.

spec fn bounds(
  low: u32,
  high: u32,
  different: u32,
  highest_parent: u32,
  first: u32,
  level: u32,
  parent: u32,
) -> Bool {
  low <= level <= high
    and parent <= highest_parent
    and different.trailing_zeros() <= (level ^ first).trailing_zeros()
}

spec fn Layout.holds(self, level: u32, first: u32, is_reaching: Bool) -> Bool {
  @shift <= (level ^ first).trailing_zeros()
    and (not is_reaching or 0 <= Int(level >> @shift) - @base < 1 << (@key_bits - @arrival_bits))
}

spec fn fits(candidates: Candidates, floor: F32, layout: Layout) -> Bool {
  candidates.are_valid()
    and 0 < candidates.scores.size < 1 << layout.arrival_bits
    and every score in candidates.scores {
      layout.holds(level_of(score), level_of(candidates.scores[0]), score >= floor)
    }
}

spec fn Layout.short_key(self, level: u32, arrival: u32) -> u32 {
  (((level >> @shift) -% @base) <<% @arrival_bits) | (@last_arrival() -% arrival)
}

spec fn short_key(candidates: Candidates, layout: Layout, at: Int) -> u32 {
  opaque
  if 0 <= at < candidates.scores.size {
    layout.short_key(level_of(candidates.scores[at]), u32(at))
  } else {
    0
  }
}

spec fn Layout.arrival(self, short: u32) -> Int {
  opaque

  claim result >= 0

  Int(~short & @last_arrival())
}

spec fn reaches(candidates: Candidates, floor: F32, at: Int) -> Bool {
  0 <= at < candidates.scores.size and candidates.scores[at] >= floor
}

proof fn zeros_of_both(a: u32, b: u32) {
  claim (a | b).trailing_zeros() == min(a.trailing_zeros(), b.trailing_zeros()) by bits
}

proof fn shifts_keep_order(a: u32, b: u32, shift: Int) {
  require 0 <= shift <= 31
  claim if a <= b { a >> shift <= b >> shift } by bits
}

proof fn shifts_lose_nothing(a: u32, b: u32, first: u32, shift: Int) {
  require 0 <= shift <= 31,
    shift <= (a ^ first).trailing_zeros(),
    shift <= (b ^ first).trailing_zeros()
  claim (a < b) == (a >> shift < b >> shift) by bits
}

proof fn fields_read_back(score: u32, arrival: u32, arrival_bits: Int, key_bits: Int) {
  require 1 <= arrival_bits <= 31, arrival_bits <= key_bits <= 32
  require score < 1 << (key_bits - arrival_bits), arrival < (1 << arrival_bits) - 1

  spec last = (u32(1) << arrival_bits) - 1
  spec short = (score <<% arrival_bits) | (u32(last) -% arrival)
  claim 0 < short < 1 << key_bits
    and ~short & u32(last) == arrival
    and short >> arrival_bits == score by bits
}

proof fn fields_compare(a: u32, b: u32, arrival_bits: Int) {
  require 1 <= arrival_bits <= 31

  spec last = u32((u32(1) << arrival_bits) - 1)
  claim (a < b)
    == (a >> arrival_bits < b >> arrival_bits
      or (a >> arrival_bits == b >> arrival_bits and ~a & last > ~b & last)) by bits
}

proof fn short_keys_compare(candidates: Candidates, floor: F32, layout: Layout, a: Int, b: Int) {
  require fits(candidates, floor, layout),
    reaches(candidates, floor, a),
    reaches(candidates, floor, b)
  claim 0 < short_key(candidates, layout, a) < 1 << layout.key_bits
    and layout.arrival(short_key(candidates, layout, a)) == a
  claim (short_key(candidates, layout, a) < short_key(candidates, layout, b))
    == (candidates.key(a) < candidates.key(b))

  (x, y, first) =
    (level_of(candidates.scores[a]), level_of(candidates.scores[b]), level_of(candidates.scores[0]))
  fields_read_back((x >> layout.shift) -% layout.base, u32(a), layout.arrival_bits, layout.key_bits)
  fields_read_back((y >> layout.shift) -% layout.base, u32(b), layout.arrival_bits, layout.key_bits)
  fields_compare(
    short_key(candidates, layout, a),
    short_key(candidates, layout, b),
    layout.arrival_bits,
  )
  shifts_lose_nothing(x, y, first, layout.shift)
  shifts_lose_nothing(y, x, first, layout.shift)
}

// All that the rest of the proof knows of short keys.
proof fn short_keys_stand_in(candidates: Candidates, floor: F32, layout: Layout) {
  require fits(candidates, floor, layout)
  claim every a in 0..candidates.scores.size {
    if reaches(candidates, floor, a) {
      0 < short_key(candidates, layout, a) < 1 << layout.key_bits
        and layout.arrival(short_key(candidates, layout, a)) == a
    }
  } by {
    short_keys_compare(candidates, floor, layout, a, a)
  }

  claim every a in 0..candidates.scores.size {
    every b in 0..candidates.scores.size {
      if reaches(candidates, floor, a) and reaches(candidates, floor, b) {
        (short_key(candidates, layout, a) < short_key(candidates, layout, b))
          == (candidates.key(a) < candidates.key(b))
      }
    }
  } by {
    short_keys_compare(candidates, floor, layout, a, b)
  }
}

proof fn better_ones_reach(candidates: Candidates, floor: F32, at: Int) {
  require candidates.are_valid(), reaches(candidates, floor, at)
  claim every other in 0..candidates.scores.size {
    reaches(candidates, floor, other) or candidates.key(other) < candidates.key(at)
  } by {
    keys_follow_scores(candidates, other, at)
  }
}

// Words.

spec fn Layout.hash(self, word: u64) -> u64 {
  opaque
  word >> @key_bits
}

spec fn Layout.short(self, word: u64) -> u32 {
  opaque
  u32.wrap(word & @key_mask())
}

spec fn slot_of(word: u64, slot_bits: Int) -> Int {
  opaque

  claim result >= 0

  if 4 <= slot_bits <= 31 { Int(word >> (64 - slot_bits)) } else { 0 }
}

spec fn word_of(candidates: Candidates, layout: Layout, multiplier: u64, at: Int) -> u64 {
  opaque
  ((candidates.states.get(at) else 0) *% (multiplier <<% layout.key_bits))
    | u64(short_key(candidates, layout, at))
}

spec fn rehashed(word: u64, layout: Layout) -> u64 {
  opaque
  ((word & ~layout.key_mask()) *% remix) | (word & layout.key_mask())
}

spec fn spill_of(word: u64, rival: u64, layout: Layout) -> u64 {
  if layout.hash(word) != layout.hash(rival) { min(word, rival) } else { empty }
}

proof fn bits_compare(a: u64, b: u64, key_bits: Int, slot_bits: Int) {
  require 1 <= key_bits <= 32, 4 <= slot_bits <= 31

  spec mask = u64((u64(1) << key_bits) - 1)
  claim ((a ^ b) > mask) == (a >> key_bits != b >> key_bits) by bits
  claim (a < b)
    == (a >> key_bits < b >> key_bits
      or (a >> key_bits == b >> key_bits and u32.wrap(a & mask) < u32.wrap(b & mask))) by bits
  claim if a >> key_bits == b >> key_bits { a >> (64 - slot_bits) == b >> (64 - slot_bits) } by bits
  claim a >> (64 - slot_bits) < 1 << slot_bits by bits
}

proof fn words_compare(a: u64, b: u64, layout: Layout, slot_bits: Int) {
  require 4 <= slot_bits <= 31
  claim ((a ^ b) > layout.key_mask()) == (layout.hash(a) != layout.hash(b))
  claim (a < b)
    == (layout.hash(a) < layout.hash(b)
      or (layout.hash(a) == layout.hash(b) and layout.short(a) < layout.short(b)))
  claim if layout.hash(a) == layout.hash(b) { slot_of(a, slot_bits) == slot_of(b, slot_bits) }
  claim slot_of(a, slot_bits) < 1 << slot_bits and layout.short(empty) == 0

  bits_compare(a, b, layout.key_bits, slot_bits)
}

spec fn compare_by_fields(a: u64, b: u64, layout: Layout, slot_bits: Int) -> Bool {
  (a < b)
      == (layout.hash(a) < layout.hash(b)
        or (layout.hash(a) == layout.hash(b) and layout.short(a) < layout.short(b)))
    and (layout.hash(a) != layout.hash(b) or slot_of(a, slot_bits) == slot_of(b, slot_bits))
}

proof fn all_words_compare(layout: Layout, slot_bits: Int) {
  require 4 <= slot_bits <= 31
  claim every a: u64 {
    every b: u64 { compare_by_fields(a, b, layout, slot_bits) }
  } by {
    words_compare(a, b, layout, slot_bits)
  }
}

// An odd multiplier keeps numbers apart.

proof fn odd_factor_cancels(n: Int, odd: Int, bits: Int) {
  require n >= 0, odd > 0, odd % 2 == 1, 0 <= bits <= 64, (n * odd) % (1 << bits) == 0
  decreases bits
  claim n % (1 << bits) == 0

  if bits > 0 { odd_factor_cancels(n / 2, odd, bits - 1) }
}

proof fn odd_products_differ(a: u64, b: u64, odd: u64) {
  require odd % 2 == 1
  claim if a *% odd == b *% odd { a == b }

  if a *% odd == b *% odd {
    gap = Int(max(a, b)) - Int(min(a, b))
    odd_factor_cancels(gap, odd, 64)
  }
}

proof fn shift_moves_over(state: u64, multiplier: u64, bits: Int) {
  require 1 <= bits <= 32
  claim state *% (multiplier <<% bits) == (state <<% bits) *% multiplier
  claim state *% (multiplier <<% bits) == (state *% multiplier) <<% bits
}

proof fn fields_of_word(high: u64, short: u32, bits: Int) {
  require 1 <= bits <= 32, short < 1 << bits

  spec word = (high <<% bits) | u64(short)
  claim u32.wrap(word & u64((u64(1) << bits) - 1)) == short
    and (word >> bits) <<% bits == high <<% bits by bits
  claim word >> bits == (high <<% bits) >> bits by bits
}

proof fn near_states_differ(a: u64, b: u64, lowest: u64, highest: u64, bits: Int) {
  require 1 <= bits <= 32,
    lowest <= a <= highest,
    lowest <= b <= highest,
    (highest -% lowest) >> (64 - bits) == 0
  claim if a <<% bits == b <<% bits { a == b }
}

proof fn word_reads_back(
  candidates: Candidates,
  floor: F32,
  layout: Layout,
  multiplier: u64,
  at: Int,
) {
  require fits(candidates, floor, layout), reaches(candidates, floor, at)

  spec word = word_of(candidates, layout, multiplier, at)
  spec product = (candidates.states[at] <<% layout.key_bits) *% multiplier
  claim word != empty
    and layout.short(word) == short_key(candidates, layout, at)
    and layout.arrival(layout.short(word)) == at
  claim layout.hash(word) <<% layout.key_bits == product
    and layout.hash(word) == product >> layout.key_bits

  short_keys_compare(candidates, floor, layout, at, at)
  shift_moves_over(candidates.states[at], multiplier, layout.key_bits)
  fields_of_word(
    candidates.states[at] *% multiplier,
    short_key(candidates, layout, at),
    layout.key_bits,
  )
  unfold word_of(candidates, layout, multiplier, at)
}

proof fn fields_of_spill(word: u64, bits: Int) {
  require 1 <= bits <= 32

  spec mask = u64((u64(1) << bits) - 1)
  claim word & ~mask == (word >> bits) <<% bits
    and ((word >> bits) <<% bits) >> bits == word >> bits by bits
  claim word & mask == u32.wrap(word & mask) and word & mask < 1 << bits by bits
}

proof fn rehash_reads_back(word: u64, layout: Layout) {
  spec product = (layout.hash(word) <<% layout.key_bits) *% remix
  claim layout.short(rehashed(word, layout)) == layout.short(word)
    and rehashed(empty, layout) == empty
  claim layout.hash(rehashed(word, layout)) <<% layout.key_bits == product
    and layout.hash(rehashed(word, layout)) == product >> layout.key_bits
  claim (layout.hash(word) <<% layout.key_bits) >> layout.key_bits == layout.hash(word)

  fields_of_spill(word, layout.key_bits)
  shift_moves_over(layout.hash(word), remix, layout.key_bits)
  fields_of_word(layout.hash(word) *% remix, layout.short(word), layout.key_bits)
}

proof fn rehash_keeps_apart(a: u64, b: u64, layout: Layout) {
  claim (layout.hash(rehashed(a, layout)) == layout.hash(rehashed(b, layout)))
    == (layout.hash(a) == layout.hash(b))

  rehash_reads_back(a, layout)
  rehash_reads_back(b, layout)
  odd_products_differ(layout.hash(a) <<% layout.key_bits, layout.hash(b) <<% layout.key_bits, remix)
}

// Packing.

// The words are those of candidates that reach the floor, and include all of those in from..to.
spec fn are_packed(
  candidates: Candidates,
  floor: F32,
  layout: Layout,
  multiplier: u64,
  from: Int,
  to: Int,
  words: [u64],
) -> Bool {
  (every word in words {
    word == empty or any at in 0..candidates.scores.size {
      reaches(candidates, floor, at) and word == word_of(candidates, layout, multiplier, at)
    }
  })
    and every at in from..to {
      if reaches(candidates, floor, at) { words.has(word_of(candidates, layout, multiplier, at)) }
    }
}

spec fn are_spanned(states: [u64], from: Int, to: Int, lows: [u64; 8], highs: [u64; 8]) -> Bool {
  0 <= from and to <= states.size and every at in from..to {
    any k in 0..8 { lows[k] <= states[at] <= highs[k] }
  }
}

proof fn row_is_packed(
  candidates: Candidates,
  floor: F32,
  layout: Layout,
  multiplier: u64,
  from: Int,
  row: [u64],
  mask: u8,
) {
  require row.size == 8,
    every k in 0..8 {
      row[k] == word_of(candidates, layout, multiplier, from + k)
        and has_bit(mask, k) == reaches(candidates, floor, from + k)
    }

  claim are_packed(
    candidates,
    floor,
    layout,
    multiplier,
    from,
    from + 8,
    compaction.picked(row, mask, 8),
  )
}

proof fn packing_goes_on(
  candidates: Candidates,
  floor: F32,
  layout: Layout,
  multiplier: u64,
  start: Int,
  done: Int,
  from: Int,
  to: Int,
  before: [u64],
  added: [u64],
) {
  require from <= done,
    are_packed(candidates, floor, layout, multiplier, start, done, before),
    are_packed(candidates, floor, layout, multiplier, from, to, added)
  claim are_packed(candidates, floor, layout, multiplier, start, max(done, to), before + added)
}

proof fn padding_changes_nothing(
  candidates: Candidates,
  floor: F32,
  layout: Layout,
  multiplier: u64,
  first: Int,
  start: Int,
  end: Int,
  words: [u64],
  padded: [u64],
) {
  require first <= start,
    are_packed(candidates, floor, layout, multiplier, first, end, words),
    words.size <= padded.size
  require every k, word in padded {
    word == if k < words.size { words[k] } else { empty }
  }

  claim are_packed(candidates, floor, layout, multiplier, start, end, padded)
}

// One round, in terms of its words alone.

spec fn is_clear(table: [u64]) -> Bool {
  every word in table { word == empty }
}

// Each slot has the greatest word that it was given. For every other hash, the greatest is spilled.
spec fn is_round(seen: [u64], table: [u64], spills: [u64], layout: Layout, slot_bits: Int) -> Bool {
  4 <= slot_bits <= 31
    and table.size >= 1 << slot_bits
    and (every slot, word in table {
      word == empty
        or (slot < 1 << slot_bits and slot_of(word, slot_bits) == slot and seen.has(word))
    })
    and (every spill in spills {
      spill != empty
        and seen.has(spill)
        and layout.hash(spill) < layout.hash(holder(table, spill, slot_bits))
    })
    and every word in seen {
      word == empty
        or (word <= holder(table, word, slot_bits)
          and (layout.hash(word) == layout.hash(holder(table, word, slot_bits))
            or any spill in spills { layout.hash(spill) == layout.hash(word) and spill >= word }))
    }
}

spec fn holder(table: [u64], word: u64, slot_bits: Int) -> u64 {
  table.get(slot_of(word, slot_bits)) else empty
}

// The spills of the first `count` words.
spec fn lost(words: [u64], rivals: [u64], layout: Layout, count: Int) -> [u64] {
  if count <= 0 or count > min(words.size, rivals.size) { return [] }

  spill = spill_of(words[count - 1], rivals[count - 1], layout)
  lost(words, rivals, layout, count - 1) + if spill != empty { [spill] } else { [] }
}

proof fn later_rivals_are_ignored(words: [u64], a: [u64], b: [u64], layout: Layout, count: Int) {
  require a.size == b.size, 0 <= count <= a.size, every k in 0..count { a[k] == b[k] }
  claim lost(words, a, layout, count) == lost(words, b, layout, count)

  if count > 0 { later_rivals_are_ignored(words, a, b, layout, count - 1) }
}

proof fn none_are_lost(words: [u64], rivals: [u64], layout: Layout, count: Int) {
  require rivals.size == words.size,
    0 <= count <= words.size,
    every at, word in words { spill_of(word, rivals[at], layout) == empty }
  claim lost(words, rivals, layout, count).size == 0

  if count > 0 { none_are_lost(words, rivals, layout, count - 1) }
}

proof fn row_is_lost(
  words: [u64],
  rivals: [u64],
  layout: Layout,
  at: Int,
  row: [u64],
  mask: u8,
  count: Int,
) {
  require rivals.size == words.size, 0 <= at, at + 8 <= words.size, row.size == 8, 0 <= count <= 8
  require every k in 0..8 {
    row[k] == spill_of(words[at + k], rivals[at + k], layout)
      and has_bit(mask, k) == (row[k] != empty)
  }

  claim lost(words, rivals, layout, at + count)
    == lost(words, rivals, layout, at) + compaction.picked(row, mask, count)

  if count > 0 { row_is_lost(words, rivals, layout, at, row, mask, count - 1) }
}

proof fn offering_goes_on(
  seen: [u64],
  words: [u64],
  at: Int,
  spills: [u64],
  was: [u64],
  table: [u64],
  were_rivals: [u64],
  rivals: [u64],
  layout: Layout,
  slot_bits: Int,
) {
  require 0 <= at < words.size, were_rivals.size == words.size
  require is_round(
    seen + words[..at],
    was,
    spills + lost(words, were_rivals, layout, at),
    layout,
    slot_bits,
  )
  require slot_of(words[at], slot_bits) < was.size
  require rivals == were_rivals.with_item_at(at, was[slot_of(words[at], slot_bits)])
  require table == was.with_item_at(slot_of(words[at], slot_bits), max(rivals[at], words[at]))
  claim is_round(
    seen + words[..at + 1],
    table,
    spills + lost(words, rivals, layout, at + 1),
    layout,
    slot_bits,
  )

  later_rivals_are_ignored(words, were_rivals, rivals, layout, at)
  one_word_is_offered(
    seen + words[..at],
    was,
    spills + lost(words, were_rivals, layout, at),
    layout,
    slot_bits,
    words[at],
    table,
    spills + lost(words, rivals, layout, at + 1),
  )
}

proof fn one_word_is_offered(
  seen: [u64],
  was: [u64],
  spilled: [u64],
  layout: Layout,
  slot_bits: Int,
  word: u64,
  table: [u64],
  spills: [u64],
) {
  spec rival = holder(was, word, slot_bits)
  spec spill = spill_of(word, rival, layout)

  require is_round(seen, was, spilled, layout, slot_bits), slot_of(word, slot_bits) < was.size
  require table == was.with_item_at(slot_of(word, slot_bits), max(rival, word))
  require spills == spilled + if spill != empty { [spill] } else { [] }

  claim is_round(seen + [word], table, spills, layout, slot_bits)

  words_compare(word, rival, layout, slot_bits)
}

spec fn harvested(table: [u64], layout: Layout) -> [u32] {
  table.filter(word => word != empty).map(word => layout.short(word))
}

spec fn is_harvested(
  full: [u64],
  table: [u64],
  end: Int,
  layout: Layout,
  known: [u32],
  short_keys: [u32],
  count: Int,
) -> Bool {
  0 <= end <= table.size
    and table.size == full.size
    and 0 <= count <= short_keys.size
    and (every slot, word in table {
      word == if slot < end { empty } else { full[slot] }
    })
    and short_keys[..count] == known + harvested(full[..end], layout)
}

proof fn row_is_harvested(table: [u64], layout: Layout, at: Int, row: [u32], mask: u8, count: Int) {
  require 0 <= at, at + 8 <= table.size, row.size == 8, 0 <= count <= 8
  require every k in 0..8 {
    row[k] == layout.short(table[at + k]) and has_bit(mask, k) == (table[at + k] != empty)
  }

  claim harvested(table[..at + count], layout)
    == harvested(table[..at], layout) + compaction.picked(row, mask, count)

  if count > 0 { row_is_harvested(table, layout, at, row, mask, count - 1) }
}

proof fn empty_slots_add_nothing(table: [u64], layout: Layout, size: Int) {
  require 0 <= size <= table.size, every slot in size..table.size { table[slot] == empty }
  claim harvested(table[..size], layout) == harvested(table, layout)
}

// What's been found between rounds, and what's still to be.

spec fn is_short_key(candidates: Candidates, floor: F32, layout: Layout, short: u32) -> Bool {
  reaches(candidates, floor, layout.arrival(short))
    and short == short_key(candidates, layout, layout.arrival(short))
}

spec fn state_of(candidates: Candidates, layout: Layout, short: u32) -> u64 {
  candidates.states.get(layout.arrival(short)) else 0
}

spec fn are_words(candidates: Candidates, floor: F32, layout: Layout, words: [u64]) -> Bool {
  every word in words {
    word == empty or is_short_key(candidates, floor, layout, layout.short(word))
  }
}

spec fn are_found(candidates: Candidates, floor: F32, layout: Layout, found: [u32]) -> Bool {
  found.all_distinct(short => short) and every short in found {
    is_short_key(candidates, floor, layout, short) and candidates.is_best(layout.arrival(short))
  }
}

// Two of the words have the same hash just if they have the same state, which isn't found yet. They
// include the best of each state that isn't.
spec fn are_pending(
  candidates: Candidates,
  floor: F32,
  layout: Layout,
  found: [u32],
  words: [u64],
) -> Bool {
  are_found(candidates, floor, layout, found)
    and are_words(candidates, floor, layout, words)
    and (every a in words {
      every b in words {
        a == empty
          or b == empty
          or (layout.hash(a) == layout.hash(b))
            == (state_of(candidates, layout, layout.short(a))
              == state_of(candidates, layout, layout.short(b)))
      }
    })
    and (every word in words {
      every short in found {
        word == empty
          or state_of(candidates, layout, layout.short(word)) != state_of(candidates, layout, short)
      }
    })
    and every at in 0..candidates.scores.size {
      if reaches(candidates, floor, at) and candidates.is_best(at) {
        found.has(short_key(candidates, layout, at)) or any word in words {
          word != empty and layout.short(word) == short_key(candidates, layout, at)
        }
      }
    }
}

proof fn packed_are_words(
  candidates: Candidates,
  floor: F32,
  layout: Layout,
  multiplier: u64,
  words: [u64],
) {
  require fits(candidates, floor, layout),
    are_packed(candidates, floor, layout, multiplier, 0, candidates.scores.size, words)
  claim are_words(candidates, floor, layout, words)
  claim every word in words {
    word == empty
      or word == word_of(candidates, layout, multiplier, layout.arrival(layout.short(word)))
  }

  claim every at in 0..candidates.scores.size {
    if reaches(candidates, floor, at) {
      any word in words {
        word != empty and layout.short(word) == short_key(candidates, layout, at)
      }
    }
  }

  prove every at in 0..candidates.scores.size {
    if reaches(candidates, floor, at) {
      word = word_of(candidates, layout, multiplier, at)
      word != empty
        and layout.short(word) == short_key(candidates, layout, at)
        and layout.arrival(layout.short(word)) == at
    }
  } by {
    word_reads_back(candidates, floor, layout, multiplier, at)
  }
}

proof fn hashes_differ(
  candidates: Candidates,
  floor: F32,
  layout: Layout,
  multiplier: u64,
  lowest: u64,
  highest: u64,
  a: Int,
  b: Int,
) {
  require fits(candidates, floor, layout),
    reaches(candidates, floor, a),
    reaches(candidates, floor, b),
    multiplier % 2 == 1
  require every state in candidates.states { lowest <= state <= highest },
    (highest -% lowest) >> (64 - layout.key_bits) == 0
  claim (layout.hash(word_of(candidates, layout, multiplier, a))
      == layout.hash(word_of(candidates, layout, multiplier, b)))
    == (candidates.states[a] == candidates.states[b])

  word_reads_back(candidates, floor, layout, multiplier, a)
  word_reads_back(candidates, floor, layout, multiplier, b)
  odd_products_differ(
    candidates.states[a] <<% layout.key_bits,
    candidates.states[b] <<% layout.key_bits,
    multiplier,
  )
  near_states_differ(candidates.states[a], candidates.states[b], lowest, highest, layout.key_bits)
}

proof fn packed_are_pending(
  candidates: Candidates,
  floor: F32,
  layout: Layout,
  multiplier: u64,
  lowest: u64,
  highest: u64,
  words: [u64],
) {
  require fits(candidates, floor, layout),
    are_packed(candidates, floor, layout, multiplier, 0, candidates.scores.size, words),
    multiplier % 2 == 1
  require every state in candidates.states { lowest <= state <= highest },
    (highest -% lowest) >> (64 - layout.key_bits) == 0
  claim are_pending(candidates, floor, layout, [], words)

  packed_are_words(candidates, floor, layout, multiplier, words)
  prove every a in words {
    every b in words {
      a == empty
        or b == empty
        or (layout.hash(a) == layout.hash(b))
          == (state_of(candidates, layout, layout.short(a))
            == state_of(candidates, layout, layout.short(b)))
    }
  } by {
    hashes_differ(
      candidates,
      floor,
      layout,
      multiplier,
      lowest,
      highest,
      layout.arrival(layout.short(a)),
      layout.arrival(layout.short(b)),
    )
  }
}

proof fn rehashed_are_pending(
  candidates: Candidates,
  floor: F32,
  layout: Layout,
  found: [u32],
  spills: [u64],
  padded: [u64],
  words: [u64],
) {
  require fits(candidates, floor, layout),
    are_pending(candidates, floor, layout, found, spills),
    spills.size <= padded.size
  require every k, word in padded {
    word == if k < spills.size { spills[k] } else { empty }
  }

  require words == padded.map(word => rehashed(word, layout))
  claim are_pending(candidates, floor, layout, found, words)
  claim every k, spill in spills { spill == empty or words[k] != empty }

  short_keys_stand_in(candidates, floor, layout)
  prove every k, word in words {
    layout.short(word) == layout.short(padded[k]) and (word == empty) == (padded[k] == empty)
  } by {
    rehash_reads_back(padded[k], layout)
  }

  prove every k, spill in spills {
    layout.short(words[k]) == layout.short(spill) and (words[k] == empty) == (spill == empty)
  }

  prove every j in 0..words.size {
    every i in 0..words.size {
      (layout.hash(words[i]) == layout.hash(words[j]))
        == (layout.hash(padded[i]) == layout.hash(padded[j]))
    }
  } by {
    rehash_keeps_apart(padded[i], padded[j], layout)
  }
}

// The best of a word's state is among the words, with the same hash, and no less.
proof fn word_has_best(
  candidates: Candidates,
  floor: F32,
  layout: Layout,
  found: [u32],
  words: [u64],
  word: u64,
) {
  require fits(candidates, floor, layout),
    are_pending(candidates, floor, layout, found, words),
    words.has(word),
    word != empty
  claim any best in words {
    best != empty
      and layout.hash(best) == layout.hash(word)
      and best >= word
      and candidates.is_best(layout.arrival(layout.short(best)))
  }

  at = layout.arrival(layout.short(word))
  rules.state_has_best(candidates, at)
  better_ones_reach(candidates, floor, at)
  if range_list(0, candidates.scores.size).first_where(
    other => candidates.is_best(other) and candidates.states[other] == candidates.states[at]
  ) is some(best) {
    short_keys_compare(candidates, floor, layout, best, at)
    prove not found.has(short_key(candidates, layout, best))
    if words.first_where(
      other => other != empty and layout.short(other) == short_key(candidates, layout, best)
    ) is some(other) {
      words_compare(other, word, layout, 4)
    }
  }
}

// No other word with the hash of a state's best is as great.
proof fn best_word_is_greatest(
  candidates: Candidates,
  floor: F32,
  layout: Layout,
  found: [u32],
  words: [u64],
  best: u64,
) {
  require fits(candidates, floor, layout),
    are_pending(candidates, floor, layout, found, words),
    words.has(best),
    best != empty
  require candidates.is_best(layout.arrival(layout.short(best)))
  claim every word in words {
    if word != empty and layout.hash(word) == layout.hash(best) { word <= best }
  } by {
    short_keys_compare(
      candidates,
      floor,
      layout,
      layout.arrival(layout.short(best)),
      layout.arrival(layout.short(word)),
    )
    words_compare(best, word, layout, 4)
  }
}

proof fn round_finds_best(
  candidates: Candidates,
  floor: F32,
  layout: Layout,
  slot_bits: Int,
  known: [u32],
  seen: [u64],
  table: [u64],
  spills: [u64],
  found: [u32],
) {
  require fits(candidates, floor, layout), are_pending(candidates, floor, layout, known, seen)
  require is_round(seen, table, spills, layout, slot_bits),
    found == known + harvested(table, layout)
  claim are_pending(candidates, floor, layout, found, spills)
  claim if any word in seen { word != empty } { found.size > known.size }
  claim found.size <= candidates.scores.size

  all_words_compare(layout, slot_bits)
  kept = table.filter(word => word != empty)
  filter_is(table, word => word != empty)
  prove every word in kept {
    word != empty and seen.has(word) and holder(table, word, slot_bits) == word
  }

  prove every word in kept { candidates.is_best(layout.arrival(layout.short(word))) } by {
    word_has_best(candidates, floor, layout, known, seen, word)
  }

  prove every spill in spills {
    every word in kept { layout.hash(spill) != layout.hash(word) }
  }

  prove every word in seen {
    if word != empty and candidates.is_best(layout.arrival(layout.short(word))) {
      kept.has(word) or spills.has(word)
    }
  } by {
    best_word_is_greatest(candidates, floor, layout, known, seen, word)
  }

  prove every word in kept { found.has(layout.short(word)) }
  short_keys_stand_in(candidates, floor, layout)
  found_are_few(candidates, floor, layout, found)
}

proof fn found_are_few(candidates: Candidates, floor: F32, layout: Layout, found: [u32]) {
  require are_found(candidates, floor, layout, found)
  claim found.size <= candidates.scores.size

  pigeonhole_in_range(found, short => layout.arrival(short), 0, candidates.scores.size)
}

proof fn found_are_ranked(
  candidates: Candidates,
  floor: F32,
  layout: Layout,
  found: [u32],
  sorted: [u32],
  ranked: [u32],
) {
  require fits(candidates, floor, layout), are_pending(candidates, floor, layout, found, [])
  require is_permutation(sorted, found), network.descends(sorted), ranked.size == sorted.size
  require every k, short in sorted { ranked[k] == layout.arrival(short) }
  claim candidates.is_opening(ranked) and candidates.goes_down_to(ranked, floor)

  permutation_has_same_items(sorted, found)
  permutation_distinct(sorted, found, short => short)
  short_keys_stand_in(candidates, floor, layout)
  prove every k, at in ranked {
    reaches(candidates, floor, at)
      and candidates.is_best(at)
      and sorted[k] == short_key(candidates, layout, at)
  }

  prove candidates.are_best(ranked) and candidates.goes_down_to(ranked, floor)
  prove every at in ranked {
    every other in 0..candidates.scores.size {
      reaches(candidates, floor, other) or candidates.key(other) < candidates.key(at)
    }
  } by {
    better_ones_reach(candidates, floor, at)
  }
}

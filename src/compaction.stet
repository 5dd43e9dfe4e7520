// Packs the lanes that a mask selects at the front of a row, without a branch for each lane.

part proofs/compaction

import masks

type Lane = u8 where it < 8

// For each mask of 8 bits, the positions of those that are set, and then zeros.
const set_bits: [[Lane; 8]; 256] = list_set_bits()

fn list_set_bits() -> [[Lane; 8]; 256] {
  var lists: [[Lane; 8]; 256] = [[0; 8]; 256]
  for mask in 0..256 {
    var count = 0
    for bit in 0..8 {
      if (mask >> bit) & 1 == 1 {
        lists[mask][count] = u8(bit)
        count += 1
      }
    }
  }

  lists
}

// Returns a bit for each of 64 numbers that are 32 bits wide. For those, `masks.bitmask_x64` takes
// twice as many instructions.
pub inline fn mask_of(is_set: fn(masks.Lane64) -> Bool) -> u64 {
  claim every k in 0..64 { has_bit(result, k) == is_set(k) }

  var mask: u64 = 0
  for row in 0..4 {
    mask |= u64(masks.bitmask_x16(k => is_set(16 * row + k))) << (16 * row)
  }

  mask
}

// Stores `first + k` for each bit k that's set in the mask, in order, and returns how many there
// are. It may write over the rest of `out`. A few bits are quicker to take one at a time.
pub inline fn store_positions(edit out: [u32], first: u32, mask: u64) -> Size {
  require out.size == 64, first <= 1 << 31
  claim result <= 64 and lists_bits(out, result, first, mask, 64)

  if mask.count_ones() <= 4 {
    store_few(edit out, first, mask)
  } else {
    store_many(edit out, first, mask)
  }

  mask.count_ones()
}

inline fn store_few(edit out: [u32], first: u32, mask: u64) {
  require out.size == 64, first <= 1 << 31
  claim if mask.count_ones() <= 4 { lists_bits(out, mask.count_ones(), first, mask, 64) }

  var rest = mask
  spec var end = 0
  for k in 0..4 {
    invariant 0 <= end <= 64
    invariant every bit in 0..64 { has_bit(rest, bit) == (bit >= end and has_bit(mask, bit)) }
    invariant rest.count_ones() == max(mask.count_ones() - k, 0)
    invariant lists_bits(out, min(k, mask.count_ones()), first, mask, end)

    out[k] = first + u32(masks.first_set_bit(rest))
    spec end = min(masks.first_set_bit(rest) + 1, 64)
    prove masks.clear_first_set_bit(rest).count_ones() == max(rest.count_ones() - 1, 0) by bits
    rest = masks.clear_first_set_bit(rest)
  }
}

inline fn store_many(edit out: [u32], first: u32, mask: u64) {
  require out.size == 64, first <= 1 << 31
  claim lists_bits(out, mask.count_ones(), first, mask, 64)

  var count: Size = 0, firsts = [first; 8]
  for part in 0..8 {
    invariant count == ones_in_bytes(mask, part) and count <= 8 * part
    invariant every k in 0..8 { firsts[k] == first + 8 * part }
    invariant lists_bits(out, count, first, mask, 8 * part)

    byte = u8.wrap(mask >> (8 * part))
    proof set_bits_are_right(byte)
    var row = [u32(0); 8]
    for k in 0..8 { row[k] = firsts[k] +% u32(set_bits[byte][k]) }
    for k in 0..8 { out[count + k] = row[k] }
    for k in 0..8 { firsts[k] +%= 8 }
    count += byte.count_ones()
  }

  proof ones_in_all_bytes(mask)
}

// Stores the lanes of the row whose bits are set in the mask, in order, and returns how many there
// are. It writes over the rest of `out`.
inline fn store_lanes<T: Plain + Copy>(edit out: [T], row: [T; 8], mask: u8) -> Size {
  require out.size == 8
  claim result <= 8 and identical(out[..result], picked(row[..], mask, 8))

  var packed = row
  for k in 0..8 { packed[k] = row[set_bits[mask][k]] }
  for k in 0..8 { out[k] = packed[k] }
  proof table_picks_lanes(out, row[..], mask)
  mask.count_ones()
}

// Does the same after the first `count` items, and returns the new number.
pub inline fn append_lanes<T: Plain + Copy>(
  edit items: [T],
  count: Size,
  row: [T; 8],
  mask: u8,
) -> Size {
  require count + 8 <= items.size
  claim count <= result <= count + 8
    and identical(items[..result], (old items)[..count] + picked(row[..], mask, 8))
  claim every at in count + 8..items.size { identical(items[at], (old items)[at]) }

  count + store_lanes(edit items[count..count + 8], row, mask)
}

// Returns a bit for each lane that isn't zero.
pub inline fn nonzero_lanes(row: [u64; 8]) -> u8 {
  claim every k in 0..8 { has_bit(result, k) == (row[k] != 0) }

  var mask: u64 = 0
  for k in 0..8 {
    mask |= if row[k] != 0 { u64(1) << k } else { 0 }
  }

  u8.wrap(mask)
}

// Moves the numbers that aren't zero to the front, in order, and returns how many there are.
pub simd fn drop_zeros(edit numbers: [Int]) -> Size {
  require numbers.size % 16 == 0
  claim result <= numbers.size and numbers[..result] == (old numbers).filter(number => number != 0)

  var count: Size = 0, at: Size = 0
  while at + 16 <= numbers.size {
    invariant count <= at <= numbers.size and at % 16 == 0
    invariant every k in at..numbers.size { numbers[k] == (old numbers)[k] }
    invariant numbers[..count] == (old numbers)[..at].filter(number => number != 0)

    mask = masks.bitmask_x16(k => numbers[at + k] != 0)
    var low = [0; 8], high = [0; 8]
    for k in 0..8 { low[k] = numbers[at + k] }
    for k in 0..8 { high[k] = numbers[at + 8 + k] }
    prove (old numbers)[..at + 16] == (old numbers)[..at] + low[..] + high[..]

    proof picked_is_filter(low[..], u8.wrap(mask), 8, number => number != 0)
    proof picked_is_filter(high[..], u8(mask >> 8), 8, number => number != 0)
    count = append_lanes(edit numbers, count, low, u8.wrap(mask))
    count = append_lanes(edit numbers, count, high, u8(mask >> 8))
    at += 16
  }

  count
}

// The claims above are written in these terms.

// Those of the row's first `count` lanes whose bits are set.
pub spec fn picked<T: Exact>(row: [T], mask: u8, count: Int) -> [T] {
  require 0 <= count <= row.size
  claim result.size <= count
  claim every item in result {
    any k in 0..count { has_bit(mask, k) and identical(row[k], item) }
  }

  claim every k in 0..count {
    if has_bit(mask, k) {
      any item in result { identical(row[k], item) }
    }
  }

  if count == 0 { return [] }
  picked(row, mask, count - 1) + if has_bit(mask, count - 1) { [row[count - 1]] } else { [] }
}

pub proof fn picked_is_filter<T: Exact>(row: [T], mask: u8, count: Int, is_wanted: fn(T) -> Bool) {
  require 0 <= count <= row.size, every k in 0..count { has_bit(mask, k) == is_wanted(row[k]) }
  claim identical(picked(row, mask, count), row[..count].filter(is_wanted))

  if count > 0 { picked_is_filter(row, mask, count - 1, is_wanted) }
}

// The first `count` items of `out` are `first + k` for each bit k below `end` that's set, in order.
pub spec fn lists_bits(out: [u32], count: Int, first: Int, mask: u64, end: Int) -> Bool {
  0 <= count <= out.size
    and (every j in 0..count {
      every i in 0..j { out[i] < out[j] }
    })
    and (every i in 0..count {
      first <= out[i] < first + end and has_bit(mask, out[i] - first)
    })
    and every k in 0..end {
      if has_bit(mask, k) {
        any i in 0..count { out[i] == first + k }
      }
    }
}

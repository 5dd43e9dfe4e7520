// Packs the lanes that a mask selects at the front of a row, without a branch for each lane.

import masks

type Lane = u8 where it < 8

// For each mask of 8 bits, the positions of those that are set, and then zeros.
const set_bits: [[Lane; 8]; 256] = list_set_bits()

fn list_set_bits() -> [[Lane; 8]; 256] {
  var lists: [[Lane; 8]; 256] = [[0; 8]; 256]
  for mask in 0..256 {
    var count = 0
    for bit in 0..8 {
      if (mask >> bit) & 1 == 1 {
        lists[mask][count] = u8(bit)
        count += 1
      }
    }
  }

  lists
}

// Returns a bit for each of 64 numbers that are 32 bits wide. For those, `masks.bitmask_x64` takes
// twice as many instructions.
pub inline fn mask_of(is_set: fn(masks.Lane64) -> Bool) -> u64 {
  claim every k in 0..64 { has_bit(result, k) == is_set(k) }

  var mask: u64 = 0
  for row in 0..4 {
    mask |= u64(masks.bitmask_x16(k => is_set(16 * row + k))) << (16 * row)
  }

  mask
}

// Stores `first + k` for each bit k that's set in the mask, in order, and returns how many there
// are. It may write over the rest of `out`. A few bits are quicker to take one at a time.
pub inline fn store_positions(edit out: [u32], first: u32, mask: u64) -> Size {
  require out.size == 64, first <= 1 << 31
  claim result <= 64 and lists_bits(out, result, first, mask, 64)

  if mask.count_ones() <= 4 {
    store_few(edit out, first, mask)
  } else {
    store_many(edit out, first, mask)
  }

  mask.count_ones()
}

inline fn store_few(edit out: [u32], first: u32, mask: u64) {
  require out.size == 64, first <= 1 << 31
  claim if mask.count_ones() <= 4 { lists_bits(out, mask.count_ones(), first, mask, 64) }

  var rest = mask
  spec var end = 0
  for k in 0..4 {
    invariant 0 <= end <= 64
    invariant every bit in 0..64 { has_bit(rest, bit) == (bit >= end and has_bit(mask, bit)) }
    invariant rest.count_ones() == max(mask.count_ones() - k, 0)
    invariant lists_bits(out, min(k, mask.count_ones()), first, mask, end)

    out[k] = first + u32(masks.first_set_bit(rest))
    spec end = min(masks.first_set_bit(rest) + 1, 64)
    prove masks.clear_first_set_bit(rest).count_ones() == max(rest.count_ones() - 1, 0) by bits
    rest = masks.clear_first_set_bit(rest)
  }
}

inline fn store_many(edit out: [u32], first: u32, mask: u64) {
  require out.size == 64, first <= 1 << 31
  claim lists_bits(out, mask.count_ones(), first, mask, 64)

  var count: Size = 0, firsts = [first; 8]
  for part in 0..8 {
    invariant count == ones_in_bytes(mask, part) and count <= 8 * part
    invariant every k in 0..8 { firsts[k] == first + 8 * part }
    invariant lists_bits(out, count, first, mask, 8 * part)

    byte = u8.wrap(mask >> (8 * part))
    prove every k in 0..8 { has_bit(byte, k) == has_bit(mask, 8 * part + k) } by bits
    proof set_bits_are_right(byte)
    var row = [u32(0); 8]
    for k in 0..8 { row[k] = firsts[k] +% u32(set_bits[byte][k]) }
    for k in 0..8 { out[count + k] = row[k] }
    for k in 0..8 { firsts[k] +%= 8 }
    count += byte.count_ones()
  }

  proof ones_in_all_bytes(mask)
}

// Stores the lanes of the row whose bits are set in the mask, in order, and returns how many there
// are. It writes over the rest of `out`.
pub inline fn store_lanes<T: Plain + Copy>(edit out: [T], row: [T; 8], mask: u8) -> Size {
  require out.size == 8

  var packed = row
  for k in 0..8 { packed[k] = row[set_bits[mask][k]] }
  for k in 0..8 { out[k] = packed[k] }
  mask.count_ones()
}

// Returns a bit for each lane that isn't zero.
pub inline fn nonzero_lanes(row: [u64; 8]) -> u8 {
  var mask: u64 = 0
  for k in 0..8 {
    mask |= if row[k] != 0 { u64(1) << k } else { 0 }
  }

  u8.wrap(mask)
}

// Moves the numbers that aren't zero to the front, in order, and returns how many there are.
pub simd fn drop_zeros(edit numbers: [Int]) -> Size {
  require numbers.size % 16 == 0

  var count: Size = 0, at: Size = 0
  while at + 16 <= numbers.size {
    mask = masks.bitmask_x16(k => numbers[at + k] != 0)
    var low = [0; 8], high = [0; 8]
    for k in 0..8 { low[k] = numbers[at + k] }
    for k in 0..8 { high[k] = numbers[at + 8 + k] }
    count += store_lanes(edit numbers[count..count + 8], low, u8.wrap(mask))
    count += store_lanes(edit numbers[count..count + 8], high, u8(mask >> 8))
    at += 16
  }

  count
}

// The first `count` items of `out` are `first + k` for each bit k below `end` that's set, in order.
pub spec fn lists_bits(out: [u32], count: Int, first: Int, mask: u64, end: Int) -> Bool {
  0 <= count <= out.size
    and (every j in 0..count {
      every i in 0..j { out[i] < out[j] }
    })
    and (every i in 0..count {
      first <= out[i] < first + end and has_bit(mask, out[i] - first)
    })
    and every k in 0..end {
      if has_bit(mask, k) {
        any i in 0..count { out[i] == first + k }
      }
    }
}

spec fn ones_in_bytes(mask: u64, parts: Int) -> Int {
  if parts <= 0 or parts > 8 { return 0 }
  ones_in_bytes(mask, parts - 1) + u8.wrap(mask >> (8 * (parts - 1))).count_ones()
}

proof fn ones_in_all_bytes(mask: u64) {
  claim ones_in_bytes(mask, 8) == mask.count_ones()

  unfold ones_in_bytes(mask, 8) 9
}

proof fn set_bits_are_right(mask: u8) {
  claim every j in 0..mask.count_ones() {
    every i in 0..j { set_bits[mask][i] < set_bits[mask][j] }
  }

  claim every i in 0..mask.count_ones() { has_bit(mask, set_bits[mask][i]) }
  claim every k in 0..8 {
    if has_bit(mask, k) {
      any i in 0..mask.count_ones() { set_bits[mask][i] == k }
    }
  }
}

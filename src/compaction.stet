// Packs the lanes that a mask selects at the front of a row, without a branch for each lane.

import masks

type Lane = u8 where it < 8

// For each mask of 8 bits, the positions of those that are set, and then zeros.
const set_bits: [[Lane; 8]; 256] = list_set_bits()

fn list_set_bits() -> [[Lane; 8]; 256] {
  var lists: [[Lane; 8]; 256] = [[0; 8]; 256]
  for mask in 0..256 {
    var count = 0
    for bit in 0..8 {
      if (mask >> bit) & 1 == 1 {
        lists[mask][count] = u8(bit)
        count += 1
      }
    }
  }

  lists
}

// Returns a bit for each of 64 numbers that are 32 bits wide. For those, `masks.bitmask_x64` takes
// twice as many instructions.
pub inline fn mask_of(is_set: fn(masks.Lane64) -> Bool) -> u64 {
  var mask: u64 = 0
  for row in 0..4 {
    mask |= u64(masks.bitmask_x16(k => is_set(16 * row + k))) << (16 * row)
  }

  mask
}

// Stores `first + k` for each bit k that's set in the mask, in order, and returns how many there
// are. It may write over the rest of `out`. A few bits are quicker to take one at a time.
pub inline fn store_positions(edit out: [u32], first: u32, mask: u64) -> Size {
  require out.size == 64, first <= 1 << 31

  if mask.count_ones() <= 4 {
    var rest = mask
    for k in 0..4 {
      out[k] = first + u32(masks.first_set_bit(rest))
      rest = masks.clear_first_set_bit(rest)
    }
  } else {
    var count: Size = 0, firsts = [first; 8]
    for part in 0..8 {
      byte = u8.wrap(mask >> (8 * part))
      var row = [u32(0); 8]
      for k in 0..8 { row[k] = firsts[k] +% u32(set_bits[byte][k]) }
      for k in 0..8 { out[count + k] = row[k] }
      for k in 0..8 { firsts[k] +%= 8 }
      count += byte.count_ones()
    }
  }

  mask.count_ones()
}

// Stores the lanes of the row whose bits are set in the mask, in order, and returns how many there
// are. It writes over the rest of `out`.
pub inline fn store_lanes<T: Plain + Copy>(edit out: [T], row: [T; 8], mask: u8) -> Size {
  require out.size == 8

  var packed = row
  for k in 0..8 { packed[k] = row[set_bits[mask][k]] }
  for k in 0..8 { out[k] = packed[k] }
  mask.count_ones()
}

// Returns a bit for each lane that isn't zero.
pub inline fn nonzero_lanes(row: [u64; 8]) -> u8 {
  var mask: u64 = 0
  for k in 0..8 {
    mask |= if row[k] != 0 { u64(1) << k } else { 0 }
  }

  u8.wrap(mask)
}

// Moves the numbers that aren't zero to the front, in order, and returns how many there are.
pub simd fn drop_zeros(edit numbers: [Int]) -> Size {
  require numbers.size % 16 == 0

  var count: Size = 0, at: Size = 0
  while at + 16 <= numbers.size {
    mask = masks.bitmask_x16(k => numbers[at + k] != 0)
    var low = [0; 8], high = [0; 8]
    for k in 0..8 { low[k] = numbers[at + k] }
    for k in 0..8 { high[k] = numbers[at + 8 + k] }
    count += store_lanes(edit numbers[count..count + 8], low, u8.wrap(mask))
    count += store_lanes(edit numbers[count..count + 8], high, u8(mask >> 8))
    at += 16
  }

  count
}

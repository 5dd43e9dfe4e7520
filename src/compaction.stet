// Packs the lanes that a mask selects at the front of a row, without branching on the mask.

// For each mask of 8 bits, the positions of those that are set, and then zeros.
const set_bits: [[u8; 8]; 256] = list_set_bits()

fn list_set_bits() -> [[u8; 8]; 256] {
  var lists = [[u8(0); 8]; 256]
  for mask in 0..256 {
    var count = 0
    for bit in 0..8 {
      if (mask >> bit) & 1 == 1 {
        lists[mask][count] = u8(bit)
        count += 1
      }
    }
  }

  lists
}

// Stores `first + k` for each bit k that's set in the mask, in order, and returns how many there
// are. It may write over the rest of `out`.
pub inline fn store_positions(edit out: [u32], first: u32, mask: u64) -> Size {
  require out.size == 64, first <= 1 << 31

  var count: Size = 0
  for part in 0..8 {
    byte = u8.wrap(mask >> (8 * part))
    var row = [u32(0); 8]
    for k in 0..8 { row[k] = first + u32(8 * part) + u32(set_bits[byte][k]) }
    for k in 0..8 { out[count + k] = row[k] }
    count += byte.count_ones()
  }

  count
}

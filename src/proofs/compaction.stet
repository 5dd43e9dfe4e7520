// Why the table of set bits is right.

part of compaction

spec fn ones_in_bytes(mask: u64, parts: Int) -> Int {
  if parts <= 0 or parts > 8 { return 0 }
  ones_in_bytes(mask, parts - 1) + u8.wrap(mask >> (8 * (parts - 1))).count_ones()
}

proof fn ones_in_all_bytes(mask: u64) { claim ones_in_bytes(mask, 8) == mask.count_ones() }

proof fn set_bits_are_right(mask: u8) {
  claim every j in 0..mask.count_ones() {
    every i in 0..j { set_bits[mask][i] < set_bits[mask][j] }
  }

  claim every i in 0..mask.count_ones() { has_bit(mask, set_bits[mask][i]) }
  claim every k in 0..8 {
    if has_bit(mask, k) {
      any i in 0..mask.count_ones() { set_bits[mask][i] == k }
    }
  }
}

spec fn ones_below(mask: u8, end: Int) -> Int {
  if 0 <= end < 8 { (mask & ((u8(1) << end) - 1)).count_ones() } else { mask.count_ones() }
}

proof fn table_has_each_bit(mask: u8, k: Int) {
  require 0 <= k < 8
  claim 0 <= ones_below(mask, k) <= k and ones_below(mask, 0) == 0
  claim ones_below(mask, k + 1) == ones_below(mask, k) + Int(has_bit(mask, k))
  claim if has_bit(mask, k) { set_bits[mask][ones_below(mask, k)] == k }
}

proof fn table_picks_lanes<T: Exact>(out: [T], row: [T], mask: u8) {
  require out.size == 8,
    row.size == 8,
    every k in 0..8 { identical(out[k], row[set_bits[mask][k]]) }
  claim identical(out[..mask.count_ones()], picked(row, mask, 8))

  prove every k in 0..9 {
    0 <= ones_below(mask, k) <= k and identical(out[..ones_below(mask, k)], picked(row, mask, k))
  } by {
    table_has_each_bit(mask, max(k - 1, 0))
  }
}

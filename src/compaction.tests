test "the positions are those of the set bits, in order" (mask: u64, first: u16) {
  var out = [u32(0); 64]
  count = store_positions(edit out, first, mask)
  expected = List.filled_by(64, bit => bit).filter(bit => (mask >> bit) & 1 == 1)
  expect out[..count] == expected.map(bit => u32(first + bit))[..]
}

test "the positions are those of the set bits, in order" (mask: u64, first: u16) {
  var out = [u32(0); 64]
  count = store_positions(edit out, first, mask)
  expected = List.filled_by(64, bit => bit).filter(bit => (mask >> bit) & 1 == 1)
  expect out[..count] == expected.map(bit => u32(first + bit))[..]
}

test "the positions are right for each number of bits, where the method changes" {
  count = each(0..=6)
  var out = [u32(0); 64]
  expect store_positions(edit out, 100, ~(u64.max_value() >> count)) == count
  expect out[..count] == List.filled_by(count, k => u32(164 - count + k))[..]
}

test "the zeros are dropped, and the rest stay in order" (small: List<u8>) {
  var numbers = small.map(n => if n % 3 == 0 { 0 } else { Int(n) })
  numbers.grow_to(numbers.size.round_up(16), 0)
  expected = numbers.filter(n => n != 0)
  numbers.truncate(drop_zeros(edit numbers))
  expect numbers == expected
}

import random

fn plainly_sorted(keys: [SortKey]) -> List<SortKey> { keys.sorted_by(key => -key) }

fn random_keys(edit rng: random.Rng, count: Int) -> List<SortKey> {
  List.filled_by(count, _ => F64(1 + rng.below(100_000)))
}

// `size` keys in descending order, of which `highs` have one value and the rest another.
fn two_valued(highs: Int, size: Int) -> List<SortKey> {
  List.filled_by(size, i => if i < highs { 2.0 } else { 1.0 })
}

test "sort agrees with the standard sort" (numbers: List<u8>) {
  var keys = numbers.map(n => F64(n) + 1.0)
  expected = plainly_sorted(keys)
  sort(edit keys)
  expect keys == expected
}

test "sort works at every size up to 300, and around larger powers of two" {
  var rng = random.new(1)
  for size in List.filled_by(301, i => i) + [511, 512, 513, 1023, 1057, 4096, 5000] {
    var keys = random_keys(edit rng, size)
    expected = plainly_sorted(keys)
    sort(edit keys)
    expect keys == expected
  }
}

test "merge_into works for runs of unequal sizes" {
  sizes = [0, 1, 31, 32, 33, 64, 100, 129, 700]
  var rng = random.new(2)
  var keys = plainly_sorted(random_keys(edit rng, each(sizes)))
  more = plainly_sorted(random_keys(edit rng, each(sizes)))
  expected = plainly_sorted(keys + more)
  merge_into(edit keys, more)
  expect keys == expected
}

// A network that's right for all inputs of two values is right for all inputs of that size.
test "a row is sorted, whichever of its lanes are high" {
  for highs in 0..256 {
    var row = [1.0; row_size]
    for k in 0..row_size { row[k] += F64((highs >> k) & 1) }
    expect sort_row(row)[..] == two_valued(highs.count_ones(), row_size)[..]
  }
}

test "runs of 64 and 32 are merged, however many of each are high" {
  for first in 0..=64 {
    for second in 0..=32 {
      var keys = two_valued(first, 64)
      merge_into(edit keys, two_valued(second, 32))
      expect keys == two_valued(first + second, 96)
    }
  }
}

import random

const row_size = 8
const block_size = row_size * block_rows

fn plainly_sorted(keys: [SortKey]) -> List<SortKey> { keys.sorted_by(key => -key) }

fn random_keys(edit rng: random.Rng, count: Int) -> List<SortKey> {
  List.filled_by(count, _ => 1 + rng.below(100_000))
}

// `size` keys in descending order, of which `highs` have one value and the rest another.
fn two_valued(highs: Int, size: Int) -> List<SortKey> {
  List.filled_by(size, i => if i < highs { 2 } else { 1 })
}

test "sort agrees with the standard sort" (numbers: List<u8>) {
  var keys = numbers.map(n => Int(n) + 1)
  expected = plainly_sorted(keys)
  sort(edit keys)
  expect keys == expected
}

test "sort works at every size up to 300, and around larger powers of two" {
  var rng = random.new(1)
  for size in List.filled_by(301, i => i) + [511, 512, 513, 1023, 1057, 4096, 5000] {
    var keys = random_keys(edit rng, size)
    expected = plainly_sorted(keys)
    sort(edit keys)
    expect keys == expected
  }
}

// `sort` would put right a network's mistake, and only be slower.
test "the networks need no help from the standard sort" {
  var rng = random.new(4)
  blocks = each(0, 1, 2, 3, 4, 5, 7, 8, 9, 32, 40)
  var keys = random_keys(edit rng, max(blocks * block_size, row_size))
  var short_keys = List.filled_by(2 * keys.size, _ => u32(rng.below(1 << 32)))
  run_network<SortKey, row_size>(edit keys)
  run_network<u32, 16>(edit short_keys)
  expect keys == plainly_sorted(keys) and short_keys == short_keys.sorted().reversed()
}

test "any one pair that's out of order is noticed" {
  var keys = List.filled_by(40, at => 100 - at)
  expect is_descending(keys)
  at = each(1..40)
  keys.swap(at - 1, at)
  expect not is_descending(keys)
}

fn merged(first: [SortKey], second: [SortKey]) -> List<SortKey> {
  var keys = copy first
  keys.extend(second)
  merge_runs<SortKey, row_size>(edit keys, first.size)
  keys
}

test "runs of unequal sizes are merged" {
  (first_blocks, second_blocks) = each((1, 1), (2, 1), (4, 1), (4, 3), (8, 5), (8, 8))
  var rng = random.new(2)
  first = plainly_sorted(random_keys(edit rng, first_blocks * block_size))
  second = plainly_sorted(random_keys(edit rng, second_blocks * block_size))
  expect merged(first, second) == plainly_sorted(first + second)
}

// A network that's right for all inputs of two values is right for all inputs of that size. Each
// bit of a number is a row here, and the high ones should end up lowest.
test "a column is sorted, whichever of its rows are high" {
  for highs in 0..1 << block_rows {
    var column = highs
    for (first, second) in column_network {
      if (column >> first) & 1 < (column >> second) & 1 { column ^= (1 << first) | (1 << second) }
    }

    expect column == (1 << highs.count_ones()) - 1
  }
}

test "a block is sorted, however many of each column are high" (highs: [u8; row_size]) {
  var keys = List.filled_by(block_size, at => 1 + Int(at / row_size < highs[at % row_size] % 17))
  expected = plainly_sorted(keys)
  sort_blocks<SortKey, row_size>(edit keys)
  expect keys == expected
}

test "runs of two blocks and one are merged, however many of each are high" (a: u8, b: u8) {
  (first, second) = (Int(a), Int(b) % (block_size + 1))
  keys = merged(two_valued(first, 2 * block_size), two_valued(second, block_size))
  expect keys == two_valued(first + second, 3 * block_size)
}

test "a row is sorted" (row: [u32; 16]) {
  expect sorted_row(row)[..] == row.sorted().reversed()[..]
}

test "short keys are sorted at sizes around each number of blocks" {
  var rng = random.new(3)
  size = each(0, 1, 17, 255, 256, 257, 512, 700, 1024, 1025, 2300)
  var keys = List.filled_by(size, _ => u32(rng.below(1 << 32)))
  expected = keys.sorted().reversed()
  sort_short(edit keys)
  expect keys == expected
}

// Why the networks lose no key.

part of network

spec fn count_in<T: Number + Plain + Ordered, lanes>(
  block: [[T; lanes]; block_rows],
  key: T,
) -> Int {
  block[..].sum(row => row[..].count_of(key))
}

spec fn has_same_keys<T: Number + Plain + Ordered, lanes>(
  a: [[T; lanes]; block_rows],
  b: [[T; lanes]; block_rows],
) -> Bool {
  every key: T { count_in(a, key) == count_in(b, key) }
}

proof fn pairs_are_kept<T: Number + Plain + Ordered>(a: [T], b: [T], c: [T], d: [T]) {
  require b.size == a.size, c.size == a.size, d.size == a.size
  require every k in 0..a.size {
    (c[k] == a[k] and d[k] == b[k]) or (c[k] == b[k] and d[k] == a[k])
  }

  claim every key: T {
    c.count_of(key) + d.count_of(key) == a.count_of(key) + b.count_of(key)
  }

  if a.size > 0 {
    n = a.size - 1
    pairs_are_kept(a[..n], b[..n], c[..n], d[..n])
  }
}

proof fn part_is_replaced<T: Number + Plain + Ordered>(
  before: [T],
  after: [T],
  start: Int,
  end: Int,
) {
  require 0 <= start <= end <= before.size, after.size == before.size
  require before[..start] == after[..start], before[end..] == after[end..]
  claim every key: T {
    after.count_of(key) - after[start..end].count_of(key)
      == before.count_of(key) - before[start..end].count_of(key)
  }
}

proof fn part_is_permuted<T: Number + Plain + Ordered>(
  before: [T],
  after: [T],
  start: Int,
  end: Int,
) {
  require 0 <= start <= end <= before.size, after.size == before.size
  require before[..start] == after[..start], before[end..] == after[end..]
  require is_permutation(after[start..end], before[start..end])
  claim is_permutation(after, before)
}

proof fn padding_comes_last<T: Number + Plain + Ordered>(
  keys: [T],
  padded: [T],
  sorted: [T],
  least: T,
) {
  require keys.size <= padded.size, padded[..keys.size] == keys, every key in keys { key >= least }
  require every key in padded[keys.size..] { key == least }
  require is_permutation(sorted, padded), descends(sorted)
  claim sorted.size == padded.size and is_permutation(sorted[..keys.size], keys)

  n = keys.size
  permutation_size(sorted, padded)

  prove every j in n..sorted.size { sorted[j] == least }
}

proof fn whole_blocks(run: Size, block_size: Int) {
  require run.is_power_of_two(), block_size == 128 or block_size == 256, run >= block_size
  claim run % block_size == 0 and (run / 2).is_power_of_two()
  claim (2 * run).is_power_of_two()
}

proof fn flips_pair_lanes(flip: Int, lanes: Int) {
  require lanes == 8 or lanes == 16, 0 < flip < lanes
  claim every k in 0..lanes {
    0 <= (k ^ flip) < lanes and (k ^ flip) != k and ((k ^ flip) ^ flip) == k
  }
}

spec fn is_zipped<T: Number + Plain + Ordered>(out: [T], a: [T], b: [T], from: Int) -> Bool {
  out.size % 2 == 0
    and 0 <= from
    and from + out.size / 2 <= min(a.size, b.size)
    and every k in 0..out.size / 2 { out[2 * k] == a[from + k] and out[2 * k + 1] == b[from + k] }
}

proof fn zip_keeps_keys<T: Number + Plain + Ordered>(out: [T], a: [T], b: [T], from: Int, key: T) {
  require is_zipped(out, a, b, from)
  claim out.count_of(key)
    == a[from..from + out.size / 2].count_of(key) + b[from..from + out.size / 2].count_of(key)

  if out.size > 0 { zip_keeps_keys(out[..out.size - 2], a, b, from, key) }
}

proof fn sums_by_pairs(pairs: [Int], halves: [Int]) {
  require pairs.size == 16, halves.size == 16
  require every r in 0..8 { pairs[2 * r] + pairs[2 * r + 1] == halves[r] + halves[r + 8] }
  claim pairs.sum() == halves.sum()

  prove every n in 0..9 {
    pairs[..2 * n].sum() == halves[..n].sum() + halves[8..8 + n].sum()
  }
}

proof fn mirrored_rows_keep_keys<T: Number + Plain + Ordered, lanes>(
  a: [T; lanes],
  b: [T; lanes],
  c: [T; lanes],
  d: [T; lanes],
  flip: Int,
) {
  require lanes == 8 or lanes == 16, 0 < flip < lanes
  require every k in 0..lanes {
    c[k] == if k < (k ^ flip) { max(a[k], b[k ^ flip]) } else { min(a[k], b[k ^ flip]) }
  }

  require every k in 0..lanes {
    d[k] == if k < (k ^ flip) { max(b[k], a[k ^ flip]) } else { min(b[k], a[k ^ flip]) }
  }

  claim every key: T {
    c[..].count_of(key) + d[..].count_of(key) == a[..].count_of(key) + b[..].count_of(key)
  }

  flips_pair_lanes(flip, lanes)

  pairs_are_kept(a[..], flipped(b, flip)[..], c[..], flipped(d, flip)[..])
}

// A flip stays within each half of a row, or else swaps the halves too.
proof fn flips_keep_keys<T: Number + Plain + Ordered>(row: [T], out: [T], flip: Int) {
  require row.size is 1 | 2 | 4 | 8 | 16, out.size == row.size, 0 <= flip < row.size
  require every k in 0..row.size { row.get(k ^ flip) == out[k] }
  decreases row.size
  claim every key: T { out.count_of(key) == row.count_of(key) }

  if row.size > 1 {
    half = row.size / 2
    (low, rest) = if flip < half { (0, flip) } else { (half, flip - half) }
    flips_by_halves(half, flip)
    flips_keep_keys(row[low..low + half], out[..half], rest)
    flips_keep_keys(row[half - low..2 * half - low], out[half..], rest)
  }
}

proof fn flips_by_halves(half: Int, flip: Int) {
  require half is 1 | 2 | 4 | 8, 0 <= flip < 2 * half

  spec low = if flip < half { 0 } else { half }
  claim every k in 0..half {
    0 <= (k ^ (flip - low)) < half
      and (k ^ flip) == low + (k ^ (flip - low))
      and ((half + k) ^ flip) == half - low + (k ^ (flip - low))
  }
}

proof fn rows_have_keys<T: Number + Plain + Ordered, lanes>(
  keys: [T],
  block: [[T; lanes]; block_rows],
  count: Int,
) {
  require keys.size == lanes * block_rows, 0 <= count <= block_rows
  require every r in 0..block_rows { block[r][..] == keys[r * lanes..r * lanes + lanes] }
  claim every key: T {
    block[..count].sum(row => row[..].count_of(key)) == keys[..count * lanes].count_of(key)
  }

  if count > 0 { rows_have_keys(keys, block, count - 1) }
}

// Sorting networks, which put keys in descending order without branching on them.
//
// A row is 64 bytes of keys. A block of 16 rows is sorted in registers, and the blocks are then
// joined by bitonic merges. Every comparison moves the greater key toward the front, so a network
// for a power of two also serves a shorter list, by leaving out the comparisons that reach past its
// end.
//
// The proofs show that a network only moves its keys about. Their order is checked afterward, which
// takes a few percent of the time, and the standard sort would put it right.

part proofs/network

import ./keys { SortKey, no_key }
import ./rows { load, store }

const block_rows = 16

// Sorts the keys, greatest first.
pub fn sort(edit keys: List<SortKey>) {
  proved require keys.all(key => key >= no_key)
  claim is_permutation(keys, old keys) and descends(keys)

  sort_padded<SortKey, 8>(edit keys, no_key)
}

// Does the same for 32-bit keys, in about half the time.
pub fn sort_short(edit keys: List<u32>) {
  claim is_permutation(keys, old keys) and descends(keys)

  sort_padded<u32, 16>(edit keys, 0)
}

// Sorts one row, greatest first.
pub inline fn sorted_row<T: Number + Plain + Ordered, lanes>(row: [T; lanes]) -> [T; lanes] {
  claim is_permutation(result[..], row[..])

  pairs = exchange(row, 1)
  fours = finish_row(exchange(pairs, 3), 1)
  eights = finish_row(exchange(fours, 7), 2)
  if lanes == 8 { eights } else { finish_row(exchange(eights, lanes - 1), 4) }
}

simd fn sort_one_row<T: Number + Plain + Ordered, lanes>(edit keys: [T]) {
  require keys.size == lanes
  claim is_permutation(keys, old keys)

  store(edit keys, 0, sorted_row(load<T, lanes>(keys, 0)))
}

fn sort_padded<T: Number + Plain + Ordered, lanes>(edit keys: List<T>, least: T) {
  proved require keys.all(key => key >= least)
  claim is_permutation(keys, old keys) and descends(keys)

  count = keys.size
  keys.grow_to(if count <= lanes { lanes } else { count.round_up(lanes * block_rows) }, least)
  spec padded = keys
  run_network<T, lanes>(edit keys)
  if not is_descending(keys) { keys.sort_with((a, b) => a > b) }

  proof padding_comes_last(old keys, padded, keys, least)
  keys.truncate(count)
}

fn run_network<T: Number + Plain + Ordered, lanes>(edit keys: [T]) {
  require keys.size == lanes or keys.size % (lanes * block_rows) == 0
  claim is_permutation(keys, old keys)

  if keys.size == lanes { return sort_one_row<T, lanes>(edit keys) }

  sort_blocks<T, lanes>(edit keys)

  var run = lanes * block_rows
  while run < keys.size {
    invariant is_permutation(keys, old keys) and run.is_power_of_two() and run >= lanes * block_rows

    proof whole_blocks(run, lanes * block_rows)
    for start in 0..keys.size - run by 2 * run {
      invariant is_permutation(keys, old keys) and start % (lanes * block_rows) == 0

      end = min(start + 2 * run, keys.size)
      merge_runs<T, lanes>(edit keys[start..end], run)
    }

    run *= 2
  }
}

simd fn is_descending<T: Number + Plain + Ordered>(keys: [T]) -> Bool {
  claim result == descends(keys)

  var faults = 0
  for at in 1..keys.size { faults |= Int(keys[at - 1] < keys[at]) }

  faults == 0
}

// Sorts each block by itself. Comparing two rows takes no shuffle, so it sorts down the columns,
// which needs the fewest comparisons within a row, and transposes the result.
simd fn sort_blocks<T: Number + Plain + Ordered, lanes>(edit keys: [T]) {
  claim is_permutation(keys, old keys)

  var at: Size = 0
  while at + lanes * block_rows <= keys.size {
    edit these = keys[at..at + lanes * block_rows]
    var block = load_block<T, lanes>(these)
    spec loaded = block
    for n in 0..63 {
      invariant has_same_keys(block, loaded)

      order_rows(edit block, column_network[n].0, column_network[n].1)
    }

    merge_columns(edit block, 1)
    merge_columns(edit block, 2)
    merge_columns(edit block, 4)
    if lanes == 16 { merge_columns(edit block, 8) }

    block = interleave(interleave(interleave(interleave(block))))
    prove has_same_keys(block, loaded)
    store_block(edit these, block)
    at += lanes * block_rows
  }
}

// Merges the sorted runs keys[..run] and keys[run..].
simd fn merge_runs<T: Number + Plain + Ordered, lanes>(edit keys: [T], run: Size) {
  require run.is_power_of_two(), lanes * block_rows <= run < keys.size <= 2 * run
  require keys.size % (lanes * block_rows) == 0
  claim is_permutation(keys, old keys)

  proof whole_blocks(run, lanes * block_rows)

  // Comparing each key with its mirror image leaves the greater keys in the first run, and each run
  // bitonic: it only changes direction once.
  for offset in 0..keys.size - run by lanes {
    invariant is_permutation(keys, old keys)

    order_apart<T, lanes>(edit keys, run - lanes - offset, run + offset, lanes - 1)
  }

  // Each of these passes splits the bitonic parts into bitonic halves, the greater keys first.
  var gap = run / 2
  while gap >= lanes * block_rows {
    invariant is_permutation(keys, old keys) and gap.is_power_of_two() and gap <= run

    proof whole_blocks(gap, lanes * block_rows)
    for start in 0..keys.size - gap by 2 * gap {
      invariant is_permutation(keys, old keys) and start % lanes == 0

      for at in start..min(start + gap, keys.size - gap) by lanes {
        invariant is_permutation(keys, old keys)

        order_apart<T, lanes>(edit keys, at, at + gap, 0)
      }
    }

    gap /= 2
  }

  for at in 0..keys.size by lanes * block_rows {
    invariant is_permutation(keys, old keys)

    spec before = keys
    edit these = keys[at..at + lanes * block_rows]
    var block = load_block<T, lanes>(these)
    finish_columns(edit block)
    finish_rows(edit block)
    store_block(edit these, block)
    proof part_is_permuted(before, keys, at, at + lanes * block_rows)
  }
}

// Compares each lane k of the row at `front` with lane k ^ flip of the one at `back`.
inline fn order_apart<T: Number + Plain + Ordered, lanes>(
  edit keys: [T],
  front: Size,
  back: Size,
  flip: Int,
) {
  proved require front + lanes <= back and back + lanes <= keys.size and 0 <= flip < lanes
  claim is_permutation(keys, old keys)

  (a, b) = (load<T, lanes>(keys, front), flipped(load<T, lanes>(keys, back), flip))
  (high, low) = (greater(a, b), flipped(lesser(a, b), flip))
  proof pairs_are_kept(a[..], b[..], high[..], lesser(a, b)[..])
  store(edit keys, front, high)
  spec between = keys
  proof part_is_replaced(old keys, between, front, front + lanes)
  store(edit keys, back, low)
  proof part_is_replaced(between, keys, back, back + lanes)
  prove between[front..front + lanes] == high[..]
    and keys[back..back + lanes] == low[..]
    and between[back..back + lanes] == (old keys)[back..back + lanes]
}

inline fn finish_rows<T: Number + Plain + Ordered, lanes>(edit block: [[T; lanes]; block_rows]) {
  claim has_same_keys(block, old block)

  for r in 0..block_rows { block[r] = finish_row(block[r], lanes / 2) }
}

// The pairs of rows that Batcher's odd-even merge sort compares.
const column_network: [(Int, Int); 63] = list_column_network()

fn list_column_network() -> [(Int, Int); 63] {
  var pairs = [(0, 0); 63], count = 0
  for run in [1, 2, 4, 8] {
    var gap = run
    while gap > 0 {
      for start in gap % run..block_rows - gap by 2 * gap {
        for r in start..min(start + gap, block_rows - gap) {
          if r / (2 * run) == (r + gap) / (2 * run) {
            pairs[count] = (r, r + gap)
            count += 1
          }
        }
      }

      gap /= 2
    }
  }

  pairs
}

// Merges the sorted runs of a block in pairs, where a run goes down `width` columns in turn.
inline fn merge_columns<T: Number + Plain + Ordered, lanes>(
  edit block: [[T; lanes]; block_rows],
  width: Int,
) {
  proved require 0 < 2 * width <= lanes
  claim has_same_keys(block, old block)

  flip = 2 * width - 1
  for r in 0..block_rows / 2 {
    invariant has_same_keys(block, old block)

    (a, b) = (block[r], block[block_rows - 1 - r])
    (upper, lower) = (compare(a, flipped(b, flip), flip), compare(b, flipped(a, flip), flip))
    proof mirrored_rows_keep_keys(a, b, upper, lower, flip)
    block[r] = finish_row(upper, width / 2)
    block[block_rows - 1 - r] = finish_row(lower, width / 2)
  }

  finish_columns(edit block)
}

// Sorts columns that are bitonic.
inline fn finish_columns<T: Number + Plain + Ordered, lanes>(edit block: [[T; lanes]; block_rows]) {
  claim has_same_keys(block, old block)

  split_columns(edit block, 8)
  split_columns(edit block, 4)
  split_columns(edit block, 2)
  split_columns(edit block, 1)
}

inline fn split_columns<T: Number + Plain + Ordered, lanes>(
  edit block: [[T; lanes]; block_rows],
  gap: Int,
) {
  proved require 0 < gap < block_rows
  claim has_same_keys(block, old block)

  for r in 0..block_rows {
    if r & gap == 0 { order_rows(edit block, r, r ^ gap) }
  }
}

inline fn order_rows<T: Number + Plain + Ordered, lanes>(
  edit block: [[T; lanes]; block_rows],
  first: Int,
  second: Int,
) {
  proved require 0 <= first < block_rows and 0 <= second < block_rows
  claim has_same_keys(block, old block)

  (a, b) = (block[first], block[second])
  proof pairs_are_kept(a[..], b[..], greater(a, b)[..], lesser(a, b)[..])
  block[first] = greater(a, b)
  block[second] = lesser(a, b)
}

// Sorts each bitonic group of `2 * gap` lanes.
inline fn finish_row<T: Number + Plain + Ordered, lanes>(row: [T; lanes], gap: Int) -> [T; lanes] {
  proved require gap < lanes
  claim is_permutation(result[..], row[..])

  var out = row
  if gap >= 8 { out = exchange(out, 8) }
  if gap >= 4 { out = exchange(out, 4) }
  if gap >= 2 { out = exchange(out, 2) }
  if gap >= 1 { out = exchange(out, 1) }
  out
}

// One layer of a network. It compares each lane k with lane k ^ flip.
inline fn exchange<T: Number + Plain + Ordered, lanes>(row: [T; lanes], flip: Int) -> [T; lanes] {
  proved require 0 < flip < lanes
  claim is_permutation(result[..], row[..])

  out = compare(row, flipped(row, flip), flip)
  proof mirrored_rows_keep_keys(row, row, out, out, flip)
  out
}

inline fn compare<T: Number + Plain + Ordered, lanes>(
  row: [T; lanes],
  partners: [T; lanes],
  flip: Int,
) -> [T; lanes] {
  claim every k in 0..lanes {
    result[k] == if k < (k ^ flip) { max(row[k], partners[k]) } else { min(row[k], partners[k]) }
  }

  (high, low) = (greater(row, partners), lesser(row, partners))
  var out = row
  for k in 0..lanes {
    out[k] = if k < (k ^ flip) { high[k] } else { low[k] }
  }

  out
}

// A perfect shuffle of the block's keys. Four of them turn its columns into runs.
inline fn interleave<T: Number + Plain + Ordered, lanes>(
  block: [[T; lanes]; block_rows],
) -> [[T; lanes]; block_rows] {
  claim has_same_keys(result, block)

  var out = block
  for r in 0..block_rows {
    invariant every done in 0..r {
      is_zipped(out[done][..], block[done / 2][..], block[done / 2 + 8][..], done % 2 * lanes / 2)
    }

    out[r] = zip(block[r / 2], block[r / 2 + block_rows / 2], r % 2 * lanes / 2)
  }

  prove every key: T { count_in(out, key) == count_in(block, key) } by {
    prove every r in 0..8 {
      out[2 * r][..].count_of(key) + out[2 * r + 1][..].count_of(key)
        == block[r][..].count_of(key) + block[r + 8][..].count_of(key)
    } by {
      zip_keeps_keys(out[2 * r][..], block[r][..], block[r + 8][..], 0, key)
      zip_keeps_keys(out[2 * r + 1][..], block[r][..], block[r + 8][..], lanes / 2, key)
    }

    sums_by_pairs(
      out[..].map(row => row[..].count_of(key)),
      block[..].map(row => row[..].count_of(key)),
    )
  }

  out
}

// Takes lanes from the two rows in turn, beginning at lane `from` of each.
inline fn zip<T: Number + Plain + Ordered, lanes>(
  a: [T; lanes],
  b: [T; lanes],
  from: Int,
) -> [T; lanes] {
  proved require from == 0 or from == lanes / 2
  claim is_zipped(result[..], a[..], b[..], from)

  var out = a
  for k in 0..lanes {
    out[k] = if k % 2 == 0 { a[from + k / 2] } else { b[from + k / 2] }
  }

  out
}

inline fn flipped<T: Number + Plain + Ordered, lanes>(row: [T; lanes], flip: Int) -> [T; lanes] {
  proved require 0 <= flip < lanes
  claim every k in 0..lanes { result[k] == row[k ^ flip] }
  claim is_permutation(result[..], row[..])

  var out = row
  for k in 0..lanes { out[k] = row[k ^ flip] }
  proof flips_keep_keys(row[..], out[..], flip)
  out
}

inline fn greater<T: Number + Plain + Ordered, lanes>(a: [T; lanes], b: [T; lanes]) -> [T; lanes] {
  var out = a
  for k in 0..lanes { out[k] = max(a[k], b[k]) }
  out
}

inline fn lesser<T: Number + Plain + Ordered, lanes>(a: [T; lanes], b: [T; lanes]) -> [T; lanes] {
  var out = a
  for k in 0..lanes { out[k] = min(a[k], b[k]) }
  out
}

inline fn load_block<T: Number + Plain + Ordered, lanes>(keys: [T]) -> [[T; lanes]; block_rows] {
  require keys.size == lanes * block_rows
  claim every key: T { count_in(result, key) == keys.count_of(key) }

  var block = [load<T, lanes>(keys, 0); block_rows]
  for r in 0..block_rows { block[r] = load<T, lanes>(keys, r * lanes) }

  // Without this, the proof needs a longer search than an importer's `stet prove` makes.
  proof rows_have_keys(keys, block, block_rows)
  block
}

inline fn store_block<T: Number + Plain + Ordered, lanes>(
  edit keys: [T],
  block: [[T; lanes]; block_rows],
) {
  require keys.size == lanes * block_rows
  claim every key: T { keys.count_of(key) == count_in(block, key) }

  for r in 0..block_rows {
    invariant every key: T {
      keys[..r * lanes].count_of(key) == block[..r].sum(row => row[..].count_of(key))
    }

    store(edit keys, r * lanes, block[r])
  }
}

// The claims above are written in these terms.

pub spec fn descends<T: Number + Plain + Ordered>(keys: [T]) -> Bool {
  every j in 0..keys.size {
    every i in 0..j { keys[i] >= keys[j] }
  }
}

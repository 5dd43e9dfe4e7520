// Sorting networks, which put keys in descending order without branching on them.
//
// A row is 64 bytes of keys. A block of 16 rows is sorted in registers, and the blocks are then
// joined by bitonic merges. Every comparison moves the greater key toward the front, so a network
// for a power of two also serves a shorter list, by leaving out the comparisons that reach past its
// end.

import ./keys { SortKey, no_key }
import ./rows { load, store }

const block_rows = 16

// Sorts the keys, greatest first. None of them may be less than `no_key`.
pub fn sort(edit keys: List<SortKey>) { sort_padded<SortKey, 8>(edit keys, no_key) }

// Does the same for 32-bit keys, in about half the time.
pub fn sort_short(edit keys: List<u32>) { sort_padded<u32, 16>(edit keys, 0) }

// Sorts one row, greatest first.
pub inline fn sorted_row<T: Number + Plain + Ordered, lanes>(row: [T; lanes]) -> [T; lanes] {
  pairs = exchange(row, 1)
  fours = finish_row(exchange(pairs, 3), 1)
  eights = finish_row(exchange(fours, 7), 2)
  if lanes == 8 { eights } else { finish_row(exchange(eights, lanes - 1), 4) }
}

simd fn sort_one_row<T: Number + Plain + Ordered, lanes>(edit keys: [T]) {
  store(edit keys, 0, sorted_row(load<T, lanes>(keys, 0)))
}

fn sort_padded<T: Number + Plain + Ordered, lanes>(edit keys: List<T>, least: T) {
  count = keys.size
  if count <= lanes {
    keys.grow_to(lanes, least)
    sort_one_row<T, lanes>(edit keys)
    return keys.truncate(count)
  }

  keys.grow_to(count.round_up(lanes * block_rows), least)
  sort_blocks<T, lanes>(edit keys)

  var run = lanes * block_rows
  while run < keys.size {
    for start in 0..keys.size - run by 2 * run {
      merge_runs<T, lanes>(edit keys[start..min(start + 2 * run, keys.size)], run)
    }

    run *= 2
  }

  keys.truncate(count)
}

// Sorts each block by itself. Comparing two rows takes no shuffle, so it sorts down the columns,
// which needs the fewest comparisons within a row, and transposes the result.
simd fn sort_blocks<T: Number + Plain + Ordered, lanes>(edit keys: [T]) {
  var at: Size = 0
  while at + lanes * block_rows <= keys.size {
    edit these = keys[at..at + lanes * block_rows]
    var block = load_block<T, lanes>(these)
    for n in 0..63 {
      order_rows(edit block, column_network[n].0, column_network[n].1)
    }

    merge_columns(edit block, 1)
    merge_columns(edit block, 2)
    merge_columns(edit block, 4)
    if lanes == 16 { merge_columns(edit block, 8) }

    store_block(edit these, interleave(interleave(interleave(interleave(block)))))
    at += lanes * block_rows
  }
}

// Merges the sorted runs keys[..run] and keys[run..].
simd fn merge_runs<T: Number + Plain + Ordered, lanes>(edit keys: [T], run: Size) {
  require run.is_power_of_two(), lanes * block_rows <= run < keys.size <= 2 * run
  require keys.size % (lanes * block_rows) == 0

  // Comparing each key with its mirror image leaves the greater keys in the first run, and each run
  // bitonic: it only changes direction once.
  for offset in 0..keys.size - run by lanes {
    (front, back) = (run - lanes - offset, run + offset)
    (a, b) = (load<T, lanes>(keys, front), flipped(load<T, lanes>(keys, back), lanes - 1))
    store(edit keys, front, greater(a, b))
    store(edit keys, back, flipped(lesser(a, b), lanes - 1))
  }

  // Each of these passes splits the bitonic parts into bitonic halves, the greater keys first.
  var gap = run / 2
  while gap >= lanes * block_rows {
    for start in 0..keys.size - gap by 2 * gap {
      for at in start..min(start + gap, keys.size - gap) by lanes {
        (a, b) = (load<T, lanes>(keys, at), load<T, lanes>(keys, at + gap))
        store(edit keys, at, greater(a, b))
        store(edit keys, at + gap, lesser(a, b))
      }
    }

    gap /= 2
  }

  for at in 0..keys.size by lanes * block_rows {
    edit these = keys[at..at + lanes * block_rows]
    var block = load_block<T, lanes>(these)
    finish_columns(edit block)
    for r in 0..block_rows { block[r] = finish_row(block[r], lanes / 2) }
    store_block(edit these, block)
  }
}

// The pairs of rows that Batcher's odd-even merge sort compares.
const column_network: [(Int, Int); 63] = list_column_network()

fn list_column_network() -> [(Int, Int); 63] {
  var pairs = [(0, 0); 63], count = 0
  for run in [1, 2, 4, 8] {
    var gap = run
    while gap > 0 {
      for start in gap % run..block_rows - gap by 2 * gap {
        for r in start..min(start + gap, block_rows - gap) {
          if r / (2 * run) == (r + gap) / (2 * run) {
            pairs[count] = (r, r + gap)
            count += 1
          }
        }
      }

      gap /= 2
    }
  }

  pairs
}

// Merges the sorted runs of a block in pairs, where a run goes down `width` columns in turn.
inline fn merge_columns<T: Number + Plain + Ordered, lanes>(
  edit block: [[T; lanes]; block_rows],
  width: Int,
) {
  flip = 2 * width - 1
  for r in 0..block_rows / 2 {
    (a, b) = (block[r], block[block_rows - 1 - r])
    block[r] = finish_row(compare(a, flipped(b, flip), flip), width / 2)
    block[block_rows - 1 - r] = finish_row(compare(b, flipped(a, flip), flip), width / 2)
  }

  finish_columns(edit block)
}

// Sorts columns that are bitonic.
inline fn finish_columns<T: Number + Plain + Ordered, lanes>(edit block: [[T; lanes]; block_rows]) {
  split_columns(edit block, 8)
  split_columns(edit block, 4)
  split_columns(edit block, 2)
  split_columns(edit block, 1)
}

inline fn split_columns<T: Number + Plain + Ordered, lanes>(
  edit block: [[T; lanes]; block_rows],
  gap: Int,
) {
  for r in 0..block_rows {
    if r & gap == 0 { order_rows(edit block, r, r ^ gap) }
  }
}

inline fn order_rows<T: Number + Plain + Ordered, lanes>(
  edit block: [[T; lanes]; block_rows],
  first: Int,
  second: Int,
) {
  (a, b) = (block[first], block[second])
  block[first] = greater(a, b)
  block[second] = lesser(a, b)
}

// Sorts each bitonic group of `2 * gap` lanes.
inline fn finish_row<T: Number + Plain + Ordered, lanes>(row: [T; lanes], gap: Int) -> [T; lanes] {
  var out = row
  if gap >= 8 { out = exchange(out, 8) }
  if gap >= 4 { out = exchange(out, 4) }
  if gap >= 2 { out = exchange(out, 2) }
  if gap >= 1 { out = exchange(out, 1) }
  out
}

// One layer of a network. It compares each lane k with lane k ^ flip.
inline fn exchange<T: Number + Plain + Ordered, lanes>(row: [T; lanes], flip: Int) -> [T; lanes] {
  compare(row, flipped(row, flip), flip)
}

inline fn compare<T: Number + Plain + Ordered, lanes>(
  row: [T; lanes],
  partners: [T; lanes],
  flip: Int,
) -> [T; lanes] {
  (high, low) = (greater(row, partners), lesser(row, partners))
  var out = row
  for k in 0..lanes {
    out[k] = if k < (k ^ flip) { high[k] } else { low[k] }
  }

  out
}

// A perfect shuffle of the block's keys. Four of them turn its columns into runs.
inline fn interleave<T: Number + Plain + Ordered, lanes>(
  block: [[T; lanes]; block_rows],
) -> [[T; lanes]; block_rows] {
  var out = block
  for r in 0..block_rows {
    (a, b) = (block[r / 2], block[r / 2 + block_rows / 2])
    for k in 0..lanes {
      out[r][k] = if k % 2 == 0 { a[(r % 2 * lanes + k) / 2] } else { b[(r % 2 * lanes + k) / 2] }
    }
  }

  out
}

inline fn flipped<T: Number + Plain + Ordered, lanes>(row: [T; lanes], flip: Int) -> [T; lanes] {
  var out = row
  for k in 0..lanes { out[k] = row[k ^ flip] }
  out
}

inline fn greater<T: Number + Plain + Ordered, lanes>(a: [T; lanes], b: [T; lanes]) -> [T; lanes] {
  var out = a
  for k in 0..lanes { out[k] = max(a[k], b[k]) }
  out
}

inline fn lesser<T: Number + Plain + Ordered, lanes>(a: [T; lanes], b: [T; lanes]) -> [T; lanes] {
  var out = a
  for k in 0..lanes { out[k] = min(a[k], b[k]) }
  out
}

inline fn load_block<T: Number + Plain + Ordered, lanes>(keys: [T]) -> [[T; lanes]; block_rows] {
  require keys.size == lanes * block_rows

  var block = [load<T, lanes>(keys, 0); block_rows]
  for r in 0..block_rows { block[r] = load<T, lanes>(keys, r * lanes) }
  block
}

inline fn store_block<T: Number + Plain + Ordered, lanes>(
  edit keys: [T],
  block: [[T; lanes]; block_rows],
) {
  require keys.size == lanes * block_rows

  for r in 0..block_rows { store(edit keys, r * lanes, block[r]) }
}

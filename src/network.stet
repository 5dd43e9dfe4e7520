// Sorting networks, which put keys in descending order without branching on them.
//
// A block of 16 rows is sorted in registers, and the blocks are then joined by bitonic merges.
// Every comparison moves the greater key toward the front, so a network for a power of two also
// serves a shorter list, by leaving out the comparisons that reach past its end.

import ./keys { SortKey, no_key }
import ./rows { load, store }

const row_size = 8
const block_rows = 16
const block_size = row_size * block_rows

type Row = [SortKey; row_size]
type Block = [Row; block_rows]

// Sorts the keys, greatest first. None of them may be less than `no_key`.
pub fn sort(edit keys: List<SortKey>) {
  count = keys.size
  keys.grow_to(count.round_up(block_size), no_key)
  sort_blocks(edit keys)

  var run = block_size
  while run < keys.size {
    for start in 0..keys.size - run by 2 * run {
      merge_runs(edit keys[start..min(start + 2 * run, keys.size)], run)
    }

    run *= 2
  }

  keys.truncate(count)
}

// Sorts a row of scores, greatest first. None of them may be NaN.
pub inline fn sorted_scores(row: [F32; 16]) -> [F32; 16] {
  fours = exchange_scores<1>(exchange_scores<3>(exchange_scores<1>(row)))
  eights = exchange_scores<1>(exchange_scores<2>(exchange_scores<7>(fours)))
  exchange_scores<1>(exchange_scores<2>(exchange_scores<4>(exchange_scores<15>(eights))))
}

inline fn exchange_scores<flip>(row: [F32; 16]) -> [F32; 16] {
  var partners = row, high = row, low = row, out = row
  for k in 0..16 { partners[k] = row[k ^ flip] }
  for k in 0..16 {
    high[k] = if row[k] > partners[k] { row[k] } else { partners[k] }
  }

  for k in 0..16 {
    low[k] = if row[k] < partners[k] { row[k] } else { partners[k] }
  }

  for k in 0..16 {
    out[k] = if k < (k ^ flip) { high[k] } else { low[k] }
  }

  out
}

// Sorts each block by itself. Comparing two rows takes no shuffle, so it sorts down the columns,
// which needs the fewest comparisons within a row, and transposes the result.
simd fn sort_blocks(edit keys: [SortKey]) {
  var at: Size = 0
  while at + block_size <= keys.size {
    edit these = keys[at..at + block_size]
    var block = load_block(these)
    sort_columns(edit block)

    mirror_columns<1>(edit block)
    finish_columns(edit block)

    mirror_columns<3>(edit block)
    for r in 0..block_rows { block[r] = exchange<1>(block[r]) }
    finish_columns(edit block)

    mirror_columns<7>(edit block)
    for r in 0..block_rows { block[r] = exchange<1>(exchange<2>(block[r])) }
    finish_columns(edit block)

    store_block(edit these, interleave(interleave(interleave(interleave(block)))))
    at += block_size
  }
}

// Merges the sorted runs keys[..run] and keys[run..].
simd fn merge_runs(edit keys: [SortKey], run: Size) {
  require run.is_power_of_two(), block_size <= run < keys.size <= 2 * run
  require keys.size % block_size == 0

  // Comparing each key with its mirror image leaves the greater keys in the first run, and each run
  // bitonic: it only changes direction once.
  for offset in 0..keys.size - run by row_size {
    (front, back) = (run - row_size - offset, run + offset)
    (a, b) = (load<SortKey, row_size>(keys, front), flipped<7>(load<SortKey, row_size>(keys, back)))
    store(edit keys, front, greater(a, b))
    store(edit keys, back, flipped<7>(lesser(a, b)))
  }

  // Each of these passes splits the bitonic parts into bitonic halves, the greater keys first.
  var gap = run / 2
  while gap >= block_size {
    for start in 0..keys.size - gap by 2 * gap {
      for at in start..min(start + gap, keys.size - gap) by row_size {
        (a, b) = (load<SortKey, row_size>(keys, at), load<SortKey, row_size>(keys, at + gap))
        store(edit keys, at, greater(a, b))
        store(edit keys, at + gap, lesser(a, b))
      }
    }

    gap /= 2
  }

  for at in 0..keys.size by block_size {
    edit these = keys[at..at + block_size]
    var block = load_block(these)
    finish_columns(edit block)
    for r in 0..block_rows { block[r] = exchange<1>(exchange<2>(exchange<4>(block[r]))) }
    store_block(edit these, block)
  }
}

// The pairs of rows that Batcher's odd-even merge sort compares.
const column_network: [(Int, Int); 63] = list_column_network()

fn list_column_network() -> [(Int, Int); 63] {
  var pairs = [(0, 0); 63], count = 0
  for run in [1, 2, 4, 8] {
    var gap = run
    while gap > 0 {
      for start in gap % run..block_rows - gap by 2 * gap {
        for r in start..min(start + gap, block_rows - gap) {
          if r / (2 * run) == (r + gap) / (2 * run) {
            pairs[count] = (r, r + gap)
            count += 1
          }
        }
      }

      gap /= 2
    }
  }

  pairs
}

inline fn sort_columns(edit block: Block) {
  for n in 0..63 {
    order_rows(edit block, column_network[n].0, column_network[n].1)
  }
}

// Sorts columns that are bitonic.
inline fn finish_columns(edit block: Block) {
  split_columns<8>(edit block)
  split_columns<4>(edit block)
  split_columns<2>(edit block)
  split_columns<1>(edit block)
}

inline fn split_columns<gap>(edit block: Block) {
  for r in 0..block_rows {
    if r & gap == 0 { order_rows(edit block, r, r ^ gap) }
  }
}

inline fn order_rows(edit block: Block, first: Int, second: Int) {
  (a, b) = (block[first], block[second])
  block[first] = greater(a, b)
  block[second] = lesser(a, b)
}

// Compares each column k with column k ^ flip upside down, and gives the first the greater keys.
inline fn mirror_columns<flip>(edit block: Block) {
  for r in 0..block_rows / 2 {
    (a, b) = (block[r], block[block_rows - 1 - r])
    block[r] = compare<flip>(a, flipped<flip>(b))
    block[block_rows - 1 - r] = compare<flip>(b, flipped<flip>(a))
  }
}

// One layer of a network. It compares each lane k with lane k ^ flip.
inline fn exchange<flip>(row: Row) -> Row { compare<flip>(row, flipped<flip>(row)) }

inline fn compare<flip>(row: Row, partners: Row) -> Row {
  (high, low) = (greater(row, partners), lesser(row, partners))
  var out = [no_key; row_size]
  for k in 0..row_size {
    out[k] = if k < (k ^ flip) { high[k] } else { low[k] }
  }

  out
}

// A perfect shuffle of the block's keys. Four of them turn its columns into runs.
inline fn interleave(block: Block) -> Block {
  var out = [[no_key; row_size]; block_rows]
  for r in 0..block_rows {
    (a, b) = (block[r / 2], block[r / 2 + block_rows / 2])
    for k in 0..row_size {
      out[r][k] = if k % 2 == 0 { a[r % 2 * 4 + k / 2] } else { b[r % 2 * 4 + k / 2] }
    }
  }

  out
}

inline fn flipped<flip>(row: Row) -> Row {
  var out = [no_key; row_size]
  for k in 0..row_size { out[k] = row[k ^ flip] }
  out
}

inline fn greater(a: Row, b: Row) -> Row {
  var out = [no_key; row_size]
  for k in 0..row_size { out[k] = max(a[k], b[k]) }
  out
}

inline fn lesser(a: Row, b: Row) -> Row {
  var out = [no_key; row_size]
  for k in 0..row_size { out[k] = min(a[k], b[k]) }
  out
}

inline fn load_block(keys: [SortKey]) -> Block {
  require keys.size == block_size

  var block = [[no_key; row_size]; block_rows]
  for r in 0..block_rows { block[r] = load<SortKey, row_size>(keys, r * row_size) }
  block
}

inline fn store_block(edit keys: [SortKey], block: Block) {
  require keys.size == block_size

  for r in 0..block_rows { store(edit keys, r * row_size, block[r]) }
}

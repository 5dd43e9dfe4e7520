// Bitonic sorting networks, which put keys in descending order without branching on them.
//
// A row of 8 keys is one vector or two, and a block of 4 rows is sorted in registers. Every
// comparison moves the greater key toward the front, so a network for a power of two also serves a
// shorter list, by leaving out the comparisons that reach past its end.

import ./keys { SortKey, no_key }

const row_size = 8
const block_size = 32

type Row = [SortKey; row_size]

// Sorts the keys, greatest first. None of them may be NaN or less than `no_key`.
pub fn sort(edit keys: List<SortKey>) {
  count = keys.size
  keys.grow_to(count.round_up(block_size), no_key)
  sort_blocks(edit keys)

  var run = block_size
  while run < keys.size {
    for start in 0..keys.size - run by 2 * run {
      merge_runs(edit keys[start..min(start + 2 * run, keys.size)], run)
    }

    run *= 2
  }

  keys.truncate(count)
}

// Adds `more` to `keys`. Both have to be sorted, and the result is too.
pub fn merge_into(edit keys: List<SortKey>, more: [SortKey]) {
  count = keys.size + more.size
  if keys.is_empty() or more.is_empty() {
    keys.extend(more)
    return
  }

  var run = block_size
  while run < max(keys.size, more.size) { run *= 2 }

  keys.grow_to(run, no_key)
  keys.extend(more)
  keys.grow_to(keys.size.round_up(block_size), no_key)
  merge_runs(edit keys, run)
  keys.truncate(count)
}

// Sorts each block by itself.
simd fn sort_blocks(edit keys: [SortKey]) {
  var at: Size = 0
  while at + block_size <= keys.size {
    (a, b) = finish_pair(sort_row(load(keys, at)), reversed(sort_row(load(keys, at + 8))))
    (c, d) = finish_pair(sort_row(load(keys, at + 16)), reversed(sort_row(load(keys, at + 24))))
    finish_block(edit keys, at, a, b, reversed(d), reversed(c))
    at += block_size
  }
}

// Merges the sorted runs keys[..run] and keys[run..].
simd fn merge_runs(edit keys: [SortKey], run: Size) {
  require run.is_power_of_two(), block_size <= run < keys.size <= 2 * run
  require keys.size % block_size == 0

  // Comparing each key with its mirror image leaves the greater keys in the first run, and each run
  // bitonic: it only changes direction once.
  for offset in 0..keys.size - run by row_size {
    (front, back) = (run - row_size - offset, run + offset)
    (a, b) = (load(keys, front), reversed(load(keys, back)))
    store(edit keys, front, greater(a, b))
    store(edit keys, back, reversed(lesser(a, b)))
  }

  // Each of these passes splits the bitonic parts into bitonic halves, the greater keys first.
  var gap = run / 2
  while gap >= block_size {
    for start in 0..keys.size - gap by 2 * gap {
      for at in start..min(start + gap, keys.size - gap) by row_size {
        (a, b) = (load(keys, at), load(keys, at + gap))
        store(edit keys, at, greater(a, b))
        store(edit keys, at + gap, lesser(a, b))
      }
    }

    gap /= 2
  }

  for at in 0..keys.size by block_size {
    (a, b) = (load(keys, at), load(keys, at + 8))
    (c, d) = (load(keys, at + 16), load(keys, at + 24))
    finish_block(edit keys, at, a, b, c, d)
  }
}

// Sorts four rows that make one bitonic sequence, and stores them.
inline fn finish_block(edit keys: [SortKey], at: Size, a: Row, b: Row, c: Row, d: Row) {
  require at + block_size <= keys.size

  (first, second) = finish_pair(greater(a, c), greater(b, d))
  (third, fourth) = finish_pair(lesser(a, c), lesser(b, d))
  store(edit keys, at, first)
  store(edit keys, at + 8, second)
  store(edit keys, at + 16, third)
  store(edit keys, at + 24, fourth)
}

// Sorts two rows that make one bitonic sequence.
inline fn finish_pair(a: Row, b: Row) -> (Row, Row) {
  (finish_row(greater(a, b)), finish_row(lesser(a, b)))
}

// Sorts a row that's bitonic.
inline fn finish_row(row: Row) -> Row { exchange<1>(exchange<2>(exchange<4>(row))) }

inline fn sort_row(row: Row) -> Row {
  pairs = exchange<1>(row)
  fours = exchange<1>(exchange<3>(pairs))
  exchange<1>(exchange<2>(exchange<7>(fours)))
}

// One layer of a network. It compares each lane k with lane k ^ flip.
inline fn exchange<flip>(row: Row) -> Row {
  partners = flipped<flip>(row)
  (high, low) = (greater(row, partners), lesser(row, partners))
  var out = [no_key; row_size]
  for k in 0..row_size {
    out[k] = if k < (k ^ flip) { high[k] } else { low[k] }
  }

  out
}

inline fn reversed(row: Row) -> Row { flipped<7>(row) }

inline fn flipped<flip>(row: Row) -> Row {
  var out = [no_key; row_size]
  for k in 0..row_size { out[k] = row[k ^ flip] }
  out
}

inline fn greater(a: Row, b: Row) -> Row {
  var out = [no_key; row_size]
  for k in 0..row_size {
    out[k] = if a[k] > b[k] { a[k] } else { b[k] }
  }

  out
}

inline fn lesser(a: Row, b: Row) -> Row {
  var out = [no_key; row_size]
  for k in 0..row_size {
    out[k] = if a[k] < b[k] { a[k] } else { b[k] }
  }

  out
}

inline fn load(keys: [SortKey], at: Size) -> Row {
  require at + row_size <= keys.size

  var row = [no_key; row_size]
  for k in 0..row_size { row[k] = keys[at + k] }
  row
}

inline fn store(edit keys: [SortKey], at: Size, row: Row) {
  require at + row_size <= keys.size

  for k in 0..row_size { keys[at + k] = row[k] }
}

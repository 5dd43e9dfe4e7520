// Helpers for vector code. A row is a small array that stands for a vector.

pub inline fn load<T: Plain + Copy, width>(items: [T], at: Size) -> [T; width] {
  require width > 0, at + width <= items.size
  claim identical(result[..], items[at..at + width])

  var row = [items[at]; width]
  for k in 0..width { row[k] = items[at + k] }
  row
}

pub inline fn store<T: Plain + Copy, width>(edit items: [T], at: Size, row: [T; width]) {
  require at + width <= items.size
  claim identical(items, (old items)[..at] + row[..] + (old items)[at + width..])

  for k in 0..width { items[at + k] = row[k] }
}

// Calls `visit` with where each row of `size` items begins. The last may overlap the one before.
pub inline fn each_row<width>(size: Size, visit: fn(Int)) {
  require 0 < width <= size

  var at: Size = 0
  while at + width < size {
    visit(at)
    at += width
  }

  visit(size - width)
}

// Gives a scratch list this size, without clearing the items that it has.
pub inline fn resize<T: Copy + Owned>(edit list: List<T>, size: Size, filler: T) {
  list.grow_to(size, filler)
  list.truncate(size)
}

// Where in the trail each result's path ends, and how much of the guide it shares.

import ./finish { Finish, came_first }

pub data Ending {
  finish: Finish,
  // The position of its last step in the row at its depth.
  place: u32,
  // How many steps it shares with the guide.
  shared: Int,
  // One that's displaced stays in the list until a sweep reaches its row.
  is_kept: Bool = true,
}

pub type Endings {
  // Earliest first, so that those of one row are together.
  pub readonly list: List<Ending> = [],
  // How many that are kept share each number of steps with the guide.
  tally: Map<Int, Int> = Map(),
}
  claim every j, ending in @list {
    every i in 0..j { came_first(@list[i].finish, ending.finish) }
  }

  claim every steps: Int { (@tally.get(steps) else 0) == count_sharing(@list, steps) }

pub fn Endings.new() -> Endings {
  claim result.list.size == 0

  Endings {}
}

pub fn Endings.add(edit self, finish: Finish, place: u32, shared: Int) {
  proved require every ending in @list { came_first(ending.finish, finish) }
  claim identical(@list, old @list + [Ending { finish, place, shared }])

  @list.push(Ending { finish, place, shared })
  @tally.increment(shared)
}

pub fn Endings.find(self, finish: Finish) -> Size {
  proved require @keeps(finish)
  claim result < @list.size and @list[result].is_kept and identical(@list[result].finish, finish)

  @list.partition_point(ending => ending.finish.is_earlier_than(finish))
}

pub fn Endings.release(edit self, finish: Finish) {
  proved require @keeps(finish)
  claim @list.size == old @list.size and every at, was in old @list {
    identical(@list[at], Ending {
      ..was,
      is_kept: was.is_kept and not identical(was.finish, finish),
    })
  }

  edit ending = @list[@find(finish)]
  ending.is_kept = false
  uncount(edit @tally, ending.shared)
}

// Says whether one that's kept shares just this many steps with the guide.
pub inline fn Endings.has_one_sharing(self, steps: Int) -> Bool {
  claim result == any ending in @list { ending.is_kept and ending.shared == steps }

  not @list.is_empty() and (@tally.get(steps) else 0) > 0
}

// Returns the part of the list that's at this depth. It walks there from `cursor`, so a pass over
// the rows that keeps its cursor takes no longer than one over their endings.
inline fn Endings.span(self, depth: Int, edit cursor: Size) -> (Size, Size) {
  proved require cursor <= @list.size
  claim result.0 <= result.1 <= @list.size and cursor <= @list.size
  claim every at, ending in @list {
    (ending.finish.depth == depth) == (result.0 <= at < result.1)
  }

  while cursor > 0 and @list[cursor - 1].finish.depth >= depth { cursor -= 1 }
  while cursor < @list.size and @list[cursor].finish.depth < depth { cursor += 1 }

  from = cursor
  while cursor < @list.size and @list[cursor].finish.depth == depth { cursor += 1 }

  (from, cursor)
}

// Marks the places of those that are kept at this depth.
pub inline fn Endings.mark(self, depth: Int, edit marks: [u8], edit cursor: Size) {
  proved require @fit_row(depth, marks.size) and cursor <= @list.size
  claim cursor <= @list.size
  claim every ending in @list {
    if ending.is_kept_at(depth) { marks[ending.place] != 0 }
  }

  claim every at, mark in old marks { mark == 0 or marks[at] != 0 }

  (from, to) = @span(depth, edit cursor)
  for ending in @list[from..to] {
    if ending.is_kept { marks[ending.place] = 1 }
  }
}

// Follows the nodes of the row at this depth to their new places.
pub inline fn Endings.follow(edit self, depth: Int, moved_to: [u32], edit cursor: Size) {
  proved require @fit_row(depth, moved_to.size) and cursor <= @list.size
  claim cursor <= @list.size
  claim @list.size == old @list.size and every at, was in old @list {
    identical(
      @list[at],
      if was.is_kept_at(depth) { Ending { ..was, place: moved_to[was.place] } } else { was },
    )
  }

  (from, to) = @span(depth, edit cursor)
  for at in from..to {
    edit ending = @list[at]
    if ending.is_kept { ending.place = moved_to[ending.place] }
  }
}

// Takes how many steps each node of the row at this depth shares with a new guide.
pub inline fn Endings.compare(edit self, depth: Int, shared: [Int], edit cursor: Size) {
  proved require @fit_row(depth, shared.size) and cursor <= @list.size
  claim cursor <= @list.size
  claim @list.size == old @list.size and every at, was in old @list {
    identical(
      @list[at],
      if was.is_kept_at(depth) { Ending { ..was, shared: shared[was.place] } } else { was },
    )
  }

  (from, to) = @span(depth, edit cursor)
  for at in from..to {
    edit ending = @list[at]
    if ending.is_kept {
      uncount(edit @tally, ending.shared)
      ending.shared = shared[ending.place]
      @tally.increment(ending.shared)
    }
  }
}

// Removes those that were displaced, from this depth on.
pub fn Endings.forget_displaced(edit self, depth: Int) {
  claim every ending in @list {
    any was in old @list { identical(was, ending) }
  }

  claim every was in old @list {
    not was.is_kept or any ending in @list { identical(was, ending) }
  }

  var recent = @list.split_off(@list.partition_point(ending => ending.finish.depth < depth))
  recent.retain(ending => ending.is_kept)
  @list.append(recent)
}

pub fn Endings.shrink_to_fit(edit self) {
  claim identical(@list, old @list)

  @list.shrink_to_fit()
  @tally.shrink_to_fit()
}

inline fn uncount(edit tally: Map<Int, Int>, steps: Int) {
  tally[steps] -= 1
  if tally[steps] == 0 { tally.swap_remove(steps) }
}

// The claims above are written in these terms.

spec fn count_sharing(list: [Ending], steps: Int) -> Int {
  list.count(ending => ending.is_kept and ending.shared == steps)
}

pub spec fn Ending.is_kept_at(self, depth: Int) -> Bool { @is_kept and @finish.depth == depth }

pub spec fn Endings.keeps(self, finish: Finish) -> Bool {
  any ending in @list { ending.is_kept and identical(ending.finish, finish) }
}

pub spec fn Endings.fit_row(self, depth: Int, size: Int) -> Bool {
  every ending in @list {
    if ending.is_kept_at(depth) { ending.place < size }
  }
}

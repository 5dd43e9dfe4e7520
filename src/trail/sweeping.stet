// Frees the nodes that are on no path.
//
// Most nodes are soon on none. So every few steps, a sweep works back from the beam and lists the
// live ones, which are on some survivor's or result's path. It then closes those up, row by row.

part of trail

// Sweeping less often takes less time, but more memory. So a beam is swept every 16 steps, unless
// that would let more than this many nodes pile up.
const nodes_per_sweep = 1 << 15

// Room is kept for twice the nodes that pile up between sweeps, so that a steady search doesn't
// give it back and take it again.
const spare_nodes_kept = 2 * nodes_per_sweep

// It's a power of two.
fn steps_per_sweep(width: Size) -> Size {
  require width > 0
  claim result > 0

  1 << ((nodes_per_sweep / width).clamp(2, 16).bit_width() - 1)
}

// Removes from the last `reach` rows the nodes that are on no survivor's or result's path.
fn Trail.sweep(edit self, reach: Size) {
  proved require @is_valid()
  claim @is_valid() and identical(@paths, old @paths) and @keeps_endings_of(old self)
  claim every rank in 0..@survivor_count {
    identical(
      @nodes[@bounds[@bounds.size - 2] + rank],
      (old @nodes)[(old @bounds)[old @bounds.size - 2] + rank],
    )
  }

  oldest = min(max(@depth - reach, @settled_count) + 1, @depth)

  // The guide has the settled steps, so their rows can go too.
  reaches_settled = oldest <= @settled_count + 1
  if reaches_settled { @drop_rows(@row_of(oldest)) }

  @endings.forget_displaced(if reaches_settled { 0 } else { oldest })
  var live = replace(edit @spare_places, [])
  @find_live(@row_of(oldest), edit live)
  @move_rows(@row_of(oldest), live)
  @spare_places = live
}

// A long dispute, a wide step or dropping many results leaves room for far more nodes than the
// steps before the next sweep will need.
fn Trail.free_spare_nodes(edit self) {
  proved require @is_valid()
  claim @is_valid() and identical(@survivors(), (old self).survivors())
  claim @keeps_endings_of(old self)

  // A very wide beam adds two rows between sweeps, so there's also room for three like the last.
  used = @start_of(@depth + 1)
  needed = used + 3 * (used - @start_of(@depth)) + spare_nodes_kept

  // Shrinking copies the nodes that stay, so it waits until half as many are spare.
  if @nodes.size > needed + used / 2 { @shrink_to_fit() }
}

// Lists the places of the nodes that are on some path, a row at a time, from the beam back to
// `first_row`. `live_bounds` says where each row's part of the list begins.
simd fn Trail.find_live(edit self, first_row: Int, edit live: List<u32>) {
  proved require @has_rows() and 0 <= first_row < @bounds.size - 1
  claim @has_rows() and @lists_live(live, first_row)

  @live_bounds.clear()
  @live_bounds.push(0)
  var cursor: Size = @endings.list.size
  for back in 0..@bounds.size - 1 - first_row {
    invariant cursor <= @endings.list.size
    invariant @live_bounds.size == back + 1 and @live_bounds[back] <= live.size
    invariant every j in 0..back + 1 { @live_bounds[j] <= @live_bounds[back] }
    invariant every done in 0..back { @is_live_row(live, done, @bounds.size - 1 - back) }

    row = @bounds.size - 2 - back
    spec (before, live_before) = (self, live)
    size = @bounds[row + 1] - @bounds[row]
    count = @live_bounds[back]
    @marks.grow_to(size.round_up(64), 0)
    if back == 0 {
      @marks[..@survivor_count].fill(1)
    } else {
      children = live[@live_bounds[back - 1]..count]
      mark_parents(children, @links[@bounds[row + 1]..@bounds[row + 2]], edit @marks[..size])
    }

    @endings.mark(@depth - back, edit @marks[..size], edit cursor)
    spec marked = @marks
    prove every ending in @endings.list {
      if ending.is_kept_at(@depth - back) { ending.place < size and marked[ending.place] != 0 }
    }

    end = list_marks(edit @marks, size, edit live, count)
    @live_bounds.push(end)
    prove if back > 0 {
      every j in @live_bounds[back - 1]..count {
        marked[@links[@bounds[row + 1] + live[j]]] != 0
          and any i in count..end { live[i] == @links[@bounds[row + 1] + live[j]] }
      }
    }

    prove every done in 0..back { @is_live_row(live, done, row) } by {
      prove before.is_live_row(live_before, done, row + 1)
    }
  }
}

inline fn mark_parents(children: [u32], links: [u32], edit marks: [u8]) {
  proved require every child in children { child < links.size and links[child] < marks.size }
  claim every child in children { marks[links[child]] != 0 }

  for child in children { marks[links[child]] = 1 }
}

// Clears the marks, stores their positions in `live` from `start` on, and returns where those end.
inline fn list_marks(edit marks: [u8], size: Size, edit live: List<u32>, start: Size) -> Size {
  proved require size < 1 << 31 and size.round_up(64) <= marks.size and start <= live.size
  proved require every at in size..marks.size { marks[at] == 0 }
  claim marks.all(mark => mark == 0)
  claim start <= result <= live.size and every j in 0..start { live[j] == (old live)[j] }
  claim every j in start..result {
    live[j] < size and every i in start..j { live[i] < live[j] }
  }

  claim every at in 0..size {
    if (old marks)[at] != 0 {
      any j in start..result { live[j] == at }
    }
  }

  var count = start
  for block in 0..size.ceil_div(64) {
    invariant start <= count <= live.size and every j in 0..start { live[j] == (old live)[j] }
    invariant every k in 0..marks.size {
      marks[k] == if k < 64 * block { 0 } else { (old marks)[k] }
    }

    invariant every k in 0..min(size, 64 * block) {
      if (old marks)[k] != 0 {
        any j in start..count { live[j] == k }
      }
    }

    at = 64 * block
    live.grow_to(count + 64, 0)
    edit these = marks[at..at + 64]
    mask = masks.bitmask_x64(k => these[k] != 0)
    prove every k in 0..64 { has_bit(mask, k) == ((old marks)[at + k] != 0) }
    for k in 0..64 { these[k] = 0 }
    added = compaction.store_positions(edit live[count..count + 64], u32(at), mask)
    prove every k in 0..min(size, at + 64) {
      if (old marks)[k] != 0 {
        any j in start..count + added { live[j] == k }
      }
    } by {
      if k >= at {
        prove has_bit(mask, k - at)
        prove any i in 0..added { live[count + i] == k }
      }
    }

    count += added
  }

  count
}

// Closes up the live nodes, from this row on.
inline fn Trail.move_rows(edit self, first_row: Int, live: [u32]) {
  proved require @has_rows() and 0 <= first_row < @bounds.size - 1
  proved require @lists_live(live, first_row)
  claim @has_rows() and @has_endings_of(old self)
  claim every rank in 0..@survivor_count {
    identical(
      @nodes[@bounds[@bounds.size - 2] + rank],
      (old @nodes)[(old @bounds)[old @bounds.size - 2] + rank],
    )
  }

  spec was = old self
  var from = @bounds[first_row], cursor: Size = @endings.list.size
  if first_row == 0 { @bounds[0] = 0 }
  for row in first_row..@bounds.size - 1 {
    invariant @bounds.size == was.bounds.size and @node_paths.size == was.node_paths.size
    invariant from == was.bounds[row] and @bounds[row] <= from and cursor <= @endings.list.size
    invariant every j in 0..row + 1 {
      every i in 0..j { @bounds[i] <= @bounds[j] }
    }

    invariant every later in row + 1..@bounds.size { @bounds[later] == was.bounds[later] }
    invariant every at in from..@nodes.size {
      identical(@nodes[at], was.nodes[at]) and @links[at] == was.links[at]
    }

    invariant every done in 0..row { @is_row(done) }
    invariant row > first_row
      or row == 0
      or (@bounds[row] == from
        and @bounds[row - 1] == was.bounds[row - 1]
        and identical(@node_paths[row - 1], was.node_paths[row - 1]))
    invariant row == first_row or @has_moved(live, was, row - 1)
    invariant @has_endings_of(was) and every at, ending in @endings.list {
      not ending.is_kept
        or if ending.finish.depth < @depth_of(row) {
          @has_ending(ending)
        } else {
          ending.place == was.endings.list[at].place
        }
    }

    back = @bounds.size - 2 - row
    prove was.is_row(row) and was.is_live_row(live, back, first_row)
    places = live[@live_bounds[back]..@live_bounds[back + 1]]
    (to, end) = (@bounds[row], @bounds[row + 1])
    proof increasing_positions(places, end - from)
    swap(edit @moved_to, edit @former_moved_to)
    @moved_to.grow_to(end - from, 0)
    edit nodes = @nodes[to..end]
    edit links = @links[to..end]
    former = @former_moved_to[..]
    is_relinked = row != first_row

    // A live node's parent is live too, so it has a new position in the row before.
    prove if is_relinked {
      every position in places {
        was.links[from + position] < former.size
          and former[was.links[from + position]] < to - @bounds[row - 1]
      }
    }

    move_row(edit nodes, edit links, from - to, places, edit @moved_to, former, is_relinked)

    @endings.follow(@depth - back, @moved_to, edit cursor)
    @node_paths =
      proof_only(@node_paths.with_item_at(row, places.map(place => was.node_paths[row][place])))
    @bounds[row + 1] = to + places.size

    from = end
  }

  // The survivors come first in the last row and are all live, so each keeps its rank.
  spec last_row = live[@live_bounds[0]..@live_bounds[1]]
  proof first_positions(last_row, @survivor_count)
}

// Moves a row's live nodes to the front. If the row before has moved, their links have to follow.
simd fn move_row(
  edit nodes: [Survivor],
  edit links: [u32],
  from: Size,
  live: [u32],
  edit moved_to: [u32],
  former_moved_to: [u32],
  is_relinked: Bool,
) {
  require links.size == nodes.size,
    live.size <= nodes.size,
    from <= nodes.size,
    moved_to.size >= nodes.size - from,
    live.size < 1 << 32
  proved require every j, position in live {
    j <= position < nodes.size - from and every i in 0..j { live[i] < position }
  }

  proved require not is_relinked
    or every position in live { links[from + position] < former_moved_to.size }
  claim every to, position in live {
    link = (old links)[from + position]
    identical(nodes[to], (old nodes)[from + position])
      and links[to] == (if is_relinked { former_moved_to[link] } else { link })
      and moved_to[position] == to
  }

  for to, position in live {
    nodes[to] = nodes[from + position]
    link = links[from + position]
    links[to] = if is_relinked { former_moved_to[link] } else { link }
    moved_to[position] = u32(to)
  }
}

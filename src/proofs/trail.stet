// What the proofs say of a trail's fields.

part of trail

spec fn Trail.depth_of(self, row: Int) -> Int { @depth + 2 - @bounds.size + row }

// The rows hold every survivor's and result's path, back to the settled steps at least.
spec fn Trail.has_rows(self) -> Bool {
  @has_shape()
    and (every row in 0..@bounds.size - 1 { @is_row(row) })
    and every ending in @endings.list {
      ending.finish.depth <= @depth and (not ending.is_kept or @has_ending(ending))
    }
}

spec fn Trail.has_shape(self) -> Bool {
  last = @bounds.size - 2
  last >= 0
    and 0 <= @depth_of(0) <= @settled_count + 1
    and @settled_count <= @guide.size <= @depth
    and @nodes.size == @links.size
    and @bounds[last + 1] <= @nodes.size
    and (every j in 0..@bounds.size {
      every i in 0..j { @bounds[i] <= @bounds[j] }
    })
    and @survivor_count <= @bounds[last + 1] - @bounds[last] < 1 << 31
    and @paths.size == @survivor_count
    and @node_paths.size == last + 1
    and @survivor_count <= @node_paths[last].size
    and (every rank, path in @paths { identical(path, @node_paths[last][rank]) })
    and @marks.all(mark => mark == 0)
}

// The first row's links are of no use.
spec fn Trail.is_row(self, row: Int) -> Bool {
  if not (0 <= row < @bounds.size - 1 and row < @node_paths.size) { return false }

  (start, end, depth) = (@bounds[row], @bounds[row + 1], @depth_of(row))
  start <= end <= @nodes.size
    and end <= @links.size
    and end - start < 1 << 31
    and has_no_step_twice(@nodes, start, end)
    and @node_paths[row].size == end - start
    and (row == 0 or every at in start..end { @links[at] < @node_paths[row - 1].size })
    and every place, path in @node_paths[row] {
      path.size == depth
        and (depth <= 0 or identical(@nodes[start + place], path[depth - 1]))
        and (row == 0 or begins_with(path, @node_paths[row - 1][@links[start + place]]))
    }
}

spec fn has_no_step_twice(nodes: [Survivor], start: Int, end: Int) -> Bool {
  0 <= start and end <= nodes.size and every j in start..end {
    every i in start..j { nodes[i].arrival != nodes[j].arrival }
  }
}

// This is the path of the node at this depth and place, unless its row has been dropped.
spec fn Trail.has_node(self, depth: Int, place: Int, path: [Survivor]) -> Bool {
  row = depth - @depth_of(0)
  path.size == depth
    and row < @node_paths.size
    and (row < 0
      or (0 <= place < @node_paths[row].size and identical(@node_paths[row][place], path)))
}

spec fn Trail.has_ending(self, ending: endings.Ending) -> Bool {
  @has_node(ending.finish.depth, ending.place, ending.finish.path)
}

// Only the places of the endings have changed.
spec fn Trail.has_endings_of(self, was: Trail) -> Bool {
  @endings.list.size == was.endings.list.size and every at, ending in @endings.list {
    identical(ending, endings.Ending { ..was.endings.list[at], place: ending.place })
  }
}

spec fn Trail.keeps_endings_of(self, was: Trail) -> Bool {
  every one: Finish { @endings.keeps(one) == was.endings.keeps(one) }
}

spec fn Trail.follows_guide(self) -> Bool {
  @shared.size >= @paths.size
    and (every rank, path in @paths { @shares(path, @shared[rank]) })
    and every ending in @endings.list {
      not ending.is_kept or @shares(ending.finish.path, ending.shared)
    }
}

// The path shares exactly `count` steps with the guide.
spec fn Trail.shares(self, path: [Survivor], count: Int) -> Bool {
  @settled_count <= count <= min(@guide.size, path.size)
    and (every at in 0..count { identical(path[at], @guide[at]) })
    and (count == min(@guide.size, path.size) or path[count].arrival != @guide[count].arrival)
}

spec fn Trail.has_extremes(self) -> Bool {
  @survivor_count == 0
    or (@shared.size >= @survivor_count
      and (every rank in 0..@survivor_count { @least_shared <= @shared[rank] <= @most_shared })
      and (any rank in 0..@survivor_count { @shared[rank] == @least_shared })
      and any rank in 0..@survivor_count { @shared[rank] == @most_shared })
}

// One path shares no more than the settled steps, and one either shares more or has no more.
spec fn Trail.is_settled(self) -> Bool {
  @shared.size >= @paths.size
    and ((any rank in 0..@paths.size { @shared[rank] == @settled_count })
      or any ending in @endings.list { ending.is_kept and ending.shared == @settled_count })
    and ((any rank, path in @paths {
      @shared[rank] > @settled_count or path.size == @settled_count
    })
      or any ending in @endings.list {
        ending.is_kept and (ending.shared > @settled_count or ending.finish.depth == @settled_count)
      })
}

// These are the guide's places, and nothing has been compared with it yet.
spec fn Trail.has_new_guide(self, guide_places: [u32]) -> Bool {
  @settled_count <= @guide.size
    and guide_places.size == @guide.size - @settled_count
    and (every back, place in guide_places {
      @has_node(@guide.size - back, place, @guide[..@guide.size - back])
    })
    and (every path in @paths { begins_with(path, @guide[..@settled_count]) })
    and every ending in @endings.list {
      not ending.is_kept
        or (begins_with(ending.finish.path, @guide[..@settled_count])
          and @settled_count <= ending.shared <= ending.finish.depth)
    }
}

// A node that doesn't begin with the settled steps is on no path, so its number doesn't matter.
spec fn Trail.is_compared(self, row: Int) -> Bool {
  0 <= row < @node_paths.size
    and @settled_count <= @guide.size
    and @shared.size == @node_paths[row].size
    and every place, path in @node_paths[row] {
      not begins_with(path, @guide[..@settled_count]) or @shares(path, @shared[place])
    }
}

spec fn Trail.lists_live(self, live: [u32], first_row: Int) -> Bool {
  every back in 0..@bounds.size - 1 - first_row { @is_live_row(live, back, first_row) }
}

// A row's list is in order, and has every node that ends a path. Its nodes' parents are listed too.
spec fn Trail.is_live_row(self, live: [u32], back: Int, first_row: Int) -> Bool {
  row = @bounds.size - 2 - back
  if not (0 <= back < @live_bounds.size - 1 and 0 <= first_row <= row < @node_paths.size) {
    return false
  }

  (from, to) = (@live_bounds[back], @live_bounds[back + 1])
  from <= to <= live.size
    and @bounds[row + 1] <= @links.size
    and (every j in from..to {
      live[j] < @bounds[row + 1] - @bounds[row] and every i in from..j { live[i] < live[j] }
    })
    and (back > 0 or every place in 0..@survivor_count {
      any j in from..to { live[j] == place }
    })
    and (every ending in @endings.list {
      not ending.is_kept_at(@depth - back) or any j in from..to { live[j] == ending.place }
    })
    and (row == first_row
      or (back + 2 < @live_bounds.size
        and @live_bounds[back + 2] <= live.size
        and every j in from..to {
          any i in to..@live_bounds[back + 2] { live[i] == @links[@bounds[row] + live[j]] }
        }))
}

// `moved_to` says where each of this row's live nodes went.
spec fn Trail.has_moved(self, live: [u32], was: Trail, row: Int) -> Bool {
  back = @bounds.size - 2 - row
  if not (0 <= back < @live_bounds.size - 1
      and 0 <= row < min(@node_paths.size, was.node_paths.size)
      and row < was.bounds.size) {
    return false
  }

  (from, to) = (@live_bounds[back], @live_bounds[back + 1])
  to <= live.size
    and @bounds[row + 1] - @bounds[row] == to - from
    and @node_paths[row].size == to - from
    and @bounds[row + 1] <= @nodes.size
    and (every j in from..to {
      live[j] < @moved_to.size
        and @moved_to[live[j]] == j - from
        and was.bounds[row] + live[j] < was.nodes.size
        and identical(@nodes[@bounds[row] + j - from], was.nodes[was.bounds[row] + live[j]])
        and live[j] < was.node_paths[row].size
        and identical(@node_paths[row][j - from], was.node_paths[row][live[j]])
    })
}

proof fn increasing_positions(positions: [u32], size: Int) {
  require size >= 0,
    every j, position in positions {
      position < size and every i in 0..j { positions[i] < position }
    }

  claim positions.size <= size and every j, position in positions { j <= position }

  prove every j in 0..positions.size { j <= positions[j] }
}

proof fn first_positions(positions: [u32], count: Int) {
  require count >= 0,
    every j, position in positions {
      every i in 0..j { positions[i] < position }
    }

  require every wanted in 0..count {
    any position in positions { position == wanted }
  }

  claim positions.size >= count and every j in 0..count { positions[j] == j }

  increasing_positions(positions, 1 << 32)
  prove every j in 0..count { j < positions.size and positions[j] == j }
}

// What the proofs say of a trail's fields.

part of trail

spec fn Trail.depth_of(self, row: Int) -> Int { @depth + 2 - @bounds.size + row }

// The rows hold every survivor's path, back to the settled steps at least.
spec fn Trail.has_rows(self) -> Bool {
  @has_shape() and every row in 0..@bounds.size - 1 { @is_row(row) }
}

spec fn Trail.has_shape(self) -> Bool {
  last = @bounds.size - 2
  last >= 0
    and 0 <= @depth_of(0) <= @settled_count + 1
    and @settled_count <= @guide.size <= @depth
    and @nodes.size == @links.size
    and @bounds[last + 1] <= @nodes.size
    and (every j in 0..@bounds.size {
      every i in 0..j { @bounds[i] <= @bounds[j] }
    })
    and 0 < @survivor_count < 1 << 31
    and @bounds[last + 1] - @bounds[last] == @survivor_count
    and @paths.size == @survivor_count
    and (every path in @paths { path.size == @depth })
    and @places.size == last + 1
    and (every row in @places { row.size == @survivor_count })
    and (every rank, place in @places[last] { place == rank })
    and @marks.all(mark => mark == 0)
}

// The first row's links are of no use.
spec fn Trail.is_row(self, row: Int) -> Bool {
  if not (0 <= row < @bounds.size - 1 and row < @places.size) { return false }

  (start, end, depth) = (@bounds[row], @bounds[row + 1], @depth_of(row))
  start <= end <= @nodes.size
    and end <= @links.size
    and end - start < 1 << 31
    and has_no_state_twice(@nodes, start, end)
    and @places[row].size == @paths.size
    and (row == 0 or @places[row - 1].size == @paths.size)
    and (row == 0 or every at in start..end { @links[at] < start - @bounds[row - 1] })
    and every rank, place in @places[row] {
      place < end - start
        and depth <= @paths[rank].size
        and (depth <= 0 or identical(@nodes[start + place], @paths[rank][depth - 1]))
        and (row == 0 or @links[start + place] == @places[row - 1][rank])
    }
}

spec fn has_no_state_twice(nodes: [Survivor], start: Int, end: Int) -> Bool {
  0 <= start and end <= nodes.size and every j in start..end {
    every i in start..j { nodes[i].state != nodes[j].state }
  }
}

spec fn Trail.follows_guide(self) -> Bool {
  @shared.size == @paths.size and every rank, count in @shared { @shares(rank, count, @guide.size) }
}

// Of its first `depth` steps, a survivor shares exactly `count` with the guide.
spec fn Trail.shares(self, rank: Int, count: Int, depth: Int) -> Bool {
  0 <= rank < @paths.size
    and @settled_count <= count <= depth <= min(@guide.size, @paths[rank].size)
    and (every at in 0..count { identical(@paths[rank][at], @guide[at]) })
    and (count == depth or @paths[rank][count].state != @guide[count].state)
}

spec fn Trail.is_guided_by(self, rank: Int) -> Bool {
  @has_shape()
    and 0 <= rank < @paths.size
    and identical(@guide, @paths[rank])
    and (every other in 0..@paths.size { @shares(other, @settled_count, @settled_count) })
    and @live.size == @depth - @settled_count
    and every back, place in @live { place == @places[@bounds.size - 2 - back][rank] }
}

spec fn Trail.is_compared(self, row: Int, rank: Int) -> Bool {
  0 <= row < @places.size
    and row < @bounds.size - 1
    and 0 <= rank < @places[row].size
    and @shared.size == @bounds[row + 1] - @bounds[row]
    and @places[row][rank] < @shared.size
    and @shared[@places[row][rank]] == @depth_of(row)
    and every other, place in @places[row] {
      place < @shared.size and @shares(other, @shared[place], @depth_of(row))
    }
}

spec fn Trail.lists_live(self, first_row: Int) -> Bool {
  every back in 0..@bounds.size - 1 - first_row { @is_live_row(back, first_row) }
}

// A row's list is in order, and has every node that's on a path. Its nodes' parents are listed too.
spec fn Trail.is_live_row(self, back: Int, first_row: Int) -> Bool {
  row = @bounds.size - 2 - back
  if not (0 <= back < @live_bounds.size - 1 and 0 <= first_row <= row < @places.size) {
    return false
  }

  (from, to) = (@live_bounds[back], @live_bounds[back + 1])
  from <= to <= @live.size
    and @bounds[row + 1] <= @links.size
    and (every j in from..to {
      @live[j] < @bounds[row + 1] - @bounds[row] and every i in from..j { @live[i] < @live[j] }
    })
    and (every place in @places[row] {
      any j in from..to { @live[j] == place }
    })
    and (row == first_row
      or (back + 2 < @live_bounds.size
        and @live_bounds[back + 2] <= @live.size
        and every j in from..to {
          any i in to..@live_bounds[back + 2] { @live[i] == @links[@bounds[row] + @live[j]] }
        }))
}

// `moved_to` says where each of this row's live nodes went.
spec fn Trail.has_moved(self, was: Trail, row: Int) -> Bool {
  back = @bounds.size - 2 - row
  if not (0 <= back < @live_bounds.size - 1
      and 0 <= row < min(@places.size, was.places.size)
      and row < was.bounds.size) {
    return false
  }

  (from, to) = (@live_bounds[back], @live_bounds[back + 1])
  to <= @live.size
    and @bounds[row + 1] - @bounds[row] == to - from
    and @bounds[row + 1] <= @nodes.size
    and (every j in from..to {
      @live[j] < @moved_to.size
        and @moved_to[@live[j]] == j - from
        and was.bounds[row] + @live[j] < was.nodes.size
        and identical(@nodes[@bounds[row] + j - from], was.nodes[was.bounds[row] + @live[j]])
    })
    and @places[row].size == was.places[row].size
    and every rank, place in was.places[row] {
      place < @moved_to.size and @places[row][rank] == @moved_to[place]
    }
}

proof fn increasing_positions(positions: [u32], size: Int) {
  require size >= 0,
    every j, position in positions {
      position < size and every i in 0..j { positions[i] < position }
    }

  claim positions.size <= size and every j, position in positions { j <= position }

  prove every j in 0..positions.size { j <= positions[j] }
}

proof fn all_positions(positions: [u32], size: Int) {
  require size >= 0,
    every j, position in positions {
      position < size and every i in 0..j { positions[i] < position }
    }

  require every wanted in 0..size {
    any position in positions { position == wanted }
  }

  claim positions.size == size and every j, position in positions { position == j }

  increasing_positions(positions, size)
  prove every j in 0..size { j < positions.size and positions[j] == j }
}

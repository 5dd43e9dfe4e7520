// Stores the paths as rows of nodes, and reads them back.
//
// Each step's survivors are appended as a row, followed by its new results, with a link from each
// node to its parent in the row before. A node's place is its position within its row.

part of trail

const blank = Survivor { score: 0.0, state: 0, parent: 0, arrival: 0 }

// Returns where the row of the step at this depth begins. The first step has depth 1.
inline fn Trail.start_of(self, depth: Int) -> Size { @bounds[@row_of(depth)] }

inline fn Trail.row_of(self, depth: Int) -> Int { @bounds.size - 2 - (@depth - depth) }

// Makes a row of the `size` nodes that come after the last one. The first `count` are survivors.
inline fn Trail.add_row(edit self, size: Size, count: Size) {
  spec start = (old @bounds)[old @bounds.size - 1]

  proved require @has_rows() and @follows_guide() and count <= size < 1 << 31
  proved require start + size <= @nodes.size and has_no_step_twice(@nodes, start, start + size)
  proved require every at in start..start + size {
    @links[at] == @nodes[at].parent and @links[at] < @paths.size
  }

  claim @has_rows() and @follows_guide() and @paths.size == count and @depth == old @depth + 1
  claim @bounds[@bounds.size - 2] == start
    and @shared.size == size
    and @is_compared(@bounds.size - 2)
  claim every place in 0..size {
    path = (old @paths)[@links[start + place]] + [@nodes[start + place]]
    @has_node(@depth, place, path) and @shares(path, @shared[place])
  }

  end = @start_of(@depth + 1) + size
  swap(edit @shared, edit @former_shared)
  resize(edit @shared, size, 0)
  links = @links[end - size..end]
  inherit(links, @former_shared, edit @shared)
  spec row = range_list(0, size).map(place => @paths[links[place]] + [@nodes[start + place]])
  @paths = proof_only(row[..count])
  @node_paths = proof_only(@node_paths + [row])
  @bounds.push(end)
  @depth += 1
  @survivor_count = count
}

// Their nodes come after the survivors in the last row.
fn Trail.add_endings(edit self, new_results: [Finish]) {
  proved require @has_rows() and @follows_guide() and are_in_time_order(new_results)
  proved require every ending in @endings.list { ending.finish.depth < @depth }
  proved require @is_compared(@bounds.size - 2) and every k, new in new_results {
    new.depth == @depth
      and @has_node(@depth, @survivor_count + k, new.path)
      and @shares(new.path, @shared[@survivor_count + k])
  }

  claim @has_rows() and @follows_guide()
  claim every one: Finish {
    @endings.keeps(one) == ((old @endings).keeps(one) or is_among(one, new_results))
  }

  for k, new in new_results {
    place = @survivor_count + k
    @endings.add(new, u32(place), @shared[place])
  }
}

fn Trail.release(edit self, displaced: [Finish]) {
  proved require @has_rows() and @follows_guide() and @can_displace(displaced)
  claim @has_rows() and @follows_guide()
  claim every one: Finish {
    @endings.keeps(one) == ((old @endings).keeps(one) and not is_among(one, displaced))
  }

  for loser in displaced { @endings.release(loser) }
}

// Returns the path to the node at this depth and place, without its first `skipped` steps.
fn Trail.steps_to(
  self,
  depth: Size,
  place: Int,
  skipped: Size,
  path: ProofOnly<List<Survivor>>,
) -> List<Survivor> {
  proved require @has_rows() and @has_node(depth, place, path) and skipped <= @settled_count
  proved require begins_with(path, @settled())
  claim identical(result, path[skipped..])

  var steps = List.filled(depth - skipped, blank), position = place
  steps[..@settled_count - skipped].copy_from(@settled()[skipped..])
  for back in 0..depth - @settled_count {
    invariant back == depth - @settled_count
      or @has_node(depth - back, position, path[..depth - back])
    invariant every i in skipped..depth {
      @settled_count <= i < depth - back or identical(steps[i - skipped], path[i])
    }

    at = @start_of(depth - back) + position
    steps[steps.size - 1 - back] = @nodes[at]
    position = @links[at]
  }

  steps
}

inline fn Trail.drop_rows(edit self, count: Int) {
  proved require @has_rows()
    and 0 <= count < @bounds.size - 1
    and @depth_of(count) <= @settled_count + 1
  claim @has_rows() and @bounds == (old @bounds)[count..]

  @bounds.remove_range(0, count)
  @node_paths = proof_only(@node_paths[count..])
}

// The first row stays, even if it's after that depth.
inline fn Trail.drop_rows_after(edit self, depth: Size) {
  proved require @has_rows() and @survivor_count == 0 and @guide.size <= depth <= @depth
  proved require every ending in @endings.list { ending.finish.depth <= depth }
  claim @has_rows()

  count = min(@depth - depth, @bounds.size - 2)
  @bounds.truncate(@bounds.size - count)
  @node_paths = proof_only(@node_paths[..@node_paths.size - count])
  @depth -= count
}

fn Trail.shrink_to_fit(edit self) {
  proved require @has_rows() and @follows_guide()
  claim @has_rows() and @follows_guide() and identical(@survivors(), (old self).survivors())
  claim identical(@endings.list, old @endings.list)
  claim @shared == (old @shared)[..@survivor_count]

  used = @start_of(@depth + 1)
  @nodes.truncate(used)
  @nodes.shrink_to_fit()
  @links.truncate(used)
  @links.shrink_to_fit()
  @bounds.shrink_to_fit()
  @shared.truncate(@survivor_count)
  @shared.shrink_to_fit()
  @endings.shrink_to_fit()
  @former_shared = []
  @spare_places = []
  @live_bounds = []
  @marks = []
  @moved_to = []
  @former_moved_to = []
}

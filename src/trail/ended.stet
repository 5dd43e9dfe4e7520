// Settles and sweeps a search that has ended.
//
// There are then no survivors, so a result's path is the guide, and no step will come to sweep.
// Results can still be dropped, and a sweep for each would take far too long. So each drop counts
// the nodes that it leaves loose, which a sweep would free, and sweeps once there are enough.

part of trail

// A result's ending takes about as much memory as this many nodes.
const nodes_per_ending = 2

// A guide keeps room for this many steps that it no longer has. That's under a megabyte, which
// isn't worth a copy of the settled steps to give back.
const max_spare_guide_steps = 1 << 15

// What has come loose since the last sweep of an ended search.
type Loose {
  // How much the next sweep would free, in nodes.
  count: Size = 0,
  // How many children of each node are on some path. They're counted at the first drop after a
  // sweep.
  child_counts: List<u32> = [],
}

// Settles what the results agree on, and frees all else.
fn Trail.end(edit self) {
  proved require @has_rows() and @follows_guide() and @survivor_count == 0 and @guide.size < @depth
  proved require @endings.list.any(ending => ending.is_kept)
  claim @is_valid() and begins_with(@settled(), (old self).settled())
  claim @keeps_endings_of(old self)

  ending = copy @endings.list.first_where(one => one.is_kept) else panic("there's no result")
  @guide_by_result(ending)
  @settle_up_to(@guide.size)
  @sweep_after_end()
}

// Lets go of these results' paths, and sweeps if enough has come loose. Each sweep then has far
// less to visit than the one before, so together they take a few times as long as the first.
inline fn Trail.drop_after_end(edit self, dropped: [Finish], best: Finish) {
  proved require @is_valid() and @survivor_count == 0 and @can_displace(dropped)
  proved require @endings.keeps(best) and not is_among(best, dropped)
  claim @is_valid() and begins_with(@settled(), (old self).settled())
  claim every one: Finish {
    @endings.keeps(one) == ((old @endings).keeps(one) and not is_among(one, dropped))
  }

  // The best is never dropped, so this guide lasts.
  ending = copy @endings.list[@endings.find(best)]
  if ending.shared < best.depth {
    @guide_by_result(ending)
    @shrink_to_fit()
  }

  // A node comes loose if it's settled, or if it was only on dropped paths.
  var loose: Int = @loose.count
  (limit, former_count) = (@loose_limit(), @settled_count)
  for one in dropped {
    if loose < limit { loose += nodes_per_ending + @unlink(one) }
  }

  @release(dropped)
  @settle_up_to(best.depth)
  loose += @settled_count - former_count
  if loose < limit { @loose.count = loose } else { @sweep_after_end() }
}

// Makes a result's path the guide. The former one may have been far longer.
inline fn Trail.guide_by_result(edit self, ending: endings.Ending) {
  former_size = @guide.size
  @choose_guide(ending.finish.depth, ending.place, ending.finish.path)
  if former_size - @guide.size > max_spare_guide_steps { @guide.shrink_to_fit() }
}

// Returns how many nodes may come loose before a sweep. An ended search may hold 84 bytes for each
// unsettled step that's on a path, which is three times the 28 of a node and its link.
//
// A node takes up to 40 bytes, with its count of children and its row's bound, and an unsettled
// step that's copied in the guide takes 24 more. So this has to hold:
//
//     40 * nodes + 24 * copied <= 84 * (nodes - loose)
//
// It does while `loose` is at most nodes / 2 - copied / 3. Dropped results' endings count as loose
// too, so the limit is raised by a quarter of what all the endings take.
inline fn Trail.loose_limit(self) -> Int {
  (nodes, copied) = (@start_of(@depth + 1), @guide.size - @settled_count)
  in_endings = nodes_per_ending * @endings.list.size
  (nodes + in_endings / 2) / 2 - copied / 3
}

// Takes a result's path out of the counts of children, and returns how many nodes no other path
// has.
fn Trail.unlink(edit self, finish: Finish) -> Size {
  proved require @has_rows() and @follows_guide() and @endings.keeps(finish)
  claim result <= finish.depth

  if @loose.child_counts.size != @start_of(@depth + 1) { @loose.child_counts = @count_children() }

  var position = @endings.list[@endings.find(finish)].place
  for back in 0..finish.depth - @settled_count {
    invariant back == finish.depth - @settled_count
      or @has_node(finish.depth - back, position, finish.path[..finish.depth - back])

    at = @start_of(finish.depth - back) + position
    if @loose.child_counts[at] > 1 {
      @loose.child_counts[at] -= 1
      return back
    }

    position = @links[at]
  }

  finish.depth - @settled_count
}

fn Trail.count_children(self) -> List<u32> {
  proved require @has_rows()
  claim result.size == @bounds[@bounds.size - 1]

  var counts = List.filled(@start_of(@depth + 1), u32(0))
  for row in 1..@bounds.size - 1 {
    invariant every at in @bounds[row - 1]..counts.size { counts[at] == 0 }

    (above, start, end) = (@bounds[row - 1], @bounds[row], @bounds[row + 1])
    edit parents = counts[above..start]
    for done, link in @links[start..end] {
      invariant every count in parents { count <= done }

      parents[link] += 1
    }
  }

  counts
}

// Leaves just the nodes that are on a result's path. No step will come, so it keeps no spare room,
// nor the empty rows after the latest result.
fn Trail.sweep_after_end(edit self) {
  proved require @is_valid() and @survivor_count == 0
  claim @is_valid() and @keeps_endings_of(old self)

  @sweep(@depth)
  latest = @endings.list.last() else panic("there's no result")
  @drop_rows_after(max(latest.finish.depth, @guide.size))
  @shrink_to_fit()
  @loose = Loose {}
}

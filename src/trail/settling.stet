// Finds the settled steps.
//
// One survivor's path is copied out as the guide, and each node inherits from its parent the number
// of steps that it shares with the guide. While those numbers differ, the least of them is how many
// steps all the paths share. Once the settled steps reach every survivor's number, a new guide is
// chosen. So none is while a result holds them back.

part of trail

inline fn Trail.settle(edit self) {
  proved require @has_rows() and @follows_guide() and @survivor_count > 0 and @has_extremes()
  claim @is_valid() and begins_with(@settled(), (old self).settled())
  claim @keeps_endings_of(old self)

  @settle_up_to(@least_shared)
  if @settled_count < @most_shared or @settled_count == @depth { return }

  // A new guide visits every unsettled node, so it should last. The best survivor may always be the
  // next to drop out, as where hypotheses expire with age, but one that's picked at random isn't.
  rank = scatter(@depth, @survivor_count)
  @choose_guide(@depth, rank, proof_only(@paths[rank]))
  @find_extremes()
  @settle_up_to(@least_shared)
}

inline fn Trail.find_extremes(edit self) {
  proved require @has_rows() and @follows_guide() and @survivor_count > 0
  claim @has_extremes()

  (@least_shared, @most_shared) = extremes(@shared[..@survivor_count])
}

// Settles the first `count` steps of the guide, or as many of them as every result shares.
inline fn Trail.settle_up_to(edit self, count: Int) {
  proved require @has_rows() and @follows_guide() and @settled_count <= count <= @guide.size
  proved require every rank in 0..@survivor_count { @shared[rank] >= count }
  claim @has_rows() and @follows_guide() and old @settled_count <= @settled_count <= count
  claim @settled_count == count
    or any ending in @endings.list { ending.is_kept and ending.shared == @settled_count }

  var settled = @settled_count
  while settled < count and not @endings.has_one_sharing(settled) { settled += 1 }

  @settled_count = settled
}

// Makes the path to the node at this depth and place the guide.
fn Trail.choose_guide(edit self, depth: Size, place: Int, path: ProofOnly<List<Survivor>>) {
  proved require @has_rows() and @follows_guide() and @settled_count < @depth
  proved require @has_node(depth, place, path) and begins_with(path, @settled())
  claim @has_rows() and @follows_guide() and identical(@guide, path)
  claim identical(@settled(), (old self).settled()) and @keeps_endings_of(old self)

  var guide_places = replace(edit @spare_places, [])
  @copy_guide(depth, place, path, edit guide_places)
  @compare_with_guide(guide_places)
  @spare_places = guide_places
}

// It also lists the places of the guide's nodes, from its last step back.
inline fn Trail.copy_guide(
  edit self,
  depth: Size,
  place: Int,
  path: ProofOnly<List<Survivor>>,
  edit guide_places: List<u32>,
) {
  proved require @has_rows() and @follows_guide()
  proved require @has_node(depth, place, path) and begins_with(path, @settled())
  claim @has_rows() and @has_new_guide(guide_places) and identical(@guide, path)
  claim identical(@settled(), (old self).settled())

  var position = place
  resize(edit @guide, depth, blank)
  guide_places.clear()
  for back in 0..depth - @settled_count {
    invariant back == depth - @settled_count
      or @has_node(depth - back, position, path[..depth - back])
    invariant every i in 0..@settled_count { identical(@guide[i], (old @guide)[i]) }
    invariant every i in depth - back..depth { identical(@guide[i], path[i]) }
    invariant guide_places.size == back
      and every done, at in guide_places { @has_node(depth - done, at, path[..depth - done]) }

    at = @start_of(depth - back) + position
    @guide[depth - back - 1] = @nodes[at]
    guide_places.push(u32(position))
    position = @links[at]
  }
}

// Works out how many steps each node shares with the guide, a row at a time, down to the beam.
inline fn Trail.compare_with_guide(edit self, guide_places: [u32]) {
  proved require @has_rows() and @has_new_guide(guide_places) and @settled_count < @depth
  claim @has_rows() and @follows_guide() and @keeps_endings_of(old self)

  var cursor: Size = @endings.list.size
  for above in @settled_count..@depth {
    invariant above == @settled_count or @is_compared(@row_of(above))
    invariant @endings.list.size == old @endings.list.size and every at, ending in @endings.list {
      identical(ending, endings.Ending { ..(old @endings.list)[at], shared: ending.shared })
        and (not ending.is_kept
          or if ending.finish.depth <= above and ending.finish.depth > @settled_count {
            @shares(ending.finish.path, ending.shared)
          } else {
            ending.shared == (old @endings.list)[at].shared
          })
    }

    depth = above + 1
    links = @links[@start_of(depth)..@start_of(depth + 1)]
    swap(edit @shared, edit @former_shared)
    resize(edit @shared, links.size, 0)
    if above == @settled_count {
      @shared.fill(@settled_count)
    } else {
      inherit(links, @former_shared, edit @shared)
    }

    if depth <= @guide.size { @shared[guide_places[@guide.size - depth]] = depth }
    @endings.compare(depth, @shared, edit cursor)
  }
}

simd fn inherit(links: [u32], former: [Int], edit shared: [Int]) {
  require shared.size == links.size
  proved require every link in links { link < former.size }
  claim every at, link in links { shared[at] == former[link] }

  for at, link in links { shared[at] = former[link] }
}

simd fn extremes(numbers: [Int]) -> (Int, Int) {
  proved require numbers.size > 0 and numbers.all(number => number >= 0)
  claim numbers.has(result.0) and numbers.has(result.1)
  claim every number in numbers { result.0 <= number <= result.1 }

  var least = Int.max_value(), most = 0
  for at, number in numbers {
    invariant if at == 0 {
      least == Int.max_value() and most == 0
    } else {
      numbers.has(least) and numbers.has(most)
    }

    least = min(least, number)
    most = max(most, number)
  }

  (least, most)
}

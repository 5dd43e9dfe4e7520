// The paths behind the survivors and the results.
//
// Each step's survivors are appended as a row, followed by its new results, with a link from each
// to its parent in the row before. Most are soon on no path, and a sweep every few steps squeezes
// those out.
//
// To find the settled steps, one survivor's path is copied out as the guide, and each node inherits
// from its parent the number of steps that it shares with the guide. While those numbers differ,
// the least of them is how many steps all the paths share. Once the settled steps reach every
// survivor's number, a new guide is chosen. So none is while a result holds them back.
//
// The proofs keep a whole copy of each node's path, which the built code doesn't have, and show
// that the rows and the guide always agree with those.

part proofs/trail

import masks
import ./compaction
import ./endings { Endings }
import ./finish { Finish, are_in_time_order, is_among }
import ./rows { resize }
import ./rules { Candidates }
import ./survivor { Survivor }

const blank = Survivor { score: 0.0, state: 0, parent: 0, arrival: 0 }

// Sweeping less often takes less time, but more memory. So a beam is swept every 16 steps, unless
// that would let more than this many nodes pile up.
const nodes_per_sweep = 1 << 15

// A result's ending takes about as much memory as this many nodes.
const nodes_per_ending = 2

pub type Trail {
  // The depth of the last row, which until the end is how many steps have been taken.
  pub readonly depth: Size = 0,
  survivor_count: Size = 1,
  // The rows, oldest first. What's after the last of them is unused.
  nodes: List<Survivor>,
  // The position of each node's parent within the row before.
  links: List<u32> = [0],
  // Where each row begins, and then where the last one ends. The last row begins with the beam.
  bounds: List<Size> = [0, 1],
  // The whole path of a present or former survivor, or at the end a result. It begins with the
  // settled steps.
  guide: List<Survivor> = [],
  settled_count: Size = 0,
  // How many steps each survivor shares with the guide.
  shared: List<Int> = [0],
  // The least and the most of those, so that dropping a result needn't visit the beam.
  least_shared: Int = 0,
  most_shared: Int = 0,
  pub readonly endings: Endings = Endings.new(),
  // After the end, how much the next sweep would free, in nodes.
  loose_count: Size = 0,
  // How many children of each node are on some path. They're counted at the first drop after a
  // sweep.
  child_counts: List<u32> = [],
  // Each survivor's whole path.
  pub readonly paths: ProofOnly<List<List<Survivor>>> = proof_only([[]]),
  // For each row, the whole path of each of its nodes.
  node_paths: ProofOnly<List<List<List<Survivor>>>> = proof_only([[[]]]),
  // The rest are fields only so that their memory is reused.
  former_shared: List<Int> = [],
  live: List<u32> = [],
  live_bounds: List<Size> = [],
  marks: List<u8> = [],
  moved_to: List<u32> = [],
  former_moved_to: List<u32> = [],
} where settled_count <= guide.size

// Begins with one survivor, which isn't a step of any path.
pub fn Trail.new(start: Survivor) -> Trail {
  claim result.is_valid() and identical(result.survivors(), [start])
  claim result.paths.size == 1 and result.paths[0].size == 0
  claim result.depth == 0 and result.endings.list.size == 0

  Trail { nodes: [start] }
}

// Returns the beam, best first.
pub fn Trail.survivors(self) -> [Survivor] { @nodes[@start_of(@depth)..][..@survivor_count] }

// Returns the opening steps that every survivor's and result's path has.
pub fn Trail.settled(self) -> [Survivor] { @guide[..@settled_count] }

// Describes the candidate at this position, which finishes in the next step.
pub inline fn Trail.finish_at(self, candidates: Candidates, at: u32) -> Finish {
  proved require @is_valid()
    and at < candidates.scores.size
    and candidates.parents[at] < @paths.size
  claim identical(result.step, survivor_at(candidates, at)) and @leads_to(result)

  step = survivor_at(candidates, at)
  Finish { step, depth: @depth + 1, path: proof_only(@paths[step.parent] + [step]) }
}

// Moves on to the next beam, which is the candidates at the positions in `chosen`. It keeps the
// paths of the new results, and lets go of those of the displaced.
pub inline fn Trail.extend(
  edit self,
  candidates: Candidates,
  chosen: [u32],
  new_results: [Finish],
  displaced: [Finish],
) {
  proved require @is_valid() and chosen.size + new_results.size < 1 << 31
  proved require chosen.all_distinct(at => at) and every at in chosen {
    at < candidates.scores.size and candidates.parents[at] < @paths.size
  }

  proved require are_in_time_order(new_results)
    and every new in new_results { @leads_to(new) and not chosen.has(new.step.arrival) }

  proved require @can_displace(displaced)
  proved require chosen.size > 0
    or new_results.size > 0
    or any ending in @endings.list { ending.is_kept and not is_among(ending.finish, displaced) }

  claim never panics
  claim @is_valid() and @paths.size == chosen.size
  claim chosen.size == 0 or @depth == old @depth + 1
  claim every rank, at in chosen { identical(@survivors()[rank], survivor_at(candidates, at)) }
  claim every rank, at in chosen {
    identical(@paths[rank], (old @paths)[candidates.parents[at]] + [survivor_at(candidates, at)])
  }

  claim every one: Finish {
    @endings.keeps(one)
      == (is_among(one, new_results)
        or ((old @endings).keeps(one) and not is_among(one, displaced)))
  }

  claim begins_with(@settled(), (old self).settled())

  if not displaced.is_empty() { @release(displaced) }

  count = chosen.size
  size = count + new_results.size
  start = @start_of(@depth + 1)
  @nodes.grow_to(start + size, blank)
  @links.grow_to(start + size, 0)
  edit nodes = @nodes[start..start + size]
  edit links = @links[start..start + size]
  for rank, at in chosen {
    survivor = survivor_at(candidates, at)
    nodes[rank] = survivor
    links[rank] = survivor.parent
  }

  for k, new in new_results {
    nodes[count + k] = new.step
    links[count + k] = new.step.parent
  }

  @add_row(size, count)
  if not new_results.is_empty() { @add_endings(new_results) }
  if count == 0 {
    @end()
    return
  }

  @find_extremes()
  @settle()

  // Old rows change slowly, so only every second sweep goes twice as far back, every fourth four
  // times as far, and so on.
  if @depth % steps_per_sweep(size) == 0 {
    @sweep(2 << @depth.trailing_zeros())
    @free_spare_nodes()
  }
}

// Lets go of the paths of these results between steps, and settles what they held back. `best` is a
// result that stays.
pub fn Trail.drop_results(edit self, dropped: [Finish], best: Finish) {
  proved require @is_valid() and @can_displace(dropped)
  proved require @endings.keeps(best) and not is_among(best, dropped)
  claim never panics
  claim @is_valid() and identical(@paths, old @paths)
  claim @paths.size == 0 or @depth == old @depth
  claim identical(@survivors(), (old self).survivors())
  claim every one: Finish {
    @endings.keeps(one) == ((old @endings).keeps(one) and not is_among(one, dropped))
  }

  claim begins_with(@settled(), (old self).settled())

  if @survivor_count == 0 {
    @drop_after_end(dropped, best)
  } else {
    @release(dropped)
    @settle()
  }
}

// No step will sweep, so this does, once enough has come loose. Each sweep then has far less to
// visit than the one before, so together they take a few times as long as the first.
inline fn Trail.drop_after_end(edit self, dropped: [Finish], best: Finish) {
  proved require @is_valid() and @survivor_count == 0 and @can_displace(dropped)
  proved require @endings.keeps(best) and not is_among(best, dropped)
  claim @is_valid() and begins_with(@settled(), (old self).settled())
  claim every one: Finish {
    @endings.keeps(one) == ((old @endings).keeps(one) and not is_among(one, dropped))
  }

  // The best is never dropped, so this guide lasts.
  ending = copy @endings.list[@endings.find(best)]
  if ending.shared < best.depth {
    @guide_by_result(ending)
    @shrink_to_fit()
  }

  // A node comes loose if it's settled, or if it was only on dropped paths.
  var loose: Int = @loose_count
  (limit, former_count) = (@loose_limit(), @settled_count)
  for one in dropped {
    if loose < limit { loose += nodes_per_ending + @unlink(one) }
  }

  @release(dropped)
  @settle_up_to(best.depth)
  loose += @settled_count - former_count
  if loose < limit { @loose_count = loose } else { @sweep_after_end() }
}

// It's half of the nodes, but only a third of the results, and less if the guide has a copy of many
// nodes. That keeps each step that's on a path to under three times its node's memory.
inline fn Trail.loose_limit(self) -> Int {
  (@start_of(@depth + 1) + @endings.list.size) / 2 - (@guide.size - @settled_count) / 3
}

// Takes a result's path out of the counts of children, and returns how many nodes no other path
// has.
fn Trail.unlink(edit self, finish: Finish) -> Size {
  proved require @has_rows() and @follows_guide() and @endings.keeps(finish)
  claim result <= finish.depth

  if @child_counts.size != @start_of(@depth + 1) { @child_counts = @count_children() }

  var position = @endings.list[@endings.find(finish)].place
  for back in 0..finish.depth - @settled_count {
    invariant back == finish.depth - @settled_count
      or @has_node(finish.depth - back, position, finish.path[..finish.depth - back])

    at = @start_of(finish.depth - back) + position
    if @child_counts[at] > 1 {
      @child_counts[at] -= 1
      return back
    }

    position = @links[at]
  }

  finish.depth - @settled_count
}

fn Trail.count_children(self) -> List<u32> {
  proved require @has_rows()
  claim result.size == @bounds[@bounds.size - 1]

  var counts = List.filled(@start_of(@depth + 1), u32(0))
  for row in 1..@bounds.size - 1 {
    invariant every at in @bounds[row - 1]..counts.size { counts[at] == 0 }

    (above, start, end) = (@bounds[row - 1], @bounds[row], @bounds[row + 1])
    edit parents = counts[above..start]
    for done, link in @links[start..end] {
      invariant every count in parents { count <= done }

      parents[link] += 1
    }
  }

  counts
}

fn Trail.release(edit self, displaced: [Finish]) {
  proved require @has_rows() and @follows_guide() and @can_displace(displaced)
  claim @has_rows() and @follows_guide()
  claim every one: Finish {
    @endings.keeps(one) == ((old @endings).keeps(one) and not is_among(one, displaced))
  }

  for loser in displaced { @endings.release(loser) }
}

// Their nodes come after the survivors in the last row.
fn Trail.add_endings(edit self, new_results: [Finish]) {
  proved require @has_rows() and @follows_guide() and are_in_time_order(new_results)
  proved require every ending in @endings.list { ending.finish.depth < @depth }
  proved require @is_compared(@bounds.size - 2) and every k, new in new_results {
    new.depth == @depth
      and @has_node(@depth, @survivor_count + k, new.path)
      and @shares(new.path, @shared[@survivor_count + k])
  }

  claim @has_rows() and @follows_guide()
  claim every one: Finish {
    @endings.keeps(one) == ((old @endings).keeps(one) or is_among(one, new_results))
  }

  for k, new in new_results {
    place = @survivor_count + k
    @endings.add(new, u32(place), @shared[place])
  }
}

pub inline fn survivor_at(candidates: Candidates, at: u32) -> Survivor {
  require at < candidates.scores.size

  Candidates { scores, states, parents, .. } = candidates
  Survivor { score: scores[at], state: states[at], parent: parents[at], arrival: at }
}

// Makes a row of the `size` nodes that come after the last one. The first `count` are survivors.
inline fn Trail.add_row(edit self, size: Size, count: Size) {
  spec start = (old @bounds)[old @bounds.size - 1]

  proved require @has_rows() and @follows_guide() and count <= size < 1 << 31
  proved require start + size <= @nodes.size and has_no_step_twice(@nodes, start, start + size)
  proved require every at in start..start + size {
    @links[at] == @nodes[at].parent and @links[at] < @paths.size
  }

  claim @has_rows() and @follows_guide() and @paths.size == count and @depth == old @depth + 1
  claim @bounds[@bounds.size - 2] == start
    and @shared.size == size
    and @is_compared(@bounds.size - 2)
  claim every place in 0..size {
    path = (old @paths)[@links[start + place]] + [@nodes[start + place]]
    @has_node(@depth, place, path) and @shares(path, @shared[place])
  }

  end = @start_of(@depth + 1) + size
  swap(edit @shared, edit @former_shared)
  resize(edit @shared, size, 0)
  links = @links[end - size..end]
  inherit(links, @former_shared, edit @shared)
  spec row = range_list(0, size).map(place => @paths[links[place]] + [@nodes[start + place]])
  @paths = proof_only(row[..count])
  @node_paths = proof_only(@node_paths + [row])
  @bounds.push(end)
  @depth += 1
  @survivor_count = count
}

// Returns the whole path of the survivor with this rank.
pub fn Trail.path(self, rank: Int) -> List<Survivor> {
  proved require @is_valid() and 0 <= rank < @paths.size
  claim identical(result, @paths[rank])

  @steps_to(@depth, rank, 0, proof_only(@paths[rank]))
}

// Returns the steps of a survivor's path that come after the settled ones.
pub fn Trail.unsettled(self, rank: Int) -> List<Survivor> {
  proved require @is_valid() and 0 <= rank < @paths.size
  claim identical(result, @paths[rank][@settled().size..])

  @steps_to(@depth, rank, @settled_count, proof_only(@paths[rank]))
}

pub fn Trail.result_path(self, finish: Finish) -> List<Survivor> {
  proved require @is_valid() and @endings.keeps(finish)
  claim identical(result, finish.path)

  @steps_to(finish.depth, @endings.list[@endings.find(finish)].place, 0, finish.path)
}

pub fn Trail.result_unsettled(self, finish: Finish) -> List<Survivor> {
  proved require @is_valid() and @endings.keeps(finish)
  claim identical(@settled() + result, finish.path)

  @steps_to(finish.depth, @endings.list[@endings.find(finish)].place, @settled_count, finish.path)
}

// Returns the path to the node at this depth and place, without its first `skipped` steps.
fn Trail.steps_to(
  self,
  depth: Size,
  place: Int,
  skipped: Size,
  path: ProofOnly<List<Survivor>>,
) -> List<Survivor> {
  proved require @has_rows() and @has_node(depth, place, path) and skipped <= @settled_count
  proved require begins_with(path, @settled())
  claim identical(result, path[skipped..])

  var steps = List.filled(depth - skipped, blank), position = place
  steps[..@settled_count - skipped].copy_from(@settled()[skipped..])
  for back in 0..depth - @settled_count {
    invariant back == depth - @settled_count
      or @has_node(depth - back, position, path[..depth - back])
    invariant every i in skipped..depth {
      @settled_count <= i < depth - back or identical(steps[i - skipped], path[i])
    }

    at = @start_of(depth - back) + position
    steps[steps.size - 1 - back] = @nodes[at]
    position = @links[at]
  }

  steps
}

// Returns where the row of the step at this depth begins. The first step has depth 1.
inline fn Trail.start_of(self, depth: Int) -> Size { @bounds[@row_of(depth)] }

inline fn Trail.row_of(self, depth: Int) -> Int { @bounds.size - 2 - (@depth - depth) }

inline fn Trail.settle(edit self) {
  proved require @has_rows() and @follows_guide() and @survivor_count > 0 and @has_extremes()
  claim @is_valid() and begins_with(@settled(), (old self).settled())
  claim @keeps_endings_of(old self)

  @settle_up_to(@least_shared)
  if @settled_count < @most_shared or @settled_count == @depth { return }

  // A new guide visits every unsettled node, so it should last. The best survivor may always be the
  // next to drop out, as where hypotheses expire with age, but one that's picked at random isn't.
  rank = Int((u64(@depth) *% 0x9e37_79b9_7f4a_7c15).mul_high(u64(@survivor_count)))
  @choose_guide(@depth, rank, proof_only(@paths[rank]))
  @find_extremes()
  @settle_up_to(@least_shared)
}

inline fn Trail.find_extremes(edit self) {
  proved require @has_rows() and @follows_guide() and @survivor_count > 0
  claim @has_extremes()

  (@least_shared, @most_shared) = extremes(@shared[..@survivor_count])
}

// With no survivors, the results alone decide the settled steps. No later step will sweep.
fn Trail.end(edit self) {
  proved require @has_rows() and @follows_guide() and @survivor_count == 0 and @guide.size < @depth
  proved require @endings.list.any(ending => ending.is_kept)
  claim @is_valid() and begins_with(@settled(), (old self).settled())
  claim @keeps_endings_of(old self)

  ending = copy @endings.list.first_where(one => one.is_kept) else panic("there's no result")
  @guide_by_result(ending)
  @settle_up_to(@guide.size)
  @sweep_after_end()
}

// Makes a result's path the guide. The former one may have been far longer.
inline fn Trail.guide_by_result(edit self, ending: endings.Ending) {
  former_size = @guide.size
  @choose_guide(ending.finish.depth, ending.place, ending.finish.path)
  if former_size - @guide.size > nodes_per_sweep { @guide.shrink_to_fit() }
}

// Leaves just the nodes that are on a result's path. No step will come, so it keeps no spare room,
// nor the empty rows after the latest result.
fn Trail.sweep_after_end(edit self) {
  proved require @is_valid() and @survivor_count == 0
  claim @is_valid() and @keeps_endings_of(old self)

  @sweep(@depth)
  latest = @endings.list.last() else panic("there's no result")
  @drop_rows_after(max(latest.finish.depth, @guide.size))
  @shrink_to_fit()
  @loose_count = 0
  @child_counts = []
}

// Settles the first `count` steps of the guide, or as many of them as every result shares.
inline fn Trail.settle_up_to(edit self, count: Int) {
  proved require @has_rows() and @follows_guide() and @settled_count <= count <= @guide.size
  proved require every rank in 0..@survivor_count { @shared[rank] >= count }
  claim @has_rows() and @follows_guide() and old @settled_count <= @settled_count <= count
  claim @settled_count == count
    or any ending in @endings.list { ending.is_kept and ending.shared == @settled_count }

  var settled = @settled_count
  while settled < count and not @endings.has_one_sharing(settled) { settled += 1 }

  @settled_count = settled
}

// Makes the path to the node at this depth and place the guide.
fn Trail.choose_guide(edit self, depth: Size, place: Int, path: ProofOnly<List<Survivor>>) {
  proved require @has_rows() and @follows_guide() and @settled_count < @depth
  proved require @has_node(depth, place, path) and begins_with(path, @settled())
  claim @has_rows() and @follows_guide() and identical(@guide, path)
  claim identical(@settled(), (old self).settled()) and @keeps_endings_of(old self)

  @copy_guide(depth, place, path)
  @compare_with_guide()
}

// It also lists the guide's positions in `live`, from its last step back.
inline fn Trail.copy_guide(edit self, depth: Size, place: Int, path: ProofOnly<List<Survivor>>) {
  proved require @has_rows() and @follows_guide()
  proved require @has_node(depth, place, path) and begins_with(path, @settled())
  claim @has_rows() and @has_new_guide() and identical(@guide, path)
  claim identical(@settled(), (old self).settled())

  var position = place
  resize(edit @guide, depth, blank)
  @live.clear()
  for back in 0..depth - @settled_count {
    invariant back == depth - @settled_count
      or @has_node(depth - back, position, path[..depth - back])
    invariant every i in 0..@settled_count { identical(@guide[i], (old @guide)[i]) }
    invariant every i in depth - back..depth { identical(@guide[i], path[i]) }
    invariant @live.size == back
      and every done, at in @live { @has_node(depth - done, at, path[..depth - done]) }

    at = @start_of(depth - back) + position
    @guide[depth - back - 1] = @nodes[at]
    @live.push(u32(position))
    position = @links[at]
  }
}

// Works out how many steps each node shares with the guide, a row at a time, down to the beam.
inline fn Trail.compare_with_guide(edit self) {
  proved require @has_rows() and @has_new_guide() and @settled_count < @depth
  claim @has_rows() and @follows_guide() and @keeps_endings_of(old self)

  var cursor: Size = @endings.list.size
  for above in @settled_count..@depth {
    invariant above == @settled_count or @is_compared(@row_of(above))
    invariant @endings.list.size == old @endings.list.size and every at, ending in @endings.list {
      identical(ending, endings.Ending { ..(old @endings.list)[at], shared: ending.shared })
        and (not ending.is_kept
          or if ending.finish.depth <= above and ending.finish.depth > @settled_count {
            @shares(ending.finish.path, ending.shared)
          } else {
            ending.shared == (old @endings.list)[at].shared
          })
    }

    depth = above + 1
    links = @links[@start_of(depth)..@start_of(depth + 1)]
    swap(edit @shared, edit @former_shared)
    resize(edit @shared, links.size, 0)
    if above == @settled_count {
      @shared.fill(@settled_count)
    } else {
      inherit(links, @former_shared, edit @shared)
    }

    if depth <= @guide.size { @shared[@live[@guide.size - depth]] = depth }
    @endings.compare(depth, @shared, edit cursor)
  }
}

simd fn inherit(links: [u32], former: [Int], edit shared: [Int]) {
  require shared.size == links.size
  proved require every link in links { link < former.size }
  claim every at, link in links { shared[at] == former[link] }

  for at, link in links { shared[at] = former[link] }
}

simd fn extremes(numbers: [Int]) -> (Int, Int) {
  proved require numbers.size > 0 and numbers.all(number => number >= 0)
  claim numbers.has(result.0) and numbers.has(result.1)
  claim every number in numbers { result.0 <= number <= result.1 }

  var least = Int.max_value(), most = 0
  for at, number in numbers {
    invariant if at == 0 {
      least == Int.max_value() and most == 0
    } else {
      numbers.has(least) and numbers.has(most)
    }

    least = min(least, number)
    most = max(most, number)
  }

  (least, most)
}

// It's a power of two.
fn steps_per_sweep(width: Size) -> Size {
  require width > 0
  claim result > 0

  1 << ((nodes_per_sweep / width).clamp(2, 16).bit_width() - 1)
}

// Removes from the last `reach` rows the nodes that are on no survivor's or result's path.
fn Trail.sweep(edit self, reach: Size) {
  proved require @is_valid()
  claim @is_valid() and identical(@paths, old @paths) and @keeps_endings_of(old self)
  claim every rank in 0..@survivor_count {
    identical(
      @nodes[@bounds[@bounds.size - 2] + rank],
      (old @nodes)[(old @bounds)[old @bounds.size - 2] + rank],
    )
  }

  oldest = min(max(@depth - reach, @settled_count) + 1, @depth)

  // The guide has the settled steps, so their rows can go too.
  reaches_settled = oldest <= @settled_count + 1
  if reaches_settled { @drop_rows(@row_of(oldest)) }

  @endings.forget_displaced(if reaches_settled { 0 } else { oldest })
  @find_live(@row_of(oldest))
  @move_rows(@row_of(oldest))
}

// A long dispute, a wide step or dropping many results leaves room for far more nodes than the
// steps before the next sweep will need.
fn Trail.free_spare_nodes(edit self) {
  proved require @is_valid()
  claim @is_valid() and identical(@survivors(), (old self).survivors())
  claim @keeps_endings_of(old self)

  // Shrinking copies the nodes that stay, so it waits until half as many are spare.
  used = @start_of(@depth + 1)
  needed = used + 3 * (used - @start_of(@depth)) + 2 * nodes_per_sweep
  if @nodes.size > needed + used / 2 { @shrink_to_fit() }
}

fn Trail.shrink_to_fit(edit self) {
  proved require @has_rows() and @follows_guide()
  claim @has_rows() and @follows_guide() and identical(@survivors(), (old self).survivors())
  claim identical(@endings.list, old @endings.list)
  claim @shared == (old @shared)[..@survivor_count]

  used = @start_of(@depth + 1)
  @nodes.truncate(used)
  @nodes.shrink_to_fit()
  @links.truncate(used)
  @links.shrink_to_fit()
  @bounds.shrink_to_fit()
  @shared.truncate(@survivor_count)
  @shared.shrink_to_fit()
  @endings.shrink_to_fit()
  @former_shared = []
  @live = []
  @live_bounds = []
  @marks = []
  @moved_to = []
  @former_moved_to = []
}

inline fn Trail.drop_rows(edit self, count: Int) {
  proved require @has_rows()
    and 0 <= count < @bounds.size - 1
    and @depth_of(count) <= @settled_count + 1
  claim @has_rows() and @bounds == (old @bounds)[count..]

  @bounds.remove_range(0, count)
  @node_paths = proof_only(@node_paths[count..])
}

// The first row stays, even if it's after that depth.
inline fn Trail.drop_rows_after(edit self, depth: Size) {
  proved require @has_rows() and @survivor_count == 0 and @guide.size <= depth <= @depth
  proved require every ending in @endings.list { ending.finish.depth <= depth }
  claim @has_rows()

  count = min(@depth - depth, @bounds.size - 2)
  @bounds.truncate(@bounds.size - count)
  @node_paths = proof_only(@node_paths[..@node_paths.size - count])
  @depth -= count
}

// Closes up the live nodes, from this row on.
inline fn Trail.move_rows(edit self, first_row: Int) {
  proved require @has_rows() and 0 <= first_row < @bounds.size - 1
  proved require @lists_live(first_row)
  claim @has_rows() and @has_endings_of(old self)
  claim every rank in 0..@survivor_count {
    identical(
      @nodes[@bounds[@bounds.size - 2] + rank],
      (old @nodes)[(old @bounds)[old @bounds.size - 2] + rank],
    )
  }

  spec was = old self
  var from = @bounds[first_row], cursor: Size = @endings.list.size
  if first_row == 0 { @bounds[0] = 0 }
  for row in first_row..@bounds.size - 1 {
    invariant @bounds.size == was.bounds.size and @node_paths.size == was.node_paths.size
    invariant from == was.bounds[row] and @bounds[row] <= from and cursor <= @endings.list.size
    invariant every j in 0..row + 1 {
      every i in 0..j { @bounds[i] <= @bounds[j] }
    }

    invariant every later in row + 1..@bounds.size { @bounds[later] == was.bounds[later] }
    invariant every at in from..@nodes.size {
      identical(@nodes[at], was.nodes[at]) and @links[at] == was.links[at]
    }

    invariant every done in 0..row { @is_row(done) }
    invariant row > first_row
      or row == 0
      or (@bounds[row] == from
        and @bounds[row - 1] == was.bounds[row - 1]
        and identical(@node_paths[row - 1], was.node_paths[row - 1]))
    invariant row == first_row or @has_moved(was, row - 1)
    invariant @has_endings_of(was) and every at, ending in @endings.list {
      not ending.is_kept
        or if ending.finish.depth < @depth_of(row) {
          @has_ending(ending)
        } else {
          ending.place == was.endings.list[at].place
        }
    }

    back = @bounds.size - 2 - row
    prove was.is_row(row) and was.is_live_row(back, first_row)
    live = @live[@live_bounds[back]..@live_bounds[back + 1]]
    (to, end) = (@bounds[row], @bounds[row + 1])
    proof increasing_positions(live, end - from)
    swap(edit @moved_to, edit @former_moved_to)
    @moved_to.grow_to(end - from, 0)
    edit nodes = @nodes[to..end]
    edit links = @links[to..end]
    former = @former_moved_to[..]
    is_relinked = row != first_row

    // A live node's parent is live too, so it has a new position in the row before.
    prove if is_relinked {
      every position in live {
        was.links[from + position] < former.size
          and former[was.links[from + position]] < to - @bounds[row - 1]
      }
    }

    move_row(edit nodes, edit links, from - to, live, edit @moved_to, former, is_relinked)

    @endings.follow(@depth - back, @moved_to, edit cursor)
    @node_paths =
      proof_only(@node_paths.with_item_at(row, live.map(place => was.node_paths[row][place])))
    @bounds[row + 1] = to + live.size

    from = end
  }

  // The survivors come first in the last row and are all live, so each keeps its rank.
  spec last_row = @live[@live_bounds[0]..@live_bounds[1]]
  proof first_positions(last_row, @survivor_count)
}

// Moves a row's live nodes to the front. If the row before has moved, their links have to follow.
simd fn move_row(
  edit nodes: [Survivor],
  edit links: [u32],
  from: Size,
  live: [u32],
  edit moved_to: [u32],
  former_moved_to: [u32],
  is_relinked: Bool,
) {
  require links.size == nodes.size,
    live.size <= nodes.size,
    from <= nodes.size,
    moved_to.size >= nodes.size - from,
    live.size < 1 << 32
  proved require every j, position in live {
    j <= position < nodes.size - from and every i in 0..j { live[i] < position }
  }

  proved require not is_relinked
    or every position in live { links[from + position] < former_moved_to.size }
  claim every to, position in live {
    link = (old links)[from + position]
    identical(nodes[to], (old nodes)[from + position])
      and links[to] == (if is_relinked { former_moved_to[link] } else { link })
      and moved_to[position] == to
  }

  for to, position in live {
    nodes[to] = nodes[from + position]
    link = links[from + position]
    links[to] = if is_relinked { former_moved_to[link] } else { link }
    moved_to[position] = u32(to)
  }
}

// Lists the positions of the nodes that are on some path, a row at a time, from the beam
// back to `first_row`.
simd fn Trail.find_live(edit self, first_row: Int) {
  proved require @has_rows() and 0 <= first_row < @bounds.size - 1
  claim @has_rows() and @lists_live(first_row)

  @live_bounds.clear()
  @live_bounds.push(0)
  var cursor: Size = @endings.list.size
  for back in 0..@bounds.size - 1 - first_row {
    invariant cursor <= @endings.list.size
    invariant @live_bounds.size == back + 1 and @live_bounds[back] <= @live.size
    invariant every j in 0..back + 1 { @live_bounds[j] <= @live_bounds[back] }
    invariant every done in 0..back { @is_live_row(done, @bounds.size - 1 - back) }

    row = @bounds.size - 2 - back
    spec before = self
    size = @bounds[row + 1] - @bounds[row]
    count = @live_bounds[back]
    @marks.grow_to(size.round_up(64), 0)
    if back == 0 {
      @marks[..@survivor_count].fill(1)
    } else {
      children = @live[@live_bounds[back - 1]..count]
      mark_parents(children, @links[@bounds[row + 1]..@bounds[row + 2]], edit @marks[..size])
    }

    @endings.mark(@depth - back, edit @marks[..size], edit cursor)
    spec marked = @marks
    prove every ending in @endings.list {
      if ending.is_kept_at(@depth - back) { ending.place < size and marked[ending.place] != 0 }
    }

    end = list_marks(edit @marks, size, edit @live, count)
    @live_bounds.push(end)
    prove if back > 0 {
      every j in @live_bounds[back - 1]..count {
        marked[@links[@bounds[row + 1] + @live[j]]] != 0
          and any i in count..end { @live[i] == @links[@bounds[row + 1] + @live[j]] }
      }
    }

    prove every done in 0..back { @is_live_row(done, row) } by {
      prove before.is_live_row(done, row + 1)
    }
  }
}

inline fn mark_parents(children: [u32], links: [u32], edit marks: [u8]) {
  proved require every child in children { child < links.size and links[child] < marks.size }
  claim every child in children { marks[links[child]] != 0 }

  for child in children { marks[links[child]] = 1 }
}

// Clears the marks, stores their positions in `live` from `start` on, and returns where those end.
inline fn list_marks(edit marks: [u8], size: Size, edit live: List<u32>, start: Size) -> Size {
  proved require size < 1 << 31 and size.round_up(64) <= marks.size and start <= live.size
  proved require every at in size..marks.size { marks[at] == 0 }
  claim marks.all(mark => mark == 0)
  claim start <= result <= live.size and every j in 0..start { live[j] == (old live)[j] }
  claim every j in start..result {
    live[j] < size and every i in start..j { live[i] < live[j] }
  }

  claim every at in 0..size {
    if (old marks)[at] != 0 {
      any j in start..result { live[j] == at }
    }
  }

  var count = start
  for block in 0..size.ceil_div(64) {
    invariant start <= count <= live.size and every j in 0..start { live[j] == (old live)[j] }
    invariant every k in 0..marks.size {
      marks[k] == if k < 64 * block { 0 } else { (old marks)[k] }
    }

    invariant every k in 0..min(size, 64 * block) {
      if (old marks)[k] != 0 {
        any j in start..count { live[j] == k }
      }
    }

    at = 64 * block
    live.grow_to(count + 64, 0)
    edit these = marks[at..at + 64]
    mask = masks.bitmask_x64(k => these[k] != 0)
    prove every k in 0..64 { has_bit(mask, k) == ((old marks)[at + k] != 0) }
    for k in 0..64 { these[k] = 0 }
    added = compaction.store_positions(edit live[count..count + 64], u32(at), mask)
    prove every k in 0..min(size, at + 64) {
      if (old marks)[k] != 0 {
        any j in start..count + added { live[j] == k }
      }
    } by {
      if k >= at {
        prove has_bit(mask, k - at)
        prove any i in 0..added { live[count + i] == k }
      }
    }

    count += added
  }

  count
}

// The claims above are written in these terms.

pub spec fn begins_with(steps: [Survivor], opening: [Survivor]) -> Bool {
  opening.size <= steps.size and every at, step in opening { identical(steps[at], step) }
}

// The paths all begin with the settled steps, and don't all go on with the same candidate.
pub spec fn is_shared_opening(paths: [List<Survivor>], settled: [Survivor]) -> Bool {
  (every path in paths { begins_with(path, settled) }) and any a in paths {
    any b in paths { part_after(a, b, settled.size) }
  }
}

// The first path ends after this many steps, or the two go on with different candidates.
pub spec fn part_after(a: [Survivor], b: [Survivor], count: Int) -> Bool {
  a.size == count or (0 <= count < min(a.size, b.size) and a[count].arrival != b[count].arrival)
}

// It's a child of a survivor.
pub spec fn Trail.leads_to(self, finish: Finish) -> Bool {
  finish.depth == @depth + 1
    and finish.step.parent < @paths.size
    and identical(finish.path, @paths[finish.step.parent] + [finish.step])
}

pub spec fn Trail.can_displace(self, results: [Finish]) -> Bool {
  every j, one in results {
    @endings.keeps(one) and every i in 0..j { not identical(results[i], one) }
  }
}

pub spec fn Trail.is_valid(self) -> Bool {
  @has_rows() and @follows_guide() and @has_extremes() and @is_settled()
}

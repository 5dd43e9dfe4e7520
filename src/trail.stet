// The paths behind the survivors.
//
// Each step's survivors are appended as a row, with a link from each to its parent in the row
// before. Most are soon on no survivor's path, and a sweep every few steps squeezes those out.
//
// To find the settled steps, one survivor's path is copied out as the guide, and each survivor
// inherits from its parent the number of steps that it shares with the guide. While those numbers
// differ, the least of them is how many steps all the survivors share. Once they're all the same, a
// new guide is chosen.

import masks
import ./compaction
import ./rows { resize }

// A candidate that survived its step.
pub data Survivor {
  score: F32,
  state: u64,
  // The rank of its parent in the beam before, where the best has rank 0.
  parent: u32,
  // Its position among its step's candidates, by which a caller can look up anything else about it.
  arrival: u32,
}

const blank = Survivor { score: 0.0, state: 0, parent: 0, arrival: 0 }

// Sweeping less often takes less time, but more memory. So a beam is swept every 16 steps, unless
// that would let more than this many nodes pile up.
const nodes_per_sweep = 1 << 15

pub type Trail {
  // How many steps have been taken.
  depth: Size = 0,
  survivor_count: Size = 1,
  // The rows, oldest first. What's after the last of them is unused.
  nodes: List<Survivor>,
  // The position of each node's parent within the row before.
  links: List<u32> = [0],
  // Where each row begins, and then where the last one ends. The last row is the beam.
  bounds: List<Size> = [0, 1],
  // The whole path of a present or former survivor. It begins with the settled steps.
  guide: List<Survivor> = [],
  settled_count: Size = 0,
  // How many steps each survivor shares with the guide.
  shared: List<Int> = [0],
  // The rest are fields only so that their memory is reused.
  former_shared: List<Int> = [],
  live: List<u32> = [],
  live_bounds: List<Size> = [],
  marks: List<u8> = [],
  moved_to: List<u32> = [],
  former_moved_to: List<u32> = [],
} where settled_count <= guide.size

// Begins with one survivor, which isn't a step of any path.
pub fn Trail.new(start: Survivor) -> Trail { Trail { nodes: [start] } }

// Returns the beam, best first.
pub fn Trail.survivors(self) -> [Survivor] { @nodes[@start_of(@depth)..][..@survivor_count] }

// Returns the opening steps that every survivor's path has.
pub fn Trail.settled(self) -> [Survivor] { @guide[..@settled_count] }

// Moves on to the next beam, which has `count` survivors. Each of their parents has to be a rank in
// the current one.
pub inline fn Trail.extend(edit self, count: Size, survivor_at: fn(Int) -> Survivor) {
  require count > 0

  start = @start_of(@depth + 1)
  @nodes.grow_to(start + count, blank)
  @links.grow_to(start + count, 0)
  swap(edit @shared, edit @former_shared)
  resize(edit @shared, count, 0)
  edit nodes = @nodes[start..start + count]
  edit links = @links[start..start + count]
  for rank in 0..count {
    survivor = survivor_at(rank)
    nodes[rank] = survivor
    links[rank] = survivor.parent
  }

  inherit(links, @former_shared, edit @shared)
  @bounds.push(start + count)
  @depth += 1
  @survivor_count = count
  @settle()

  // Old rows change slowly, so only every second sweep goes twice as far back, every fourth four
  // times as far, and so on.
  if @depth % steps_per_sweep(count) == 0 { @sweep(2 << @depth.trailing_zeros()) }
}

// Returns the whole path of the survivor with this rank.
pub fn Trail.path(self, rank: Int) -> List<Survivor> {
  var steps = List.filled(@depth, blank)
  steps[..@settled_count].copy_from(@settled())
  @trace(rank, edit steps[@settled_count..])
  steps
}

// Returns the steps of a survivor's path that come after the settled ones.
pub fn Trail.unsettled(self, rank: Int) -> List<Survivor> {
  var steps = List.filled(@depth - @settled_count, blank)
  @trace(rank, edit steps)
  steps
}

// Fills `steps` with the last steps of a survivor's path.
fn Trail.trace(self, rank: Int, edit steps: [Survivor]) {
  var position = rank
  for back in 0..steps.size {
    at = @start_of(@depth - back) + position
    steps[steps.size - 1 - back] = @nodes[at]
    position = @links[at]
  }
}

// Returns where the row of the step at this depth begins. The first step has depth 1.
inline fn Trail.start_of(self, depth: Int) -> Size { @bounds[@row_of(depth)] }

inline fn Trail.row_of(self, depth: Int) -> Int { @bounds.size - 2 - (@depth - depth) }

fn Trail.settle(edit self) {
  claim @settled_count >= old @settled_count
    and identical(@guide[..old @settled_count], (old self).settled())

  var (least, most) = extremes(@shared)
  if least == most {
    @choose_guide()
    (least, most) = extremes(@shared)
  }

  if least < @settled_count { panic("a survivor's path leaves the settled steps") }
  @settled_count = least
}

// This visits every unsettled node, so a guide should last. The best survivor may always be the
// next to drop out, as where hypotheses expire with age, but one that's picked at random isn't.
fn Trail.choose_guide(edit self) {
  claim identical(@settled(), (old self).settled())

  var position = Int((u64(@depth) *% 0x9e37_79b9_7f4a_7c15).mul_high(u64(@shared.size)))
  @guide.grow_to(@depth, blank)
  @live.clear()
  for depth in reverse @settled_count + 1..=@depth {
    at = @start_of(depth) + position
    @guide[depth - 1] = @nodes[at]
    @live.push(u32(position))
    position = @links[at]
  }

  for depth in @settled_count + 1..=@depth {
    links = @links[@start_of(depth)..@start_of(depth + 1)]
    swap(edit @shared, edit @former_shared)
    resize(edit @shared, links.size, 0)
    if depth == @settled_count + 1 {
      @shared.fill(@settled_count)
    } else {
      inherit(links, @former_shared, edit @shared)
    }

    @shared[@live[@depth - depth]] = depth
  }
}

simd fn inherit(links: [u32], former: [Int], edit shared: [Int]) {
  require shared.size == links.size

  for at, link in links { shared[at] = former[link] }
}

simd fn extremes(numbers: [Int]) -> (Int, Int) {
  var least = Int.max_value(), most = 0
  for number in numbers {
    least = min(least, number)
    most = max(most, number)
  }

  (least, most)
}

// It's a power of two.
fn steps_per_sweep(width: Size) -> Size {
  1 << ((nodes_per_sweep / width).clamp(2, 16).bit_width() - 1)
}

// Removes from the last `reach` rows the nodes that are on no survivor's path.
fn Trail.sweep(edit self, reach: Size) {
  oldest = min(max(@depth - reach, @settled_count) + 1, @depth)
  @find_live(oldest)

  // The guide has the settled steps, so their rows can go too.
  first_row = @row_of(oldest)
  first_kept = if oldest <= @settled_count + 1 { 0 } else { first_row }
  var to = @bounds[first_kept]
  for row in first_row..@bounds.size - 1 {
    back = @bounds.size - 2 - row
    live = @live[@live_bounds[back]..@live_bounds[back + 1]]
    from = @bounds[row]
    swap(edit @moved_to, edit @former_moved_to)
    edit nodes = @nodes[to..@bounds[row + 1]]
    edit links = @links[to..@bounds[row + 1]]
    if row == first_row {
      move_row(edit nodes, edit links, from - to, live, edit @moved_to, link => link)
    } else {
      former = @former_moved_to[..]
      move_row(edit nodes, edit links, from - to, live, edit @moved_to, link => former[link])
    }

    @bounds[row] = to
    to += live.size
  }

  @bounds[@bounds.size - 1] = to
  @bounds.remove_range(first_kept, first_row)
}

simd fn move_row(
  edit nodes: [Survivor],
  edit links: [u32],
  from: Size,
  live: [u32],
  edit moved_to: [u32],
  relink: fn(u32) -> u32,
) {
  require links.size == nodes.size,
    live.size <= nodes.size,
    from <= nodes.size,
    moved_to.size >= nodes.size - from,
    live.size < 1 << 32

  for to, position in live {
    nodes[to] = nodes[from + position]
    links[to] = relink(links[from + position])
    moved_to[position] = u32(to)
  }
}

// Lists the positions of the nodes that are on some survivor's path, a row at a time, from the beam
// back to the step at depth `oldest`.
simd fn Trail.find_live(edit self, oldest: Size) {
  @live_bounds.clear()
  @live_bounds.push(0)
  var count: Size = 0
  for depth in reverse oldest..=@depth {
    size = @start_of(depth + 1) - @start_of(depth)
    @marks.grow_to(size.round_up(64), 0)
    @moved_to.grow_to(size, 0)
    @former_moved_to.grow_to(size, 0)
    if depth == @depth {
      @marks[..size].fill(1)
    } else {
      children = @live[@live_bounds[@live_bounds.size - 2]..count]
      mark_parents(children, @links[@start_of(depth + 1)..], edit @marks)
    }

    for at in 0..size by 64 {
      @live.grow_to(count + 64, 0)
      edit marks = @marks[at..at + 64]
      mask = masks.bitmask_x64(k => marks[k] != 0)
      for k in 0..64 { marks[k] = 0 }
      count += compaction.store_positions(edit @live[count..count + 64], u32(at), mask)
    }

    @live_bounds.push(count)
  }
}

inline fn mark_parents(children: [u32], links: [u32], edit marks: [u8]) {
  for child in children { marks[links[child]] = 1 }
}

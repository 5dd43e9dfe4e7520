// The paths behind the survivors, as a tree whose leaves are the current beam.
//
// A branch is freed as soon as it has no survivor. Whenever the root is left with one child, every
// survivor's path goes through that child, so it's settled and becomes the root. The tree therefore
// holds only the steps that are still in dispute, and each node is made once and freed once.

// A candidate that survived its step.
pub data Survivor {
  score: F32,
  state: u64,
  // The rank of its parent in the beam before, where the best has rank 0.
  parent: u32,
  // Its position among its step's candidates, by which a caller can look up anything else about it.
  arrival: u32,
}

// A position in a trail's `nodes`.
type NodeId = u64

type Node {
  step: Survivor,
  above: NodeId,
  child_count: u32 = 0,
  // The exclusive or of the children's ids. Once there's only one child, this is its id.
  child_ids: NodeId = 0,
}

pub type Trail {
  // The beam, best first.
  pub readonly survivors: List<Survivor>,
  // The opening steps that every survivor's path has.
  pub readonly settled: List<Survivor> = [],
  nodes: List<Node>,
  free: List<NodeId> = [],
  // The node of the last settled step, or of the start.
  root: NodeId = 0,
  // The node of each survivor.
  leaves: List<NodeId> = [0],
  // The leaves of the step before. It's a field so that its memory is reused.
  former_leaves: List<NodeId> = [],
}

// Begins with one survivor, which isn't a step of any path.
pub fn Trail.new(start: Survivor) -> Trail {
  Trail { survivors: [start], nodes: [Node { step: start, above: 0 }] }
}

// Moves on to the next beam. Each of its parents has to be a rank in the current one.
pub fn Trail.extend(edit self, next: [Survivor]) {
  require not next.is_empty()
  claim @settled.size >= old @settled.size
    and identical(@settled[..old @settled.size], old @settled[..])

  swap(edit @leaves, edit @former_leaves)
  @leaves.clear()
  for step in next {
    leaf = @add_node(step, @former_leaves[step.parent])
    @leaves.push(leaf)
  }

  for rank in 0..@former_leaves.size { @free_if_childless(@former_leaves[rank]) }

  @survivors.clear()
  @survivors.extend(next)
  @settle()
}

// Returns the steps of a survivor's path that come after the settled ones.
pub fn Trail.unsettled(self, rank: Int) -> List<Survivor> {
  require 0 <= rank < @survivors.size

  var steps = List<Survivor>(), id = @leaves[rank]
  while id != @root {
    steps.push(@nodes[id].step)
    id = @nodes[id].above
  }

  steps.reverse()
  steps
}

inline fn Trail.add_node(edit self, step: Survivor, above: NodeId) -> NodeId {
  node = Node { step, above }
  id = @free.pop() else u64(@nodes.size)
  if id == @nodes.size { @nodes.push(node) } else { @nodes[id] = node }
  @nodes[above].child_count += 1
  @nodes[above].child_ids ^= id
  id
}

// Frees a node that has no children, and each ancestor that this leaves with none. It stops short
// of freeing the root, since the new beam descends from that.
inline fn Trail.free_if_childless(edit self, leaf: NodeId) {
  var id = leaf
  while @nodes[id].child_count == 0 {
    @free.push(id)
    above = @nodes[id].above
    @nodes[above].child_count -= 1
    @nodes[above].child_ids ^= id
    id = above
  }
}

fn Trail.settle(edit self) {
  while @nodes[@root].child_count == 1 {
    @free.push(@root)
    @root = @nodes[@root].child_ids
    @settled.push(@nodes[@root].step)
  }
}

// The paths behind the survivors and the results.
//
// This file has the trail's fields and its calls. Each of its four jobs has a part in trail/:
// - rows.stet stores the paths, as a row of nodes for each step.
// - settling.stet finds the settled steps, by comparing every path with one, the guide.
// - sweeping.stet frees the nodes that are on no path.
// - ended.stet decides when to do those two once the search has ended, and no step will come.
//
// The proofs keep a whole copy of each node's path, which the built code doesn't have, and show
// that the rows and the guide always agree with those.

part trail/rows, trail/settling, trail/sweeping, trail/ended, proofs/trail

import masks
import ./compaction
import ./endings { Endings }
import ./finish { Finish, are_in_time_order, is_among }
import ./mixing { scatter }
import ./rows { resize }
import ./rules { Candidates }
import ./survivor { Survivor }

pub type Trail {
  // The depth of the last row, which until the end is how many steps have been taken.
  pub readonly depth: Size = 0,
  survivor_count: Size = 1,
  // The rows, oldest first. What's after the last of them is unused.
  nodes: List<Survivor>,
  // The position of each node's parent within the row before.
  links: List<u32> = [0],
  // Where each row begins, and then where the last one ends. The last row begins with the beam.
  bounds: List<Size> = [0, 1],
  // The whole path of a present or former survivor, or at the end a result. It begins with the
  // settled steps.
  guide: List<Survivor> = [],
  settled_count: Size = 0,
  // How many steps each survivor shares with the guide.
  shared: List<Int> = [0],
  // The least and the most of those, so that dropping a result needn't visit the beam.
  least_shared: Int = 0,
  most_shared: Int = 0,
  pub readonly endings: Endings = Endings.new(),
  loose: Loose = Loose {},
  // Each survivor's whole path.
  pub readonly paths: ProofOnly<List<List<Survivor>>> = proof_only([[]]),
  // For each row, the whole path of each of its nodes.
  node_paths: ProofOnly<List<List<List<Survivor>>>> = proof_only([[[]]]),
  // The rest are fields only so that their memory is reused. A sweep and a new guide both need a
  // list of places, and never at once, so each takes this one and puts it back.
  spare_places: List<u32> = [],
  former_shared: List<Int> = [],
  live_bounds: List<Size> = [],
  marks: List<u8> = [],
  moved_to: List<u32> = [],
  former_moved_to: List<u32> = [],
} where settled_count <= guide.size

// Begins with one survivor, which isn't a step of any path.
pub fn Trail.new(start: Survivor) -> Trail {
  claim result.is_valid() and identical(result.survivors(), [start])
  claim result.paths.size == 1 and result.paths[0].size == 0
  claim result.depth == 0 and result.endings.list.size == 0

  Trail { nodes: [start] }
}

// Returns the beam, best first.
pub fn Trail.survivors(self) -> [Survivor] { @nodes[@start_of(@depth)..][..@survivor_count] }

// Returns the opening steps that every survivor's and result's path has.
pub fn Trail.settled(self) -> [Survivor] { @guide[..@settled_count] }

// Describes the candidate at this position, which finishes in the next step.
pub inline fn Trail.finish_at(self, candidates: Candidates, at: u32) -> Finish {
  proved require @is_valid()
    and at < candidates.scores.size
    and candidates.parents[at] < @paths.size
  claim identical(result.step, survivor_at(candidates, at)) and @leads_to(result)

  step = survivor_at(candidates, at)
  Finish { step, depth: @depth + 1, path: proof_only(@paths[step.parent] + [step]) }
}

// Moves on to the next beam, which is the candidates at the positions in `chosen`. It keeps the
// paths of the new results, and lets go of those of the displaced.
pub inline fn Trail.extend(
  edit self,
  candidates: Candidates,
  chosen: [u32],
  new_results: [Finish],
  displaced: [Finish],
) {
  proved require @is_valid() and chosen.size + new_results.size < 1 << 31
  proved require chosen.all_distinct(at => at) and every at in chosen {
    at < candidates.scores.size and candidates.parents[at] < @paths.size
  }

  proved require are_in_time_order(new_results)
    and every new in new_results { @leads_to(new) and not chosen.has(new.step.arrival) }

  proved require @can_displace(displaced)
  proved require chosen.size > 0
    or new_results.size > 0
    or any ending in @endings.list { ending.is_kept and not is_among(ending.finish, displaced) }

  claim never panics
  claim @is_valid() and @paths.size == chosen.size
  claim chosen.size == 0 or @depth == old @depth + 1
  claim every rank, at in chosen { identical(@survivors()[rank], survivor_at(candidates, at)) }
  claim every rank, at in chosen {
    identical(@paths[rank], (old @paths)[candidates.parents[at]] + [survivor_at(candidates, at)])
  }

  claim every one: Finish {
    @endings.keeps(one)
      == (is_among(one, new_results)
        or ((old @endings).keeps(one) and not is_among(one, displaced)))
  }

  claim begins_with(@settled(), (old self).settled())

  if not displaced.is_empty() { @release(displaced) }

  count = chosen.size
  size = count + new_results.size
  start = @start_of(@depth + 1)
  @nodes.grow_to(start + size, blank)
  @links.grow_to(start + size, 0)
  edit nodes = @nodes[start..start + size]
  edit links = @links[start..start + size]
  for rank, at in chosen {
    survivor = survivor_at(candidates, at)
    nodes[rank] = survivor
    links[rank] = survivor.parent
  }

  for k, new in new_results {
    nodes[count + k] = new.step
    links[count + k] = new.step.parent
  }

  @add_row(size, count)
  if not new_results.is_empty() { @add_endings(new_results) }
  if count == 0 {
    @end()
    return
  }

  @find_extremes()
  @settle()

  // Old rows change slowly, so only every second sweep goes twice as far back, every fourth four
  // times as far, and so on.
  if @depth % steps_per_sweep(size) == 0 {
    @sweep(2 << @depth.trailing_zeros())
    @free_spare_nodes()
  }
}

// Lets go of the paths of these results between steps, and settles what they held back. `best` is a
// result that stays.
pub fn Trail.drop_results(edit self, dropped: [Finish], best: Finish) {
  proved require @is_valid() and @can_displace(dropped)
  proved require @endings.keeps(best) and not is_among(best, dropped)
  claim never panics
  claim @is_valid() and identical(@paths, old @paths)
  claim @paths.size == 0 or @depth == old @depth
  claim identical(@survivors(), (old self).survivors())
  claim every one: Finish {
    @endings.keeps(one) == ((old @endings).keeps(one) and not is_among(one, dropped))
  }

  claim begins_with(@settled(), (old self).settled())

  if @survivor_count == 0 {
    @drop_after_end(dropped, best)
  } else {
    @release(dropped)
    @settle()
  }
}

pub inline fn survivor_at(candidates: Candidates, at: u32) -> Survivor {
  require at < candidates.scores.size

  Candidates { scores, states, parents, .. } = candidates
  Survivor { score: scores[at], state: states[at], parent: parents[at], arrival: at }
}

// Returns the whole path of the survivor with this rank.
pub fn Trail.path(self, rank: Int) -> List<Survivor> {
  proved require @is_valid() and 0 <= rank < @paths.size
  claim identical(result, @paths[rank])

  @steps_to(@depth, rank, 0, proof_only(@paths[rank]))
}

// Returns the steps of a survivor's path that come after the settled ones.
pub fn Trail.unsettled(self, rank: Int) -> List<Survivor> {
  proved require @is_valid() and 0 <= rank < @paths.size
  claim identical(result, @paths[rank][@settled().size..])

  @steps_to(@depth, rank, @settled_count, proof_only(@paths[rank]))
}

pub fn Trail.result_path(self, finish: Finish) -> List<Survivor> {
  proved require @is_valid() and @endings.keeps(finish)
  claim identical(result, finish.path)

  @steps_to(finish.depth, @endings.list[@endings.find(finish)].place, 0, finish.path)
}

pub fn Trail.result_unsettled(self, finish: Finish) -> List<Survivor> {
  proved require @is_valid() and @endings.keeps(finish)
  claim identical(@settled() + result, finish.path)

  @steps_to(finish.depth, @endings.list[@endings.find(finish)].place, @settled_count, finish.path)
}

// The claims above are written in these terms.

pub spec fn begins_with(steps: [Survivor], opening: [Survivor]) -> Bool {
  opening.size <= steps.size and every at, step in opening { identical(steps[at], step) }
}

// The paths all begin with the settled steps, and don't all go on with the same candidate.
pub spec fn is_shared_opening(paths: [List<Survivor>], settled: [Survivor]) -> Bool {
  (every path in paths { begins_with(path, settled) }) and any a in paths {
    any b in paths { part_after(a, b, settled.size) }
  }
}

// The first path ends after this many steps, or the two go on with different candidates.
pub spec fn part_after(a: [Survivor], b: [Survivor], count: Int) -> Bool {
  a.size == count or (0 <= count < min(a.size, b.size) and a[count].arrival != b[count].arrival)
}

// It's a child of a survivor.
pub spec fn Trail.leads_to(self, finish: Finish) -> Bool {
  finish.depth == @depth + 1
    and finish.step.parent < @paths.size
    and identical(finish.path, @paths[finish.step.parent] + [finish.step])
}

pub spec fn Trail.can_displace(self, results: [Finish]) -> Bool {
  every j, one in results {
    @endings.keeps(one) and every i in 0..j { not identical(results[i], one) }
  }
}

pub spec fn Trail.is_valid(self) -> Bool {
  @has_rows() and @follows_guide() and @has_extremes() and @is_settled()
}

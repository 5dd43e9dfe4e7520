// Chooses one step's survivors.
//
// A scan begins with its cutoff at a floor that's guessed from a sample of the scores. The sieve
// discards what's below the cutoff and collects the rest in a pool, and the merger keeps the best
// of those for each state, which are the leaders. If the pool fills up, the leaders are sorted and
// cut to a quota, which raises the cutoff.
//
// So a scan finds the best candidate of every state whose best reaches the last cutoff, and nothing
// else. Once sorted, those are an opening part of the plain ranking, and the cap is applied to them
// only then. If they don't fill the beam, the scan is repeated from a lower floor.

import ./families { Families }
import ./forecast { Forecast }
import ./keys { SortKey, arrival_of, no_key, score_of, score_to_beat }
import ./network
import ./sieve { Candidates, Invalid }
import ./states { Merger }

// A shortcut that didn't fit a step isn't tried for this many more.
const steps_of_rest = 15

// What carries over from one step to the next only affects the speed.
pub type Pruner {
  // The keys that the last `select` chose, best first.
  pub readonly leaders: List<SortKey> = [],
  forecast: Forecast,
  // How many leaders the cap turned away in the last step.
  turned_away: Size = 0,
  rest_left: Size = 0,
  merger: Merger = Merger.new(),
  families: Families = Families.new(),
  pool: List<u32> = [],
  child_counts: List<u32> = [],
}

pub fn Pruner.new(width: Int) -> Pruner { Pruner { forecast: Forecast.new(width) } }

// Chooses the survivors, or fails on the first candidate that's invalid.
pub fn Pruner.select(edit self, candidates: Candidates, width: Int, cap: Int) fails Invalid {
  require width > 0, cap > 0, candidates.scores.size > 0
  tested claim if succeeds { @leaders.size <= width }

  most = min(width, candidates.scores.size)
  if not @try_families(candidates, most, cap) { @search(candidates, most, cap) }
}

fn Pruner.try_families(edit self, candidates: Candidates, width: Size, cap: Int) -> Bool {
  tested claim if result { @leaders.size <= width }

  if cap >= width or not families.may_fit(candidates, cap) or @is_resting() { return false }
  if not @families.find_best(candidates, cap, edit @pool, edit @leaders) {
    @rest_left = steps_of_rest
    return false
  }

  network.sort(edit @leaders)
  @apply_limits(candidates, width, cap)
  true
}

fn Pruner.is_resting(edit self) -> Bool {
  if @rest_left == 0 { return false }
  @rest_left -= 1
  true
}

// Scans until the beam is full, or there are no more states.
fn Pruner.search(edit self, candidates: Candidates, most: Size, cap: Int) fails Invalid {
  require most > 0
  tested claim if succeeds { @leaders.size <= most }

  @forecast.take_sample(candidates.scores)
  var wanted = max(@forecast.enough(), F64(most)), growth = 1.5
  var quota = if cap < most { 2 * (most + @turned_away) } else { most }
  loop {
    floor = @forecast.floor_for(wanted)
    has_risen = @scan(candidates, floor, quota)
    has_every_state = floor == -F32.infinity() and not has_risen
    if @leaders.size >= most or has_every_state {
      if not has_risen { network.sort(edit @leaders) }
      @apply_limits(candidates, most, cap)
      if @leaders.size == most or has_every_state { break }
    }

    if has_risen {
      quota *= 4
    } else {
      wanted = growth * max(wanted, @forecast.count_reaching(floor))
      growth *= 2.0
    }
  }

  @forecast.learn(if @leaders.size < most { -F32.infinity() } else { score_of(@leaders[most - 1]) })
}

// Finds the leaders, and returns whether the cutoff rose above the floor. If so, they're sorted.
fn Pruner.scan(edit self, candidates: Candidates, floor: F32, quota: Size) -> Bool fails Invalid {
  count = candidates.scores.size
  room = min(8 * quota + 1024, count) + sieve.block_size
  @pool.grow_to(room, 0)
  @leaders.clear()
  var at: Size = 0, cutoff = floor, has_risen = false
  while at < count {
    held = @leaders.size
    for place, key in @leaders { @pool[place] = u32(arrival_of(key)) }
    (next, passed) = sieve.sift(candidates, at, cutoff, edit @pool[held..room])
    at = next
    @merger.merge(candidates, edit @pool[..held + passed], edit @leaders)
    if @leaders.size >= quota and (at < count or has_risen) {
      network.sort(edit @leaders)
      @leaders.truncate(quota)
      cutoff = score_to_beat(@leaders[quota - 1])
      has_risen = true
    }
  }

  has_risen
}

// Cuts the sorted leaders down to the survivors.
fn Pruner.apply_limits(edit self, candidates: Candidates, width: Size, cap: Int) {
  tested claim @leaders.size <= width

  if cap < width {
    @child_counts.clear()
    @child_counts.grow_to(candidates.parent_count, 0)
    (kept, seen) = apply_cap(edit @leaders, candidates.parents, width, u32(cap), edit @child_counts)
    @leaders.truncate(kept)
    @turned_away = seen - kept
  }

  @leaders.truncate(width)
}

// Moves to the front the first `width` keys that are within their parents' caps. Returns how many
// there are, and how many it looked at.
fn apply_cap(
  edit keys: [SortKey],
  parents: [u32],
  width: Size,
  cap: u32,
  edit child_counts: [u32],
) -> (Size, Size) {
  var kept: Size = 0, seen: Size = 0
  while seen < keys.size and kept < width {
    key = keys[seen]
    edit siblings = child_counts[parents[arrival_of(key)]]
    keys[kept] = key
    kept += Int(siblings < cap)
    siblings += 1
    seen += 1
  }

  (kept, seen)
}

// Chooses one step's survivors.
//
// A scan begins with its cutoff at a floor that's guessed from a sample of the scores. The sieve
// discards what's below the cutoff and collects the rest in a pool, and the merger keeps the best
// of those for each state, which are the leaders. If the pool fills up, the leaders are sorted and
// cut to a quota, which raises the cutoff.
//
// So a scan finds the best candidate of every state whose best reaches the last cutoff, and nothing
// else. Once sorted, those are an opening part of the plain ranking, and the cap is applied to them
// only then. If they don't fill the beam, the scan is repeated from a lower floor.
//
// That would take in most of the step if the cap turns away nearly all of the best. So such a step
// goes to shortlist.stet, which has a floor for each parent. If that doesn't settle it either,
// because other parents took the states, every candidate is merged and ranked.
//
// Two shapes of step have shortcuts, in families.stet and packed.stet. Each checks that the step
// has its shape, and otherwise leaves it to the scan, which also reports any invalid candidate.

import ./families { Families }
import ./forecast { Forecast }
import ./keys { SortKey, arrival_of, key_of, no_key, score_to_beat }
import ./network
import ./packed { Packer }
import ./rows { resize }
import ./shortlist
import ./rules { Candidates, Invalid }
import ./sieve
import ./states { Merger }

// Packing pays if a step has this many candidates, and this share of them reach the floor.
const min_count_to_pack = 1024
const min_share_to_pack = 0.2

// Its cutoff never rises, so it's not for a step with more candidates than this for each survivor.
const max_ratio_to_pack = 32

// After a shortcut doesn't fit, it's passed over this many times.
const rest_after_misfit = 15

// The floor drops faster each time, so this is more than a step should need.
const max_scans = 12

// What carries over from one step to the next only affects the speed.
pub type Pruner {
  // The arrivals that the last `select` chose, best first.
  pub readonly ranked: List<u32> = [],
  forecast: Forecast,
  // How many leaders the cap turned away in the last step.
  turned_away: Size = 0,
  families: Families = Families.new(),
  families_rest: Size = 0,
  packer: Packer = Packer.new(),
  packer_rest: Size = 0,
  merger: Merger = Merger.new(),
  pool: List<u32> = [],
  leaders: List<SortKey> = [],
  child_counts: List<u32> = [],
}

pub fn Pruner.new(width: Int) -> Pruner { Pruner { forecast: Forecast.new(width) } }

// Chooses the survivors, or fails on the first candidate that's invalid.
pub fn Pruner.select(edit self, candidates: Candidates, width: Int, cap: Int) fails Invalid {
  require width > 0, cap > 0, candidates.scores.size > 0
  claim if succeeds { @ranked.size <= width }

  most = min(width, candidates.scores.size)
  if cap < most and @try_families(candidates, most, cap) { return }

  if @try_scans(candidates, most, cap) { return }
  if cap < most and @try_shortlist(candidates, most, cap) { return }

  _ = @scan(candidates, -F32.infinity(), candidates.scores.size + 1)
  @apply_limits(candidates, most, cap)
}

// Returns whether it chose the survivors.
fn Pruner.try_scans(edit self, candidates: Candidates, width: Size, cap: Int) -> Bool
    fails Invalid {
  claim if succeeds and result { @ranked.size <= width }

  count = candidates.scores.size
  max_turned_away = 4 * width + count / 1024
  @forecast.take_sample(candidates.scores)
  var wanted = max(@forecast.enough(), F64(width)), growth = 1.5
  var quota = if cap < width { 2 * (width + min(@turned_away, max_turned_away)) } else { width }
  for _ in 0..max_scans {
    floor = @forecast.floor_for(wanted)
    is_packed = is_worth_packing(count, wanted, width) and @try_packing(candidates, floor)
    has_risen = not is_packed and @scan(candidates, floor, quota)
    @apply_limits(candidates, width, cap)
    if @ranked.size == width or (cap < width and @child_counts.all(children => children >= cap)) {
      @forecast.learn(candidates.scores[@ranked[@ranked.size - 1]])
      return true
    }

    if floor == -F32.infinity() and not has_risen {
      @forecast.learn(floor)
      return true
    }

    if cap < width and @turned_away > max_turned_away { return false }

    if has_risen {
      quota *= 4
    } else {
      wanted = growth * max(wanted, @forecast.count_reaching(floor))
      growth *= 2.0
    }
  }

  false
}

// Returns whether it chose the survivors. Each parent has spares, in case its best lose their
// states.
fn Pruner.try_shortlist(edit self, candidates: Candidates, width: Size, cap: Int) -> Bool
    fails Invalid {
  claim if succeeds and result { @ranked.size <= width }

  floors = shortlist.gather(candidates, 2 * cap + 12, edit @leaders)
  @rank_leaders()
  states.drop_beaten(candidates, edit @ranked, edit @pool)
  @apply_limits(candidates, width, cap)

  // A candidate that isn't on the list could only survive if it beat this, and its parent had room.
  last = @ranked.get(width - 1)
  cutoff = if last is some(at) { key_of(candidates.scores[at], at) } else { no_key }
  every parent, floor in floors { floor <= cutoff or @child_counts[parent] >= cap }
}

// Ranks the leaders, and returns whether the cutoff rose above the floor.
fn Pruner.scan(edit self, candidates: Candidates, floor: F32, quota: Size) -> Bool fails Invalid {
  count = candidates.scores.size
  room = min(8 * quota + 1024, count) + sieve.block_size
  @pool.grow_to(room, 0)
  @leaders.clear()
  var at: Size = 0, cutoff = floor, has_risen = false
  while at < count {
    held = @leaders.size
    store_arrivals(@leaders, edit @pool[..held])
    (next, passed) = sieve.sift(candidates, at, cutoff, edit @pool[held..room])
    at = next
    @merger.merge(candidates, edit @pool[..held + passed], edit @leaders)
    if @leaders.size >= quota and (at < count or has_risen) {
      network.sort(edit @leaders)
      @leaders.truncate(quota)
      cutoff = score_to_beat(@leaders[quota - 1])
      has_risen = true
    }
  }

  if not has_risen { network.sort(edit @leaders) }
  @rank_leaders()
  has_risen
}

// Returns whether it chose the survivors.
fn Pruner.try_families(edit self, candidates: Candidates, width: Size, cap: Int) -> Bool
    fails Invalid {
  claim if succeeds and result { @ranked.size <= width }

  if not families.may_fit(candidates, cap) or is_resting(edit @families_rest) { return false }

  found = @families.find_best(candidates, cap, edit @pool, edit @leaders)
  if found is not :nothing {
    network.sort(edit @leaders)
    @rank_leaders()
    @apply_limits(candidates, width, cap)

    // Merging only removes candidates, so it changes nothing unless it removes one of these.
    count = @ranked.size
    if found is :unmerged { states.drop_beaten(candidates, edit @ranked, edit @pool) }
    if @ranked.size == count { return true }
  }

  @families_rest = rest_after_misfit
  false
}

fn is_worth_packing(count: Size, wanted: F64, width: Size) -> Bool {
  min_count_to_pack <= count <= max_ratio_to_pack * width
    and wanted >= min_share_to_pack * F64(count)
}

fn Pruner.try_packing(edit self, candidates: Candidates, floor: F32) -> Bool {
  if is_resting(edit @packer_rest) { return false }
  if @packer.rank(candidates, floor, edit @ranked) { return true }

  @packer_rest = rest_after_misfit
  false
}

fn is_resting(edit rest: Size) -> Bool {
  if rest == 0 { return false }
  rest -= 1
  true
}

// The leaders have to be sorted.
fn Pruner.rank_leaders(edit self) {
  resize(edit @ranked, @leaders.size, 0)
  store_arrivals(@leaders, edit @ranked)
}

simd fn store_arrivals(keys: [SortKey], edit arrivals: [u32]) {
  require arrivals.size == keys.size

  for at, key in keys { arrivals[at] = u32(arrival_of(key)) }
}

// Cuts the ranking down to the survivors.
fn Pruner.apply_limits(edit self, candidates: Candidates, width: Size, cap: Int) {
  claim @ranked.size <= width

  if cap < width {
    @child_counts.clear()
    @child_counts.grow_to(candidates.parent_count, 0)
    (kept, seen) = apply_cap(edit @ranked, candidates.parents, width, u32(cap), edit @child_counts)
    @ranked.truncate(kept)
    @turned_away = seen - kept
  }

  @ranked.truncate(width)
}

// Moves to the front the first `width` that are within their parents' caps. Returns how many there
// are, and how many it looked at.
simd fn apply_cap(
  edit ranked: [u32],
  parents: [u32],
  width: Size,
  cap: u32,
  edit child_counts: [u32],
) -> (Size, Size) {
  var kept: Size = 0
  for seen in 0..ranked.size {
    if kept == width { return (kept, seen) }

    arrival = ranked[seen]
    edit siblings = child_counts[parents[arrival]]
    ranked[kept] = arrival
    kept += Int(siblings < cap)
    siblings += 1
  }

  (kept, ranked.size)
}

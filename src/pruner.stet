// Chooses one step's survivors. Every step comes in by `Pruner.select`, which leaves the candidates
// that finish to pruner/unfinished.stet, and giving back memory to pruner/memory.stet.
//
// A scan begins with its cutoff at a floor that's guessed from a sample of the scores. The sieve
// discards what's below the cutoff and collects the rest in a pool, and the merger keeps the best
// of those for each state, which are the leaders. If the pool fills up, the leaders are sorted and
// cut to a quota, which raises the cutoff.
//
// So a scan finds the best candidate of every state whose best reaches the last cutoff, and nothing
// else. Once sorted, those are an opening part of the plain ranking, and the cap is applied to them
// only then. If they don't fill the beam, the scan is repeated from a lower floor.
//
// That would take in most of the step if the cap turns away nearly all of the best. So if the
// parents have many children each, such a step goes to shortlist.stet, which has a floor for each
// parent. If that doesn't settle it either, because other parents took the states, every candidate
// is merged and ranked.
//
// Two shapes of step have shortcuts, in families.stet and packed.stet. Each checks that the step
// has its shape, and otherwise leaves it to the scan, which also reports any invalid candidate.
//
// Each of these ways is proved to find `are_survivors` in rules.stet, which only one list can be.

part pruner/unfinished, pruner/memory, proofs/pruner, proofs/unfinished

import ./families { Families }
import ./forecast { Forecast }
import ./keys { SortKey, arrival_in, arrival_of, key_of, max_candidates, no_key, score_to_beat }
import ./model
import ./network
import ./packed { Packer }
import ./proofs/survivors { survivors_meet_model }
import ./rows { resize }
import ./shortlist
import ./rules {
  Candidates, Invalid, filter_is_distinct, is_listed, key_is_made, keys_follow_scores,
}
import ./sieve
import ./states { Merger }

// Packing pays if a step has this many candidates, and this share of them reach the floor.
const min_count_to_pack = 1024
const min_share_to_pack = 0.2

// Its cutoff never rises, so it's not for a step with more candidates than this for each survivor.
const max_ratio_to_pack = 32

// The shortlist is only for a step with more than this many candidates for each that it would hold.
const min_ratio_to_shortlist = 8

// After a shortcut doesn't fit, it's passed over this many times.
const rest_after_misfit = 15

// The floor drops faster each time, so this is more than a step should need.
const max_scans = 12

// What carries over from one step to the next only affects the speed.
pub type Pruner {
  // The arrivals that the last `select` chose, best first.
  pub readonly ranked: List<u32> = [],
  forecast: Forecast,
  // How many leaders the cap turned away in the last step.
  turned_away: Size = 0,
  families: Families = Families.new(),
  families_rest: Size = 0,
  packer: Packer = Packer.new(),
  packer_rest: Size = 0,
  merger: Merger = Merger.new(),
  pool: List<u32> = [],
  leaders: List<SortKey> = [],
  child_counts: List<u32> = [],
  spare: Spare = Spare {},
  // The room that's held by `spare`, and by all the other lists.
  copy_room: Room = Room {},
  list_room: Room = Room {},
  recent: RecentSurvivors = RecentSurvivors {},
}

pub fn Pruner.new(width: Int) -> Pruner { Pruner { forecast: Forecast.new(width) } }

// Leaves the survivors in `ranked`, or fails on the first candidate that's invalid. `finishing` has
// the positions of those that finish, in increasing order. There are no survivors if it has them
// all.
pub inline fn Pruner.select(
  edit self,
  candidates: Candidates,
  finishing: [u32],
  width: Int,
  cap: Int,
) fails Invalid {
  require width > 0, cap > 0, candidates.scores.size > 0
  proved require are_positions(finishing, candidates.scores.size)
  claim if fails problem { candidates.is_first_fault(problem) }
  claim if succeeds {
    candidates.are_valid() and are_chosen(candidates, finishing, @ranked, width, cap)
  }

  Candidates { scores, parents, parent_count, .. } = candidates
  if finishing.any(at => scores[at].is_nan() or parents[at] >= parent_count) { candidates.check() }

  @begin_step()
  proof positions_are_spread(finishing, scores.size)
  if finishing.is_empty() {
    @select_from_all(candidates, width, cap)
    proof survivors_meet_model(candidates, @ranked, width, cap)
  } else if finishing.size == scores.size {
    @ranked.clear()
  } else {
    @select_unfinished(candidates, finishing, width, cap)
  }

  @end_step(scores.size, width)
}

// Chooses the survivors of a step in which none finish.
fn Pruner.select_from_all(edit self, candidates: Candidates, width: Int, cap: Int) fails Invalid {
  require width > 0, cap > 0, candidates.scores.size > 0
  claim never panics
  claim terminates
  claim if fails problem { candidates.is_first_fault(problem) }
  claim if succeeds { candidates.are_survivors(@ranked, width, cap) }

  most = min(width, candidates.scores.size)
  is_chosen = (cap < most and @try_families(candidates, most, cap))
    or @try_scans(candidates, most, cap)
    or (cap < most and @try_shortlist(candidates, most, cap))

  if not is_chosen {
    _ = @scan(candidates, -F32.infinity(), candidates.scores.size + 1)
    @apply_limits(candidates, most, cap)
  }

  proof spare_width_changes_nothing(candidates, @ranked, width, cap)
}

// Returns how many candidates a scan collects before it merges them.
fn room_for(quota: Size) -> Int { 8 * quota + 1024 }

// Returns whether it chose the survivors. If it didn't, it has still checked the candidates.
fn Pruner.try_scans(edit self, candidates: Candidates, width: Size, cap: Int) -> Bool
    fails Invalid {
  proved require 0 < width <= candidates.scores.size and cap > 0
  claim if fails problem { candidates.is_first_fault(problem) }
  claim if succeeds { candidates.are_valid() }
  claim if succeeds and result { candidates.are_survivors(@ranked, width, cap) }

  count = candidates.scores.size
  max_turned_away = turned_away_limit(candidates, width, min(cap, width))
  @forecast.take_sample(candidates.scores)
  var wanted = max(@forecast.enough(), F64(width)), growth = 1.5
  var quota = if cap < width { 2 * (width + min(@turned_away, max_turned_away)) } else { width }
  for attempt in 0..max_scans {
    invariant 0 < quota < 1 << 40 and (attempt == 0 or candidates.are_valid())

    floor = @forecast.floor_for(wanted)
    is_packed = is_worth_packing(count, wanted, width) and @try_packing(candidates, floor)
    has_risen = not is_packed and @scan(candidates, floor, quota)
    spec ranking = @ranked
    @apply_limits(candidates, width, cap)

    // What wasn't ranked is behind all that was, so it only matters if there's still room.
    proof opening_decides(candidates, ranking, @ranked, width, cap)
    if @ranked.size == width or (cap < width and @child_counts.all(children => children >= cap)) {
      @forecast.learn(candidates.scores[@ranked[@ranked.size - 1]])
      return true
    }

    if floor == -F32.infinity() and not has_risen {
      @forecast.learn(floor)
      return true
    }

    if cap < width and @turned_away > max_turned_away { return false }

    if has_risen {
      quota *= 4
    } else {
      wanted = growth * max(wanted, @forecast.count_reaching(floor))
      growth *= 2.0
    }
  }

  false
}

// Returns how many the cap may turn away before the shortlist is likely to be quicker than more
// scans. A candidate on the shortlist takes several times as long as one that's merged, so it never
// is if it would hold a large part of the step.
fn turned_away_limit(candidates: Candidates, width: Size, cap: Size) -> Size {
  proved require cap <= width <= candidates.scores.size
  claim result < 1 << 34

  count = candidates.scores.size
  listed = candidates.parent_count * min(shortlist_quota(cap), count)
  if listed >= count / min_ratio_to_shortlist { return count }

  // Until then, scans cost little beside work that's done anyway. Any step merges a few times its
  // width, merging one candidate in 1,024 adds little to sifting them all, and the shortlist would
  // have to rank all that it lists. The factors are rough.
  4 * width + count / 1024 + listed
}

// Each parent has spares, in case its best lose their states.
fn shortlist_quota(cap: Size) -> Int { 2 * cap + 12 }

// Returns whether it chose the survivors.
fn Pruner.try_shortlist(edit self, candidates: Candidates, width: Size, cap: Int) -> Bool
    fails Invalid {
  proved require candidates.are_valid() and 0 < cap < width <= candidates.scores.size
  claim if fails problem { candidates.is_first_fault(problem) }
  claim if succeeds and result { candidates.are_survivors(@ranked, width, cap) }

  floors = shortlist.gather(candidates, shortlist_quota(cap), edit @leaders)
  @rank_leaders(candidates)
  spec listed = @ranked
  prove every at in listed { candidates.key(at) >= floors[candidates.parents[at]] }
  prove every at, parent in candidates.parents {
    is_listed(at, listed) or candidates.key(at) < floors[parent]
  }

  states.drop_beaten(candidates, edit @ranked, edit @pool)
  spec ranking = @ranked
  proof best_stay_in_order(candidates, listed, ranking)
  @apply_limits(candidates, width, cap)

  // A candidate that isn't on the list could only survive if it beat this, and its parent had room.
  last = @ranked.get(width - 1)
  cutoff = if last is some(at) { key_of(candidates.scores[at], at) } else { no_key }
  proof if last is some(at) { key_is_made(candidates, at) }
  prove cutoff == no_key
    or (@ranked.size == width and every at in @ranked { candidates.key(at) >= cutoff })
  every parent, floor in floors { floor <= cutoff or @child_counts[parent] >= cap }
}

// Ranks the leaders, and returns whether the cutoff rose above the floor.
fn Pruner.scan(edit self, candidates: Candidates, floor: F32, quota: Size) -> Bool fails Invalid {
  proved require quota > 0
  claim if fails problem { candidates.is_first_fault(problem) }
  claim if succeeds { candidates.are_valid() and candidates.is_opening(@ranked) }
  claim if succeeds {
    if result { quota <= candidates.scores.size } else { candidates.goes_down_to(@ranked, floor) }
  }

  count = candidates.scores.size
  room = min(room_for(quota), count) + sieve.block_size
  @list_room.use(room)
  @pool.grow_to(room, 0)
  @leaders.clear()
  var at: Size = 0, cutoff = floor, has_risen = false

  // Every leader's key reaches this, and each candidate that does has been merged.
  spec var bar = bar_of(floor)
  proof bar_is_floor(candidates, floor)
  while at < count {
    invariant @pool.size >= room
      and @leaders.size <= at <= count
      and (at == count or @leaders.size <= quota)
    invariant candidates.are_valid_before(at) and are_leaders(candidates, @leaders, at, bar)
    invariant every later in at..count {
      candidates.key(later) < bar or not candidates.scores[later] < cutoff
    }

    invariant if has_risen {
      @leaders.size == quota and network.descends(@leaders)
    } else {
      identical(cutoff, floor) and bar == bar_of(floor)
    }

    decreases count - at

    spec (former, from) = (@leaders, at)
    at = @admit(candidates, at, cutoff, room)
    spec merged = @leaders
    proof leaders_go_on(candidates, former, merged, from, at, bar, cutoff)
    if @leaders.size >= quota and (at < count or has_risen) {
      network.sort(edit @leaders)
      proof sorted_leaders(candidates, merged, @leaders)
      proof leaders_go_on(candidates, former, @leaders, from, at, bar, cutoff)
      spec sorted = @leaders
      @leaders.truncate(quota)
      cutoff = score_to_beat(@leaders[quota - 1])
      proof cutoff_loses_nothing(candidates, sorted[quota - 1], at)
      spec bar = sorted[quota - 1]
      has_risen = true
    }
  }

  if not has_risen { network.sort(edit @leaders) }
  @rank_leaders(candidates)
  proof leaders_are_opening(candidates, @leaders, @ranked, bar)
  has_risen
}

// Merges with the leaders as many of the next candidates that reach the cutoff as the pool has room
// for, and returns where to resume.
inline fn Pruner.admit(
  edit self,
  candidates: Candidates,
  from: Size,
  cutoff: F32,
  room: Size,
) -> Size fails Invalid {
  proved require from < candidates.scores.size
    and @leaders.size + sieve.block_size <= room <= @pool.size
    and room < 1 << 32
  proved require candidates.are_merged(@leaders) and candidates.are_valid_before(from)
  claim if fails problem { candidates.is_first_fault(problem) }
  claim @pool.size == old @pool.size
  claim if succeeds {
    from < result
      and candidates.are_valid_before(result)
      and @leaders.size <= old @leaders.size + result - from
  }

  claim if succeeds {
    has_admitted(candidates, old @leaders, @leaders, from, result, cutoff)
  }

  held = @leaders.size
  store_arrivals(@leaders, edit @pool[..held])
  (next, passed) = sieve.sift(candidates, from, cutoff, edit @pool[held..room])
  spec pooled = @pool[..held + passed]

  prove every at in from..next { candidates.scores[at] < cutoff or is_listed(at, pooled) }
  @merger.merge(candidates, edit @pool[..held + passed], edit @leaders)
  next
}

// Returns whether it chose the survivors.
fn Pruner.try_families(edit self, candidates: Candidates, width: Size, cap: Int) -> Bool
    fails Invalid {
  proved require 0 < cap < width <= candidates.scores.size
  claim if fails problem { candidates.is_first_fault(problem) }
  claim if succeeds and result { candidates.are_survivors(@ranked, width, cap) }

  if not families.may_fit(candidates, cap) or is_resting(edit @families_rest) { return false }

  found = @families.find_best(candidates, cap, edit @pool, edit @leaders)
  if found is not :nothing {
    network.sort(edit @leaders)
    @rank_leaders(candidates)
    spec ranking = @ranked
    @apply_limits(candidates, width, cap)
    spec chosen = @ranked
    proof enough_decides(candidates, @leaders, ranking, chosen, width, cap, found is :merged)

    // Merging only removes candidates, so it changes nothing unless it removes one of these.
    count = @ranked.size
    if found is :unmerged { states.drop_beaten(candidates, edit @ranked, edit @pool) }
    if @ranked.size == count { return true }
  }

  @families_rest = rest_after_misfit
  false
}

fn is_worth_packing(count: Size, wanted: F64, width: Size) -> Bool {
  min_count_to_pack <= count <= max_ratio_to_pack * width
    and wanted >= min_share_to_pack * F64(count)
}

fn Pruner.try_packing(edit self, candidates: Candidates, floor: F32) -> Bool {
  proved require candidates.scores.size >= min_count_to_pack
  claim if result {
    candidates.are_valid()
      and candidates.is_opening(@ranked)
      and candidates.goes_down_to(@ranked, floor)
  }

  if is_resting(edit @packer_rest) { return false }

  @list_room.use(candidates.scores.size)
  if @packer.rank(candidates, floor, edit @ranked) { return true }

  @packer_rest = rest_after_misfit
  false
}

fn is_resting(edit rest: Size) -> Bool {
  if rest == 0 { return false }
  rest -= 1
  true
}

fn Pruner.rank_leaders(edit self, candidates: Candidates) {
  proved require network.descends(@leaders) and @leaders.all_distinct(key => key)
  proved require every key in @leaders { candidates.is_key(key) }
  claim are_arrivals(@leaders, @ranked) and candidates.are_in_order(@ranked)

  resize(edit @ranked, @leaders.size, 0)
  store_arrivals(@leaders, edit @ranked)
}

simd fn store_arrivals(keys: [SortKey], edit arrivals: [u32]) {
  require arrivals.size == keys.size
  claim are_arrivals(keys, arrivals)

  for at, key in keys { arrivals[at] = u32(arrival_of(key)) }
}

// Cuts the ranking down to the survivors.
fn Pruner.apply_limits(edit self, candidates: Candidates, width: Size, cap: Int) {
  proved require candidates.are_valid()
    and candidates.are_in_order(@ranked)
    and 0 < width < 1 << 31
    and cap > 0
  claim is_limited(candidates, old @ranked, @ranked, width, cap)
  claim if cap < width {
    @child_counts.size == candidates.parent_count
      and are_counted(candidates, @ranked, @child_counts, cap)
  }

  if cap >= width {
    @ranked.truncate(width)
    return
  }

  proof rules.each_is_listed_once(candidates, @ranked)
  @child_counts.clear()
  @child_counts.grow_to(candidates.parent_count, 0)
  (kept, seen) = apply_cap(candidates, edit @ranked, width, u32(cap), edit @child_counts)
  @ranked.truncate(kept)
  @turned_away = seen - kept
}

// Moves to the front the first `width` that are within their parents' caps. Returns how many there
// are, and how many it looked at.
simd fn apply_cap(
  candidates: Candidates,
  edit ranked: [u32],
  width: Size,
  cap: u32,
  edit child_counts: [u32],
) -> (Size, Size) {
  proved require candidates.are_valid()
    and candidates.are_in_order(ranked)
    and ranked.size < 1 << 31
    and cap > 0
  proved require child_counts.size == candidates.parent_count
    and child_counts.all(count => count == 0)
  claim result.0 <= result.1 <= ranked.size
  claim is_limited(candidates, old ranked, ranked[..result.0], width, cap)
  claim are_counted(candidates, ranked[..result.0], child_counts, cap)

  var kept: Size = 0
  for seen in 0..ranked.size {
    invariant kept <= min(seen, width) and child_counts.all(count => count <= seen)
    invariant every k in seen..ranked.size { ranked[k] == (old ranked)[k] }
    invariant is_capped(candidates, old ranked, seen, ranked[..kept], cap)
    invariant are_counted(candidates, ranked[..kept], child_counts, cap)

    if kept == width { return (kept, seen) }

    spec chosen = ranked[..kept]
    arrival = ranked[seen]
    edit siblings = child_counts[candidates.parents[arrival]]
    ranked[kept] = arrival
    kept += Int(siblings < cap)
    siblings += 1
    prove ranked[..kept]
      == if candidates.child_count(chosen, candidates.parent(arrival)) < cap {
        chosen + [arrival]
      } else {
        chosen
      }
  }

  (kept, ranked.size)
}

// The claims above are written in these terms.

pub spec fn are_positions(positions: [u32], count: Int) -> Bool {
  every j, at in positions {
    at < count and every i in 0..j { positions[i] < at }
  }
}

pub spec fn are_chosen(
  candidates: Candidates,
  finishing: [u32],
  chosen: [u32],
  width: Int,
  cap: Int,
) -> Bool {
  Candidates { scores, states, parents, .. } = candidates
  model.Step { scores, states, parents, finishing }.has_survivors(
    chosen.map(at => Int(at)),
    width,
    cap,
  )
}

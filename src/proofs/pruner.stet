// Why each way of choosing finds the survivors.

part of pruner

// The scan.

// The least key whose score isn't below the floor.
spec fn bar_of(floor: F32) -> Int {
  if floor.is_nan() { 0 } else { Int(keys.level_of(floor)) << 31 }
}

// Each is the best so far for its state, and no state whose best so far reaches the bar is missing.
spec fn are_leaders(candidates: Candidates, leaders: [Int], end: Int, bar: Int) -> Bool {
  candidates.are_merged(leaders)
    and (every key in leaders { key >= bar and arrival_in(key) < end })
    and covers(candidates, leaders, end, bar)
}

spec fn covers(candidates: Candidates, leaders: [Int], end: Int, bar: Int) -> Bool {
  every at in 0..end {
    candidates.key(at) < bar or candidates.is_covered(at, leaders)
  }
}

// `next` is the best of each state among `former` and those in from..to that reach the cutoff.
spec fn has_admitted(
  candidates: Candidates,
  former: [Int],
  next: [Int],
  from: Int,
  to: Int,
  cutoff: F32,
) -> Bool {
  0 <= from <= to <= candidates.scores.size
    and candidates.are_merged(next)
    and (every key in next {
      former.has(key)
        or (from <= arrival_in(key) < to and not candidates.scores[arrival_in(key)] < cutoff)
    })
    and (every key in former { candidates.is_covered(arrival_in(key), next) })
    and every at in from..to {
      candidates.scores[at] < cutoff or candidates.is_covered(at, next)
    }
}

spec fn are_arrivals(keys: [Int], arrivals: [u32]) -> Bool {
  arrivals.size == keys.size and every k, key in keys { arrivals[k] == arrival_in(key) }
}

proof fn bar_is_floor(candidates: Candidates, floor: F32) {
  claim every at, score in candidates.scores {
    (candidates.key(at) < bar_of(floor)) == (score < floor)
  } by {
    keys.levels_are_in_order(score, floor)
  }
}

// A new leader takes the place of each that it beats, so there are never fewer above the bar.
proof fn leaders_go_on(
  candidates: Candidates,
  former: [Int],
  next: [Int],
  from: Int,
  to: Int,
  bar: Int,
  cutoff: F32,
) {
  require are_leaders(candidates, former, from, bar),
    has_admitted(candidates, former, next, from, to, cutoff)
  require every at in from..to {
    candidates.key(at) < bar or not candidates.scores[at] < cutoff
  }

  claim covers(candidates, next, to, bar) and every key in next { arrival_in(key) < to }
  claim next.size >= former.size
  claim if network.descends(next) and former.size > 0 { next[former.size - 1] >= bar }

  pigeonhole(former, key => candidates.state_of(key), next.map(key => candidates.state_of(key)))
  if network.descends(next) and former.size > 0 and next[former.size - 1] < bar {
    states = next[..former.size - 1].map(key => candidates.state_of(key))

    pigeonhole(former, key => candidates.state_of(key), states)
  }
}

proof fn sorted_leaders(candidates: Candidates, leaders: [Int], sorted: [Int]) {
  require candidates.are_merged(leaders), is_permutation(sorted, leaders)
  claim candidates.are_merged(sorted) and sorted.size == leaders.size
  claim every key in sorted { leaders.has(key) }
  claim every at in 0..candidates.scores.size {
    if candidates.is_covered(at, leaders) { candidates.is_covered(at, sorted) }
  }
}

proof fn cutoff_loses_nothing(candidates: Candidates, last: SortKey, from: Int) {
  require 0 <= last < 1 << 63,
    candidates.is_key(last),
    arrival_in(last) < from,
    candidates.are_valid_before(from)
  claim every at in from..candidates.scores.size {
    candidates.key(at) < last or not candidates.scores[at] < score_to_beat(last)
  } by {
    score = candidates.scores[arrival_in(last)]
    keys.score_is_kept(score, arrival_in(last))
    keys_follow_scores(candidates, at, arrival_in(last))
  }
}

proof fn leaders_are_opening(candidates: Candidates, leaders: [Int], ranked: [u32], bar: Int) {
  require are_leaders(candidates, leaders, candidates.scores.size, bar)
  require are_arrivals(leaders, ranked), candidates.are_in_order(ranked)
  claim candidates.is_opening(ranked)
  claim every at in 0..candidates.scores.size {
    if candidates.key(at) >= bar and candidates.is_best(at) { is_listed(at, ranked) }
  }
}

// The limits.

// `chosen` is what's left of a ranking once the limits are applied.
spec fn is_limited(
  candidates: Candidates,
  ranking: [u32],
  chosen: [u32],
  width: Int,
  cap: Int,
) -> Bool {
  candidates.are_in_order(chosen)
    and candidates.is_within(chosen, width, cap)
    and (every at in chosen { is_listed(at, ranking) })
    and every at in ranking {
      is_listed(at, chosen) or candidates.is_shut_out(at, chosen, width, cap)
    }
}

// The same for the first `seen` of a ranking, with no limit on the width.
spec fn is_capped(
  candidates: Candidates,
  ranking: [u32],
  seen: Int,
  chosen: [u32],
  cap: Int,
) -> Bool {
  0 <= seen <= ranking.size
    and candidates.are_in_order(chosen)
    and (every parent: u32 { candidates.child_count(chosen, parent) <= cap })
    and (every at in chosen {
      any k in 0..seen { ranking[k] == at }
    })
    and every k in 0..seen {
      is_listed(ranking[k], chosen) or candidates.is_shut_out(ranking[k], chosen, -1, cap)
    }
}

spec fn are_counted(candidates: Candidates, chosen: [u32], child_counts: [u32], cap: Int) -> Bool {
  child_counts.size < 1 << 32 and every parent, count in child_counts {
    candidates.child_count(chosen, u32(parent)) == min(count, cap)
  }
}

proof fn spare_width_changes_nothing(candidates: Candidates, chosen: [u32], width: Int, cap: Int) {
  require candidates.are_survivors(chosen, min(width, candidates.scores.size), cap)
  claim candidates.are_survivors(chosen, width, cap)

  rules.each_is_listed_once(candidates, chosen)
}

// Why the candidates that weren't ranked don't matter.

proof fn opening_decides(
  candidates: Candidates,
  ranking: [u32],
  chosen: [u32],
  width: Int,
  cap: Int,
) {
  require candidates.are_valid(),
    candidates.is_opening(ranking),
    is_limited(candidates, ranking, chosen, width, cap)
  claim if chosen.size == width
      or (every parent in candidates.parents { candidates.child_count(chosen, parent) == cap })
      or candidates.goes_down_to(ranking, -F32.infinity()) {
    candidates.are_survivors(chosen, width, cap)
  }
}

proof fn best_stay_in_order(candidates: Candidates, listed: [u32], ranking: [u32]) {
  require candidates.are_in_order(listed), ranking == listed.filter(at => candidates.is_best(at))
  claim candidates.are_best(ranking)
  claim every at in ranking { is_listed(at, listed) }
  claim every at in listed {
    if candidates.is_best(at) { is_listed(at, ranking) }
  }
}

proof fn enough_decides(
  candidates: Candidates,
  keys: [Int],
  ranking: [u32],
  chosen: [u32],
  width: Int,
  cap: Int,
  is_merged: Bool,
) {
  require candidates.are_valid(),
    candidates.is_enough(keys, cap, is_merged),
    are_arrivals(keys, ranking)
  require is_limited(candidates, ranking, chosen, width, cap)
  claim if is_merged { candidates.are_best(chosen) }
  claim if candidates.are_best(chosen) { candidates.are_survivors(chosen, width, cap) }
  claim chosen.size <= candidates.scores.size

  rules.each_is_listed_once(candidates, chosen)
  prove every at in 0..candidates.scores.size {
    if candidates.better_siblings(at, keys) >= cap {
      candidates.is_shut_out(at, chosen, width, cap)
    }
  } by {
    siblings_shut_out(candidates, keys, ranking, chosen, width, cap, at)
  }
}

// Either all of its better siblings were chosen, or one was shut out, and so is it.
proof fn siblings_shut_out(
  candidates: Candidates,
  keys: [Int],
  ranking: [u32],
  chosen: [u32],
  width: Int,
  cap: Int,
  at: Int,
) {
  require keys.all_distinct(key => key),
    every key in keys { candidates.is_key(key) },
    are_arrivals(keys, ranking)
  require is_limited(candidates, ranking, chosen, width, cap),
    candidates.better_siblings(at, keys) >= cap
  claim candidates.is_shut_out(at, chosen, width, cap)

  better = keys.filter(
    key => candidates.parent(arrival_in(key)) == candidates.parent(at) and key > candidates.key(at)
  )
  siblings = chosen.filter(other => candidates.parent(other) == candidates.parent(at))

  if every key in better { is_listed(arrival_in(key), chosen) } {
    sibling_keys = siblings.map(other => candidates.key(other))
    pigeonhole(better, key => key, sibling_keys)
  }
}

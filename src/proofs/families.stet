// Why a few of each family are enough.

part of families

// Where the families are.

spec fn start_of(family: Int, size: Int) -> Int { family * size }

spec fn is_start(start: Int, count: Int, size: Int) -> Bool {
  size > 0 and 0 <= start / size < count and start == start_of(start / size, size)
}

spec fn are_starts(starts: [u32], count: Int, size: Int) -> Bool {
  starts.size <= count
    and starts.all_distinct(start => start)
    and every start in starts { is_start(start, count, size) }
}

spec fn are_apart(starts: [u32], size: Int, end: Int) -> Bool {
  every j, start in starts {
    start + size <= end
      and every i in 0..j { starts[i] + size <= start or start + size <= starts[i] }
  }
}

spec fn is_inside(at: Int, starts: [u32], size: Int) -> Bool {
  any start in starts { start <= at < start + size }
}

proof fn start_has_family(family: Int, count: Int, size: Int) {
  require 0 <= family < count, size > 0
  claim start_of(family, size) / size == family and is_start(start_of(family, size), count, size)
}

proof fn candidate_has_family(at: Int, count: Int, size: Int) {
  require size > 0, 0 <= at < start_of(count, size)
  claim 0 <= at / size < count
    and start_of(at / size, size) <= at < start_of(at / size, size) + size
}

// What's known of each.

spec fn are_clear<T: Number + Plain + Ordered>(faults: [T]) -> Bool {
  every fault in faults { fault == 0 }
}

spec fn are_alike(parents: [u32], start: Int, size: Int) -> Bool {
  0 <= start
    and start + size <= parents.size
    and every at in start..start + size { parents[at] == parents[start] }
}

spec fn is_family(candidates: Candidates, start: Int, size: Int) -> Bool {
  size > 0
    and are_alike(candidates.parents, start, size)
    and candidates.parents[start] < candidates.parent_count
}

spec fn are_counting(states: [u64], start: Int, size: Int, first: u64) -> Bool {
  0 <= start
    and start + size <= states.size
    and size < 1 << 63
    and every at in start..start + size { states[at] == first +% u64(at - start) }
}

spec fn is_beaten(scores: [F32], later: Int, earlier: Int, size: Int) -> Bool {
  0 <= earlier < later
    and later + size <= scores.size
    and every k in 0..size { scores[later + k] <= scores[earlier + k] }
}

proof fn starts_are_families(candidates: Candidates, size: Int, firsts: [u64], starts: [u32]) {
  require size > 0,
    start_of(firsts.size, size) == candidates.scores.size,
    are_starts(starts, firsts.size, size)
  require every family in 0..firsts.size { is_family(candidates, start_of(family, size), size) }
  claim are_apart(starts, size, candidates.scores.size)
    and every start in starts { is_family(candidates, start, size) }
}

// How they're divided.

spec fn first_at(firsts: [u64], size: Int, start: Int) -> u64 {
  if size > 0 { firsts.get(start / size) else 0 } else { 0 }
}

// Their states don't overlap or wrap around.
spec fn are_leading(firsts: [u64], size: Int, leading: [u32]) -> Bool {
  every j, start in leading {
    is_start(start, firsts.size, size)
      and first_at(firsts, size, start) + size <= u64.max_value()
      and every i in 0..j {
        first_at(firsts, size, start) + size <= first_at(firsts, size, leading[i])
      }
  }
}

spec fn are_repeats(firsts: [u64], size: Int, repeats: [(u32, u32)]) -> Bool {
  every (later, earlier) in repeats {
    earlier < later
      and is_start(later, firsts.size, size)
      and is_start(earlier, firsts.size, size)
      and first_at(firsts, size, later) == first_at(firsts, size, earlier)
  }
}

spec fn is_placed(start: Int, leading: [u32], repeats: [(u32, u32)]) -> Bool {
  is_listed(start, leading) or any pair in repeats { pair.0 == start }
}

spec fn is_division(firsts: [u64], size: Int, leading: [u32], repeats: [(u32, u32)]) -> Bool {
  leading.size <= firsts.size
    and are_leading(firsts, size, leading)
    and are_repeats(firsts, size, repeats)
    and every family in 0..firsts.size { is_placed(start_of(family, size), leading, repeats) }
}

proof fn order_has_family(first: u64, all: u64, family: Int, index_bits: Int, dropped: Int) {
  require first <= all, 0 <= index_bits <= 31, 0 <= family < 1 << index_bits
  require dropped == max(all.bit_width() + index_bits - 63, 0)

  spec key = Int.wrap((first >> dropped) <<% index_bits) | (~family & ((1 << index_bits) - 1))
  claim key >= 0 and ~key & ((1 << index_bits) - 1) == family by bits
}

spec fn is_matched(
  candidates: Candidates,
  size: Int,
  firsts: [u64],
  leading: [u32],
  repeats: [(u32, u32)],
) -> Bool {
  size > 0
    and start_of(firsts.size, size) == candidates.scores.size
    and is_division(firsts, size, leading, repeats)
    and (every (later, earlier) in repeats { is_beaten(candidates.scores, later, earlier, size) })
    and every family, first in firsts {
      is_family(candidates, start_of(family, size), size)
        and are_counting(candidates.states, start_of(family, size), size, first)
    }
}

// A candidate is in a leading family, or else an earlier one with its state is as good.
proof fn is_leading_or_beaten(
  candidates: Candidates,
  size: Int,
  firsts: [u64],
  leading: [u32],
  repeats: [(u32, u32)],
  at: Int,
) {
  require is_matched(candidates, size, firsts, leading, repeats), 0 <= at < candidates.scores.size
  decreases at
  claim candidates.parents[at] < candidates.parent_count
  claim is_inside(at, leading, size) or not candidates.scores[at].is_nan()
  claim any best in 0..at + 1 {
    is_inside(best, leading, size)
      and candidates.states[best] == candidates.states[at]
      and candidates.key(best) >= candidates.key(at)
  }

  start = start_of(at / size, size)
  if repeats.first_where(pair => pair.0 == start) is some(pair) {
    rival = pair.1 + (at - start)
    prove is_beaten(candidates.scores, start, pair.1, size) and is_start(pair.1, firsts.size, size)
    keys_follow_scores(candidates, at, rival)
    is_leading_or_beaten(candidates, size, firsts, leading, repeats, rival)
  }
}

proof fn leading_are_best(
  candidates: Candidates,
  size: Int,
  firsts: [u64],
  leading: [u32],
  repeats: [(u32, u32)],
) {
  require is_matched(candidates, size, firsts, leading, repeats)
  claim every at, score in candidates.scores {
    candidates.parents[at] < candidates.parent_count
      and (is_inside(at, leading, size) or not score.is_nan())
  }

  claim every at in 0..candidates.scores.size {
    is_inside(at, leading, size) == candidates.is_best(at)
  }

  count = candidates.scores.size
  prove every at, score in candidates.scores {
    candidates.parents[at] < candidates.parent_count
      and (is_inside(at, leading, size) or not score.is_nan())
      and any best in 0..at + 1 {
        is_inside(best, leading, size)
          and candidates.states[best] == candidates.states[at]
          and candidates.key(best) >= candidates.key(at)
      }
  } by {
    is_leading_or_beaten(candidates, size, firsts, leading, repeats, at)
  }

  prove every start in leading {
    every at in start..start + size {
      at < count and candidates.states[at] == first_at(firsts, size, start) + at - start
    }
  }
}

proof fn all_are_leading(candidates: Candidates, size: Int, firsts: [u64], leading: [u32]) {
  require size > 0,
    start_of(firsts.size, size) == candidates.scores.size,
    leading.size == firsts.size
  require every family, start in leading {
    start == start_of(family, size) and is_family(candidates, start, size)
  }

  claim every at, parent in candidates.parents {
    parent < candidates.parent_count and is_inside(at, leading, size)
  } by {
    candidate_has_family(at, firsts.size, size)
  }
}

// What's sifted from them.

spec fn lists_reaching(scores: [F32], floor: F32, from: Int, to: Int, passed: [u32]) -> Bool {
  0 <= from
    and to <= scores.size
    and (every j, at in passed {
      from <= at < to and not scores[at] < floor and every i in 0..j { passed[i] < at }
    })
    and every at in from..to { scores[at] < floor or is_listed(at, passed) }
}

// The list has a run of `cap` from this candidate's family that it isn't as good as.
spec fn is_outdone(scores: [F32], at: Int, start: Int, size: Int, cap: Int, passed: [u32]) -> Bool {
  0 <= at < scores.size and not scores[at].is_nan() and any from in 0..passed.size - cap + 1 {
    every k in from..from + cap {
      start <= passed[k] < min(start + size, scores.size) and not scores[passed[k]] <= scores[at]
    }
  }
}

spec fn is_sifted(scores: [F32], starts: [u32], size: Int, cap: Int, passed: [u32]) -> Bool {
  passed.all_distinct(at => at)
    and (every at in passed { at < scores.size and is_inside(at, starts, size) })
    and every start in starts {
      every at in start..start + size {
        is_listed(at, passed) or is_outdone(scores, at, start, size, cap, passed)
      }
    }
}

proof fn block_is_listed(
  scores: [F32],
  floor: F32,
  start: Int,
  at: Int,
  end: Int,
  before: [u32],
  out: [u32],
  added: Int,
  mask: u64,
) {
  require start <= at < end <= scores.size,
    lists_reaching(scores, floor, start, at, before),
    compaction.lists_bits(out, added, at, mask, 64)
  require every k in 0..64 {
    has_bit(mask, k) == (at + k < end and not scores[at + k] < floor)
  }

  claim lists_reaching(scores, floor, start, min(at + 64, end), before + out[..added])
}

proof fn sifted_is_enough(
  candidates: Candidates,
  starts: [u32],
  size: Int,
  cap: Int,
  passed: [u32],
  best: [Int],
) {
  require cap > 0,
    is_sifted(candidates.scores, starts, size, cap, passed),
    every start in starts { is_family(candidates, start, size) }
  require best.size == passed.size,
    every k, at in passed {
      best[k] == candidates.key(at) and not candidates.scores[at].is_nan()
    }

  claim best.all_distinct(key => key) and every key in best {
    candidates.is_key(key) and is_inside(arrival_in(key), starts, size)
  }

  claim every at, score in candidates.scores {
    if is_inside(at, starts, size) {
      not score.is_nan()
        and (best.has(candidates.key(at)) or candidates.better_siblings(at, best) >= cap)
    }
  }

  prove every at in 0..candidates.scores.size {
    if is_inside(at, starts, size) {
      is_listed(at, passed)
        or (not candidates.scores[at].is_nan() and candidates.better_siblings(at, best) >= cap)
    }
  } by {
    if starts.first_where(start => start <= at < start + size) is some(start) {
      outdone_has_better_siblings(candidates, at, start, size, cap, passed, best)
    }
  }
}

proof fn outdone_has_better_siblings(
  candidates: Candidates,
  at: Int,
  start: Int,
  size: Int,
  cap: Int,
  passed: [u32],
  best: [Int],
) {
  require cap > 0, start <= at < start + size, is_family(candidates, start, size)
  require best.size == passed.size,
    every k, other in passed {
      other < candidates.scores.size
        and best[k] == candidates.key(other)
        and not candidates.scores[other].is_nan()
    }

  claim if is_outdone(candidates.scores, at, start, size, cap, passed) {
    candidates.better_siblings(at, best) >= cap
  }

  scores = candidates.scores
  prove every from in 0..passed.size - cap + 1 {
    if not scores[at].is_nan() and every k in from..from + cap {
      start <= passed[k] < min(start + size, scores.size) and not scores[passed[k]] <= scores[at]
    } {
      candidates.better_siblings(at, best) >= cap
    }
  } by {
    prove every k in from..from + cap {
      candidates.parent(arrival_in(best[k])) == candidates.parent(at)
        and best[k] > candidates.key(at)
    } by {
      keys_follow_scores(candidates, at, passed[k])
    }

    prove candidates.better_siblings(at, best[from..from + cap]) == cap
  }
}

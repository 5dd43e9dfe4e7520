// One step's candidates, and the terms in which the claims say what's chosen from them.

import ./keys { arrival_in, key_at, key_of, level_of, levels_are_in_order, max_candidates, no_key }

// Each parent should be less than `parent_count`, and no score should be NaN, but neither has been
// checked yet.
pub data Candidates { scores: [F32], states: [u64], parents: [u32], parent_count: u32 }
  where states.size == scores.size and parents.size == scores.size and scores.size <= max_candidates

// A candidate that can't be ranked, by its position.
pub type Invalid = score_is_nan(Int) | unknown_parent(Int)

// Fails on the first candidate that's invalid.
pub fn Candidates.check(self) fails Invalid {
  claim if succeeds { @are_valid() }
  claim if fails problem { @is_first_fault(problem) }

  for at, score in @scores {
    if score.is_nan() { fail :score_is_nan(at) }
    if @parents[at] >= @parent_count { fail :unknown_parent(at) }
  }
}

pub spec fn Candidates.are_valid(self) -> Bool { @are_valid_before(@scores.size) }

pub spec fn Candidates.are_valid_before(self, end: Int) -> Bool {
  end <= @scores.size
    and every at in 0..end { not @scores[at].is_nan() and @parents[at] < @parent_count }
}

pub spec fn Candidates.is_first_fault(self, problem: Invalid) -> Bool {
  match problem {
    :score_is_nan(at) => 0 <= at < @scores.size and @are_valid_before(at) and @scores[at].is_nan()
    :unknown_parent(at) =>
      0 <= at < @scores.size and @are_valid_before(at) and @parents[at] >= @parent_count
  }
}

// The better of two candidates has the greater key.
pub spec fn Candidates.key(self, at: Int) -> Int {
  opaque

  claim 0 <= result < 1 << 63
  claim if 0 <= at < @scores.size { result > no_key and arrival_in(result) == at }

  if 0 <= at < @scores.size { key_at(level_of(@scores[at]), at) } else { no_key }
}

pub spec fn Candidates.is_key(self, key: Int) -> Bool {
  arrival_in(key) < @scores.size and @key(arrival_in(key)) == key
}

pub spec fn Candidates.state_of(self, key: Int) -> u64 { @states.get(arrival_in(key)) else 0 }

// These are keys, and no two have the same state.
pub spec fn Candidates.are_merged(self, keys: [Int]) -> Bool {
  (every key in keys { @is_key(key) }) and keys.all_distinct(key => @state_of(key))
}

// One of the keys has this candidate's state, and is at least as good.
pub spec fn Candidates.is_covered(self, at: Int, keys: [Int]) -> Bool {
  0 <= at < @scores.size and any key in keys { @state_of(key) == @states[at] and key >= @key(at) }
}

pub spec fn Candidates.is_best(self, at: Int) -> Bool {
  0 <= at < @scores.size
    and every other in 0..@scores.size { @states[other] != @states[at] or @key(other) <= @key(at) }
}

// These are candidates, best first.
pub spec fn Candidates.are_in_order(self, ranked: [u32]) -> Bool {
  every j, at in ranked {
    at < @scores.size and every i in 0..j { @key(ranked[i]) > @key(at) }
  }
}

pub spec fn Candidates.are_best(self, ranked: [u32]) -> Bool {
  @are_in_order(ranked) and every at in ranked { @is_best(at) }
}

pub spec fn is_listed(at: Int, ranked: [u32]) -> Bool {
  any listed in ranked { listed == at }
}

// This is an opening part of the ranking of every state's best.
pub spec fn Candidates.is_opening(self, ranked: [u32]) -> Bool {
  @are_best(ranked) and every at in 0..@scores.size {
    if @is_best(at) { is_listed(at, ranked) or @is_behind(at, ranked) }
  }
}

// The list has the best of each state, if that reaches the floor.
pub spec fn Candidates.goes_down_to(self, ranked: [u32], floor: F32) -> Bool {
  every at, score in @scores {
    if score >= floor and @is_best(at) { is_listed(at, ranked) }
  }
}

pub spec fn Candidates.is_behind(self, at: Int, ranked: [u32]) -> Bool {
  every listed in ranked { @key(listed) > @key(at) }
}

pub spec fn Candidates.parent(self, at: Int) -> u32 { @parents.get(at) else 0 }

pub spec fn Candidates.child_count(self, chosen: [u32], parent: u32) -> Int {
  chosen.count(at => @parent(at) == parent)
}

// Better candidates have filled the beam, or its parent's share of it.
pub spec fn Candidates.is_shut_out(self, at: Int, chosen: [u32], width: Int, cap: Int) -> Bool {
  (chosen.size == width and @is_behind(at, chosen))
    or (@child_count(chosen, @parent(at)) == cap
      and every sibling in chosen { @parent(sibling) != @parent(at) or @key(sibling) > @key(at) })
}

pub spec fn Candidates.is_within(self, chosen: [u32], width: Int, cap: Int) -> Bool {
  chosen.size <= width and every parent: u32 { @child_count(chosen, parent) <= cap }
}

// This is what each way of choosing the survivors has to show. Only one list can meet it.
pub spec fn Candidates.are_survivors(self, chosen: [u32], width: Int, cap: Int) -> Bool {
  @are_valid()
    and @are_best(chosen)
    and @is_within(chosen, width, cap)
    and every at in 0..@scores.size {
      if @is_best(at) {
        is_listed(at, chosen) or @is_shut_out(at, chosen, width, cap)
      }
    }
}

// How many of the keys are those of better candidates with the same parent.
pub spec fn Candidates.better_siblings(self, at: Int, keys: [Int]) -> Int {
  keys.count(key => @parent(arrival_in(key)) == @parent(at) and key > @key(at))
}

// The keys are all different, and have each candidate's, unless `cap` of its siblings are better.
// With `is_merged`, they only have to cover the best of each state, and have no others.
pub spec fn Candidates.is_enough(self, keys: [Int], cap: Int, is_merged: Bool) -> Bool {
  keys.all_distinct(key => key)
    and (every key in keys {
      @is_key(key) and (not is_merged or @is_best(arrival_in(key)))
    })
    and every at in 0..@scores.size {
      if @is_best(at) { keys.has(@key(at)) or @better_siblings(at, keys) >= cap }
    }
}

pub proof fn keys_follow_scores(candidates: Candidates, a: Int, b: Int) {
  require 0 <= a < candidates.scores.size, 0 <= b < candidates.scores.size

  spec (x, y) = (candidates.scores[a], candidates.scores[b])
  claim if x < y { candidates.key(a) < candidates.key(b) }
  claim if x == y { (candidates.key(a) > candidates.key(b)) == (a < b) }

  levels_are_in_order(x, y)
  levels_are_in_order(y, x)
}

pub proof fn key_is_made(candidates: Candidates, at: Int) {
  require 0 <= at < candidates.scores.size
  claim candidates.key(at) == key_of(candidates.scores[at], u32(at))
}

pub proof fn filter_is_distinct<T: Exact, K: Exact>(
  items: [T],
  is_wanted: fn(T) -> Bool,
  key: fn(T) -> K,
) {
  require every j in 0..items.size {
    every i in 0..j {
      if is_wanted(items[i]) and is_wanted(items[j]) { key(items[i]) != key(items[j]) }
    }
  }

  claim items.filter(is_wanted).all_distinct(key)
}

pub proof fn state_has_best(candidates: Candidates, at: Int) {
  require 0 <= at < candidates.scores.size
  decreases (1 << 63) - candidates.key(at)
  claim any best in 0..candidates.scores.size {
    candidates.is_best(best) and candidates.states[best] == candidates.states[at]
  }

  if range_list(0, candidates.scores.size).first_where(
    other => candidates.states.get(other) == candidates.states[at]
      and candidates.key(other) > candidates.key(at)
  ) is some(other) {
    state_has_best(candidates, other)
  }
}

pub proof fn each_is_listed_once(candidates: Candidates, ranked: [u32]) {
  require candidates.are_in_order(ranked)
  claim ranked.size <= candidates.scores.size
  claim if ranked.size == candidates.scores.size {
    every at in 0..ranked.size { is_listed(at, ranked) }
  }

  pigeonhole_in_range(ranked, at => Int(at), 0, candidates.scores.size)
}

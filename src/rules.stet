// One step's candidates, and the terms in which the claims say what's chosen from them.

import ./keys { SortKey, arrival_of, key_at, level_of, max_candidates, no_key }

// Each parent should be less than `parent_count`, and no score should be NaN, but neither has been
// checked yet.
pub data Candidates { scores: [F32], states: [u64], parents: [u32], parent_count: u32 }
  where states.size == scores.size and parents.size == scores.size and scores.size <= max_candidates

// A candidate that can't be ranked, by its position.
pub type Invalid = score_is_nan(Int) | unknown_parent(Int)

// Fails on the first candidate that's invalid.
pub fn Candidates.check(self) fails Invalid {
  claim if succeeds { @are_valid() }
  claim if fails problem { @is_first_fault(problem) }

  for at, score in @scores {
    invariant @are_valid_before(at)

    if score.is_nan() { fail :score_is_nan(at) }
    if @parents[at] >= @parent_count { fail :unknown_parent(at) }
  }
}

pub spec fn Candidates.are_valid(self) -> Bool { @are_valid_before(@scores.size) }

pub spec fn Candidates.are_valid_before(self, end: Int) -> Bool {
  end <= @scores.size
    and every at in 0..end { not @scores[at].is_nan() and @parents[at] < @parent_count }
}

pub spec fn Candidates.is_first_fault(self, problem: Invalid) -> Bool {
  match problem {
    :score_is_nan(at) => 0 <= at < @scores.size and @are_valid_before(at) and @scores[at].is_nan()
    :unknown_parent(at) =>
      0 <= at < @scores.size and @are_valid_before(at) and @parents[at] >= @parent_count
  }
}

// The better of two candidates has the greater key.
pub spec fn Candidates.key(self, at: Int) -> Int {
  opaque

  claim 0 <= result < 1 << 63
  claim if 0 <= at < @scores.size { result > no_key and arrival_in(result) == at }

  if 0 <= at < @scores.size { key_at(level_of(@scores[at]), at) } else { no_key }
}

pub spec fn arrival_in(key: Int) -> Int {
  opaque

  claim 0 <= result <= max_candidates

  max_candidates - key.floor_mod(1 << 31)
}

pub spec fn Candidates.is_key(self, key: Int) -> Bool {
  arrival_in(key) < @scores.size and @key(arrival_in(key)) == key
}

pub spec fn Candidates.state_of(self, key: Int) -> u64 { @states.get(arrival_in(key)) else 0 }

// These are keys, and no two have the same state.
pub spec fn Candidates.are_merged(self, keys: [Int]) -> Bool {
  (every key in keys { @is_key(key) }) and keys.all_distinct(key => @state_of(key))
}

// One of the keys has this candidate's state, and is at least as good.
pub spec fn Candidates.is_covered(self, at: Int, keys: [Int]) -> Bool {
  0 <= at < @scores.size and any key in keys { @state_of(key) == @states[at] and key >= @key(at) }
}

pub spec fn Candidates.is_best(self, at: Int) -> Bool {
  0 <= at < @scores.size
    and every other in 0..@scores.size { @states[other] != @states[at] or @key(other) <= @key(at) }
}

// These are candidates, best first.
pub spec fn Candidates.are_in_order(self, ranked: [u32]) -> Bool {
  every j, at in ranked {
    at < @scores.size and every i in 0..j { @key(ranked[i]) > @key(at) }
  }
}

pub spec fn Candidates.are_best(self, ranked: [u32]) -> Bool {
  @are_in_order(ranked) and every at in ranked { @is_best(at) }
}

// These are the best of each state whose best reaches the key `bar`, in order.
pub spec fn Candidates.is_ranking(self, ranked: [u32], bar: Int) -> Bool {
  @are_best(ranked) and (every at in ranked { @key(at) >= bar }) and every at in 0..@scores.size {
    if @key(at) >= bar and @is_best(at) {
      any listed in ranked { listed == at }
    }
  }
}

pub proof fn filter_is_distinct<T: Exact, K: Exact>(
  items: [T],
  is_wanted: fn(T) -> Bool,
  key: fn(T) -> K,
) {
  require every j in 0..items.size {
    every i in 0..j {
      if is_wanted(items[i]) and is_wanted(items[j]) { key(items[i]) != key(items[j]) }
    }
  }

  claim items.filter(is_wanted).all_distinct(key)
}

// Chooses one step's survivors.
//
// A scan goes through the candidates a batch at a time. The sieve discards what's below the cutoff,
// the table of states discards what's been beaten for its state, and the rest are ranked among the
// leaders, which raises the cutoff.
//
// Without a cap, one scan is exact. A leader only loses its state to a better candidate, which
// takes its place, so nothing that was discarded is ever needed again.
//
// Under a cap, a leader can lose its state to a candidate that the cap turns away. That leaves a
// gap, which something that was discarded should fill. So a capped scan keeps spares, and its
// result is checked. If the spares ran out, it's repeated with more.

import ./floors
import ./keys { SortKey, arrival_of, key_of, no_key, score_of, score_to_beat }
import ./leaders { Leaders, Quota }
import ./sieve { Candidates }
import ./states { BestByState }

// With fewer newcomers than this, ranking them costs more than the higher cutoff saves.
const min_batch = 32

// How many spares a capped scan keeps for each 16 places, in the beam and under a parent's cap. The
// first is nearly always enough, unless many parents compete for the same states.
const spares_to_try = [3, 12, 400]

// A candidate that can't be ranked, by its position.
pub type Invalid = score_is_nan(Int) | unknown_parent(Int)

// Nothing in it carries over from one step to the next, apart from its memory.
pub type Pruner {
  leaders: Leaders = Leaders.new(),
  best_by_state: BestByState = BestByState.new(),
  passed: List<u32> = [],
  screened: List<SortKey> = [],
}

pub fn Pruner.new() -> Pruner { Pruner {} }

// Chooses the survivors, or fails on the first candidate that's invalid.
pub fn Pruner.select(edit self, candidates: Candidates, width: Int, cap: Int) fails Invalid {
  require width > 0, cap > 0, candidates.scores.size > 0
  claim if succeeds { @chosen().size <= width }

  count = candidates.scores.size
  most = min(width, count)
  @best_by_state.reset(min(3 * most + 256, count))
  if cap < most { return @select_capped(candidates, most, cap) }

  @leaders.reset(count, 0)
  @scan(candidates, most, (edit leaders) => leaders.rank(most))
}

// Returns the keys that the last `select` chose, best first.
pub fn Pruner.chosen(self) -> [SortKey] { @leaders.ranked }

// The table of states is kept from one attempt to the next, so each begins knowing more of the
// losers.
fn Pruner.select_capped(edit self, candidates: Candidates, width: Size, cap: Size) fails Invalid {
  claim if succeeds { @chosen().size <= width }

  for spares in spares_to_try {
    quota = Quota { width: width + spares * (1 + width / 16), cap, spares: spares * (1 + cap / 16) }
    @attempt(candidates, quota, width)
    if @leaders.is_final(width, cap) { return }
  }

  // This quota can't be filled, so no cutoff discards anything.
  count = candidates.scores.size
  @attempt(candidates, Quota { width: count + 1, cap, spares: count }, width)
}

// Gathers leaders within a generous quota, and then cuts them down to the real limits.
fn Pruner.attempt(edit self, candidates: Candidates, quota: Quota, width: Size) fails Invalid {
  claim if succeeds { @chosen().size <= width }

  @leaders.reset(candidates.scores.size, candidates.parent_count)
  floors.find_floors(candidates, quota.cap + quota.spares, (parent, floor) => {
    // The scan reports a parent that isn't in the beam.
    if parent < candidates.parent_count { @leaders.raise_parent_floor(parent, floor) }
  })

  @scan(candidates, width, (edit leaders) => leaders.rank_capped(quota, candidates.parents))
  if @leaders.parent_cutoffs.any(cutoff => cutoff > @leaders.cutoff) { @find_rivals(candidates) }
  @leaders.rank_capped(Quota { width, cap: quota.cap, spares: 0 }, candidates.parents)
}

fn Pruner.scan(edit self, candidates: Candidates, width: Size, rank: fn(edit Leaders))
    fails Invalid {
  count = candidates.scores.size
  var at: Size = 0
  while at < count {
    batch = max(max(width, @leaders.ranked.size), min_batch)
    floor = score_to_beat(@leaders.cutoff)
    at = sieve.sift(candidates, at, floor, @leaders.parent_floors, batch, edit @passed)
    @admit_passed(candidates)
    if 2 * @leaders.waiting.size >= batch or at == count { rank(edit @leaders) }
  }
}

// Adds to the leaders those of the passed candidates that beat the cutoffs, and are the best so far
// for their states.
fn Pruner.admit_passed(edit self, candidates: Candidates) fails Invalid {
  @screened.grow_to(@passed.size, no_key)
  count = screen(candidates, @passed, @leaders, edit @screened)
  @best_by_state.make_room(count, @leaders.cutoff)
  for key in @screened[..count] {
    rival = @best_by_state.offer(candidates.states[arrival_of(key)], key)
    @leaders.enter(key, rival)
  }
}

// Checks the candidates that passed the sieve, and stores the keys of those that beat the cutoffs.
// Returns how many do. The sieve lets through a tie at infinity, and can't always apply a parent's
// cutoff.
fn screen(candidates: Candidates, passed: [u32], leaders: Leaders, edit keys: [SortKey]) -> Size
    fails Invalid {
  var count: Size = 0
  for position in passed {
    arrival = Int(position)
    (score, parent) = (candidates.scores[arrival], candidates.parents[arrival])
    if score.is_nan() { fail :score_is_nan(arrival) }
    if parent >= candidates.parent_count { fail :unknown_parent(arrival) }

    key = key_of(score, arrival)
    keys[count] = key
    count += Int(
      (key >= leaders.cutoff) & (key >= (leaders.parent_cutoffs.get(parent) else no_key))
    )
  }

  count
}

// A candidate that its parent's cutoff discarded may still be the best for a leader's state. This
// looks at every candidate that's as good as the last leader, and marks the leaders that are
// beaten.
fn Pruner.find_rivals(edit self, candidates: Candidates) {
  last = @leaders.ranked.last() else return
  var at: Size = 0
  while at < candidates.scores.size {
    at = sieve.sift(candidates, at, score_of(last), [], 1024, edit @passed)
    for position in @passed {
      arrival = Int(position)
      key = key_of(candidates.scores[arrival], arrival)
      if @best_by_state.improve(candidates.states[arrival], key) is some(beaten) {
        @leaders.mark_beaten(beaten)
      }
    }
  }
}

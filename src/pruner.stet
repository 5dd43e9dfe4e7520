// Chooses one step's survivors, in one pass over its candidates.
//
// The pass goes a batch at a time. The sieve discards what's below the cutoff, the table of states
// discards what's been beaten for its state, and the rest are ranked among the leaders, which
// raises the cutoff. A leader only loses its state to a better candidate, which takes its place, so
// nothing that was discarded is ever needed again.

import ./keys { SortKey, key_of, no_key, score_to_beat }
import ./leaders { Leaders }
import ./sieve { Candidates }
import ./states { BestByState }

// With fewer newcomers than this, ranking them costs more than the higher cutoff saves.
const min_batch = 32

// A candidate that can't be ranked, by its position.
pub type Invalid = score_is_nan(Int) | unknown_parent(Int)

// Nothing in it carries over from one step to the next, apart from its memory.
pub type Pruner {
  leaders: Leaders = Leaders.new(),
  best_by_state: BestByState = BestByState.new(),
  passed: List<u32> = [],
}

pub fn Pruner.new() -> Pruner { Pruner {} }

// Chooses the survivors, or fails on the first candidate that's invalid.
pub fn Pruner.select(edit self, candidates: Candidates, width: Int) fails Invalid {
  require width > 0, candidates.scores.size > 0

  @scan(candidates, min(width, candidates.scores.size))
}

// Returns the keys that the last `select` chose, best first.
pub fn Pruner.chosen(self) -> [SortKey] { @leaders.ranked }

fn Pruner.scan(edit self, candidates: Candidates, width: Size) fails Invalid {
  count = candidates.scores.size
  batch = max(width, min_batch)
  @leaders.reset(count)
  @best_by_state.reset(min(3 * batch, count))

  var at: Size = 0
  while at < count {
    at = sieve.sift(candidates, at, score_to_beat(@leaders.cutoff), batch, edit @passed)
    @admit_passed(candidates)
    if 2 * @leaders.waiting.size >= batch or at == count { @leaders.rank(width) }
  }
}

// Adds to the leaders those of the passed candidates that are the best so far for their states.
fn Pruner.admit_passed(edit self, candidates: Candidates) fails Invalid {
  cutoff = @leaders.cutoff
  @best_by_state.make_room(@passed.size, cutoff)
  for position in @passed {
    arrival = Int(position)
    score = candidates.scores[arrival]
    if score.is_nan() { fail :score_is_nan(arrival) }
    if candidates.parents[arrival] >= candidates.parent_count { fail :unknown_parent(arrival) }

    key = key_of(score, arrival)
    if key < cutoff { continue }  // The sieve lets through a tie at infinity.

    rival = @best_by_state.offer(candidates.states[arrival], key)
    if rival > key { continue }
    if rival != no_key { @leaders.mark_beaten(rival) }
    @leaders.add(key, arrival)
  }
}

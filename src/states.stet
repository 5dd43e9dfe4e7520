// Finds the best candidate for each state.
//
// Each candidate writes its place in the slot that its state hashes to, and the last to do so owns
// the slot. Each then hands its key to that owner, which keeps the greatest. The few whose owner
// has another state go through a further round, with a new hash. So there's no probing, the table
// is never cleared, and nothing branches on whether a state is new.

import ./compaction
import ./keys { SortKey, key_of, make_keys, no_key }
import ./rows { resize }
import ./sieve { Candidates, Invalid }

// At least this many. Each candidate that's left for another round costs a mispredicted branch.
const slots_per_state = 8

// This is 2^64 over the golden ratio, which spreads states that count up most evenly.
const first_multiplier: u64 = 0x9e37_79b9_7f4a_7c15

pub type Merger {
  // How many states the last call found, by which the next one sizes its table.
  state_count: Size,
  owners: List<u32> = [],
  // The candidates' states, by their places in the list of positions.
  states: List<u64> = [],
}

pub fn Merger.new() -> Merger { Merger { state_count: 1024 } }

// Replaces `best` with the key of each state's best among the candidates at these positions, in no
// particular order, or fails if one of their scores is NaN. It writes over the positions.
pub fn Merger.merge(
  edit self,
  candidates: Candidates,
  edit positions: [u32],
  edit best: List<SortKey>,
) fails Invalid {
  count = positions.size
  @states.grow_to(count, 0)
  resize(edit best, count.round_up(16), no_key)
  best[count..].fill(no_key)
  edit states = @states[..count]
  edit keys = best[..count]

  var hash = Hash.new(min(2 * @state_count, count), first_multiplier)
  @owners.grow_to(hash.slot_count(), 0)
  gather(candidates.states, positions, hash, edit @owners, edit states)
  if not make_keys(candidates.scores, positions, edit keys) { candidates.check() }

  edit places = positions
  var left = hand_over_all(states, hash, @owners, edit keys, edit places)
  while left > 0 {
    hash = Hash.new(left, hash.multiplier *% 0xd134_2543_de82_ef95)
    @owners.grow_to(hash.slot_count(), 0)
    left = run_round(states, hash, edit @owners, edit keys, edit places[..left])
  }

  best.truncate(compaction.drop_zeros(edit best))
  @state_count = best.size
}

// Removes from these candidates, which are in order, any that isn't the best for its state. That's
// quicker than merging if they're far fewer than the candidates that are as good as the last.
pub fn drop_beaten(candidates: Candidates, edit ranked: List<u32>, edit pool: List<u32>)
    fails Invalid {
  Candidates { scores, states, .. } = candidates
  last = ranked.last() else return

  // The flags spare most candidates a lookup in the map.
  hash = Hash.new(4 * ranked.size, first_multiplier)
  var flags = List.filled(hash.slot_count(), false), best_by_state = Map<u64, SortKey>()
  for arrival in ranked {
    flags[hash.slot_of(states[arrival])] = true
    best_by_state[states[arrival]] = no_key
  }

  pool.grow_to(1024, 0)
  var at: Size = 0
  while at < scores.size {
    (next, passed) = sieve.sift(candidates, at, scores[last], edit pool[..1024])
    for arrival in pool[..passed] {
      state = states[arrival]
      if flags[hash.slot_of(state)] and edit best_by_state.get(state) is some(best) {
        best = max(best, key_of(scores[arrival], arrival))
      }
    }

    at = next
  }

  ranked.retain(arrival => best_by_state[states[arrival]] == key_of(scores[arrival], arrival))
}

type Hash { multiplier: u64, shift: Int } where 32 <= shift <= 63

fn Hash.new(state_count: Size, multiplier: u64) -> Hash {
  Hash { multiplier, shift: 64 - (slots_per_state * state_count).bit_width().clamp(1, 32) }
}

fn Hash.slot_count(self) -> Size { 1 << (64 - @shift) }

inline fn Hash.slot_of(self, state: u64) -> Size { Int((state *% @multiplier) >> @shift) }

// Copies out the states at these positions, and gives each slot of theirs an owner.
simd fn gather(all: [u64], positions: [u32], hash: Hash, edit owners: [u32], edit states: [u64]) {
  require states.size == positions.size, positions.size < 1 << 32

  for place, position in positions {
    state = all[position]
    states[place] = state
    owners[hash.slot_of(state)] = u32(place)
  }
}

// Lists the places of those that couldn't be handed over, and returns how many there are.
simd fn hand_over_all(
  states: [u64],
  hash: Hash,
  owners: [u32],
  edit keys: [SortKey],
  edit places: [u32],
) -> Size {
  require keys.size == states.size, places.size == states.size, states.size < 1 << 32

  var left: Size = 0
  for place in 0..states.size {
    if not hand_over(states, hash, owners, edit keys, place) {
      places[left] = u32(place)
      left += 1
    }
  }

  left
}

// Moves to the front the places that are left for yet another round, and returns their number.
// Every owner is finished with, so that's always fewer.
fn run_round(
  states: [u64],
  hash: Hash,
  edit owners: [u32],
  edit keys: [SortKey],
  edit places: [u32],
) -> Size {
  require keys.size == states.size

  for place in places { owners[hash.slot_of(states[place])] = place }

  var left: Size = 0
  for at in 0..places.size {
    if not hand_over(states, hash, owners, edit keys, places[at]) {
      places[left] = places[at]
      left += 1
    }
  }

  left
}

// Returns false if the owner has another state. A candidate may be its own owner.
inline fn hand_over(
  states: [u64],
  hash: Hash,
  owners: [u32],
  edit keys: [SortKey],
  place: Int,
) -> Bool {
  owner = owners[hash.slot_of(states[place])]
  if states[owner] != states[place] { return false }

  key = replace(edit keys[place], no_key)
  keys[owner] = max(keys[owner], key)
  true
}

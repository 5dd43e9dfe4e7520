// Finds the best candidate for each state.
//
// Each candidate writes its place in the slot that its state hashes to, and the last to do so owns
// the slot. Each then hands its key to that owner, which keeps the greatest. The few whose owner
// has another state go through a further round, with a new hash. So there's no probing, the table
// is never cleared, and nothing branches on whether a state is new.

part proofs/states

import ./compaction
import ./keys { SortKey, key_of, make_keys, no_key }
import ./mixing { golden_multiplier, remix }
import ./rows { resize }
import ./rules { Candidates, Invalid, filter_is_distinct, key_is_made, keys_follow_scores }
import ./sieve

// At least this many. Each candidate that's left for another round costs a mispredicted branch.
const slots_per_state = 8

// Past this many slots, missing the cache costs more than that, so a table has fewer for each
// state.
const max_sparse_slots = 1 << 19
const dense_slots_per_state = 2

// `drop_beaten` sifts out this many positions at a time. They take 4 kB, so they're still in the
// nearest cache when it reads them.
const rivals_per_batch = 1024

pub type Merger {
  // How many states the last call found, by which the next one sizes its table.
  state_count: Size,
  owners: List<u32> = [],
  // The candidates' states, by their places in the list of positions.
  states: List<u64> = [],
}

pub fn Merger.new() -> Merger { Merger { state_count: 1024 } }

// Replaces `best` with the key of each state's best among the candidates at these positions, in no
// particular order, or fails if one of their scores is NaN. It writes over the positions.
pub fn Merger.merge(
  edit self,
  candidates: Candidates,
  edit positions: [u32],
  edit best: List<SortKey>,
) fails Invalid {
  proved require positions.size < 1 << 32 and positions.all(at => at < candidates.scores.size)
  claim if fails problem { candidates.is_first_fault(problem) }
  claim if succeeds { candidates.are_merged(best) and best.size <= positions.size }
  claim if succeeds {
    every key in best {
      any at in old positions { key == candidates.key(at) }
    }
  }

  claim if succeeds {
    every at in old positions {
      candidates.is_covered(at, best) and not candidates.scores[at].is_nan()
    }
  }

  count = positions.size
  @states.grow_to(count, 0)
  resize(edit best, count.round_up(16), no_key)
  best[count..].fill(no_key)
  edit states = @states[..count]
  edit keys = best[..count]

  hash = Hash.new(min(2 * @state_count, count), golden_multiplier)
  @owners.grow_to(hash.slot_count(), 0)
  gather(candidates.states, positions, hash, edit @owners, edit states)
  if not make_keys(candidates.scores, positions, edit keys) { candidates.check() }

  prove every place, at in old positions { keys[place] == candidates.key(at) }

  spec given = keys
  prove every place in 0..count {
    candidates.is_key(given[place]) and candidates.state_of(given[place]) == states[place]
  }

  run_rounds(states, hash, edit @owners, edit keys, edit positions)

  spec spread = best
  prove every place in 0..count {
    spread[place] == no_key
      or (candidates.is_key(spread[place]) and candidates.state_of(spread[place]) == @states[place])
  }

  proof filter_is_distinct(spread, key => key != 0, key => candidates.state_of(key))
  proof filter_is(spread, key => key != 0)
  prove spread == spread[..count] + spread[count..] and spread[count..].count(key => key != 0) == 0
  best.truncate(compaction.drop_zeros(edit best))
  @state_count = best.size
}

// Leaves each state's greatest key in one of its places, and `no_key` in the others. The first
// round's owners have to be in place.
inline fn run_rounds(
  states: [u64],
  first_hash: Hash,
  edit owners: List<u32>,
  edit keys: [SortKey],
  edit places: [u32],
) {
  proved require keys.size == states.size and places.size == states.size and states.size < 1 << 32
  proved require keys.all(key => key >= no_key)
  proved require every place in 0..states.size { first_hash.has_owner(states, owners, place) }
  claim keeps_best(states, old keys, keys) and are_left(states, keys, [])

  var hash = first_hash, left = hand_over_all(states, hash, owners, edit keys, edit places)
  while left > 0 {
    invariant left <= places.size
      and keeps_best(states, old keys, keys)
      and are_left(states, keys, places[..left])
    decreases left

    hash = Hash.new(left, hash.multiplier *% remix)
    owners.grow_to(hash.slot_count(), 0)
    left = run_round(states, hash, edit owners, edit keys, edit places[..left])
  }
}

// Removes from these candidates, which are in order, any that isn't the best for its state. That's
// quicker than merging if they're far fewer than the candidates that are as good as the last.
pub fn drop_beaten(candidates: Candidates, edit ranked: List<u32>, edit pool: List<u32>)
    fails Invalid {
  proved require candidates.are_in_order(ranked) and ranked.size < 1 << 31
  claim if fails problem { candidates.is_first_fault(problem) }
  claim if succeeds { ranked == (old ranked).filter(at => candidates.is_best(at)) }

  Candidates { scores, states, .. } = candidates
  last = ranked.last() else return

  // The flags spare most candidates a lookup in the map.
  hash = Hash.new(4 * ranked.size, golden_multiplier)
  var flags = List.filled(hash.slot_count(), false), best_by_state = Map<u64, SortKey>()
  for rank, arrival in ranked {
    invariant flags.size == hash.slot_count() and best_by_state.size <= rank
    invariant every done in ranked[..rank] {
      flags[hash.slot_of(states[done])] and best_by_state.get(states[done]) == no_key
    }

    flags[hash.slot_of(states[arrival])] = true
    best_by_state[states[arrival]] = no_key
  }

  prove every at, score in scores {
    if score < scores[last] { candidates.key(at) < candidates.key(last) }
  } by {
    keys_follow_scores(candidates, at, last)
  }

  pool.grow_to(rivals_per_batch, 0)
  var at: Size = 0
  while at < scores.size {
    invariant at <= scores.size
      and pool.size >= rivals_per_batch
      and has_rivals(candidates, ranked, best_by_state)
    invariant every seen in 0..at {
      scores[seen] < scores[last] or is_noted(candidates, ranked, best_by_state, seen)
    }

    decreases scores.size - at

    (next, passed) = sieve.sift(candidates, at, scores[last], edit pool[..rivals_per_batch])
    for done, arrival in pool[..passed] {
      invariant has_rivals(candidates, ranked, best_by_state)
      invariant every seen in 0..at {
        scores[seen] < scores[last] or is_noted(candidates, ranked, best_by_state, seen)
      }

      invariant every k in 0..done { is_noted(candidates, ranked, best_by_state, pool[k]) }

      proof key_is_made(candidates, arrival)
      state = states[arrival]
      if flags[hash.slot_of(state)] and edit best_by_state.get(state) is some(best) {
        best = max(best, key_of(scores[arrival], arrival))
      }
    }

    at = next
  }

  prove every arrival in ranked {
    (best_by_state[states[arrival]] == key_of(scores[arrival], arrival))
      == candidates.is_best(arrival)
  } by {
    key_is_made(candidates, arrival)
    prove candidates.key(arrival) >= candidates.key(last)
      and is_noted(candidates, ranked, best_by_state, arrival)
  }

  ranked.retain(arrival => best_by_state[states[arrival]] == key_of(scores[arrival], arrival))
}

type Hash { multiplier: u64, shift: Int } where 32 <= shift <= 63

fn Hash.new(state_count: Size, multiplier: u64) -> Hash {
  sparse = min(slots_per_state * state_count, max_sparse_slots)
  slots = max(sparse, dense_slots_per_state * state_count)
  Hash { multiplier, shift: 64 - slots.bit_width().clamp(1, 32) }
}

fn Hash.slot_count(self) -> Size { 1 << (64 - @shift) }

inline fn Hash.slot_of(self, state: u64) -> Size { Int((state *% @multiplier) >> @shift) }

// Copies out the states at these positions, and gives each slot of theirs an owner.
simd fn gather(all: [u64], positions: [u32], hash: Hash, edit owners: [u32], edit states: [u64]) {
  require states.size == positions.size, positions.size < 1 << 32
  proved require positions.all(position => position < all.size) and hash.slot_count() <= owners.size
  claim every place, position in positions {
    states[place] == all[position] and hash.has_owner(states, owners, place)
  }

  for place, position in positions {
    state = all[position]
    states[place] = state
    owners[hash.slot_of(state)] = u32(place)
  }
}

// Lists the places of those that couldn't be handed over, and returns how many there are.
simd fn hand_over_all(
  states: [u64],
  hash: Hash,
  owners: [u32],
  edit keys: [SortKey],
  edit places: [u32],
) -> Size {
  require keys.size == states.size, places.size == states.size, states.size < 1 << 32
  proved require keys.all(key => key >= no_key)
  proved require every place in 0..states.size { hash.has_owner(states, owners, place) }
  claim result <= places.size
    and keeps_best(states, old keys, keys)
    and are_left(states, keys, places[..result])

  var left: Size = 0
  for place in 0..states.size {
    invariant every k in 0..left {
      places[k] < place and hash.is_stranger(states, owners, places[k])
    }

    invariant every done in 0..place {
      if hash.is_stranger(states, owners, done) {
        any k in 0..left { places[k] == done }
      } else {
        hash.is_handed(states, owners, keys, done)
      }
    }

    if not hand_over(states, hash, owners, edit keys, place) {
      places[left] = u32(place)
      left += 1
    }
  }

  left
}

// Moves to the front the places that are left for yet another round, and returns their number.
// Every owner is finished with, so that's always fewer.
fn run_round(
  states: [u64],
  hash: Hash,
  edit owners: [u32],
  edit keys: [SortKey],
  edit places: [u32],
) -> Size {
  require keys.size == states.size
  proved require places.size > 0
    and are_left(states, keys, places)
    and hash.slot_count() <= owners.size
  proved require keys.all(key => key >= no_key)
  claim result < places.size
    and keeps_best(states, old keys, keys)
    and are_left(states, keys, places[..result])

  spec given = old places
  for at, place in places {
    invariant every k in 0..at { given.has(owners[hash.slot_of(states[given[k]])]) }
    invariant at == 0 or owners[hash.slot_of(states[given[at - 1]])] == given[at - 1]

    owners[hash.slot_of(states[place])] = place
  }

  var left: Size = 0
  for at in 0..places.size {
    invariant left <= at and left < places.size and keeps_best(states, old keys, keys)
    invariant every k in at..places.size { places[k] == given[k] }
    invariant every k in 0..left {
      given.has(places[k]) and hash.is_stranger(states, owners, places[k])
    }

    invariant every done in given[..at] {
      if hash.is_stranger(states, owners, done) {
        any k in 0..left { places[k] == done }
      } else {
        hash.is_handed(states, owners, keys, done)
      }
    }

    invariant every other in 0..keys.size {
      keys[other] == (old keys)[other] or any place in given { place == other }
    }

    if not hand_over(states, hash, owners, edit keys, places[at]) {
      places[left] = places[at]
      left += 1
    }
  }

  left
}

// Returns false if the owner has another state. A candidate may be its own owner.
inline fn hand_over(
  states: [u64],
  hash: Hash,
  owners: [u32],
  edit keys: [SortKey],
  place: Int,
) -> Bool {
  proved require keys.size == states.size
    and hash.has_owner(states, owners, place)
    and keys.all(key => key >= no_key)
  claim result == not hash.is_stranger(states, owners, place)
  claim keeps_best(states, old keys, keys)
  claim if result { hash.is_handed(states, owners, keys, place) }
  claim every other in 0..keys.size {
    keys[other] == (old keys)[other]
      or (result and (other == place or other == owners[hash.slot_of(states[place])]))
  }

  owner = owners[hash.slot_of(states[place])]
  if states[owner] != states[place] { return false }

  key = replace(edit keys[place], no_key)
  keys[owner] = max(keys[owner], key)
  true
}

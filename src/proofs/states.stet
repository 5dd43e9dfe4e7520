// What the proofs say of the merger's rounds, and of the search for rivals.

part of states

// For each listed candidate's state, the map has `no_key` or the key of a candidate with that
// state.
spec fn has_rivals(
  candidates: Candidates,
  ranked: [u32],
  best_by_state: Map<u64, SortKey>,
) -> Bool {
  every at in ranked {
    at < candidates.states.size
      and best_by_state.get(candidates.states[at]) is some(key)
      and (key == no_key
        or (candidates.is_key(key) and candidates.state_of(key) == candidates.states[at]))
  }
}

spec fn is_noted(
  candidates: Candidates,
  ranked: [u32],
  best_by_state: Map<u64, SortKey>,
  seen: Int,
) -> Bool {
  0 <= seen < candidates.states.size and every at in ranked {
    if at < candidates.states.size and candidates.states[at] == candidates.states[seen] {
      best_by_state.get(candidates.states[seen]) is some(key) and key >= candidates.key(seen)
    }
  }
}

spec fn Hash.has_owner(self, states: [u64], owners: [u32], place: Int) -> Bool {
  0 <= place < states.size
    and @slot_of(states[place]) < owners.size
    and owners[@slot_of(states[place])] < states.size
}

// The owner of its slot has another state.
spec fn Hash.is_stranger(self, states: [u64], owners: [u32], place: Int) -> Bool {
  @has_owner(states, owners, place) and states[owners[@slot_of(states[place])]] != states[place]
}

spec fn Hash.is_handed(self, states: [u64], owners: [u32], keys: [SortKey], place: Int) -> Bool {
  @has_owner(states, owners, place)
    and place < keys.size
    and (keys[place] == no_key or owners[@slot_of(states[place])] == place)
}

// Keys have only moved to other places of their states, or given way to greater ones there.
spec fn keeps_best(states: [u64], before: [SortKey], after: [SortKey]) -> Bool {
  before.size == states.size
    and after.size == states.size
    and (every to, key in after {
      key >= no_key
        and (key == no_key
          or any from in 0..states.size { states[from] == states[to] and before[from] == key })
    })
    and every from, key in before {
      any to in 0..states.size { states[to] == states[from] and after[to] >= key }
    }
}

// A state has all of its places on the list, or else none, and a key in at most one of them.
spec fn are_left(states: [u64], keys: [SortKey], places: [u32]) -> Bool {
  keys.size == states.size
    and (every place in places { place < states.size })
    and every a in 0..states.size {
      every b in 0..states.size {
        if a != b and states[a] == states[b] {
          if any place in places { place == a } {
            any place in places { place == b }
          } else {
            keys[a] == no_key or keys[b] == no_key
          }
        }
      }
    }
}

// A hash table of the best key that has been seen for each state, with linear probing.

import ./keys { SortKey, no_key }

// A slot is empty if its key is `no_key`.
type Slot { state: u64 = 0, key: SortKey = no_key }

// A probe that has to try a second slot is usually a mispredicted branch, so the table is kept
// sparse.
const slots_per_state = 4

pub type BestByState {
  slots: List<Slot> = [Slot {}],
  count: Size = 0,
  // Holds the entries while the table is rebuilt. It's a field so that its memory is reused.
  moving: List<Slot> = [],
}

pub fn BestByState.new() -> BestByState { BestByState {} }

// Empties the table, and gives it room for `capacity` states.
pub fn BestByState.reset(edit self, capacity: Size) {
  var size = 1
  while size < capacity * slots_per_state { size *= 2 }

  @slots.clear()
  @slots.grow_to(size, Slot {})
  @count = 0
}

// Makes room for `more` states. To do so it may forget those whose best key is below `cutoff`.
pub fn BestByState.make_room(edit self, more: Size, cutoff: SortKey) {
  if (@count + more) * slots_per_state <= @slots.size { return }

  var kept = @moving.take()
  kept.clear()
  for slot in @slots {
    if slot.key != no_key and slot.key >= cutoff { kept.push(slot) }
  }

  // The extra half keeps a table that's nearly full from being rebuilt at every call.
  @reset(kept.size + kept.size / 2 + more)
  for slot in kept { _ = @offer(slot.state, slot.key) }
  @moving = kept
}

// Records the key if it's the state's best so far. Returns the best before this call, or `no_key`
// if the state is new. There has to be room for it.
pub inline fn BestByState.offer(edit self, state: u64, key: SortKey) -> SortKey {
  edit slot = @slots[@position_of(state)]
  previous = slot.key
  slot = Slot { state, key: if key > previous { key } else { previous } }
  @count += Int(previous == no_key)
  previous
}

// Records the key only if the state is already there with a worse one, and returns that one.
pub inline fn BestByState.improve(edit self, state: u64, key: SortKey) -> SortKey? {
  edit slot = @slots[@position_of(state)]
  if no_key < slot.key < key { replace(edit slot.key, key) } else { none }
}

// Returns the position of the state's slot, or else of the empty one where it would go.
inline fn BestByState.position_of(self, state: u64) -> Int {
  last = @slots.size - 1
  var at = Int(hash(state) & u64(last))
  while (@slots[at].key != no_key) & (@slots[at].state != state) { at = (at + 1) & last }
  at
}

// Both halves of the product are used, so that states which differ only in their high bits, such as
// packed coordinates, are spread as well as those which count up.
inline fn hash(state: u64) -> u64 {
  multiplier: u64 = 0x9e37_79b9_7f4a_7c15
  (state *% multiplier) ^ state.mul_high(multiplier)
}

// A hash table of the best key that has been seen for each state, with linear probing.

import ./keys { SortKey, no_key }

type Entry { state: u64 = 0, key: SortKey = no_key }

// A probe that has to try a second slot is usually a mispredicted branch, so the slots are small
// and there are many of them.
const slots_per_state = 8

pub type BestByState {
  // Each is a position in `entries`, or 0 if it's empty.
  slots: List<u32> = [0],
  // Those in use are 1..=count. The first stays blank, so that an empty slot can be read like any
  // other, without a branch.
  entries: List<Entry> = [Entry {}],
  count: Size = 0,
}

pub fn BestByState.new() -> BestByState { BestByState {} }

// Empties the table, and gives it room for `capacity` states.
pub fn BestByState.reset(edit self, capacity: Size) {
  var size = 1
  while size < capacity * slots_per_state { size *= 2 }

  @slots.clear()
  @slots.grow_to(size, 0)
  @entries.grow_to(1 + size / slots_per_state, Entry {})
  @count = 0
}

// Makes room for `more` states. To do so it may forget those whose best key is below `cutoff`.
pub fn BestByState.make_room(edit self, more: Size, cutoff: SortKey) {
  if (@count + more) * slots_per_state <= @slots.size { return }

  var kept: Size = 0
  for at in 1..=@count {
    entry = @entries[at]
    @entries[kept + 1] = entry
    kept += Int(entry.key >= cutoff)
  }

  // The margin keeps a table that's nearly full from being rebuilt at every call.
  @reset(2 * (kept + more))
  for at in 1..=kept { @slots[@slot_of(@entries[at].state)] = u32(at) }
  @count = kept
}

// Records the key if it's the state's best so far. Returns the best before this call, or `no_key`
// if the state is new. There has to be room for it.
pub inline fn BestByState.offer(edit self, state: u64, key: SortKey) -> SortKey {
  slot = @slot_of(state)
  found = @slots[slot]
  previous = @entries[found].key

  // Whether a state is new is hard to predict, so this is arithmetic and not an `if`.
  is_new = Int(found == 0)
  @count += is_new
  at = found + is_new * @count
  @slots[slot] = u32(at)
  @entries[at] = Entry { state, key: if key > previous { key } else { previous } }
  previous
}

// Records the key only if the state is already there with a worse one, and returns that one.
pub inline fn BestByState.improve(edit self, state: u64, key: SortKey) -> SortKey? {
  edit entry = @entries[@slots[@slot_of(state)]]
  if (no_key < entry.key) & (entry.key < key) { replace(edit entry.key, key) } else { none }
}

// Returns the position of the state's slot, or else of the empty one where it would go.
inline fn BestByState.slot_of(self, state: u64) -> Int {
  last = @slots.size - 1
  var at = Int(hash(state) & u64(last))
  while (@slots[at] != 0) & (@entries[@slots[at]].state != state) { at = (at + 1) & last }
  at
}

// Both halves of the product are used, so that states which differ only in their high bits, such as
// packed coordinates, are spread as well as those which count up.
inline fn hash(state: u64) -> u64 {
  multiplier: u64 = 0x9e37_79b9_7f4a_7c15
  (state *% multiplier) ^ state.mul_high(multiplier)
}

// What it means to be a step's survivors, in the caller's terms. The package and the plain sort in
// tests/plain.stet are both proved to meet this, and only one list can, so they always agree.
//
// It has no code, and uses none.

// `finishing` has the positions of the candidates that finish.
pub spec data Step { scores: [F32], states: [u64], parents: [u32], finishing: [u32] }
  where states.size == scores.size and parents.size == scores.size

// `chosen` has the positions of the survivors.
pub spec fn Step.has_survivors(self, chosen: [Int], width: Int, cap: Int) -> Bool {
  // They're in order, and each is the best for its state.
  (every rank, at in chosen {
    @is_best_for_state(at) and every earlier in 0..rank { @beats(chosen[earlier], at) }
  })
    // They keep the limits.
    and chosen.size <= width
    and (every parent: u32 { @child_count(chosen, parent) <= cap })
    // A state's best is only left out if better ones have taken the room.
    and every at in 0..@scores.size {
      if @is_best_for_state(at) { chosen.has(at) or @has_no_room(at, chosen, width, cap) }
    }
}

pub spec fn Step.beats(self, a: Int, b: Int) -> Bool {
  0 <= a < @scores.size
    and 0 <= b < @scores.size
    and (@scores[a] > @scores[b] or (@scores[a] == @scores[b] and a < b))
}

// A candidate that finishes is no state's best, and takes no state from another.
pub spec fn Step.is_best_for_state(self, at: Int) -> Bool {
  0 <= at < @scores.size and not @finishes(at) and every other, state in @states {
    if other != at and state == @states[at] and not @finishes(other) { @beats(at, other) }
  }
}

pub spec fn Step.finishes(self, at: Int) -> Bool {
  any position in @finishing { position == at }
}

pub spec fn Step.is_last(self) -> Bool {
  every at in 0..@scores.size { @finishes(at) }
}

pub spec fn Step.has_no_room(self, at: Int, chosen: [Int], width: Int, cap: Int) -> Bool {
  (chosen.size == width and every other in chosen { @beats(other, at) })
    or (@child_count(chosen, @parent(at)) == cap
      and every other in chosen { @parent(other) != @parent(at) or @beats(other, at) })
}

pub spec fn Step.child_count(self, chosen: [Int], parent: u32) -> Int {
  chosen.count(at => @parent(at) == parent)
}

pub spec fn Step.parent(self, at: Int) -> u32 { @parents.get(at) else 0 }

// Only one list has the survivors.
pub proof fn survivors_are_unique(step: Step, a: [Int], b: [Int], width: Int, cap: Int) {
  require step.scores.all(score => not score.is_nan())
  require step.has_survivors(a, width, cap), step.has_survivors(b, width, cap)
  claim a == b

  agree_from(step, a, b, width, cap, 0)
}

proof fn agree_from(step: Step, a: [Int], b: [Int], width: Int, cap: Int, rank: Int) {
  require step.scores.all(score => not score.is_nan())
  require step.has_survivors(a, width, cap), step.has_survivors(b, width, cap)
  require 0 <= rank <= min(a.size, b.size), a[..rank] == b[..rank]
  decreases a.size - rank
  claim a == b

  if rank < a.size { next_is_no_worse(step, a, b, width, cap, rank) }
  if rank < b.size { next_is_no_worse(step, b, a, width, cap, rank) }
  if rank < a.size { agree_from(step, a, b, width, cap, rank + 1) }
}

// If one list had room for its next survivor, so did the other.
proof fn next_is_no_worse(step: Step, a: [Int], b: [Int], width: Int, cap: Int, rank: Int) {
  require step.scores.all(score => not score.is_nan())
  require step.has_survivors(a, width, cap), step.has_survivors(b, width, cap)
  require 0 <= rank < a.size, rank <= b.size, a[..rank] == b[..rank]
  claim rank < b.size and not step.beats(a[rank], b[rank])

  (next, parent) = (a[rank], step.parent(a[rank]))
  if rank == b.size or step.beats(next, b[rank]) {
    prove step.child_count(b, parent) == cap and step.child_count(b[rank..], parent) == 0
    prove step.child_count(a, parent) > cap
  }
}

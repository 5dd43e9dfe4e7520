// The best of the candidates that have finished, with one for each state.
//
// One that's turned away, displaced or dropped can be forgotten, since those ahead of it only ever
// give way to better ones. That holds as long as no more room is made once a state has been left
// out. The trail keeps the paths.

import ./block_list { BlockList }
import ./finish {
  Finish, are_in_time_order, are_results, came_first, is_among, leaves_out_state, outranks,
}
import ./limit { Limit }

pub type Results {
  pub readonly wanted: Limit,
  // Best first.
  pub readonly ranked: BlockList<Finish> = BlockList.new(),
  by_state: Map<u64, Finish> = Map(),
  pub readonly has_left_out: Bool = false,
  // Every candidate that has finished, earliest first.
  pub readonly finished: ProofOnly<List<Finish>> = proof_only([]),
}
  claim are_results(@ranked.items, @finished, @wanted)
  claim @has_left_out == leaves_out_state(@ranked.items, @finished)
  claim are_in_time_order(@finished) and every one in @finished { not one.step.score.is_nan() }
  claim every result in @ranked.items {
    @by_state.get(result.step.state) is some(found) and identical(found, result)
  }

  claim every state, result in @by_state {
    result.step.state == state and is_among(result, @ranked.items)
  }

pub fn Results.new(wanted: Limit) -> Results {
  claim result.wanted == wanted and result.finished.size == 0 and result.ranked.items.size == 0

  Results { wanted }
}

// Returns the last result if there's no room for more.
pub fn Results.cutoff(self) -> Finish? {
  claim (result is not none) == (@ranked.items.size == @wanted)
  claim if result is some(last) { identical(last, @ranked.items[@wanted - 1]) }

  if @ranked.size() == @wanted { @ranked.at(@wanted - 1) } else { none }
}

// Changes how many are wanted, and returns the results that are beyond that.
pub fn Results.set_wanted(edit self, wanted: Limit) -> List<Finish> {
  proved require wanted <= @wanted or not @has_left_out
  claim @wanted == wanted and identical(@finished, old @finished)
  claim @ranked.items.size == min(wanted, old @ranked.items.size)
  claim identical(@ranked.items + result, old @ranked.items)

  former_size = @ranked.size()
  var dropped = List<Finish>()
  while @ranked.size() > wanted { dropped.push(@drop_last()) }

  // Shrinking visits every result, so it's only done as their number falls past a power of two.
  if @ranked.size().bit_width() < former_size.bit_width() {
    @ranked.shrink_to_fit()
    @by_state.shrink_to_fit()
  }

  @wanted = wanted
  dropped.reverse()
  dropped
}

// It leaves no room for another.
fn Results.drop_last(edit self) -> Finish {
  proved require @ranked.items.size > 1
  claim identical(@ranked.items + [result], old @ranked.items)
  claim identical(@finished, old @finished)

  count = @ranked.size() - 1
  last = @ranked.at(count)
  @ranked.remove(count)
  @by_state.swap_remove(last.step.state)
  @wanted = count
  @has_left_out = true
  last
}

// Takes in one step's finishes, and leaves in the list those that became results. Returns the
// earlier results that they displaced.
pub fn Results.admit(edit self, edit finishes: List<Finish>) -> List<Finish> {
  proved require are_in_time_order(finishes) and every new in finishes {
    not new.step.score.is_nan()
      and new.depth == finishes[0].depth
      and every one in @finished { one.depth < new.depth }
  }

  claim @wanted == old @wanted and identical(@finished, old @finished + old finishes)
  claim finishes.size <= old finishes.size
  claim old finishes.size == 0
    or finishes.size > 0
    or any one in old @ranked.items { not is_among(one, result) }
  claim are_in_time_order(finishes)
    and every new in finishes { is_among(new, old finishes) and is_among(new, @ranked.items) }

  claim every j, loser in result {
    is_among(loser, old @ranked.items)
      and not is_among(loser, @ranked.items)
      and every i in 0..j { not identical(result[i], loser) }
  }

  claim every one in old @ranked.items { is_among(one, @ranked.items) or is_among(one, result) }
  claim every one in @ranked.items { is_among(one, old @ranked.items) or is_among(one, finishes) }

  var displaced = List<Finish>()
  for done, new in finishes {
    invariant @wanted == old @wanted and identical(@finished, old @finished + finishes[..done])
    invariant every j, loser in displaced {
      is_among(loser, old @ranked.items)
        and not @has(loser)
        and every i in 0..j { not identical(displaced[i], loser) }
    }

    invariant every one in old @ranked.items {
      is_among(one, @ranked.items) or is_among(one, displaced)
    }

    invariant every one in @ranked.items {
      is_among(one, old @ranked.items) or is_among(one, finishes[..done])
    }

    if @offer(new) is some(loser) and loser.depth < new.depth { displaced.push(loser) }
  }

  prove finishes.size == 0 or is_among(finishes[0], @finished) and @ranked.items.size > 0

  // No two that have finished have the same depth and arrival. An importer's shorter search needs
  // to be told.
  prove every k, new in finishes { not @has(new) or is_among(new, @ranked.items) } by {
    prove identical(@finished[old @finished.size + k], new)
    if @by_state.get(new.step.state) is some(found) {
      prove is_among(found, @ranked.items) and is_among(found, @finished)
    }
  }

  // Most are below the last result, and needn't be looked up.
  last = @cutoff()
  finishes.retain(new => not (last is some(one) and is_better(one, new)) and @has(new))
  displaced
}

fn Results.has(self, finish: Finish) -> Bool {
  @by_state.get(finish.step.state) is some(result) and result.is_same_as(finish)
}

// Returns the result that it displaced, if any.
inline fn Results.offer(edit self, new: Finish) -> Finish? {
  proved require not new.step.score.is_nan() and every one in @finished { came_first(one, new) }
  claim @wanted == old @wanted and identical(@finished, old @finished + [new])
  claim if result is some(loser) { is_among(loser, old @ranked.items) and not @has(loser) }
  claim every one in old @ranked.items {
    is_among(one, @ranked.items) or identical(result, some(one))
  }

  claim every one in @ranked.items { is_among(one, old @ranked.items) or identical(one, new) }

  // It takes the place of its state's result, or else of the last if there's no room.
  last = @cutoff()
  is_too_low = last is some(one) and not is_better(new, one)
  rival = if is_too_low { last } else { copy @by_state.get(new.step.state) else last }

  // If there's no room for another state, either it or the last result's is left out.
  if not @has_left_out and last is not none and not @by_state.has(new.step.state) {
    @has_left_out = true
  }

  if rival is some(one) and not is_better(new, one) {
    @finished = proof_only(@finished + [new])
    prove identical(@finished[@finished.size - 1], new)
    return none
  }

  if rival is some(loser) {
    @ranked.remove(count_better(@ranked, loser))
    @by_state.swap_remove(loser.step.state)
  }

  prove every _, one in @by_state { is_among(one, @ranked.items) }

  spec others = @ranked.items
  rank = count_better(@ranked, new)
  @ranked.insert(rank, new)
  prove identical(@ranked.items[rank], new) and every at, one in others {
    identical(@ranked.items[if at < rank { at } else { at + 1 }], one)
  }

  @by_state[new.step.state] = new
  @finished = proof_only(@finished + [new])
  prove every at, one in old @finished { identical(@finished[at], one) }
  prove if rival is some(loser) and loser.step.state != new.step.state {
    is_among(loser, @finished) and every one in @ranked.items { one.step.state != loser.step.state }
  }

  rival
}

fn is_better(a: Finish, b: Finish) -> Bool {
  a.step.score > b.step.score or (a.step.score == b.step.score and a.is_earlier_than(b))
}

fn count_better(ranked: BlockList<Finish>, finish: Finish) -> Int {
  proved require every rank, result in ranked.items {
    every earlier in 0..rank { outranks(ranked.items[earlier], result) }
  }

  claim 0 <= result <= ranked.items.size
  claim every rank, one in ranked.items { outranks(one, finish) == (rank < result) }

  var low = 0, high = ranked.size()
  while low < high {
    invariant 0 <= low <= high <= ranked.items.size

    // Those before `low` are better, and those from `high` on aren't.
    invariant every rank in 0..low { outranks(ranked.items[rank], finish) }
    invariant every rank in high..ranked.items.size { not outranks(ranked.items[rank], finish) }

    middle = low + (high - low) / 2
    if is_better(ranked.at(middle), finish) { low = middle + 1 } else { high = middle }
  }

  low
}

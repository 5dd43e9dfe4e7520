// The spec's rule, written as plainly as possible. The tests and the benchmark compare the package
// with it, so it must not use any of the package's code. It's proved to meet the same model, by
// lines that never run.

import ../src/model { Step }

// Returns the positions of the survivors, best first.
pub fn survivors(
  scores: [F32],
  states: [u64],
  parents: [u32],
  width: Int,
  cap: Int?,
  finishing: [u32] = [],
) -> List<Int> {
  spec is_valid = states.size == scores.size
    and parents.size == scores.size
    and scores.all(score => not score.is_nan())
    and width > 0
    and (cap else width) > 0

  claim if is_valid {
    Step { scores, states, parents, finishing }.has_survivors(result, width, cap else width)
  }

  var order = List.filled_by(scores.size, i => i)
  spec unsorted = order
  order.sort_with((a, b) => scores[a] > scores[b] or (scores[a] == scores[b] and a < b))
  proof permutation_has_same_items(order, unsorted)
  proof permutation_distinct(order, unsorted, at => at)
  prove every at in 0..scores.size { order.has(unsorted[at]) }
  prove if is_valid {
    is_sorted(Step { scores, states, parents, finishing }, order)
  }

  var kept = List<Int>(), seen = Set<u64>(), children = Map<u32, Int>()
  for done, i in order {
    invariant if is_valid {
      has_kept(
        Step { scores, states, parents, finishing },
        order,
        done,
        kept,
        width,
        cap else width,
      )
    }

    invariant if is_valid {
      every state: u64 {
        seen.has(state) == any k in 0..done {
          states[order[k]] == state
            and not Step { scores, states, parents, finishing }.finishes(order[k])
        }
      }
    }

    invariant if is_valid {
      every parent: u32 {
        (children.get(parent) else 0)
          == Step { scores, states, parents, finishing }.child_count(kept, parent)
      }
    }

    proof if is_valid {
      going_down(
        Step { scores, states, parents, finishing },
        order,
        done,
        kept,
        width,
        cap else width,
      )
    }

    if kept.size == width { break }
    if finishing.any(position => position == i) or seen.has(states[i]) { continue }
    seen.add(states[i])
    if cap is some(most) and (children.get(parents[i]) else 0) == most { continue }
    children.increment(parents[i])
    kept.push(i)
  }

  kept
}

// Takes every candidate that ever finished, by step and then by arrival, and returns the positions
// of the results, best first.
pub fn results(scores: [F32], states: [u64], wanted: Int) -> List<Int> {
  claim if states.size == scores.size and scores.all(score => not score.is_nan()) and wanted > 0 {
    Step { scores, states, parents: scores.map(_ => u32(0)), finishing: [] }.has_survivors(
      result, wanted, wanted,
    )
  }

  survivors(scores, states, scores.map(_ => u32(0)), wanted, none)
}

// The rest is the proof of `survivors`.

spec fn is_sorted(step: Step, order: [Int]) -> Bool {
  (every at in 0..step.scores.size { order.has(at) }) and every rank, at in order {
    0 <= at < step.scores.size and every earlier in 0..rank { step.beats(order[earlier], at) }
  }
}

// These are the survivors among the first `done`.
spec fn has_kept(step: Step, order: [Int], done: Int, kept: [Int], width: Int, cap: Int) -> Bool {
  0 <= done <= order.size
    and kept.size <= width
    and (every rank, at in kept {
      step.is_best_for_state(at) and every earlier in 0..rank { step.beats(kept[earlier], at) }
    })
    and (every at in kept {
      any k in 0..done { order[k] == at }
    })
    and (every parent: u32 { step.child_count(kept, parent) <= cap })
    and every k in 0..done {
      if step.is_best_for_state(order[k]) {
        kept.has(order[k]) or step.has_no_room(order[k], kept, -1, cap)
      }
    }
}

proof fn going_down(step: Step, order: [Int], done: Int, kept: [Int], width: Int, cap: Int) {
  require step.scores.all(score => not score.is_nan()),
    is_sorted(step, order),
    done < order.size,
    has_kept(step, order, done, kept, width, cap)

  spec next = order[done]
  spec is_new = not step.finishes(next) and every k in 0..done {
    step.finishes(order[k]) or step.states[order[k]] != step.states[next]
  }

  spec has_room = step.child_count(kept, step.parent(next)) < cap
  claim if kept.size == width { step.has_survivors(kept, width, cap) }
  claim if kept.size < width {
    has_kept(
      step,
      order,
      done + 1,
      if is_new and has_room { kept + [next] } else { kept },
      width,
      cap,
    )
  }
}

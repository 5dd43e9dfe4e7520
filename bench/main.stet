// Times whole searches of several kinds, beside plainly sorting each step. It also compares every
// step's survivors with the plain ones, and exits with 1 if any differ.
//
// With an argument, it runs only the searches whose names contain that.

import beam { Beam, Survivor }
import random
import ../tests/plain
import ../tests/steps { Step, arrivals_of }
import ./printing { print_row }

// How the candidates' scores and states are made.
type Kind =
  // Every candidate has a state of its own, and a few of each parent's are far likelier than the
  // rest.
  | text
  // The states are the cells of a grid, so neighboring parents reach the same ones.
  | grid
  // Every parent reaches every state, as in a hidden Markov model.
  | dense
  // Each candidate beats all those before it, so no cutoff discards anything.
  | rising
  // Each parent's candidates all beat those of the next parent.
  | tiered
  // The same as `grid`, with costs that are whole numbers.
  | whole_grid
  // A state is the last two letters, and a parent's lead is the same for all of them.
  | pairs
  // Every score is the same.
  | level
  // The same as `text`, with states that are hashes.
  | hashed
  // The same as `tiered`, with the parents' candidates interleaved, so that no shortcut fits.
  | interleaved

data Search { name: Text, kind: Kind, width: Int, children: Int, steps: Int, cap: Int? = none }

// Any large odd number scatters the states, and keeps them different.
const state_hash: u64 = 0x9e37_79b9_7f4a_7c15

const searches: List<Search> = [
  Search { name: "words", kind: :text, width: 16, children: 32_000, steps: 10 },
  Search { name: "words, cap 2", kind: :text, width: 16, children: 32_000, steps: 10, cap: 2 },
  Search { name: "letters", kind: :text, width: 100, children: 80, steps: 300 },
  Search { name: "letters, cap 3", kind: :text, width: 100, children: 80, steps: 300, cap: 3 },
  Search { name: "narrow", kind: :text, width: 8, children: 30, steps: 10_000 },
  Search { name: "routes", kind: :grid, width: 1000, children: 9, steps: 300 },
  Search { name: "routes, cap 2", kind: :grid, width: 1000, children: 9, steps: 300, cap: 2 },
  Search { name: "dense", kind: :dense, width: 200, children: 256, steps: 50 },
  Search { name: "dense, cap 8", kind: :dense, width: 200, children: 256, steps: 50, cap: 8 },
  Search { name: "wide", kind: :text, width: 100_000, children: 20, steps: 7 },
  Search { name: "rising", kind: :rising, width: 100, children: 1000, steps: 30 },
  Search { name: "tiered, cap 2", kind: :tiered, width: 100, children: 1000, steps: 30, cap: 2 },
  Search { name: "whole costs", kind: :whole_grid, width: 1000, children: 9, steps: 300 },
  Search { name: "whole, cap 2", kind: :whole_grid, width: 1000, children: 9, steps: 300, cap: 2 },
  Search { name: "pairs, cap 3", kind: :pairs, width: 100, children: 50, steps: 300, cap: 3 },
  Search { name: "hashed, cap 2", kind: :hashed, width: 16, children: 32_000, steps: 10, cap: 2 },
  Search { name: "tiny", kind: :text, width: 2, children: 2, steps: 50_000 },
  Search { name: "ties", kind: :level, width: 100, children: 1000, steps: 30 },
  Search { name: "ties, cap 2", kind: :level, width: 100, children: 1000, steps: 30, cap: 2 },
  Search {
    name: "mixed, cap 2",
    kind: :interleaved,
    width: 100,
    children: 1000,
    steps: 30,
    cap: 2,
  },
]

fn fill(edit step: Step, search: Search, survivors: [Survivor], edit rng: random.Rng) {
  step.clear()
  fits = List.filled_by(
    if search.kind is :pairs { search.children } else { 0 },
    _ => F32(-9.0 * rng.float()),
  )
  for at in 0..survivors.size * search.children {
    (rank, child) = if search.kind is :interleaved {
      (at % survivors.size, at / survivors.size)
    } else {
      (at / search.children, at % search.children)
    }

    parent = survivors[rank]
    own_state = parent.state *% 1_000_003 +% u64(child)
    (score, state) = match search.kind {
      :text => (parent.score + F32(3.0 * rng.normal()), own_state)
      :grid => (parent.score - F32(rng.float()), neighbor(parent.state, child))
      :dense => (parent.score - F32(10.0 * rng.float()), u64(child))
      :rising => (F32(at), own_state)
      :tiered | :interleaved => (F32(rng.float() - F64(rank)), own_state)
      :whole_grid => (parent.score - F32(1 + rng.below(9)), neighbor(parent.state, child))
      :pairs => {
        pair = parent.state % 50 * 50 + u64(child)
        (parent.score + fits[child] - F32(pair * pair % 101) / 16.0, pair)
      }
      :level => (F32(0), own_state)
      :hashed => (parent.score + F32(3.0 * rng.normal()), own_state *% state_hash)
    }

    step.scores.push(score)
    step.states.push(state)
    step.parents.push(u32(rank))
  }
}

// A cell has its row in the high half of its number, and its column in the low half.
fn neighbor(cell: u64, direction: Int) -> u64 {
  cell + u64((direction / 3) << 32) + u64(direction % 3)
}

// Prints a line of times, and returns whether every step agreed with the plain version.
fn run(search: Search) -> Bool {
  var rng = random.new(1), pruned = Beam.new(search.width, cap: search.cap), step = Step {}
  var fast_time = 0s, plain_time = 0s, total = 0, largest = 0
  for _ in 0..search.steps {
    fill(edit step, search, pruned.survivors(), edit rng)
    total += step.scores.size
    largest = max(largest, step.scores.size)

    start = Clock.monotonic()
    pruned.advance(step.scores, step.states, step.parents)
    middle = Clock.monotonic()
    expected = plain.survivors(step.scores, step.states, step.parents, search.width, search.cap)
    fast_time += middle - start
    plain_time += Clock.monotonic() - middle

    if arrivals_of(pruned.survivors()) != expected { return false }
  }

  print_row(search.name, [
    search.width.with_commas(),
    largest.with_commas(),
    (fast_time.float_seconds() * 1e9 / F64(total)).to_fixed(2),
    (plain_time.float_seconds() * 1e9 / F64(total)).to_fixed(2),
  ])

  true
}

fn main() -> u8 {
  wanted = Env.args().first()?.utf8_lossy() else ""
  print_row("", ["width", "candidates", "ns each", "plain"])
  for search in searches {
    if search.name.contains(wanted) and not run(search) {
      Log.line("{search.name}: the survivors differ from the plain version's")
      return 1
    }
  }

  0
}

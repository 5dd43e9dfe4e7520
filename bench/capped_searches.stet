// Times the steps of capped searches whose beam is full and whose parents have few children, beside
// plainly sorting them. It exits with 1 if the survivors differ, or if the package is the slower.
//
// Unlike those in caps.stet, these steps follow others like them, from which the cutoff is guessed.

import beam { Beam }
import random
import ../tests/plain
import ../tests/steps { arrivals_of, grouped_parents }
import ./printing { print_row }

// The best parent's children are ahead of the worst one's by `lead` times their own spread.
data Search { width: Int, cap: Int, children: Int, lead: Int }

fn searches() -> List<Search> {
  var all = List<Search>()
  for width in [200, 2000] {
    for cap in [2, 4, 16] {
      for children in [8, 16, 32, 64, 100] {
        for lead in [0, 5, width] { all.push(Search { width, cap, children, lead }) }
      }
    }
  }

  all
}

// Prints a line of times, and returns whether the search passed.
fn Search.run(self) -> Bool {
  var rng = random.new(1), search = Beam.new(@width, cap: @cap), times = List<(F64, F64)>()
  while times.size < 8 {
    // The last parent is a child short, which rules out the shortcut for families of one size.
    parent_count = search.survivors().size
    count = parent_count * @children - 1
    parents = grouped_parents(count, @children)
    scores = parents.map(parent => F32(rng.float() - F64(parent * @lead) / F64(@width)))
    states = List.filled_by(count, _ => u64(rng.below(1 << 40)))

    start = Clock.monotonic()
    search.advance(scores, states, parents)
    middle = Clock.monotonic()
    expected = plain.survivors(scores, states, parents, @width, @cap)
    end = Clock.monotonic()
    if arrivals_of(search.survivors()) != expected { return false }
    if parent_count == @width {
      times.push((ns_each(middle - start, count), ns_each(end - middle, count)))
    }
  }

  var best = F64.infinity(), plain_best = F64.infinity()
  for (time, plain_time) in times {
    (best, plain_best) = (min(best, time), min(plain_best, plain_time))
  }

  limits = [@cap, @children, @lead].map(number => "{number}")
  print_row("{@width}", limits + [best.to_fixed(2), plain_best.to_fixed(2)])
  best <= plain_best
}

fn ns_each(time: Duration, count: Int) -> F64 { time.float_seconds() * 1e9 / F64(count) }

fn main() -> u8 {
  print_row("width", ["cap", "children", "lead", "ns each", "plain"])
  var status: u8 = 0
  for one in searches() {
    if not one.run() {
      Log.line("{one}: it took too long, or its survivors differ from the plain version's")
      status = 1
    }
  }

  status
}

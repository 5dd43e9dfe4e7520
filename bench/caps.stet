// Times single steps in which the cap turns away nearly all of the best candidates, beside plainly
// sorting them. It exits with 1 if the survivors differ, or if a step takes over its share of the
// plain version's time. Unlike a limit in seconds, that holds on a slower machine too.
//
// With an argument, it runs only the steps whose names contain that.

import beam { Beam }
import random
import ../tests/plain
import ../tests/steps { arrivals_of, grouped_parents, take_tied_step }
import ./printing { print_row }

type Kind =
  // The scores are scattered, and the parents take turns.
  | scattered
  // The same, with only 1,000 different scores.
  | tied
  // The same as `scattered`, but the last parent has no children, so it never reaches its cap.
  | dead_end
  // Each parent's candidates all beat those of the next parent.
  | tiered
  // The same as `tiered`, but the first parent has every state, so that the others' best are no
  // use.
  | stolen

// One step to be timed.
data Trial {
  name: Text,
  kind: Kind,
  count: Int,
  parent_count: Int,
  width: Int,
  cap: Int,
  // The most that it may take, where the plain version takes 1.
  share: F64,
}

const trials: List<Trial> = [
  trial("first, small", :scattered, 50_000, parent_count: 1, width: 64, cap: 16, share: 0.1),
  trial("first, large", :scattered, 1_000_000, parent_count: 1, width: 64, cap: 16, share: 0.03),
  trial("first, huge", :tied, 10_000_000, parent_count: 1, width: 1000, cap: 3, share: 0.03),
  trial("few parents", :scattered, 1_000_000, parent_count: 3, width: 1000, cap: 3, share: 0.03),
  trial("dead end", :dead_end, 1_000_000, parent_count: 3, width: 64, cap: 16, share: 0.1),
  trial("tiers", :tiered, 1_000_000, parent_count: 1000, width: 1000, cap: 3, share: 0.5),
  trial("stolen states", :stolen, 1_000_000, parent_count: 2, width: 64, cap: 16, share: 1.0),
]

fn trial(
  name: Str,
  kind: Kind,
  count: Int,
  parent_count: Int,
  width: Int,
  cap: Int,
  share: F64,
) -> Trial {
  Trial { name, kind, count, parent_count, width, cap, share }
}

// Returns a search that has as many survivors as the step has parents.
fn Trial.start(self) -> Beam {
  var search = Beam.new(@width, cap: @cap)
  while search.survivors().size < @parent_count {
    count = min(search.survivors().size * @cap, @parent_count)
    take_tied_step(edit search, grouped_parents(count, @cap))
  }

  search
}

// Prints a line of times, and returns whether the step passed.
fn Trial.run(self) -> Bool {
  var rng = random.new(1)
  parents = List.filled_by(@count, at => u32(at % (@parent_count - Int(@kind is :dead_end))))
  states = List.filled_by(@count, at => u64(if @kind is :stolen { at / @parent_count } else { at }))
  scores = parents.map(parent => match @kind {
    :scattered | :dead_end => F32(rng.normal())
    :tied => F32(rng.below(1000))
    :tiered | :stolen => F32(rng.float() - F64(parent))
  })

  plain_start = Clock.monotonic()
  expected = plain.survivors(scores, states, parents, @width, @cap)
  plain_time = (Clock.monotonic() - plain_start).float_seconds()

  var best = F64.infinity()
  for _ in 0..5 {
    var search = @start()
    start = Clock.monotonic()
    search.advance(scores, states, parents)
    best = min(best, (Clock.monotonic() - start).float_seconds())
    if arrivals_of(search.survivors()) != expected { return false }
  }

  print_row(@name, [
    @count.with_commas(),
    (best * 1e9 / F64(@count)).to_fixed(2),
    (plain_time * 1e9 / F64(@count)).to_fixed(2),
  ])

  best <= @share * plain_time
}

fn main() -> u8 {
  wanted = Env.args().first()?.utf8_lossy() else ""
  print_row("", ["candidates", "ns each", "plain"])
  var status: u8 = 0
  for one in trials {
    if one.name.contains(wanted) and not one.run() {
      Log.line("{one.name}: it took too long, or its survivors differ from the plain version's")
      status = 1
    }
  }

  status
}

// Times a handwriting reader and a route finder, each with no cap and with one. It prints the time
// that's spent in the package, and a digest of everything that the caller reads from it, by which
// two builds can be compared.
//
// With an argument, it runs only the searches whose names contain that.

import beam { Beam, Survivor }
import ../tests/searches { Reader, Route }
import ../tests/steps { Step }
import ./printing { print_row }

const routes = [
  Route { terrain: 1, row: 10_000, column: 10_000, goal_row: 14_000, goal_column: 14_000 },
  Route { terrain: 2 << 50, row: 20_000, column: 10_000, goal_row: 15_000, goal_column: 13_000 },
  Route { terrain: 3 << 50, row: 10_000, column: 20_000, goal_row: 12_500, goal_column: 16_000 },
]

// The digests in test/real_size.sh depend on this, so it isn't taken from the package.
const digest_multiplier: u64 = 0x9e37_79b9_7f4a_7c15

type Tally { time: Duration = 0s, steps: Int = 0, candidates: Int = 0, digest: u64 = 0 }

fn Tally.read(edit self, steps: [Survivor]) {
  var sum: u64 = 0
  for at, step in steps {
    fields = step.state +% u64(step.score.bits()) +% (u64(step.parent) << 32) +% u64(step.arrival)
    sum +%= fields *% u64(2 * at + 1)
  }

  @digest = (@digest.rotate_left(23) +% sum) *% digest_multiplier
}

fn Tally.run(edit self, take search: Beam, steps: Int, extend: fn([Survivor], edit Step)) {
  var step = Step {}, announced = 0
  for _ in 0..steps {
    extend(search.survivors(), edit step)
    start = Clock.monotonic()
    search.advance(step.scores, step.states, step.parents)
    @time += Clock.monotonic() - start
    @steps += 1
    @candidates += step.scores.size

    @read(search.survivors())
    @read(search.settled()[announced..])
    announced = search.settled().size
  }

  start = Clock.monotonic()
  paths = search.best_paths(10)
  @time += Clock.monotonic() - start
  for path in paths { @read(path) }
}

fn read_lines(cap: Int?) -> Tally {
  var tally = Tally {}, reader = Reader.new(1)
  for _ in 0..100 {
    tally.run(Beam.new(256, cap: cap), 300, (survivors, edit step) => {
      reader.extend(survivors, edit step)
    })
  }

  tally
}

fn find_routes(cap: Int?) -> Tally {
  var tally = Tally {}
  for route in routes {
    tally.run(Beam.new(2000, route.start(), cap), 2000, (survivors, edit step) => {
      route.extend(survivors, edit step)
    })
  }

  tally
}

fn report(name: Str, tally: Tally) {
  seconds = tally.time.float_seconds()
  print_row(name, [
    (seconds * 1e3).to_fixed(1),
    (seconds * 1e6 / F64(tally.steps)).to_fixed(2),
    (tally.candidates / tally.steps).with_commas(),
    (tally.digest >> 32).hex(8),
  ])
}

fn main() {
  wanted = Env.args().first()?.utf8_lossy() else ""
  print_row("", ["ms", "us a step", "candidates", "digest"])
  if "reader, no cap".contains(wanted) { report("reader, no cap", read_lines(none)) }
  if "reader, cap 4".contains(wanted) { report("reader, cap 4", read_lines(4)) }
  if "routes, no cap".contains(wanted) { report("routes, no cap", find_routes(none)) }
  if "routes, cap 3".contains(wanted) { report("routes, cap 3", find_routes(3)) }
}

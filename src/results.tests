import random
import ./survivor { Survivor }
import ../tests/plain
import ../tests/samples { Shape, sample }

fn finish(score: F32, state: u64, depth: Int, arrival: Int) -> Finish {
  step = Survivor { score, state, parent: 0, arrival: u32(arrival) }
  Finish { step, depth, path: proof_only([]) }
}

fn Results.steps(self) -> List<(Int, Survivor)> {
  tagged(List.filled_by(@ranked.size(), rank => @ranked.at(rank)))
}

fn tagged(finishes: [Finish]) -> List<(Int, Survivor)> {
  finishes.map(one => (Int(one.depth), one.step))
}

type Count = Int where 1 <= it <= 60

test "it keeps the plain sort's best, and says which came and went" (
  seed: u32,
  wanted: Count,
  steps: List<(Shape, Count)>,
) {
  var rng = random.new(seed), results = Results.new(wanted), all = List<Finish>()
  for done, (shape, count) in steps {
    step = sample(edit rng, shape, count, 3)
    var finishes =
      List.filled_by(count, at => finish(step.scores[at], step.states[at], done + 1, at))
    all.extend(finishes)
    before = results.steps()
    displaced = tagged(results.admit(edit finishes))

    expected = plain.results(all.map(one => one.step.score), all.map(one => one.step.state), wanted)
    after = results.steps()
    expect after == tagged(expected.map(at => all[at]))
    expect tagged(finishes) == after.filter(one => one.0 > done).sorted_by(one => one.1.arrival)

    gone = before.filter(one => not after.has(one))
    expect displaced.size == gone.size and gone.all(one => displaced.has(one))
    expect results.has_left_out == (Set.of(all.map(one => one.step.state)).size > wanted)
  }
}

test "a state that was displaced can come back, but only with a better score" {
  var results = Results.new(1)
  for at, (score, state) in [(1, 7), (2, 8), (2, 7), (3, 7)] {
    var finishes: List<Finish> = [finish(F32(score), u64(state), at + 1, 0)]
    _ = results.admit(edit finishes)
    expect results.ranked.at(0).depth == [1, 2, 2, 4][at]
  }
}

test "a lower number returns the results beyond it, and leaves their states out" {
  (count, wanted) = (1300, each(1, 2, 600, 1299, 1300, 1301))
  var results = Results.new(2000)
  var finishes = List.filled_by(count, at => finish(F32(at % 7), u64(at), 1, at))
  _ = results.admit(edit finishes)
  before = results.steps()

  dropped = tagged(results.set_wanted(wanted))
  expect results.steps()[..] == before.first_items(wanted) and results.steps() + dropped == before
  expect results.wanted == wanted and results.has_left_out == (wanted < count)
  expect results.by_state.size == min(wanted, count)
}

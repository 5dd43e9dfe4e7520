import random
import ../tests/plain
import ../tests/samples { Shape, sample }
import ../tests/steps { Step }

test "it keeps each parent's best, which are those that reach its floor" (seed: u32, shape: Shape) {
  var rng = random.new(seed), best: List<SortKey> = [7]
  (count, quota) = (rng.between(1, 600), rng.between(1, 20))
  Step { scores, states, parents } = sample(edit rng, shape, count, 3)
  floors = gather(Candidates { scores, states, parents, parent_count: 3 }, quota, edit best)

  all_different = List.filled_by(count, at => u64(at))
  expected = plain.survivors(scores, all_different, parents, count, quota)
  expect best.map(key => Int(arrival_of(key))) == expected
  for at, score in scores {
    expect expected.has(at) == (key_of(score, u32(at)) >= floors[parents[at]])
  }
}

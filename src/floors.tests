import random
import ../tests/samples { Parents, Sample, Scores, Shape, sample }

fn floors_of(step: Sample, room: Size) -> List<(u32, F32)> {
  Sample { scores, states, parents } = step
  var floors = List<(u32, F32)>()
  candidates = Candidates { scores, states, parents, parent_count: 5 }
  find_floors(candidates, room, (parent, floor) => floors.push((parent, floor)))
  floors
}

fn Sample.count_reaching(self, parent: u32, floor: F32) -> Int {
  List.filled_by(@scores.size, i => i).count(i => @parents[i] == parent and @scores[i] >= floor)
}

test "enough of a parent's candidates reach its floor" {
  shape = Shape { scores: each(Scores.all), states: :distinct, parents: each(Parents.all) }
  var rng = random.new(6)
  step = sample(edit rng, shape, each(31, 170, 12_000), 5)
  for room in [1, 5, 16] {
    for (parent, floor) in floors_of(step, room) {
      expect floor == -F32.infinity() or step.count_reaching(parent, floor) >= room
    }
  }
}

test "each parent with a long run gets a floor that few of its candidates reach" {
  var rng = random.new(7)
  step =
    sample(edit rng, Shape { scores: :scattered, states: :distinct, parents: :grouped }, 450, 5)
  floors = floors_of(step, 4)
  expect floors.map(((parent, _)) => parent) == [0, 1, 2, 3, 4]
  expect floors.all(((parent, floor)) => step.count_reaching(parent, floor) <= 8)
  expect floors_of(step, 17).is_empty()
}

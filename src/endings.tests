import ./survivor { Survivor }

fn finish(depth: Int, arrival: u32) -> Finish {
  Finish {
    step: Survivor { score: 0.0, state: 0, parent: 0, arrival },
    depth,
    path: proof_only([]),
  }
}

// Two end at depth 2, and one each at depths 1 and 4.
fn four_endings() -> Endings {
  var endings = Endings.new()
  endings.add(finish(1, 9), 2, 0)
  endings.add(finish(2, 0), 1, 1)
  endings.add(finish(2, 5), 3, 1)
  endings.add(finish(4, 1), 0, 3)
  endings
}

fn Endings.shares(self) -> List<Int> { [0, 1, 2, 3].filter(steps => @has_one_sharing(steps)) }

test "a number of shared steps is held until the last ending with it is released" {
  var endings = four_endings()
  endings.release(finish(2, 5))
  expect endings.shares() == [0, 1, 3]
  endings.release(finish(2, 0))
  endings.release(finish(1, 9))
  expect endings.shares() == [3] and endings.tally.size == 1

  endings.forget_displaced(2)
  expect endings.list.map(ending => ending.finish.depth) == [1, 4]
}

test "only the kept endings of one row are marked, moved and compared, from any cursor" {
  var endings = four_endings(), marks = [u8(0); 4], cursor: Size = each(0..=4)
  endings.release(finish(2, 0))
  endings.mark(2, edit marks, edit cursor)
  expect marks == [0, 0, 0, 1]

  endings.follow(2, [7, 7, 7, 0], edit cursor)
  endings.compare(2, [2], edit cursor)
  expect endings.list[endings.find(finish(2, 5))].place == 0 and endings.shares() == [0, 2, 3]
}

import random

fn sift_all(scores: [F32], parents: [u32], floor: F32, room: Size) -> List<u32> {
  states = List.filled(scores.size, u64(0))
  candidates = Candidates { scores, states, parents, parent_count: 4 }
  var all = List<u32>(), passed = List.filled(room, u32(0)), at = 0
  while at < scores.size {
    (next, count) = sift(candidates, at, floor, edit passed)
    all.extend(passed[..count])
    at = next
  }

  all
}

test "the candidates that reach the floor pass, in order" {
  size = each(0, 1, 63, 64, 65, 128, 500)
  floor: F32 = each(-F32.infinity(), 0.0, 5.0, 9.0, 10.0)
  var rng = random.new(3)
  scores = List.filled_by(size, _ => F32(rng.below(10)))
  expected = List.filled_by(size, i => u32(i)).filter(i => scores[i] >= floor)
  expect sift_all(scores, List.filled(size, u32(3)), floor, each(64, 164)) == expected
}

test "a NaN passes any floor, and an unknown parent is reported, wherever it is" {
  at = each(0..150)
  var scores = List.filled(150, F32(0)), parents = List.filled(150, u32(0))
  scores[at] = F32.nan()
  expect sift_all(scores, parents, F32.infinity(), 64) == [u32(at)]

  scores[at] = 0.0
  parents[at] = each(4, 0xffff_ffff)
  expect sift_all(scores, parents, F32.infinity(), 64) fails Invalid.unknown_parent(at)
}

import random

fn sift_all(scores: [F32], parents: [u32], floor: F32, wanted: Size) -> List<u32> {
  states = List.filled(scores.size, u64(0))
  candidates = Candidates { scores, states, parents, parent_count: 4 }
  var all = List<u32>(), passed = List<u32>(), at = 0
  while at < scores.size {
    at = sift(candidates, at, floor, [], wanted, edit passed)
    expect passed.size < wanted + block_size
    all.extend(passed)
  }

  all
}

test "the candidates that reach the floor pass, in order" {
  size = each(0, 1, 63, 64, 65, 128, 500)
  floor: F32 = each(-F32.infinity(), 0.0, 5.0, 9.0, 10.0)
  var rng = random.new(3)
  scores = List.filled_by(size, _ => F32(rng.below(10)))
  expected = List.filled_by(size, i => u32(i)).filter(i => scores[i] >= floor)
  expect sift_all(scores, List.filled(size, u32(3)), floor, each(1, 100)) == expected
}

test "an invalid candidate passes any floor, wherever it is" {
  at = each(0..150)
  var scores = List.filled(150, F32(0)), parents = List.filled(150, u32(0))
  if each(true, false) { scores[at] = F32.nan() } else { parents[at] = each(4, 0xffff_ffff) }
  expect sift_all(scores, parents, F32.infinity(), 1) == [u32(at)]
}

test "a parent's floor applies to its own candidates, and never to another's" {
  parents = List.filled_by(192, i => u32(if i < 100 { 0 } else { 1 }))
  (scores, states) = (List.filled(192, F32(1)), List.filled(192, u64(0)))
  candidates = Candidates { scores, states, parents, parent_count: 2 }
  var passed = List<u32>()
  expect sift(candidates, 0, 0.0, [2.0, 1.0], 999, edit passed) == 192
  expect passed == List.filled_by(92, i => u32(100 + i))
  expect sift(candidates, 0, 0.0, [1.0, 2.0], 999, edit passed) == 192
  expect passed == List.filled_by(100, i => u32(i))
}

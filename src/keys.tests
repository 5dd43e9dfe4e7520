const odd_scores: List<F32> = [
  -F32.infinity(),
  F32.min_value(),
  -1.0,
  -F32.from_bits(1),
  -0.0,
  0.0,
  F32.from_bits(1),
  F32.smallest_normal(),
  1.0,
  F32.max_value(),
  F32.infinity(),
]

fn check_pair(a: F32, a_arrival: Arrival, b: F32, b_arrival: Arrival) {
  (a_key, b_key) = (key_of(a, u32(a_arrival)), key_of(b, u32(b_arrival)))
  expect (a_key > b_key) == (a > b or (a == b and a_arrival < b_arrival))
  expect a_key > no_key
  expect arrival_of(a_key) == a_arrival and score_of(a_key) == a
  if a_key > b_key and a_arrival > b_arrival { expect a >= score_to_beat(b_key) }
}

test "keys are in order of score, and then of arrival" (a: F32, i: Arrival, b: F32, j: Arrival) {
  if not a.is_nan() and not b.is_nan() { check_pair(a, i, b, j) }
}

test "keys are in order at the ends of both ranges" {
  arrivals = [0, 1, max_candidates - 1]
  for a in odd_scores {
    for b in odd_scores {
      for i in arrivals {
        for j in arrivals { check_pair(a, i, b, j) }
      }
    }
  }
}

expect arrival_of(no_key) == max_candidates
expect score_to_beat(key_of(1.0, 0)) == 1.0 + F32.epsilon()
